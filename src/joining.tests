import ./sample_codes { Styled, play, styled_text }
import ./sample_text { Part, text_of, words_of }

test "joining puts each text on its own line, in its own style" {
  format = each(Format.all)
  expect join("<i>a</i>", "b", format) == "<i>a</i>\nb"
  expect join("<v Ann>a", "b", format) == "<v Ann>a</v>\nb"
  expect join("", "b", format) == "b" and join("a", "", format) == "a"
}

test "joining leaves other codes as they're written" {
  other = each(`{\a6}b`, `{\pos(1,2)\t(0,9,\an8\i1)}b`, `{y:i}b`, `{\}b`, `b\an8\i1`)
  expect join(other, other, each(Format.all)) == "{other}\n{other}"
}

test "a position that's dropped leaves no blank line" {
  format = each(Format.all)
  expect join("a", each("\{\\an8} \nb", "b\n\{\\an8}"), format) == "a\nb"
  expect join("a", `{\an8}`, format) == "a" and join("", `{\an8}b`, format) == "b"
}

test "words aren't swallowed by markup that a dropped position would finish" {
  (left, right) = each(("<", "Help me>"), ("R&", "amp;"), (`Yes\`, "No"), (`{`, `\oh}`))
  expect join("a", "{left}\{\\an8}{right}", :subrip) == "a\n{left}\{\\}{right}"
  expect join("a", `<Help {\an8<}me>`, :subrip) == "a\n" + `<Help {\an8<}me>`
}

test "any two texts are joined with all of their words" (first: List<Part>, second: List<Part>) {
  format = each(Format.all)
  expect words_of(join(text_of(first), text_of(second), format))
    == words_of(text_of(first)) + words_of(text_of(second))
}

test "after a merge each word has the styles that it had, in the first text's position" (
  above: List<Styled>,
  below: List<Styled>,
) {
  (first, second) = (styled_text(above), styled_text(below))
  joined = join(first, second, each(Format.all))
  (upper, lower, both) = (play(first), play(second), play(joined))
  expect both.styles == upper.styles + lower.styles and both.positions == upper.positions

  // The only new codes are one for each style that was left on.
  left_on = play("{first}x").styles[upper.styles.size]
  expect both.others.size == upper.others.size + left_on.size + lower.others.size
  expect joined.starts_with(first) and both.others.last_items(lower.others.size) == lower.others

  // A player would take a blank line for the end of the subtitle.
  expect joined.is_empty() or joined.split('\n').all(line => not line.is_blank())
}
