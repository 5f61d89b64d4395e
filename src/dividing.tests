import ./sample_text { Part, seen_of, text_of, words_of }

// Returns the halves at each place to split, with a | between them.
pub fn all_splits(text: Str, format: Format) -> List<Text> {
  word_starts(text, format).map(offset => {
    halves = divide(text, offset, format)
    "{halves.first}|{halves.second}"
  })
}

test "a text divides at each word, and the space is dropped" {
  format = each(Format.all)
  expect all_splits("A  well-known\nface.", format)
    == ["A|well-known\nface.", "A  well-known|face."]
  expect all_splits(each("", "One", " One\u{a0}word ! ", "<i> Alone </i>\n\u{200f}"), format)
    .is_empty()
}

test "both halves keep their styles" {
  format = each(Format.all)
  expect all_splits("\{\\an8}<i><font color=\"dark red\">a b</font></i>", format) == [
    "\{\\an8}<i><font color=\"dark red\">a</font></i>|\{\\an8}<i><font color=\"dark red\">b</font></i>",
  ]
  expect all_splits("<v Mary Ann>a b", format) == ["<v Mary Ann>a</v>|<v Mary Ann>b"]
  expect all_splits("<i>a\n</i> <b>b</b>", format) == ["<i>a</i>|<b>b</b>"]
  expect all_splits("כן\n\u{202b}לא", format) == ["כן|\u{202b}לא"]
  expect all_splits("\u{202b}שלום לך!", format) == ["\u{202b}שלום|\u{202b}לך!"]
}

test "neither half is left with a blank line at the cut" {
  format = each(Format.all)
  expect all_splits("a\n\u{200b}b", format) == ["a|b"]
  expect all_splits("a \u{2060}\nb", format) == ["a \u{2060}|b"]

  // This joiner is part of the word.
  expect all_splits("അവന്\u{200d}\n\u{200b}b", format) == ["അവന്\u{200d}|b"]
}

test "a split drops SubRip's line break only at the cut" {
  expect all_splits("a\\Nb<BR>c\\hd", :subrip) == ["a|b<BR>c\\hd", "a\\Nb|c\\hd"]
}

test "words aren't swallowed by a tag that a split would finish" {
  format = each(Format.all)
  expect all_splits("\{\\oh\n<b }></b>no", format) == ["\{\\oh|<b }></b>no"]
  expect all_splits("<i><oh.\n\{\\>}</i>no", format) == ["<i><oh.</i>|<i>\{\\>}</i>no"]
}

test "joining puts each text on its own line, in its own style" {
  format = each(Format.all)
  expect join("<i>a</i>", "b", format) == "<i>a</i>\nb"
  expect join("<v Ann>a", "b", format) == "<v Ann>a</v>\nb"
  expect join("", "b", format) == "b" and join("a", "", format) == "a"
}

test "joining leaves other codes as they're written" {
  other = each(`{\a6}b`, `{\pos(1,2)\t(0,9,\an8\i1)}b`, `{y:i}b`, `{\}b`, `b\an8\i1`)
  expect join(other, other, each(Format.all)) == "{other}\n{other}"
}

test "a position that's dropped leaves no blank line" {
  format = each(Format.all)
  expect join("a", each("\{\\an8} \nb", "b\n\{\\an8}"), format) == "a\nb"
  expect join("a", `{\an8}`, format) == "a" and join("", `{\an8}b`, format) == "b"
}

test "words aren't swallowed by markup that a dropped position would finish" {
  (left, right) = each(("<", "Help me>"), ("R&", "amp;"), (`Yes\`, "No"), (`{`, `\oh}`))
  expect join("a", "{left}\{\\an8}{right}", :subrip) == "a\n{left}\{\\}{right}"
  expect join("a", `<Help {\an8<}me>`, :subrip) == "a\n" + `<Help {\an8<}me>`
}

fn has_letters(text: Str) -> Bool {
  Part.all.any(part => part.length > 0 and seen_of(text).contains(part.seen))
}

test "no word is lost, cut in two or run into another" (parts: List<Part>) {
  format = each(Format.all)
  text = text_of(parts.first_items(30))
  for offset in word_starts(text, format) {
    Halves { first, second } = divide(text, offset, format)
    expect has_letters(first) and has_letters(second)
    expect words_of(first) + words_of(second) == words_of(text)
    expect words_of(join(first, second, format)) == words_of(text)
  }
}

test "any two texts are joined with all of their words" (first: List<Part>, second: List<Part>) {
  format = each(Format.all)
  expect words_of(join(text_of(first), text_of(second), format))
    == words_of(text_of(first)) + words_of(text_of(second))
}

// SubRip's other ways to write a character.
table Spacing | text: Str | plain: Str {
  escape      | "\\N"     | "\n"
  tag         | "<br>"    | "\n"
  closed_tag  | "<BR/>"   | "\n"
  spaced_tag  | "<Br />"  | "\n"
  hard_space  | "\\h"     | "\u{a0}"
}

fn plainly(text: Str) -> Text {
  var plain = copy text
  for spacing in Spacing.all { plain = plain.replace(spacing.text, spacing.plain) }
  plain
}

type Written = part(Part) | spacing(Spacing)

test "however a line break or a no-break space is written, it's shown, counted and split alike" (
  items: List<Written>,
) {
  text = items.first_items(20)
    .map(item => match item {
      :part(part) => copy part.text
      :spacing(spacing) => copy spacing.text
    })
    .join("")
  plain = plainly(text)
  expect markup.visible_text(text, :subrip) == markup.visible_text(plain, :subrip)
  expect markup.visible_length(text, :subrip) == markup.visible_length(plain, :subrip)
  expect all_splits(text, :subrip).map(split => plainly(split)) == all_splits(plain, :subrip)
  expect word_breaks.best_word(text, :subrip) == word_breaks.best_word(plain, :subrip)
}

// What a player does at each code. Several only begin like a style or a position.
table Override | text: Str        | starts: Str | ends: Str {
  italic       | `i1`             | "i"         | ""
  upright      | `i0`             | ""          | "i"
  bold         | `b1`             | "b"         | ""
  heavy        | `b700`           | "b"         | ""
  light        | `b0`             | ""          | "b"
  underlined   | `u1 `            | "u"         | ""
  no_underline | `u0`             | ""          | "u"
  struck       | `s1`             | "s"         | ""
  unstruck     | `s0`             | ""          | "s"
  usual_slant  | `i`              | ""          | "i"
  reset        | `r`              | ""          | "ibus"
  named_reset  | `rDefault`       | ""          | "ibus"
  top          | `an8`            | ""          | ""
  corner       | `an1`            | ""          | ""
  border       | `bord1`          | ""          | ""
  shadow       | `shad0`          | ""          | ""
  clip         | `iclip(0,0,1,1)` | ""          | ""
  faint        | `alpha&H80&`     | ""          | ""
}

type Styled = word | space | line_break | braces(Override, List<Override>)

// As in a file, no line is blank.
fn styled_text(items: [Styled]) -> Text {
  var text = ""
  for item in items.first_items(8) {
    text.add(match item {
      :word => "x"
      :space => " "
      :line_break => "\n"
      :braces(code, more) => {
        codes = [code] + more.first_items(3)
        "\{{codes.map(each => "\\{each.text}").join("")}}"
      }
    })
  }

  text.lines().filter(line => not line.is_blank()).join("\n")
}

// The styles that each word is shown in, the positions that are asked for, and all the other codes.
data Played {
  styles: List<Set<u8>> = [],
  positions: List<Override> = [],
  others: List<Override> = [],
}

fn play(text: Str) -> Played {
  var played = Played {}, styles = Set<u8>()
  for run in text.split('}') {
    (words, codes) = run.cut('{')
    for _ in 0..words.count("x") { played.styles.push(styles) }
    for source in (codes else continue).trim_prefix("\\").split('\\') {
      code = Override.all.first_where(known => known.text == source) else panic("a broken code")
      styles.retain(style => not code.ends.has(style))
      styles.extend(code.starts.bytes)
      if code is :top | :corner { played.positions.push(code) } else { played.others.push(code) }
    }
  }

  played
}

test "after a merge each word has the styles that it had, in the first text's position" (
  above: List<Styled>,
  below: List<Styled>,
) {
  (first, second) = (styled_text(above), styled_text(below))
  joined = join(first, second, each(Format.all))
  (upper, lower, both) = (play(first), play(second), play(joined))
  expect both.styles == upper.styles + lower.styles and both.positions == upper.positions

  // The only new codes are one for each style that was left on.
  left_on = play("{first}x").styles[upper.styles.size]
  expect both.others.size == upper.others.size + left_on.size + lower.others.size
  expect joined.starts_with(first) and both.others.last_items(lower.others.size) == lower.others

  // A player would take a blank line for the end of the subtitle.
  expect joined.is_empty() or joined.split('\n').all(line => not line.is_blank())
}

test "after a split each word has the styles that it had, in the position that it had" (
  runs: [List<Styled>; 3],
) {
  format = each(Format.all)
  text = runs.map(items => styled_text(items)).join(each("x ", "</i>x\n<i>"))
  whole = play(text)
  for offset in word_starts(text, format) {
    halves = divide(text, offset, format)
    (first, second) = (play(halves.first), play(halves.second))
    expect first.styles + second.styles == whole.styles

    // A player goes by the first position, wherever it stands.
    expect first.positions.first() == whole.positions.first()
    expect second.positions.first() == whole.positions.first()

    // That's the only code that comes back across the cut.
    before = play(text[..offset])
    expect first.others == before.others.first_items(first.others.size)
    expect first.positions.size <= max(before.positions.size, 1)
  }
}
