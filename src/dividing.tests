import ./joining { join }
import ./sample_codes { Styled, play, styled_text }
import ./sample_text { Part, seen_of, text_of, words_of }

// Returns the halves at each place to split, with a | between them.
pub fn all_splits(text: Str, format: Format) -> List<Text> {
  word_starts(text, format).map(offset => {
    halves = divide(text, offset, format)
    "{halves.first}|{halves.second}"
  })
}

test "a text divides at each word, and the space is dropped" {
  format = each(Format.all)
  expect all_splits("A  well-known\nface.", format)
    == ["A|well-known\nface.", "A  well-known|face."]
  expect all_splits(each("", "One", " One\u{a0}word ! ", "<i> Alone </i>\n\u{200f}"), format)
    .is_empty()
}

test "both halves keep their styles" {
  format = each(Format.all)
  expect all_splits("\{\\an8}<i><font color=\"dark red\">a b</font></i>", format) == [
    "\{\\an8}<i><font color=\"dark red\">a</font></i>|\{\\an8}<i><font color=\"dark red\">b</font></i>",
  ]
  expect all_splits("<v Mary Ann>a b", format) == ["<v Mary Ann>a</v>|<v Mary Ann>b"]
  expect all_splits("<i>a\n</i> <b>b</b>", format) == ["<i>a</i>|<b>b</b>"]
  expect all_splits("כן\n\u{202b}לא", format) == ["כן|\u{202b}לא"]
  expect all_splits("\u{202b}שלום לך!", format) == ["\u{202b}שלום|\u{202b}לך!"]
}

test "neither half is left with a blank line at the cut" {
  format = each(Format.all)
  expect all_splits("a\n\u{200b}b", format) == ["a|b"]
  expect all_splits("a \u{2060}\nb", format) == ["a \u{2060}|b"]

  // This joiner is part of the word.
  expect all_splits("അവന്\u{200d}\n\u{200b}b", format) == ["അവന്\u{200d}|b"]
}

test "a split drops SubRip's line break only at the cut" {
  expect all_splits("a\\Nb<BR>c\\hd", :subrip) == ["a|b<BR>c\\hd", "a\\Nb|c\\hd"]
}

test "words aren't swallowed by a tag that a split would finish" {
  format = each(Format.all)
  expect all_splits("\{\\oh\n<b }></b>no", format) == ["\{\\oh|<b }></b>no"]
  expect all_splits("<i><oh.\n\{\\>}</i>no", format) == ["<i><oh.</i>|<i>\{\\>}</i>no"]
}

fn has_letters(text: Str) -> Bool {
  Part.all.any(part => part.length > 0 and seen_of(text).contains(part.seen))
}

test "no word is lost, cut in two or run into another" (parts: List<Part>) {
  format = each(Format.all)
  text = text_of(parts.first_items(30))
  for offset in word_starts(text, format) {
    Halves { first, second } = divide(text, offset, format)
    expect has_letters(first) and has_letters(second)
    expect words_of(first) + words_of(second) == words_of(text)
    expect words_of(join(first, second, format)) == words_of(text)
  }
}

// SubRip's other ways to write a character.
table Spacing | text: Str | plain: Str {
  escape      | "\\N"     | "\n"
  tag         | "<br>"    | "\n"
  closed_tag  | "<BR/>"   | "\n"
  spaced_tag  | "<Br />"  | "\n"
  hard_space  | "\\h"     | "\u{a0}"
}

fn plainly(text: Str) -> Text {
  var plain = copy text
  for spacing in Spacing.all { plain = plain.replace(spacing.text, spacing.plain) }
  plain
}

type Written = part(Part) | spacing(Spacing)

test "however a line break or a no-break space is written, it's shown, counted and split alike" (
  items: List<Written>,
) {
  text = items.first_items(20)
    .map(item => match item {
      :part(part) => copy part.text
      :spacing(spacing) => copy spacing.text
    })
    .join("")
  plain = plainly(text)
  expect markup.visible_text(text, :subrip) == markup.visible_text(plain, :subrip)
  expect markup.visible_length(text, :subrip) == markup.visible_length(plain, :subrip)
  expect all_splits(text, :subrip).map(split => plainly(split)) == all_splits(plain, :subrip)
  expect word_breaks.best_word(text, :subrip) == word_breaks.best_word(plain, :subrip)
}

test "after a split each word has the styles that it had, in the position that it had" (
  runs: [List<Styled>; 3],
) {
  format = each(Format.all)
  text = runs.map(items => styled_text(items)).join(each("x ", "</i>x\n<i>"))
  whole = play(text)
  for offset in word_starts(text, format) {
    halves = divide(text, offset, format)
    (first, second) = (play(halves.first), play(halves.second))
    expect first.styles + second.styles == whole.styles

    // A player goes by the first position, wherever it stands.
    expect first.positions.first() == whole.positions.first()
    expect second.positions.first() == whole.positions.first()

    // That's the only code that comes back across the cut.
    before = play(text[..offset])
    expect first.others == before.others.first_items(first.others.size)
    expect first.positions.size <= max(before.positions.size, 1)
  }
}
