import ./sample_text { Part, seen_of, text_of, words_of }

fn all_splits(text: Str, format: Format) -> List<Text> {
  word_starts(text, format).map(offset => {
    halves = divide(text, offset, format)
    "{halves.first}|{halves.second}"
  })
}

test "a text divides at each word, and the space is dropped" {
  format = each(Format.all)
  expect all_splits("A  well-known\nface.", format)
    == ["A|well-known\nface.", "A  well-known|face."]
  expect all_splits(each("", "One", " One\u{a0}word ! ", "<i> Alone </i>\n\u{200f}"), format)
    .is_empty()
}

test "scripts with no spaces divide too, but not before punctuation or an accent" {
  format = each(Format.all)
  expect all_splits("你好。走", format) == ["你|好。走", "你好。|走"]
  expect all_splits("か\u{3099}き", format) == ["か\u{3099}|き"]
  expect all_splits("ดีมา", format) == ["ดี|มา", "ดีม|า"]
  expect all_splits("안녕 친구", format) == ["안녕|친구"]
}

test "punctuation stays with its word" {
  format = each(Format.all)
  expect all_splits("« Oui ? » ¿Qué?", format) == ["« Oui ? »|¿Qué?"]
  expect all_splits("茶「ちょっとー」OK", format)
    == ["茶|「ちょっとー」OK", "茶「ちょっ|とー」OK", "茶「ちょっとー」|OK"]
  expect all_splits("ሰላም፡ዓለም", format) == ["ሰላም፡|ዓለም"]
}

test "German's quotation marks and Turkish's percent sign don't hold two words together" {
  format = each(Format.all)
  expect all_splits("»Nein!« »Doch!«", format) == ["»Nein!«|»Doch!«"]
  expect all_splits("Tam %50", format) == ["Tam|%50"]
}

test "a speaker's dash stays with its word" {
  format = each(Format.all)
  expect all_splits("- Ready? - Absolutely.", format) == ["- Ready?|- Absolutely."]
  expect all_splits("— Да.\n– Нет.", format) == ["— Да.|– Нет."]
  expect all_splits("<i>- Oui.</i>\n- <i>Non.</i>", format) == ["<i>- Oui.</i>|- <i>Non.</i>"]
  expect all_splits("-再见", format) == ["-再|见"]
  expect all_splits(each("- Non.", "-- Non.", "- - Non.", "——再"), format).is_empty()
}

test "other dashes divide like words" {
  format = each(Format.all)
  expect word_starts("He came - and left", format).size == 4
  expect all_splits("- Oui\net - non", format)
    == ["- Oui|et - non", "- Oui\net|- non", "- Oui\net -|non"]
  expect all_splits("- Oui - \nnon", format) == ["- Oui|- \nnon", "- Oui -|non"]
  expect all_splits("-\nNon", format) == ["-|Non"]
  expect all_splits("- Wait— no", format) == ["- Wait—|no"]
  expect all_splits("-好 -走", format) == ["-好|-走", "-好 -|走"]
}

test "a word isn't parted from the reading that's printed above it" {
  format = each(Format.all)
  expect all_splits("<ruby>東京<rt>とうきょう</rt></ruby>へ", format)
    == ["<ruby>東京<rt>とうきょう</rt></ruby>|へ"]
}

test "both halves keep their styles" {
  format = each(Format.all)
  expect all_splits("\{\\an8}<i><font color=\"dark red\">a b</font></i>", format) == [
    "\{\\an8}<i><font color=\"dark red\">a</font></i>|\{\\an8}<i><font color=\"dark red\">b</font></i>",
  ]
  expect all_splits("<v Mary Ann>a b", format) == ["<v Mary Ann>a</v>|<v Mary Ann>b"]
  expect all_splits("<i>a\n</i> <b>b</b>", format) == ["<i>a</i>|<b>b</b>"]
  expect all_splits("כן\n\u{202b}לא", format) == ["כן|\u{202b}לא"]
  expect all_splits("\u{202b}שלום לך!", format) == ["\u{202b}שלום|\u{202b}לך!"]
}

test "a direction mark stays with its word, even after a script that needs no space" {
  format = each(Format.all)
  expect all_splits("字\n\u{202b}לא", format) == ["字|\u{202b}לא"]
}

test "neither half is left with a blank line at the cut" {
  format = each(Format.all)
  expect all_splits("a\n\u{200b}b", format) == ["a|b"]
  expect all_splits("a \u{2060}\nb", format) == ["a \u{2060}|b"]

  // This joiner is part of the word.
  expect all_splits("അവന്\u{200d}\n\u{200b}b", format) == ["അവന്\u{200d}|b"]
}

test "a split drops SubRip's line break only at the cut" {
  expect all_splits("a\\Nb<BR>c\\hd", :subrip) == ["a|b<BR>c\\hd", "a\\Nb|c\\hd"]
}

test "words aren't swallowed by a tag that a split would finish" {
  format = each(Format.all)
  expect all_splits("\{\\oh\n<b }></b>no", format) == ["\{\\oh|<b }></b>no"]
  expect all_splits("<i><oh.\n\{\\>}</i>no", format) == ["<i><oh.</i>|<i>\{\\>}</i>no"]
}

test "a line break is the best place to split, and then the middle" {
  format = each(Format.all)
  expect best_word("One\n<i>two three four five</i>", format) == 0
  expect best_word("One two three four five", format) == 2
  expect best_word("One", format) is none
}

test "the middle of a whole transcript is found in time" {
  format = each(Format.all)
  expect best_word("word ".repeat(40_000), format) == 19_999
}

test "joining puts each text on its own line, in its own style" {
  format = each(Format.all)
  expect join("<i>a</i>", "b", format) == "<i>a</i>\nb"
  expect join("<v Ann>a", "b", format) == "<v Ann>a</v>\nb"
  expect join("", "b", format) == "b" and join("a", "", format) == "a"
}

test "joining leaves other codes as they're written" {
  other = each(`{\a6}b`, `{\pos(1,2)\t(0,9,\an8\i1)}b`, `{y:i}b`, `{\}b`, `b\an8\i1`)
  expect join(other, other, each(Format.all)) == "{other}\n{other}"
}

test "a position that's dropped leaves no blank line" {
  format = each(Format.all)
  expect join("a", each("\{\\an8} \nb", "b\n\{\\an8}"), format) == "a\nb"
  expect join("a", `{\an8}`, format) == "a" and join("", `{\an8}b`, format) == "b"
}

test "words aren't swallowed by markup that a dropped position would finish" {
  (left, right) = each(("<", "Help me>"), ("R&", "amp;"), (`Yes\`, "No"), (`{`, `\oh}`))
  expect join("a", "{left}\{\\an8}{right}", :subrip) == "a\n{left}\{\\}{right}"
  expect join("a", `<Help {\an8<}me>`, :subrip) == "a\n" + `<Help {\an8<}me>`
}

fn has_letters(text: Str) -> Bool {
  Part.all.any(part => part.length > 0 and seen_of(text).contains(part.seen))
}

test "no word is lost, cut in two or run into another" (parts: List<Part>) {
  format = each(Format.all)
  text = text_of(parts.first_items(30))
  for offset in word_starts(text, format) {
    Halves { first, second } = divide(text, offset, format)
    expect has_letters(first) and has_letters(second)
    expect words_of(first) + words_of(second) == words_of(text)
    expect words_of(join(first, second, format)) == words_of(text)
  }
}

test "any two texts are joined with all of their words" (first: List<Part>, second: List<Part>) {
  format = each(Format.all)
  expect words_of(join(text_of(first), text_of(second), format))
    == words_of(text_of(first)) + words_of(text_of(second))
}

test "every word but the first is offered, whatever tags are around it" (
  words: List<(Part, Part, Bool)>,
) {
  format = each(Format.all)
  var text = "", count = 0
  for (word, tag, ends_line) in words.filter(((word, _, _)) => word.length > 0).first_items(12) {
    style = if tag.seen.is_empty() { tag.text } else { "" }
    text.add("{style}{word.text}{style}{if ends_line { "\n" } else { " " }}")
    count += 1
  }

  expect word_starts(text, format).size == max(count - 1, 0)
}

// How languages set punctuation around a word.
table Punctuated | text: Str {
  bare           | "mot"
  english        | "“Yes,”"
  spanish        | "¿Qué?"
  french_quote   | "« Oui ? »,"
  french_elided  | "l’« été »"
  french_aside   | "(« Non ! »)"
  french_colon   | "dit :"
  french_percent | "50 %."
  russian        | "«Да»"
  swedish        | "»Ja»"
  german         | "»Nein«"
  german_cry     | "»Doch!«"
  german_nested  | "»›So‹«"
  german_pause   | "»…und…«"
  turkish        | "%50"
}

test "a text divides between its words and nowhere else, however they're punctuated" (
  words: List<Punctuated>,
) {
  format = each(Format.all)
  texts = words.first_items(8).map(word => copy word.text)
  var expected = List<Text>()
  for cut in 1..texts.size {
    expected.push("{texts[..cut].join(" ")}|{texts[cut..].join(" ")}")
  }

  expect all_splits(texts.join(" "), format) == expected
}

table Spoken | text: Str    | is_dash: Bool {
  hyphen     | "-"          | true
  en_dash    | "–"          | true
  em_dash    | "—"          | true
  named_dash | "&mdash;"    | true
  compound   | "well-known" | false
  broken_off | "Я—"         | false
  han        | "好"         | false
  hebrew     | "כן"         | false
  quoted     | "¿Qué?"      | false
}

// What's around a word and isn't seen. A word starts after its tags, and before its mark.
table Dress | tag: Str    | mark: Str  | after: Str {
  bare      | ""          | ""         | ""
  italic    | "<i>"       | ""         | "</i>"
  indented  | "\{\\an8} " | ""         | ""
  marked    | ""          | "\u{202b}" | "\u{202c}"
  padded    | ""          | ""         | "\u{a0}"
}

test "dialogue divides at each word, but for one that follows a speaker's dash" (
  lines: [List<(Spoken, Dress)>; 3],
) {
  (format, line_break) = each((Format.webvtt, "\n"), (:subrip, "\n"), (:subrip, "<br>"))
  var text = "", expected = List<Size>()
  for line in lines {
    for at, (word, dress) in line.first_items(5) {
      if at > 0 { text.add(" ") }
      text.add(dress.tag)
      is_held = at > 0 and line[0].0.is_dash and line[at - 1].0.is_dash
      if not is_held { expected.push(text.size) }
      text.add("{dress.mark}{word.text}{dress.after}")
    }

    text.add(line_break)
  }

  expect word_starts(text, format) == expected[min(1, expected.size)..]
}

// Each is one word to a reader. WebVTT lets </ruby> end a reading.
table Annotated | text: Str {
  plain         | "へ"
  kanji         | "<ruby>東京<rt>とうきょう</rt></ruby>"
  unclosed      | "<ruby>明日<rt>あした</ruby>"
  styled        | "<ruby><b>大阪</b><rt><i>おおさか</i></rt></ruby>"
  spaced        | "<ruby>北京<rt>Běi jīng</rt></ruby>"
}

test "a text with ruby divides only between whole words, and each keeps just its own tags" (
  words: List<Annotated>,
) {
  format = each(Format.all)
  texts = words.first_items(8).map(word => copy word.text)
  var expected = List<Text>()
  for cut in 1..texts.size {
    expected.push("{texts[..cut].join("")}|{texts[cut..].join("")}")
  }

  expect all_splits(texts.join(""), format) == expected
}

test "ruby that has several readings divides after each" {
  format = each(Format.all)
  expect all_splits("<ruby>東<rt>とう</rt>京<rt>きょう</rt></ruby>", format)
    == ["<ruby>東<rt>とう</rt></ruby>|<ruby>京<rt>きょう</rt></ruby>"]
}

// SubRip's other ways to write a character.
table Spacing | text: Str | plain: Str {
  escape      | "\\N"     | "\n"
  tag         | "<br>"    | "\n"
  closed_tag  | "<BR/>"   | "\n"
  spaced_tag  | "<Br />"  | "\n"
  hard_space  | "\\h"     | "\u{a0}"
}

fn plainly(text: Str) -> Text {
  var plain = copy text
  for spacing in Spacing.all { plain = plain.replace(spacing.text, spacing.plain) }
  plain
}

type Written = part(Part) | spacing(Spacing)

test "however a line break or a no-break space is written, it's shown, counted and split alike" (
  items: List<Written>,
) {
  text = items.first_items(20)
    .map(item => match item {
      :part(part) => copy part.text
      :spacing(spacing) => copy spacing.text
    })
    .join("")
  plain = plainly(text)
  expect markup.visible_text(text, :subrip) == markup.visible_text(plain, :subrip)
  expect markup.visible_length(text, :subrip) == markup.visible_length(plain, :subrip)
  expect all_splits(text, :subrip).map(split => plainly(split)) == all_splits(plain, :subrip)
  expect best_word(text, :subrip) == best_word(plain, :subrip)
}

// What a player does at each code. Several only begin like a style or a position.
table Override | text: Str        | starts: Str | ends: Str {
  italic       | `i1`             | "i"         | ""
  upright      | `i0`             | ""          | "i"
  bold         | `b1`             | "b"         | ""
  heavy        | `b700`           | "b"         | ""
  light        | `b0`             | ""          | "b"
  underlined   | `u1 `            | "u"         | ""
  no_underline | `u0`             | ""          | "u"
  struck       | `s1`             | "s"         | ""
  unstruck     | `s0`             | ""          | "s"
  usual_slant  | `i`              | ""          | "i"
  reset        | `r`              | ""          | "ibus"
  named_reset  | `rDefault`       | ""          | "ibus"
  top          | `an8`            | ""          | ""
  corner       | `an1`            | ""          | ""
  border       | `bord1`          | ""          | ""
  shadow       | `shad0`          | ""          | ""
  clip         | `iclip(0,0,1,1)` | ""          | ""
  faint        | `alpha&H80&`     | ""          | ""
}

type Styled = word | space | line_break | braces(Override, List<Override>)

// As in a file, no line is blank.
fn styled_text(items: [Styled]) -> Text {
  var text = ""
  for item in items.first_items(8) {
    text.add(match item {
      :word => "x"
      :space => " "
      :line_break => "\n"
      :braces(code, more) => {
        codes = [code] + more.first_items(3)
        "\{{codes.map(each => "\\{each.text}").join("")}}"
      }
    })
  }

  text.lines().filter(line => not line.is_blank()).join("\n")
}

// The styles that each word is shown in, the positions that are asked for, and all the other codes.
data Played {
  styles: List<Set<u8>> = [],
  positions: List<Override> = [],
  others: List<Override> = [],
}

fn play(text: Str) -> Played {
  var played = Played {}, styles = Set<u8>()
  for run in text.split('}') {
    (words, codes) = run.cut('{')
    for _ in 0..words.count("x") { played.styles.push(styles) }
    for source in (codes else continue).trim_prefix("\\").split('\\') {
      code = Override.all.first_where(known => known.text == source) else panic("a broken code")
      styles.retain(style => not code.ends.has(style))
      styles.extend(code.starts.bytes)
      if code is :top | :corner { played.positions.push(code) } else { played.others.push(code) }
    }
  }

  played
}

test "after a merge each word has the styles that it had, in the first text's position" (
  above: List<Styled>,
  below: List<Styled>,
) {
  (first, second) = (styled_text(above), styled_text(below))
  joined = join(first, second, each(Format.all))
  (upper, lower, both) = (play(first), play(second), play(joined))
  expect both.styles == upper.styles + lower.styles and both.positions == upper.positions

  // The only new codes are one for each style that was left on.
  left_on = play("{first}x").styles[upper.styles.size]
  expect both.others.size == upper.others.size + left_on.size + lower.others.size
  expect joined.starts_with(first) and both.others.last_items(lower.others.size) == lower.others

  // A player would take a blank line for the end of the subtitle.
  expect joined.is_empty() or joined.split('\n').all(line => not line.is_blank())
}

test "after a split each word has the styles that it had, in the position that it had" (
  runs: [List<Styled>; 3],
) {
  format = each(Format.all)
  text = runs.map(items => styled_text(items)).join(each("x ", "</i>x\n<i>"))
  whole = play(text)
  for offset in word_starts(text, format) {
    halves = divide(text, offset, format)
    (first, second) = (play(halves.first), play(halves.second))
    expect first.styles + second.styles == whole.styles

    // A player goes by the first position, wherever it stands.
    expect first.positions.first() == whole.positions.first()
    expect second.positions.first() == whole.positions.first()

    // That's the only code that comes back across the cut.
    before = play(text[..offset])
    expect first.others == before.others.first_items(first.others.size)
    expect first.positions.size <= max(before.positions.size, 1)
  }
}
