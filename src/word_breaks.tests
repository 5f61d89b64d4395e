import ./dividing { all_splits }
import ./sample_text { Part }

test "every word but the first is offered, whatever tags are around it" (
  words: List<(Part, Part, Bool)>,
) {
  format = each(Format.all)
  var text = "", count = 0
  for (word, tag, ends_line) in words.filter(((word, _, _)) => word.length > 0).first_items(12) {
    style = if tag.seen.is_empty() { tag.text } else { "" }
    text.add("{style}{word.text}{style}{if ends_line { "\n" } else { " " }}")
    count += 1
  }

  expect word_starts(text, format).size == max(count - 1, 0)
}

test "scripts with no spaces divide too, but not before punctuation or an accent" {
  format = each(Format.all)
  expect all_splits("你好。走", format) == ["你|好。走", "你好。|走"]
  expect all_splits("か\u{3099}き", format) == ["か\u{3099}|き"]
  expect all_splits("ดีมา", format) == ["ดี|มา", "ดีม|า"]
  expect all_splits("안녕 친구", format) == ["안녕|친구"]
}

test "a direction mark stays with its word, even after a script that needs no space" {
  format = each(Format.all)
  expect all_splits("字\n\u{202b}לא", format) == ["字|\u{202b}לא"]
}

test "a vowel sign is a word on a no-break space, and not on a plain one" {
  format = each(Format.all)
  expect word_starts(" \u{93e} a", format).is_empty()
  expect all_splits("\u{a0}\u{93e} a", format) == ["\u{a0}\u{93e}|a"]
}

test "punctuation stays with its word" {
  format = each(Format.all)
  expect all_splits("« Oui ? » ¿Qué?", format) == ["« Oui ? »|¿Qué?"]
  expect all_splits("茶「ちょっとー」OK", format)
    == ["茶|「ちょっとー」OK", "茶「ちょっ|とー」OK", "茶「ちょっとー」|OK"]
  expect all_splits("ሰላም፡ዓለም", format) == ["ሰላም፡|ዓለም"]
}

test "German's quotation marks and Turkish's percent sign don't hold two words together" {
  format = each(Format.all)
  expect all_splits("»Nein!« »Doch!«", format) == ["»Nein!«|»Doch!«"]
  expect all_splits("Tam %50", format) == ["Tam|%50"]
}

// How languages set punctuation around a word.
table Punctuated | text: Str {
  bare           | "mot"
  english        | "“Yes,”"
  spanish        | "¿Qué?"
  french_quote   | "« Oui ? »,"
  french_elided  | "l’« été »"
  french_aside   | "(« Non ! »)"
  french_colon   | "dit :"
  french_percent | "50 %."
  russian        | "«Да»"
  swedish        | "»Ja»"
  german         | "»Nein«"
  german_cry     | "»Doch!«"
  german_nested  | "»›So‹«"
  german_pause   | "»…und…«"
  turkish        | "%50"
}

test "a text divides between its words and nowhere else, however they're punctuated" (
  words: List<Punctuated>,
) {
  format = each(Format.all)
  texts = words.first_items(8).map(word => copy word.text)
  var expected = List<Text>()
  for cut in 1..texts.size {
    expected.push("{texts[..cut].join(" ")}|{texts[cut..].join(" ")}")
  }

  expect all_splits(texts.join(" "), format) == expected
}

test "a speaker's dash stays with its word" {
  format = each(Format.all)
  expect all_splits("- Ready? - Absolutely.", format) == ["- Ready?|- Absolutely."]
  expect all_splits("— Да.\n– Нет.", format) == ["— Да.|– Нет."]
  expect all_splits("<i>- Oui.</i>\n- <i>Non.</i>", format) == ["<i>- Oui.</i>|- <i>Non.</i>"]
  expect all_splits("-再见", format) == ["-再|见"]
  expect all_splits(each("- Non.", "-- Non.", "- - Non.", "——再"), format).is_empty()
}

test "other dashes divide like words" {
  format = each(Format.all)
  expect word_starts("He came - and left", format).size == 4
  expect all_splits("- Oui\net - non", format)
    == ["- Oui|et - non", "- Oui\net|- non", "- Oui\net -|non"]
  expect all_splits("- Oui - \nnon", format) == ["- Oui|- \nnon", "- Oui -|non"]
  expect all_splits("-\nNon", format) == ["-|Non"]
  expect all_splits("- Wait— no", format) == ["- Wait—|no"]
  expect all_splits("-好 -走", format) == ["-好|-走", "-好 -|走"]
}

table Spoken | text: Str    | is_dash: Bool {
  hyphen     | "-"          | true
  en_dash    | "–"          | true
  em_dash    | "—"          | true
  named_dash | "&mdash;"    | true
  compound   | "well-known" | false
  broken_off | "Я—"         | false
  han        | "好"         | false
  hebrew     | "כן"         | false
  quoted     | "¿Qué?"      | false
}

// What's around a word and isn't seen. A word starts after its tags, and before its mark.
table Dress | tag: Str    | mark: Str  | after: Str {
  bare      | ""          | ""         | ""
  italic    | "<i>"       | ""         | "</i>"
  indented  | "\{\\an8} " | ""         | ""
  marked    | ""          | "\u{202b}" | "\u{202c}"
  padded    | ""          | ""         | "\u{a0}"
}

test "dialogue divides at each word, but for one that follows a speaker's dash" (
  lines: [List<(Spoken, Dress)>; 3],
) {
  (format, line_break) = each((Format.webvtt, "\n"), (:subrip, "\n"), (:subrip, "<br>"))
  var text = "", expected = List<Size>()
  for line in lines {
    for at, (word, dress) in line.first_items(5) {
      if at > 0 { text.add(" ") }
      text.add(dress.tag)
      is_held = at > 0 and line[0].0.is_dash and line[at - 1].0.is_dash
      if not is_held { expected.push(text.size) }
      text.add("{dress.mark}{word.text}{dress.after}")
    }

    text.add(line_break)
  }

  expect word_starts(text, format) == expected[min(1, expected.size)..]
}

test "a word isn't parted from the reading that's printed above it" {
  format = each(Format.all)
  expect all_splits("<ruby>東京<rt>とうきょう</rt></ruby>へ", format)
    == ["<ruby>東京<rt>とうきょう</rt></ruby>|へ"]
}

test "ruby that has several readings divides after each" {
  format = each(Format.all)
  expect all_splits("<ruby>東<rt>とう</rt>京<rt>きょう</rt></ruby>", format)
    == ["<ruby>東<rt>とう</rt></ruby>|<ruby>京<rt>きょう</rt></ruby>"]
}

// Each is one word to a reader. WebVTT lets </ruby> end a reading.
table Annotated | text: Str {
  plain         | "へ"
  kanji         | "<ruby>東京<rt>とうきょう</rt></ruby>"
  unclosed      | "<ruby>明日<rt>あした</ruby>"
  styled        | "<ruby><b>大阪</b><rt><i>おおさか</i></rt></ruby>"
  spaced        | "<ruby>北京<rt>Běi jīng</rt></ruby>"
}

test "a text with ruby divides only between whole words, and each keeps just its own tags" (
  words: List<Annotated>,
) {
  format = each(Format.all)
  texts = words.first_items(8).map(word => copy word.text)
  var expected = List<Text>()
  for cut in 1..texts.size {
    expected.push("{texts[..cut].join("")}|{texts[cut..].join("")}")
  }

  expect all_splits(texts.join(""), format) == expected
}

test "a line break is the best place to split, and then the middle" {
  format = each(Format.all)
  expect best_word("One\n<i>two three four five</i>", format) == 0
  expect best_word("One two three four five", format) == 2
  expect best_word("One", format) is none
}

test "the middle of a whole transcript is found in time" {
  format = each(Format.all)
  expect best_word("word ".repeat(40_000), format) == 19_999
}
