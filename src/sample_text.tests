// Texts for generated tests. What a viewer sees of each part is written down here, so that a test
// needn't ask the code that it's judging.
import unicode

pub table Part | text: Str                    | seen: Str                    | length: Int {
  french       | "cafe\u{301}"                | "cafe\u{301}"                | 4
  arabic       | "كَتَبَ"                        | "كَتَبَ"                        | 3
  hindi        | "कोई"                        | "कोई"                        | 2
  korean       | "\u{1112}\u{1161}\u{11ab}국" | "\u{1112}\u{1161}\u{11ab}국" | 2
  han          | "字"                         | "字"                         | 1
  thai         | "น้ำ"                         | "น้ำ"                         | 1
  emoji        | "👩‍👧"                         | "👩‍👧"                         | 1
  number       | "1984"                       | "1984"                       | 4
  space        | " "                          | " "                          | 0
  newline      | "\n"                         | "\n"                         | 0
  mark         | "\u{202b}"                   | ""                           | 0
  joiner       | "\u{2060}"                   | ""                           | 0
  amp          | "&amp;"                      | "&"                          | 1
  nbsp         | "&nbsp;"                     | "\u{a0}"                     | 0
  less         | "<"                          | "<"                          | 1
  more         | ">"                          | ">"                          | 1
  open         | "<font size=1>"              | ""                           | 0
  close        | "</font>"                    | ""                           | 0
  override     | "\{\\an8}"                   | ""                           | 0
  other        | "<00:01.000>"                | ""                           | 0
}

pub fn text_of(parts: [Part]) -> Text { parts.map(part => part.text).join("") }

// What a viewer sees of a text that's made of parts, in any order.
pub fn seen_of(text: Str) -> Text {
  var seen = copy text
  for part in Part.all { seen = seen.replace(part.text, part.seen) }
  seen
}

// In Chinese and Thai, the editor takes each letter for a word. A no-break space holds two words
// together, but isn't one itself.
pub fn words_of(text: Str) -> List<Text> {
  var seen = seen_of(text)
  for part in [Part.han, :thai] { seen = seen.replace(part.seen, " {part.seen} ") }
  seen.words().map(word => copy unicode.trim(word)).filter(word => not word.is_empty())
}
