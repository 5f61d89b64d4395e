fn all_splits(text: Str) -> List<Text> {
  word_starts(text).map(offset => {
    halves = divide(text, offset)
    "{halves.first}|{halves.second}"
  })
}

test "a text divides at each word, and the space is dropped" {
  expect all_splits("A  well-known\nface.") == ["A|well-known\nface.", "A  well-known|face."]
  expect all_splits(each("", "One", " One\u{a0}word ! ", "<i> Alone </i>\n\u{200f}")).is_empty()
}

test "scripts with no spaces divide too, but not before punctuation or an accent" {
  expect all_splits("你好。走") == ["你|好。走", "你好。|走"]
  expect all_splits("か\u{3099}き") == ["か\u{3099}|き"]
  expect all_splits("ดีมา") == ["ดี|มา", "ดีม|า"]
  expect all_splits("안녕 친구") == ["안녕|친구"]
}

test "punctuation stays with its word" {
  expect all_splits("« Oui ? » ¿Qué?") == ["« Oui ? »|¿Qué?"]
  expect all_splits("茶「ちょっとー」OK")
    == ["茶|「ちょっとー」OK", "茶「ちょっ|とー」OK", "茶「ちょっとー」|OK"]
  expect all_splits("ሰላም፡ዓለም") == ["ሰላም፡|ዓለም"]
}

test "both halves keep their styles" {
  expect all_splits("\{\\an8}<i><font color=\"dark red\">a b</font></i>") == [
    "\{\\an8}<i><font color=\"dark red\">a</font></i>|\{\\an8}<i><font color=\"dark red\">b</font></i>",
  ]
  expect all_splits("<v Mary Ann>a b") == ["<v Mary Ann>a</v>|<v Mary Ann>b"]
  expect all_splits("<i>a\n</i> <b>b</b>") == ["<i>a</i>|<b>b</b>"]
  expect all_splits("כן\n\u{202b}לא") == ["כן|\u{202b}לא"]
  expect all_splits("\u{202b}שלום לך!") == ["\u{202b}שלום|\u{202b}לך!"]
}

test "a line break is the best place to split, and then the middle" {
  expect best_word("One\n<i>two three four five</i>") == 0
  expect best_word("One two three four five") == 2
  expect best_word("One") is none
}

test "joining puts each text on its own line, in its own style" {
  expect join("<i>a</i>", "b") == "<i>a</i>\nb"
  expect join("<v Ann>a", "b") == "<v Ann>a</v>\nb"
  expect join("", "b") == "b" and join("a", "") == "a"
}

table Part | text: Str {
  word     | "cafe\u{301}"
  han      | "字"
  thai     | "น้ำ"
  emoji    | "👩‍👧"
  space    | " "
  newline  | "\n"
  mark     | "\u{202b}"
  amp      | "&amp;"
  nbsp     | "&nbsp;"
  less     | "<"
  more     | ">"
  open     | "<font size=1>"
  close    | "</font>"
  override | "\{\\an8}"
  other    | "<00:01.000>"
}

fn letters(text: Str) -> List<Text> {
  visible = markup.visible_text(text)
  unicode.graphemes(visible).filter(part => markup.has_ink(part)).map(part => copy part)
}

test "no character is lost, added or cut in two" (parts: List<Part>) {
  text = parts.first_items(30).map(part => part.text).join("")
  for offset in word_starts(text) {
    Halves { first, second } = divide(text, offset)
    expect letters(first).size > 0 and letters(second).size > 0
    expect letters(first) + letters(second) == letters(text)
    expect letters(join(first, second)) == letters(text)
  }
}
