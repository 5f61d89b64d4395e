import ./sample_text { Part, text_of }

test "styling tags aren't seen" {
  format = each(Format.all)
  styled = each(
    "<i>Hello</i>",
    "<B><font color=\"#ff0000\" face=Arial>He</font>llo</b>",
    "<v.loud Mary Ann><c.yellow>Hel<00:00:01.500>lo",
    "\{\\an8\\pos(10,20)}Hello",
    "\{i}Hello\{/i}\{Y:b}",
    "<blink>Hello<wbr/>",
  )
  expect visible_text(styled, format) == "Hello" and visible_length(styled, format) == 5
}

test "only SubRip has other line breaks, and only these" {
  expect visible_text("a\\Nb<br>c<BR/>d<br />e\\hf", :subrip) == "a\nb\nc\nd\ne\u{a0}f"
  expect visible_text("a\\Nb<br>c<BR/>d<br />e\\hf", :webvtt) == "a\\Nbcde\\hf"
  expect visible_text("\\n\\H</br><bra>\{\\N}\\", :subrip) == "\\n\\H\\"
}

test "a closing tag may have a space after its slash, as translation services write it" {
  format = each(Format.all)
  expect visible_length(each("<i>Hello</ i>", "<font color = \"# ff0000\"> Hello </ font>"), format)
    == 5
  expect visible_text("a </ 3 > b", format) == "a </ 3 > b"
}

test "text that only looks like a tag is seen" {
  format = each(Format.all)
  plain = each("I <3 you >_<", "a < b > c", "<Привет>", "\{sighs}", "R&D; a&b &#;", "<i", "<a\nb>")
  expect visible_text(plain, format) == plain
}

test "a character reference is one character, and never starts a tag" {
  format = each(Format.all)
  expect visible_text("&lt;i&gt;Q&amp;A&#233;&#x21;", format) == "<i>Q&Aé!"
  expect visible_length("&lrm;e&#x301;", format) == 1
}

test "a character is counted once, however it's stored" {
  format = each(Format.all)
  expect visible_length(each("Việt", "Vie\u{323}\u{302}t", "Vie<i>\u{323}</i>\u{302}t"), format)
    == 4
  expect visible_length(each("한국", unicode.nfd("한국")), format) == 2
  expect visible_length(each("كتب", "كَتَبَ", "\u{202b}كتب\u{202c}"), format) == 3
  expect visible_length("👩‍👩‍👧🇧🇷", format) == 2
}

test "an accent with no letter under it isn't counted" {
  format = each(Format.all)
  expect visible_length(each("\u{301}a", "a \u{301}", "a\n<i>\u{301}</i>"), format) == 1
}

test "spaces count only between words" {
  format = each(Format.all)
  expect visible_length("a b", format) == 3
  expect visible_length("\u{200f} a <i> b </i>\n c\u{200b}", format) == 4
  expect visible_length(each("", " ", "<i></i>"), format) == 0
}

test "pieces add up to their text" (parts: List<Text>) {
  format = each(Format.all)
  text = parts.join(each("<", "&", "<i>", "}"))
  expect pieces(text, format).map(piece => piece.source).join("") == text
}

test "neither tags nor the way that accents are stored change a length" (chars: List<Char>) {
  format = each(Format.all)
  var plain = "", styled = ""
  for char in chars.filter(char => char is not ('<' | '{' | '&')) {
    if format is :subrip and plain.ends_with("\\") and char is 'N' | 'h' { continue }
    plain.push_char(char)
    styled.add("<font color=red>{char}</font>\{\\i1}")
  }

  expect visible_length(styled, format) == visible_length(plain, format)
  expect visible_length(unicode.nfd(styled), format) == visible_length(unicode.nfc(plain), format)
}

test "a text is as long as its letters and the spaces between its words" (parts: List<Part>) {
  format = each(Format.all)
  var expected = 0
  for line in parts.split_where(part => part is :newline) {
    words = line
      .split_where(part => part is :space | :nbsp)
      .map(word => word.sum(part => part.length))
      .filter(length => length > 0)
    expected += words.sum() + max(words.size - 1, 0)
  }

  expect visible_length(text_of(parts), format) == expected
  expect visible_length(unicode.nfc(text_of(parts)), format) == expected
}
