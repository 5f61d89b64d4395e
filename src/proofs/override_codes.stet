// Why adding and dropping codes hides nothing that a viewer saw.
part of override_codes

proof fn switch_is_not_seen(text: [u8], style: Style, format: Format) {
  claim seen(text + style.off.bytes, format) == seen(text, format)

  markup.a_tag_is_not_seen([], style.off, [], format)
  markup.sealed_text_is_seen_alone(text, style.off, format)
}

// In braces of its own, such a code is a tag.
spec fn can_stand_alone(code: [u8]) -> Bool {
  code.first() == '\\' and every byte in code { byte is not ('{' | '}' | '\n') }
}

spec fn lines_seen_in(texts: [Text], format: Format) -> [[u8]] {
  texts.flat_map(text => lines_seen(text, format))
}

pub proof fn lines_add_up(above: [u8], below: [u8], format: Format) {
  claim lines_seen(above + "\n" + below, format)
    == lines_seen(above, format) + lines_seen(below, format)

  markup.lines_are_seen_alone(above, below, format)
  text_lines.lines_add_up(seen(above, format), seen(below, format))
}

proof fn joining_keeps_lines(texts: [Text], format: Format) {
  claim lines_seen(texts.join("\n"), format) == lines_seen_in(texts, format)

  if texts.size > 1 {
    before = texts[..texts.size - 1]
    joining_keeps_lines(before, format)
    lines_add_up(before.join("\n"), texts[texts.size - 1], format)
  }
}

proof fn blank_text_shows_no_line(text: Str, format: Format) {
  claim if text.is_blank() { lines_seen(text, format).is_empty() }

  if text.is_blank() {
    prove every at, byte in text.bytes { byte >= 128 or is_blank_char(byte) } by {
      if byte < 128 { utf8_chars_cut(text, at) }
    }

    markup.plain_text_is_seen(text, [], format)
    text_lines.blank_text_has_no_lines(text)
  }
}
