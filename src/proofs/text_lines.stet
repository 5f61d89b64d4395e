// What a line break and a blank text add to a text's lines.
part of text_lines

pub proof fn lines_add_up(above: [u8], below: [u8]) {
  claim lines_of(above + "\n" + below) == lines_of(above) + lines_of(below)
}

pub proof fn blank_text_has_no_lines(text: [u8]) {
  require is_blank_text(text)
  claim lines_of(text).is_empty()
  decreases text.size

  if text.find_where(byte => byte == '\n') is some(at) {
    (above, below) = (text[..at], text[at + 1..])
    utf8_chars_cut(text, at)
    blank_text_has_no_lines(above)
    blank_text_has_no_lines(below)
  }
}
