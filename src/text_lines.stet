// The lines of a text that aren't blank, for the claims that a file or a merge loses none.
part proofs/text_lines

pub spec fn lines_of(text: [u8]) -> [[u8]] {
  text.parts('\n').filter(line => not is_blank_text(line))
}

// A blank text has only spaces and zero-width characters.
pub spec fn is_blank_text(text: [u8]) -> Bool {
  is_utf8(text) and every code in utf8_chars(text) { is_blank_char(code) }
}
