// Why a split hides nothing that a viewer saw.
part of dividing

spec fn is_mark(text: [u8]) -> Bool {
  text.is_empty()
    or text == "\u{200f}"
    or text == "\u{202b}"
    or text == "\u{2067}"
    or text == "&rlm;"
}

proof fn mark_is_seen_alone(mark: [u8], text: [u8], format: Format) {
  require is_mark(mark)
  claim has_only_gained_a_mark(seen(mark + text, format), seen(text, format), format)

  if mark == "&rlm;" {
    markup.rlm_is_seen_alone(text, format)
  } else {
    markup.plain_text_is_seen(mark, text, format)
  }
}

spec fn is_tag_or_space(piece: Piece, format: Format) -> Bool {
  markup.is_well_formed(piece, format) and (piece.is_tag() or is_whitespace_or_zero_width(piece))
}

proof fn end_spaces_can_go(pieces: [Piece], kept: Int, format: Format) {
  require markup.are_read_before(pieces, [], format), 0 <= kept <= pieces.size
  require every piece in pieces[kept..] { is_tag_or_space(piece, format) }
  claim is_without_end_spaces(
    seen(markup.sources_of(pieces[..kept]), format),
    seen(markup.sources_of(pieces), format),
  )

  markup.pieces_can_be_cut(pieces, [], kept, format)
  markup.pieces_are_seen(pieces, [], format)
  only_spaces_are_seen(pieces[kept..], format)
  prove markup.seen_in(pieces) == markup.seen_in(pieces[..kept]) + markup.seen_in(pieces[kept..])
}

proof fn only_spaces_are_seen(pieces: [Piece], format: Format) {
  require every piece in pieces { is_tag_or_space(piece, format) }
  claim is_blank_text(markup.seen_in(pieces))

  if pieces.last() is some(last) {
    before = pieces[..pieces.size - 1]
    only_spaces_are_seen(before, format)
    prove markup.seen_in(pieces) == markup.seen_in(before) + markup.seen_of(last)
    utf8_chars_join(markup.seen_in(before), markup.seen_of(last))
  }
}
