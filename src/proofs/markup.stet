// Why the pieces of a text show what `seen` says.
part of markup

pub spec fn sources_of(pieces: [Piece]) -> [u8] { pieces.flat_map(piece => piece.source.bytes) }

pub spec fn seen_in(pieces: [Piece]) -> [u8] { pieces.flat_map(piece => seen_of(piece)) }

pub spec fn seen_of(piece: Piece) -> [u8] {
  match piece.kind {
    :character(_) => piece.source.bytes
    :reference(text) => text.bytes
    else => []
  }
}

// These are the pieces that a text starts with, if `rest` follows them.
pub spec fn are_read_before(pieces: [Piece], rest: [u8]) -> Bool {
  last = pieces.last() else return true
  is_read_before(last, rest)
    and are_read_before(pieces[..pieces.size - 1], last.source.bytes + rest)
}

pub spec fn is_read_before(piece: Piece, rest: [u8]) -> Bool {
  source = piece.source.bytes
  is_well_formed(piece) and (piece.kind is not :character(_) or piece_size(source + rest) == 1)
}

pub spec fn is_well_formed(piece: Piece) -> Bool {
  source = piece.source.bytes
  match piece.kind {
    :character(char) => source == "{char}"
      and source.size > 0
      and every byte in source[1..] { byte >= 128 }
    :reference(text) => meaning(source) == text
    :opening(name) => is_tag(source) and is_name(name)
    else => is_tag(source)
  }
}

pub spec fn is_name(name: [u8]) -> Bool {
  name.size > 0 and every byte in name { byte is 'a'..='z' }
}

// What follows a tag or a reference doesn't change how it's read.
proof fn stands_alone(source: [u8], rest: [u8]) {
  require is_tag(source) or meaning(source) is not none
  claim piece_size(source + rest) == source.size
  claim seen(source + rest) == seen_piece(source) + seen(rest)

  prove if is_tag(source) { bracketed_size(source + rest) == source.size }
  prove if not is_tag(source) { reference_size(source + rest) == source.size }
  prove (source + rest)[..source.size] == source and (source + rest)[source.size..] == rest
}

proof fn piece_is_seen(piece: Piece, rest: [u8]) {
  require is_read_before(piece, rest)
  claim seen(piece.source.bytes + rest) == seen_of(piece) + seen(rest)

  source = piece.source.bytes
  if piece.kind is :character(_) {
    plain_text_is_seen(source[1..], rest)
    prove (source + rest)[1..] == source[1..] + rest
    prove seen(source + rest) == source[..1] + seen(source[1..] + rest)
  } else {
    stands_alone(source, rest)
  }
}

pub proof fn pieces_are_seen(pieces: [Piece], rest: [u8]) {
  require are_read_before(pieces, rest)
  claim seen(sources_of(pieces) + rest) == seen_in(pieces) + seen(rest)

  if pieces.last() is some(last) {
    before = pieces[..pieces.size - 1]
    pieces_are_seen(before, last.source.bytes + rest)
    piece_is_seen(last, rest)
    prove sources_of(pieces) == sources_of(before) + last.source.bytes
    prove seen_in(pieces) == seen_in(before) + seen_of(last)
    prove sources_of(pieces) + rest == sources_of(before) + (last.source.bytes + rest)
  }
}

pub proof fn chars_have_codes(text: Str) {
  claim utf8_chars(text).size == text.chars.remaining().size
  claim every i, char in text.chars.remaining() { char_of(utf8_chars(text)[i]) == char }
  claim every i, code in utf8_chars(text) { char_of(code) == text.chars.remaining()[i] }
}

proof fn letters_add_up(first: [u8], second: [u8]) {
  require is_utf8(first)
  claim letters_and_spaces(first + second) == letters_and_spaces(first) + letters_and_spaces(second)
  claim has_letter(first + second) == (has_letter(first) or has_letter(second))

  utf8_chars_join(first, second)
}

proof fn ascii_is_letter_or_space(text: [u8]) {
  claim if text.size == 1 and 32 <= text[0] < 127 {
    utf8_chars(text) == [Int(text[0])]
      and is_letter(text[0]) == (text[0] != ' ')
      and is_space(text[0]) == (text[0] == ' ')
  }
}
