// Why the pieces of a text show what `seen` says.
part of markup

pub spec fn sources_of(pieces: [Piece]) -> [u8] { pieces.flat_map(piece => piece.source.bytes) }

pub spec fn seen_in(pieces: [Piece]) -> [u8] { pieces.flat_map(piece => seen_of(piece)) }

pub spec fn seen_of(piece: Piece) -> [u8] {
  match piece.kind {
    :character(_) => piece.source.bytes
    :reference(text) => text.bytes
    :spacing(char) => "{char}".bytes
    else => []
  }
}

// These are the pieces that a text starts with, if `rest` follows them.
pub spec fn are_read_before(pieces: [Piece], rest: [u8], format: Format) -> Bool {
  last = pieces.last() else return true
  is_read_before(last, rest, format)
    and are_read_before(pieces[..pieces.size - 1], last.source.bytes + rest, format)
}

pub spec fn is_read_before(piece: Piece, rest: [u8], format: Format) -> Bool {
  source = piece.source.bytes
  is_well_formed(piece, format)
    and (piece.kind is not :character(_) or piece_size(source + rest, format) == 1)
}

pub spec fn is_well_formed(piece: Piece, format: Format) -> Bool {
  source = piece.source.bytes
  match piece.kind {
    :character(char) => source == "{char}"
      and source.size > 0
      and every byte in source[1..] { byte >= 128 }
    :reference(text) => meaning(source) == text
    :spacing(char) => spacing(source, format) == char
    :opening(name) => is_hidden(source, format) and is_name(name)
    :time => is_hidden(source, format) and is_time_tag(source)
    else => is_hidden(source, format)
  }
}

spec fn is_hidden(source: [u8], format: Format) -> Bool {
  is_tag(source) and spacing(source, format) is none
}

pub spec fn is_name(name: [u8]) -> Bool {
  name.size > 0 and every byte in name { byte is 'a'..='z' }
}

// What follows a tag, a reference or a spacing doesn't change how it's read.
proof fn stands_alone(source: [u8], rest: [u8], format: Format) {
  require is_tag(source) or meaning(source) is not none or spacing(source, format) is not none
  claim piece_size(source + rest, format) == source.size
  claim seen(source + rest, format) == seen_piece(source, format) + seen(rest, format)
}

proof fn piece_is_seen(piece: Piece, rest: [u8], format: Format) {
  require is_read_before(piece, rest, format)
  claim seen(piece.source.bytes + rest, format) == seen_of(piece) + seen(rest, format)

  source = piece.source.bytes
  if piece.kind is :character(_) {
    plain_text_is_seen(source[1..], rest, format)
  } else {
    stands_alone(source, rest, format)
  }
}

pub proof fn pieces_are_seen(pieces: [Piece], rest: [u8], format: Format) {
  require are_read_before(pieces, rest, format)
  claim seen(sources_of(pieces) + rest, format) == seen_in(pieces) + seen(rest, format)

  if pieces.last() is some(last) {
    before = pieces[..pieces.size - 1]
    pieces_are_seen(before, last.source.bytes + rest, format)
    piece_is_seen(last, rest, format)
  }
}

// The first pieces of a text are those of the shorter text that they add up to.
pub proof fn pieces_can_be_cut(pieces: [Piece], rest: [u8], count: Int, format: Format) {
  require are_read_before(pieces, rest, format), 0 <= count <= pieces.size
  claim seen(sources_of(pieces[..count]), format) == seen_in(pieces[..count])

  if count < pieces.size {
    before = pieces[..pieces.size - 1]
    pieces_can_be_cut(before, pieces[pieces.size - 1].source.bytes + rest, count, format)
  } else {
    rest_can_go(pieces, [], rest, format)
    pieces_are_seen(pieces, [], format)
  }
}

proof fn rest_can_go(pieces: [Piece], kept: [u8], rest: [u8], format: Format) {
  require are_read_before(pieces, kept + rest, format)
  claim are_read_before(pieces, kept, format)

  if pieces.last() is some(last) {
    rest_can_go(pieces[..pieces.size - 1], last.source.bytes + kept, rest, format)
  }
}

// A text can be cut between any two pieces, without changing what's seen on either side.
pub proof fn cut_is_clean(pieces: [Piece], rest: [u8], count: Int, format: Format) {
  require are_read_before(pieces, rest, format), 0 <= count <= pieces.size
  claim is_clean_cut(sources_of(pieces) + rest, sources_of(pieces[..count]).size, format)

  if count < pieces.size {
    before = pieces[..pieces.size - 1]
    last = pieces[pieces.size - 1]
    cut_is_clean(before, last.source.bytes + rest, count, format)
  } else {
    pieces_can_be_cut(pieces, rest, count, format)
    pieces_are_seen(pieces, rest, format)
  }
}

pub spec fn is_clean_cut(text: [u8], at: Int, format: Format) -> Bool {
  0 <= at <= text.size and seen(text, format) == seen(text[..at], format) + seen(text[at..], format)
}

pub spec fn are_tags(pieces: [Piece], format: Format) -> Bool {
  every piece in pieces {
    is_well_formed(piece, format) and is_hidden(piece.source, format)
  }
}

pub proof fn tags_are_not_seen(tags: [Piece], rest: [u8], format: Format) {
  require are_tags(tags, format)
  claim seen(sources_of(tags) + rest, format) == seen(rest, format)
  claim sources_of(tags).is_empty() or sources_of(tags)[0] is '<' | '{'

  if tags.last() is some(last) {
    before = tags[..tags.size - 1]
    tags_are_not_seen(before, last.source.bytes + rest, format)
    stands_alone(last.source, rest, format)
  }
}

// This can't finish a tag or a reference that was begun before it.
pub spec fn is_sealed(text: [u8]) -> Bool {
  text.is_empty()
    or (text[0] is '<' | '{' | '\n'
      and bracketed_size(['<'] + text) == 0
      and bracketed_size(['{'] + text) == 0)
}

pub proof fn sealed_text_is_seen_alone(text: [u8], sealed: [u8], format: Format) {
  require is_sealed(sealed)
  claim seen(text + sealed, format) == seen(text, format) + seen(sealed, format)
  decreases text.size

  if text.size > 0 and sealed.size > 0 {
    size = piece_size(text, format)
    sealed_text_closes_nothing(text, sealed)
    sealed_text_is_seen_alone(text[size..], sealed, format)
  }
}

proof fn sealed_text_closes_nothing(text: [u8], sealed: [u8]) {
  require text.size > 0, is_sealed(sealed)
  claim (text + sealed)[..bracketed_size(text + sealed)] == text[..bracketed_size(text)]
  claim (text + sealed)[..reference_size(text + sealed)] == text[..reference_size(text)]
}

pub proof fn closing_tag_is_not_seen(name: [u8], format: Format) {
  require is_name(name)
  claim is_sealed("</" + name + ">") and seen("</" + name + ">", format).is_empty()
}

// A time is found whatever is around it.
pub proof fn time_is_blanked(before: [u8], tag: [u8], after: [u8]) {
  require is_time_tag(tag)
  claim untimed(before + tag + after) == untimed(before) + "<:>" + untimed(after)
  decreases before.size

  whole = before + tag + after
  size = bracketed_size(before)
  if is_time_tag(before[..size]) {
    prove bracketed_size(whole) == size
    time_is_blanked(before[size..], tag, after)
  } else if not before.is_empty() {
    time_is_blanked(before[1..], tag, after)
  }
}

proof fn chars_have_codes(text: Str) {
  claim utf8_chars(text).size == text.chars.remaining().size
  claim every i, char in text.chars.remaining() { char_of(utf8_chars(text)[i]) == char }
  claim every i, code in utf8_chars(text) { char_of(code) == text.chars.remaining()[i] }
}

proof fn letters_add_up(first: [u8], second: [u8]) {
  require is_utf8(first)
  claim letters_and_spaces(first + second) == letters_and_spaces(first) + letters_and_spaces(second)
  claim has_letter(first + second) == (has_letter(first) or has_letter(second))
}

proof fn ascii_is_letter_or_space(text: [u8]) {
  claim if text.size == 1 and 32 <= text[0] < 127 {
    utf8_chars(text) == [Int(text[0])]
      and is_letter(text[0]) == (text[0] != ' ')
      and is_space(text[0]) == (text[0] == ' ')
  }
}

// Even if HTML's table lacked it, this would be read the same wherever it stood.
pub proof fn rlm_is_seen_alone(rest: [u8], format: Format) {
  claim seen("&rlm;" + rest, format) == seen("&rlm;", format) + seen(rest, format)

  if meaning("&rlm;") is none {
    prove reference_size("&rlm;" + rest) == 5 and ("&rlm;" + rest)[..5] == "&rlm;"
    prove ("&rlm;" + rest)[1..] == "rlm;" + rest
    plain_text_is_seen("rlm;", rest, format)
    plain_text_is_seen("rlm;", [], format)
    prove seen("&rlm;" + rest, format) == "&" + seen("rlm;" + rest, format)
    prove seen("&rlm;", format) == "&" + seen("rlm;", format)
  } else {
    stands_alone("&rlm;", rest, format)
    stands_alone("&rlm;", [], format)
  }
}
