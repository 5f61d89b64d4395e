// Divides a subtitle's text at a word, keeping each word's style.
part proofs/dividing

import ./file_format { Format }
import ./markup { Piece, seen }
import ./open_styles { closed, lasting_styles }
import ./override_codes
import ./text_lines { is_blank_text }
import ./word_breaks { word_starts }

// The two texts that a split would make.
pub data Halves { first: Text, second: Text }

// `word` is a position among the text's `word_starts`.
pub fn divide_at_word(text: Str, word: Size, format: Format) -> Halves {
  claim is_divided(text, result.first, result.second, format)

  divide(text, word_starts(text, format)[word], format)
}

// A viewer sees all of the text in its halves, in order, but for any spaces between the two.
pub spec fn is_divided(text: [u8], first: [u8], second: [u8], format: Format) -> Bool {
  whole = seen(text, format)
  any cut in 0..=whole.size {
    is_without_end_spaces(seen(first, format), whole[..cut])
      and has_only_gained_a_mark(seen(second, format), whole[cut..], format)
  }
}

spec fn is_without_end_spaces(shorter: [u8], text: [u8]) -> Bool {
  shorter.is_prefix_of(text) and is_blank_text(text[shorter.size..])
}

spec fn has_only_gained_a_mark(longer: [u8], text: [u8], format: Format) -> Bool {
  longer == text
    or longer == "\u{200f}" + text
    or longer == "\u{202b}" + text
    or longer == "\u{2067}" + text
    or longer == seen("&rlm;", format) + text
}

// `offset` is one of the text's `word_starts`. The space before that word is dropped.
pub fn divide(text: Str, offset: Size, format: Format) -> Halves {
  require offset <= text.size
  claim is_without_end_spaces(seen(result.first, format), seen(text.bytes[..offset], format))
  claim has_only_gained_a_mark(
    seen(result.second, format),
    seen(text.bytes[offset..], format),
    format,
  )

  before = markup.pieces(text[..offset], format)
  last_seen = end_of_words(before)

  // Of the tags between the two words, those that close something stay with the first.
  between = before[last_seen + 1..].filter(piece => piece.is_tag())
  var closers = (between.find_last_where(piece => piece.kind is :closing(_)) else -1) + 1

  // Without the line break before them, they might turn the end of the first half into a tag.
  if markup.could_close(sources(between[..closers])) { closers = 0 }

  words = before[..last_seen + 1]
  styles = lasting_styles(words + between[..closers], format)
  (first, mark) = (sources(words) + sources(between[..closers]), direction_mark(before))
  second = sources(styles + between[closers..]) + text[offset..]
  proof end_spaces_can_go(before, last_seen + 1, format)
  proof markup.tags_are_not_seen(between[..closers], [], format)
  proof markup.sealed_text_is_seen_alone(
    markup.sources_of(words),
    markup.sources_of(between[..closers]),
    format,
  )
  proof markup.tags_are_not_seen(styles + between[closers..], text.bytes[offset..], format)
  proof mark_is_seen_alone(mark, second, format)
  placed = override_codes.placed_as(closed(first, styles, format), text, format)
  Halves { first: placed, second: mark + second }
}

// Returns the position of the last piece that's neither a tag nor a space. A line that has only
// zero-width characters is passed over too, since a reader drops a blank line at the end of a text.
fn end_of_words(pieces: [Piece]) -> Int {
  claim 0 <= result < pieces.size
  claim every piece in pieces[result + 1..] { piece.is_tag() or is_whitespace_or_zero_width(piece) }

  last = pieces.find_last_where(
    piece => not piece.is_tag() and not is_whitespace_or_zero_width(piece)
  ) else panic("there's a word before each word start")
  after = pieces[last + 1..]
  line = after[..after.find_where(piece => piece.is_line_break()) else after.size]
  last
    + 1
    + (line.find_last_where(piece => not piece.is_tag() and not is_whitespace(piece)) else -1)
}

fn is_whitespace_or_zero_width(piece: Piece) -> Bool {
  piece.kind is :spacing(_) or (piece.kind is :character(_) and piece.source.is_blank())
}

fn is_whitespace(piece: Piece) -> Bool {
  piece.kind is :character(char) | :spacing(char) and char.is_space()
}

fn sources(pieces: [Piece]) -> Text {
  claim result == markup.sources_of(pieces)

  var text = ""
  for piece in pieces { text.add(piece.source) }
  text
}

// A right-to-left line often starts with an invisible mark, without which players put its
// punctuation at the wrong end. The rest of that line needs the mark too.
fn direction_mark(before: [Piece]) -> Text {
  claim is_mark(result)

  line_start = (before.find_last_where(piece => piece.is_line_break()) else -1) + 1
  opener = before[line_start..].first_where(piece => not piece.is_tag()) else return ""
  if opener.source is "\u{200f}" | "\u{202b}" | "\u{2067}" | "&rlm;" { opener.source } else { "" }
}
