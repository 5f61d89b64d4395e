// Divides a subtitle's text at a word, and joins two texts, keeping each word's style.
part proofs/dividing

import ./file_format { Format }
import ./markup { Piece, seen }
import ./override_codes { lines_seen }
import ./word_breaks { word_starts }

// The two texts that a split would make.
pub data Halves { first: Text, second: Text }

// `word` is a position among the text's `word_starts`.
pub fn divide_at_word(text: Str, word: Size, format: Format) -> Halves {
  claim is_divided(text, result.first, result.second, format)

  divide(text, word_starts(text, format)[word], format)
}

// A viewer sees all of the text in its halves, in order, but for any spaces between the two.
pub spec fn is_divided(text: [u8], first: [u8], second: [u8], format: Format) -> Bool {
  whole = seen(text, format)
  any cut in 0..=whole.size {
    is_without_end_spaces(seen(first, format), whole[..cut])
      and has_only_gained_a_mark(seen(second, format), whole[cut..], format)
  }
}

spec fn is_without_end_spaces(shorter: [u8], text: [u8]) -> Bool {
  shorter.is_prefix_of(text) and is_spaces(text[shorter.size..])
}

// These include the zero-width ones.
spec fn is_spaces(text: [u8]) -> Bool {
  is_utf8(text) and every code in utf8_chars(text) { is_blank_char(code) }
}

spec fn has_only_gained_a_mark(longer: [u8], text: [u8], format: Format) -> Bool {
  longer == text
    or longer == "\u{200f}" + text
    or longer == "\u{202b}" + text
    or longer == "\u{2067}" + text
    or longer == seen("&rlm;", format) + text
}

// `offset` is one of the text's `word_starts`. The space before that word is dropped.
pub fn divide(text: Str, offset: Size, format: Format) -> Halves {
  require offset <= text.size
  claim is_without_end_spaces(seen(result.first, format), seen(text.bytes[..offset], format))
  claim has_only_gained_a_mark(
    seen(result.second, format),
    seen(text.bytes[offset..], format),
    format,
  )

  before = markup.pieces(text[..offset], format)
  last_seen = end_of_words(before)

  // Of the tags between the two words, those that close something stay with the first.
  between = before[last_seen + 1..].filter(piece => piece.is_tag())
  var closers = (between.find_last_where(piece => piece.kind is :closing(_)) else -1) + 1

  // Without the line break before them, they might turn the end of the first half into a tag.
  if markup.could_close(sources(between[..closers])) { closers = 0 }

  words = before[..last_seen + 1]
  styles = lasting_styles(words + between[..closers], format)
  (first, mark) = (sources(words) + sources(between[..closers]), direction_mark(before))
  second = sources(styles + between[closers..]) + text[offset..]
  proof end_spaces_can_go(before, last_seen + 1, format)
  proof markup.tags_are_not_seen(between[..closers], [], format)
  proof markup.sealed_text_is_seen_alone(
    markup.sources_of(words),
    markup.sources_of(between[..closers]),
    format,
  )
  proof markup.tags_are_not_seen(styles + between[closers..], text.bytes[offset..], format)
  proof mark_is_seen_alone(mark, second, format)
  placed = override_codes.placed_as(closed(first, styles, format), text, format)
  Halves { first: placed, second: mark + second }
}

// The second text goes on a new line, in the first's position, after ending any style such as <i>
// or {\i1} that the first left on.
pub fn join(first: Str, second: Str, format: Format) -> Text {
  claim is_joined(first, second, result, format)

  ended = override_codes.switched_off(first, format)
  below = override_codes.without_positions(second, format)
  if first.is_empty() { return below }
  if below.is_empty() { return ended }
  above = closed(ended, lasting_styles(markup.pieces(first, format), format), format)
  proof markup.lines_are_seen_alone(above, below, format)
  proof override_codes.lines_add_up(above, below, format)
  "{above}\n{below}"
}

// A viewer sees all of both texts, and a line break keeps their words apart. Only a blank line may
// be lost, along with a position.
pub spec fn is_joined(first: [u8], second: [u8], joined: [u8], format: Format) -> Bool {
  if second.contains("\\an") {
    return lines_seen(joined, format) == lines_seen(first, format) + lines_seen(second, format)
  }

  between: [u8] = if first.is_empty() or second.is_empty() { [] } else { ['\n'] }
  seen(joined, format) == seen(first, format) + between + seen(second, format)
}

// Returns the position of the last piece that's neither a tag nor a space. A line that has only
// zero-width characters is passed over too, since a reader drops a blank line at the end of a text.
fn end_of_words(pieces: [Piece]) -> Int {
  claim 0 <= result < pieces.size
  claim every piece in pieces[result + 1..] { piece.is_tag() or is_blank(piece) }

  last = pieces.find_last_where(piece => not piece.is_tag() and not is_blank(piece))
    else panic("there's a word before each word start")
  after = pieces[last + 1..]
  line = after[..after.find_where(piece => piece.is_line_break()) else after.size]
  last + 1 + (line.find_last_where(piece => not piece.is_tag() and not is_space(piece)) else -1)
}

fn is_blank(piece: Piece) -> Bool {
  piece.kind is :spacing(_) or (piece.kind is :character(_) and piece.source.is_blank())
}

fn is_space(piece: Piece) -> Bool {
  piece.kind is :character(char) | :spacing(char) and char.is_space()
}

fn sources(pieces: [Piece]) -> Text {
  claim result == markup.sources_of(pieces)

  var text = ""
  for piece in pieces { text.add(piece.source) }
  text
}

// Returns the tags that still apply after these pieces.
fn lasting_styles(pieces: [Piece], format: Format) -> List<Piece> {
  proved require every piece in pieces { markup.is_well_formed(piece, format) }
  claim markup.are_tags(result, format)

  var open = List<Piece>()
  for piece in pieces {
    match piece.kind {
      :opening(_) | :override => open.push(piece)
      :closing(name) => {
        if open.find_last_where(tag => tag.kind == :opening(name)) is some(at) {
          _ = open.remove(at)
        }

        // WebVTT lets the last </rt> be left out.
        if name == "ruby" { open.retain(tag => tag.kind is not :opening("rt")) }
      }
      :character(_) | :reference(_) | :spacing(_) | :time | :other_tag => {}
    }
  }

  open
}

// Returns the text with a closing tag for each of the styles that has one.
fn closed(text: Str, styles: [Piece], format: Format) -> Text {
  proved require markup.are_tags(styles, format)
  claim seen(result, format) == seen(text, format)

  var whole = copy text
  for _, style in reverse styles {
    if style.kind is :opening(name) {
      proof markup.closing_tag_is_not_seen(name, format)
      proof markup.sealed_text_is_seen_alone(whole, "</" + name.bytes + ">", format)
      whole.add("</{name}>")
    }
  }

  whole
}

// A right-to-left line often starts with an invisible mark, without which players put its
// punctuation at the wrong end. The rest of that line needs the mark too.
fn direction_mark(before: [Piece]) -> Text {
  claim is_mark(result)

  line_start = (before.find_last_where(piece => piece.is_line_break()) else -1) + 1
  opener = before[line_start..].first_where(piece => not piece.is_tag()) else return ""
  if opener.source is "\u{200f}" | "\u{202b}" | "\u{2067}" | "&rlm;" { opener.source } else { "" }
}
