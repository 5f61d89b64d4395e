// Tells what a viewer sees of a subtitle's text from the tags that style it.
part seen, proofs/markup

import html
import unicode
import ./file_format { Format }

pub type Kind =
  | character(Char)
  | reference(Text)  // such as &amp;, with what it stands for
  | spacing(Char)    // SubRip's \N, <br> or \h, with the line break or the space that it is
  | opening(Text)    // such as <font color="red">, with its name in lower case
  | closing(Text)
  | override   // such as {\an8}, which lasts to the end of the subtitle
  | time       // such as <00:01.500>
  | other_tag  // one that no format defines

// The sources of a text's pieces add up to that text.
pub data Piece { source: Str, kind: Kind }

// The tags that come in pairs, in SubRip or WebVTT.
const paired_tags = [
  "b", "i", "u", "s", "em", "strong", "font", "span", "c", "v", "lang", "ruby", "rt",
]

const letters = ascii_set_where(c => c is 'a'..='z' | 'A'..='Z')
const reference_characters = ascii_set_where(c => c is 'a'..='z' | 'A'..='Z' | '0'..='9' | '#')

pub fn pieces(text: Str, format: Format) -> List<Piece> {
  claim sources_of(result) == text.bytes and are_read_before(result, [], format)
  claim every piece in result { is_well_formed(piece, format) }

  var found = List<Piece>(), rest = text
  while rest.decode_char(0) is some((char, size)) {
    invariant sources_of(found) + rest.bytes == text.bytes
      and are_read_before(found, rest.bytes, format)

    special = match char {
      '<' => angle_tag(rest, format)
      '{' => brace_tag(rest)
      '&' => reference(rest)
      '\\' if format is :subrip => escape(rest)
      else => none
    }

    piece = special else Piece { source: rest[..size], kind: :character(char) }
    prove piece.source.bytes + rest.bytes[piece.source.size..] == rest.bytes
    prove is_well_formed(piece, format)
    prove is_read_before(piece, rest.bytes[piece.source.size..], format)
    rest = rest[piece.source.size..]
    found.push(piece)
  }

  found
}

// Returns the text up to and including `closer`, if that's the first of `stops` to follow its
// start.
fn enclosed(text: Str, stops: AsciiSet, closer: u8) -> Str? {
  from text

  end = 1 + try text[1..].find_in(stops)
  if text[end] == closer { text[..end + 1] } else { none }
}

// A tag starts with a name or a time, so "I <3 you" and "a < b > c" are plain text.
fn angle_tag(text: Str, format: Format) -> Piece? {
  proved require text.bytes.first() == '<'
  claim (result is not none) == is_tag(text.bytes[..bracketed_size(text)])
  claim if result is some(piece) {
    piece.source == text.bytes[..bracketed_size(text)]
      and (piece.is_tag() or piece.kind is :spacing(_))
      and is_well_formed(piece, format)
  }

  source = try enclosed(text, ascii_set("<>\n"), '>')
  inner = source[1..source.size - 1]
  if inner.has(':') and inner.trim_chars(ascii_set("0123456789:.")).is_empty() {
    return Piece { source, kind: :time }
  }

  if format is :subrip and inner.lower_ascii() is "br" | "br/" | "br /" {
    return Piece { source, kind: :spacing('\n') }
  }

  // Translation services turn </i> into </ i>.
  label = inner.strip_prefix("/ ") else inner.trim_prefix("/")
  name = label[..label.skip(0, letters)].lower_ascii()
  if name.is_empty() or (label.get(name.size) else ' ') is not (' ' | '\t' | '.' | '/' | '=') {
    return none
  }

  kind: Kind = if not paired_tags.has(name) {
    :other_tag
  } else if inner.starts_with("/") {
    :closing(name)
  } else {
    :opening(name)
  }

  Piece { source, kind }
}

// SubRip files borrow {\an8} from SubStation and {y:i} from MicroDVD, and may write <i> as {i}.
fn brace_tag(text: Str) -> Piece? {
  proved require text.bytes.first() == '{'
  claim (result is not none) == is_tag(text.bytes[..bracketed_size(text)])
  claim if result is some(piece) {
    piece.source == text.bytes[..bracketed_size(text)] and piece.kind is :override
  }

  source = try enclosed(text, ascii_set("\{}\n"), '}')
  inner = source[1..source.size - 1].lower_ascii()
  is_tag = inner.starts_with("\\")
    or inner.starts_with("y:")
    or inner.starts_with("c:$")
    or ["b", "i", "u", "s"].has(inner.trim_prefix("/"))
  if is_tag { Piece { source, kind: :override } } else { none }
}

// SubRip files borrow these from SubStation too.
fn escape(text: Str) -> Piece? {
  match text.bytes {
    ['\\', 'N', ..] => Piece { source: text[..2], kind: :spacing('\n') }
    ['\\', 'h', ..] => Piece { source: text[..2], kind: :spacing('\u{a0}') }
    else => none
  }
}

fn reference(text: Str) -> Piece? {
  proved require text.bytes.first() == '&'
  claim match result {
    some(piece) => piece.source == text.bytes[..reference_size(text)]
      and piece.kind is :reference(found)
      and meaning(piece.source) == found
    none => meaning(text.bytes[..reference_size(text)]) is none
  }

  end = text.skip(1, reference_characters)
  if text.get(end) != ';' { return none }
  source = text[..end + 1]
  Piece { source, kind: :reference(try look_up_reference(source)) }
}

fn look_up_reference(source: Str) -> Text? {
  text = if source.starts_with("&#") {
    html.unescape(source)
  } else {
    try html.entity(source[1..source.size - 1])
  }

  if text == source { none } else { text }
}

// True if these tags could end one that was begun before them, as <font a}> would after {\an8.
pub fn could_close(tags: Str) -> Bool {
  claim result == (bracketed_size(['<'] + tags.bytes) > 0 or bracketed_size(['{'] + tags.bytes) > 0)

  enclosed("<{tags}", ascii_set("<>\n"), '>') is not none
    or enclosed("\{{tags}", ascii_set("\{}\n"), '}') is not none
}

pub fn Piece.is_tag(self) -> Bool { @kind is not (:character(_) | :reference(_) | :spacing(_)) }

pub fn Piece.is_line_break(self) -> Bool { @kind is :character('\n') | :spacing('\n') }

pub fn Piece.add_visible_text(self, edit text: Text) {
  claim every format: Format {
    if is_well_formed(self, format) { text.bytes == (old text).bytes + seen_of(self) }
  }

  match @kind {
    :character(char) | :spacing(char) => text.push_char(char)
    :reference(meaning) => text.add(meaning)
    :opening(_) | :closing(_) | :override | :time | :other_tag => {}
  }
}

// Returns the text without its tags.
pub fn visible_text(text: Str, format: Format) -> Text {
  claim result == seen(text, format)

  var visible = ""
  found = pieces(text, format)
  proof pieces_are_seen(found, [], format)
  for at, piece in found {
    invariant visible.bytes == seen_in(found[..at])

    piece.add_visible_text(edit visible)
  }

  visible
}

// Returns the text without its tags, for a place that has only one row.
pub fn visible_line(text: Str, format: Format) -> Text {
  visible_text(text, format).trim().replace("\n", " / ")
}

// Counts the characters that a viewer has to read. A letter is one with all of its accents, and so
// is the space between two words. A line break, and space at either end of a line, aren't counted.
pub fn visible_length(text: Str, format: Format) -> Size {
  // Tags, accents, invisible marks and line breaks add nothing, and a letter is never overlooked.
  claim result <= seen(text, format).parts('\n').sum(line => letters_and_spaces(line))
  claim (result > 0) == seen(text, format).parts('\n').any(line => has_letter(line))

  // In plain English, the count is exact.
  claim if seen(text, format).parts('\n').all(line => is_tidy_ascii(line)) {
    result == seen(text, format).parts('\n').sum(line => line.size)
  }

  length_of(visible_text(text, format))
}

// However a text is styled, its length is the same.
pub proof fn tags_are_not_counted(styled: Str, plain: Str, format: Format) {
  require seen(styled, format) == seen(plain, format)
  claim if visible_length(styled, format) returns length {
    if visible_length(plain, format) returns other { length == other }
  }
}

fn length_of(visible: Str) -> Size {
  var length: Size = 0
  for line in visible.split('\n') { length += line_length(line) }
  length
}

fn line_length(line: Str) -> Size {
  claim result <= letters_and_spaces(line)
  claim (result > 0) == has_letter(line)
  claim if is_tidy_ascii(line) { result == line.size }

  var length: Size = 0, follows_space = false, rest = line

  // One iterator for the whole line would do, but a proof can't describe its private state.
  while unicode.graphemes(rest).first() is some(grapheme) {
    invariant length + (if follows_space { 1 } else { 0 }) + letters_and_spaces(rest)
      <= letters_and_spaces(line)
    invariant has_letter(line) == (length > 0 or has_letter(rest))

    // What's left is the end of the line, so its size says how far the count has got.
    invariant rest.size <= line.size and rest.bytes == line.bytes[line.size - rest.size..]
    invariant if is_tidy_ascii(line) {
      length + (if follows_space { 1 } else { 0 }) + rest.size == line.size
        and follows_space == (rest.size < line.size and line[line.size - rest.size - 1] == ' ')
        and (length > 0 or rest.size == line.size)
    }

    prove rest.bytes == grapheme.bytes + rest.bytes[grapheme.size..]
    proof letters_add_up(grapheme, rest.bytes[grapheme.size..])
    prove if is_tidy_ascii(line) { grapheme.size == 1 and 32 <= grapheme[0] < 127 }
    proof ascii_is_letter_or_space(grapheme)
    rest = rest[grapheme.size..]
    if has_ink(grapheme) {
      length += if length > 0 and follows_space { 2 } else { 1 }
      follows_space = false
    } else if has_space(grapheme) {
      follows_space = true
    }
  }

  length
}

fn has_space(text: Str) -> Bool {
  claim result == utf8_chars(text).any(code => is_space(code))

  proof chars_have_codes(text)
  text.chars.any(char => char.is_space())
}

// True if there's more to the text than spaces, accents and invisible marks.
pub fn has_ink(text: Str) -> Bool {
  claim result == has_letter(text)

  proof chars_have_codes(text)
  text.chars.any(
    char => not char.is_space()
      and not unicode.is_default_ignorable(char)
      and unicode.category(char) is not (:control | :nonspacing_mark)
  )
}
