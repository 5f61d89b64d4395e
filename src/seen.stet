// What a viewer sees of a text, for claims. It's written from NOTES.md, a byte at a time, and
// shares only HTML's table of references with the code that it judges.
part of markup

// The text without its tags, and with each reference and spacing replaced by what it stands for.
pub spec fn seen(text: [u8], format: Format) -> [u8] {
  decreases text.size

  if text.is_empty() { return [] }
  size = piece_size(text, format)
  seen_piece(text[..size], format) + seen(text[size..], format)
}

// The size of the tag, the reference or the spacing that the text starts with, or else 1.
spec fn piece_size(text: [u8], format: Format) -> Int {
  claim 1 <= result <= max(text.size, 1)

  bracketed = bracketed_size(text)
  named = reference_size(text)
  if is_tag(text[..bracketed]) {
    bracketed
  } else if meaning(text[..named]) is not none {
    named
  } else if text.size >= 2 and spacing(text[..2], format) is not none {
    2
  } else {
    1
  }
}

spec fn seen_piece(source: [u8], format: Format) -> [u8] {
  if spacing(source, format) is some(char) { return "{char}".bytes }
  if is_tag(source) { return [] }
  if meaning(source) is some(text) { text.bytes } else { source }
}

// SubRip has other ways to write a line break and a no-break space.
pub spec fn spacing(source: [u8], format: Format) -> Char? {
  if format is not :subrip { return none }
  match source {
    ['\\', 'h'] => '\u{a0}'
    ['\\', 'N'] => '\n'
    ['<', 'b' | 'B', 'r' | 'R', '>'] => '\n'
    ['<', 'b' | 'B', 'r' | 'R', '/', '>'] => '\n'
    ['<', 'b' | 'B', 'r' | 'R', ' ', '/', '>'] => '\n'
    else => none
  }
}

// A tag's brackets are on one line, with no others of their kind between them.
spec fn bracketed_size(text: [u8]) -> Int {
  claim 0 <= result <= text.size

  if text.is_empty() or text[0] is not ('<' | '{') { return 0 }
  closer: u8 = if text[0] == '<' { '>' } else { '}' }
  inside =
    text[1..].find_where(byte => byte == text[0] or byte == closer or byte == '\n') else return 0
  if text[inside + 1] == closer { inside + 2 } else { 0 }
}

pub spec fn is_tag(source: [u8]) -> Bool {
  if source.size < 2 or bracketed_size(source) != source.size { return false }
  inside = source[1..source.size - 1]
  if source[0] == '<' { is_time(inside) or is_named(inside) } else { is_override(inside) }
}

// As in <00:01.500>.
spec fn is_time(inside: [u8]) -> Bool {
  inside.has(':') and every byte in inside { byte is '0'..='9' | ':' | '.' }
}

pub spec fn is_time_tag(source: [u8]) -> Bool {
  source is ['<', .., '>'] and is_time(source[1..source.size - 1])
}

// The text with <:> for each tag that's shaped like a time, and every other byte as it is.
pub spec fn untimed(text: [u8]) -> [u8] {
  decreases text.size

  if text.is_empty() { return [] }
  size = bracketed_size(text)
  if is_time_tag(text[..size]) {
    "<:>" + untimed(text[size..])
  } else {
    text[..1] + untimed(text[1..])
  }
}

// As in <i>, </i>, </ i>, <c.yellow> and <font color="red">.
spec fn is_named(inside: [u8]) -> Bool {
  label = if inside.starts_with("/ ") {
    inside[2..]
  } else if inside.first() == '/' {
    inside[1..]
  } else {
    inside
  }

  end = label.find_where(byte => byte is not ('a'..='z' | 'A'..='Z')) else return label.size > 0
  end > 0 and label[end] is ' ' | '\t' | '.' | '/' | '='
}

// As in {\an8}, {y:i}, {c:$0000ff}, {i} and {/i}.
spec fn is_override(inside: [u8]) -> Bool {
  match inside {
    ['\\', ..] | ['y' | 'Y', ':', ..] | ['c' | 'C', ':', '$', ..] => true
    [style] | ['/', style] => style is 'b' | 'i' | 'u' | 's' | 'B' | 'I' | 'U' | 'S'
    else => false
  }
}

// A reference is shaped like &amp; or &#233;.
spec fn reference_size(text: [u8]) -> Int {
  claim 0 <= result <= text.size

  if text.first() != '&' { return 0 }
  inside = text[1..].find_where(byte => not is_in_reference(byte)) else return 0
  if text[inside + 1] == ';' { inside + 2 } else { 0 }
}

spec fn is_in_reference(byte: u8) -> Bool { byte is 'a'..='z' | 'A'..='Z' | '0'..='9' | '#' }

spec fn meaning(source: [u8]) -> Text? {
  if 2 <= source.size <= 1 << 48 and reference_size(source) == source.size and is_utf8(source) {
    look_up_reference(source)
  } else {
    none
  }
}

spec fn is_plain(text: [u8], format: Format) -> Bool {
  every byte in text {
    byte is not ('<' | '{' | '&') and (byte != '\\' or format is :webvtt)
  }
}

// Plain text is seen just as it's written, whatever follows it.
pub proof fn plain_text_is_seen(plain: [u8], rest: [u8], format: Format) {
  require is_plain(plain, format)
  claim seen(plain + rest, format) == plain + seen(rest, format)

  if plain.size > 0 { plain_text_is_seen(plain[1..], rest, format) }
}

// Unless it's a line break, a tag after such text adds nothing to what's seen, and hides nothing.
pub proof fn a_tag_is_not_seen(plain: [u8], tag: [u8], rest: [u8], format: Format) {
  require is_tag(tag), spacing(tag, format) is none, is_plain(plain, format)
  claim seen(plain + tag + rest, format) == seen(plain + rest, format)

  plain_text_is_seen(plain, tag + rest, format)
}

spec fn has_letter(text: [u8]) -> Bool { utf8_chars(text).any(code => is_letter(code)) }

spec fn letters_and_spaces(text: [u8]) -> Int {
  utf8_chars(text).count(code => is_letter(code) or is_space(code))
}

spec fn is_space(code: Int) -> Bool { char_of(code) is some(char) and char.is_space() }

// A letter here is any character that leaves a mark of its own, even a digit or a comma.
spec fn is_letter(code: Int) -> Bool {
  char = char_of(code) else return false
  not (char.is_space()
    or unicode.is_default_ignorable(char)
    or unicode.category(char) is :control | :nonspacing_mark)
}

spec fn char_of(code: Int) -> Char? {
  if 0 <= code < 0x11_0000 { Char.of(u32(code)) } else { none }
}

// Words in ASCII, with one space between each and the next.
spec fn is_tidy_ascii(line: [u8]) -> Bool {
  every i, byte in line {
    33 <= byte < 127 or (byte == ' ' and 0 < i < line.size - 1 and line[i - 1] != ' ')
  }
}

// No tag or reference reaches from one line to the next.
pub proof fn lines_are_seen_alone(above: [u8], below: [u8], format: Format) {
  claim seen(above + "\n" + below, format) == seen(above, format) + "\n" + seen(below, format)

  sealed_text_is_seen_alone(above, "\n" + below, format)
}
