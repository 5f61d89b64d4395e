// The codes in a tag such as {\an8\i1}, and how a merge or a split keeps them with their text.
part proofs/override_codes

import ./file_format { Format }
import ./markup { Piece, seen }
import ./text_lines

// Such as \b700, whose name is "b" and whose value is "700".
data Code { source: Str, name: Str, value: Str }

const letters = ascii_set_where(c => c is 'a'..='z' | 'A'..='Z')

// A code runs to the next backslash, unless that's in its parentheses, as in \t(0,500,\fs40).
fn codes_in(piece: Piece) -> List<Code> {
  claim if markup.is_tag(piece.source) {
    every code in result { can_stand_alone(code.source) }
  }

  if piece.kind is not :override or not piece.source.starts_with("\{\\") { return [] }

  var codes = List<Code>(), start = 1, depth = 0
  for at in 2..piece.source.size {
    invariant if markup.is_tag(piece.source) {
      1 <= start < at
        and (at == piece.source.size or piece.source[start] == '\\')
        and every code in codes { can_stand_alone(code.source) }
    }

    byte = piece.source[at]
    if byte == '(' { depth += 1 }
    if byte == ')' and depth > 0 { depth -= 1 }
    if byte == '}' or (byte == '\\' and depth == 0) {
      source = piece.source[start..at]
      name_end = source.skip(1, letters)
      codes.push(Code { source, name: source[1..name_end], value: source[name_end..].trim() })
      start = at
    }
  }

  codes
}

table Style | code: Str | off: Str {
  italic    | "i"       | `{\i0}`
  bold      | "b"       | `{\b0}`
  underline | "u"       | `{\u0}`
  strikeout | "s"       | `{\s0}`
}

// Any number but 0 switches a style on, since \b may give a weight. \r resets every style.
fn Style.is_left_on(self, codes: [Code]) -> Bool {
  last =
    codes.last_where(code => code.name == @code or code.name.starts_with("r")) else return false
  last.name == @code and last.value.trim_start_chars("0").get(0) is '1'..='9'
}

// Returns the text with a code at its end to switch off each style that it leaves on.
pub fn switched_off(text: Str, format: Format) -> Text {
  claim seen(result, format) == seen(text, format)

  codes = markup.pieces(text, format).flat_map(piece => codes_in(piece))
  var whole = copy text
  for style in Style.all {
    if style.is_left_on(codes) {
      proof switch_is_not_seen(whole, style, format)
      whole.add(style.off)
    }
  }

  whole
}

// Returns a part of a text, with the whole text's \an code in front if it has none of its own.
pub fn placed_as(part: Str, whole: Str, format: Format) -> Text {
  claim seen(result, format) == seen(part, format)

  tag = position_tag(whole, format) else return part
  if position_tag(part, format) is not none { return part }
  tag + part
}

// Returns the first \an code, in braces of its own. A player goes by that one, wherever it stands.
fn position_tag(text: Str, format: Format) -> Text? {
  claim if result is some(tag) { markup.is_tag(tag) and tag[0] == '{' }

  if not text.contains("\\an") { return none }
  for piece in markup.pieces(text, format) {
    for code in codes_in(piece) {
      if code.name == "an" { return "\{{code.source}}" }
    }
  }

  none
}

// Drops the \an codes, and any braces or line that they leave empty. A player would take a blank
// line for the end of the subtitle.
pub fn without_positions(text: Str, format: Format) -> Text {
  claim lines_seen(result, format) == lines_seen(text, format)
  claim text.contains("\\an") or result == text

  if not text.contains("\\an") { return text }

  lines = text.split('\n').list().map(line => copy line)
  var kept = List<Text>()
  for at, line in lines {
    invariant lines_seen_in(kept, format) == lines_seen_in(lines[..at], format)

    rest = line_without_positions(line, format)
    proof blank_text_shows_no_line(rest, format)
    if line.is_blank() or not rest.is_blank() { kept.push(rest) }
  }

  prove lines.map(line => line.bytes) == text.bytes.parts('\n')
  proof parts_rejoin(text, lines.map(line => line.bytes), "\n")
  prove lines.join("\n") == text
  proof joining_keeps_lines(lines, format)
  proof joining_keeps_lines(kept, format)
  kept.join("\n")
}

// The lines that a viewer sees, apart from blank ones.
pub spec fn lines_seen(text: [u8], format: Format) -> [[u8]] {
  text_lines.lines_of(seen(text, format))
}

fn line_without_positions(line: Str, format: Format) -> Text {
  claim seen(result, format) == seen(line, format)

  // Braces have to stay if the text around them would become a tag, as in <{\an8}Help me>.
  for emptied in ["", "\{\\}"] {
    rest =
      markup.pieces(line, format).map(piece => piece_without_positions(piece, emptied)).join("")
    if markup.visible_text(rest, format) == markup.visible_text(line, format) { return rest }
  }

  line
}

// `emptied` takes the place of a tag that has no other codes.
fn piece_without_positions(piece: Piece, emptied: Str) -> Text {
  codes = codes_in(piece)
  others = codes.filter(code => code.name != "an")
  if others.size == codes.size { return piece.source }
  if others.is_empty() { emptied } else { "\{{others.map(code => code.source).join("")}}" }
}
