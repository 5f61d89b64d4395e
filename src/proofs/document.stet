// How a file's lines add up as it's cut and joined.
part of document

spec fn lines_in(parts: [Str]) -> [[u8]] { parts.flat_map(part => lines_of(part)) }

proof fn joining_keeps_lines(parts: [Str]) {
  claim lines_of(parts.join("\n")) == lines_in(parts)

  if parts.size > 1 {
    before = parts[..parts.size - 1]
    joining_keeps_lines(before)
  }
}

proof fn splitting_keeps_lines(text: Str, lines: [Str]) {
  require lines.map(line => line.bytes) == text.bytes.parts('\n')
  claim lines_of(text) == lines_in(lines)

  joining_keeps_lines(lines)
}

proof fn blank_lines_can_go(lines: [Str]) {
  require every line in lines { line.is_blank() }
  claim lines_in(lines).is_empty()

  prove every line in lines { lines_of(line).is_empty() } by { blank_text_has_no_lines(line) }
}

proof fn lines_can_be_cut(lines: [Str], at: Int) {
  require 0 <= at <= lines.size
  claim lines_in(lines) == lines_in(lines[..at]) + lines_in(lines[at..])
}

proof fn lines_around(lines: [Str], row: Int, end: Int) {
  require 0 <= row < end <= lines.size
  claim lines_in(lines[..end])
    == lines_in(lines[..row]) + lines_of(lines[row]) + lines_in(lines[row + 1..end])
}

proof fn tail_adds_up(text: [u8], tail: [u8]) {
  require tail.is_empty() or tail[0] == '\n'
  claim lines_of(text + tail) == lines_of(text) + lines_of(tail)

  if tail.size > 0 {
    prove tail == "\n" + tail[1..] and text + tail == text + "\n" + tail[1..]
    lines_add_up(text, tail[1..])
    lines_add_up([], tail[1..])
  }
}
