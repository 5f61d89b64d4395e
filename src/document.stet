// A subtitle file, in SubRip's format.
import ./cue { Cue }
import ./encoding
import ./timecode
import ./timing_line

pub data Document { cues: List<Cue> }

pub type ReadError = not_unicode | no_subtitles | bad_timing(line_number: Int)

ReadError is Shown {
  fn text(self) -> LogLine {
    match self {
      :not_unicode => "it isn't in UTF-8 or UTF-16, so convert it first, as with iconv"
      :no_subtitles => "it has no subtitles"
      :bad_timing(line) => "line {line} should be like 00:00:01,000 --> 00:00:02,500"
    }
  }
}

pub fn parse(bytes: [u8]) -> Document {
  claim if succeeds { result.cues.size > 0 }

  (text, _) = encoding.decode(bytes) else fail ReadError.not_unicode
  lines = text.lines()

  // Cues are found by their times and not by blank lines, which real files often lack or repeat.
  var timing_rows = List<Int>()
  for row, line in lines {
    if timing_line.is_timing(line) { timing_rows.push(row) }
  }

  var cues = List<Cue>()
  for position, row in timing_rows {
    timing = timing_line.parse(lines[row]) else fail ReadError.bad_timing(row + 1)
    next_row = timing_rows.get(position + 1)
    var body = lines[row + 1..(next_row else lines.size)]
    if next_row is not none and ends_in_number(body, position + 2) { body = body[..body.size - 1] }
    cues.push(Cue(timing.start, timing.end, without_blank_ends(body).join("\n")))
  }

  if cues.is_empty() { fail ReadError.no_subtitles }
  Document { cues }
}

// True if the last of the lines before a cue's times is its number. With no blank line above it, it
// could be dialogue such as "1984", so then it has to be the number that's expected.
fn ends_in_number(lines: [Str], expected: Int) -> Bool {
  last = (lines.last() else return false).trim()
  follows_blank = lines.size >= 2 and lines[lines.size - 2].is_blank()
  timecode.is_number(last) and (follows_blank or last.to_int() == expected)
}

fn without_blank_ends(lines: [Str]) -> [Str] {
  first = lines.find_where(line => not line.is_blank()) else return lines[..0]
  last = lines.find_last_where(line => not line.is_blank()) else first
  lines[first..last + 1]
}
