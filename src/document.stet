// A subtitle file, in SubRip's format.
import ./cue { Cue }
import ./encoding { Encoding }
import ./timing_line

// All that a file has apart from its cues.
pub type Layout {
  encoding: Encoding,
  head: Text,          // what's above the first cue
  labels: List<Text>,  // the number above each cue's times, which is empty if it has none
  tail: Text,          // what's after the last cue's text
}

pub data Document { layout: Layout, cues: List<Cue> }

pub type ReadError = not_unicode | no_subtitles | bad_timing(line_number: Int)

ReadError is Shown {
  fn text(self) -> LogLine {
    match self {
      :not_unicode => "it isn't in UTF-8 or UTF-16, so convert it first, as with iconv"
      :no_subtitles => "it has no subtitles"
      :bad_timing(line) => "line {line} should be like 00:00:01,000 --> 00:00:02,500"
    }
  }
}

pub fn parse(bytes: [u8]) -> Document {
  claim if succeeds { result.cues.size > 0 }

  (text, file_encoding) = encoding.decode(bytes) else fail ReadError.not_unicode
  lines = text.split('\n').list()

  // Cues are found by their times and not by blank lines, which real files often lack or repeat.
  var timing_rows = List<Int>()
  for row, line in lines {
    if timing_line.is_timing(line) { timing_rows.push(row) }
  }

  first_row = timing_rows.first() else fail ReadError.no_subtitles

  (head, first_label) = cut_label(lines[..first_row], none)
  var cues = List<Cue>(), labels: List<Text> = [first_label], tail = ""
  for position, row in timing_rows {
    timing = timing_line.parse(lines[row]) else fail ReadError.bad_timing(row + 1)
    var body = lines[row + 1..]
    if timing_rows.get(position + 1) is some(next_row) {
      (above_label, label) = cut_label(lines[row + 1..next_row], labels[position])
      body = above_label
      labels.push(label)
    } else {
      for line in body[without_blank_end(body).size..] { tail.add("\n{line}") }
    }

    cues.push(Cue(timing.start, timing.end, paragraph(body), timing.source))
  }

  Document { layout: Layout { encoding: file_encoding, head: paragraph(head), labels, tail }, cues }
}

// Takes a cue's number off the end of the lines above its times. With no blank line above it, a
// number could be dialogue such as "1984", so then it has to be the one after `previous`.
fn cut_label(lines: [Str], previous: Str?) -> ([Str], Str) {
  from lines

  last = lines.last() else return (lines, "")
  above = lines[..lines.size - 1]
  number = number_in(last) else return (lines, "")
  follows_blank = if above.last() is some(line) { line.is_blank() } else { previous is none }
  if follows_blank or number_in(previous else "0") == number - 1 {
    (above, last)
  } else {
    (lines, "")
  }
}

// Files that were joined together have a byte-order mark before a number.
fn number_in(label: Str) -> Int? { label.trim_prefix("\u{feff}").trim().parse_digits(10) }

fn without_blank_end(lines: [Str]) -> [Str] {
  last = lines.find_last_where(line => not line.is_blank()) else return lines[..0]
  lines[..last + 1]
}

// Joins the lines, without any blank ones at either end.
fn paragraph(lines: [Str]) -> Text {
  first = lines.find_where(line => not line.is_blank()) else return ""
  without_blank_end(lines[first..]).join("\n")
}

// Returns the bytes of a file with these cues. It's read back first, so that a bug here can't
// replace the translator's file with a damaged one.
pub fn Layout.write(self, cues: [Cue]) -> List<u8> {
  claim reads_back(result, cues)

  var blocks = List<Text>()
  if not @head.is_empty() { blocks.push(@head) }
  for position, cue in cues {
    // The file's own numbers stand until there are more cues or fewer.
    label = if cues.size == @labels.size { @labels[position] } else { "{position + 1}" }
    lines: List<Text> = [label, timing_line.format(cue, ","), cue.text.value]
    blocks.push(lines.filter(line => not line.is_empty()).join("\n"))
  }

  bytes = @encoding.encode(blocks.join("\n\n") + @tail)
  if not reads_back(bytes, cues) { panic("the file wouldn't read back, so it wasn't saved") }
  bytes
}

fn reads_back(bytes: [u8], cues: [Cue]) -> Bool {
  read_back = parse(bytes) catch _ { return false }
  cue.have_same_content(read_back.cues, cues)
}
