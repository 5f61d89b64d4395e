// A subtitle file, in SubRip's format or WebVTT's.
part file_lines, proofs/document

import unicode
import ./cue { Cue, Source }
import ./encoding { Encoding }
import ./file_format { Format }
import ./markup
import ./text_lines { blank_text_has_no_lines, lines_add_up, lines_of }
import ./timing_line

// All that a file has apart from its cues.
pub type Layout {
  pub readonly format: Format,
  encoding: Encoding,
  head: Text,           // what's above the first cue, such as WebVTT's header and styles
  numbers: List<Text>,  // SubRip's number for each cue, which is empty if it had none
  tail: Text,           // what's after the last cue's text
}
  claim @tail.is_empty() or @tail[0] == '\n'

pub data Document { layout: Layout, cues: List<Cue> }

pub type ReadError = not_unicode | no_subtitles | bad_timing(line_number: Int)

ReadError is Shown {
  fn text(self) -> LogLine {
    match self {
      :not_unicode => "it isn't in UTF-8 or UTF-16, so convert it first, as with iconv"
      :no_subtitles => "it has no SubRip or WebVTT subtitles"
      :bad_timing(line) => "line {line} should be like 00:00:01,000 --> 00:00:02,500"
    }
  }
}

pub fn parse(bytes: [u8]) -> Document {
  claim if succeeds { result.cues.size > 0 }
  claim if succeeds {
    encoding.decode(bytes) is some((text, _)) and is_read_from(result, text)
  }

  (text, file_encoding) = encoding.decode(bytes) else fail ReadError.not_unicode
  parse_text(text, file_encoding)
}

fn parse_text(text: Str, take file_encoding: Encoding) -> Document {
  claim if succeeds { result.cues.size > 0 and is_read_from(result, text) }

  (_, content) = unicode.split_prefix_where(text, char => "{char}".is_blank())
  format: Format = if content.starts_with("WEBVTT") { :webvtt } else { :subrip }
  lines = text.split('\n').list()

  // Cues are found by their times and not by blank lines, which real files often lack or repeat.
  var timing_rows = List<Int>()
  for row, line in lines {
    invariant every i, found in timing_rows {
      0 <= found < row and (i == 0 or timing_rows[i - 1] < found)
    }

    if timing_line.is_timing(line) {
      timing_rows.push(row)
    } else if timing_line.has_digits_of_times(line) and expects_times(format, lines, row) {
      fail ReadError.bad_timing(row + 1)
    }
  }

  first_row = timing_rows.first() else fail ReadError.no_subtitles

  (head, first_label) =
    cut_label(format, lines[..first_row], none, line_above(lines, timing_rows.get(1)))
  var cues = List<Cue>(), labels: List<Text> = [first_label], notes = "", tail = ""
  spec var blocks: List<Block> = []
  for position, row in timing_rows {
    invariant blocks.size == cues.size == position
      and labels.size == min(position + 1, timing_rows.size)
    invariant every i, block in blocks {
      block.cue == cues[i] and block.label == labels[i].bytes and is_read(block, format)
    }

    invariant if position < timing_rows.size {
      tail.is_empty()
        and lines_in(lines[..timing_rows[position]])
          == lines_in(head) + lines_of_blocks(blocks) + lines_of(notes) + lines_of(labels[position])
    } else {
      lines_in(lines) == lines_in(head) + lines_of_blocks(blocks) + lines_of(tail)
    }

    timing = timing_line.parse(lines[row]) else fail ReadError.bad_timing(row + 1)
    identifier = if format is :webvtt { labels[position] } else { "" }
    source = Source { ..timing.source, notes, identifier }

    var body = lines[row + 1..]
    if timing_rows.get(position + 1) is some(next_row) {
      next = line_above(lines, timing_rows.get(position + 2))
      (above_label, label) = cut_label(format, lines[row + 1..next_row], labels[position], next)
      body = above_label
      labels.push(label)
    }

    text_rows = count_text_rows(format, body)
    cues.push(Cue(timing.start, timing.end, cue_text(format, body[..text_rows]), source, format))
    spec block = Block {
      cue: cues[position],
      label: labels[position].bytes,
      timing: lines[row].bytes,
    }

    prove is_read(block, format)
    prove lines_of_blocks(blocks + [block]) == lines_of_blocks(blocks) + lines_of_block(block)
    spec blocks = blocks + [block]
    proof lines_can_be_cut(body, text_rows)
    proof lines_around(lines, row, timing_rows.get(position + 1) else lines.size)
    notes = paragraph(body[text_rows..])
    if position == timing_rows.size - 1 { tail = as_tail(body[text_rows..]) }
  }

  proof splitting_keeps_lines(text, lines)

  layout = Layout { format, encoding: file_encoding, head: paragraph(head), numbers: labels, tail }
  prove has_lines(text, layout, Blocks { all: blocks }.all)
  Document { layout, cues }
}

// True if this row is where a cue's times belong, and not its text, its identifier or a comment.
// A save's tidying must never make this true of a line, or the file wouldn't read back.
fn expects_times(format: Format, lines: [Str], row: Size) -> Bool {
  label = lines.get(row - 1) else return true
  is_identifier =
    format is :webvtt and label.is_empty() and timing_line.is_timing(lines.get(row + 1) else "")
  if is_identifier or timing_line.is_timing(label) { return false }
  if starts_block(format, lines, row) { return true }

  match format {
    :webvtt => starts_block(format, lines, row - 1) and not label.starts_with("NOTE")
    :subrip => starts_block(format, lines, row - 1)
      or (number_in(label) is not none and not timing_line.is_timing(lines[row - 2]))
  }
}

// True if this row is at the top of the file, or below blank lines. In WebVTT one of those has to
// be empty, since a text may have a line of spaces.
fn starts_block(format: Format, lines: [Str], row: Size) -> Bool {
  gap = lines[without_blank_end(lines[..row]).size..row]
  gap.size == row or gap.any(line => format is :subrip or line.is_empty())
}

// Each line of a tail starts with its line break.
fn as_tail(lines: [Str]) -> Text {
  claim lines_of(result) == lines_in(lines)
  claim result.is_empty() or result[0] == '\n'

  proof joining_keeps_lines(lines)
  if lines.is_empty() { "" } else { "\n" + lines.join("\n") }
}

// Takes a cue's number or identifier off the end of the lines above its times. `previous` is that
// of the cue before, if there is one, and `next` is what may be that of the cue after.
fn cut_label(format: Format, lines: [Str], previous: Str?, next: Str) -> ([Str], Str) {
  from lines
  claim lines_in(lines) == lines_in(result.0) + lines_of(result.1)

  kept = if format is :webvtt { lines } else { without_blank_end(lines) }
  proof blank_lines_can_go(lines[kept.size..])
  proof lines_can_be_cut(lines, kept.size)
  last = kept.last() else return (lines, "")
  above = kept[..kept.size - 1]
  is_label = match format {
    // The first line that isn't blank is the header, even if times follow it.
    :webvtt => above.last() == ""
      and not last.is_blank()
      and (previous is not none or above.any(line => not line.is_blank()))
    :subrip => ends_with_number(lines, previous, next)
  }

  if is_label { (above, last) } else { (lines, "") }
}

// True if the last of these lines that isn't blank is a SubRip cue's number, and not dialogue such
// as "1984".
fn ends_with_number(lines: [Str], previous: Str?, next: Str) -> Bool {
  row = lines.find_last_where(line => not line.is_blank()) else return false
  number = number_in(lines[row]) else return false
  follows_blank = if row > 0 { lines[row - 1].is_blank() } else { previous is none }
  previous_number = number_in(previous else "0")
  if row < lines.size - 1 { return follows_blank and previous_number is not none }
  follows_blank
    or previous_number == number - 1
    or (previous_number is not none and number_in(next) is some(after) and after - 1 == number)
}

// Returns the last line that isn't blank above these times, if there are any.
fn line_above(lines: [Str], timing_row: Int?) -> Str {
  from lines

  lines[..timing_row else 0].last_where(line => not line.is_blank()) else ""
}

// Returns how many of the lines below a cue's times are its text. In WebVTT an empty line ends it.
fn count_text_rows(format: Format, lines: [Str]) -> Size {
  end = if format is :webvtt { lines.find("") else lines.size } else { lines.size }
  without_blank_end(lines[..end]).size
}

// In WebVTT, a first line that has only a space is part of the text, and moves the rest down.
fn cue_text(format: Format, lines: [Str]) -> Text {
  claim lines_of(result) == lines_in(lines)

  proof joining_keeps_lines(lines)
  if format is :webvtt { lines.join("\n") } else { paragraph(lines) }
}

// What can't be seen is passed over, such as a direction mark, or the byte-order mark of a file
// that was joined to another.
fn number_in(label: Str) -> Int? {
  unicode.trim_where(label, char => not markup.has_ink("{char}")).parse_digits(10)
}

fn without_blank_end(lines: [Str]) -> [Str] {
  last = lines.find_last_where(line => not line.is_blank()) else return lines[..0]
  lines[..last + 1]
}

// Joins the lines, without any blank ones at either end.
fn paragraph(lines: [Str]) -> Text {
  claim lines_of(result) == lines_in(lines)

  first = lines.find_where(line => not line.is_blank()) else lines.size
  kept = without_blank_end(lines[first..])
  proof blank_lines_can_go(lines[..first])
  proof blank_lines_can_go(lines[first..][kept.size..])  // Those at the end go too.
  proof lines_can_be_cut(lines[first..], kept.size)
  proof joining_keeps_lines(kept)
  kept.join("\n")
}

// The file would be misread when it's opened again, as when a line of text looks like times.
pub data Unreadable {}

// Returns the bytes of a file with these cues. It's read back first, so that a bug here can't
// replace the translator's file with a damaged one.
pub fn Layout.write(self, cues: [Cue]) -> List<u8> {
  claim if succeeds { result == @encoding.encode(@text_with(cues)) }
  claim if succeeds { is_kept(parse(result), self, cues) }

  bytes = @encoding.encode(@text_with(cues))
  read_back = parse(bytes) catch _ { fail Unreadable {} }
  if not read_back.keeps(self, cues) { fail Unreadable {} }
  bytes
}

fn Layout.text_with(self, cues: [Cue]) -> Text {
  claim is_written_from(result, self, cues)

  var text = copy @head, previous_label = ""
  spec var blocks: List<Block> = []
  for position, cue in cues {
    invariant lines_of(text) == lines_of(@head) + lines_of_blocks(blocks)
      and blocks.size == position
    invariant every i, block in blocks { block.cue == cues[i] and is_written(block, @format) }

    label = match @format {
      :webvtt => cue.source.identifier
      :subrip => @number_for(cues, position, previous_label)
    }

    timing = timing_line.format(cue, @format.decimal_mark)
    var lines = copy label
    add_line(edit lines, timing)
    add_line(edit lines, cue.caption.text)
    add_paragraph(edit text, cue.source.notes)
    add_paragraph(edit text, lines)
    previous_label = label
    spec block = Block { cue, label: label.bytes, timing: timing.bytes }
    spec blocks = blocks + [block]
  }

  proof tail_adds_up(text, @tail)
  text.add(@tail)

  // A stray byte-order mark below a blank line would pass for the file's own if that line went.
  proof lines_add_up([], text)
  if @encoding.charset is :utf8 and text.starts_with("\u{feff}") { text = "\n" + text }
  prove has_lines(text, self, Blocks { all: blocks }.all)
  text
}

// The file's own numbers stand until there are more cues or fewer. A cue that had none gets one if
// the end of the text above would be read as its number.
fn Layout.number_for(self, cues: [Cue], position: Size, previous: Str) -> Text {
  if cues.size != @numbers.size { return "{position + 1}" }
  if position > 0 and @numbers[position].is_empty() {
    above = "{cues[position - 1].caption.text}\n"
    if ends_with_number(above.split('\n').list(), previous, "") { return "{position + 1}" }
  }

  @numbers[position]
}

fn add_line(edit text: Text, line: Str) {
  claim lines_of(text) == lines_of(old text) + lines_of(line)

  proof lines_add_up(text, line)
  if not text.is_empty() and not line.is_empty() { text.add("\n") }
  text.add(line)
}

fn add_paragraph(edit text: Text, lines: Str) {
  claim lines_of(text) == lines_of(old text) + lines_of(lines)

  if not text.is_empty() and not lines.is_empty() { text.add("\n") }
  add_line(edit text, lines)
}

spec fn is_kept(read_back: Document, layout: Layout, cues: [Cue]) -> Bool {
  read_back.layout.format == layout.format
    and read_back.layout.tail == layout.tail
    and cues.size > 0
    and lines_of(read_back.layout.head) == lines_of(layout.head) + lines_of(cues[0].source.notes)
    and read_back.cues.size == cues.size
    and every i, written in cues {
      cue.looks_the_same(read_back.cues[i], written)
        and read_back.cues[i].source.identifier == written.source.identifier
        and read_back.cues[i].source.settings == written.source.settings
        and (i == 0 or read_back.cues[i].source.notes == written.source.notes)
    }
}

fn Document.keeps(self, layout: Layout, cues: [Cue]) -> Bool {
  claim if result { is_kept(self, layout, cues) }

  if not cue.have_same_content(@cues, cues) { return false }
  for i, written in cues {
    found = @cues[i].source
    if (found.identifier, found.settings) != (written.source.identifier, written.source.settings) {
      return false
    }

    if i > 0 and found.notes != written.source.notes { return false }
  }

  // Comments that have come to be above the first cue are read as part of the head.
  var head = copy layout.head
  add_paragraph(edit head, (cues.first() else return false).source.notes)
  (@layout.format, @layout.head, @layout.tail) == (layout.format, head, layout.tail)
}
