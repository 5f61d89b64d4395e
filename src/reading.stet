// Finds the cues and the layout in a file's bytes. A cue's label is the line that names it, above
// its times. That's a number in SubRip, and an identifier in WebVTT.
part of document

pub type ReadError = not_unicode | no_subtitles | bad_timing(line_number: Int)

ReadError is Shown {
  fn text(self) -> LogLine {
    match self {
      :not_unicode => "it isn't in UTF-8 or UTF-16, so convert it first, as with iconv"
      :no_subtitles => "it has no SubRip or WebVTT subtitles"
      :bad_timing(line) => "line {line} should be like 00:00:01,000 --> 00:00:02,500"
    }
  }
}

pub fn parse(bytes: [u8]) -> Document {
  claim if succeeds { result.cues.size > 0 }
  claim if succeeds {
    encoding.decode(bytes) is some((text, _)) and is_read_from(result, text)
  }

  (text, file_encoding) = encoding.decode(bytes) else fail ReadError.not_unicode
  parse_text(text, file_encoding)
}

fn parse_text(text: Str, take file_encoding: Encoding) -> Document {
  claim if succeeds { result.cues.size > 0 and is_read_from(result, text) }

  (_, content) = unicode.split_prefix_where(text, char => "{char}".is_blank())
  format: Format = if content.starts_with("WEBVTT") { :webvtt } else { :subrip }
  lines = text.split('\n').list()

  // Cues are found by their times and not by blank lines, which real files often lack or repeat.
  var timing_rows = List<Int>()
  for row, line in lines {
    invariant every i, found in timing_rows {
      0 <= found < row and (i == 0 or timing_rows[i - 1] < found)
    }

    if timing_line.is_timing(line) {
      timing_rows.push(row)
    } else if timing_line.has_digits_of_times(line) and expects_times(format, lines, row) {
      fail ReadError.bad_timing(row + 1)
    }
  }

  first_row = timing_rows.first() else fail ReadError.no_subtitles

  (head, first_label) =
    cut_label(format, lines[..first_row], none, possible_label(lines, timing_rows.get(1)))
  var cues = List<Cue>(), labels: List<Text> = [first_label], notes = "", tail = ""
  spec var blocks: List<Block> = []
  for position, row in timing_rows {
    invariant blocks.size == cues.size == position
      and labels.size == min(position + 1, timing_rows.size)
    invariant every i, block in blocks {
      block.cue == cues[i] and block.label == labels[i].bytes and is_read(block, format)
    }

    invariant if position < timing_rows.size {
      tail.is_empty()
        and lines_in(lines[..timing_rows[position]])
          == lines_in(head) + lines_of_blocks(blocks) + lines_of(notes) + lines_of(labels[position])
    } else {
      lines_in(lines) == lines_in(head) + lines_of_blocks(blocks) + lines_of(tail)
    }

    timing = timing_line.parse(lines[row]) else fail ReadError.bad_timing(row + 1)
    identifier = if format is :webvtt { labels[position] } else { "" }
    source = Source { ..timing.source, notes, identifier }

    var body = lines[row + 1..]
    if timing_rows.get(position + 1) is some(next_row) {
      next = possible_label(lines, timing_rows.get(position + 2))
      (above_label, label) = cut_label(format, lines[row + 1..next_row], labels[position], next)
      body = above_label
      labels.push(label)
    }

    text_rows = count_text_rows(format, body)
    cues.push(Cue(timing.start, timing.end, cue_text(format, body[..text_rows]), source, format))
    spec block = Block {
      cue: cues[position],
      label: labels[position].bytes,
      timing: lines[row].bytes,
    }

    prove is_read(block, format)
    prove lines_of_blocks(blocks + [block]) == lines_of_blocks(blocks) + lines_of_block(block)
    spec blocks = blocks + [block]
    proof lines_can_be_cut(body, text_rows)
    proof lines_around(lines, row, timing_rows.get(position + 1) else lines.size)
    notes = paragraph(body[text_rows..])
    if position == timing_rows.size - 1 { tail = as_tail(body[text_rows..]) }
  }

  proof splitting_keeps_lines(text, lines)

  // A number belongs to a place in the file, while an identifier goes wherever its cue does.
  numbers: List<Text> = if format is :subrip { labels } else { [] }
  layout = Layout { format, encoding: file_encoding, head: paragraph(head), numbers, tail }
  prove has_lines(text, layout, Blocks { all: blocks }.all)
  Document { layout, cues }
}

// True if this row is where a cue's times belong, and not its text, its identifier or a comment.
// A save's tidying must never make this true of a line, or the file wouldn't read back.
fn expects_times(format: Format, lines: [Str], row: Size) -> Bool {
  above = lines.get(row - 1) else return true
  is_identifier =
    format is :webvtt and above.is_empty() and timing_line.is_timing(lines.get(row + 1) else "")
  if is_identifier or timing_line.is_timing(above) { return false }

  // Times are a block's first line, or its second, below a label.
  if starts_block(format, lines, row) { return true }
  if starts_block(format, lines, row - 1) {
    return format is :subrip or not above.starts_with("NOTE")
  }

  // SubRip may lack the blank line above a number, but a number right below times is dialogue.
  // There's a row - 2, since the file's first line always starts a block, and row - 1 doesn't.
  format is :subrip and number_in(above) is not none and not timing_line.is_timing(lines[row - 2])
}

// True if this row is at the top of the file, or below blank lines. In WebVTT one of those has to
// be empty, since a text may have a line of spaces.
fn starts_block(format: Format, lines: [Str], row: Size) -> Bool {
  gap = lines[without_blank_end(lines[..row]).size..row]
  gap.size == row or gap.any(line => format is :subrip or line.is_empty())
}

// Takes a cue's label off the end of the lines above its times. `previous` is that of the cue
// before, if there is one, and `next` is what may be that of the cue after.
fn cut_label(format: Format, lines: [Str], previous: Str?, next: Str) -> ([Str], Str) {
  from lines
  claim lines_in(lines) == lines_in(result.0) + lines_of(result.1)

  kept = if format is :webvtt { lines } else { without_blank_end(lines) }
  proof blank_lines_can_go(lines[kept.size..])
  proof lines_can_be_cut(lines, kept.size)
  last = kept.last() else return (lines, "")
  above = kept[..kept.size - 1]
  is_label = match format {
    // The first line that isn't blank is the header, even if times follow it.
    :webvtt => above.last() == ""
      and not last.is_blank()
      and (previous is not none or above.any(line => not line.is_blank()))
    :subrip => ends_with_number(lines, previous, next)
  }

  if is_label { (above, last) } else { (lines, "") }
}

// Returns the last line that isn't blank above these times, if there are any.
fn possible_label(lines: [Str], timing_row: Int?) -> Str {
  from lines

  lines[..timing_row else 0].last_where(line => not line.is_blank()) else ""
}

// Returns how many of the lines below a cue's times are its text. In WebVTT an empty line ends it.
fn count_text_rows(format: Format, lines: [Str]) -> Size {
  end = if format is :webvtt { lines.find("") else lines.size } else { lines.size }
  without_blank_end(lines[..end]).size
}

// In WebVTT, a first line that has only a space is part of the text, and moves the rest down.
fn cue_text(format: Format, lines: [Str]) -> Text {
  claim lines_of(result) == lines_in(lines)

  proof joining_keeps_lines(lines)
  if format is :webvtt { lines.join("\n") } else { paragraph(lines) }
}

// Each line of a tail starts with its line break.
fn as_tail(lines: [Str]) -> Text {
  claim lines_of(result) == lines_in(lines)
  claim result.is_empty() or result[0] == '\n'

  proof joining_keeps_lines(lines)
  if lines.is_empty() { "" } else { "\n" + lines.join("\n") }
}

// Joins the lines, without any blank ones at either end.
fn paragraph(lines: [Str]) -> Text {
  claim lines_of(result) == lines_in(lines)

  first = lines.find_where(line => not line.is_blank()) else lines.size
  kept = without_blank_end(lines[first..])
  proof blank_lines_can_go(lines[..first])
  proof blank_lines_can_go(lines[first..][kept.size..])  // Those at the end go too.
  proof lines_can_be_cut(lines[first..], kept.size)
  proof joining_keeps_lines(kept)
  kept.join("\n")
}

fn without_blank_end(lines: [Str]) -> [Str] {
  last = lines.find_last_where(line => not line.is_blank()) else return lines[..0]
  lines[..last + 1]
}
