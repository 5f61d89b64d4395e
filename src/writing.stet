// Makes a file's bytes from its layout and its cues.
part of document

// Returns the bytes of a file with these cues. It's read back first, so that a bug here can't
// replace the translator's file with a damaged one.
pub fn Layout.write(self, cues: [Cue]) -> List<u8> {
  claim if succeeds { result == @encoding.encode(@text_with(cues)) }
  claim if succeeds { is_kept(parse(result), self, cues) }

  bytes = @encoding.encode(@text_with(cues))
  read_back = parse(bytes) catch _ { fail Unreadable {} }
  if not read_back.keeps(self, cues) { fail Unreadable {} }
  bytes
}

fn Layout.text_with(self, cues: [Cue]) -> Text {
  claim is_written_from(result, self, cues)

  var text = copy @head, previous_label = ""
  spec var blocks: List<Block> = []
  for position, cue in cues {
    invariant lines_of(text) == lines_of(@head) + lines_of_blocks(blocks)
      and blocks.size == position
    invariant every i, block in blocks { block.cue == cues[i] and is_written(block, @format) }

    label = match @format {
      :webvtt => cue.source.identifier
      :subrip => @number_for(cues, position, previous_label)
    }

    timing = timing_line.format(cue, @format.decimal_mark)
    var lines = copy label
    add_line(edit lines, timing)
    add_line(edit lines, cue.caption.text)
    add_paragraph(edit text, cue.source.notes)
    add_paragraph(edit text, lines)
    previous_label = label
    spec block = Block { cue, label: label.bytes, timing: timing.bytes }
    spec blocks = blocks + [block]
  }

  proof tail_adds_up(text, @tail)
  text.add(@tail)

  // A stray byte-order mark below a blank line would pass for the file's own if that line went.
  proof lines_add_up([], text)
  if @encoding.charset is :utf8 and text.starts_with("\u{feff}") { text = "\n" + text }
  prove has_lines(text, self, Blocks { all: blocks }.all)
  text
}

fn add_line(edit text: Text, line: Str) {
  claim lines_of(text) == lines_of(old text) + lines_of(line)

  proof lines_add_up(text, line)
  if not text.is_empty() and not line.is_empty() { text.add("\n") }
  text.add(line)
}

fn add_paragraph(edit text: Text, lines: Str) {
  claim lines_of(text) == lines_of(old text) + lines_of(lines)

  if not text.is_empty() and not lines.is_empty() { text.add("\n") }
  add_line(edit text, lines)
}
