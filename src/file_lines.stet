// What it means for a file to have every line, for the claims on reading and writing.
part of document

// A cue, with the two lines that a file has above its text.
spec data Block { cue: Cue, label: List<u8>, timing: List<u8> }
spec data Blocks { all: List<Block> }

// Apart from blank ones, the text has just these lines, each whole and in this order.
spec fn has_lines(text: [u8], layout: Layout, blocks: [Block]) -> Bool {
  lines_of(text) == lines_of(layout.head) + lines_of_blocks(blocks) + lines_of(layout.tail)
}

spec fn lines_of_blocks(blocks: [Block]) -> [[u8]] {
  blocks.flat_map(block => lines_of_block(block))
}

spec fn lines_of_block(block: Block) -> [[u8]] {
  lines_of(block.cue.source.notes)
    + lines_of(block.label)
    + lines_of(block.timing)
    + lines_of(block.cue.caption.text)
}

// Each line of the text is somewhere in the document, and the document has no others.
spec fn is_read_from(document: Document, text: [u8]) -> Bool {
  layout = document.layout
  any blocks: Blocks {
    has_lines(text, layout, blocks.all)
      and blocks.all.size == document.cues.size
      and layout.numbers.size == (if layout.format is :subrip { document.cues.size } else { 0 })
      and every i, block in blocks.all {
        block.cue == document.cues[i]
          and (layout.format is :webvtt or block.label == layout.numbers[i].bytes)
          and is_read(block, layout.format)
      }
  }
}

spec fn is_read(block: Block, format: Format) -> Bool {
  not block.timing.has('\n')
    and timing_line.gives(block.timing, block.cue)
    and (format is :subrip or block.label == block.cue.source.identifier.bytes)
}

// The text has each line of the layout and of these cues, and no others but numbers and times.
spec fn is_written_from(text: [u8], layout: Layout, cues: [Cue]) -> Bool {
  any blocks: Blocks {
    has_lines(text, layout, blocks.all)
      and blocks.all.size == cues.size
      and every i, block in blocks.all { block.cue == cues[i] and is_written(block, layout.format) }
  }
}

spec fn is_written(block: Block, format: Format) -> Bool {
  block.timing == timing_line.format(block.cue, format.decimal_mark).bytes
    and (format is :subrip or block.label == block.cue.source.identifier.bytes)
}
