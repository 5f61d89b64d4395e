// The check, before a file is written, that it would be read as what was saved.
part of document

// The file would be misread when it's opened again, as when a line of text looks like times.
pub data Unreadable {}

spec fn is_kept(read_back: Document, layout: Layout, cues: [Cue]) -> Bool {
  read_back.layout.format == layout.format
    and read_back.layout.tail == layout.tail
    and cues.size > 0
    and lines_of(read_back.layout.head) == lines_of(layout.head) + lines_of(cues[0].source.notes)
    and read_back.cues.size == cues.size
    and every i, written in cues {
      cue.looks_the_same(read_back.cues[i], written)
        and read_back.cues[i].source.identifier == written.source.identifier
        and read_back.cues[i].source.settings == written.source.settings
        and (i == 0 or read_back.cues[i].source.notes == written.source.notes)
    }
}

fn Document.keeps(self, layout: Layout, cues: [Cue]) -> Bool {
  claim if result { is_kept(self, layout, cues) }

  if not cue.have_same_content(@cues, cues) { return false }
  for i, written in cues {
    found = @cues[i].source
    if (found.identifier, found.settings) != (written.source.identifier, written.source.settings) {
      return false
    }

    if i > 0 and found.notes != written.source.notes { return false }
  }

  // Comments that have come to be above the first cue are read as part of the head.
  var head = copy layout.head
  add_paragraph(edit head, (cues.first() else return false).source.notes)
  (@layout.format, @layout.head, @layout.tail) == (layout.format, head, layout.tail)
}
