// A subtitle file, in SubRip's format or WebVTT's.
part reading, writing, read_back, subrip_numbers, file_lines, proofs/document

import unicode
import ./cue { Cue, Source }
import ./encoding { Encoding }
import ./file_format { Format }
import ./markup
import ./text_lines { blank_text_has_no_lines, lines_add_up, lines_of }
import ./timing_line

// All that a file has apart from its cues.
pub type Layout {
  pub readonly format: Format,
  encoding: Encoding,
  head: Text,           // what's above the first cue, such as WebVTT's header and styles
  numbers: List<Text>,  // each SubRip cue's number, or "" if it had none. WebVTT has no entries
  tail: Text,           // what's after the last cue's text
}
  claim @tail.is_empty() or @tail[0] == '\n'

pub data Document { layout: Layout, cues: List<Cue> }
