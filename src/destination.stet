// The file that the subtitles are saved to.
import file_details
import io
import ./cue { Cue }
import ./document { Layout }

pub type Destination {
  path: Path,
  layout: Frozen<Layout>,
  // The bytes that the editor last read or wrote, and so the only ones that it may replace unasked.
  known: Frozen<List<u8>>,
}

// Saving would destroy something that the editor hasn't seen, such as a word that was corrected in
// another program.
pub data Conflict {}

// Why no save to a path could work.
pub type Unusable = not_a_file | no_folder

pub Unusable is Shown {
  fn text(self) -> LogLine {
    match self {
      :not_a_file => "it isn't a file"
      :no_folder => "its folder doesn't exist"
    }
  }
}

pub fn check_place(path: Path) {
  is_file = io.stat(path).map(found => found.kind is :file) else true
  if not is_file or name_of(path) is "" | "." | ".." { fail Unusable.not_a_file }

  // A save follows a link, so it's the folder at the far end that matters.
  folder = file_details.resolve_link(path).parent() else return
  if io.stat(folder)?.kind is not :folder { fail Unusable.no_folder }
}

// Returns what follows the last slash.
pub fn name_of(path: Path) -> Text {
  whole = path.display()
  whole.cut_last('/').1 else whole
}

pub fn Destination.new(path: Path, take layout: Layout, take opened: List<u8>) -> Destination {
  Destination { path, layout: Frozen.of(layout), known: Frozen.of(opened) }
}

// True if a file with these cues would read back the same, as a save requires.
pub fn Destination.can_hold(self, cues: [Cue]) -> Bool {
  _ = @layout.value.write(cues) catch _ { return false }
  true
}

pub fn Destination.save(edit self, cues: [Cue], overwrite: Bool) {
  claim if succeeds { io.update returned _ }
  claim if succeeds { @known.value == @layout.value.write(cues) } else { self == old self }

  bytes = @layout.value.write(cues)
  io.update(@path, wait: 2s, current => {
    claim if succeeds { result == bytes }

    // The file may already have the new bytes, if the last save failed just as it was ending.
    if not overwrite and current is some(found) and found != @known.value and found != bytes {
      fail Conflict {}
    }

    copy bytes
  })

  @known = Frozen.of(bytes)
}
