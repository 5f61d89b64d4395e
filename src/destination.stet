// The file that the subtitles are saved to.
import io
import ./cue { Cue }
import ./document { Layout }

pub type Destination {
  path: Path,
  layout: Frozen<Layout>,
  // The bytes that the editor last read or wrote, and so the only ones that it may replace unasked.
  known: Frozen<List<u8>>,
}

// Saving would destroy something that the editor hasn't seen, such as a word that was corrected in
// another program.
pub data Conflict {}

pub fn Destination.new(path: Path, take layout: Layout, take opened: List<u8>) -> Destination {
  Destination { path, layout: Frozen.of(layout), known: Frozen.of(opened) }
}

// True if a file with these cues would read back the same, as a save requires.
pub fn Destination.can_hold(self, cues: [Cue]) -> Bool {
  _ = @layout.value.write(cues) catch _ { return false }
  true
}

pub fn Destination.save(edit self, cues: [Cue], overwrite: Bool) {
  claim if succeeds { io.update returned _ }
  claim if succeeds { @known.value == @layout.value.write(cues) } else { self == old self }

  bytes = @layout.value.write(cues)
  io.update(@path, wait: 2s, current => {
    claim if succeeds { result == bytes }

    // The file may already have the new bytes, if the last save failed just as it was ending.
    if not overwrite and current is some(found) and found != @known.value and found != bytes {
      fail Conflict {}
    }

    copy bytes
  })

  @known = Frozen.of(bytes)
}
