// One subtitle, which the file formats call a cue.
import ./timecode { Time }

// `end` may be at or before `start`, since a file with that mistake has to open to be mended. The
// parts that own text are Frozen because the list of cues is copied for every key.
pub data Cue { start: Time, end: Time, text: Frozen<Text> }

pub fn Cue.new(start: Time, end: Time, text: Str) -> Cue {
  Cue { start, end, text: Frozen.of(copy text) }
}

pub fn Cue.duration(self) -> Int { @end - @start }
