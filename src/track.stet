// The subtitles of a film, in order.
import ./cue { Cue }

pub spec fn is_in_order(cues: [Cue]) -> Bool {
  every i in 0..cues.size {
    every j in i..cues.size { cues[i].start <= cues[j].start }
  }
}

pub type Track { pub readonly cues: List<Cue> }
  claim @cues.size > 0
  claim is_in_order(@cues)

// Cues that start together stay in the order that they're given in.
pub fn Track.new(take cues: List<Cue>) -> Track {
  require cues.size > 0
  claim is_permutation(result.cues, old cues)

  cues.sort_by(cue => cue.start)
  Track { cues }
}

test "cues are put in order of their starts" {
  track = Track([Cue(5, 6, "c"), Cue(1, 9, "a"), Cue(1, 2, "b")])
  expect track.cues == [Cue(1, 9, "a"), Cue(1, 2, "b"), Cue(5, 6, "c")]
}
