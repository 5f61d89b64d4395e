// Finds the subtitles whose time lies wholly within another's, or covers another's. That's usually
// a sign over dialogue.
import ./cue { Cue }
import ./timecode { Time }
import ./track { Track }

// They may share either edge. A cue that's never on the screen is within no other.
spec fn is_within(inner: Cue, outer: Cue) -> Bool {
  outer.start <= inner.start < inner.end <= outer.end
}

pub spec fn are_nested(a: Cue, b: Cue) -> Bool { is_within(a, b) or is_within(b, a) }

// Returns whether each cue is nested with another.
pub fn find(track: Track) -> List<Bool> {
  claim result.size == track.cues.size
  claim every i, cue in track.cues {
    result[i] == any j in 0..track.cues.size { j != i and are_nested(cue, track.cues[j]) }
  }

  earlier = with_earlier(track)
  later = with_later(track)
  List.filled_by(track.cues.size, i => earlier[i] or later[i])
}

// Of two cues that start together, one is always within the other.
fn with_earlier(track: Track) -> List<Bool> {
  var found = List.filled(track.cues.size, false), last_start: Time? = none, last_end = 0
  for i, cue in track.cues {
    if cue.duration() <= 0 { continue }
    found[i] = last_start == cue.start or cue.end <= last_end
    (last_start, last_end) = (cue.start, max(last_end, cue.end))
  }

  found
}

fn with_later(track: Track) -> List<Bool> {
  var found = List.filled(track.cues.size, false)
  var next_start: Time? = none, first_end = timecode.max_time + 1
  for i, cue in reverse track.cues {
    if cue.duration() <= 0 { continue }
    found[i] = next_start == cue.start or first_end <= cue.end
    (next_start, first_end) = (cue.start, min(first_end, cue.end))
  }

  found
}
