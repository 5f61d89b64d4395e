// Finds the subtitles whose time lies wholly within another's, or covers another's. That's usually
// a sign over dialogue.
import ./cue { Cue }
import ./timecode { Time }
import ./track { Track }

// They may share either edge. A cue that's never on the screen is within no other.
spec fn is_within(inner: Cue, outer: Cue) -> Bool {
  outer.start <= inner.start < inner.end <= outer.end
}

spec fn are_nested(a: Cue, b: Cue) -> Bool { is_within(a, b) or is_within(b, a) }

pub spec fn is_nested(cues: [Cue], i: Int) -> Bool {
  require 0 <= i < cues.size

  any j in 0..cues.size { j != i and are_nested(cues[i], cues[j]) }
}

// Returns whether each cue is nested with another.
pub fn find(track: Track) -> List<Bool> {
  claim result.size == track.cues.size
  claim every i in 0..result.size { result[i] == is_nested(track.cues, i) }

  earlier = with_earlier(track)
  later = with_later(track)
  List.filled_by(track.cues.size, i => earlier[i] or later[i])
}

// Of two cues that start together, one is always within the other.
fn with_earlier(track: Track) -> List<Bool> {
  claim result.size == track.cues.size
  claim every i, cue in track.cues {
    result[i] == any j in 0..i { are_nested(cue, track.cues[j]) }
  }

  var found = List.filled(track.cues.size, false), last_start: Time? = none, last_end = 0
  for i, cue in track.cues {
    invariant every j in 0..i {
      if track.cues[j].duration() > 0 {
        last_start is some(start) and track.cues[j].start <= start and track.cues[j].end <= last_end
      }
    }

    invariant last_start is none or any j in 0..i {
      track.cues[j].duration() > 0 and last_start == track.cues[j].start
    }

    invariant last_end == 0 or any j in 0..i { last_end == track.cues[j].end }

    if cue.duration() <= 0 { continue }
    found[i] = last_start == cue.start or cue.end <= last_end
    (last_start, last_end) = (cue.start, max(last_end, cue.end))
  }

  found
}

fn with_later(track: Track) -> List<Bool> {
  claim result.size == track.cues.size
  claim every i, cue in track.cues {
    result[i] == any j in i + 1..track.cues.size { are_nested(cue, track.cues[j]) }
  }

  var found = List.filled(track.cues.size, false)
  var next_start: Time? = none, first_end = timecode.max_time + 1
  for i, cue in reverse track.cues {
    invariant every j in i..found.size {
      if track.cues[j].duration() > 0 {
        next_start is some(start)
          and start <= track.cues[j].start
          and first_end <= track.cues[j].end
      }
    }

    invariant next_start is none or any j in i..found.size {
      track.cues[j].duration() > 0 and next_start == track.cues[j].start
    }

    invariant first_end > timecode.max_time or any j in i..found.size {
      track.cues[j].duration() > 0 and first_end == track.cues[j].end
    }

    if cue.duration() <= 0 { continue }
    found[i] = next_start == cue.start or first_end <= cue.end
    (next_start, first_end) = (cue.start, min(first_end, cue.end))
  }

  found
}
