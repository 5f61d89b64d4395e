// Finds the subtitles that need the translator's attention.
import ./cue { Cue }
import ./seconds { Seconds }
import ./speed
import ./track { Track }

// What the subtitles are held to. A time of zero switches its warning off.
pub data Limits {
  speed: speed.Limit = speed.default_limit,
  least: Seconds = seconds.zero,  // the least duration
  gap: Seconds = seconds.zero,    // the least gap
}

pub data Warning {
  overlaps: Bool = false,
  is_too_fast: Bool = false,
  is_too_brief: Bool = false,
  is_too_close: Bool = false,
}

pub fn Warning.is_raised(self) -> Bool {
  @overlaps or @is_too_fast or @is_too_brief or @is_too_close
}

// Both are on the screen at some moment. One may start just as the other ends.
pub spec fn are_shown_together(a: Cue, b: Cue) -> Bool { max(a.start, b.start) < min(a.end, b.end) }

pub spec fn warning_at(cues: [Cue], i: Int, limits: Limits) -> Warning {
  require 0 <= i < cues.size

  cue = cues[i]
  Warning {
    overlaps: any j in 0..cues.size { j != i and are_shown_together(cue, cues[j]) },
    is_too_fast: cue.caption.length > 0
      and cue.caption.length * 10_000 > limits.speed.tenths * (cue.end - cue.start),
    is_too_brief: limits.least.ms != 0 and cue.end - cue.start < limits.least.ms,
    is_too_close: any j in i + 1..cues.size { 0 <= cues[j].start - cue.end < limits.gap.ms },
  }
}

// Returns a Warning for each cue.
pub fn find(track: Track, limits: Limits) -> List<Warning> {
  claim result.size == track.cues.size
  claim every i in 0..result.size { result[i] == warning_at(track.cues, i, limits) }

  earlier = overlaps_earlier(track)
  later = overlaps_later(track)
  List.filled_by(track.cues.size, i => Warning {
    overlaps: earlier[i] or later[i],
    is_too_fast: speed.is_too_fast(track.cues[i], limits.speed),
    is_too_brief: is_too_brief(track.cues[i], limits.least),
    is_too_close: is_too_close(track, i, limits.gap),
  })
}

fn is_too_brief(cue: Cue, least: Seconds) -> Bool { least.ms > 0 and cue.duration() < least.ms }

// The cue may overlap any number of later ones, so the next isn't always the one to look at.
fn is_too_close(track: Track, index: Size, gap: Seconds) -> Bool {
  require index < track.cues.size

  if gap.ms == 0 { return false }
  end = track.cues[index].end
  later = track.cues[index + 1..]
  later.get(later.partition_point(cue => cue.start < end)) is some(nearest)
    and nearest.start < end + gap.ms
}

// A long cue may cover many short ones, so comparing neighbors isn't enough.
fn overlaps_earlier(track: Track) -> List<Bool> {
  claim result.size == track.cues.size
  claim every i, cue in track.cues {
    result[i] == any j in 0..i { are_shown_together(cue, track.cues[j]) }
  }

  var found = List<Bool>(), last_to_end = 0
  for i, cue in track.cues {
    invariant found.size == i and 0 <= last_to_end < max(i, 1)
    invariant every j in 0..i { track.cues[j].end <= track.cues[last_to_end].end }

    latest_end = track.cues[last_to_end].end
    found.push(i > 0 and cue.start < min(cue.end, latest_end))
    if cue.end > latest_end { last_to_end = i }
  }

  found
}

pub fn overlaps_later(track: Track) -> List<Bool> {
  claim result.size == track.cues.size
  claim every i, cue in track.cues {
    result[i] == any j in i + 1..track.cues.size { are_shown_together(cue, track.cues[j]) }
  }

  cues = track.cues
  var found = List.filled(cues.size, false), next_shown = cues.size
  for i in reverse 0..cues.size {
    invariant found.size == cues.size and i <= next_shown <= cues.size
    invariant next_shown == cues.size or cues[next_shown].duration() > 0
    invariant every j in i..next_shown { cues[j].duration() <= 0 }

    found[i] = next_shown < cues.size and cues[next_shown].start < cues[i].end
    if cues[i].duration() > 0 { next_shown = i }
  }

  found
}
