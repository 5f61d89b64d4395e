// Mends the warnings that timing alone can.
import ./cue { Cue }
import ./nesting
import ./speed
import ./timecode
import ./track { Track }
import ./warnings { Limits, Warning }

// The furthest that a start may move, in milliseconds.
const max_lead = 500

// Fits each cue from `first` up to `end` in turn.
pub fn fit(track: Track, first: Size, end: Size, limits: Limits) -> Track {
  require end <= track.cues.size

  // Fitting a cue changes none of these for a later one, except that it may stop overlapping it.
  nested = nesting.find(track)
  found = warnings.find(track, limits)
  overlaps_later = warnings.overlaps_later(track)

  gap = limits.gap.ms
  var cues = copy track.cues, earliest_start = 0
  for i in 0..end {
    cue = track.cues[i]
    overlaps = overlaps_later[i] or cue.start + gap < earliest_start
    warning = Warning { ..found[i], overlaps }
    if i >= first and cue.duration() > 0 and not nested[i] and warning.is_raised() {
      latest_end = if i + 1 < cues.size { cues[i + 1].start - gap } else { timecode.max_time }
      cues[i] = fitted(cue, time_needed(cue, limits), earliest_start, latest_end)
    }

    earliest_start = max(earliest_start, max(cues[i].start, cues[i].end + gap))
  }

  Track(cues)
}

fn time_needed(cue: Cue, limits: Limits) -> Int {
  max(max(speed.time_to_read(cue, limits.speed), limits.least.ms), 1)
}

fn fitted(cue: Cue, needed: Int, earliest_start: Int, latest_end: Int) -> Cue {
  end = min(max(cue.end, cue.start + needed), latest_end)
  lack = needed - (end - cue.start)
  starts_earlier = 0 < lack <= max_lead and not cue.is_anchor and cue.start - lack >= earliest_start
  start = if starts_earlier { cue.start - lack } else { cue.start }
  if end - start < min(cue.duration(), needed) { cue } else { Cue { ..cue, start, end } }
}
