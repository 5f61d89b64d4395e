// Mends the warnings that timing alone can.
part proofs/fitting

import ./cue { Cue }
import ./fit_rules { does_no_harm, fit_in_turn, fit_one, may_start_at, need }
import ./nesting { is_nested }
import ./speed
import ./timecode
import ./track { Track, is_in_order }
import ./warnings { Limits, Warning, warning_at }

// The furthest that a start may move, in milliseconds.
const max_lead = 500

// Fits each cue from `first` up to `end` in turn.
pub fn fit(track: Track, first: Size, end: Size, limits: Limits) -> Track {
  require end <= track.cues.size
  claim result.cues == fit_in_turn(track.cues, first, end, limits)
  claim does_no_harm(track.cues, result.cues, limits) by {
    all_are_harmless(track.cues, first, end, limits)
  }

  // Fitting a cue changes none of these for a later one, except that it may stop overlapping it.
  nested = nesting.find(track)
  found = warnings.find(track, limits)
  overlaps_later = warnings.overlaps_later(track)

  gap = limits.gap.ms
  var cues = copy track.cues, earliest_start = 0
  for i in 0..end {
    invariant cues == fit_in_turn(track.cues, first, i, limits)

    // This is why what was found out before the pass still holds at each cue's turn.
    invariant is_in_order(cues) and is_clear_before(track.cues, cues, i)

    // It's the gap after every earlier end, so it also tells whether one of those overlaps this.
    invariant is_earliest_start(cues, i, earliest_start, limits)

    spec before = cues
    proof turn_is_foreseen(track.cues, cues, i, earliest_start, limits)

    cue = track.cues[i]
    overlaps = overlaps_later[i] or cue.start + gap < earliest_start
    warning = Warning { ..found[i], overlaps }
    if i >= first and cue.duration() > 0 and not nested[i] and warning.is_raised() {
      latest_end = if i + 1 < cues.size { cues[i + 1].start - gap } else { timecode.max_time }
      cues[i] = fitted(cue, time_needed(cue, limits), earliest_start, latest_end)
      prove cues[i] == fit_one(before, i, limits)
    }

    earliest_start = max(earliest_start, max(cues[i].start, cues[i].end + gap))
  }

  Track(cues)
}

pub proof fn repeating_changes_nothing(track: Track, first: Size, end: Size, limits: Limits) {
  require end <= track.cues.size
  claim fit(fit(track, first, end, limits), first, end, limits).cues
    == fit(track, first, end, limits).cues

  all_are_settled(track.cues, first, end, limits)
  settled_cues_stay(fit_in_turn(track.cues, first, end, limits), first, end, limits)
}

fn time_needed(cue: Cue, limits: Limits) -> Int {
  claim result == need(cue, limits)

  max(max(speed.time_to_read(cue, limits.speed), limits.least.ms), 1)
}

fn fitted(cue: Cue, needed: Int, earliest_start: Int, latest_end: Int) -> Cue {
  end = min(max(cue.end, cue.start + needed), latest_end)
  lack = needed - (end - cue.start)
  starts_earlier = 0 < lack <= max_lead and not cue.is_anchor and cue.start - lack >= earliest_start
  start = if starts_earlier { cue.start - lack } else { cue.start }
  if end - start < min(cue.duration(), needed) { cue } else { Cue { ..cue, start, end } }
}
