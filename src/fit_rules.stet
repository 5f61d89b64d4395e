// What a fit should do, for the claims about it. It shares no code with src/fitting.stet.
import ./cue { Cue }
import ./nesting { is_nested }
import ./timecode
import ./warnings { Limits, Warning, warning_at }

// The fewest milliseconds, and at least one, in which the cue is neither too fast nor too brief.
pub spec fn need(cue: Cue, limits: Limits) -> Int {
  claim result >= 1
  claim every time: Int {
    (time >= result)
      == (time >= max(limits.least.ms, 1)
        and cue.caption.length * 10_000 <= limits.speed.tenths * time)
  }

  max(max(limits.least.ms, 1), (cue.caption.length * 10_000).ceil_div(limits.speed.tenths))
}

pub spec fn may_start_at(cues: [Cue], i: Int, time: Int, limits: Limits) -> Bool {
  require 0 <= i <= cues.size

  time >= 0 and every j in 0..i {
    time >= cues[j].start and time >= cues[j].end + limits.gap.ms
  }
}

spec fn is_left_alone(cues: [Cue], i: Int, limits: Limits) -> Bool {
  require 0 <= i < cues.size

  cues[i].end <= cues[i].start or is_nested(cues, i) or not warning_at(cues, i, limits).is_raised()
}

// What a fit makes of one cue.
pub spec fn fit_one(cues: [Cue], i: Int, limits: Limits) -> Cue {
  require 0 <= i < cues.size

  cue = cues[i]
  if is_left_alone(cues, i, limits) { return cue }
  needed = need(cue, limits)
  latest = if i + 1 < cues.size { cues[i + 1].start - limits.gap.ms } else { timecode.max_time }
  var start: Int = cue.start, end: Int = min(cue.end, latest)
  if end - start < needed { end = min(start + needed, latest) }
  lack = needed - (end - start)
  if 0 < lack <= 500 and not cue.is_anchor and may_start_at(cues, i, start - lack, limits) {
    start -= lack
  }

  if end - start < cue.end - cue.start and end - start < needed { return cue }
  Cue { ..cue, start, end }
}

pub spec fn fit_in_turn(cues: [Cue], first: Int, end: Int, limits: Limits) -> [Cue] {
  require 0 <= first, end <= cues.size
  claim result.size == cues.size
  claim every i in 0..cues.size { first <= i < end or result[i] == cues[i] }

  if end <= first { return cues }
  before = fit_in_turn(cues, first, end - 1, limits)
  before.with_item_at(end - 1, fit_one(before, end - 1, limits))
}

// This is from the translator's side, and doesn't depend on the steps that a fit takes.
pub spec fn does_no_harm(before: [Cue], after: [Cue], limits: Limits) -> Bool {
  after.size == before.size and every i, cue in before {
    after[i] == Cue { ..cue, start: after[i].start, end: after[i].end }
      and (not cue.is_anchor or after[i].start == cue.start)
      and after[i].duration() >= min(cue.duration(), need(cue, limits))
      and (warning_at(before, i, limits).is_raised() or after[i] == cue)
      and has_nothing_new(warning_at(before, i, limits), warning_at(after, i, limits))
  }
}

spec fn has_nothing_new(before: Warning, after: Warning) -> Bool {
  (before.overlaps or not after.overlaps)
    and (before.is_too_fast or not after.is_too_fast)
    and (before.is_too_brief or not after.is_too_brief)
    and (before.is_too_close or not after.is_too_close)
}
