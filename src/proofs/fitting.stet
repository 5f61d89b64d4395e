// Why one pass over the cues fits them as the rules say, does no harm and leaves nothing to repeat.
part of fitting

spec fn is_earliest_start(cues: [Cue], i: Int, time: Int, limits: Limits) -> Bool {
  0 <= i <= cues.size
    and may_start_at(cues, i, time, limits)
    and not may_start_at(cues, i, time - 1, limits)
}

// Only cues before `i` have changed. None of those was nested, and each now ends by the next start.
spec fn is_clear_before(opened: [Cue], cues: [Cue], i: Int) -> Bool {
  cues.size == opened.size and every j in 0..cues.size {
    cues[j] == opened[j]
      or (j < i
        and not is_nested(opened, j)
        and (j + 1 == cues.size or cues[j].end <= opened[j + 1].start))
  }
}

// What was found out before the pass is still true at a cue's turn.
proof fn turn_is_foreseen(opened: [Cue], cues: [Cue], i: Int, earliest: Int, limits: Limits) {
  require 0 <= i < cues.size, is_in_order(opened), is_in_order(cues)
  require is_clear_before(opened, cues, i), is_earliest_start(cues, i, earliest, limits)
  claim every j in i..cues.size { cues[j] == opened[j] }
  claim is_nested(cues, i) == is_nested(opened, i)
  claim warning_at(cues, i, limits).is_too_close == warning_at(opened, i, limits).is_too_close
  claim if cues[i].duration() > 0 {
    warning_at(cues, i, limits).overlaps
      == (cues[i].start + limits.gap.ms < earliest
        or any j in i + 1..cues.size { warnings.are_shown_together(opened[i], opened[j]) })
  }

  claim every time: Int { may_start_at(cues, i, time, limits) == (time >= earliest) }
}

proof fn one_is_harmless(cues: [Cue], i: Int, limits: Limits) {
  require 0 <= i < cues.size, is_in_order(cues)

  spec after = cues.with_item_at(i, fit_one(cues, i, limits))
  claim is_in_order(after) and does_no_harm(cues, after, limits)
}

proof fn all_are_harmless(cues: [Cue], first: Int, end: Int, limits: Limits) {
  require 0 <= first, end <= cues.size, is_in_order(cues)

  spec after = fit_in_turn(cues, first, end, limits)
  claim is_in_order(after) and does_no_harm(cues, after, limits)

  if first < end {
    all_are_harmless(cues, first, end - 1, limits)
    one_is_harmless(fit_in_turn(cues, first, end - 1, limits), end - 1, limits)
  }
}

// A later start only moves into room that the earlier cue had no use for.
proof fn stays_settled(cues: [Cue], earlier: Int, i: Int, limits: Limits) {
  require 0 <= earlier < i < cues.size, is_in_order(cues)
  require fit_one(cues, earlier, limits) == cues[earlier]

  spec after = cues.with_item_at(i, fit_one(cues, i, limits))
  claim fit_one(after, earlier, limits) == after[earlier]
}

proof fn all_are_settled(cues: [Cue], first: Int, end: Int, limits: Limits) {
  require 0 <= first, end <= cues.size, is_in_order(cues)

  spec after = fit_in_turn(cues, first, end, limits)
  claim every i in first..end { fit_one(after, i, limits) == after[i] }

  if first < end {
    spec before = fit_in_turn(cues, first, end - 1, limits)
    all_are_harmless(cues, first, end - 1, limits)
    all_are_settled(cues, first, end - 1, limits)
    prove every i in first..end - 1 { fit_one(after, i, limits) == after[i] } by {
      stays_settled(before, i, end - 1, limits)
    }
  }
}

proof fn settled_cues_stay(cues: [Cue], first: Int, end: Int, limits: Limits) {
  require 0 <= first, end <= cues.size
  require every i in first..end { fit_one(cues, i, limits) == cues[i] }
  claim fit_in_turn(cues, first, end, limits) == cues

  if first < end { settled_cues_stay(cues, first, end - 1, limits) }
}
