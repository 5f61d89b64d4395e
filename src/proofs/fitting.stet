// Why one pass over the cues fits them as the rules say.
part of fitting

spec fn is_earliest_start(cues: [Cue], i: Int, time: Int, limits: Limits) -> Bool {
  0 <= i <= cues.size
    and may_start_at(cues, i, time, limits)
    and not may_start_at(cues, i, time - 1, limits)
}

// Only cues before `i` have changed. None of those was nested, and each now ends by the next start.
spec fn is_clear_before(opened: [Cue], cues: [Cue], i: Int) -> Bool {
  cues.size == opened.size and every j in 0..cues.size {
    cues[j] == opened[j]
      or (j < i
        and not is_nested(opened, j)
        and (j + 1 == cues.size or cues[j].end <= opened[j + 1].start))
  }
}

// What was found out before the pass is still true at a cue's turn.
proof fn turn_is_foreseen(opened: [Cue], cues: [Cue], i: Int, earliest: Int, limits: Limits) {
  require 0 <= i < cues.size, is_in_order(opened), is_in_order(cues)
  require is_clear_before(opened, cues, i), is_earliest_start(cues, i, earliest, limits)
  claim every j in i..cues.size { cues[j] == opened[j] }
  claim is_nested(cues, i) == is_nested(opened, i)
  claim warning_at(cues, i, limits).is_too_close == warning_at(opened, i, limits).is_too_close
  claim if cues[i].duration() > 0 {
    warning_at(cues, i, limits).overlaps
      == (cues[i].start + limits.gap.ms < earliest
        or any j in i + 1..cues.size { warnings.are_shown_together(opened[i], opened[j]) })
  }

  claim every time: Int { may_start_at(cues, i, time, limits) == (time >= earliest) }
}

proof fn turn_clears_the_way(opened: [Cue], cues: [Cue], i: Int, limits: Limits) {
  require 0 <= i < cues.size, is_in_order(cues), is_clear_before(opened, cues, i)
  require is_nested(cues, i) == is_nested(opened, i)
  claim is_in_order(cues.with_item_at(i, fit_one(cues, i, limits)))
  claim is_clear_before(opened, cues.with_item_at(i, fit_one(cues, i, limits)), i + 1)
}
