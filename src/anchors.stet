// Pinning a cue, and stretching the others to fit.
part of track

// Makes a cue an anchor that starts at `target`, and stretches the cues between it and the nearest
// anchor on each side.
pub fn Track.pin(edit self, index: Size, target: Time) {
  require index < @cues.size
  claim if fails { @cues == old @cues }
  claim @cues.size == (old @cues).size
  claim if succeeds {
    @cues[index].is_anchor
      and @cues[index].start == target
      and @cues[index].duration() == (old @cues)[index].duration()
  }

  // The other anchors don't move at all.
  claim every i, cue in old @cues {
    if cue.is_anchor and i != index { @cues[i] == cue }
  }

  // Each cue keeps its place and its words, and some time on the screen.
  claim every i, cue in old @cues {
    keeps_text(cue, @cues[i])
      and @cues[i].source == cue.source
      and (i == index or @cues[i].is_anchor == cue.is_anchor)
      and (cue.duration() <= 0 or @cues[i].duration() > 0)
  }

  // Nothing moves that's wholly on the far side of another anchor.
  claim every a, anchor in old @cues {
    every i, cue in old @cues {
      if anchor.is_anchor and is_beyond(cue, i, anchor, a, index) { @cues[i] == cue }
    }
  }

  // Between this anchor and the nearest on either side, each cue keeps its share of the way.
  claim every a, anchor in old @cues {
    every i, cue in old @cues {
      if succeeds and is_nearest_anchor(old @cues, a, index) and (a < i < index or index < i < a) {
        stretch.is_in_proportion(
          anchor.start,
          (old @cues)[index].start,
          target,
          cue.start,
          @cues[i].start,
        )
      }
    }
  }

  // Every edge goes where its moment of the film goes, outside the anchors too. Only an anchor's
  // end doesn't.
  claim every i, cue in old @cues {
    if succeeds {
      moves_to(old @cues, index, target, cue.start, @cues[i].start)
    }
  }

  claim every i, cue in old @cues {
    if succeeds and not @cues[i].is_anchor { end_follows(old @cues, index, target, cue, @cues[i]) }
  }

  // A pin that has room is never refused, and one that would reach another anchor always is.
  claim if has_room(old @cues, index, target) { succeeds }
  claim if target != (old @cues)[index].start and not is_clear(old @cues, index, target) { fails }

  // Only an anchor, or a cue that's down to its last millisecond, can come to overlap a later one.
  claim every i, cue in old @cues {
    every j in i + 1..@cues.size {
      if cue.end <= (old @cues)[j].start and not @cues[i].is_anchor and @cues[i].duration() != 1 {
        @cues[i].end <= @cues[j].start
      }
    }
  }

  if target == @cues[index].start {
    prove every cue in @cues { moves_to(@cues, index, target, cue.end, cue.end) }
    @cues[index].is_anchor = true
    return
  }

  plan = plan_stretch(@cues, index, target)
  var cues = copy @cues
  cues[index].is_anchor = true
  spec pinned = cues
  for i in 0..cues.size {
    invariant every j in 0..i { is_stretched(pinned[j], cues[j], plan) }

    cues[i] = stretched(cues[i], plan)
  }

  proof keeps_all_in_order(plan)

  @cues = cues
}

spec fn is_beyond(cue: Cue, i: Int, anchor: Cue, a: Int, pinned: Int) -> Bool {
  (i < a < pinned and cue.end <= anchor.start) or (pinned < a < i and cue.end >= anchor.start)
}

spec fn is_nearest_anchor(cues: [Cue], a: Int, pinned: Int) -> Bool {
  every i, cue in cues {
    if a <= i < pinned or pinned < i <= a { cue.is_anchor == (i == a) }
  }
}

// Pinning a cue at `target` takes the moment `before` to `after`.
spec fn moves_to(cues: [Cue], pinned: Size, target: Time, before: Int, after: Int) -> Bool {
  if pinned >= cues.size { return false }
  origin = cues[pinned].start
  slides = after == before + target - origin
  if before >= origin {
    anchor = cues[pinned + 1..].first_where(cue => cue.is_anchor) else return slides
    if before >= anchor.start { return after == before }
    stretch.is_in_proportion(anchor.start, origin, target, before, after)
  } else if cues[..pinned].last_where(cue => cue.is_anchor) is some(anchor) {
    if before <= anchor.start { return after == before }
    stretch.is_in_proportion(anchor.start, origin, target, before, after)
  } else if cues[0].start + target - origin < 0 {
    // The first cue has no room to slide.
    stretch.is_in_proportion(0, origin, target, before, after)
  } else {
    slides
  }
}

// An end is held back only to leave its cue a millisecond, or to stay inside the film.
spec fn end_follows(cues: [Cue], pinned: Size, target: Time, before: Cue, after: Cue) -> Bool {
  earliest = if before.duration() > 0 { after.start + 1 } else { 0 }
  any moment: Int {
    moves_to(cues, pinned, target, before.end, moment) and after.end == max(moment, earliest)
  }
}

// No other anchor starts at the cue's start, at `target`, or between the two.
spec fn is_clear(cues: [Cue], pinned: Size, target: Time) -> Bool {
  pinned < cues.size and every i, cue in cues {
    (if cue.is_anchor and i < pinned { cue.start < min(cues[pinned].start, target) })
      and (if cue.is_anchor and i > pinned { cue.start > max(cues[pinned].start, target) })
  }
}

spec fn has_room(cues: [Cue], pinned: Size, target: Time) -> Bool {
  is_clear(cues, pinned, target)
    and (target > 0 or cues[pinned].start == cues[0].start)
    and cues[pinned].duration() >= 0
    and every cue in cues { max(cue.start, cue.end) + target < timecode.max_time }
}

proof fn keeps_all_in_order(plan: Stretch) {
  claim every a: Time {
    every b: Time {
      if a <= b { plan.apply(a) <= plan.apply(b) }
    }
  } by {
    // This is that lemma, for every pair of times at once.
    if a <= b { stretch.keeps_order(plan, a, b) }
  }
}

fn plan_stretch(cues: [Cue], index: Size, target: Time) -> Stretch {
  require index < cues.size
  proved require is_in_order(cues)
  claim if succeeds {
    result.origin == cues[index].start and result.target == target
  }

  claim if succeeds {
    every i, cue in cues {
      if cue.is_anchor and i < index { result.low is some(low) and cue.start <= low }
    }
  }

  claim if succeeds {
    every i, cue in cues {
      if cue.is_anchor and i > index { result.high is some(high) and high <= cue.start }
    }
  }

  claim if succeeds {
    every i, cue in cues {
      if i != index and is_nearest_anchor(cues, i, index) {
        (if i < index { result.low } else { result.high }) == cue.start
      }
    }
  }

  claim if succeeds { is_clear(cues, index, target) }
  claim if succeeds {
    every time: Time { moves_to(cues, index, target, time, result.apply(time)) }
  }

  claim if has_room(cues, index, target) {
    succeeds and (result.low is not none or cues[0].start + target >= result.origin)
  }

  origin = cues[index].start
  var low = cues[..index].last_where(cue => cue.is_anchor)?.start
  high = cues[index + 1..].first_where(cue => cue.is_anchor)?.start
  if low == origin or high == origin { fail Refusal.starts_with_anchor }
  if low is some(bound) and target <= bound { fail Refusal.past_anchor }
  if high is some(bound) and target >= bound { fail Refusal.past_anchor }

  // Cues that would slide off the start of the film are squeezed up against it instead.
  if low is none and cues[0].start + target < origin {
    if target == 0 { fail Refusal.no_time_left }
    low = 0
  }

  Stretch { low, origin, target, high }
}

spec fn is_stretched(before: Cue, after: Cue, plan: Stretch) -> Bool {
  after == Cue { ..before, start: after.start, end: after.end, caption: after.caption }
    and keeps_text(before, after)
    and after.start == plan.apply(before.start)
    and after.end
      == if before.is_anchor {
        after.start + before.duration()
      } else if before.duration() > 0 {
        max(plan.apply(before.end), after.start + 1)
      } else {
        max(plan.apply(before.end), 0)
      }
}

fn stretched(cue: Cue, plan: Stretch) -> Cue {
  claim if succeeds { is_stretched(cue, result, plan) }

  start = plan.apply(cue.start)
  end = if cue.is_anchor {
    start + cue.duration()
  } else if cue.duration() > 0 {
    max(plan.apply(cue.end), start + 1)  // Rounding mustn't erase a very short cue.
  } else {
    max(plan.apply(cue.end), 0)  // A stray end at 0:00 mustn't stop the film from sliding earlier.
  }

  moved_to(cue, start, end)
}

// The cue stays where it is, but may be stretched from now on.
pub fn Track.unpin(edit self, index: Size) {
  require index < @cues.size
  claim @cues == (old @cues).with_item_at(index, Cue { ..(old @cues)[index], is_anchor: false })

  @cues[index].is_anchor = false
}
