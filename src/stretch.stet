// Where each moment of the film goes when one moment is moved.
import ./timecode { Time }

// `origin` moves to `target`. Nothing moves up to `low` or from `high` on, and the time between is
// stretched evenly. On a side that has no such bound, everything slides.
pub data Stretch { low: Time?, origin: Time, target: Time, high: Time? }
  where (if low is some(bound) { bound < origin and bound < target })
    and (if high is some(bound) { origin < bound and target < bound })

// Measured from `bound`, `after` is to `target` as `before` is to `origin`, to the nearest
// millisecond.
pub spec fn is_in_proportion(
  bound: Int,
  origin: Int,
  target: Int,
  before: Int,
  after: Int,
) -> Bool {
  2 * ((after - bound) * (origin - bound) - (before - bound) * (target - bound)).abs()
    <= (origin - bound).abs()
}

// A time that slides may end up outside the film.
pub fn Stretch.apply(self, time: Time) -> Int {
  claim if time == @origin { result == @target }
  claim if @low is some(low) and time <= low { result == time }
  claim if @high is some(high) and time >= high { result == time }
  claim if @low is some(low) and low <= time <= @origin {
    is_in_proportion(low, @origin, @target, time, result)
  }

  claim if @high is some(high) and @origin <= time <= high {
    is_in_proportion(high, @origin, @target, time, result)
  }

  claim result <= time + @target
  claim result >= 0 or (@low is none and result == time + @target - @origin)

  if time < @origin {
    low = @low else return time + @target - @origin
    if time <= low { time } else { low + scaled(time - low, @origin - low, @target - low) }
  } else {
    high = @high else return time + @target - @origin
    if time >= high {
      time
    } else {
      @target + scaled(time - @origin, high - @origin, high - @target)
    }
  }
}

// Returns the place in `new_span` that `offset` has in `old_span`.
pub fn scaled(offset: Time, old_span: Time, new_span: Time) -> Time {
  require offset < old_span
  claim result <= new_span

  // It's right to the nearest millisecond.
  claim 2 * (result * old_span - offset * new_span).abs() <= old_span

  Time((i128(offset) * new_span + old_span / 2) / old_span)
}

// No moment passes another.
pub proof fn keeps_order(stretch: Stretch, earlier: Time, later: Time) {
  require earlier <= later
  claim stretch.apply(earlier) <= stretch.apply(later)
}

test "time stretches between bounds, and slides where there's none" {
  stretch = Stretch { low: 1000, origin: 2000, target: 4000, high: none }
  times: List<Time> = [0, 1000, 1500, 2000, 9000]
  expect times.map(time => stretch.apply(time)) == [0, 1000, 2500, 4000, 11_000]

  squeeze = Stretch { low: none, origin: 1000, target: 2000, high: 4000 }
  expect times.map(time => squeeze.apply(time)) == [1000, 2000, 2333, 2667, 9000]
}
