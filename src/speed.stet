// Reading speeds, in characters a second.
import ./cue { Cue }
import ./decimals
import ./timecode

type Tenths = Int where 1 <= it <= 9999

// The fastest that a viewer should have to read.
pub data Limit { tenths: Tenths }

pub const default_limit = Limit { tenths: 170 }

pub Limit is Shown {
  fn text(self) -> Text { format(@tenths).without_trailing_zeros() }
}

pub Limit is FromText {
  misfit = "must be from 0.1 to 999.9, such as 17 or 12.5"

  fn read(text: Str) -> Limit? { parse_limit(text) }
}

pub fn parse_limit(text: Str) -> Limit? {
  Limit { tenths: try Tenths.of(try decimals.parse(text, 1)) }
}

pub fn is_too_fast(cue: Cue, limit: Limit) -> Bool {
  // A subtitle that's exactly at the limit passes, and so does one with nothing to read.
  claim result
    == (cue.caption.length > 0
      and cue.caption.length * 10 * 1000 > limit.tenths * (cue.end - cue.start))

  cue.caption.length > 0 and (tenths_of(cue) else return true) > limit.tenths
}

// The fewest milliseconds in which the cue wouldn't be too fast.
pub fn time_to_read(cue: Cue, limit: Limit) -> Int {
  (cue.caption.length * 10 * timecode.second).ceil_div(limit.tenths)
}

// Returns none if the cue is never on the screen. It rounds up, so that a speed which is shown as
// the limit is never over it.
fn tenths_of(cue: Cue) -> Int? {
  if cue.duration() <= 0 { return none }
  (cue.caption.length * 10 * timecode.second).ceil_div(cue.duration())
}

pub fn describe(cue: Cue) -> Text {
  if tenths_of(cue) is some(tenths) { format(tenths) } else { "∞" }
}

fn format(tenths: Int) -> Text { "{tenths / 10}.{tenths % 10}" }
