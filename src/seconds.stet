// The short lengths of time in a client's rules, which are written in seconds.
import ./decimals
import ./timecode { second }

type Milliseconds = Int where 0 <= it <= 10 * second

pub data Seconds { ms: Milliseconds }

pub const zero = Seconds { ms: 0 }

pub Seconds is Shown {
  fn text(self) -> Text {
    "{@ms / second}.{(@ms % second).zero_pad(3)}".without_trailing_zeros()
  }
}

pub Seconds is FromText {
  misfit = "must be from 0 to 10, with up to three decimals, such as 0.833"

  fn read(text: Str) -> Seconds? { parse(text) }
}

pub fn parse(text: Str) -> Seconds? {
  Seconds { ms: try Milliseconds.of(try decimals.parse(text, 3)) }
}
