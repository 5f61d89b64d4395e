// The short lengths of time in a client's rules, which are written in seconds.
import ./timecode { second }

type Milliseconds = Int where 0 <= it <= 10 * second

pub data Seconds { ms: Milliseconds }

pub const zero = Seconds { ms: 0 }

pub Seconds is Shown {
  fn text(self) -> Text {
    "{@ms / second}.{(@ms % second).zero_pad(3)}".without_trailing_zeros()
  }
}

pub Seconds is FromText {
  misfit = "must be from 0 to 10, with up to three decimals, such as 0.833"

  fn read(text: Str) -> Seconds? { parse(text) }
}

pub fn parse(text: Str) -> Seconds? {
  (whole, fraction) = text.cut_in(ascii_set(".,"))
  decimals = fraction else "0"
  if text.is_empty() or decimals.size is not 1..=3 { return none }
  Seconds { ms: try Milliseconds.of(try "{whole}{decimals.pad_end(3, '0')}".parse_digits(10)) }
}
