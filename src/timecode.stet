// Times in a film, and how they're written.

pub const second = 1000
pub const minute = 60 * second
pub const hour = 60 * minute

// Hours have up to six digits, which is enough for a live stream that counts from 1970.
pub const max_time = 1_000_000 * hour - 1

// Milliseconds from the start of the film.
pub type Time = Int where 0 <= it <= max_time

// Milliseconds to move a time by. It's negative for earlier.
pub type Offset = Int where -max_time <= it <= max_time

// Reads 1:02:03.450, 2:03,45 or 123. The first field may pass 59, and digits after the thousandths
// are ignored.
pub fn parse(text: Str) -> Time? {
  (whole, fraction) = text.cut_in(ascii_set(".,"))
  fields = whole.split(':').list()
  if fields.size > 3 { return none }

  var seconds: Time = 0
  for position, field in fields {
    number = try Time.of(try field.parse_digits(10))
    if position > 0 and number >= 60 { return none }
    seconds = try Time.of(seconds * 60 + number)
  }

  Time.of(seconds * second + try parse_fraction(fraction else "0"))
}

// Reads a time that may have a sign in front, such as -2.5 or +1:30.
pub fn parse_offset(text: Str) -> Offset? {
  if text.strip_prefix("-") is some(time) { return -(try parse(time)) }
  try parse(text.trim_prefix("+"))
}

fn parse_fraction(digits: Str) -> Time? {
  if digits.is_empty() or not digits.bytes.all(byte => byte.is_digit()) { return none }
  Time.of(try digits.first_bytes(3).pad_end(3, '0').parse_digits(10))
}

// Writes a time in full, as in 01:02:03.450.
pub fn format(time: Time, decimal_mark: Str = ".") -> Text {
  hours = (time / hour).zero_pad(2)
  minutes = (time / minute % 60).zero_pad(2)
  seconds = (time / second % 60).zero_pad(2)
  "{hours}:{minutes}:{seconds}{decimal_mark}{(time % second).zero_pad(3)}"
}

// Writes a time with no more digits than it needs, as in 2:03 or 1:02:03.4.
pub fn format_briefly(time: Time) -> Text {
  minutes = time / minute % 60
  start = if time < hour { "{minutes}" } else { "{time / hour}:{minutes.zero_pad(2)}" }
  fraction = ".{(time % second).zero_pad(3)}".trim_end_chars("0").trim_suffix(".")
  "{start}:{(time / second % 60).zero_pad(2)}{fraction}"
}
