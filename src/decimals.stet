// Numbers with a few decimals, as the translator types a limit.

// Reads a number with up to `places` decimals after a point or a comma, in units of the last place.
// So with three places, 1.5 is 1500.
pub fn parse(text: Str, places: Size) -> Int? {
  (whole, fraction) = text.cut_in(ascii_set(".,"))
  digits = fraction else "0"
  if text.is_empty() or digits.is_empty() or digits.size > places { return none }
  "{whole}{digits.pad_end(places, '0')}".parse_digits(10)
}
