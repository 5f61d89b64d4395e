test "a speed is over the limit just when it's shown as over it" {
  text = "<i>Dix-sept le\u{301}ttres!</i>"
  expect describe(Cue(0, 1000, text)) == "17.0"
    and not is_too_fast(Cue(0, 1000, text), default_limit)
  expect describe(Cue(0, 999, text)) == "17.1" and is_too_fast(Cue(0, 999, text), default_limit)
}

test "a cue with no time is too fast, unless it's empty" {
  expect is_too_fast(Cue(5, each(4, 5), "a"), default_limit)
  expect not is_too_fast(Cue(5, each(4, 5), "<i></i>"), default_limit)
}

test "a limit has at most one decimal" {
  expect parse_limit(each("12.5", "12,5")) == Limit { tenths: 125 }
  expect parse_limit("20") == Limit { tenths: 200 } and "{default_limit}" == "17"
  expect parse_limit(each("", "0", "-3", "1000", "1.25", "1.", "fast")) is none
}
