test "seconds are from 0 to 10, with at most three decimals" {
  expect parse(each("0.5", "0,5", ".5", "0.500")) == Seconds { ms: 500 }
  expect parse("0.083") == Seconds { ms: 83 } and parse(each("0", "0.000")) == zero
  expect parse(each("10", "10.000")) == Seconds { ms: 10_000 }
  expect parse(each("10.001", "0.0835", "1.0000", "-1", "-0", "+1", "x", "0:01")) is none
  expect parse(each("", ".", "1.", "1.2.3", "1e1", "99999999999999999999")) is none
}

test "seconds are shown with no more digits than they need, and read back the same" {
  expect [0, 83, 100, 10_000].map(ms => "{Seconds { ms }}") == ["0", "0.083", "0.1", "10"]
  for ms in 0..=10_000 { expect parse("{Seconds { ms }}") == Seconds { ms } }
}
