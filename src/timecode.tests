test "times are read as files and video players write them" {
  expect parse("01:02:03,450") == 3_723_450
  expect parse("1:02:03.45") == 3_723_450
  expect parse("2:03") == 123_000
  expect parse("90:00") == 90 * minute
  expect parse("123.5") == 123_500
  expect parse("0.0019") == 1
  expect parse("999999:59:59.999") == max_time
}

test "anything else is refused" {
  expect parse(each("", "-1", "+1", "1:60", "1:60:00", "1:2:3:4", "1.", ".5", "1.2.3", "1:", "1 2"))
    is none
  expect parse(each("1000000:00:00", "99999999999999999999999", "1.00x0", "1.000x")) is none
}

test "a time reads back as it was written" (time: Time) {
  expect parse(format(time, each(".", ","))) == time
  expect parse(format_briefly(time)) == time
}

test "an offset is a time, which a minus makes earlier" (time: Time) {
  expect parse_offset(each("", "+") + format_briefly(time)) == time
  expect parse_offset("-" + format_briefly(time)) == -time
}

test "an offset has at most one sign, right in front" {
  expect parse_offset(each("", "-", "+", "--1", "++1", "+-1", "-+1", "- 1", "1-", "1:-30")) is none
  expect parse_offset(each("", "-") + "1000000:00:00") is none
}

expect format(3_723_004, ",") == "01:02:03,004"
expect format_briefly(120_000) == "2:00" and format_briefly(3_723_400) == "1:02:03.4"
