fn times_and_texts(file: Str) -> List<(Int, Int, Text)> {
  parse(file).cues.map(cue => (Int(cue.start), Int(cue.end), copy cue.text.value))
}

test "a SubRip file is read" {
  file =
    "1\n00:00:01,000 --> 00:00:02,500\nOne\nline more\n\n2\n00:00:03,000 --> 00:00:04,000\n二\n"
  expect times_and_texts(file) == [(1000, 2500, "One\nline more"), (3000, 4000, "二")]
}

test "missing and extra blank lines lose no words" {
  file = "1\n0:0:1 --> 0:0:2\na\n2\n0:0:3 --> 0:0:4\n\nb\n\nc\n1984\n0:0:5 --> 0:0:6\n"
  expect times_and_texts(file)
    == [(1000, 2000, "a"), (3000, 4000, "b\n\nc\n1984"), (5000, 6000, "")]
}

test "a file that can't be read says why" {
  expect parse(each("", "just words")) fails :no_subtitles
  expect parse("1\n00:00:01,000 --> soon\nHello\n") fails :bad_timing(2)
  expect parse(concat(["0:0:1 --> 0:0:2\ncaf", [0xe9]])) fails :not_unicode
}
