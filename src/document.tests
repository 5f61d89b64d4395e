fn times_and_texts(file: Str) -> List<(Int, Int, Text)> {
  parse(file).cues.map(cue => (Int(cue.start), Int(cue.end), copy cue.caption.text))
}

test "a SubRip file is read" {
  file =
    "1\n00:00:01,000 --> 00:00:02,500\nOne\nline more\n\n2\n00:00:03,000 --> 00:00:04,000\n二\n"
  expect times_and_texts(file) == [(1000, 2500, "One\nline more"), (3000, 4000, "二")]
}

test "missing and extra blank lines lose no words" {
  file = "1\n0:0:1 --> 0:0:2\na\n2\n0:0:3 --> 0:0:4\n\nb\n\nc\n1984\n0:0:5 --> 0:0:6\n"
  expect times_and_texts(file)
    == [(1000, 2000, "a"), (3000, 4000, "b\n\nc\n1984"), (5000, 6000, "")]
}

test "a file that can't be read says why" {
  expect parse(each("", "just words")) fails :no_subtitles
  expect parse("1\n00:00:01,000 --> soon\nHello\n") fails :bad_timing(2)
  expect parse(concat(["0:0:1 --> 0:0:2\ncaf", [0xe9]])) fails :not_unicode
}

fn saved_again(file: [u8]) -> List<u8> {
  opened = parse(file)
  opened.layout.write(opened.cues)
}

const odd_file = """
  Translated by Ana

  501
  0:0:1,5 --> 00:00:02.0009  X1:10 X2:20
  <font color="red">مرحبا</font>\u{20}

  Cafe\u{301}

  503
  00:00:04,000 --> 00:00:03,000

  00:00:05,000 --> 00:00:06,000
  1984
  """

const web_file = """
  WEBVTT - Episode 1
  Language: ko

  STYLE
  ::cue(#intro) \{ color: lime }

  intro
  00:01.000 --> 00:02.000 align:start line:0
  <v Mina>안녕하세요

  NOTE check this
  with the director

  NOTE a pun

  01:00:03.000 --> 01:00:04.000
  \u{20}
  Q&amp;A

  NOTE the end
  """

test "WebVTT's comments and identifiers aren't taken for text" {
  expect times_and_texts(web_file)
    == [(1000, 2000, "<v Mina>안녕하세요"), (3_603_000, 3_604_000, " \nQ&amp;A")]
}

test "a changed time in WebVTT has a point, and keeps its settings" {
  var opened = parse(web_file)
  opened.cues[0].end = 2500
  expect opened.layout.write(opened.cues) == web_file.replace("00:02.000", "00:00:02.500").bytes
}

test "a file that isn't edited is saved byte for byte" {
  encoding = Encoding { charset: each(encoding.Charset.all), line_ending: each("\n", "\r\n") }
  file = encoding.encode(each(odd_file, web_file) + each("", "\n", "\n \n\n"))
  expect saved_again(file) == file
}

test "only the time that changed is written anew" {
  var opened = parse(odd_file)
  opened.cues[0].start = 1400
  expect opened.layout.write(opened.cues) == odd_file.replace("0:0:1,5", "00:00:01,400").bytes
}

test "cues are numbered from 1 when their count changes" {
  opened = parse(odd_file)
  expect parse(opened.layout.write(opened.cues[1..])).layout.numbers == ["1", "2"]
}

test "nothing is written that would be read as something else" {
  var opened = parse(web_file)
  (text, source) = each(
    ("One\n\nTwo", Source {}),
    ("One", Source { identifier: "two\nlines" }),
    ("One", Source { settings: "5" }),
    ("One", Source { notes: "NOTE\n" }),
    ("One\n00:01.000 --> 00:02.000", Source {}),
  )
  opened.cues[each(0, 1)] = Cue(0, 1000, text, source)
  expect opened.layout.write(opened.cues) fails Unreadable {}
}

table Line  | text: Str {
  blank     | ""
  space     | " "
  one       | "1"
  two       | "2"
  year      | "1984"
  times     | "00:00:01,000 --> 00:00:02,000"
  odd_times | "0:03.5-->0:0:1 align:left"
  arrow     | "here --> there"
  words     | "नमस्ते 你好"
}

fn words_in(file: [u8]) -> List<Text> {
  file.utf8_lossy().replace("-->", " --> ").words().map(word => copy word)
}

test "however a file's lines are jumbled, saving keeps every word and time" (lines: List<Line>) {
  file = each("", "WEBVTT\n") + lines.map(line => line.text).join("\n")
  if lines.has(:times) or lines.has(:odd_times) {
    expect words_in(saved_again(file)) == words_in(file)
  } else {
    expect parse(file) fails :no_subtitles
  }
}

test "a damaged file is refused, or else can be saved" (position: u16, new_byte: u8?) {
  var file = copy each(odd_file, web_file).bytes
  at = Int(position) % file.size
  if new_byte is some(byte) { file[at] = byte } else { file.truncate(at) }
  opened = parse(file) catch _ { return }
  expect parse(opened.layout.write(opened.cues)).cues == opened.cues
}
