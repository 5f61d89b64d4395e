import ./dividing
import ./track { Track }
import ./word_breaks

fn times_and_texts(file: Str) -> List<(Int, Int, Text)> {
  parse(file).cues.map(cue => (Int(cue.start), Int(cue.end), copy cue.caption.text))
}

test "a SubRip file is read" {
  file =
    "1\n00:00:01,000 --> 00:00:02,500\nOne\nline more\n\n2\n00:00:03,000 --> 00:00:04,000\n二\n"
  expect times_and_texts(file) == [(1000, 2500, "One\nline more"), (3000, 4000, "二")]
}

test "missing and extra blank lines lose no words" {
  file = "1\n0:0:1 --> 0:0:2\na\n2\n0:0:3 --> 0:0:4\n\nb\n\nc\n1984\n0:0:5 --> 0:0:6\n"
  expect times_and_texts(file)
    == [(1000, 2000, "a"), (3000, 4000, "b\n\nc\n1984"), (5000, 6000, "")]
}

test "a subtitle's number isn't taken for dialogue" {
  file = each(
    "1\n0:0:1 --> 0:0:2\na\n\n2\n\n0:0:3 --> 0:0:4\nb\n\n3\n0:0:5 --> 0:0:6\nc",  // a stray blank
    "1\n0:0:1 --> 0:0:2\na\n8\n0:0:3 --> 0:0:4\nb\n\n9\n0:0:5 --> 0:0:6\nc",      // 2 to 7 deleted
  )
  expect parse(file).cues.map(cue => copy cue.caption.text) == ["a", "b", "c"]
}

test "a file that can't be read says why" {
  expect parse(each("", "just words")) fails :no_subtitles
  expect parse("1\n00:00:01,000 --> soon\nHello\n") fails :bad_timing(2)
  expect parse(concat(["0:0:1 --> 0:0:2\ncaf", [0xe9]])) fails :not_unicode
}

test "dialogue that has run onto a line of times is reported" {
  file = "1\n0:0:1 --> 0:0:2\nOne\n\n2\n0:0:3 --> 0:0:4 Where were you?\nTwo\n"
  expect parse(file) fails :bad_timing(6)
}

test "times that a translation service has damaged are reported" {
  file = "1\n00:00:01,000 --> 00:00:03,000\nOne\n\n2\n00: 00: 04,000 -> 00: 00: 06,000\nTwo\n"
  expect parse(file) fails :bad_timing(6)
}

test "a stray time right above a line of times is reported" {
  stray = each("00:00:03,000", "00:00:03,000 00:00:04,000")
  (hi, bye) = ("00:00:01,000 --> 00:00:02,000\nHi\n", "00:00:03,000 --> 00:00:04,000\nBye\n")
  expect parse("1\n{hi}\n2\n{stray}\n{bye}") fails :bad_timing(6)
  expect parse("{hi}\n{stray}\n{bye}") fails :bad_timing(4)
  expect parse("1\n00:00:01,000\n00:00:01,000 --> 00:00:02,000\nHi\n") fails :bad_timing(2)
}

test "in WebVTT, a stray time that can't be an identifier is reported" {
  above = each("\n\n\nWEBVTT\n", "WEBVTT\n\n\nintro\n", "WEBVTT\n\n \n \n", "\n\n \nWEBVTT\n")
  expect parse("{above}00:00:03.000\n{each("", "\n")}0:0:3 --> 0:0:4\nBye\n") fails :bad_timing(5)
}

fn saved_again(file: [u8]) -> List<u8> {
  opened = parse(file)
  opened.layout.write(opened.cues)
}

const odd_file = """
  Translated by Ana

  501
  0:0:1,5 --> 00:00:02.0009  X1:10 X2:20
  <font color="red">مرحبا</font>\u{20}

  Cafe\u{301}

  503
  00:00:04,000 --> 00:00:03,000

  00:00:05,000 --> 00:00:06,000
  1984
  """

const web_file = """
  WEBVTT - Episode 1
  Language: ko

  STYLE
  ::cue(#intro) \{ color: lime }

  intro
  00:01.000 --> 00:02.000 align:start line:0
  <v Mina>안녕하세요

  NOTE check this
  with the director

  NOTE a pun

  01:00:03.000 --> 01:00:04.000
  \u{20}
  Q&amp;A

  NOTE the end
  """

test "WebVTT's comments and identifiers aren't taken for text" {
  expect times_and_texts(web_file)
    == [(1000, 2000, "<v Mina>안녕하세요"), (3_603_000, 3_604_000, " \nQ&amp;A")]
}

test "a changed time in WebVTT has a point, and keeps its settings" {
  var opened = parse(web_file)
  opened.cues[0].end = 2500
  expect opened.layout.write(opened.cues) == web_file.replace("00:02.000", "00:00:02.500").bytes
}

test "a file that isn't edited is saved byte for byte" {
  encoding = Encoding { charset: each(encoding.Charset.all), line_ending: each("\n", "\r\n") }
  file = encoding.encode(each(odd_file, web_file) + each("", "\n", "\n \n\n"))
  expect saved_again(file) == file
}

test "only the time that changed is written anew" {
  var opened = parse(odd_file)
  opened.cues[0].start = 1400
  expect opened.layout.write(opened.cues) == odd_file.replace("0:0:1,5", "00:00:01,400").bytes
}

test "cues are numbered from 1 when their count changes" {
  opened = parse(odd_file)
  expect parse(opened.layout.write(opened.cues[1..])).layout.numbers == ["1", "2"]
}

test "a blank line at the top doesn't change how a file is read" {
  expect saved_again("\nWEBVTT\n0:0:1 --> 0:0:2\na") == "WEBVTT\n\n0:0:1 --> 0:0:2\na".bytes
  expect parse("\nWEBVTT\n0:0:1 --> 0:0:2\na").cues[0].source.identifier == ""
  expect parse("\u{200b}\nWEBVTT\n\n0:0:1 --> 0:0:2").layout.format is :webvtt
  file = "\n\u{feff}WEBVTT\n\n0:0:1 --> 0:0:2\na"
  expect saved_again(file) == file.bytes
}

test "a merge of two cues with very short times can be saved" {
  opened = parse("1 --> 0:0:2\na\n\n0:0:3 --> 4\nb")
  var track = Track(opened.cues)
  track.merge(0)
  expect opened.layout.write(track.cues) == "1\n00:00:01,000 --> 4\na\nb".bytes
}

test "a subtitle gets a number if the dialogue above it would pass for one" {
  opened = parse("1\n0:0:1 --> 0:0:2\na\n\n0:0:5 --> 0:0:6\nb\n\n0:0:0 --> 0:0:1\nGo in\n\n3")
  expect opened.layout.write(Track(opened.cues).cues)
    == "1\n0:0:0 --> 0:0:1\nGo in\n\n3\n\n2\n0:0:1 --> 0:0:2\na\n\n0:0:5 --> 0:0:6\nb".bytes
}

test "nothing is written that would be read as something else" {
  var opened = parse(web_file)
  (text, source) = each(
    ("One\n\nTwo", Source {}),
    ("One", Source { identifier: "two\nlines" }),
    ("One", Source { settings: "5" }),
    ("One", Source { notes: "NOTE\n" }),
    ("One\n00:01.000 --> 00:02.000", Source {}),
  )
  opened.cues[each(0, 1)] = Cue(0, 1000, text, source, :webvtt)
  expect opened.layout.write(opened.cues) fails Unreadable {}
}

table Line      | text: Str {
  blank         | ""
  space         | " "
  one           | "1"
  two           | "2"
  year          | "1984"
  times         | "00:00:01,000 --> 00:00:02,000"
  odd_times     | "0:03.5-->0:0:1 align:left"
  arrow         | "here --> there"
  words         | "नमस्ते 你好"
  header        | "WEBVTT"
  comment       | "NOTE pun"
  marked        | "\u{feff}1"
  marked_header | "\u{feff}WEBVTT"
  invisible     | "\u{200b}"
  padded        | "\u{2060} here \u{200b}there \u{2060}"
  bare_start    | "1 --> 0:0:2"
  bare_end      | "0:0:3 --> 4"
}

fn Line.is_times(self) -> Bool { self is :times | :odd_times | :bare_start | :bare_end }

fn words_in(file: [u8]) -> List<Text> {
  words = file.utf8_lossy().replace("-->", " --> ").words().map(word => copy word)
  words.filter(word => word != "\u{200b}")  // A line that has only this is a blank one.
}

test "however a file's lines are jumbled, saving keeps every word and time" (lines: List<Line>) {
  file = each("", "WEBVTT\n") + lines.map(line => line.text).join("\n")
  if lines.any(line => line.is_times()) {
    expect words_in(saved_again(file)) == words_in(file)
  } else {
    expect parse(file) fails :no_subtitles
  }
}

type Edit = split(cue: u8, word: u8) | merge(cue: u8)

// Leaves out times and numbers, which edits change, and counts Chinese by the letter.
fn dialogue_in(file: [u8]) -> List<Text> {
  words = words_in(file.replace("你", " 你 ").replace("\u{200b}", ""))
  words.filter(word => word is "here" | "there" | "नमस्ते" | "你" | "好").sorted()
}

test "a jumbled file can be saved after any splits and merges" (
  lines: List<Line>,
  edits: List<Edit>,
) {
  file = each("", "WEBVTT\n") + (lines + [Line.bare_end]).map(line => line.text).join("\n")
  opened = parse(file)
  var track = Track(opened.cues), dropped = ""
  for change in edits {
    match change {
      :merge(cue) => {
        index = cue % track.cues.size
        names = track.cues[index..].first_items(2).map(merged => copy merged.source.identifier)
        track.merge(index) catch _ { continue }

        // A cue has only one identifier.
        if not names[0].is_empty() { dropped.add("\n{names[1]}") }
      }
      :split(cue, word) => {
        index = cue % track.cues.size
        text = copy track.cues[index].caption.text
        starts = word_breaks.word_starts(text, opened.layout.format)
        if starts.is_empty() { continue }
        _ = track.split(
          index,
          dividing.divide(text, starts[word % starts.size], opened.layout.format),
        ) catch _ {
          0
        }
      }
    }
  }

  saved = opened.layout.write(track.cues)
  expect dialogue_in(concat([saved, dropped])) == dialogue_in(file)
}

test "a damaged file is refused, or else can be saved" (position: u16, new_byte: u8?) {
  var file = copy each(odd_file, web_file).bytes
  at = Int(position) % file.size
  if new_byte is some(byte) { file[at] = byte } else { file.truncate(at) }
  opened = parse(file) catch _ { return }
  expect parse(opened.layout.write(opened.cues)).cues == opened.cues
}

// What each of these is taken for depends on the lines around it, which a save may tidy.
table Neighbor | text: Str {
  empty        | ""
  space        | " "
  number       | "2"
  comment      | "NOTE pun"
  lone_time    | "00:00:03,000"
}

// Returns every run of up to `count` of those lines.
fn runs_of_lines(count: Size) -> List<Text> {
  if count == 0 { return [""] }
  var runs: List<Text> = [""]
  for rest in runs_of_lines(count - 1) {
    for line in Neighbor.all { runs.push("{line.text}\n{rest}") }
  }

  runs
}

test "wherever a lone time stands, the file is refused at that line, or an edit can be saved" {
  (early, late) = ("0:0:1 --> 0:0:2\n", "0:0:3 --> 0:0:4\n")
  parts = [each("", "WEBVTT\n"), each(early, late), early]
  at = each(0..=parts.size)
  above = each("", " \n") + parts[..at].join("")
  for lines in runs_of_lines(4) {
    file = above + lines + parts[at..].join("")
    opened = parse(file) catch e {
      expect e is :bad_timing(number) and file.lines()[number - 1] == Neighbor.lone_time.text
      continue
    }

    var track = Track(opened.cues)
    track.nudge(0, :end, 100)
    _ = opened.layout.write(track.cues) catch _ { panic("this can't be saved: {file}") }
  }
}

const spoken_words = ["Where", "were", "you?", "JOHN:", "Out.", "你好", "时间:现在", "10:30"]

// Each text is one of the words, or two of them.
test "whichever line breaks are lost, a file is refused or a merge keeps its words" (
  texts: [(u8, u8?); 3],
  lost_break: u8,
) {
  var file = each("", "WEBVTT\n\n"), words = List<Text>()
  for i, (first, second) in texts {
    picks: List<u8?> = [first, second]
    line = picks.filter_map(pick => pick.map(n => copy spoken_words[n % spoken_words.size]))
    file.add("0:0:{i} --> 0:0:9{each("", " line:0")}\n{line.join(" ")}\n\n")
    words.extend(line)
  }

  lines = file.lines()
  at = 1 + lost_break % (lines.size - 1)
  opened = parse("{lines[..at].join("\n")} {lines[at..].join("\n")}") catch _ { return }
  var track = Track(opened.cues)
  while track.cues.size > 1 { track.merge(0) }
  saved = words_in(opened.layout.write(track.cues))
  expect saved.filter(word => spoken_words.has(word)) == words
}

// What word processors, web pages and translation services do to a line of times.
table Damage     | from: Str | to: Str {
  spaced_colons  | ":"       | ": "
  french_colons  | ":"       | "\u{a0}:"
  wide_colons    | ":"       | "："
  spaced_commas  | ","       | ", "
  arabic_commas  | ","       | "،"
  arabic_digits  | "0"       | "٠"
  short_arrow    | "-->"     | "->"
  dashed_arrow   | "-->"     | "–>"
  drawn_arrow    | "-->"     | "→"
  wingding_arrow | "-->"     | "à"
  escaped_arrow  | ">"       | "&gt;"
  broken_arrow   | "->"      | "- >"
  no_arrow       | " -->"    | ""
  right_to_left  | " "       | "\u{200f} "
}

test "a subtitle with damaged times is never passed over" (damage: List<Damage>) {
  (head, label, times, gap) = each(
    ("", "7\n", "00:00:01,000 --> 00:00:02,500", "\n"),
    ("", "7\n", "00:00:01,000 --> 00:00:02,500", ""),
    ("", "", "0:00:01,000 --> 0:00:02,500", "\n"),
    ("WEBVTT\n\n", "", "00:01.000 --> 00:02.500", "\n"),
    ("WEBVTT\n\n", "intro\n", "00:00:01.000 --> 00:00:02.500 line:0", "\n"),
  )
  var lines = List.filled(3, copy times)
  at = each(0..3)
  for kind in damage.first_items(3) { lines[at] = lines[at].replace(kind.from, kind.to) }

  file = head + lines.map(line => "{label}{line}\nWords\n{gap}").join("")
  opened = parse(file) catch e {
    expect e is :bad_timing(line_number) and file.lines()[line_number - 1] == lines[at]
    return
  }

  expect opened.cues.map(cue => (cue.start, cue.end)) == List.filled(3, (1000, 2500))
}

test "dialogue, comments and identifiers may look like times" {
  laps = "1:23.456 - 1:24.001"
  srt = "1\n0:0:1 --> 0:0:2\n" + each(laps, "Laps:\n{laps}", "12\n{laps}", "a\n\n1, 2, 3, 4, 5, 6")
  vtt = "WEBVTT\n\nNOTE\n{laps}\n\n1a23b456c7d89\n0:0:1 --> 0:0:2\n \n{laps}\n\nNOTE {laps}"
  expect saved_again(srt) == srt.bytes and saved_again(vtt) == vtt.bytes
}

table Spacing | above_number: Str | below_number: Str | below_times: Str {
  tidy        | "\n"              | ""                | ""
  crowded     | ""                | ""                | ""
  stray_blank | " \n"             | "\n"              | ""
  doubled     | "\n\n\n"          | "\n"              | "\n"
}

table Dialogue | text: Str {
  word         | "Yes"
  year         | "1984"
  count        | "2"
  ends_in_year | "It was\n1984"
  paragraphs   | "Ready?\n\n3"
}

// The numbers may have gaps, but come at least in pairs, since one alone could be anything.
test "however a numbered file is spaced, each subtitle has just its own text" (
  pairs: List<(u8, [(Spacing, Dialogue); 2])>,
) {
  var file = "", number = 0, texts = List<Text>()
  for (gap, pair) in pairs.first_items(6) {
    number += gap
    for (spacing, dialogue) in pair {
      number += 1
      file.add("{spacing.above_number}{number}\n{spacing.below_number}")
      file.add("0:0:1 --> 0:0:2\n{spacing.below_times}{dialogue.text}\n")
      texts.push(dialogue.text)
    }
  }

  if texts.is_empty() { return }
  expect parse(file).cues.map(cue => copy cue.caption.text) == texts
}

test "in a file with no numbers, dialogue isn't taken for one" (texts: List<Dialogue>) {
  kept = texts + [Dialogue.word]
  gap = each("\n", "\n\n")
  file = kept.map(dialogue => "0:0:1 --> 0:0:2\n{dialogue.text}\n").join(gap)
  expect parse(file).cues.map(cue => copy cue.caption.text) == kept.map(line => copy line.text)
}

table Unseen      | text: Str {
  no_break_space  | "\u{a0}"
  narrow_space    | "\u{202f}"
  figure_space    | "\u{2007}"
  left_to_right   | "\u{200e}"
  right_to_left   | "\u{200f}"
  arabic_mark     | "\u{61c}"
  embedding       | "\u{202b}"
  isolate_end     | "\u{2069}"
  zero_width      | "\u{200b}"
  joiner          | "\u{200d}"
  word_joiner     | "\u{2060}"
  soft_hyphen     | "\u{ad}"
  byte_order_mark | "\u{feff}"
}

// Returns a file's cues and numbers, or else why it's refused.
fn reading_of(file: Str) -> (List<Cue>, List<Text>, ReadError?) {
  opened = parse(file) catch e { return ([], [], e) }
  expect opened.layout.write(opened.cues) succeeds
  numbers = opened.layout.numbers.map(
    number => copy unicode.trim_where(number, char => not char.is_digit())
  )
  (opened.cues, numbers, none)
}

test "a file is read the same, whatever invisible characters are beside its numbers" (
  cues: [(Spacing, List<Unseen>, List<Unseen>, Dialogue); 3],
) {
  last_times = each("0:0:1 --> 0:0:2", "00:00:01,000 00:00:02,000")
  var plain = "", marked = ""
  for i, (spacing, before, after, dialogue) in cues {
    (left, right) = (before.map(c => c.text).join(""), after.map(c => c.text).join(""))
    times = if i == cues.size - 1 { last_times } else { "0:0:1 --> 0:0:2" }
    rest = "\n{spacing.below_number}{times}\n{spacing.below_times}{dialogue.text}\n"
    plain.add("{spacing.above_number}{i + 1}{rest}")
    marked.add("{spacing.above_number}{left}{i + 1}{right}{rest}")
  }

  expect reading_of(marked) == reading_of(plain)
}
