// Splitting a subtitle at a word, and merging two.
import system { FakeDisk }
import /src/cue { Cue }
import /src/word_breaks
import ./driver { Editor, Side, left, right }
import ./films { sample, with_text }

with Fs, Disk, FileInfo, FileControl = FakeDisk.new()

test "a split starts at the line break, and is made at the chosen word" {
  var editor = sample()
  expect editor.press("js").contains("Did you sleep ┃ at all?")
  expect editor.press(right.repeat(3)).contains("at ┃ all?")
  expect editor.press(left.repeat(9) + right).contains("Did you ┃ sleep")
  _ = editor.press("\r")
  expect editor.app.track.cues[1..3]
    == [Cue(4000, 4737, "<i>Did you</i>"), Cue(4737, 6000, "<i>sleep\nat all?</i>")]
}

test "a split can be canceled, and one word can't be split" {
  var editor = Editor([Cue(0, 1000, "Yes, sir.")])
  _ = editor.press("s\x1b")
  expect not editor.app.is_modified
  expect editor.press("sss").contains("needs two words")
}

test "a split leaves each speaker's dash with the speech" {
  french = "- Tu as la clé ?\n- Non."
  (text, arrow, first, middle, second) = each(
    ("- Ready? - Absolutely.", "", "- Ready?", 1762, "- Absolutely."),
    (french, left, "- Tu", 1381, "as la clé ?\n- Non."),
    (french, right, "- Tu as la clé ?", 2455, "- Non."),
    ("- ♪ La", "", "- ♪", 2200, "La"),
  )
  var editor = with_text(text)
  _ = editor.press("s{arrow.repeat(9)}\r")
  expect editor.texts() == [first, second] and editor.times() == [(1000, middle), (middle, 3000)]

  editor = with_text("- Non.")
  expect editor.press("s").contains("A subtitle needs two words to be split.")
}

test "both halves of a split stay where the subtitle was placed" {
  (text, first, second) = each(
    (`Hello there{\an8}`, `{\an8}Hello`, `there{\an8}`),
    ("Hello\n\{\\an8\\i1}there", `{\an8}Hello`, `{\an8\i1}there`),
    (`{\an8}Hello {\an2}there`, `{\an8}Hello`, `{\an8}{\an2}there`),
  )
  var editor = with_text(text)
  _ = editor.press("s\r")
  expect editor.texts() == [first, second] and editor.times() == [(1000, 2000), (2000, 3000)]
  _ = editor.press("u")
  expect editor.texts() == [text]
}

test "a code that gives coordinates doesn't come back across the cut" {
  var editor = with_text(`Hello there{\pos(10,20)}`)
  _ = editor.press("s\r")
  expect editor.texts() == ["Hello", `there{\pos(10,20)}`]
  expect editor.times() == [(1000, 2000), (2000, 3000)]
}

test "a split repeats a right-to-left mark, and not a left-to-right one" {
  (text, first, second) = each(
    ("&rlm;כן לא", "&rlm;כן", "&rlm;לא"),
    ("\u{2067}כן לא", "\u{2067}כן", "\u{2067}לא"),
    ("\u{200f}כן לא", "\u{200f}כן", "\u{200f}לא"),
    ("\u{200e}ab cd", "\u{200e}ab", "cd"),
  )
  var editor = with_text(text)
  _ = editor.press("s\r")
  expect editor.texts() == [first, second] and editor.times() == [(1000, 2000), (2000, 3000)]
}

test "a number isn't split at a no-break space between its digits" {
  var editor = with_text(each("10\u{202f}000", "10\u{2007}000"))
  expect editor.press("s").contains("A subtitle needs two words to be split.")
}

test "SubRip's <br> is shown as a line break, and a split there drops it" {
  var editor = Editor.open("1\n00:00:01,000 --> 00:00:02,100\nHello<br>friend\n")
  screen = editor.press("")
  expect screen.contains("Hello / friend") and screen.lines().any(line => line.trim() == "friend")
  _ = editor.press("s\r")
  expect editor.saved()
    == "1\n00:00:01,000 --> 00:00:01,500\nHello\n\n2\n00:00:01,500 --> 00:00:02,100\nfriend\n"
}

test "a split that couldn't be saved is refused at once" {
  // The second half would have this tag's arrow next to the time, like a damaged line of times.
  var editor = Editor([Cue(0, 1000, "<font a-->At 10:30:00")])
  expect editor.press("s\r").contains("couldn't be saved") and not editor.app.is_modified
  expect editor.press(".w").contains("Saved 1 subtitle.")
}

test "m merges with the next subtitle, and both can be undone" {
  var editor = sample()
  expect editor.press("jm").contains("▶ 2  00:00:04.000  00:00:09.000")
  expect editor.press("m").contains("no later subtitle")
  _ = editor.press("ssuu")
  expect editor.app.track.cues == sample().app.track.cues
}

test "a merge lets neither text restyle the other" {
  (first, second, merged) = each(
    (`{\i1}one`, `{\an8}two`, [`{\i1}one{\i0}`, "two"]),
    (`{\an8}one`, `{\an8\b1}two`, [`{\an8}one`, `{\b1}two`]),
  )
  var editor = Editor.open("1\n0:0:1 --> 0:0:2\n{first}\n\n2\n0:0:2 --> 0:0:3\n{second}\n")
  _ = editor.press("m")
  expect editor.saved() == "1\n0:0:1 --> 0:0:3\n{merged.join("\n")}\n"
}

test "a merge keeps the first's settings, and the second's comment and identifier" {
  first = "00:01.000 --> 00:02.000 line:0\nHi\n"
  second = "NOTE pun\n\ntwo\n00:03.000 --> 00:04.000 align:start\nBye\n"
  var editor = Editor.open("WEBVTT\n\n{first}\n{second}")
  _ = editor.press("m")
  expect editor.saved() == "WEBVTT\n\nNOTE pun\n\ntwo\n00:01.000 --> 00:04.000 line:0\nHi\nBye\n"
}

test "the place of a split can be seen in a long speech" {
  var editor = Editor([Cue(0, 60_000, List.filled_by(1000, i => "word{i.zero_pad(3)}").join(" "))])
  expect editor.press("s").contains("word499 ┃ word500")
}

table Filler | text: Str {
  words      | "some words "
  lines      | "a\n"
  chinese    | "字幕"
  marked     | "\u{200f}כן "
  styled     | "<i>a</i> "
  dashed     | "- a "
}

type Repeats = Size where it <= 300

test "the words on both sides of a split are on the screen, however long the text is" (
  before: (Filler, Repeats),
  after: (Filler, Repeats),
  size: (Side, Side),
) {
  lead = "{before.0.text.repeat(before.1)} left "
  text = "{lead}right {after.0.text.repeat(after.1)}"
  var editor = Editor([Cue(0, 1000, text)])
  editor.session.resize((40 + size.0, 12 + size.1))
  editor.app.choose_word(
    word_breaks.word_starts(text, :subrip).find(lead.size) else panic("it's a word")
  )
  expect editor.press("").words().list().join(" ").contains("left ┃ right")
}

test "no edit freezes the editor on a subtitle as long as a film's script" {
  var editor = Editor([Cue(0, 9000, each(Filler.all).text.repeat(10_000) + "end")])
  expect editor.press("sj\r").contains("1/2")
  expect editor.press("m.a1\ruw").contains("Saved 1 subtitle.")
}
