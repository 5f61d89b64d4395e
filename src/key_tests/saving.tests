// Saving and quitting. src/main.tests has the cases that need a whole machine.
import system { FakeDisk }
import /src/cue { Cue }
import ./driver { Editor }
import ./films { sample }

with Fs, Disk, FileInfo, FileControl = FakeDisk.new()

test "the title says when there's something to save" {
  var editor = sample()
  expect editor.press("]").contains("unsaved")
  expect not editor.press("[").contains("unsaved")
}

test "quitting asks about unsaved work, even by Ctrl-C" {
  var editor = sample()
  expect editor.press("]" + each("q", "\x03")).contains("Save before quitting?")
  expect not editor.press("\x1b").contains("Save before") and not editor.session.has_quit()
  _ = editor.press("qn")
  expect editor.session.has_quit()
}

test "a file that wouldn't read back isn't saved, and the edits aren't lost" {
  var editor = Editor([Cue(0, 1000, "No file gives this text\n0:0:1 --> 0:0:2")])
  expect editor.press("]qy").contains("Not saved") and not editor.session.has_quit()
  expect not Fs.files.has("film.srt") and editor.app.cue().start == 100
}

test "a lone time that's dialogue or an identifier doesn't keep an edit from being saved" {
  (file, end_time, nudged) = each(
    (
      "1\n00:00:01,000 --> 00:00:03,000\n00:00:03,000\n\n2\n00:00:04,000 --> 00:00:05,000\nBye\n",
      "--> 00:00:03,000",
      "--> 00:00:03,100",
    ),
    (
      "WEBVTT\n\n00:00:03.000\n00:00:03.000 --> 00:00:04.000\nBye\n",
      "--> 00:00:04.000",
      "--> 00:00:04.100",
    ),
  )
  var editor = Editor.open(file)
  _ = editor.press(".")
  expect editor.saved() == file.replace(end_time, nudged)
}

test "a lone time right below dialogue is dialogue, even if times follow it" {
  above = "1\n00:00:01,000 --> 00:00:02,000\nHi\nthere\n00:00:03,000\n"
  below = "00:00:03,000 --> 00:00:04,000\nBye\n"
  var editor = Editor.open(above + below)
  expect editor.texts() == ["Hi\nthere\n00:00:03,000", "Bye"]
  expect editor.saved() == "{above}\n{below}"
}

test "a number with an invisible character beside it isn't taken for dialogue" {
  one = each("1", "\u{200f}1")
  two = each("2", "2\u{a0}", "\u{200f}2", "\u{202b}2\u{202c}", "2\u{200b}")
  bye = "00:00:03,000 --> 00:00:04,000\nBye\n"
  file = "{one}\n00:00:01,000 --> 00:00:02,000\nSeventeen letters\n\n{two}\n{bye}"
  var editor = Editor.open(file)
  expect editor.press("").contains(" 17.0 ") and editor.signs() == ["", ""]
  expect editor.saved() == file
  _ = editor.press("s\r")
  expect editor.saved()
    == "1\n00:00:01,000 --> 00:00:01,562\nSeventeen\n\n"
      + "2\n00:00:01,562 --> 00:00:02,000\nletters\n\n3\n{bye}"
}

// Each of these is harmless, until a split or a merge makes it look like a file's structure.
table Lookalike | text: Str {
  arrow_tag     | "<font a-->At 10:30:00 "
  clock         | "10:30:00 "
  laps          | "1:23.456 - 1:24.001"
  number        | "12"
  last_number   | "Lap\n12"
  word          | " go "
  line_break    | "\n"
  paragraph     | "\n\n"
}

table Cut  | keys: Str {
  next     | "j"
  previous | "k"
  split    | "s\r"
  early    | "skkkk\r"
  late     | "sjjjj\r"
  merge    | "m"
}

test "if a file opens, then whatever edits are accepted can be saved" (
  texts: [List<Lookalike>; 3],
  cuts: List<Cut>,
) {
  run_as_written()  // destination.tests has the disk's failures.
  var file = each("", "WEBVTT\n\n")
  for i, parts in texts {
    text = parts.first_items(3).map(part => part.text).join("")
    file.add("{i + 1}\n0:0:{i} --> 0:0:{i + 1}\n{text}\n\n")
  }

  var editor = Editor.open(file) catch _ { return }
  _ = editor.press(cuts.first_items(6).map(cut => cut.keys).join(""))
  expect editor.press("w").contains("Saved")
}
