// Looking through a film: the list, the timeline and the list of keys.
import system { FakeDisk }
import /src/cue { Cue }
import ./driver { Editor, down, end, f1, home, page_down, page_up, up }
import ./films { sample }

with Fs, Disk, FileInfo, FileControl = FakeDisk.new()

test "the list shows each subtitle's times and text" {
  var editor = sample()
  expect editor.press("").contains("▶ 1  00:00:01.000  00:00:03.000   6.5    Good morning.")
  expect editor.press("").contains("  Did you sleep / at all?")
}

test "a file that's out of order is sorted, and the editor says so" {
  var editor = Editor([Cue(5000, 6000, "Second"), Cue(1000, 2000, "First")])
  screen = editor.press("")
  expect screen.contains("▶ 1  00:00:01.000") and screen.contains("out of order")
}

test "the selection moves, and stops at the ends" {
  var editor = sample()
  expect editor.press(down).contains("▶ 2")
  expect editor.press("jjj").contains("▶ 3")
  expect editor.press("k{up}{up}").contains("▶ 1")
}

test "the page keys move ten at a time, and Home goes to the first" {
  var editor = Editor(List.filled_by(25, i => Cue(i * 1000, i * 1000 + 900, "Hi")))
  for number in [11, 21, 25] { expect editor.press(page_down).contains("▶ {number} ") }
  expect editor.press(page_up).contains("▶ 15 ")
  expect editor.press(home).contains("▶  1 ")
}

test "a long list scrolls to the selection" {
  var editor = Editor(List.filled_by(500, i => Cue(i * 1000, i * 1000 + 900, "Line {i + 1}")))
  expect editor.press(end).contains("Line 500")
}

test "g goes to the subtitle at a time" {
  var editor = sample()
  expect editor.press("g0:05\r").contains("▶ 2")
  expect editor.press("g1:00:00\r").contains("▶ 3")
  expect editor.press("g0\r").contains("▶ 1")
}

test "the timeline shows each subtitle at its time, and marks the time that two share" {
  var editor = sample()
  expect editor.timeline("t..") == [
    "0:00      0:01      0:02      0:03      0:04      0:05      0:06      0:07",
    "┴─────────┴─────────┴─────────┴─────────××××××××××┴─────────┴─────────┴─────────",
    "          ▏×Good morning.                                             ▏Not a win",
    "                                        ▏×Did you sleep / at",
    "          ┗━━━━━━━━━━━━━━━━━━━━━━━━━━━━━━━━━━━━━━┛",
  ]
}

test "the timeline zooms, and stops at its limits" {
  var editor = sample()
  expect editor.timeline("-")[0].starts_with("0:00      0:02 ")
  expect editor.timeline("-".repeat(20))[0].starts_with("0:00      30:00 ")
  expect editor.timeline("+".repeat(20))[0].contains("0:01      0:01.1 ")
}

test "? lists the keys, and the next key only closes the list" {
  var editor = sample()
  expect editor.press("?").contains("Merge with the next")
  expect not editor.press("m").contains("Merge with the next") and not editor.app.is_modified
}

test "= does what + does, and F1 what ? does" {
  (key, usual_key) = each(("=", "+"), (f1, "?"))
  var editor = sample(), other = sample()
  at_first = editor.press("")
  screen = editor.press(key)
  expect screen == other.press(usual_key) and screen != at_first
}

test "a question and its answer can be seen on a small terminal" {
  var editor = sample()
  editor.session.resize((30, 10))
  screen = editor.press("a12:34.5")
  expect screen.contains("Pin this") and screen.contains("12:34.5")
}

test "the largest counts and the whole list of keys fit in 80 by 24" {
  var editor = Editor(List.filled_by(10_001, i => Cue { ..Cue(i, i + 2, "Fast"), is_anchor: true }))
  screen = editor.press("c999.9\rD9.999\rG9.999\r")
  expect screen.contains("× 10001 overlapping   » 10001 over 999.9 c/s   ◆ 10001 pinned")
  expect screen.contains("! 10001 shorter than 9.999 s   ~ 9999 closer than 9.999 s")
  listed = editor.press("?")
  expect ["Previous or next", "by an offset", "the least gap", "to those limits", "Quit"].all(
    text => listed.contains(text)
  )
}
