// The limits, and how warnings are marked, counted and found.
import system { FakeDisk }
import extra/tui
import /src/cue { Cue }
import /src/timeline
import /src/warnings { Limits }
import ./driver { Editor }
import ./films { escaped_film, for_client, rough_film, sample, with_text }

with Fs, Disk, FileInfo, FileControl = FakeDisk.new()

test "the reading speed can be chosen" {
  var editor = sample()
  expect editor.press("c10\r").contains("» 0 over 10 c/s")
  expect editor.press("c9.9\r").contains("» 1 over 9.9 c/s")
  expect editor.color_of("00:00:04.000") == :yellow
  expect editor.press("c\r").contains("over 9.9 c/s")
  expect editor.press("cq\r").contains("Type a speed") and not editor.session.has_quit()
  expect editor.press("\x7f5\r").contains("» 3 over 5 c/s")
  expect editor.press("c20\x1b").contains("over 5 c/s") and editor.app.mode is :browsing
}

test "the least duration can be chosen, and is counted while it's on" {
  var editor = sample()
  expect not editor.press("").contains("shorter than")
  expect editor.press("D2\r").contains("! 0 shorter than 2 s")
  expect editor.press("D2.001\r").contains("! 3 shorter than 2.001 s")
  expect editor.press("n").contains("▶ 2  00:00:04.000  00:00:06.000  10.0 !   Did")
  expect editor.press(each("D\r", "D5\x1b")).contains("shorter than 2.001 s")
  expect not editor.press("D0\r").contains("!") and not editor.app.is_modified
}

test "the least gap can be chosen, and is counted while it's on" {
  var editor = sample()
  expect editor.press("").lines()[22].contains("overlapping")
  expect editor.press("G1\r").contains("~ 0 closer than 1 s")
  expect editor.press("G1.001\r").contains("~ 2 closer than 1.001 s")
  expect editor.press("N").contains("▶ 2  00:00:04.000  00:00:06.000  10.0 ~   Did")
  expect editor.colors_of("~") == [:blue, :blue, :blue]
  expect editor.press(each("G\r", "G5\x1b")).contains("closer than 1.001 s")
  expect not editor.press("G0\r").contains("~") and not editor.app.is_modified
}

test "bad seconds stay to be corrected" {
  var editor = sample()
  expect editor.press(each("D", "G") + each("10.001", "0.0835", "-1", "x") + "\r")
    .contains("Type seconds")
  expect editor.app.limits == Limits {}
  expect editor.press("\x1510\r").contains("than 10 s")
}

test "a limit may begin with its decimal mark, unlike an offset, and a speed has one decimal" {
  (keys, shown) = each(
    ("c.5", "» 1 over 0.5 c/s"),
    ("D,5", "! 0 shorter than 0.5 s"),
    ("c12.50", "Type a speed such as 17 or 12.5."),
    ("o.5", "Type an offset such as 2.5, +1:30 or -0.04."),
  )
  var editor = with_text("Hi")
  expect editor.press("{keys}\r").contains(shown)
}

test "a new limit marks subtitles at once" {
  var editor = for_client(rough_film, "c10\r")
  expect editor.signs() == ["", "", "»", "", ""]
  _ = editor.press("D1\r")
  expect editor.signs() == ["!", "", "»", "", ""]
  _ = editor.press("G0.101\r")
  expect editor.signs() == ["!", "~", "»", "~", ""]
}

test "n and N go around the warnings" {
  var editor = sample()
  expect editor.press("n").contains("no warnings")
  expect editor.press("c6\rn").contains("▶ 2")
  expect editor.press("n").contains("▶ 1")
  expect editor.press("N").contains("▶ 2")
}

test "an overlap changes both subtitles' color at once, and so does mending it" {
  var editor = sample()
  expect editor.press("t.").contains("× 0 overlapping")
  expect editor.press("t.").contains("× 2 overlapping")
  expect editor.color_of(each("00:00:01.000", "00:00:06.000")) == :red
  expect editor.color_of("00:00:07.000") == :usual
  expect editor.press("u").contains("× 0 overlapping") and editor.color_of("00:00:06.000") == :usual
}

test "a subtitle that's only too brief is blue, in the list, on the timeline and on the map" {
  var editor = Editor([Cue(1000, 1900, "Yes"), Cue(4000, 6000, "No")])
  _ = editor.press("D1\r")
  expect editor.colors_of("!") == [:blue, :blue, :blue]
  expect editor.press("c3\r").count("»!") == 2
  expect editor.colors_of("»") == [:yellow, :yellow, :yellow]
}

test "the list shows every sign that applies, and its texts stay in line" {
  var editor = Editor([Cue(0, 500, "Much too fast"), Cue(400, 3000, "B"), Cue(550, 3000, "C")])
  screen = editor.press("D1\rG0.1\r")
  expect screen.contains("26.0 ×»!~ Much too fast") and screen.contains(" 0.4 ×    B")
  expect editor.colors_of("×") == [:magenta, :magenta, :magenta]
}

test "a warning isn't hidden when many subtitles share a column" {
  var editor = Editor([Cue(0, 100, "Much too fast"), Cue(200, 2000, "Fine")])
  _ = editor.press("j" + "-".repeat(20))
  expect editor.color_of("▏") == :yellow
}

test "blue hides no worse warning when subtitles share a column, and isn't hidden itself" {
  (text, color): (Str, tui.Color) = each(("Much too fast", :yellow), ("", :blue))
  var editor = Editor([
    Cue(0, 100, text),
    Cue(200, 300, ""),
    Cue(400, 2000, ""),
    Cue(60_000_000, 60_002_000, ""),
  ])
  _ = editor.press("jjD1\r" + "-".repeat(20))
  expect editor.frame().runs()[each(3, timeline.height)][0].style.color == color
}

test "SubRip's escapes are counted as a line break and a space, and are saved as written" {
  var editor = Editor.open(escaped_film)
  screen = editor.press("")
  expect screen.count(" 17.0 ") == 2 and screen.contains("» 0 over")
  expect editor.saved() == escaped_film
}

test "in WebVTT, SubRip's escapes are text" {
  var editor = Editor.open("WEBVTT\n\n{escaped_film}")
  screen = editor.press("")
  expect screen.contains(" 19.0 »") and screen.contains(" 18.0 »")
}
