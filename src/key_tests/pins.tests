// Pinning and unpinning.
import system { FakeDisk }
import /src/cue { Cue }
import ./driver { Editor }
import ./films { sample, sung_film }

with Fs, Disk, FileInfo, FileControl = FakeDisk.new()

test "pinning two subtitles stretches the one between, and can be undone" {
  var editor = sample()
  expect editor.press("a\r").contains("moved 0 other subtitles") and not editor.app.is_modified
  screen = editor.press("jja0:13\r")
  expect screen.contains("Pinned at 00:00:13.000, which moved 1 other subtitle.")
  expect screen.contains("1 ◆00:00:01.000  00:00:03.000")
  expect screen.contains("2  00:00:07.000  00:00:11.000")
  expect screen.contains("3 ◆00:00:13.000  00:00:15.000")
  expect editor.timeline("")[1].contains("◆")
  expect editor.press("u").contains("3  00:00:07.000") and editor.press("").contains("◆ 1 pinned")
}

test "a pin's report counts a subtitle of which only the end has moved" {
  times: List<(Int, Int)> = [(1000, 2000), (3000, 6000), (5000, 7000), (9000, 10_000)]
  var editor = Editor(times.map(((from, to)) => Cue(from, to, "Hi")))
  expect editor.press("jja\rja13\r")
    .contains("Pinned at 00:00:13.000, which moved 1 other subtitle.")
  expect editor.times() == [(1000, 2000), (3000, 7000), (5000, 7000), (13_000, 14_000)]
}

test "a time that can't be pinned stays to be corrected" {
  var editor = sample()
  expect editor.press("a\rja1:xx\r").contains("Type a time")
  expect editor.press("\x150.5\r").contains("between the anchors") and not editor.app.is_modified
  expect editor.press("\x155,25\r").contains("2 ◆00:00:05.250")
}

test "an anchor's start is locked until it's unpinned" {
  var editor = sample()
  expect editor.press("x").contains("isn't pinned")
  expect editor.press("a\r]").contains("Unpin it first")
  expect editor.press("x]").contains("1  00:00:01.100")
}

test "a pin stretches the word times of the subtitles that it moves, and can be undone" {
  var editor = Editor.open(sung_film)
  _ = editor.press("a\rjja17\r")
  saved = editor.saved()
  expect saved.contains("\nNever <00:02.000>again\n")
  expect saved.contains("00:00:09.000 --> 00:00:13.000\nNot <00:00:11.000>once\n")
  _ = editor.press("u")
  expect editor.saved() == sung_film
}

test "word times slide with their subtitles" {
  var editor = Editor.open(sung_film)
  _ = editor.press("a11\r")
  saved = editor.saved()
  expect saved.contains("Never <00:00:12.000>again") and saved.contains("Not <00:00:16.000>once")
}
