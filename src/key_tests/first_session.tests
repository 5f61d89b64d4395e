// The example in README.md.
import system { FakeDisk }
import ./driver { end }
import ./films { lighthouse }

with Fs, Disk, FileInfo, FileControl = FakeDisk.new()

test "the first session goes as README.md shows" {
  var editor = lighthouse()
  _ = editor.press("D0.833\rG0.083\r")  // The example sets these by its options.
  expect editor.press("a\r").contains("Pinned at 00:00:01.000, which moved 0 other subtitles.")
  expect editor.press("{end}a21\r")
    .contains("Pinned at 00:00:21.000, which moved 6 other subtitles.")
  expect editor.press("F").contains("Changed 3 subtitles. 1 left with warnings.")
  expect editor.press("ns")
    .contains("Personne dans le village ne savait ┃ pourquoi le gardien était parti.")
  expect editor.press("\rw").contains("Saved 9 subtitles.")
  expect editor.times()[1..3] == [(3737, 4996), (4996, 6180)]
    and editor.signs()[1..3] == ["»~", "»"]
  _ = editor.press("q")
  expect editor.session.has_quit()
}
