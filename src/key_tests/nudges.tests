// Nudging an edge, and undoing and redoing that.
import system { FakeDisk }
import ./films { sample }

with Fs, Disk, FileInfo, FileControl = FakeDisk.new()

test "edges are nudged by the chosen step" {
  var editor = sample()
  expect editor.press("]]..[,.").contains("00:00:01.100  00:00:03.200")
  expect editor.press("t.").contains("00:00:01.100  00:00:04.200")
  expect editor.press("t[t[").contains("00:00:01.089  00:00:04.200")
  expect editor.press("").contains("step 10 ms")
}

test "a refused edit says why, until the next key" {
  var editor = sample()
  expect editor.press("t]]").contains("no time on the screen")
  expect not editor.press("j").contains("no time on the screen")
}

test "undo goes back to the subtitle that was edited, and redo does the edit again" {
  var editor = sample()
  _ = editor.press("]j.j")
  expect editor.press("u").contains("▶ 2  00:00:04.000  00:00:06.000")
  expect editor.press("u").contains("▶ 1  00:00:01.000") and not editor.app.is_modified
  expect editor.press("u").contains("nothing to undo")
  expect editor.press("r").contains("▶ 1  00:00:01.100")
  expect editor.press("]r").contains("nothing to redo")
}
