// Shifting the rest of a film.
import system { FakeDisk }
import /src/cue
import /src/document
import /src/timecode
import ./driver { Editor }
import ./films { uncut_film, uncut_times }

with Fs, Disk, FileInfo, FileControl = FakeDisk.new()

test "o shifts the selected subtitle and the rest, in one step to undo" {
  var editor = uncut_film()
  shifted = uncut_times[..2] + [(8500, 10_500), (12_500, 13_500)]
  screen = editor.press("jjo2.5\r")
  expect screen.contains("Shifted 2 subtitles.") and screen.contains("▶ 3")
  expect editor.times() == shifted and screen.contains("unsaved")
  expect not editor.press("u").contains("unsaved")
  expect editor.app.track.cues == uncut_film().app.track.cues
  expect editor.press("r").contains("▶ 3") and editor.times() == shifted
}

test "a shift may make an overlap, and reach the previous start" {
  (offset, start) = each(("-1.5", 4500), ("-3", 3000))
  var editor = uncut_film()
  expect editor.press("jjo{offset}\r").contains("▶ 3")
  expect editor.times() == uncut_times[..2] + [(start, start + 2000), (start + 4000, start + 5000)]
  expect editor.signs() == ["", "×", "×", ""]
}

test "a shift may reach either end of the film, and the timeline follows it" {
  (offset, ms) = each(("-1", -1000), ("999999:59:48.999", timecode.max_time - 11_000))
  var editor = uncut_film()
  screen = editor.press("o{offset}\r")
  expect screen.contains("Shifted 4 subtitles.") and screen.contains("┗━━━━━━━━┛")
  expect editor.times() == uncut_times.map(((from, to)) => (from + ms, to + ms))
  expect cue.have_same_content(document.parse(editor.saved()).cues, editor.app.track.cues)
}

test "a bad or refused offset changes nothing, and stays to be corrected" {
  (keys, offset, reason) = each(
    ("jj", "-3.001", "out of order"),
    ("", "-1.001", "outside the film"),
    ("", "999999:59:49", "outside the film"),
    ("jjj", "x", "Type an offset"),
    ("jjj", "-", "Type an offset"),
    ("jjj", "--1", "Type an offset"),
  )
  var editor = uncut_film()
  expect editor.press("{keys}o{offset}\r").contains(reason)
  expect editor.times() == uncut_times and editor.app.answer == offset
  expect editor.press("\x151\r").contains("Shifted")
  expect editor.press("uu").contains("nothing to undo")
}

test "a shift of zero leaves nothing to undo, and keeps what there is to redo" {
  zero = each("0", "", "-0")
  var editor = uncut_film()
  expect editor.press("jjjo{zero}\r").contains("Shifted 0 subtitles.")
  expect editor.press("u").contains("nothing to undo")
  expect editor.press("o+1:30\r").contains("Shifted 1 subtitle.")
  _ = editor.press(each("", "uo{zero}\rr"))
  expect editor.times() == uncut_times[..3] + [(100_000, 101_000)]
}

test "an anchor has to be unpinned before it's shifted" {
  var editor = uncut_film()
  expect editor.press("jjja\rko1\r").contains("Unpin it first") and editor.times() == uncut_times
  _ = editor.press("\x1b")
  expect editor.press("jxko1\r").contains("Shifted 2 subtitles.")
}

test "a shift takes word times along, and earlier times are saved as they were" {
  kept = "WEBVTT\n\n00:01.000 --> 00:02.000\nUn\n\n"
  var editor = Editor.open("{kept}00:03.000 --> 00:05.000\nDéjà <00:04.000>vu\n")
  _ = editor.press("jo0.25\r")
  expect editor.saved() == "{kept}00:00:03.250 --> 00:00:05.250\nDéjà <00:00:04.250>vu\n"
}
