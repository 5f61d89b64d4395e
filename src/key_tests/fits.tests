// Fitting subtitles to a client's limits.
import system { FakeDisk }
import ./driver { Editor }
import ./films { for_client, lighthouse, rough_film }

with Fs, Disk, FileInfo, FileControl = FakeDisk.new()

test "F mends the whole file, in one step to undo" {
  var editor = for_client(rough_film)
  opened = editor.times()
  expect editor.signs() == ["!", "~", "»", "", ""]
  expect editor.color_of(each("00:00:01.000", "00:00:03.000")) == :blue
  for number in [2, 3, 1, 2] { expect editor.press("n").contains("▶ {number}") }
  expect editor.press("F").contains("Changed 3 subtitles. 0 left with warnings.")
  expect editor.times() == [(1000, 2000), (3000, 4900), (5000, 7000)] + opened[3..]
  expect editor.app.selected == 1 and editor.app.is_modified
  expect editor.press("F").contains("Changed 0 subtitles. 0 left with warnings.")
  expect not editor.press("u").contains("unsaved") and editor.times() == opened
  expect editor.press("u").contains("nothing to undo")
}

test "f mends only the selected subtitle, and counts the warnings in the whole file" {
  var editor = for_client(rough_film), expected = editor.times()
  expected[2] = (5000, 7000)
  expect editor.press("jjf").contains("Changed 1 subtitle. 2 left with warnings.")
  expect editor.times() == expected and editor.app.selected == 2

  // One that changes nothing leaves that to be redone.
  expect editor.press("ujf").contains("Changed 0 subtitles. 3 left with warnings.")
  _ = editor.press("r")
  expect editor.times() == expected
}

test "under the usual limits, F moves three ends in the sample file" {
  var editor = lighthouse(), expected = editor.times()
  (expected[1].1, expected[2].1, expected[6].1) = (5917, 8117, 19_295)
  expect editor.press("D0.833\rG0.083\rF").contains("Changed 3 subtitles. 1 left with warnings.")
  expect editor.times() == expected
  expect editor.press("n").contains("▶ 2")
}

test "a fit that can mend nothing says so, and leaves nothing to undo" {
  var editor = for_client([(1000, 4000, 25), (3000, 6000, 10)])
  expect editor.press("F").contains("Changed 0 subtitles. 2 left with warnings.")
  expect editor.press("u").contains("nothing to undo")
}

test "a sign over dialogue isn't fitted, and still bounds its neighbors" {
  (sign_end, start, report) = each(
    (u16(9000), 9100, "Changed 1 subtitle. 3 left"),
    (u16(9001), 9500, "Changed 0 subtitles. 4 left"),
  )
  var editor = for_client([
    (1000, sign_end, 5),
    (2000, 3000, 20),
    (9500, 10_200, 11),
    (10_300, 12_000, 5),
    (20_000, 20_000, 5),
  ])
  var expected = editor.times()
  expected[2] = (start, 10_200)
  expect editor.signs() == ["×", "×»", "»!", "", "»!"]
  expect editor.press("F").contains(report) and editor.times() == expected
}

test "a fit goes by what a viewer sees, and nothing but the new time is saved differently" {
  text = "<i>De\u{301}ja\u{300}</i> <00:01.200>vu, non ?"
  var editor = Editor.open("WEBVTT\n\n00:01.000 --> 00:01.500\n{text}\n")
  _ = editor.press("f")
  expect editor.saved() == "WEBVTT\n\n00:01.000 --> 00:00:01.824\n{text}\n"
}
