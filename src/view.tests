// These tests type at the editor and read its screen, with no terminal.
import system { FakeDisk }
import ./cue { Cue }
import ./document
import ./sample_text
import ./timecode
import ./key_tests/driver { Editor, left, right }
import ./key_tests/films {
  awkward_cues, for_client, rough_film, sample, sung_film, uncut_film, uncut_times, with_text,
}

with Fs, Disk, FileInfo, FileControl = FakeDisk.new()

test "edges are nudged by the chosen step" {
  var editor = sample()
  expect editor.press("]]..[,.").contains("00:00:01.100  00:00:03.200")
  expect editor.press("t.").contains("00:00:01.100  00:00:04.200")
  expect editor.press("t[t[").contains("00:00:01.089  00:00:04.200")
  expect editor.press("").contains("step 10 ms")
}

test "a refused edit says why, until the next key" {
  var editor = sample()
  expect editor.press("t]]").contains("no time on the screen")
  expect not editor.press("j").contains("no time on the screen")
}

test "undo goes back to the subtitle that was edited, and redo does the edit again" {
  var editor = sample()
  _ = editor.press("]j.j")
  expect editor.press("u").contains("▶ 2  00:00:04.000  00:00:06.000")
  expect editor.press("u").contains("▶ 1  00:00:01.000") and not editor.app.is_modified
  expect editor.press("u").contains("nothing to undo")
  expect editor.press("r").contains("▶ 1  00:00:01.100")
  expect editor.press("]r").contains("nothing to redo")
}

test "a split starts at the line break, and is made at the chosen word" {
  var editor = sample()
  expect editor.press("js").contains("Did you sleep ┃ at all?")
  expect editor.press(right.repeat(3)).contains("at ┃ all?")
  expect editor.press(left.repeat(9) + right).contains("Did you ┃ sleep")
  _ = editor.press("\r")
  expect editor.app.track.cues[1..3]
    == [Cue(4000, 4737, "<i>Did you</i>"), Cue(4737, 6000, "<i>sleep\nat all?</i>")]
}

test "a split leaves each speaker's dash with the speech" {
  french = "- Tu as la clé ?\n- Non."
  (text, arrow, first, middle, second) = each(
    ("- Ready? - Absolutely.", "", "- Ready?", 1762, "- Absolutely."),
    (french, left, "- Tu", 1381, "as la clé ?\n- Non."),
    (french, right, "- Tu as la clé ?", 2455, "- Non."),
  )
  var editor = with_text(text)
  _ = editor.press("s{arrow.repeat(9)}\r")
  expect editor.texts() == [first, second] and editor.times() == [(1000, middle), (middle, 3000)]

  editor = with_text("- Non.")
  expect editor.press("s").contains("A subtitle needs two words to be split.")
}

test "both halves of a split stay where the subtitle was placed" {
  (text, first, second) = each(
    (`Hello there{\an8}`, `{\an8}Hello`, `there{\an8}`),
    ("Hello\n\{\\an8\\i1}there", `{\an8}Hello`, `{\an8\i1}there`),
    (`{\an8}Hello {\an2}there`, `{\an8}Hello`, `{\an8}{\an2}there`),
  )
  var editor = with_text(text)
  _ = editor.press("s\r")
  expect editor.texts() == [first, second] and editor.times() == [(1000, 2000), (2000, 3000)]
  _ = editor.press("u")
  expect editor.texts() == [text]
}

test "SubRip's <br> is shown as a line break, and a split there drops it" {
  var editor = Editor.open("1\n00:00:01,000 --> 00:00:02,100\nHello<br>friend\n")
  screen = editor.press("")
  expect screen.contains("Hello / friend") and screen.lines().any(line => line.trim() == "friend")
  _ = editor.press("s\r")
  expect editor.saved()
    == "1\n00:00:01,000 --> 00:00:01,500\nHello\n\n2\n00:00:01,500 --> 00:00:02,100\nfriend\n"
}

test "the place of a split can be seen in a long speech" {
  var editor = Editor([Cue(0, 60_000, List.filled_by(1000, i => "word{i.zero_pad(3)}").join(" "))])
  expect editor.press("s").contains("word499 ┃ word500")
}

test "a split can be canceled, and one word can't be split" {
  var editor = Editor([Cue(0, 1000, "Yes, sir.")])
  _ = editor.press("s\x1b")
  expect not editor.app.is_modified
  expect editor.press("sss").contains("needs two words")
}

test "a split that couldn't be saved is refused at once" {
  // The second half would have this tag's arrow next to the time, like a damaged line of times.
  var editor = Editor([Cue(0, 1000, "<font a-->At 10:30:00")])
  expect editor.press("s\r").contains("couldn't be saved") and not editor.app.is_modified
  expect editor.press(".w").contains("Saved 1 subtitle.")
}

test "m merges with the next subtitle, and both can be undone" {
  var editor = sample()
  expect editor.press("jm").contains("▶ 2  00:00:04.000  00:00:09.000")
  expect editor.press("m").contains("no later subtitle")
  _ = editor.press("ssuu")
  expect editor.app.track.cues == sample().app.track.cues
}

test "a merge lets neither text restyle the other" {
  (first, second, merged) = each(
    (`{\i1}one`, `{\an8}two`, [`{\i1}one{\i0}`, "two"]),
    (`{\an8}one`, `{\an8\b1}two`, [`{\an8}one`, `{\b1}two`]),
  )
  var editor = Editor.open("1\n0:0:1 --> 0:0:2\n{first}\n\n2\n0:0:2 --> 0:0:3\n{second}\n")
  _ = editor.press("m")
  expect editor.saved() == "1\n0:0:1 --> 0:0:3\n{merged.join("\n")}\n"
}

test "pinning two subtitles stretches the one between, and can be undone" {
  var editor = sample()
  expect editor.press("a\r").contains("moved 0 other subtitles") and not editor.app.is_modified
  screen = editor.press("jja0:13\r")
  expect screen.contains("Pinned at 00:00:13.000, which moved 1 other subtitle.")
  expect screen.contains("1 ◆00:00:01.000  00:00:03.000")
  expect screen.contains("2  00:00:07.000  00:00:11.000")
  expect screen.contains("3 ◆00:00:13.000  00:00:15.000")
  expect editor.timeline("")[1].contains("◆")
  expect editor.press("u").contains("3  00:00:07.000") and editor.press("").contains("◆ 1 pinned")
}

test "a pin stretches the word times of the subtitles that it moves, and can be undone" {
  var editor = Editor.open(sung_film)
  _ = editor.press("a\rjja17\r")
  saved = editor.saved()
  expect saved.contains("\nNever <00:02.000>again\n")
  expect saved.contains("00:00:09.000 --> 00:00:13.000\nNot <00:00:11.000>once\n")
  _ = editor.press("u")
  expect editor.saved() == sung_film
}

test "word times slide with their subtitles" {
  var editor = Editor.open(sung_film)
  _ = editor.press("a11\r")
  saved = editor.saved()
  expect saved.contains("Never <00:00:12.000>again") and saved.contains("Not <00:00:16.000>once")
}

test "a time that can't be pinned stays to be corrected" {
  var editor = sample()
  expect editor.press("a\rja1:xx\r").contains("Type a time")
  expect editor.press("\x150.5\r").contains("between the anchors") and not editor.app.is_modified
  expect editor.press("\x155,25\r").contains("2 ◆00:00:05.250")
}

test "an anchor's start is locked until it's unpinned" {
  var editor = sample()
  expect editor.press("x").contains("isn't pinned")
  expect editor.press("a\r]").contains("Unpin it first")
  expect editor.press("x]").contains("1  00:00:01.100")
}

test "F mends the whole file, in one step to undo" {
  var editor = for_client(rough_film)
  opened = editor.times()
  expect editor.signs() == ["!", "~", "»", "", ""]
  expect editor.color_of(each("00:00:01.000", "00:00:03.000")) == :blue
  for number in [2, 3, 1, 2] { expect editor.press("n").contains("▶ {number}") }
  expect editor.press("F").contains("Changed 3 subtitles. 0 left with warnings.")
  expect editor.times() == [(1000, 2000), (3000, 4900), (5000, 7000)] + opened[3..]
  expect editor.app.selected == 1 and editor.app.is_modified
  expect editor.press("F").contains("Changed 0 subtitles. 0 left with warnings.")
  expect not editor.press("u").contains("unsaved") and editor.times() == opened
  expect editor.press("u").contains("nothing to undo")
}

test "f mends only the selected subtitle, and counts the warnings in the whole file" {
  var editor = for_client(rough_film), expected = editor.times()
  expected[2] = (5000, 7000)
  expect editor.press("jjf").contains("Changed 1 subtitle. 2 left with warnings.")
  expect editor.times() == expected and editor.app.selected == 2

  // One that changes nothing leaves that to be redone.
  expect editor.press("ujf").contains("Changed 0 subtitles. 3 left with warnings.")
  _ = editor.press("r")
  expect editor.times() == expected
}

test "a fit that can mend nothing says so, and leaves nothing to undo" {
  var editor = for_client([(1000, 4000, 25), (3000, 6000, 10)])
  expect editor.press("F").contains("Changed 0 subtitles. 2 left with warnings.")
  expect editor.press("u").contains("nothing to undo")
}

test "a sign over dialogue isn't fitted, and still bounds its neighbors" {
  (sign_end, start, report) = each(
    (u16(9000), 9100, "Changed 1 subtitle. 3 left"),
    (u16(9001), 9500, "Changed 0 subtitles. 4 left"),
  )
  var editor = for_client([
    (1000, sign_end, 5),
    (2000, 3000, 20),
    (9500, 10_200, 11),
    (10_300, 12_000, 5),
    (20_000, 20_000, 5),
  ])
  var expected = editor.times()
  expected[2] = (start, 10_200)
  expect editor.signs() == ["×", "×»", "»!", "", "»!"]
  expect editor.press("F").contains(report) and editor.times() == expected
}

test "a fit goes by what a viewer sees, and nothing but the new time is saved differently" {
  text = "<i>De\u{301}ja\u{300}</i> <00:01.200>vu, non ?"
  var editor = Editor.open("WEBVTT\n\n00:01.000 --> 00:01.500\n{text}\n")
  _ = editor.press("f")
  expect editor.saved() == "WEBVTT\n\n00:01.000 --> 00:00:01.824\n{text}\n"
}

test "o shifts the selected subtitle and the rest, in one step to undo" {
  var editor = uncut_film()
  shifted = uncut_times[..2] + [(8500, 10_500), (12_500, 13_500)]
  screen = editor.press("jjo2.5\r")
  expect screen.contains("Shifted 2 subtitles.") and screen.contains("▶ 3")
  expect editor.times() == shifted and screen.contains("unsaved")
  expect not editor.press("u").contains("unsaved")
  expect editor.app.track.cues == uncut_film().app.track.cues
  expect editor.press("r").contains("▶ 3") and editor.times() == shifted
}

test "a shift may make an overlap, and reach the previous start" {
  (offset, start) = each(("-1.5", 4500), ("-3", 3000))
  var editor = uncut_film()
  expect editor.press("jjo{offset}\r").contains("▶ 3")
  expect editor.times() == uncut_times[..2] + [(start, start + 2000), (start + 4000, start + 5000)]
  expect editor.signs() == ["", "×", "×", ""]
}

test "a shift may reach either end of the film, and the timeline follows it" {
  (offset, ms) = each(("-1", -1000), ("999999:59:48.999", timecode.max_time - 11_000))
  var editor = uncut_film()
  screen = editor.press("o{offset}\r")
  expect screen.contains("Shifted 4 subtitles.") and screen.contains("┗━━━━━━━━┛")
  expect editor.times() == uncut_times.map(((from, to)) => (from + ms, to + ms))
  expect cue.have_same_content(document.parse(editor.saved()).cues, editor.app.track.cues)
}

test "a bad or refused offset changes nothing, and stays to be corrected" {
  (keys, offset, reason) = each(
    ("jj", "-3.001", "out of order"),
    ("", "-1.001", "outside the film"),
    ("", "999999:59:49", "outside the film"),
    ("jjj", "x", "Type an offset"),
    ("jjj", "-", "Type an offset"),
    ("jjj", "--1", "Type an offset"),
  )
  var editor = uncut_film()
  expect editor.press("{keys}o{offset}\r").contains(reason)
  expect editor.times() == uncut_times and editor.app.answer == offset
  expect editor.press("\x151\r").contains("Shifted")
  expect editor.press("uu").contains("nothing to undo")
}

test "a shift of zero leaves nothing to undo, and keeps what there is to redo" {
  zero = each("0", "", "-0")
  var editor = uncut_film()
  expect editor.press("jjjo{zero}\r").contains("Shifted 0 subtitles.")
  expect editor.press("u").contains("nothing to undo")
  expect editor.press("o+1:30\r").contains("Shifted 1 subtitle.")
  _ = editor.press(each("", "uo{zero}\rr"))
  expect editor.times() == uncut_times[..3] + [(100_000, 101_000)]
}

test "an anchor has to be unpinned before it's shifted" {
  var editor = uncut_film()
  expect editor.press("jjja\rko1\r").contains("Unpin it first") and editor.times() == uncut_times
  _ = editor.press("\x1b")
  expect editor.press("jxko1\r").contains("Shifted 2 subtitles.")
}

test "a shift takes word times along, and earlier times are saved as they were" {
  kept = "WEBVTT\n\n00:01.000 --> 00:02.000\nUn\n\n"
  var editor = Editor.open("{kept}00:03.000 --> 00:05.000\nDéjà <00:04.000>vu\n")
  _ = editor.press("jo0.25\r")
  expect editor.saved() == "{kept}00:00:03.250 --> 00:00:05.250\nDéjà <00:00:04.250>vu\n"
}

table Stroke | keys: Str {
  next       | "j"
  previous   | "k"
  warning    | "n"
  earlier    | "["
  later      | "]"
  shorter    | ","
  longer     | "."
  step       | "t"
  zoom_in    | "+++"
  zoom_out   | "----"
  split      | "s\r"
  split_late | "sjj\r"
  merge      | "m"
  pin_here   | "a\r"
  pin_zero   | "a0\r"
  pin_early  | "a0.002\r"
  pin_middle | "a6.5\r"
  pin_last   | "a999999:59:50\r"
  unpin      | "x"
  shift_back | "o-1\r"
  shift_on   | "o2.5\r"
  limits     | "D0.833\rG0.083\r"
  fit        | "f"
  fit_all    | "F"
  undo       | "u"
  redo       | "r"
  help       | "?"
}

// Overlapping cues can interleave when they're split, so this ignores the order.
fn all_words(cues: [Cue]) -> List<Text> {
  var text = cues.map(cue => copy cue.caption.text).join("\n")
  for tag in ["<b>", "</b>", "<i>", "</i>"] { text = text.replace(tag, "") }
  for letter in "出口はこちら".chars { text = text.replace("{letter}", " {letter} ") }
  sample_text.words_of(text).sorted()
}

type Side = Size where it <= 100

test "after any keys on any screen, every word is saved and all can be undone" (
  strokes: List<Stroke>,
  size: (Side, Side),
) {
  run_as_written()  // destination.tests has the disk's failures.
  var editor = Editor(awkward_cues())
  editor.session.resize(size)
  var versions: List<List<Cue>> = [awkward_cues()], position = 0
  for stroke in strokes.first_items(25) {
    anchors = editor.app.track.cues.filter(cue => cue.is_anchor and cue != editor.app.cue())
    _ = editor.press(stroke.keys)
    _ = editor.press("\x1b")
    cues = editor.app.track.cues
    match stroke {
      :undo => position = max(position - 1, 0)
      :redo => position = min(position + 1, versions.size - 1)
      else => {
        // Only F may move the end of an anchor that isn't selected.
        expect anchors.all(
          anchor => cues.any(
            cue => cue == anchor or (stroke is :fit_all and cue == Cue { ..anchor, end: cue.end })
          )
        )
        if cues != versions[position] {
          position += 1
          versions = versions[..position] + [copy cues]
        }
      }
    }

    expect cues == versions[position] and all_words(cues) == all_words(awkward_cues())
  }

  _ = editor.press("w")
  saved = document.parse(Fs.files["film.srt"]).cues
  expect saved.map(cue => (cue.start, cue.end))
    == versions[position].map(cue => (cue.start, cue.end))
  expect saved.is_sorted_by(cue => cue.start) and all_words(saved) == all_words(awkward_cues())

  _ = editor.press("u".repeat(25))
  expect editor.app.track.cues == awkward_cues()
}

table Filler | text: Str {
  words      | "some words "
  lines      | "a\n"
  chinese    | "字幕"
  marked     | "\u{200f}כן "
  styled     | "<i>a</i> "
  dashed     | "- a "
}

type Repeats = Size where it <= 300

test "the words on both sides of a split are on the screen, however long the text is" (
  before: (Filler, Repeats),
  after: (Filler, Repeats),
  size: (Side, Side),
) {
  lead = "{before.0.text.repeat(before.1)} left "
  text = "{lead}right {after.0.text.repeat(after.1)}"
  var editor = Editor([Cue(0, 1000, text)])
  editor.session.resize((40 + size.0, 12 + size.1))
  editor.app.choose_word(
    dividing.word_starts(text, :subrip).find(lead.size) else panic("it's a word")
  )
  expect editor.press("").words().list().join(" ").contains("left ┃ right")
}

test "no edit freezes the editor on a subtitle as long as a film's script" {
  var editor = Editor([Cue(0, 9000, each(Filler.all).text.repeat(10_000) + "end")])
  expect editor.press("sj\r").contains("1/2")
  expect editor.press("m.a1\ruw").contains("Saved 1 subtitle.")
}
