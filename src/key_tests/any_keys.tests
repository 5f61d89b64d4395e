// The rules that hold after any run of keys.
import system { FakeDisk }
import /src/cue { Cue }
import /src/document
import /src/sample_text
import ./driver { Editor, Side }
import ./films { awkward_cues }

with Fs, Disk, FileInfo, FileControl = FakeDisk.new()

table Stroke | keys: Str {
  next       | "j"
  previous   | "k"
  warning    | "n"
  earlier    | "["
  later      | "]"
  shorter    | ","
  longer     | "."
  step       | "t"
  zoom_in    | "+++"
  zoom_out   | "----"
  split      | "s\r"
  split_late | "sjj\r"
  merge      | "m"
  pin_here   | "a\r"
  pin_zero   | "a0\r"
  pin_early  | "a0.002\r"
  pin_middle | "a6.5\r"
  pin_last   | "a999999:59:50\r"
  unpin      | "x"
  shift_back | "o-1\r"
  shift_on   | "o2.5\r"
  limits     | "D0.833\rG0.083\r"
  fit        | "f"
  fit_all    | "F"
  undo       | "u"
  redo       | "r"
  help       | "?"
}

// Overlapping cues can interleave when they're split, so this ignores the order.
fn all_words(cues: [Cue]) -> List<Text> {
  var text = cues.map(cue => copy cue.caption.text).join("\n")
  for tag in ["<b>", "</b>", "<i>", "</i>"] { text = text.replace(tag, "") }
  for letter in "出口はこちら".chars { text = text.replace("{letter}", " {letter} ") }
  sample_text.words_of(text).sorted()
}

test "after any keys on any screen, every word is saved and all can be undone" (
  strokes: List<Stroke>,
  size: (Side, Side),
) {
  run_as_written()  // destination.tests has the disk's failures.
  var editor = Editor(awkward_cues())
  editor.session.resize(size)
  var versions: List<List<Cue>> = [awkward_cues()], position = 0
  for stroke in strokes.first_items(25) {
    anchors = editor.app.track.cues.filter(cue => cue.is_anchor and cue != editor.app.cue())
    _ = editor.press(stroke.keys)
    _ = editor.press("\x1b")
    cues = editor.app.track.cues
    match stroke {
      :undo => position = max(position - 1, 0)
      :redo => position = min(position + 1, versions.size - 1)
      else => {
        // Only F may move the end of an anchor that isn't selected.
        expect anchors.all(
          anchor => cues.any(
            cue => cue == anchor or (stroke is :fit_all and cue == Cue { ..anchor, end: cue.end })
          )
        )
        if cues != versions[position] {
          position += 1
          versions = versions[..position] + [copy cues]
        }
      }
    }

    expect cues == versions[position] and all_words(cues) == all_words(awkward_cues())
  }

  _ = editor.press("w")
  saved = document.parse(Fs.files["film.srt"]).cues
  expect saved.map(cue => (cue.start, cue.end))
    == versions[position].map(cue => (cue.start, cue.end))
  expect saved.is_sorted_by(cue => cue.start) and all_words(saved) == all_words(awkward_cues())

  _ = editor.press("u".repeat(25))
  expect editor.app.track.cues == awkward_cues()
}
