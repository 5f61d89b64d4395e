// Types at the editor and reads its screen, with no terminal. The tests in this folder share it.
import io
import extra/term_ui as ui
import extra/tui
import /src/app { App }
import /src/cue { Cue }
import /src/destination { Destination }
import /src/document { Layout }
import /src/timeline
import /src/view
import /src/warnings { Limits }

pub const up = "\x1b[A"
pub const down = "\x1b[B"
pub const left = "\x1b[D"
pub const right = "\x1b[C"
pub const page_up = "\x1b[5~"
pub const page_down = "\x1b[6~"
pub const home = "\x1b[H"
pub const end = "\x1b[F"
pub const f1 = "\x1bOP"

// A terminal's width or height, for a test that draws one.
pub type Side = Size where it <= 100

pub data Editor { app: App, session: ui.Session }

// The cues needn't be ones that a file could give. They're saved as SubRip.
pub fn Editor.new(take cues: List<Cue>) -> Editor {
  editor_of(cues, document.parse("1\n00:00:00,000 --> 00:00:01,000\n").layout)
}

pub fn Editor.open(file: Str) -> Editor {
  opened = document.parse(file)
  editor_of(opened.cues, opened.layout)
}

fn editor_of(take cues: List<Cue>, take layout: Layout) -> Editor {
  Editor {
    app: App(cues, Destination("film.srt", layout, [], "film.srt"), Limits {}),
    session: ui.Session.new((80, 24)),
  }
}

// Types the keys, and returns the text on the screen.
pub fn Editor.press(edit self, typed: Str) -> Text {
  @session.send_keys(typed, uses_alt: false)
  @frame().text()
}

pub fn Editor.frame(edit self) -> tui.Frame {
  @session.render((edit provider) => with ui.View = edit provider { view.show(edit @app) })
}

// Returns the timeline's rows, apart from its map.
pub fn Editor.timeline(edit self, typed: Str) -> List<Text> {
  @press(typed).lines()[1..timeline.height].map(line => copy line.trim_end())
}

// Returns the signs in each row of the list.
pub fn Editor.signs(edit self) -> List<Text> {
  @press("")
    .lines()[timeline.height + 2..]
    .first_items(@app.track.cues.size)
    .map(
      row => row.words()
        .filter(word => "×»!~".chars.any(sign => word.starts_with("{sign}")))
        .join("")
    )
}

// Returns the color of the last place on the screen that has this text.
pub fn Editor.color_of(edit self, text: Str) -> tui.Color? {
  runs = @frame().runs().flatten()
  runs.last_where(run => run.text.contains(text))?.style.color
}

// Returns the color of this text in the timeline's first lane, on the map and in the list's first
// row.
pub fn Editor.colors_of(edit self, text: Str) -> List<tui.Color?> {
  rows = @frame().runs()
  [3, timeline.height, timeline.height + 2].map(
    row => rows[row].first_where(run => run.text.contains(text))?.style.color
  )
}

pub fn Editor.times(self) -> List<(Int, Int)> { @app.track.cues.map(cue => (cue.start, cue.end)) }

pub fn Editor.texts(self) -> List<Text> { @app.track.cues.map(cue => copy cue.caption.text) }

// Saves, and returns the file.
pub fn Editor.saved(edit self) -> Text {
  expect @press("w").contains("Saved")
  io.read_text("film.srt")
}
