// These tests type at the editor and read its screen, with no terminal.
import ./cue { Cue }
import ./track { Track }

const up = "\x1b[A"
const down = "\x1b[B"
const end = "\x1b[F"

type Editor { app: App, session: ui.Session }

fn Editor.new(take cues: List<Cue>) -> Editor {
  Editor { app: App("film.srt", Track(cues)), session: ui.Session.new((80, 24)) }
}

fn Editor.frame(edit self) -> tui.Frame {
  @session.render((edit provider) => with ui.View = edit provider { show(edit @app) })
}

// Types the keys, and returns the text on the screen.
fn Editor.press(edit self, typed: Str) -> Text {
  @session.send_keys(typed, uses_alt: false)
  @frame().text()
}

fn sample() -> Editor {
  Editor([
    Cue(1000, 3000, "Good morning."),
    Cue(4000, 6000, "<i>Did you sleep\nat all?</i>"),
    Cue(7000, 9000, "Not a wink."),
  ])
}

test "the list shows each subtitle's times and text" {
  var editor = sample()
  expect editor.press("").contains("▶ 1  00:00:01.000  00:00:03.000  Good morning.")
}

test "the selection moves, and stops at the ends" {
  var editor = sample()
  expect editor.press(down).contains("▶ 2")
  expect editor.press("jjj").contains("▶ 3")
  expect editor.press("k{up}{up}").contains("▶ 1")
}

test "a long list scrolls to the selection" {
  var editor = Editor(List.filled_by(500, i => Cue(i * 1000, i * 1000 + 900, "Line {i + 1}")))
  expect editor.press(end).contains("Line 500")
}

test "edges are nudged by the chosen step" {
  var editor = sample()
  expect editor.press("]]..[,.").contains("00:00:01.100  00:00:03.200")
  expect editor.press("t.").contains("00:00:01.100  00:00:04.200")
  expect editor.press("t[t[").contains("00:00:01.089  00:00:04.200")
  expect editor.press("").contains("step 10 ms")
}

test "a refused edit says why, until the next key" {
  var editor = sample()
  expect editor.press("t]]").contains("no time on the screen")
  expect not editor.press("j").contains("no time on the screen")
}
