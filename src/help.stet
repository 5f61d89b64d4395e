// The page that lists every key.
import unicode
import extra/term_ui as ui
import extra/tui { Run, Style }

const keys = [
  ("↑ ↓ ← →  k j", "Previous or next subtitle"),
  ("PgUp PgDn", "Ten at a time"),
  ("Home End", "First or last"),
  ("g", "Go to a time"),
  ("n N", "Next or previous warning"),
  ("+ -", "Zoom the timeline"),
  ("[ ]", "Start earlier or later"),
  (", .", "End earlier or later"),
  ("t", "Change how far those move: 0.1 s, 1 s, 1 ms or 10 ms"),
  ("s", "Split at a word"),
  ("m", "Merge with the next"),
  ("a", "Pin as an anchor at a time, and stretch the rest to fit"),
  ("x", "Unpin"),
  ("o", "Shift this subtitle and the rest by an offset"),
  ("c", "Choose the reading speed"),
  ("D G", "Choose the least duration or the least gap"),
  ("f F", "Fit this subtitle, or all of them, to those limits"),
  ("u r", "Undo or redo"),
  ("w  Ctrl-S", "Save"),
  ("W", "Save under another name"),
  ("q  Ctrl-C", "Quit"),
]

pub fn show() {
  ui.dialog("help", "Keys (Esc closes this)", width: :fixed(74), () => {
    for (names, action) in keys {
      name_run = Run { text: unicode.pad_end(" {names}", 15), style: Style { bold: true } }
      ui.styled_text([name_run, Run { text: action }])
    }
  })
}
