// The list of subtitles, with a row for each.
import extra/tui { Frame, Style }
import ./app { App }
import ./markup
import ./timecode

// The selected row stays in the middle, so that its neighbors can always be seen.
pub fn draw(edit frame: Frame, app: App) {
  cues = app.track.cues
  number_width = "{cues.size}".size
  time_width = timecode.format(cues[cues.size - 1].end).size
  heading = "  {"#".pad_start(number_width)}  {"Start".pad_end(time_width)}  {"End".pad_end(time_width)}  Text"
  frame.put(0, 0, heading, Style { dim: true })

  height = max(frame.rows - 1, 0)
  first = max(min(app.selected - height / 2, cues.size - height), 0)
  for index in first..min(first + height, cues.size) {
    cue = cues[index]
    is_selected = index == app.selected
    cells = [
      "{if is_selected { "▶" } else { " " }} {"{index + 1}".pad_start(number_width)}",
      timecode.format(cue.start).pad_end(time_width),
      timecode.format(cue.end).pad_end(time_width),
      markup.visible_text(cue.caption.text).replace("\n", " / "),
    ]
    row = tui.truncate(cells.join("  "), frame.columns)
    frame.put(0, index - first + 1, row, Style { reverse: is_selected })
  }
}
