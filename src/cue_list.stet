// The list of subtitles, with a row for each.
import unicode
import extra/tui { Frame, Style }
import ./app { App }
import ./palette
import ./speed
import ./timecode

data Row {
  number: Text,
  pin: Text = " ",
  start: Text,
  end: Text,
  speed: Text,
  signs: Text,
  text: Text,
}

// The selected row stays in the middle, so that its neighbors can always be seen.
pub fn draw(edit frame: Frame, app: App) {
  cues = app.track.cues
  heading = Row { number: "#", start: "Start", end: "End", speed: "c/s", signs: "", text: "Text" }
  frame.put(2, 0, heading.format(app), Style { dim: true })

  height = max(frame.rows - 1, 0)
  first = max(min(app.selected - height / 2, cues.size - height), 0)
  for index in first..min(first + height, cues.size) {
    cue = cues[index]
    look = palette.look_of(app.warnings[index])
    row = Row {
      number: "{index + 1}",
      pin: if cue.is_anchor { palette.anchor_sign } else { " " },
      start: timecode.format(cue.start),
      end: timecode.format(cue.end),
      speed: speed.describe(cue),
      signs: palette.signs_of(app.warnings[index]),
      text: cue.caption.visible_line(),
    }

    is_selected = index == app.selected
    line = unicode.fit("{if is_selected { "▶" } else { " " }} {row.format(app)}", frame.columns)
    frame.put(0, index - first + 1, line, Style { color: look.color, reverse: is_selected })
  }
}

fn Row.format(self, app: App) -> Text {
  cues = app.track.cues
  time_width = timecode.format(cues[cues.size - 1].end).size
  number = @number.pad_start("{cues.size}".size)
  times = "{@start.pad_end(time_width)}  {@end.pad_end(time_width)}"

  // There's room for the sign of each warning that's switched on.
  signs = unicode.pad_end(@signs, 2 + [app.limits.least, app.limits.gap].count(time => time.ms > 0))
  "{number} {@pin}{times} {unicode.pad_start(@speed, 5)} {signs} {@text}"
}
