// The timeline: a ruler, the subtitles as blocks, and a map of the whole film.
import unicode
import extra/tui { Frame, Style }
import ./app { App }
import ./palette { Look }
import ./timecode
import ./viewport { Window }
import ./warnings { Warning }

const label_row = 0
const ruler_row = 1
const first_lane_row = 2
const lane_count = 2
const selection_row = first_lane_row + lane_count
const map_row = selection_row + 1
pub const height = map_row + 1

const tick_spacing = 10
const muted = Style { dim: true }

pub fn draw(edit frame: Frame, app: App) {
  if frame.columns == 0 { return }
  window = app.viewport.window(app.cue(), frame.columns)
  draw_ruler(edit frame, window)
  draw_cues(edit frame, app, window)
  draw_selection(edit frame, app, window)
  draw_map(edit frame, app, window)
  draw_anchors(edit frame, app, window)
}

fn draw_ruler(edit frame: Frame, window: Window) {
  frame.put(0, ruler_row, "─".repeat(window.columns), muted)
  var free_from = 0
  for column in 0..window.columns {
    if (window.first + column) % tick_spacing != 0 { continue }
    frame.put(column, ruler_row, "┴", muted)
    time = timecode.Time.of((window.first + column) * window.scale) else continue
    label = timecode.format_briefly(time)
    if column >= free_from and column + label.size <= window.columns {
      frame.put(column, label_row, label, muted)
      free_from = column + label.size + 1
    }
  }
}

data Block { index: Size, lane: Size, left: Int, right: Int, look: Look }

// A cue that starts before another has ended goes in the lane below, and the time that they share
// is marked on the ruler.
fn draw_cues(edit frame: Frame, app: App, window: Window) {
  var lane_ends: [timecode.Time; lane_count] = [0; lane_count], blocks = List<Block>()
  for index, cue in app.track.cues {
    if window.column_of(cue.start) >= window.columns { break }
    shared_end = min(cue.end, lane_ends.max() else 0)
    if cue.start < shared_end and window.columns_of(cue.start, shared_end) is some((left, right)) {
      style = Style { color: Look.overlapping.color, bold: true }
      frame.put(left, ruler_row, palette.overlap_sign.repeat(right - left), style)
    }

    lane = lane_ends.find_where(end => end <= cue.start) else lane_count - 1
    lane_ends[lane] = max(lane_ends[lane], cue.end)
    if window.columns_of(cue.start, cue.end) is some((left, right)) {
      blocks.push(Block { index, lane, left, right, look: palette.look_of(app.warnings[index]) })
    }
  }

  // Where blocks share a column, a warning has to end up on top.
  blocks.sort_by(block => (Int(block.look), block.index == app.selected))
  for block in blocks { draw_block(edit frame, app, block) }
}

fn draw_block(edit frame: Frame, app: App, block: Block) {
  width = block.right - block.left
  var label = "▏"
  if width > 1 {
    text = app.track.cues[block.index].caption.visible_line()
    signs = palette.signs_of(app.warnings[block.index])
    label.add(unicode.fit("{signs}{text}", width - 1, ellipsis: ""))
  }

  color: tui.Color = if block.look is :fine { :cyan } else { block.look.color }
  style = Style { color, reverse: true, bold: block.index == app.selected }
  frame.put(block.left, first_lane_row + block.lane, label, style)
}

fn draw_selection(edit frame: Frame, app: App, window: Window) {
  (left, right) = window.columns_of(app.cue().start, app.cue().end) else return
  bracket = if right - left == 1 {
    "▲"
  } else {
    opening = if window.column_of(app.cue().start) < 0 { "━" } else { "┗" }
    closing = if window.column_of(app.cue().end) > window.columns { "━" } else { "┛" }
    "{opening}{"━".repeat(right - left - 2)}{closing}"
  }

  frame.put(left, selection_row, bracket, Style { bold: true })
}

// The whole film on one row, with its warnings and the part that the timeline shows.
fn draw_map(edit frame: Frame, app: App, window: Window) {
  scale = map_scale(app, window)
  var marks: List<Warning?> = List.filled(window.columns, none)
  for index, cue in app.track.cues {
    warning = app.warnings[index]
    edit worst = marks[cue.start / scale]
    worst_look = palette.look_of(worst else Warning {})
    if Int(palette.look_of(warning)) >= Int(worst_look) { worst = warning }
  }

  first_shown = window.first * window.scale / scale
  last_shown = (window.first + window.columns) * window.scale / scale
  for column, worst in marks {
    is_shown = first_shown <= column <= last_shown
    warning = worst else Warning {}
    (look, signs) = (palette.look_of(warning), palette.signs_of(warning))
    sign = if worst is none { " " } else if look is :fine { "·" } else { signs.first_chars(1) }
    frame.put(column, map_row, sign, Style {
      color: look.color,
      reverse: is_shown,
      dim: look is :fine,
    })
  }
}

// Milliseconds in a column of the map.
fn map_scale(app: App, window: Window) -> Int {
  app.track.cues[app.track.cues.size - 1].start / window.columns + 1
}

fn draw_anchors(edit frame: Frame, app: App, window: Window) {
  for cue in app.track.cues {
    if not cue.is_anchor { continue }
    frame.put(window.column_of(cue.start), ruler_row, palette.anchor_sign, palette.anchor_style)
    frame.put(
      cue.start / map_scale(app, window),
      map_row,
      palette.anchor_sign,
      palette.anchor_style,
    )
  }
}
