// What the screen shows.
import unicode
import extra/term_ui as ui
import extra/tui { Frame, Run, Style }
import ./app { App }
import ./cue_list
import ./dividing { Halves }
import ./file_format { Format }
import ./help
import ./keys
import ./markup
import ./palette
import ./timeline
import ./warnings { Warning }

const muted = Style { dim: true }
const emphasis = Style { bold: true, color: :cyan }

// This runs several times for each key, so the state may change only inside a handler.
pub fn show(edit app: App) {
  ui.intercept_keys(event => keys.handle(edit app, event))
  title_bar(app)
  ui.canvas((edit frame) => timeline_and_list(edit frame, app))
  ui.separator()
  selected_text(app)
  counts(app)
  status_line(edit app)
}

fn title_bar(app: App) {
  ui.row(gap: 2, padding: (1, 0), style: Style { reverse: true }, () => {
    ui.label(app.name(), style: Style { bold: true }, width: :fill)
    if app.is_modified { ui.label("unsaved") }
    ui.label("step {app.step.label}")
    ui.label("{app.selected + 1}/{app.track.cues.size}")
  })
}

// These share one canvas so that both give way on a short terminal, and a question is always seen.
fn timeline_and_list(edit frame: Frame, app: App) {
  timeline.draw(edit frame, app)
  var list = Frame.new((frame.columns, max(frame.rows - timeline.height, 0)))
  cue_list.draw(edit list, app)
  frame.put_frame(0, timeline.height, list)
}

const max_text_rows = 6

fn selected_text(app: App) {
  if app.mode is :splitting(word) { return split_preview(app.halves(word), app.format()) }

  // Most subtitles have two lines, and keeping room for those stops the list from jumping about.
  text = markup.visible_text(app.cue().caption.text, app.format())
  padded = if text.has('\n') { text } else { "{text}\n " }
  ui.column(height: :at_most(max_text_rows), padding: (2, 0), () => ui.text(padded))
}

// How much is shown on each side of a split, so that a long text can't push it off the screen.
const preview_lines = 2
const preview_columns = 60

fn split_preview(halves: Halves, format: Format) {
  first = markup.visible_text(halves.first, format)
  second = markup.visible_text(halves.second, format)
  (above, below) = (first.lines(), second.lines())
  before =
    above.last_items(preview_lines).map(line => unicode.truncate_start(line, preview_columns))
  after = below.first_items(preview_lines).map(line => unicode.truncate(line, preview_columns))
  opening = if above.size > preview_lines { "… " } else { "" }
  closing = if below.size > preview_lines { " …" } else { "" }
  ui.column(padding: (2, 0), () => ui.styled_text([
    Run { text: "{opening}{before.join("\n")}" },
    Run { text: " ┃ {after.join("\n")}{closing}", style: emphasis },
  ]))
}

// This is also the key to the colors.
fn counts(app: App) {
  ui.row(gap: 3, () => {
    overlapping = app.warnings.count(warning => warning.overlaps)
    warning_count(Warning { overlaps: true }, overlapping, "overlapping")
    too_fast = app.warnings.count(warning => warning.is_too_fast)
    warning_count(Warning { is_too_fast: true }, too_fast, "over {app.limits.speed} c/s")
    anchors = app.track.cues.count(cue => cue.is_anchor)
    ui.label(
      "{palette.anchor_sign} {anchors} pinned",
      style: if anchors == 0 { muted } else { palette.anchor_style },
    )
  })

  // One row of 80 columns has no room for more.
  ui.row(gap: 3, () => {
    (least, gap) = (app.limits.least, app.limits.gap)
    if least.ms > 0 {
      too_brief = app.warnings.count(warning => warning.is_too_brief)
      warning_count(Warning { is_too_brief: true }, too_brief, "shorter than {least} s")
    }

    if gap.ms > 0 {
      too_close = app.warnings.count(warning => warning.is_too_close)
      warning_count(Warning { is_too_close: true }, too_close, "closer than {gap} s")
    }
  })
}

fn warning_count(kind: Warning, count: Int, label: Str) {
  style = if count == 0 { muted } else { Style { color: palette.look_of(kind).color } }
  ui.label("{palette.signs_of(kind)} {count} {label}", style: style)
}

const key_hints = "? help  [ ] start  , . end  s split  m merge  a pin  n warning  w save  q quit"
const split_prompt = "Split at which word?  ←→ choose  Enter split  Esc cancel"
const quit_prompt = "Save before quitting?  y save  n discard  Esc stay"

fn status_line(edit app: App) {
  if app.notice is some(notice) {
    ui.text(notice.text, style: Style { color: if notice.is_problem { :red } else { :green } })
  }

  match app.mode {
    :browsing | :finished => if app.notice is none { ui.label(key_hints, style: muted) }
    :splitting(_) => ui.text(split_prompt, style: emphasis)
    :asking(question) => {
      ui.text(question.prompt, style: emphasis)
      default = app.default_answer(question)
      if ui.text_input("answer", edit app.answer, placeholder: default) { app.submit(question) }
    }
    :reading_help => help.show()
    :confirming_quit => ui.text(quit_prompt, style: emphasis)
    :confirming_overwrite(conflict, _) => ui.text("{conflict.question}  y/n", style: emphasis)
  }
}
