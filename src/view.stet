// What the screen shows.
import extra/term_ui as ui
import extra/tui { Style }
import ./app { App }
import ./cue_list
import ./keys
import ./palette { Look }
import ./timeline

const muted = Style { dim: true }
const emphasis = Style { bold: true, color: :cyan }

// This runs several times for each key, so the state may change only inside a handler.
pub fn show(edit app: App) {
  ui.intercept_keys(event => keys.handle(edit app, event))
  title_bar(app)
  ui.canvas(height: :fixed(timeline.height), (edit frame) => timeline.draw(edit frame, app))
  ui.canvas((edit frame) => cue_list.draw(edit frame, app))
  warning_counts(app)
  status_line(edit app)
}

fn title_bar(app: App) {
  ui.row(gap: 2, padding: (1, 0), style: Style { reverse: true }, () => {
    ui.label(app.name, style: Style { bold: true }, width: :fill)
    if app.is_modified { ui.label("unsaved") }
    ui.label("step {app.step.label}")
    ui.label("{app.selected + 1}/{app.track.cues.size}")
  })
}

// This is also the key to the colors.
fn warning_counts(app: App) {
  ui.row(gap: 3, () => {
    warning_count(:overlapping, app.warnings.count(warning => warning.overlaps), "overlapping")
    too_fast = app.warnings.count(warning => warning.is_too_fast)
    warning_count(:too_fast, too_fast, "over {app.limit} c/s")
  })
}

fn warning_count(look: Look, count: Int, label: Str) {
  style = if count == 0 { muted } else { Style { color: look.color } }
  ui.label("{look.sign} {count} {label}", style: style)
}

const key_hints = "↑↓ move  [ ] start  , . end  n warning  u undo  w save  q quit"
const quit_prompt = "Save before quitting?  y save  n discard  Esc stay"
const overwrite_prompt = "The file on disk has contents that you didn't open. Replace them?  y/n"

fn status_line(edit app: App) {
  if app.notice is some(notice) {
    ui.text(notice.text, style: Style { color: if notice.is_problem { :red } else { :green } })
  }

  match app.mode {
    :browsing | :finished => if app.notice is none { ui.label(key_hints, style: muted) }
    :asking(question) => ui.row(gap: 1, () => {
      ui.label(question.prompt, style: emphasis)
      default = app.default_answer(question)
      if ui.text_input("answer", edit app.answer, placeholder: default) { app.submit(question) }
    })
    :confirming_quit => ui.text(quit_prompt, style: emphasis)
    :confirming_overwrite(_) => ui.text(overwrite_prompt, style: emphasis)
  }
}
