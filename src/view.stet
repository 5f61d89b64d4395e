// What the screen shows.
import extra/term_ui as ui
import extra/tui { Style }
import ./app { App }
import ./cue_list
import ./keys

const muted = Style { dim: true }
const question = Style { bold: true, color: :cyan }

// This runs several times for each key, so the state may change only inside a handler.
pub fn show(edit app: App) {
  ui.intercept_keys(event => keys.handle(edit app, event))
  title_bar(app)
  ui.canvas((edit frame) => cue_list.draw(edit frame, app))
  status_line(app)
}

fn title_bar(app: App) {
  ui.row(gap: 2, padding: (1, 0), style: Style { reverse: true }, () => {
    ui.label(app.name, style: Style { bold: true }, width: :fill)
    if app.is_modified { ui.label("unsaved") }
    ui.label("step {app.step.label}")
    ui.label("{app.selected + 1}/{app.track.cues.size}")
  })
}

fn status_line(app: App) {
  if app.notice is some(notice) {
    ui.text(notice.text, style: Style { color: if notice.is_problem { :red } else { :green } })
  }

  match app.mode {
    :browsing | :finished =>
      ui.label("↑↓ move  [ ] start  , . end  u undo  w save  q quit", style: muted)
    :confirming_quit =>
      ui.text("Save before quitting?  y save  n discard  Esc stay", style: question)
    :confirming_overwrite(_) => {
      ui.text(
        "The file on disk has contents that you didn't open. Replace them?  y/n",
        style: question,
      )
    }
  }
}
