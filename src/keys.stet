// What each key does.
import extra/term_ui as ui
import extra/tui { Key }
import ./app { App }

const page_size = 10

// Returns true if the event was one of the editor's keys.
pub fn handle(edit app: App, event: tui.Event) -> Bool {
  :key(key, :plain) = event else return false
  app.notice = none
  handle_browsing(edit app, key)
}

fn handle_browsing(edit app: App, key: Key) -> Bool {
  match key {
    :down | :right | :char('j') => app.move_by(1)
    :up | :left | :char('k') => app.move_by(-1)
    :page_down => app.move_by(page_size)
    :page_up => app.move_by(-page_size)
    :end => app.move_by(app.track.cues.size)
    :home => app.move_by(-app.track.cues.size)
    :char('[') => app.nudge(:start, :earlier)
    :char(']') => app.nudge(:start, :later)
    :char(',') => app.nudge(:end, :earlier)
    :char('.') => app.nudge(:end, :later)
    :char('t') => app.change_step()
    :char('q') => ui.quit()
    else => return false
  }

  true
}
