// What each key does.
import extra/term_ui as ui
import extra/tui { Key }
import ./app { App, Saving }

const page_size = 10

// Returns true if the event was one of the editor's keys.
pub fn handle(edit app: App, event: tui.Event) -> Bool {
  key: Key = match event {
    :key(pressed, :plain) => pressed
    :key(:char('s'), :ctrl) if app.mode is :browsing => :char('w')
    // Left to the library, Ctrl-C would quit without asking about unsaved work.
    :key(:char('c'), :ctrl) => if app.mode is :browsing { :char('q') } else { :escape }
    else => return false
  }

  app.notice = none
  if key is :escape {
    app.mode = :browsing
    return true
  }

  is_handled = match app.mode {
    :browsing => handle_browsing(edit app, key)
    :splitting(word) => handle_splitting(edit app, key, word)
    :asking(_) => false  // The view's text input takes it.
    :reading_help => handle_help(edit app, key)
    :confirming_quit => handle_quit_question(edit app, key)
    :confirming_overwrite(_, saving) => handle_overwrite_question(edit app, key, saving)
    :finished => true
  }

  if app.mode is :finished { ui.quit() }
  is_handled
}

fn handle_browsing(edit app: App, key: Key) -> Bool {
  match key {
    :down | :right | :char('j') => app.move_by(1)
    :up | :left | :char('k') => app.move_by(-1)
    :page_down => app.move_by(page_size)
    :page_up => app.move_by(-page_size)
    :end => app.move_by(app.track.cues.size)
    :home => app.move_by(-app.track.cues.size)
    :char('+' | '=') => app.viewport.zoom_in()
    :char('-') => app.viewport.zoom_out()
    :char('g') => app.ask(:time_to_show)
    :char('n') => app.go_to_warning(:later)
    :char('N') => app.go_to_warning(:earlier)
    :char('c') => app.ask(:speed_limit)
    :char('D') => app.ask(:least_duration)
    :char('G') => app.ask(:least_gap)
    :char('[') => app.nudge(:start, :earlier)
    :char(']') => app.nudge(:start, :later)
    :char(',') => app.nudge(:end, :earlier)
    :char('.') => app.nudge(:end, :later)
    :char('t') => app.change_step()
    :char('s') => app.begin_split()
    :char('m') => app.merge()
    :char('a') => app.ask(:pin_time)
    :char('x') => app.unpin()
    :char('o') => app.ask(:offset)
    :char('f') => app.fit_selected()
    :char('F') => app.fit_all()
    :char('u') => app.undo()
    :char('r') => app.redo()
    :char('w') => app.save()
    :char('W') => app.ask(:file_name)
    :char('?') | :function(1) => app.mode = :reading_help
    :char('q') => app.quit()
    else => return false
  }

  true
}

fn handle_splitting(edit app: App, key: Key, word: Size) -> Bool {
  match key {
    :right | :down | :char('j') => app.choose_word(word + 1)
    :left | :up | :char('k') => app.choose_word(word - 1)
    :enter | :char('s') => app.split(word)
    else => return false
  }

  true
}

// The dialog scrolls by the page keys, if the terminal is too short for it.
fn handle_help(edit app: App, key: Key) -> Bool {
  if key is :page_up | :page_down { return false }
  app.mode = :browsing
  true
}

fn handle_quit_question(edit app: App, key: Key) -> Bool {
  match key {
    :char('y') => app.save(Saving { then_quit: true })
    :char('n') => app.mode = :finished
    else => return false
  }

  true
}

fn handle_overwrite_question(edit app: App, key: Key, saving: Saving) -> Bool {
  match key {
    :char('y') => app.save(saving, overwrite: true)
    :char('n') => app.mode = :browsing
    else => return false
  }

  true
}
