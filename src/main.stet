// retime FILE [-o FILE] [--cps SPEED] [--least SECONDS] [--gap SECONDS]
//
// Edits the timing of a subtitle file, on the whole terminal.
import cli
import io
import screen_io { ScreenIo }
import sockets
import tasks
import terminal
import unix
import extra/term_ui as ui
import ./app { App }
import ./destination { Destination }
import ./document
import ./seconds { Seconds }
import ./speed
import ./view
import ./warnings { Limits }

// Nothing is written except by a save or a rescue, which read their bytes back first.
claim never uses files except [files.read, Destination.save, Destination.rescue]

// Edits the timing of the subtitles in FILE, which is SubRip (.srt) or WebVTT (.vtt).
data Options {
  file: cli.File,
  output: cli.File?,  // save to this file, and leave the one that was opened alone
  cps: speed.Limit = speed.default_limit,  // warn above this many characters a second
  least: Seconds = seconds.zero,  // warn if a subtitle lasts less than this, unless it's 0
  gap: Seconds = seconds.zero,  // warn if the gap after a subtitle is less than this, unless it's 0
}

Options is cli.Cli {
  file as "FILE",
  output as "-o --output",
  cps as "--cps SPEED",
  least as "--least SECONDS",
  gap as "--gap SECONDS"
}

// How long the program has to finish after a signal such as SIGTERM. With any limit, a frozen
// terminal or a slow disk could end it before its edits were rescued.
const time_to_stop = forever

// The signals that end a program and can be caught, apart from the four that `full_screen` catches.
const other_signals = unix.SignalKind.all.filter(
  kind => kind.can_be_received
    and kind is not (:term | :int | :hup | :quit)
    and kind is not (:winch | :chld | :cont | :tstp)
)

// Takes over the terminal, runs the view until it ends, and then puts the terminal back.
fn run_on_screen(edit app: App) -> ui.Ending {
  ((ending, other), received) = sockets.receive_signals(other_signals, others => {
    terminal.full_screen(time_to_stop, screen => with ScreenIo = screen.io() {
      outcome = tasks.race(() => run_view(edit app), () => others.next())

      // This is done here, where a second signal is still caught.
      if outcome.0 is :interrupted and app.is_modified {
        tasks.uncanceled(time_to_stop, () => rescue(app))
      }

      outcome
    })
  })

  // If a signal stopped the program, it exits by that signal once main has returned.
  if (received else other) is some(signal) { Signals.exit_with_signal(signal) }
  ending
}

fn run_view(edit app: App) -> ui.Ending {
  options = ui.Options { uses_mouse: false, uses_alt: false }
  ui.run(edit app, options, (edit draft, edit provider) => with ui.View = edit provider {
    view.show(edit draft)
  })
}

// The log is shown once the screen has been left.
fn rescue(app: App) {
  path = app.rescue() catch e {
    return Log.line("retime: couldn't rescue the unsaved edits: {e}")
  }

  Log.line("retime: the unsaved edits are in {path}")
}

fn main() -> u8 {
  options = cli.read<Options>("retime") catch e { return cli.report(e) }
  bytes = io.read(options.file.path()) catch e { return io.report(1, "retime: {e}") }
  opened = document.parse(bytes) catch e {
    return io.report(1, "retime: can't open {options.file}: {e}")
  }

  target = options.output else options.file
  file = Destination(target.path(), opened.layout, bytes, options.file.path())
  file.check_place(target.path()) catch e {
    return io.report(1, "retime: can't save to {target}: {e}. Name a file with -o")
  }

  var app =
    App(opened.cues, file, Limits { speed: options.cps, least: options.least, gap: options.gap })
  ending = run_on_screen(edit app) catch e {
    return io.report(1, "retime: can't use the terminal: {e}")
  }

  if ending is :quit { 0 } else { 1 }
}
