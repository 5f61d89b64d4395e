// These tests run the real main on a simulated machine, with a terminal and a disk.
import extra/tui
import server/scenarios { CommandResult, HostProcess, becomes_true, run_command, start_command }

const film = """
  1
  00:00:01,000 --> 00:00:03,000
  Good morning.

  2
  00:00:04,000 --> 00:00:06,000
  <i>Καλημέρα</i> おはよう

  """

fn with_film(scene: fn()) {
  scenarios.run(main, autostart: false, files: [("film.srt", film), ("notes.txt", "Hi")], scene)
}

fn screen(editor: HostProcess) -> Text {
  var pane = tui.Pane.new(80, 24, 0)
  _ = pane.push(editor.terminal_output().bytes)
  pane.frame(0).text()
}

// Types the keys, and waits for the screen to show the text.
fn press(editor: HostProcess, keys: Str, expected: Str) {
  editor.type_text(keys)
  expect becomes_true(5s, () => screen(editor).contains(expected))
}

fn open(arguments: Str = "film.srt") -> HostProcess {
  editor = start_command(arguments, has_terminal: true)
  press(editor, "", "Good morning.")
  editor
}

test "a file is shown until q is pressed" with scenarios {
  with_film(() => {
    editor = open()
    press(editor, "j", "▶ 2")
    editor.type_text("q")
    expect editor.wait_for_exit(5s) == 0
  })
}

test "it says why it can't start" with scenarios {
  with_film(() => {
    expect run_command("gone.srt")
      == CommandResult { exit_code: 1, stderr: "retime: \"gone.srt\": no such file or folder\n" }
    expect run_command("notes.txt") == CommandResult {
      exit_code: 1,
      stderr: "retime: can't open notes.txt: it has no subtitles\n",
    }

    expect run_command("film.srt").stderr.contains("can't use the terminal")
    expect run_command("").exit_code == 2
  })
}
