// These tests run the real main on a simulated machine, with a terminal and a disk.
import extra/tui
import server/scenarios {
  CommandResult, HostProcess, becomes_true, main_host, read_file, read_file_bytes, run_command,
  start_command, write_file,
}
import ./encoding { Encoding }
import ./file_format { Format }

const film = """
  1
  00:00:01,000 --> 00:00:03,000
  Good morning.

  2
  00:00:04,000 --> 00:00:06,000
  <i>Καλημέρα</i> おはよう

  """

const nudged_film = film.replace("00:00:01,000", "00:00:01,100")

const web_film = "WEBVTT\n\n00:00:01.000 --> 00:00:02.000\nGood morning.\n"

fn short_film(end: Str) -> Text { "1\n00:00:01,000 --> 00:00:0{end}\nGood morning.\n" }

fn with_files(scene: fn()) {
  short = short_film("2,000")
  files = [("film.srt", film), ("a.srt", short[..]), ("notes.txt", "Hi")]
  scenarios.run(main, autostart: false, files: files.map(x => (x.0, x.1.bytes)), scene)
}

fn screen(editor: HostProcess) -> Text {
  var pane = tui.Pane.new(80, 24, 0)
  _ = pane.push(editor.terminal_output().bytes)
  pane.frame(0).text()
}

fn top_line(editor: HostProcess) -> Text { screen(editor).lines()[0] }

// Types the keys, and waits for the screen to show the text.
fn press(editor: HostProcess, keys: Str, expected: Str) {
  editor.type_text(keys)
  expect becomes_true(5s, () => screen(editor).contains(expected))
}

fn open(arguments: Str = "film.srt") -> HostProcess {
  editor = start_command(arguments, has_terminal: true)
  press(editor, "", "Good morning.")
  editor
}

// Expects the editor to give up though it has a terminal, and returns what it printed there.
fn refused_start(arguments: Str) -> Text {
  editor = start_command(arguments, has_terminal: true)
  expect editor.wait_for_exit(5s) == 1
  editor.terminal_output()
}

// Ends the editor by a signal, or else by closing its terminal, and returns what it printed.
fn interrupt(editor: HostProcess, signal: unix.SignalKind? = none, wait: Duration = 10s) -> Text {
  if signal is some(kind) { editor.signal(kind) } else { editor.close_input() }
  expect editor.wait_for_exit(wait) is some(code) and code != 0
  editor.stderr() + editor.terminal_output()
}

fn file_names() -> List<Text> {
  var names = List<Text>()
  main_host().edit_disk(disk => names = disk.files.keys().sorted())
  names
}

test "a file is shown until q is pressed" with scenarios {
  with_files(() => {
    editor = open()
    press(editor, "j", "▶ 2")
    editor.type_text("q")
    expect editor.wait_for_exit(5s) == 0
  })
}

test "it says why it can't start" with scenarios {
  with_files(() => {
    expect run_command("gone.srt")
      == CommandResult { exit_code: 1, stderr: "retime: \"gone.srt\": no such file or folder\n" }
    expect run_command("notes.txt") == CommandResult {
      exit_code: 1,
      stderr: "retime: can't open notes.txt: it has no SubRip or WebVTT subtitles\n",
    }

    expect run_command("film.srt").stderr.contains("can't use the terminal")
    expect run_command("").exit_code == 2
  })
}

test "it doesn't start if the output is a folder, where no edit could be saved" with scenarios {
  with_files(() => {
    expect refused_start("film.srt -o .").contains("Name a file with -o")
  })
}

test "it doesn't start if the folder to save in doesn't exist" with scenarios {
  with_files(() => {
    printed = refused_start("film.srt -o nope/b.srt")
    expect printed.contains("can't save to nope/b.srt: its folder doesn't exist")
  })
}

test "an edit is saved, and nothing else changes" with scenarios {
  with_files(() => {
    editor = open()
    press(editor, "]" + each("w", "\x13"), "Saved 2 subtitles.")
    expect read_file("film.srt") == nudged_film
    editor.type_text("[qy")
    expect editor.wait_for_exit(5s) == 0 and read_file("film.srt") == film
  })
}

test "--output leaves the original alone, and asks before it replaces another file" with scenarios {
  with_files(() => {
    press(open("film.srt -o new.srt"), "]w", "Saved")
    expect read_file("film.srt") == film and read_file("new.srt") == nudged_film
    press(open("film.srt -o notes.txt"), "w", "Replace them?")
    expect read_file("notes.txt") == "Hi"
  })
}

test "words corrected in another program aren't overwritten without a yes" with scenarios {
  with_files(() => {
    editor = open()
    corrected = film.replace("morning", "evening")
    write_file("film.srt", corrected)
    press(editor, "]qy", "Replace them?")
    press(editor, "n", "w save")
    expect read_file("film.srt") == corrected
    press(editor, "wy", "Saved")
    expect read_file("film.srt") == nudged_film
  })
}

test "when two editors save at once, one of them is asked" with scenarios {
  with_files(() => {
    editors = [open(), open()]
    editors[0].type_text("]w")
    editors[1].type_text(".w")
    expect becomes_true(
      5s,
      () => editors.count(editor => screen(editor).contains("Saved")) == 1
        and editors.count(editor => screen(editor).contains("Replace them?")) == 1,
    )
  })
}

test "a save that fails keeps the file, and the editor stays open" with scenarios {
  with_files(() => {
    editor = open()
    main_host().edit_disk(disk => disk.free_bytes = 0)
    press(editor, "]qy", "Not saved")
    expect read_file("film.srt") == film and editor.exit_code() is none
    main_host().edit_disk(disk => disk.free_bytes = 1 << 30)
    press(editor, "w", "Saved")
  })
}

test "W saves under another name, and w saves there from then on" with scenarios {
  with_files(() => {
    editor = open("a.srt")
    press(editor, ".Wb.srt\r", "Saved")
    expect read_file("b.srt") == short_film("2,100") and top_line(editor).starts_with(" b.srt ")
    press(editor, ".", "unsaved")
    press(editor, "w", "Saved")
    expect read_file("b.srt") == short_film("2,200")
    editor.type_text("q")
    expect editor.wait_for_exit(5s) == 0 and read_file("a.srt") == short_film("2,000")
  })
}

test "a W that fails or is declined changes nothing" with scenarios {
  with_files(() => {
    editor = open("a.srt")
    press(editor, ".Wnope/b.srt\r", "Not saved to nope/b.srt: its folder doesn't exist.")
    press(editor, "W.\r", "it isn't a file")
    press(editor, "W\r", "Type the name")
    press(editor, "b.srt\x1b", "w save")
    press(editor, "Wnotes.txt\r", "Replace it?")
    press(editor, each("n", "\x1b", "\x03"), "w save")
    expect top_line(editor).starts_with(" a.srt ") and top_line(editor).contains("unsaved")
    press(editor, "w", "Saved")
    expect read_file("a.srt") == short_film("2,100")
    expect read_file("notes.txt") == "Hi" and read_file("b.srt") is none
  })
}

test "W asks about any other file, whatever is in it, and replaces it after a yes" with scenarios {
  with_files(() => {
    contents = each("", "Hi", short_film("2,000"), short_film("2,100"))
    write_file("b.srt", contents)
    editor = open("a.srt")
    press(editor, ".Wb.srt\r", "Replace it?")
    expect read_file("b.srt") == contents
    press(editor, "y", "Saved")
    expect read_file("b.srt") == short_film("2,100") and top_line(editor).starts_with(" b.srt ")
    press(editor, "Wa.srt\r", "Replace it?")
    expect read_file("a.srt") == short_film("2,000")
  })
}

test "W asks about the present file only if another program has changed it" with scenarios {
  with_files(() => {
    editor = open("a.srt")
    name = each("a.srt", "./a.srt")
    press(editor, ".W{name}\r", "Saved")
    write_file("a.srt", "Changed")
    press(editor, "W{name}\r", "Replace them?")
    expect read_file("a.srt") == "Changed"
  })
}

test "W keeps the format and the encoding, under a name that promises no format" with scenarios {
  with_files(() => {
    encoding = Encoding { charset: :utf16_big, line_ending: "\r\n" }
    write_file("wide.srt", encoding.encode(film))
    press(open("wide.srt"), "]Wf.txt\r", "Saved")
    expect read_file_bytes("f.txt") == encoding.encode(nudged_film)
  })
}

test "W refuses the other format's extension, and changes nothing" with scenarios {
  with_files(() => {
    (name, contents) = (each("f.vtt", "f.VTT"), each(none, "Hi"))
    if contents is some(text) { write_file("./{name}", text) }
    editor = open("a.srt")
    press(editor, ".W{name}\r", "Not saved to {name}: the editor doesn't convert")
    expect top_line(editor).contains("unsaved") and not screen(editor).contains("Replace")
    press(editor, "w", "Saved")
    expect read_file("a.srt") == short_film("2,100") and read_file("./{name}") == contents
  })
}

test "it doesn't start if the output has the other format's extension" with scenarios {
  with_files(() => {
    printed = refused_start("a.srt -o f.vtt")
    expect read_file("f.vtt") is none
    expect printed.contains("can't save to f.vtt: the editor doesn't convert")
  })
}

test "a file that came with the other format's extension is saved and rescued" with scenarios {
  with_files(() => {
    write_file("a.srt", web_film)
    editor = open("a.srt")
    press(editor, ".w", "Saved")
    press(editor, ".", "02.200")
    press(editor, "Wb.srt\r", "Saved")
    press(editor, ".", "02.300")
    _ = interrupt(editor)
    expect read_file("a.srt") == web_film.replace("02.000", "02.100")
    expect read_file("b.srt") == web_film.replace("02.000", "02.200")
    expect read_file("b.rescued.srt") == web_film.replace("02.000", "02.300")
  })
}

// The end of a name, and the format that it promises.
table Suffix | text: Str  | promised: Format? {
  srt        | ".srt"     | :subrip
  vtt        | ".vtt"     | :webvtt
  loud_srt   | ".vtt.SRT" | :subrip
  mixed_vtt  | ".srt.Vtt" | :webvtt
  txt        | ".txt"     | none
  backup     | ".vtt.bak" | none
  no_point   | "srt"      | none
}

type Route = option | key | key_after_option

test "a name may promise the wrong format only if the opened file's did" with scenarios {
  with_files(() => {
    (format, contents) = each((Format.subrip, film), (Format.webvtt, web_film))
    (opened, chosen) = (each(Suffix.srt, :mixed_vtt, :txt), each(Suffix.all))
    (source, name) = ("a{opened.text}", "f{chosen.text}")
    write_file("./{source}", contents)
    route = each(Route.all)
    options = match route {
      :option => " -o {name}"
      :key => ""
      :key_after_option => " -o between"
    }

    editor = start_command(source + options, has_terminal: true)
    expect becomes_true(5s, () => screen(editor).contains("Good") or editor.exit_code() == 1)
    if editor.exit_code() is none {
      editor.type_text(if route is :option { "w" } else { "W{name}\r" })
    }

    is_allowed =
      chosen.promised is none or chosen.promised == format or chosen.promised == opened.promised
    answer = if is_allowed { "Saved" } else { "doesn't convert" }
    expect becomes_true(5s, () => screen(editor).contains(answer))
    expect read_file("./{name}") == if is_allowed { contents } else { none }
  })
}

test "when two editors take one new name at once, one of them is asked" with scenarios {
  with_files(() => {
    editors = [open(), open()]
    editors[0].type_text("]Wb.srt\r")
    editors[1].type_text(".Wb.srt\r")
    expect becomes_true(
      5s,
      () => editors.count(editor => screen(editor).contains("Saved")) == 1
        and editors.count(editor => screen(editor).contains("Replace it?")) == 1,
    )
  })
}

test "each interruption rescues the edits to a new file, and says where" with scenarios {
  with_files(() => {
    first = open("a.srt")
    press(first, ".", "02.100")
    expect interrupt(first).contains("a.rescued.srt")
    second = open("a.srt")
    press(second, "..", "02.200")
    expect interrupt(second, each(:term, :hup, :int, :quit, :usr1)).contains("a.rescued-2.srt")
    expect read_file("a.srt") == short_film("2,000")
    expect read_file("a.rescued.srt") == short_film("2,100")
    expect read_file("a.rescued-2.srt") == short_film("2,200")
  })
}

test "edits are rescued while a question is being asked" with scenarios {
  with_files(() => {
    editor = open()
    (keys, shown) = each(("q", "Save before"), ("Wb", "Save as"), ("s", "Split"), ("?", "Keys"))
    press(editor, "]" + keys, shown)
    _ = interrupt(editor, :term)
    expect read_file("film.rescued.srt") == nudged_film
  })
}

test "nothing is rescued if there's no unsaved edit" with scenarios {
  with_files(() => {
    names = file_names()
    editor = open()
    (keys, shown) = each(("j", "▶ 2"), ("]uj", "▶ 2"), ("]w", "Saved"))
    press(editor, keys, shown)
    _ = interrupt(editor, each(none, :term))
    expect file_names() == names
  })
}

test "quitting by a key rescues nothing" with scenarios {
  with_files(() => {
    names = file_names()
    editor = open()
    editor.type_text("]" + each("q", "\x03") + each("n", "y"))
    expect editor.wait_for_exit(5s) == 0 and file_names() == names
  })
}

test "a rescue is beside the place to save, even after W" with scenarios {
  with_files(() => {
    write_file("done/other.srt", "")
    (arguments, keys) = each(("film.srt -o done/b.srt", "w"), ("film.srt", "Wdone/b.srt\r"))
    editor = open(arguments)
    press(editor, keys, "Saved")
    press(editor, "]", "unsaved")
    expect interrupt(editor, :term).contains("done/b.rescued.srt")
    expect read_file("done/b.rescued.srt") == nudged_film
  })
}

test "a rescue that can't be written leaves the file alone, and says so" with scenarios {
  with_files(() => {
    editor = open()
    press(editor, "]", "unsaved")
    main_host().edit_disk(disk => disk.free_bytes = 0)
    expect interrupt(editor, :term).contains("couldn't rescue the unsaved edits")
    expect read_file("film.srt") == film and read_file("film.rescued.srt") is none
  })
}

test "a rescue is finished however long it takes" with scenarios {
  with_files(() => {
    editor = open()
    press(editor, "]", "unsaved")
    main_host().set_disk_fault(:slow(each(1s, 10s, 1m)))
    printed = interrupt(editor, each(none, :term, :hup, :usr1), wait: 10m)
    expect printed.contains("are in film.rescued.srt")
    expect read_file("film.rescued.srt") == nudged_film
  })
}

test "when two editors are ended at once, each one's edits are rescued" with scenarios {
  with_files(() => {
    editors = [open("a.srt"), open("a.srt")]
    press(editors[0], ".", "02.100")
    press(editors[1], "..", "02.200")
    for editor in editors { editor.signal(:hup) }
    for editor in editors { expect editor.wait_for_exit(10s) is not none }
    rescued = ["a.rescued.srt", "a.rescued-2.srt"].filter_map(name => read_file("./{name}"))
    expect rescued.sorted() == [short_film("2,100"), short_film("2,200")]
  })
}

test "--cps sets the reading speed" with scenarios {
  with_files(() => {
    expect screen(open("film.srt --cps 6.4")).contains("2 over 6.4 c/s")
    expect run_command("film.srt --cps 0").exit_code == 2
  })
}

test "--least and --gap set the least duration and the least gap" with scenarios {
  with_files(() => {
    expect screen(open("film.srt --least 2.5")).contains("! 2 shorter than 2.5 s")
    expect screen(open("film.srt --gap 1.5")).contains("~ 1 closer than 1.5 s")
    option = each("--least", "--gap")
    expect run_command("film.srt {option} {each("10.001", "0.0835", "-1", "x")}").exit_code == 2
  })
}
