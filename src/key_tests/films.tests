// The sample films that the tests in this folder edit.
import /src/cue { Cue }
import ./driver { Editor }

pub fn sample() -> Editor {
  Editor([
    Cue(1000, 3000, "Good morning."),
    Cue(4000, 6000, "<i>Did you sleep\nat all?</i>"),
    Cue(7000, 9000, "Not a wink."),
  ])
}

pub fn with_text(text: Str) -> Editor { Editor.open("1\n00:00:01,000 --> 00:00:03,000\n{text}\n") }

pub const escaped_film = """
  1
  00:00:01.000 --> 00:00:02.000
  12345678\\N123456789

  2
  00:00:03.000 --> 00:00:04.000
  12345678\\h12345678

  """

pub const sung_film = """
  WEBVTT

  00:00:01.000 --> 00:00:03.000
  Never <00:02.000>again

  00:00:05.000 --> 00:00:07.000
  Not <00:00:06.000>once

  00:00:09.000 --> 00:00:10.000
  End

  """

// Each subtitle is given by its start, its end and its count of characters.
pub fn for_client(lines: [(u16, u16, Size)], limits: Str = "c10\rD1\rG0.1\r") -> Editor {
  var editor = Editor(lines.map(((from, to, length)) => Cue(from, to, "a".repeat(length))))
  _ = editor.press(limits)
  editor
}

pub const rough_film: List<(u16, u16, Size)> = [
  (1000, 1500, 4),
  (3000, 5000, 10),
  (5000, 6000, 20),
  (9000, 10_000, 10),
  (10_100, 11_100, 5),
]

pub const uncut_times: List<(Int, Int)> = [
  (1000, 2000),
  (3000, 5000),
  (6000, 8000),
  (10_000, 11_000),
]

pub fn uncut_film() -> Editor { Editor(uncut_times.map(((from, to)) => Cue(from, to, "Hi"))) }

// It has a tie, an overlap, a backward cue and an empty one.
pub fn awkward_cues() -> List<Cue> {
  [
    Cue(0, 1, "Subtitles by <b>Ana Lu</b>"),
    Cue(1000, 9000, "\{\\an8}出口はこちら"),
    Cue(1000, 3000, "<i>Cafe\u{301} ou\nthe\u{301} ?"),
    Cue(5000, 4000, "\u{202b}مساء الخير"),
    Cue(6000, 7000, ""),
    Cue(9000, 9900, "In 1984"),
  ]
}

const lighthouse_file: [u8] = embed "../../samples/lighthouse.srt"

// The sample that README.md uses.
pub fn lighthouse() -> Editor { Editor.open(lighthouse_file.utf8_lossy()) }
