// One subtitle, which the file formats call a cue.
import ./file_format { Format }
import ./markup
import ./timecode { Time }

// A cue's text, with its tags, the format whose markup that is, and the number of characters that a
// viewer sees of it.
pub type Caption { pub readonly text: Text, pub readonly format: Format, pub readonly length: Size }
  claim @length == markup.visible_length(@text, @format)

pub fn Caption.new(text: Str, format: Format) -> Frozen<Caption> {
  Frozen.of(Caption { text, format, length: markup.visible_length(text, format) })
}

pub fn Caption.visible_line(self) -> Text { markup.visible_line(@text, @format) }

// How the file wrote a cue, apart from its text. It's kept so that saving changes only what was
// edited.
pub data Source {
  notes: Text = "",       // WebVTT's comments above the cue
  identifier: Text = "",  // WebVTT's name for the cue, which a style may refer to
  start: Text = "",
  end: Text = "",
  settings: Text = "",  // what followed the times on their line, such as a position
}

// Both cues' comments are kept. `takes_end` says whether the merged cue ends as `next` did.
pub fn Source.merged_with(self, next: Source, takes_end: Bool) -> Source {
  Source {
    ..self,
    notes: [@notes, next.notes].filter(notes => not notes.is_empty()).join("\n\n"),
    identifier: if @identifier.is_empty() { next.identifier } else { @identifier },
    end: if takes_end { next.end } else { @end },
  }
}

// `end` may be at or before `start`, since a file with that mistake has to open to be mended. The
// parts that own text are Frozen because the list of cues is copied for every key.
pub data Cue {
  start: Time,
  end: Time,
  is_anchor: Bool = false,
  caption: Frozen<Caption>,
  source: Frozen<Source>,
}

pub fn Cue.new(
  start: Time,
  end: Time,
  text: Str,
  take source: Source = Source {},
  format: Format = :subrip,
) -> Cue {
  Cue { start, end, caption: Caption.new(text, format), source: Frozen.of(source) }
}

pub fn Cue.duration(self) -> Int { @end - @start }

pub type Edge = start | end

pub fn Cue.time_of(self, edge: Edge) -> Time {
  if edge is :start { @start } else { @end }
}

pub spec fn looks_the_same(a: Cue, b: Cue) -> Bool {
  a.start == b.start
    and a.end == b.end
    and a.caption.text == b.caption.text
    and a.caption.format == b.caption.format
}

// True if a viewer couldn't tell the two lists apart.
pub fn have_same_content(a: [Cue], b: [Cue]) -> Bool {
  claim result == (a.size == b.size and every i, cue in a { looks_the_same(cue, b[i]) })

  if a.size != b.size { return false }
  for i, cue in a {
    if cue.start != b[i].start or cue.end != b[i].end or cue.caption != b[i].caption {
      return false
    }
  }

  true
}
