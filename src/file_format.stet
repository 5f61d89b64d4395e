// The kinds of subtitle file.

pub table Format | decimal_mark: Str | extension: Str {
  subrip         | ","               | ".srt"
  webvtt         | "."               | ".vtt"
}

// Returns the format whose extension a file's name ends in, in capitals or not.
pub fn promised_by(name: Str) -> Format? {
  Format.all.first_where(format => name.lower_ascii().ends_with(format.extension))
}
