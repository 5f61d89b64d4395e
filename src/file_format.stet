// The kinds of subtitle file.

pub table Format | decimal_mark: Str {
  subrip         | ","
  webvtt         | "."
}
