// Tells SubRip's numbers from dialogue, and chooses those that a save writes.
part of document

// True if the last of these lines that isn't blank is a SubRip cue's number, and not dialogue such
// as "1984". `previous` and `next` are as for `cut_label`.
fn ends_with_number(lines: [Str], previous: Str?, next: Str) -> Bool {
  row = lines.find_last_where(line => not line.is_blank()) else return false
  number = number_in(lines[row]) else return false
  follows_blank = if row > 0 { lines[row - 1].is_blank() } else { previous is none }

  // The first cue is taken to follow a cue 0. So the file counts as numbered, and 1 is in sequence.
  previous_number = number_in(previous else "0")
  if row < lines.size - 1 { return follows_blank and previous_number is not none }
  follows_blank
    or previous_number == number - 1
    or (previous_number is not none and number_in(next) is some(after) and after - 1 == number)
}

// What can't be seen is passed over, such as a direction mark, or the byte-order mark of a file
// that was joined to another.
fn number_in(label: Str) -> Int? {
  unicode.trim_where(label, char => not markup.has_ink("{char}")).parse_digits(10)
}

// The file's own numbers stand until there are more cues or fewer. A cue that had none gets one if
// the end of the text above would be read as its number.
fn Layout.number_for(self, cues: [Cue], position: Size, previous: Str) -> Text {
  if cues.size != @numbers.size { return "{position + 1}" }
  if position > 0 and @numbers[position].is_empty() {
    // The line break stands for the blank line that a save puts between that text and these times.
    above = "{cues[position - 1].caption.text}\n"
    if ends_with_number(above.split('\n').list(), previous, "") { return "{position + 1}" }
  }

  @numbers[position]
}
