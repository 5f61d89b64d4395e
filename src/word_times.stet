// WebVTT's times for single words, such as <00:02.000>, which go along with a cue that's moved.
import ./markup { Piece, untimed }
import ./stretch
import ./timecode { Time }
import ./timing_line

// A cue's start and end. It has no length unless the end is later.
pub data Span { start: Time, end: Time }

// Most texts have none, and this is much quicker than reading their markup.
pub fn could_be_in(text: Str) -> Bool {
  for at in 1..text.size {
    if text[at - 1] == '<' and text[at].is_digit() { return true }
  }

  false
}

// Returns the text of a cue that has moved from one span to another.
pub fn retimed(text: Str, before: Span, after: Span) -> Text {
  claim untimed(result) == untimed(text)

  var written = ""
  pieces = markup.pieces(text, :webvtt)
  for at, piece in pieces {
    invariant untimed(written.bytes + markup.sources_of(pieces[at..])) == untimed(text)

    if time_in(piece) is some(time) and moved(time, before, after) != time {
      tag = tag_for(moved(time, before, after))
      proof markup.time_is_blanked(written, piece.source, markup.sources_of(pieces[at + 1..]))
      proof markup.time_is_blanked(written, tag, markup.sources_of(pieces[at + 1..]))
      written.add(tag)
    } else {
      written.add(piece.source)
    }
  }

  written
}

// As in a line of times, something as short as 10:30 isn't taken for one.
fn time_in(piece: Piece) -> Time? {
  if piece.kind is not :time { return none }
  inner = piece.source[1..piece.source.size - 1]
  if timing_line.is_time_shaped(inner) { timecode.parse(inner) } else { none }
}

fn tag_for(time: Time) -> Text {
  claim markup.is_time_tag(result)

  "<{timecode.format(time)}>"
}

fn moved(time: Time, before: Span, after: Span) -> Time {
  // No word is timed for when its cue isn't on the screen.
  claim after.start <= result <= max(after.start, after.end)

  // It keeps its share to the nearest millisecond, or goes to the nearer edge from outside.
  claim if before.end <= before.start { result == after.start }
  claim if before.start < before.end and after.start < after.end {
    stretch.is_in_proportion(
      0,
      before.end - before.start,
      after.end - after.start,
      min(max(time, before.start), before.end) - before.start,
      result - after.start,
    )
  }

  (old_length, new_length) = (before.end - before.start, after.end - after.start)
  if time <= before.start or old_length <= 0 or new_length <= 0 { return after.start }
  if time >= before.end { return after.end }
  after.start + stretch.scaled(time - before.start, old_length, new_length)
}

// No word passes another.
pub proof fn keeps_order(earlier: Time, later: Time, before: Span, after: Span) {
  require earlier <= later
  claim moved(earlier, before, after) <= moved(later, before, after)
}

test "what only looks like a word time stays as written" {
  text = each("00:02.000", "<10:30>", "<00:61.000>", "<::>", "< 00:02.000>", "&lt;00:02.000&gt;")
  expect retimed(text, Span { start: 1000, end: 3000 }, Span { start: 5000, end: 9000 }) == text
}

test "the longest cue's word times are exact" {
  (half, whole) =
    (Span { start: 0, end: 500_000 * timecode.hour }, Span { start: 0, end: timecode.max_time })
  expect retimed("<499999:59:59.999>", half, whole) == "<999999:59:59.997>"
}
