// Giving a cue new times, as a pin and a shift both do.
part of track

// Both times have to be inside the film. A WebVTT cue takes its word times along.
fn moved_to(cue: Cue, start: Int, end: Int) -> Cue {
  claim succeeds == (0 <= min(start, end) and max(start, end) <= timecode.max_time)
  claim if succeeds { result == Cue { ..cue, start, end, caption: result.caption } }
  claim if succeeds { keeps_text(cue, result) }

  before = Span { start: cue.start, end: cue.end }
  after = Span {
    start: Time.of(start) else fail Refusal.outside_film,
    end: Time.of(end) else fail Refusal.outside_film,
  }

  var moved = Cue { ..cue, start: after.start, end: after.end }
  text = cue.caption.text
  if cue.caption.format is :webvtt and after != before and word_times.could_be_in(text) {
    moved.caption = Caption.new(word_times.retimed(text, before, after), :webvtt)
  }

  moved
}

// Only word times may change, and only in a WebVTT cue that has moved.
spec fn keeps_text(before: Cue, after: Cue) -> Bool {
  if before.caption.format is :subrip or (before.start == after.start and before.end == after.end) {
    return after.caption == before.caption
  }

  after.caption.format is :webvtt
    and markup.untimed(after.caption.text) == markup.untimed(before.caption.text)
}
