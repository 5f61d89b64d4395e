// The subtitles of a film, in order, and the edits that can be made to them.
part anchors, moving

import ./cue { Caption, Cue, Edge, Source }
import ./dividing { Halves }
import ./joining
import ./markup
import ./stretch { Stretch }
import ./timecode { Offset, Time }
import ./word_times { Span }

pub spec fn is_in_order(cues: [Cue]) -> Bool {
  every i in 0..cues.size {
    every j in i..cues.size { cues[i].start <= cues[j].start }
  }
}

pub type Track { pub readonly cues: List<Cue> }
  claim @cues.size > 0
  claim is_in_order(@cues)

// Cues that start together stay in the order that they're given in.
pub fn Track.new(take cues: List<Cue>) -> Track {
  require cues.size > 0
  claim is_permutation(result.cues, old cues)
  claim if is_in_order(old cues) { result.cues == old cues }

  cues.sort_by(cue => cue.start)
  Track { cues }
}

// Why an edit wasn't made. A refused edit changes nothing.
pub table Refusal    | message: Str {
  outside_film       | "That would be outside the film."
  no_time_left       | "That would leave a subtitle with no time on the screen."
  out_of_order       | "That would put the subtitles out of order."
  nothing_next       | "There's no later subtitle to merge with."
  is_pinned          | "That would move an anchor from where it's pinned. Unpin it first, with x."
  past_anchor        | "An anchor has to start between the anchors on either side of it."
  starts_with_anchor | "This starts together with an anchor. Move one of them first."
  unsavable          | "That couldn't be saved, since some of the text would be read as times."
}

// Moves one edge of one cue.
pub fn Track.nudge(edit self, index: Size, edge: Edge, delta: i32) {
  require index < @cues.size
  claim succeeds == has_room_to_nudge(old @cues, index, edge, delta)
  claim if fails { @cues == old @cues }
  claim @cues.size == (old @cues).size
  claim every i in 0..@cues.size { i == index or @cues[i] == (old @cues)[i] }
  claim if succeeds { is_nudged((old @cues)[index], @cues[index], edge, delta) }
  claim if (old @cues)[index].is_anchor { @cues[index].start == (old @cues)[index].start }
  claim if (old @cues)[index].duration() > 0 { @cues[index].duration() > 0 }

  var moved = @cues[index]
  if moved.is_anchor and edge is :start { fail Refusal.is_pinned }
  time = Time.of(moved.time_of(edge) + delta) else fail Refusal.outside_film
  match edge {
    :start => moved.start = time
    :end => moved.end = time
  }

  // A cue that came with its times backward may take several nudges to mend.
  if moved.duration() <= 0 and moved.duration() < @cues[index].duration() {
    fail Refusal.no_time_left
  }

  if index > 0 and moved.start < @cues[index - 1].start { fail Refusal.out_of_order }
  if @cues.get(index + 1) is some(next) and next.start < moved.start { fail Refusal.out_of_order }
  @cues[index] = moved
}

spec fn has_room_to_nudge(cues: [Cue], index: Size, edge: Edge, delta: Int) -> Bool {
  cue = cues.get(index) else return false
  start = cue.start + (if edge is :start { delta } else { 0 })
  end = cue.end + (if edge is :end { delta } else { 0 })
  0 <= min(start, end)
    and max(start, end) <= timecode.max_time
    and not (cue.is_anchor and edge is :start)
    and (start < end or end - start >= cue.end - cue.start)
    and (every earlier in cues[..index] { earlier.start <= start })
    and (every later in cues[index + 1..] { start <= later.start })
}

spec fn is_nudged(before: Cue, after: Cue, edge: Edge, delta: Int) -> Bool {
  after == Cue { ..before, start: after.start, end: after.end }
    and after.start == before.start + (if edge is :start { delta } else { 0 })
    and after.end == before.end + (if edge is :end { delta } else { 0 })
}

// Moves the cue at `first`, and all those after it, by `offset` milliseconds.
pub fn Track.shift(edit self, first: Size, offset: Offset) {
  require first < @cues.size
  claim succeeds == has_room_to_shift(old @cues, first, offset)
  claim if fails or offset == 0 { @cues == old @cues }
  claim @cues.size == (old @cues).size
  claim every i in first..@cues.size {
    if succeeds { is_shifted((old @cues)[i], @cues[i], offset) }
  }

  // No length changes, and nor does an anchor or an earlier cue.
  claim every i, cue in old @cues { @cues[i].duration() == cue.duration() }
  claim every i, cue in old @cues {
    if cue.is_anchor or i < first { @cues[i] == cue }
  }

  // The rest of the film keeps its rhythm.
  claim every i in first + 1..@cues.size {
    @cues[i].start - @cues[i - 1].start == (old @cues)[i].start - (old @cues)[i - 1].start
  }

  if offset == 0 { return }
  if @cues[first..].any(cue => cue.is_anchor) { fail Refusal.is_pinned }

  var cues = copy @cues
  for i in first..cues.size {
    invariant every j in first..i { is_shifted(@cues[j], cues[j], offset) }

    cues[i] = moved_to(cues[i], cues[i].start + offset, cues[i].end + offset)
  }

  if first > 0 and cues[first].start < cues[first - 1].start { fail Refusal.out_of_order }
  @cues = cues
}

spec fn has_room_to_shift(cues: [Cue], first: Size, offset: Int) -> Bool {
  first < cues.size and every i, cue in cues {
    if i < first {
      cue.start <= cues[first].start + offset
    } else {
      0 <= min(cue.start, cue.end) + offset
        and max(cue.start, cue.end) + offset <= timecode.max_time
        and (offset == 0 or not cue.is_anchor)
    }
  }
}

spec fn is_shifted(before: Cue, after: Cue, offset: Int) -> Bool {
  after == Cue { ..before, start: after.start, end: after.end, caption: after.caption }
    and after.start == before.start + offset
    and after.end == before.end + offset
    and keeps_text(before, after)
}

// Makes two cues of one. They share its time by how much there is to read in each, and meet
// exactly. Returns the second's index, which is further on than the next if the cue overlapped
// others.
pub fn Track.split(edit self, index: Size, halves: Halves) -> Size {
  require index < @cues.size
  claim fails == ((old @cues)[index].duration() < 2)
  claim if fails { @cues == old @cues }
  claim if succeeds {
    index < result < @cues.size
      and @cues.size == (old @cues).size + 1
      and is_split((old @cues)[index], @cues[index], @cues[result], halves)
      and every i, cue in old @cues {
        i == index or cue == @cues[if i < result { i } else { i + 1 }]
      }
  }

  claim if succeeds { shares_time_fairly(@cues[index], @cues[result]) }

  // Both halves keep their position on the screen. A comment or an identifier isn't repeated.
  claim if succeeds {
    @cues[index].source == (old @cues)[index].source
      and @cues[result].source.value
        == Source { ..(old @cues)[index].source.value, notes: "", identifier: "" }
  }

  whole = copy @cues[index]
  if whole.duration() < 2 { fail Refusal.no_time_left }
  first = Caption.new(halves.first, whole.caption.format)
  second = Caption.new(halves.second, whole.caption.format)
  share = whole.duration().mul_div(first.length, max(first.length + second.length, 1), :half_even)
    else panic("a share is no more than the whole")
  middle = whole.start + share.clamp(1, whole.duration() - 1)  // Each half needs some time.

  var at = index + 1
  while at < @cues.size and @cues[at].start < middle { at += 1 }
  source = Frozen.of(Source { ..whole.source.value, notes: "", identifier: "" })
  @cues[index] = Cue { ..whole, end: middle, caption: first }
  @cues.insert(at, Cue { start: middle, end: whole.end, caption: second, source })
  at
}

spec fn is_split(whole: Cue, first: Cue, second: Cue, halves: Halves) -> Bool {
  whole.start == first.start < first.end
    and first.end == second.start < second.end == whole.end
    and first.caption.text == halves.first
    and second.caption.text == halves.second
    and first.caption.format == second.caption.format == whole.caption.format
    and first.is_anchor == whole.is_anchor
    and not second.is_anchor
}

// The first half's part of the time is its part of the characters that a viewer sees, to the
// nearest millisecond, unless that would leave either half with none.
spec fn shares_time_fairly(first: Cue, second: Cue) -> Bool {
  length = first.caption.length + second.caption.length
  excess = first.duration() * length - (second.end - first.start) * first.caption.length
  (2 * excess <= length or first.duration() == 1)
    and (-2 * excess <= length or second.duration() == 1)
}

// Joins a cue and the next into one, which lasts as long as either did.
pub fn Track.merge(edit self, index: Size) {
  require index < @cues.size
  claim fails == (index == (old @cues).size - 1 or (old @cues)[index + 1].is_anchor)
  claim if fails { @cues == old @cues }
  claim if succeeds {
    @cues[index].caption.text == joining.join(
      (old @cues)[index].caption.text,
      (old @cues)[index + 1].caption.text,
      @cues[index].caption.format,
    )
  }

  claim if succeeds {
    @cues.size == (old @cues).size - 1
      and is_merged((old @cues)[index], (old @cues)[index + 1], @cues[index])
      and every i, cue in @cues {
        i == index or cue == (old @cues)[if i < index { i } else { i + 1 }]
      }
  }

  first = copy @cues[index]
  second = copy @cues.get(index + 1) else fail Refusal.nothing_next
  if second.is_anchor { fail Refusal.is_pinned }
  format = first.caption.format
  @cues[index] = Cue {
    ..first,
    end: max(first.end, second.end),
    caption: Caption.new(joining.join(first.caption.text, second.caption.text, format), format),
    source: Frozen.of(first.source.value.merged_with(second.source.value, second.end > first.end)),
  }

  _ = @cues.remove(index + 1)
}

spec fn is_merged(first: Cue, second: Cue, merged: Cue) -> Bool {
  merged.start == first.start
    and merged.end == max(first.end, second.end)
    and merged.is_anchor == first.is_anchor
    and merged.caption.format == first.caption.format
    and joining.is_joined(
      first.caption.text, second.caption.text, merged.caption.text, merged.caption.format,
    )
    and merged.source.start == first.source.start
    and merged.source.end == (if second.end > first.end { second } else { first }).source.end
    and merged.source.settings == first.source.settings
    and merged.source.identifier
      == (if first.source.identifier.is_empty() { second } else { first }).source.identifier
    and has_both(merged.source.notes, first.source.notes, second.source.notes)
}

spec fn has_both(notes: [u8], first: [u8], second: [u8]) -> Bool {
  notes
    == if first.is_empty() or second.is_empty() { first + second } else { first + "\n\n" + second }
}
