// The subtitles of a film, in order, and the edits that can be made to them.
import ./cue { Cue, Edge }
import ./timecode { Time }

pub spec fn is_in_order(cues: [Cue]) -> Bool {
  every i in 0..cues.size {
    every j in i..cues.size { cues[i].start <= cues[j].start }
  }
}

pub type Track { pub readonly cues: List<Cue> }
  claim @cues.size > 0
  claim is_in_order(@cues)

// Cues that start together stay in the order that they're given in.
pub fn Track.new(take cues: List<Cue>) -> Track {
  require cues.size > 0
  claim is_permutation(result.cues, old cues)

  cues.sort_by(cue => cue.start)
  Track { cues }
}

// Why an edit wasn't made. A refused edit changes nothing.
pub table Refusal | message: Str {
  outside_film    | "That would be outside the film."
  no_time_left    | "That would leave a subtitle with no time on the screen."
  out_of_order    | "That would put the subtitles out of order."
}

// Moves one edge of one cue.
pub fn Track.nudge(edit self, index: Size, edge: Edge, delta: i32) {
  require index < @cues.size
  claim if fails { @cues == old @cues }
  claim @cues.size == (old @cues).size
  claim every i in 0..@cues.size { i == index or @cues[i] == (old @cues)[i] }
  claim if succeeds { is_nudged((old @cues)[index], @cues[index], edge, delta) }
  claim if (old @cues)[index].duration() > 0 { @cues[index].duration() > 0 }

  var moved = @cues[index]
  time = Time.of(moved.time_of(edge) + delta) else fail Refusal.outside_film
  match edge {
    :start => moved.start = time
    :end => moved.end = time
  }

  // A cue that came with its times backward may take several nudges to mend.
  if moved.duration() <= 0 and moved.duration() < @cues[index].duration() {
    fail Refusal.no_time_left
  }

  if index > 0 and moved.start < @cues[index - 1].start { fail Refusal.out_of_order }
  if @cues.get(index + 1) is some(next) and next.start < moved.start { fail Refusal.out_of_order }
  @cues[index] = moved
}

spec fn is_nudged(before: Cue, after: Cue, edge: Edge, delta: Int) -> Bool {
  after == Cue { ..before, start: after.start, end: after.end }
    and after.start == before.start + (if edge is :start { delta } else { 0 })
    and after.end == before.end + (if edge is :end { delta } else { 0 })
}
