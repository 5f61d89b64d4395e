import ./document
import ./file_format { Format }
import ./sample_text { Part }

fn track_of(times: [(Time, Time)]) -> Track {
  Track(times.map(((start, end)) => Cue(start, end, "at {start}")))
}

fn Track.times(self) -> List<(Time, Time)> { @cues.map(cue => (cue.start, cue.end)) }

test "cues are put in order of their starts" {
  expect track_of([(5, 6), (1, 9), (1, 2)]).times() == [(1, 9), (1, 2), (5, 6)]
}

test "a nudge moves one edge, even over the next cue" {
  var track = track_of([(100, 200), (300, 400)])
  track.nudge(0, :start, -100)
  track.nudge(0, :end, 150)
  track.nudge(1, :start, 99)
  expect track.times() == [(0, 350), (399, 400)]
}

test "a nudge can't leave the film, empty a cue or pass a neighbor" {
  var track = track_of([(100, 900), (300, 400), (500, timecode.max_time)])
  expect track.nudge(0, :start, -101) fails :outside_film
  expect track.nudge(2, :end, 1) fails :outside_film
  expect track.nudge(1, :start, 100) fails :no_time_left
  expect track.nudge(1, :end, -100) fails :no_time_left
  expect track.nudge(0, :start, 201) fails :out_of_order
  expect track.nudge(1, :start, -201) fails :out_of_order
}

test "a backward cue can be mended a step at a time" {
  var track = track_of([(500, 350)])
  expect track.nudge(0, :end, -100) fails :no_time_left
  track.nudge(0, :end, 100)
  track.nudge(0, :end, 100)
  expect track.times() == [(500, 550)]
}

const halves = Halves { first: "<i>e\u{301}</i>", second: "abc" }

test "a split shares out the time by what there is to read" {
  var track = track_of([(1000, 3000), (3000, 4000)])
  expect track.split(0, halves) == 1
  expect track.times() == [(1000, 1500), (1500, 3000), (3000, 4000)]
}

test "the second half goes after any cue that starts before it" {
  var track = track_of([(1000, 3000), (1200, 1300), (2000, 2100)])
  expect track.split(0, halves) == 2
  expect track.times() == [(1000, 1500), (1200, 1300), (1500, 3000), (2000, 2100)]
}

test "each half needs a millisecond" {
  var track = track_of([(0, 2)])
  _ = track.split(0, halves)
  expect track.times() == [(0, 1), (1, 2)]
  expect track.split(0, halves) fails :no_time_left
}

test "a merge covers both cues" {
  var track = track_of([(10, 20), (30, 90), (40, 50)])
  track.merge(1)
  track.merge(0)
  expect track.times() == [(10, 90)] and track.cues[0].caption.text == "at 10\nat 30\nat 40"
  expect track.merge(0) fails :nothing_next
}

test "WebVTT's comments and identifiers are neither lost nor repeated" {
  file =
    "WEBVTT\n\none\n00:01.000 --> 00:02.000 line:0\na\n\nNOTE pun\n\n00:03.000 --> 00:05.000\nb\n"
  opened = document.parse(file)
  var track = Track(opened.cues)
  track.merge(0)
  _ = track.split(0, Halves { first: "a", second: "b" })
  expect opened.layout.write(track.cues).utf8_lossy() == """
    WEBVTT

    NOTE pun

    one
    00:01.000 --> 00:00:03.000 line:0
    a

    00:00:03.000 --> 00:05.000 line:0
    b

    """
}

fn every_ten_seconds() -> Track {
  Track(List.filled_by(5, i => Cue((i + 1) * 10_000, (i + 1) * 10_000 + 2000, "{i}")))
}

fn Track.starts(self) -> List<Time> { @cues.map(cue => cue.start) }

test "one pin slides everything, and a second stretches what's between" {
  var track = every_ten_seconds()
  track.pin(1, 21_000)
  expect track.starts() == [11_000, 21_000, 31_000, 41_000, 51_000]
  track.pin(3, 61_000)
  expect track.times()
    == [(11_000, 13_000), (21_000, 23_000), (41_000, 45_000), (61_000, 63_000), (71_000, 73_000)]
}

test "a pin between two anchors moves nothing outside them" {
  var track = every_ten_seconds()
  track.pin(0, 10_000)
  track.pin(4, 50_000)
  track.pin(2, 20_000)
  expect track.starts() == [10_000, 15_000, 20_000, 35_000, 50_000]
  track.pin(2, 30_000)
  expect track.starts() == every_ten_seconds().starts()
}

test "cues are squeezed, and don't slide off the start of the film" {
  var track = every_ten_seconds()
  expect track.pin(2, 0) fails :no_time_left
  track.pin(2, 15_000)
  expect track.starts() == [5000, 10_000, 15_000, 25_000, 35_000]
}

test "an anchor can't pass another, or be moved by accident" {
  var track = every_ten_seconds()
  track.pin(2, 30_000)
  expect track.pin(1, each(30_000, 35_000)) fails :past_anchor
  expect track.pin(4, each(30_000, 0)) fails :past_anchor
  expect track.pin(4, timecode.max_time) fails :outside_film
  expect track.nudge(2, :start, 1) fails :is_pinned
  expect track.merge(1) fails :is_pinned
  track.unpin(2)
  track.merge(1)
}

test "cues that start together move together" {
  var track = track_of([(100, 200), (100, 300), (100, 101)])
  track.pin(1, 50)
  expect track.times() == [(50, 150), (50, 250), (50, 51)]
  expect track.pin(each(0, 2), 70) fails :starts_with_anchor
}

test "a very short cue survives a squeeze" {
  var track = track_of([(0, 1), (9000, 9500)])
  track.pin(1, 1000)
  expect track.times() == [(0, 1), (1000, 1500)]
}

test "a cue that ends before it starts doesn't stop a pin" {
  var track = track_of([(5000, 6000), (7000, 0)])
  track.pin(0, 4000)
  expect track.times() == [(4000, 5000), (6000, 0)]
}

// The range is small, so that times often tie, and land on an edge or outside their cue.
type Tick = Int where 0 <= it <= 40

data Sung { start: Tick, end: Tick, words: List<(Tick, Part)> }

fn short_tag(time: Int) -> Text { "<00:00.{time.zero_pad(3)}>" }

// The part that's left out is a word time itself.
fn Sung.timed_words(self) -> List<(Tick, Part)> {
  @words.first_items(5).filter(((_, part)) => part is not :other)
}

fn Sung.cue(self, format: Format) -> Cue {
  text = @timed_words().map(((time, part)) => short_tag(time) + part.text).join("")
  Cue(@start, @end, text, format: format)
}

// The text that the cue should have once it has the times of `after`.
fn Sung.text_when_moved(self, after: Cue, format: Format) -> Text {
  before = @cue(format)
  words = @timed_words().map(((time, part)) => {
    moved = if format is :webvtt { nearest_to_share(time, before, after) } else { time }
    (if moved == time { short_tag(time) } else { "<00:00:00.{moved.zero_pad(3)}>" }) + part.text
  })

  words.join("")
}

// Tries every moment of the moved cue. Of two that are as near, the later wins.
fn nearest_to_share(time: Int, before: Cue, after: Cue) -> Int {
  if (before.start, before.end) == (after.start, after.end) { return time }
  if before.duration() <= 0 { return after.start }
  List.filled_by(after.duration() + 1, i => after.end - i).min_by(moment => {
    ((moment - after.start) * before.duration() - (time - before.start) * after.duration()).abs()
  }) else panic("a cue keeps some time")
}

test "a pin keeps each word time's share of its cue, and changes nothing else in a text" (
  songs: [Sung; 3],
  target: Tick,
) {
  format = each(Format.all)
  sorted = songs.sorted_by(song => song.start)
  var track = Track(sorted.map(song => song.cue(format)))
  before = copy track.cues
  anchor = each(0..3)
  track.pin(anchor, before[anchor].start)
  track.pin(each(0..3), target) catch _ { return }
  for i, cue in track.cues {
    expect cue.caption.text == sorted[i].text_when_moved(cue, format)
  }
}

test "nudges, splits and merges leave word times as written" {
  var track = Track([Cue(1000, 3000, "a<00:01.500>b <00:02.000>c", format: :webvtt)])
  track.nudge(0, each(:start, :end), 700)
  _ = track.split(0, dividing.divide_at_word(track.cues[0].caption.text, 0, :webvtt))
  track.merge(0)
  expect track.cues[0].caption.text == "a<00:01.500>b\n<00:02.000>c"
}

test "a shift goes by the list, even among cues that start together" {
  var track = track_of([(100, 200), (100, 300), (100, 50)])
  expect track.shift(1, -1) fails :out_of_order
  track.shift(1, 20)
  expect track.times() == [(100, 200), (120, 320), (120, 70)]
}

test "a shift takes no edge outside the film, whichever cue has it" {
  var track = track_of([(100, timecode.max_time - 5), (200, 10), (300, 400)])
  before = copy track.cues
  expect track.shift(0, each(-11, 6, -timecode.max_time, timecode.max_time)) fails :outside_film
  expect track.cues == before
  track.shift(0, each(-10, 5))
}

test "a shift moves no anchor" {
  var track = every_ten_seconds()
  track.pin(2, 30_000)
  expect track.shift(each(0..3), each(-1, 1)) fails :is_pinned
  track.shift(0, 0)
  track.shift(3, -10_000)
  expect track.starts() == [10_000, 20_000, 30_000, 30_000, 40_000]
}

test "a shift takes word times along as a pin does, and changes nothing else in a text" (
  song: Sung,
  target: Tick,
) {
  format = each(Format.all)
  var track = Track([song.cue(format)])
  offset = target - song.start
  if song.end + offset < 0 {
    expect track.shift(0, offset) fails :outside_film
    return
  }

  track.shift(0, offset)
  text = song.text_when_moved(track.cues[0], format)
  expect track.cues == [Cue(target, song.end + offset, text, format: format)]
}
