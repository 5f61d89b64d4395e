import ./document

fn track_of(times: [(Time, Time)]) -> Track {
  Track(times.map(((start, end)) => Cue(start, end, "at {start}")))
}

fn Track.times(self) -> List<(Time, Time)> { @cues.map(cue => (cue.start, cue.end)) }

test "cues are put in order of their starts" {
  expect track_of([(5, 6), (1, 9), (1, 2)]).times() == [(1, 9), (1, 2), (5, 6)]
}

test "a nudge moves one edge, even over the next cue" {
  var track = track_of([(100, 200), (300, 400)])
  track.nudge(0, :start, -100)
  track.nudge(0, :end, 150)
  track.nudge(1, :start, 99)
  expect track.times() == [(0, 350), (399, 400)]
}

test "a nudge can't leave the film, empty a cue or pass a neighbor" {
  var track = track_of([(100, 900), (300, 400), (500, timecode.max_time)])
  expect track.nudge(0, :start, -101) fails :outside_film
  expect track.nudge(2, :end, 1) fails :outside_film
  expect track.nudge(1, :start, 100) fails :no_time_left
  expect track.nudge(1, :end, -100) fails :no_time_left
  expect track.nudge(0, :start, 201) fails :out_of_order
  expect track.nudge(1, :start, -201) fails :out_of_order
}

test "a backward cue can be mended a step at a time" {
  var track = track_of([(500, 350)])
  expect track.nudge(0, :end, -100) fails :no_time_left
  track.nudge(0, :end, 100)
  track.nudge(0, :end, 100)
  expect track.times() == [(500, 550)]
}

const halves = Halves { first: "<i>e\u{301}</i>", second: "abc" }

test "a split shares out the time by what there is to read" {
  var track = track_of([(1000, 3000), (3000, 4000)])
  expect track.split(0, halves) == 1
  expect track.times() == [(1000, 1500), (1500, 3000), (3000, 4000)]
}

test "the second half goes after any cue that starts before it" {
  var track = track_of([(1000, 3000), (1200, 1300), (2000, 2100)])
  expect track.split(0, halves) == 2
  expect track.times() == [(1000, 1500), (1200, 1300), (1500, 3000), (2000, 2100)]
}

test "each half needs a millisecond" {
  var track = track_of([(0, 2)])
  _ = track.split(0, halves)
  expect track.times() == [(0, 1), (1, 2)]
  expect track.split(0, halves) fails :no_time_left
}

test "a merge covers both cues" {
  var track = track_of([(10, 20), (30, 90), (40, 50)])
  track.merge(1)
  track.merge(0)
  expect track.times() == [(10, 90)] and track.cues[0].caption.text == "at 10\nat 30\nat 40"
  expect track.merge(0) fails :nothing_next
}

test "WebVTT's comments and identifiers are neither lost nor repeated" {
  file =
    "WEBVTT\n\none\n00:01.000 --> 00:02.000 line:0\na\n\nNOTE pun\n\n00:03.000 --> 00:05.000\nb\n"
  opened = document.parse(file)
  var track = Track(opened.cues)
  track.merge(0)
  _ = track.split(0, Halves { first: "a", second: "b" })
  expect opened.layout.write(track.cues).utf8_lossy() == """
    WEBVTT

    NOTE pun

    one
    00:01.000 --> 00:00:03.000 line:0
    a

    00:00:03.000 --> 00:05.000 line:0
    b

    """
}
