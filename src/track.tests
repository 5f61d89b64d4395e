fn track_of(times: [(Time, Time)]) -> Track {
  Track(times.map(((start, end)) => Cue(start, end, "at {start}")))
}

fn Track.times(self) -> List<(Time, Time)> { @cues.map(cue => (cue.start, cue.end)) }

test "cues are put in order of their starts" {
  expect track_of([(5, 6), (1, 9), (1, 2)]).times() == [(1, 9), (1, 2), (5, 6)]
}

test "a nudge moves one edge, even over the next cue" {
  var track = track_of([(100, 200), (300, 400)])
  track.nudge(0, :start, -100)
  track.nudge(0, :end, 150)
  track.nudge(1, :start, 99)
  expect track.times() == [(0, 350), (399, 400)]
}

test "a nudge can't leave the film, empty a cue or pass a neighbor" {
  var track = track_of([(100, 900), (300, 400), (500, timecode.max_time)])
  expect track.nudge(0, :start, -101) fails :outside_film
  expect track.nudge(2, :end, 1) fails :outside_film
  expect track.nudge(1, :start, 100) fails :no_time_left
  expect track.nudge(1, :end, -100) fails :no_time_left
  expect track.nudge(0, :start, 201) fails :out_of_order
  expect track.nudge(1, :start, -201) fails :out_of_order
}

test "a backward cue can be mended a step at a time" {
  var track = track_of([(500, 350)])
  expect track.nudge(0, :end, -100) fails :no_time_left
  track.nudge(0, :end, 100)
  track.nudge(0, :end, 100)
  expect track.times() == [(500, 550)]
}
