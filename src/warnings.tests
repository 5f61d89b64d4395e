fn overlaps_in(times: [(u16, u16)]) -> List<Bool> {
  track = Track(times.map(((start, end)) => Cue(start, end, "")))
  find(track, speed.default_limit).map(warning => warning.overlaps)
}

test "a long cue overlaps all that it covers, and cues that only touch don't" {
  expect overlaps_in([(0, 50), (10, 20), (30, 40), (50, 60)]) == [true, true, true, false]
  expect overlaps_in([(0, 50), (10, 10), (20, 15), (40, 60)]) == [true, false, false, true]
}
