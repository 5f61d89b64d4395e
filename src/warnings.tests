fn overlaps_in(times: [(u16, u16)]) -> List<Bool> {
  track = Track(times.map(((start, end)) => Cue(start, end, "")))
  find(track, Limits {}).map(warning => warning.overlaps)
}

test "a long cue overlaps all that it covers, and cues that only touch don't" {
  expect overlaps_in([(0, 50), (10, 20), (30, 40), (50, 60)]) == [true, true, true, false]
  expect overlaps_in([(0, 50), (10, 10), (20, 15), (40, 60)]) == [true, false, false, true]
}

test "a cue is too brief below the least duration, unless that's zero" {
  track = Track([Cue(100, 200, ""), Cue(300, 399, ""), Cue(500, 500, ""), Cue(700, 600, "")])
  found = find(track, Limits { least: Seconds { ms: 100 } })
  expect found.map(warning => warning.is_too_brief) == [false, true, true, true]
  expect not find(track, Limits {}).any(warning => warning.is_raised())
}
