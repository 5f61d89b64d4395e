fn overlaps_in(times: [(u16, u16)]) -> List<Bool> {
  track = Track(times.map(((start, end)) => Cue(start, end, "")))
  find(track, Limits {}).map(warning => warning.overlaps)
}

test "a long cue overlaps all that it covers, and cues that only touch don't" {
  expect overlaps_in([(0, 50), (10, 20), (30, 40), (50, 60)]) == [true, true, true, false]
  expect overlaps_in([(0, 50), (10, 10), (20, 15), (40, 60)]) == [true, false, false, true]
}

test "a cue is too brief below the least duration, unless that's zero" {
  track = Track([Cue(100, 200, ""), Cue(300, 399, ""), Cue(500, 500, ""), Cue(700, 600, "")])
  found = find(track, Limits { least: Seconds { ms: 100 } })
  expect found.map(warning => warning.is_too_brief) == [false, true, true, true]
  expect not find(track, Limits {}).any(warning => warning.is_raised())
}

fn too_close_in(times: [(u16, u16)], gap: Seconds = Seconds { ms: 10 }) -> List<Bool> {
  track = Track(times.map(((start, end)) => Cue(start, end, "")))
  find(track, Limits { gap }).map(warning => warning.is_too_close)
}

test "a cue is too close if a later one starts at its end, or less than the gap after it" {
  expect too_close_in([(0, 50), (each(50, 59), 90)]) == [true, false]
  expect too_close_in([(0, 50), (each(49, 60), 90)]) == [false, false]
  expect too_close_in([(0, 50), (50, 90)], seconds.zero) == [false, false]
}

test "any cue that's later in the list can be too close, and no other" {
  expect too_close_in([(0, 50), (10, 20), (55, 55)]) == [true, false, false]
  expect too_close_in([(50, 90), (52, 48), (57, 200)]) == [false, true, false]
  expect too_close_in([(50, 90), (52, 48)]) == [false, false]
}
