fn nested_in(times: [(Time, Time)]) -> List<Bool> {
  find(Track(times.map(((start, end)) => Cue(start, end, ""))))
}

test "a long cue is nested with all that it covers, and not with one that outlasts it" {
  expect nested_in([(0, 50), (10, 20), (30, 40), (45, 51)]) == [true, true, true, false]
}

test "nested cues may share either edge, or both" {
  expect nested_in([(0, 50), each((0, 20), (0, 50), (0, 90), (20, 50))]) == [true, true]
}

test "a cue with no time is within no other, and doesn't part two that are nested" {
  expect nested_in([(10, 50), (each(10, 20), each(5, 10))]) == [false, false]
  expect nested_in([(10, 50), (10, 10), (10, 90)]) == [true, false, true]
}
