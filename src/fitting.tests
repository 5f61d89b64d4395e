import random
import ./seconds { Seconds }
import ./timecode { Time, max_time }

// A character takes a tenth of a second to read.
const client = Limits {
  speed: speed.Limit { tenths: 100 },
  least: Seconds { ms: 1000 },
  gap: Seconds { ms: 100 },
}

fn line(start: Time, end: Time, length: Size) -> Cue { Cue(start, end, "a".repeat(length)) }

fn fit_all(take cues: List<Cue>, limits: Limits = client) -> List<(Time, Time)> {
  track = Track(cues)
  fit(track, 0, track.cues.size, limits).cues.map(cue => (cue.start, cue.end))
}

test "a start moves by all that's lacking, or not at all if that's over half a second" {
  expect fit_all([line(2000, 3000, 20), line(3600, 5000, 5)]) == [(1500, 3500), (3600, 5000)]
  expect fit_all([line(2000, 3000, 20), line(3599, 5000, 5)]) == [(2000, 3499), (3599, 5000)]
}

test "only an anchor's end is fitted" {
  var track = Track([line(2000, 3000, 20), line(3600, 5000, 5)])
  track.pin(0, 2000)
  anchor = fit(track, 0, 2, client).cues[0]
  expect anchor == Cue { ..line(2000, 3500, 20), is_anchor: true }
  expect speed.is_too_fast(anchor, client.speed)
}

test "a start keeps the gap after the cue before" {
  (end, start) = each((1400, 1500), (1401, 2000))
  expect fit_all([line(400, end, 5), line(2000, 3000, 20), line(3600, 5000, 5)])
    == [(400, end), (start, 3500), (3600, 5000)]
}

test "an overlap is mended only if that leaves enough time" {
  expect fit_all([line(1000, 4000, 10), line(3000, 6000, 10)]) == [(1000, 2900), (3000, 6000)]
  expect fit_all([line(1000, 4000, 22), line(3000, 6000, 10)]) == [(700, 2900), (3000, 6000)]
  expect fit_all([line(1000, 4000, 25), line(3000, 6000, 10)]) == [(1000, 4000), (3000, 6000)]
}

test "a fit stays inside the film" {
  expect fit_all([line(300, 900, 5), line(1100, 3000, 5)])[0] == (0, 1000)
  expect fit_all([line(300, 900, 5), line(1099, 3000, 5)])[0] == (300, 999)
  expect fit_all([line(0, 10, 5), line(20, 3000, 5)])[0] == (0, 10)
  expect fit_all([line(max_time - 600, max_time - 1, 5)]) == [(max_time - 1000, max_time)]
}

test "a cue with no warning isn't cut short by one that's never on the screen" {
  expect fit_all([line(3000, 8000, 5), line(6000, 6000, 5)])[0] == (3000, 8000)

  // The second's overlap has gone by the time that its turn comes.
  expect fit_all([line(1000, 4000, 5), line(3000, 8000, 5), line(6000, 6000, 5)])
    == [(1000, 2900), (3000, 8000), (6000, 6000)]
}

// The rest is a slow model, which follows the rules in NOTES.md word for word.

fn is_fast(length: Int, duration: Int, limits: Limits) -> Bool {
  length > 0 and length * 10_000 > limits.speed.tenths * duration
}

fn is_brief(duration: Int, limits: Limits) -> Bool {
  limits.least.ms != 0 and duration < limits.least.ms
}

fn model_need(cue: Cue, limits: Limits) -> Int {
  var time = 1
  while is_fast(cue.caption.length, time, limits) or is_brief(time, limits) { time += 1 }
  time
}

fn model_warning(cues: [Cue], i: Size, limits: Limits) -> Warning {
  (cue, others) = (cues[i], cues[..i] + cues[i + 1..])
  Warning {
    overlaps: others.any(other => max(cue.start, other.start) < min(cue.end, other.end)),
    is_too_fast: is_fast(cue.caption.length, cue.duration(), limits),
    is_too_brief: is_brief(cue.duration(), limits),
    is_too_close: cues[i + 1..].any(later => 0 <= later.start - cue.end < limits.gap.ms),
  }
}

fn lies_within(a: Cue, b: Cue) -> Bool { a.start < a.end and b.start <= a.start and a.end <= b.end }

fn model_fit(cues: [Cue], i: Size, limits: Limits) -> Cue {
  (cue, others, gap) = (cues[i], cues[..i] + cues[i + 1..], limits.gap.ms)
  if cue.end <= cue.start or model_warning(cues, i, limits) == Warning {} { return cue }
  if others.any(other => lies_within(cue, other) or lies_within(other, cue)) { return cue }

  need = model_need(cue, limits)
  latest = if cues.get(i + 1) is some(next) { next.start - gap } else { max_time }
  var start: Int = cue.start, end: Int = cue.end
  if end > latest { end = latest }
  if end - start < need { end = min(end + need - (end - start), latest) }
  lack = need - (end - start)
  if 0 < lack <= 500 and not cue.is_anchor and start - lack >= 0 {
    is_clear = cues[..i].all(earlier => start - lack - earlier.end >= gap)
    if is_clear and (i == 0 or start - lack >= cues[i - 1].start) { start -= lack }
  }

  if end - start < cue.duration() and end - start < need { return cue }
  Cue { ..cue, start, end }
}

fn kinds(warning: Warning) -> [Bool; 4] {
  [warning.overlaps, warning.is_too_fast, warning.is_too_brief, warning.is_too_close]
}

fn check_fit(track: Track, first: Size, end: Size, limits: Limits) {
  var expected = copy track.cues
  for i in first..end { expected[i] = model_fit(expected, i, limits) }
  after = fit(track, first, end, limits)
  expect after.cues == expected
  expect fit(after, first, end, limits).cues == after.cues

  (had, has) = (warnings.find(track, limits), warnings.find(after, limits))
  for i, cue in track.cues {
    expect had[i] == model_warning(track.cues, i, limits)
    for kind, is_raised in kinds(has[i]) { expect kinds(had[i])[kind] or not is_raised }
    expect after.cues[i].duration() >= min(cue.duration(), model_need(cue, limits))
    expect had[i].is_raised() or after.cues[i] == cue
    expect not cue.is_anchor or after.cues[i].start == cue.start
  }
}

// Times are at or beside a tenth of a second, so that they often tie or just miss.
fn near_tenth(edit rng: random.Rng, tenths: Int) -> Int {
  max(rng.below(tenths + 1) * 100 + [0, 0, 0, 0, 1, -1][rng.below(6)], 0)
}

test "a fit agrees with the model, and does no harm" (seed: u64) {
  var rng = random.new(seed)
  for _ in 0..20 {
    limits = Limits {
      speed: speed.Limit { tenths: [100, 170, 9999][rng.below(3)] },
      least: Seconds { ms: near_tenth(edit rng, 5) },
      gap: Seconds { ms: near_tenth(edit rng, 2) },
    }

    track = Track(List.filled_by(1 + rng.below(6), _ => {
      start = near_tenth(edit rng, 30)
      end = max(start + near_tenth(edit rng, 10) - 100, 0)
      Cue { ..line(start, end, rng.below(10)), is_anchor: rng.below(5) == 0 }
    }))

    check_fit(track, 0, track.cues.size, limits)
    selected = rng.below(track.cues.size)
    check_fit(track, selected, selected + 1, limits)
  }
}
