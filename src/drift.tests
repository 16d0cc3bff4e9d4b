import random
import ./pair { known_time_precision }
import ./trips { drifting_clock }

const start = Moment.from_seconds(1_777_000_000)
const max_drift = 500_000

fn pair(after: Duration, behind: Duration, stay: Duration = 0s) -> Pair {
  Pair { camera_time: start + after, track_time: start + after + behind, stay }
}

fn as_known(pair: Pair) -> Pair {
  Pair { ..pair, stay: known_time_precision, is_known_time: true }
}

fn known(after: Duration, behind: Duration) -> Pair { as_known(pair(after, behind)) }

// A pair from this true time, by a clock that loses this many seconds a day.
fn pair_at(lost_per_day: Int, time: Duration, stay: Duration) -> Pair {
  shown = drifting_clock(-1s * lost_per_day, time)
  pair(shown, time - shown, stay)
}

fn fitted(pairs: [Pair]) -> Fit { fit_pairs(pairs, max_drift) else panic("no fit") }

test "no pairs give no fit" { expect fit_pairs([], max_drift) is none }

test "one pair gives an offset and no drift" {
  expect fitted([pair(0s, 90s)]) == Fit { anchor: start, offset: 90s, drift_ppb: 0 }
}

test "a clock that loses two seconds a day is corrected beyond its pairs" {
  fit = fitted([pair(0s, 60s), pair(48h, 64s), pair(120h, 70s)])
  expect fit.seconds_lost_per_day().is_near(2.0, 0.001)
  expect (fit.correct(start + 240h) - (start + 240h + 80s)).abs() < 10ms
}

test "any offset and drift are recovered" (offset_seconds: i32, drift_ppm: i8) {
  offset = Duration.from_seconds(offset_seconds)
  fit = fitted([0, 1, 2].map(n => pair(500_000s * n, offset + 500ms * n * Int(drift_ppm))))
  expect fit.correct(start) == start + offset
  expect (fit.drift_ppb - Int(drift_ppm) * 1000).abs() <= 1
}

test "noise between pairs that are minutes apart isn't taken for drift" {
  fit = fitted([pair(0s, 0s, stay: 40s), pair(5m, 6s, stay: 40s)])

  // Ten days on, the correction is still between the two that were seen.
  expect 0s <= fit.correct(start + 240h) - (start + 240h) <= 6s
}

test "a pair from a long stop counts for little" {
  fit = fitted([pair(0s, 10s, stay: 5s), pair(0s, 200s, stay: 8m)])
  expect (fit.offset - 10s).abs() < 100ms
}

test "the drift stays within its limit" {
  pairs = [pair(0s, 0s), pair(24h, each(1h, -1h))]
  expect fitted(pairs).drift_ppb.abs() == max_drift
  expect fit_pairs(pairs, 0)?.drift_ppb == 0
}

test "any pairs have a fit" (pairs: List<Pair>, limit: Drift) {
  expect (fit_pairs(pairs, limit.abs()) is none) == pairs.is_empty()
}

test "times at both ends of a Moment's range have a fit" {
  earliest = Moment.epoch() - 1us * (1 << 59)
  latest = Moment.epoch() + 1us * (1 << 59)
  pairs = [
    Pair { camera_time: earliest, track_time: latest, stay: 1h },
    Pair { camera_time: latest, track_time: earliest, stay: 0s },
  ]

  expect fit_pairs(pairs, 999_999_999) is not none
}

test "two seconds of noise in an hour's drive don't put photos minutes off two weeks later" {
  fit = fitted([pair(0s, 0s, stay: 4s), pair(1h, 2s, stay: 4s)])
  expect (fit.correct(start + 336h) - (start + 336h)).abs() < 10s
}

test "however a few pairs are spaced, a second of noise isn't taken for a large drift" (seed: u32) {
  var rng = random.new(seed)
  span_seconds = 3600 * each(1, 2, 4, 8, 24, 100)
  pairs = List.filled_by(2 + rng.below(4), _ => {
    pair(1s * rng.below(span_seconds), 1s * (rng.below(3) - 1), stay: 1s * (4 + rng.below(60)))
  })

  expect fitted(pairs).seconds_lost_per_day().abs() < 10.0
}

test "known times alone are fitted as any pairs are, within the same limits on drift" (
  times: List<(i32, i16)>,
) {
  pairs = [known(0s, 0s)].list() + times.map(((after, behind)) => known(1s * after, 1s * behind))
  fit = fitted(pairs)
  as_geotags = fitted(pairs.map(pair => Pair { ..pair, is_known_time: false }))
  expect fit.anchor == as_geotags.anchor and fit.offset == as_geotags.offset
  expect fit.drift_ppb.abs() <= max_drift

  // Only geotags count for less in a crowd.
  is_crowded = pairs.group_by(pair => pair.camera_time.round_down(30m)).size < pairs.size
  expect is_crowded or fit == as_geotags
}

test "known times from one half hour aren't cut as a crowd of geotags is" {
  times = List.filled_by(100, n => 12h * (n / 50) + 1s * (n % 50))
  geotags = times.map(time => pair(time, time / 10_000, known_time_precision))
  expect fitted(geotags).drift_ppb < fitted(geotags.map(as_known)).drift_ppb <= 100_000
}

test "however many pairs disagree with a known time, the fit goes through it" {
  others = List.filled_by(1000, n => pair(10m * n, 30s, stay: 4s))
  fit = fitted(others + [known(80h, 0s)])
  expect fit.correct(start + 80h) == start + 80h
  expect fit.seconds_lost_per_day().abs() < 0.01
}

test "a few pairs and a known time that's days later give the drift between them" {
  others = List.filled_by(each(1, 3, 1000), n => pair(1s * n, 0s, stay: 105s))
  expect fitted(others + [known(96h, 40s)]).seconds_lost_per_day().is_near(10.0, 0.4)
}

test "noise between a known time and pairs of the same hour isn't taken for drift" {
  others = List.filled_by(10, n => pair(6m * n, 2s, stay: 4s))
  expect fitted(others + [known(1h, 0s)]).seconds_lost_per_day().abs() < 1.0
}

test "a long stop beside a known time doesn't hide the drift that later pairs show" {
  others = [pair(1h, 200s, stay: 10m)].list()
    + List.filled_by(3, n => pair(240h + 1h * n, 100s, stay: 105s))
  expect fitted(others + [known(0s, 0s)]).seconds_lost_per_day().is_near(10.0, 0.5)
}

test "pairs that span days show the drift, however many come from one half hour" (seed: u32) {
  var rng = random.new(seed)
  (lost_per_day, stay) = (rng.below(81) - 40, 1s * [1, 4, 20, 105][rng.below(4)])
  walk_start = 1h * (72 + rng.below(240)) * [-1, 1][rng.below(2)]
  walk = [0m, 30m, 60m].map(time => pair_at(lost_per_day, walk_start + time, 105s)).list()
  for count in [1, 20, 200, 5000] {
    crowd = List.filled_by(count, _ => pair_at(lost_per_day, 1s * rng.below(1800), stay))
    pairs = (crowd + walk).sorted_by(pair => pair.camera_time)
    hint = as_known(pair_at(lost_per_day, 0s, 0s))
    for fit in [fitted(pairs), fitted(pairs + [hint])] {
      // A few walker's pairs are trusted to half a minute, so a tenth of the drift is held back.
      error = fit.seconds_lost_per_day() - F64(lost_per_day)
      expect error.abs() <= 1.0 + F64(lost_per_day.abs()) / 10.0
    }
  }
}

test "one pair from a long stop doesn't make up a drift, though it's days from the others" {
  walk = List.filled_by(20, n => pair(20m * n, 0s, stay: 105s))
  expect fitted(walk + [pair(72h, each(200s, -200s), stay: 10m)]).seconds_lost_per_day().abs() < 3.0
}

test "many precise pairs show the drift within hours" {
  drive = List.filled_by(500, n => pair_at(30, 29s * n, 4s))
  expect fitted(drive).seconds_lost_per_day().is_near(30.0, 3.0)
}
