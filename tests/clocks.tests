// How a folder's photos are placed if their clock was changed, or drifts.

import camera_clock { Photo, Track, TrackPoint }
import /src/trips { start, along_road, beside_road, photo_at, drifting_photo, known_time }
import ./helpers {
  daily_walks, place_on_walks, taken, no_gps, reset_at, morning, set_forward_before_noon, name_of,
  numbered, corrected, unplaced, changed, times_by_name, expect_near,
}

with camera_clock

const morning_times: List<Duration> = [9h, 9.5h, 9.75h, 10h, 10.5h, 11h]

const june_15 = 24h * 14 + 9h

// A clock that was changed in a way that starts no segment.

test "photos after a clock was set forward get no time, from the last pair before it" {
  report = corrected(set_forward_before_noon())
  expect times_by_name(report) == morning_times and unplaced(report) == changed([7, 8, 9, 10, 11])
  expect "{report.unplaced()[0].reason}" == "its camera's clock seems to have been changed"
  expect report.cameras[0].segments.size == 1 and report.cameras[0].contradicted_count == 0
}

test "photos before a clock was set forward get no time, if more come after it" {
  before = [9h, 9.5h, 10h].map(time => taken(time))
  after = [12h, 12.5h, 13h, 13.5h, 14h].map(time => taken(time, 1h))
  report = corrected(numbered(before + after))
  expect unplaced(report) == changed([1, 2, 3])
  expect times_by_name(report) == [12h, 12.5h, 13h, 13.5h, 14h]
}

test "photos after a second reset on the factory date get no time" {
  first = [0m, 10m, 20m, 30m].map(time => taken(9h + time, reset_at(8h + 50m)))
  second = [12h, 12.5h, 13h].map(time => taken(time, reset_at(11h)))
  report = corrected(numbered(first + second))
  expect times_by_name(report) == [9h, 9h + 10m, 9h + 20m, 9.5h]
  expect unplaced(report) == changed([5, 6, 7]) and report.cameras[0].segments.size == 1
}

test "a change of the clock with only two pairs goes unnoticed" {
  report = corrected(set_forward_before_noon()[..10])
  expect times_by_name(report) == morning_times + [11h + 10m, 13h, 13.25h, 13.5h]
  expect report.cameras[0].contradicted_count == 2
}

test "photos with one stale position aren't taken for a changed clock" {
  stale = [12h, 12.5h, 13h].map(time => Photo { ..taken(time), position: taken(11.25h).position })
  report = corrected(numbered(morning() + stale))
  expect times_by_name(report) == morning_times + [12h, 12.5h, 13h]
  expect report.cameras[0].contradicted_count == 3
}

// Drift.

test "geotags and a known time give the drift between them" {
  later = [1, 2].map(n => photo_at(9.5h + (48h + 20s) * n))
  photos = numbered([9h, 9.5h, 10h].map(time => taken(time)) + later)
  expect times_by_name(corrected(photos)) == [9h, 9.5h, 10h, 57.5h + 20s, 105.5h + 40s]
  report = corrected(photos, [known_time(name_of(5), 105.5h)])
  expect_near(report, [9h, 9.5h, 10h, 57.5h, 105.5h], 2s)
  expect report.cameras[0].pair_count == 4
}

test "a true known time makes up no drift from geotags that all lag" {
  times = List.filled_by(96, n => 9h + 5m * n)
  photos = numbered(
    times.map(time => drifting_photo(0s, time, place_on_walks(time - 30s)))
      + [drifting_photo(0s, june_15)]
  )
  expect_near(corrected(photos, [known_time(name_of(1), 9h)]), times + [june_15], 30s)
}

test "weeks of geotags give the drift, though a known time is a few seconds late" {
  tagged = List.filled_by(57, n => 24h * (1 + n / 3) + 10h + 2h * (n % 3))
  photos = numbered(
    no_gps([9h, 15h], 5m) + tagged.map(time => drifting_photo(0s, time, place_on_walks(time)))
  )
  report = corrected(
    photos,
    [known_time(name_of(1), 9h), known_time(name_of(2), 15h + 5s)],
    daily_walks(20),
  )
  expect_near(report, [9h, 15h].list() + tagged, 10s)
}

test "three geotags from days later may move the fit off two known times, and two may not" {
  tagged = [10h, 12h, 14h].map(time => 120h + time)
  photos = numbered(
    no_gps([9h, 15h], 5m) + tagged.map(time => drifting_photo(0s, time, place_on_walks(time)))
  )
  known = [9h, 15h + 5s]
  hints = [0, 1].map(at => known_time(photos[at].name, known[at]))

  with_two = times_by_name(corrected(photos[..4], hints, daily_walks(6)))
  for at, time in known { expect (with_two[at] - time).abs() <= 1s }

  with_three = corrected(photos, hints, daily_walks(6))
  expect_near(with_three, [9h, 15h].list() + tagged, 3s)
  for at, time in known { expect (times_by_name(with_three)[at] - time).abs() > 2s }
}

test "a known time and geotags that are days later show a real drift" {
  tagged = [10h, 12h, 14h].map(time => 240h + time)
  photos = numbered(
    [drifting_photo(10s, 9h)].list()
      + tagged.map(time => drifting_photo(10s, time, place_on_walks(time)))
      + [drifting_photo(10s, june_15)]
  )
  expect_near(
    corrected(photos, [known_time(name_of(1), 9h)], daily_walks(11)),
    [9h].list() + tagged + [june_15],
    5s,
  )
}

test "photos from a train don't hide the drift that a later walk shows" {
  (days_later, gain) = each((3, 20s), (5, 30s))
  walk_start = 24h * days_later + 9h
  train = List.filled_by(1801, n => (9h + 1s * n, along_road(30 * n)))
  walk = List.filled_by(10_801, n => (walk_start + 1s * n, beside_road(F64(n), 9000.0)))
  track =
    Track.new((train + walk).map(((time, position)) => TrackPoint { time: start + time, position }))

  shots = List.filled_by(200, n => train[9 * n]) + [walk[3600], walk[5400], walk[7200]]
  june_10 = 24h * 9 + 9h
  photos = numbered(
    shots.map(((time, position)) => drifting_photo(gain, time, position))
      + [drifting_photo(gain, june_10)]
  )
  times = times_by_name(corrected(photos, track: track))
  expect times.size == 204 and (times[203] - june_10).abs() <= 60s
  for at, (time, _) in shots { expect (times[at] - time).abs() <= 20s }
}
