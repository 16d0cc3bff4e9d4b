import random
import ./track { TrackPoint }
import ./trips {
  start, to_factory_date, along_road, one_way_walk, photo_at, road_track, track_of, wander,
  drifting_clock, known_time, placed_times, unplaced_reasons,
}

fn corrected(photos: [Photo]) -> Report { correct_photos(photos, one_way_walk(), Options {}) }

test "no photos make an empty report" { expect corrected([]).cameras.is_empty() }

test "two cameras' photos are put in their true order" {
  report = corrected([
    Photo { ..photo_at(-2h, 2000), serial: "B" },
    photo_at(3h, 1000),
    Photo { ..photo_at(-2h + 2000s), serial: "B" },
    photo_at(3h + 2000s),
  ])

  expect report.cameras.map(camera => camera.serial) == ["A", "B"]
  expect report.placed().map(photo => photo.serial) == ["A", "B", "A", "B"]
  expect placed_times(report) == [1000s, 2000s, 3000s, 4000s]
}

test "photos with the same time are listed in the order that they were taken" {
  burst = List.filled_by(50, n => Photo { ..photo_at(0s, 1000), name: "{100 - n}.jpg" })
  expect corrected(burst).placed().map(photo => photo.name) == burst.map(photo => photo.name)
}

test "a battery swap starts a new fit and leaves the old one alone" {
  before = [photo_at(100s, 1000), photo_at(600s)].list()
  after = [photo_at(to_factory_date + 1m), photo_at(to_factory_date + 1m + 500s, 5000)].list()
  report = corrected(before + after)
  expect placed_times(report) == [1000s, 1500s, 4500s, 5000s]
  expect report.cameras[0].segments[0] == corrected(before).cameras[0].segments[0]
}

test "the caller chooses the factory dates" {
  photos = ["2014-12-20T09:00:00Z", "2015-01-01T00:05:00Z"].map(shown => {
    photo_at((time.parse(shown) else panic("not a time")) - start)
  })

  hints = [known_time(photos[0].name, 9h)]
  usual = correct_photos(photos, Track.new([]), Options {}, hints)
  expect usual.cameras[0].segments.size == 1 and placed_times(usual) == [9h, 24h * 12 + 5m]

  options = Options { factory_dates: [Date { year: 2015, month: 1, day: 1 }] }
  report = correct_photos(photos, Track.new([]), options, hints)
  expect report.cameras[0].segments.map(segment => segment.reset) == [none, :factory_date]
  expect placed_times(report) == [9h] and unplaced_reasons(report) == [:no_pairs]
}

test "a segment with no pair doesn't borrow another's fit" {
  report = corrected([photo_at(100s, 1000), photo_at(50s)])
  expect placed_times(report) == [1000s]
  expect report.unplaced().map(photo => (photo.name, photo.reason)) == [("50s.jpg", :no_pairs)]
}

test "a camera with no fit has no leftover error" {
  out_and_back = road_track(2000s, 1s, time => 1000 - (time.seconds() - 1000).abs())
  report = correct_photos([photo_at(0s, 300)], out_and_back, Options {})
  expect unplaced_reasons(report) == [:ambiguous]
  expect report.cameras[0].leftover_error is none
}

test "photos from before the clock was set forward by decades aren't put decades off" {
  photos = [photo_at(to_factory_date, 500), photo_at(1000s, 1000), photo_at(2000s, 2000)]
  expect corrected(photos).cameras[0].segments.size == 1
  expect placed_times(corrected(photos)) == [1000s, 2000s]
  expect unplaced_reasons(corrected(photos)) == [:beyond_reach]
}

test "a fit is used up to max_reach on either side of its pairs, and no further" {
  photos = [-1h - 1ms, -1h, 0s, 1h, 1h + 1ms].map(
    clock => photo_at(clock, if clock == 0s { 7200 } else { none })
  )
  report = correct_photos(photos, one_way_walk(), Options { max_reach: 1h })
  expect placed_times(report) == [1h, 2h, 3h]
  expect unplaced_reasons(report) == [:beyond_reach, :beyond_reach]
}

test "a time that a sidecar can't hold is refused" {
  track = Track.new([TrackPoint { time: Moment.from_ms(time.max_millis), position: along_road(0) }])
  report = correct_photos([photo_at(0s, 0), photo_at(1s)], track, Options {})
  expect report.placed().size == 1 and unplaced_reasons(report) == [:out_of_range]
}

test "the leftover error comes from the pairs, and contradictions are counted" {
  photos = [
    photo_at(995s, 1000),
    photo_at(1005s, 1000),
    photo_at(3000s, 500),
    photo_at(4000s, 4000),
  ]
  expect corrected(photos).cameras[0].contradicted_count == 1
  camera = corrected(photos[..2]).cameras[0]
  expect camera.pair_count == 2 and camera.leftover_error == 5s
}

test "a drifting clock is recovered on a wandering trip" (seed: u32, offset_seconds: i16) {
  var rng = random.new(seed)
  steps = wander(edit rng, 4)
  track = track_of(steps)
  gain_per_day = 24h * (rng.below(401) - 200) / 1_000_000
  shots = List.filled_by(96, n => steps[n * 120 + rng.below(120)])
  photos = shots.map(((time, at)) => {
    clock = drifting_clock(gain_per_day, time) + 1s * offset_seconds
    photo_at(clock, if rng.below(3) == 0 { none } else { at + rng.below(21) - 10 })
  })

  placed = placed_times(correct_photos(photos, track, Options {}))
  expect placed.size == shots.size
  for at, (time, _) in shots { expect (placed[at] - time).abs() < 15s }
}

data Shot { is_second_camera: Bool, minutes: i8, hundreds_of_meters: u8? }

test "every photo is reported once" (shots: List<Shot>) {
  photos = List.filled_by(shots.size, at => Photo {
    ..photo_at(1m * shots[at].minutes, shots[at].hundreds_of_meters.map(n => Int(n) * 100)),
    name: "{at}",
    serial: if shots[at].is_second_camera { "B" } else { "A" },
  })

  report = corrected(photos)
  names = report.placed().map(photo => photo.name) + report.unplaced().map(photo => photo.name)
  expect names.sorted() == photos.map(photo => photo.name).sorted()
}

test "any photos, track and options give a report" (
  photos: List<Photo>,
  points: List<TrackPoint>,
  options: Options,
) {
  report = correct_photos(photos, Track.new(points), options)
  expect report.placed().size + report.unplaced().size == photos.size
}

test "the track of another walk on the same road places nothing" {
  // The photos are from a walk at half the speed. Two of them fit this track by chance.
  slower = List.filled_by(20, n => photo_at(1000s * n, 500 * n))
  report = corrected(slower + [photo_at(19_200s, 9700)])
  expect report.placed().is_empty() and unplaced_reasons(report).all(reason => reason is :ambiguous)
}

test "photos from after the logger stopped don't count against the fit" {
  next_day = List.filled_by(5, n => photo_at(24h + 1h * n, 500))
  report = corrected([photo_at(1000s, 1000), photo_at(2000s, 2000)].list() + next_day)
  expect placed_times(report) == [1000s, 2000s, 24h, 25h, 26h, 27h, 28h]
}
