import ./correction { correct_photos }
import ./hints { Hint }
import ./options { Options }
import ./report { Reason, Report }
import ./track { Track }
import ./trips {
  start, one_way_walk, photo_at, road_track, known_place, known_time, placed_times,
  unplaced_reasons,
}

fn untracked(photos: [Photo], hints: [Hint], options: Options = Options {}) -> Report {
  correct_photos(photos, Track.new([]), options, hints)
}

fn on_walk(photos: [Photo], hints: [Hint]) -> Report {
  correct_photos(photos, one_way_walk(), Options {}, hints)
}

test "two known times for one photo make one pair, and each has to be within the tolerance" {
  photo = photo_at(0s)
  report = untracked([photo], [0s, 2m, 0s].map(time => known_time(photo.name, time)))
  expect placed_times(report) == [1m] and report.cameras[0].pair_count == 1

  too_far_apart = [0s, 2m + 1ms].map(time => known_time(photo.name, time))
  expect unplaced_reasons(untracked([photo], too_far_apart)) == [:known_times_conflict]
}

test "a known time that disagrees isn't outvoted by the others" {
  photos = List.filled_by(10, n => photo_at(1m * n))
  hints =
    List.filled_by(10, n => known_time(photos[n].name, 1m * n + if n == 9 { 90s } else { 0s }))
  expect unplaced_reasons(untracked(photos, hints))
    == List<Reason>.filled(10, :known_times_conflict)
}

test "known times that need more than the most drift don't fit one clock" {
  photos = [photo_at(0s), photo_at(240h)]
  hints = [known_time(photos[0].name, 0s), known_time(photos[1].name, 240h + 10m)]
  expect unplaced_reasons(untracked(photos, hints))
    == [:known_times_conflict, :known_times_conflict]
  expect untracked(photos, hints, Options { max_drift_ppm: 1000 }).placed().size == 2
}

test "known times count in the leftover error" {
  photos = [photo_at(0s), photo_at(1m)]
  report = untracked(photos, [known_time(photos[0].name, 0s), known_time(photos[1].name, 1m + 10s)])
  expect report.cameras[0].leftover_error == 5s
}

test "a fit reaches max_reach from a known time, and no further" {
  photos = [-1h - 1ms, -1h, 0s, 1h, 1h + 1ms].map(clock => photo_at(clock))
  report = untracked(photos, [known_time(photos[2].name, 2h)], Options { max_reach: 1h })
  expect placed_times(report) == [1h, 2h, 3h]
    and unplaced_reasons(report) == [:beyond_reach, :beyond_reach]
}

test "a known time is used though its photo was given different places" {
  photo = photo_at(0s)
  places = [0, 500].map(meters => known_place(photo.name, meters))
  report = untracked([photo], places + [known_time(photo.name, 1h)])
  expect placed_times(report) == [1h] and report.unused_hints.map(item => item.hint) == places
}

test "a known time ends a stretch" {
  // These would show a changed clock, but the known time is between the second and the third.
  stale = [1000, 2000, 3000].map(second => photo_at(1h + 1s * second, second))
  photos = stale[..2] + [photo_at(1h + 2500s), stale[2], photo_at(3h)]
  report = on_walk(photos, [known_time(photos[2].name, 1h + 2500s)])
  expect report.placed().size == 5 and report.cameras[0].contradicted_count == 3
  expect unplaced_reasons(on_walk(photos, [known_time(photos[4].name, 3h)]))
    == List<Reason>.filled(4, :clock_changed)
}

test "geotags far from the track can't leave a known time's segment unplaced" {
  photos = [photo_at(0s)].list() + List.filled_by(5, n => photo_at(10m * (n + 1), -5000))
  report = on_walk(photos, [known_time(photos[0].name, 1h)])
  expect placed_times(report) == List.filled_by(6, n => 1h + 10m * n)
}

test "many precise geotags don't pull the fit off two known times" {
  // A drive's geotags are all from the first hours, and are 40 s stale.
  drive = road_track(3h, 1s, time => time.seconds() * 25)
  tagged = List.filled_by(500, n => photo_at(1m + 20s * n, (20 + 20 * n) * 25))
  photos = [photo_at(0s)].list() + tagged + [photo_at(96h)]
  hints = [known_time(photos[0].name, 0s), known_time(photos[501].name, 96h)]
  report = correct_photos(photos, drive, Options {}, hints)
  expect placed_times(report) == photos.map(photo => photo.camera_time - start)
  expect report.cameras[0].pair_count == 502
}

// Three geotags from the walk, and photos from 5 and 10 days on, by a clock that gains this much.
fn ten_days(gain_per_day: Duration) -> List<Photo> {
  [1000, 2000, 3000].map(second => photo_at(1s * (second - 2000), second))
    + [5, 10].map(days => photo_at((24h + gain_per_day) * days))
}

test "geotags suit a known time if a drift within the limit explains the minutes between them" {
  photos = ten_days(each(40s, -40s))
  report = on_walk(photos, [known_time(photos[4].name, 2000s + 240h)])
  expect report.cameras[0].pair_count == 4
  for at, time in [1000s, 2000s, 3000s, 2000s + 120h, 2000s + 240h] {
    expect (placed_times(report)[at] - time).abs() < 2s
  }
}

test "geotags that would need more drift show a changed clock" {
  photos = ten_days(each(1m, -1m))
  report = on_walk(photos, [known_time(photos[4].name, 2000s + 240h)])
  expect placed_times(report) == [2000s + 240h]
  expect unplaced_reasons(report) == List<Reason>.filled(4, :clock_changed)
}

test "a geotag can't choose a drift that two known times rule out" {
  photos = ten_days(40s)[2..]
  hints = [known_time(photos[1].name, 2200s + 120h), known_time(photos[2].name, 2400s + 240h)]
  report = on_walk([photo_at(-5m, 2000)].list() + photos, hints)
  expect placed_times(report) == [1700s, 3000s, 2200s + 120h, 2400s + 240h]
  expect report.cameras[0].contradicted_count == 1
}

test "precise geotags whose lag changes don't bend the drift of known times that span the trip" {
  // There's a drive of an hour on each of five days, and each day's geotags lag by 10 s more.
  track = road_track(100h, 10s, time => time.seconds() * 5)
  tagged = List.filled_by(300, n => {
    time = 24h * (n / 60) + 1m * (n % 60 + 1)
    photo_at(time, (time - 10s * (n / 60)).seconds() * 5)
  })

  photos = [photo_at(0s)].list() + tagged + [photo_at(98h)]
  report = correct_photos(photos, track, Options {}, [
    known_time(photos[0].name, 0s),
    known_time(photos[301].name, 98h),
  ])
  expect placed_times(report) == photos.map(photo => photo.camera_time - start)
}

test "one stale geotag, weeks later, doesn't set the drift against two known times" {
  track = road_track(300h, 1m, time => time.seconds())
  photos = [photo_at(0s), photo_at(24h), photo_at(290h, (290h - 4m).seconds())]
  report = correct_photos(photos, track, Options {}, [
    known_time(photos[0].name, 0s),
    known_time(photos[1].name, 24h),
  ])
  expect placed_times(report) == [0s, 24h, 290h] and report.cameras[0].contradicted_count == 1
}

test "however many geotags agree, they don't take the fit past the tolerance from a known time" {
  // The geotags show a steady clock for 40 days. The known times need it to lose 35 s a day.
  track = road_track(24h * 40, 1m, time => time.seconds() * 2)
  photos = [photo_at(-48h), photo_at(48h)].list()
    + List.filled_by(400, n => photo_at(50h + 2h * n, (50h + 2h * n).seconds() * 2))
  hints = [known_time(photos[0].name, -48h - 70s), known_time(photos[1].name, 48h + 70s)]
  placed = placed_times(correct_photos(photos, track, Options {}, hints))
  expect (placed[0] - (-48h - 70s)).abs() <= 1m and (placed[1] - (48h + 70s)).abs() <= 1m
}
