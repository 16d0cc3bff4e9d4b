import ./trips { start, beside_road, one_way_walk, photo_at, road_track }

// Each photo's track time after the start, or what it has in place of a pair.
fn paired(photos: [Photo], track: Track, options: Options = Options {}) -> List<Text> {
  pair_by_track(photos, track, options).evidence.map(item => match item {
    :paired(pair) => "{pair.track_time - start}"
    :unpaired => "unpaired"
    :contradicted => "contradicted"
  })
}

// Walks for an hour, has lunch for two, and walks on.
fn walk_with_lunch() -> Track {
  road_track(4h, 5s, time => min(time, 1h).seconds() + max(time - 3h, 0s).seconds())
}

test "a photo is paired with the closest track point" {
  photos = [photo_at(0s, 1001), photo_at(1m), photo_at(2m, -5000), photo_at(1000s, 1999)]
  expect paired(photos, one_way_walk()) == ["1000s", "unpaired", "unpaired", "2000s"]
}

test "photos that the track never came near have no fit" {
  expect paired([photo_at(0s), photo_at(1m, -5000)], one_way_walk()) fails :no_pairs
  expect paired([photo_at(0s, 100)], Track.new([])) fails :no_pairs
}

test "the caller chooses how near the same place is" {
  expect paired([photo_at(0s, -80)], one_way_walk()) fails :no_pairs
  expect paired([photo_at(0s, -80)], one_way_walk(), Options { same_place_meters: 100.0 }) == ["0s"]
}

test "a long stop agrees with its photos, but doesn't pair them" {
  expect paired([photo_at(2h, 3600)], walk_with_lunch()) fails :no_pairs
  expect paired([photo_at(10m, 600), photo_at(2h, 3600)], walk_with_lunch()) == ["600s", "unpaired"]
}

test "a photo from a long stop isn't pinned to a brief pass of the same place" {
  // This passes the hotel at 1000 m, turns at 2000 m, and comes back to stay.
  track = road_track(5h, 5s, time => {
    if time < 2000s { time.seconds() } else { max(4000 - time.seconds(), 1000) }
  })

  expect paired([photo_at(3h, 1000)], track) fails :ambiguous
}

test "a burst with a stale position doesn't outvote two good photos" {
  burst = List.filled_by(20, n => photo_at(5h + 1s * n, 2000))
  expect paired([photo_at(1000s, 1000), photo_at(2000s, 2000)].list() + burst, one_way_walk())
    == ["1000s", "2000s"] + List<Text>.filled(20, "contradicted")
}

test "every photo of a good burst is paired" {
  expect paired([photo_at(0s, 500), photo_at(1s, 500)], one_way_walk()) == ["500s", "500s"]
}

test "as many photos away from the track as on it leave no fit" {
  photos = [photo_at(0s, 1000), photo_at(10m, -5000), photo_at(1000s, 2000), photo_at(20m, -6000)]
  expect paired(photos[..2], one_way_walk()) fails :ambiguous
  expect paired(photos[..3], one_way_walk()) == ["1000s", "unpaired", "2000s"]
  expect paired(photos, one_way_walk()) fails :ambiguous
}

test "a burst away from the track counts once" {
  burst = List.filled_by(20, n => photo_at(5h + 1s * n, -5000))
  expect paired([photo_at(1000s, 1000), photo_at(2000s, 2000)].list() + burst, one_way_walk())
    == ["1000s", "2000s"] + List<Text>.filled(20, "unpaired")
}

test "photos away from the track don't count while the logger was off" {
  photos = [photo_at(-5h, -5000), photo_at(1000s, 1000), photo_at(24h, -5000)]
  expect paired(photos, one_way_walk()) == ["unpaired", "1000s", "unpaired"]
}

test "photos from between a sparse track's points don't count against the fit" {
  // A car at 30 m a second, with a point every 1,800 m.
  drive = road_track(1h, 1m, time => time.seconds() * 30)
  photos = [photo_at(10m, 18_000), photo_at(1230s, 36_900), photo_at(1830s, 54_900)]
  expect paired(photos, drive) == ["600s", "unpaired", "unpaired"]
}

// An hour out and an hour back at 25 m a second, with a point every 250 m. Those of the way back
// lie halfway between those of the way out.
fn drive_out_and_back() -> Track {
  road_track(2h, 10s, time => 25 * min(time.seconds(), 7205 - time.seconds()))
}

test "a photo isn't pinned to the one pass that happens to have a point at its place" {
  expect paired([photo_at(6205s, 25_000)], drive_out_and_back()) fails :ambiguous
}

test "photos from between two points don't count against the fit, though another pass has one" {
  way_out = [photo_at(1000s, 25_000), photo_at(2000s, 50_000)].list()
  way_back = [photo_at(4205s, 75_000), photo_at(5705s, 37_500)].list()
  expect paired(way_out + way_back, drive_out_and_back())
    == ["1000s", "2000s", "unpaired", "unpaired"]
}

test "a geotag that's barely in range of the track doesn't outweigh good ones" {
  good = List.filled_by(20, n => photo_at(1000s * (n + 1), 1000 * (n + 1)))
  poor = Photo { ..photo_at(10_540s), position: beside_road(10_500.0, 49.9) }
  photos = (good + [poor]).sorted_by(photo => photo.camera_time)
  fit = pair_by_track(photos, one_way_walk(), Options {}).fit
  expect (fit.correct(start + 10_000s) - (start + 10_000s)).abs() < 3s
}

test "a stray point from a long stop doesn't pair a photo that was taken beside the stop" {
  // The track stands still for two hours, and one point is 10 m off.
  track = road_track(2h, 5s, time => if time == 10m { 10 } else { 0 })
  expect paired([photo_at(90m, 55)], track) fails :ambiguous
}
