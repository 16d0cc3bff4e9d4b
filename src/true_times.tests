// Draws trips whose true times are known, and compares the report with them.

import random
import ./correction { correct_photos }
import ./hints { Hint }
import ./options { Options }
import ./photo { Photo, Position }
import ./report { Entry }
import ./segments { Reset }
import ./track { Track, TrackPoint }
import ./trips {
  start, to_factory_date, along_road, beside_road, one_way_walk, photo_at, road_track, track_of,
  wander, drifting_clock, drifting_photo, known_time,
}

// What happens to a camera's clock in the night.
type Night = runs_on | loses_power | is_set_back

// The photos that a camera took between two resets.
data Stint { reset: Reset?, has_gps: Bool, photos: List<Photo> = [], truth: List<Moment> = [] }

// One camera takes 24 photos on each day of a wander, which has a day more than `nights`.
fn draw_stints(
  edit rng: random.Rng,
  serial: Str,
  steps: [(Duration, Int)],
  nights: [Night],
) -> List<Stint> {
  gain_per_day = 24h * (rng.below(401) - 200) / 1_000_000
  var ahead = 1s * (rng.below(200_001) - 100_000)
  var stints: List<Stint> = [Stint { reset: none, has_gps: rng.below(4) != 0 }]
  for day in 0..=nights.size {
    if day > 0 and nights[day - 1] is not :runs_on {
      // A clock that's still on the factory date can't land on it, and only goes backward.
      is_landing =
        nights[day - 1] is :loses_power and not (day > 1 and nights[day - 2] is :loses_power)
      ahead = if nights[day - 1] is :loses_power {
        to_factory_date + 5m - 24h * day
      } else {
        ahead - 2400h
      }

      reset: Reset = if is_landing { :factory_date } else { :went_backward }
      stints.push(Stint { reset, has_gps: rng.below(4) != 0 })
    }

    edit stint = stints[stints.size - 1]
    for shot in day * 24..(day + 1) * 24 {
      (time, at) = steps[shot * 120 + rng.below(120)]
      clock = drifting_clock(gain_per_day, time) + ahead
      meters: Int? = if stint.has_gps and rng.below(4) != 0 {
        at + rng.below(21) - 10
      } else {
        none
      }

      stint.photos.push(Photo { ..photo_at(clock, meters), name: "{serial}-{shot}.jpg", serial })
      stint.truth.push(start + time)
    }
  }

  stints
}

// Mixes the cameras' photos at random, and keeps each camera's in order.
fn mix(edit rng: random.Rng, cameras: [List<Stint>]) -> List<Photo> {
  var left = cameras.map(stints => stints.flat_map(stint => stint.photos).reversed())
  var mixed = List<Photo>()
  while left.any(photos => not photos.is_empty()) {
    if left[rng.below(left.size)].pop() is some(photo) { mixed.push(photo) }
  }

  mixed
}

fn error_of(entry: Entry, truth: Moment) -> Duration? {
  if entry.outcome is :placed(time, _) { (time - truth).abs() } else { none }
}

test "three cameras that drift and reset get their true times, or none without GPS" (
  seed: u32,
  nights: [[Night; 3]; 3],
) {
  var rng = random.new(seed)
  steps = wander(edit rng, 4)
  serials = ["A", "B", "C"]
  cameras = List.filled_by(3, n => draw_stints(edit rng, serials[n], steps, nights[n]))
  report = correct_photos(mix(edit rng, cameras), track_of(steps), Options {})

  expect report.cameras.map(camera => camera.serial) == ["A", "B", "C"]
  for n, stints in cameras {
    segments = report.cameras[n].segments
    expect segments.map(segment => segment.reset) == stints.map(stint => stint.reset)
    for at, stint in stints {
      entries = segments[at].entries
      expect entries.map(entry => entry.photo) == stint.photos
      for shot, entry in entries {
        if stint.has_gps {
          // A photo near a turn may be paired with the other pass, a few minutes off. With only a
          // day's pairs to outweigh it, that can cost 15 s or so.
          expect error_of(entry, stint.truth[shot]) is some(error) and error < Options {}.tolerance
        } else {
          expect entry.outcome == :unplaced(:no_pairs)
        }
      }
    }
  }
}

// Geotagged photos of these steps, by a camera whose clock drifts and is up to a day off.
fn photos_of(edit rng: random.Rng, shots: [(Duration, Int)]) -> List<Photo> {
  gain_per_day = 24h * (rng.below(401) - 200) / 1_000_000
  ahead = 1s * (rng.below(172_801) - 86_400)
  shots.map(((time, at)) => {
    photo_at(drifting_clock(gain_per_day, time) + ahead, at + rng.below(21) - 10)
  })
}

fn entries_of(photos: [Photo], track: Track, hints: [Hint] = []) -> List<Entry> {
  correct_photos(photos, track, Options {}, hints).cameras[0].segments[0].entries
}

test "a few photos of places that were passed many times are never put at the wrong visit" (
  seed: u32,
) {
  var rng = random.new(seed)
  steps = wander(edit rng, 3)
  track = track_of(steps)
  var placed_count = 0, unplaced_count = 0
  for _ in 0..100 {
    shots = List.filled_by(1 + rng.below(4), _ => steps[rng.below(steps.size)]).sorted()
    for at, entry in entries_of(photos_of(edit rng, shots), track) {
      if error_of(entry, start + shots[at].0) is some(error) {
        // The track can't tell one moment of a stay from another.
        expect error < Options {}.max_stay + Options {}.tolerance
        placed_count += 1
      } else {
        unplaced_count += 1
      }
    }
  }

  expect placed_count > 0 and unplaced_count > 0
}

test "photos of a walk that was repeated the next day are placed only by one day's track" (
  seed: u32,
) {
  var rng = random.new(seed)
  first_day = wander(edit rng, 1)
  shots = List.filled_by(24, n => first_day[n * 120 + rng.below(120)])
  photos = photos_of(edit rng, shots)
  expect entries_of(photos, track_of(first_day)).all(entry => entry.outcome is :placed(_, _))

  both_days = first_day + first_day.map(((time, at)) => (time + 24h, at))
  expect entries_of(photos, track_of(both_days))
    .all(entry => entry.outcome == :unplaced(:ambiguous))
}

test "the track of another trip, which crosses this one once, places nothing" (seed: u32) {
  // The photos are from a walk to the east, some 300 m apart. One is on the track's road.
  var rng = random.new(seed)
  count = 2 + rng.below(30)
  on_road = rng.below(count)
  crossing = along_road(12_000 + rng.below(12_000))
  photos = List.filled_by(count, n => Photo {
    ..photo_at(5m * n),
    position: Position { ..crossing, longitude: crossing.longitude + F64(n - on_road) * 0.003 },
  })

  expect entries_of(photos, one_way_walk()).all(entry => entry.outcome == :unplaced(:ambiguous))
}

// Goes up and down one road, an hour each way, at a speed that changes each minute. Returns the
// place for each second.
fn shuttle(edit rng: random.Rng, hours: Int, usual_speed: Int) -> List<(Duration, Int)> {
  var steps = List<(Duration, Int)>(), centimeters = 0, speed = 0
  for second in 0..hours * 3600 {
    if second % 60 == 0 { speed = usual_speed * (70 + rng.below(61)) }
    centimeters += if second / 3600 % 2 == 0 { speed } else { -speed }
    steps.push((1s * second, centimeters / 100))
  }

  steps
}

fn logged_every(interval: Duration, steps: [(Duration, Int)]) -> Track {
  track_of(steps.filter(((time, _)) => time % interval == 0s))
}

test "however seldom the logger saves a point, no photo is put at another pass" (seed: u32) {
  var rng = random.new(seed)
  for interval in [1s, 10s, 1m, 5m] {
    // The photos keep to the hours of the track, which ends up to an interval early.
    steps = shuttle(edit rng, 2 + rng.below(5), [1, 5, 25][rng.below(3)])
    track = logged_every(interval, steps)
    for _ in 0..40 {
      shots = List.filled_by(1 + rng.below(6), _ => steps[rng.below(steps.size - 300)]).sorted()
      for at, entry in entries_of(photos_of(edit rng, shots), track) {
        if error_of(entry, start + shots[at].0) is some(error) {
          // Near a turn, two passes that are a few points apart can't be told from each other.
          expect error < Options {}.max_stay + interval * 4
        }
      }
    }
  }
}

test "a drive with its points far apart places its photos, and contradicts none" (seed: u32) {
  expect_drive_is_placed(seed)
}

test "a drive is placed though another lap has more points at its photos' places" {
  expect_drive_is_placed(2_006_392_459)
}

fn expect_drive_is_placed(seed: u32) {
  var rng = random.new(seed)
  steps = shuttle(edit rng, 2 + rng.below(7), 25)
  shots = List.filled_by(100, _ => steps[rng.below(steps.size - 10)]).sorted()
  for at, entry in entries_of(photos_of(edit rng, shots), logged_every(10s, steps)) {
    expect error_of(entry, start + shots[at].0) is some(error) and error < 15s
    expect entry.outcome is not :placed(_, :contradicted)
  }
}

// A place on the road as a receiver gives it, typically `error` meters off in each direction.
fn fix_of(edit rng: random.Rng, meters: Int, error: F64) -> Position {
  beside_road(F64(meters) + noise(edit rng) * error, noise(edit rng) * error)
}

// Nearly a normal distribution, with a standard deviation of 1.
fn noise(edit rng: random.Rng) -> F64 { (rng.float() + rng.float() + rng.float() - 1.5) * 2.0 }

test "many geotags that are tens of meters off still give the time to within seconds" (seed: u32) {
  // Each hour of walking at a meter a second is followed by an hour's stop.
  var rng = random.new(seed)
  steps = List.filled_by(7200, n => (4s * n, n / 1800 * 3600 + min(n % 1800, 900) * 4))
  track = Track.new(steps.map(((time, at)) => TrackPoint {
    time: start + time,
    position: fix_of(edit rng, at, 4.0),
  }))

  error = F64(5 + rng.below(21))
  shots = List.filled_by(400, n => steps[n * 18 + rng.below(18)])
  photos = shots.map(((time, at)) => Photo {
    ..photo_at(time + 3h),
    position: fix_of(edit rng, at, error),
  })

  // A geotag is `error` seconds' walk off, and the mean of some 200 should be several times better.
  for at, entry in entries_of(photos, track) {
    off = error_of(entry, start + shots[at].0) else panic("the photo is unplaced")
    expect off.float_seconds() < 2.0 + error / 2.0
  }
}

// A photo, when it was really taken, and whether the camera's clock was off its usual setting.
data Shot { photo: Photo, truth: Moment, is_changed: Bool }

// Draws days of a walk at a meter a second. On every other day the clock is ahead or behind by up
// to ten hours, which the nights hide. Those days have at least three geotags, and the rest more.
fn draw_changed_days(edit rng: random.Rng) -> List<Shot> {
  (usual_error, changed_parity) = (1s * rng.below(100_000), rng.below(2))
  var shots = List<Shot>()
  for day in 0..2 + rng.below(3) {
    is_changed = day % 2 == changed_parity
    change = if is_changed { 1m * (15 + rng.below(586)) * [-1, 1][rng.below(2)] } else { 0s }
    var time = 24h * day, geotags_left = if is_changed { 3 + rng.below(3) } else { 11 }
    while geotags_left > 0 {
      // A photo with no position may come before or after each that has one.
      for has_position in [false, true, false] {
        time += 1m * (2 + rng.below(10))
        if not has_position and rng.below(2) == 0 { continue }
        photo =
          photo_at(time + usual_error + change, if has_position { time.seconds() } else { none })
        shots.push(Shot { photo, truth: start + time, is_changed })
      }

      geotags_left -= 1
    }
  }

  shots
}

test "however a clock is changed, a photo gets its true time or none" (seed: u32) {
  var rng = random.new(seed)
  track = road_track(24h * 4, 20s, time => time.seconds())
  for _ in 0..10 {
    shots = draw_changed_days(edit rng)
    entries = entries_of(shots.map(shot => shot.photo), track)
    expect entries.size == shots.size
    for at, shot in shots {
      // The track vouches for a photo if the geotags on either side of it have the usual clock.
      before = shots[..at + 1].last_where(other => other.photo.position is not none)
      after = shots[at..].first_where(other => other.photo.position is not none)
      if (before?.is_changed else false) or (after?.is_changed else false) {
        expect entries[at].outcome == :unplaced(:clock_changed)
      } else {
        expect error_of(entries[at], shot.truth) is some(error) and error < 1s
      }
    }
  }
}

fn is_placed(entry: Entry) -> Bool { entry.outcome is :placed(_, _) }

test "two known times that are days apart give the true times, however stale the geotags" (
  seed: u32,
) {
  var rng = random.new(seed)
  steps = wander(edit rng, 4)
  shots = List.filled_by(96, n => steps[n * 120 + rng.below(120)])
  stale_share = rng.below(5)
  photos = photos_of(edit rng, shots.map(((time, at)) => {
    (time, if rng.below(4) < stale_share { steps[rng.below(steps.size)].1 } else { at })
  }))

  hints = [rng.below(24), 72 + rng.below(24)].map(at => known_time(photos[at].name, shots[at].0))
  track = track_of(steps)
  entries = entries_of(photos, track, hints)
  for at, entry in entries {
    if error_of(entry, start + shots[at].0) is some(error) {
      // The camera drops its fractions of a second, and the geotags may move the fit by one more.
      expect error < 3s
    } else {
      // Stale geotags in a row can suit another clock by chance, and so show a changed one.
      expect entry.outcome == :unplaced(:clock_changed)
      first = (entries[..at].find_last_where(is_placed) else -1) + 1
      end = at + (entries[at..].find_where(is_placed) else entries.size - at)
      expect correct_photos(photos[first..end], track, Options {}).cameras[0].pair_count >= 3
    }
  }
}

test "one known time places a walk that's repeated each day, and its geotags give the drift" (
  seed: u32,
) {
  var rng = random.new(seed)
  day = wander(edit rng, 1)
  steps = List.filled_by(12, n => day.map(((time, at)) => (time + 24h * n, at))).flat_map(it => it)
  shots = List.filled_by(96, n => steps[day.size + n * 300 + rng.below(300)])
  photos = photos_of(edit rng, shots)
  known = rng.below(96)
  hints = [known_time(photos[known].name, shots[known].0)]
  for at, entry in entries_of(photos, track_of(steps), hints) {
    expect error_of(entry, start + shots[at].0) is some(error) and error < 15s
    if at == known { expect error_of(entry, start + shots[at].0) == 0s }
  }
}

test "with a known time on either side of a changed clock, a photo gets its true time or none" (
  seed: u32,
) {
  var rng = random.new(seed)
  track = road_track(24h * 4, 20s, time => time.seconds())
  for _ in 0..10 {
    // Only the first two days are kept, so that there's one change.
    shots = draw_changed_days(edit rng).filter(shot => shot.truth < start + 48h)
    known = shots[rng.below(shots.size)]
    hints = [known_time(known.photo.name, known.truth - start)]
    for at, entry in entries_of(shots.map(shot => shot.photo), track, hints) {
      if shots[at].is_changed != known.is_changed {
        expect entry.outcome == :unplaced(:clock_changed)
      } else if error_of(entry, shots[at].truth) is some(error) {
        expect error < 1s
      } else {
        expect entry.photo.position is none and entry.photo != known.photo
      }
    }
  }
}

// A straight road, logged every 5 s for two minutes on either side of each of these times.
fn logged_around(times: [Duration], speed: Int) -> Track {
  logged = times.flat_map(time => List.filled_by(49, n => time - 2m + 5s * n))
  track_of(Set.of(logged).keys().map(time => (time, speed * time.seconds())))
}

test "however the geotags lag, a true known time among them leaves a steady clock steady" (
  seed: u32,
) {
  var rng = random.new(seed)
  (lag, speed) = (5s * (rng.below(19) - 9), [1, 5][rng.below(2)])
  gap = [5m, 20m, 2h, 8h][rng.below(4)]
  times = List.filled_by(3 + rng.below(40), n => gap * n)
  photos = times.map(time => drifting_photo(0s, time, along_road(speed * (time - lag).seconds())))

  // The known photo is taken just before or after a geotagged one, which may be the first or last.
  beside = [0, times.size - 1, rng.below(times.size)][rng.below(3)]
  known = times[beside] + [-1m, 1m][rng.below(2)]
  others = [known, -336h, times[times.size - 1] + 336h].map(time => drifting_photo(0s, time))
  hints = [known_time(others[0].name, known)]
  all = (photos + others).sorted_by(photo => photo.camera_time)
  for entry in entries_of(all, logged_around(times, speed), hints) {
    expect error_of(entry, entry.photo.camera_time - 5m) is some(error) and error < 1s
  }
}

test "weeks of true geotags keep a slip in one of two close known times from growing" (seed: u32) {
  var rng = random.new(seed)
  (gain, slip) = (1s * (rng.below(61) - 30), 1s * (rng.below(41) - 20))
  times = List.filled_by(3 * (14 + rng.below(14)), n => 24h * (n / 3) + 2h * (n % 3))
  first_known = 24h * (rng.below(times.size / 3 + 2) - 1) + 30m
  known = [first_known, first_known + 1h * (1 + rng.below(24))]
  shots = (times + known).sorted()
  photos = shots.map(time => {
    drifting_photo(gain, time, if known.has(time) { none } else { along_road(time.seconds()) })
  })

  hints = [
    known_time(drifting_photo(gain, known[0]).name, known[0]),
    known_time(drifting_photo(gain, known[1]).name, known[1] + slip),
  ]

  // The offset is the mean of the two, so half of the slip stays in every photo.
  for at, entry in entries_of(photos, logged_around(times, 1), hints) {
    expect error_of(entry, start + shots[at]) is some(error) and error < slip.abs() + 2s
  }
}
