// Helpers that all the tests share: made-up trips, their photos and hints, and views of a report.

import random
import ./hints { Hint }
import ./photo { Photo, Position }
import ./report { Reason, Report }
import ./track { Track, TrackPoint }

// 2026-06-01 at midnight UTC. The tests give each time as a Duration after this.
pub const start = Moment.from_seconds(1_780_272_000)

// From the start back to 2000-01-01.
pub const to_factory_date = Moment.from_seconds(946_684_800) - start

// A place on one straight road that runs north.
pub fn along_road(meters: Int) -> Position {
  Position { latitude: 10.0 + F64(meters) / 111_194.9, longitude: 20.0 }
}

// A place that's `east` meters off the road.
pub fn beside_road(north: F64, east: F64) -> Position {
  Position { latitude: 10.0 + north / 111_194.9, longitude: 20.0 + east / 109_470.0 }
}

// A track with a point at every `step`, each at the place on the road that `meters_at` gives.
pub fn road_track(length: Duration, step: Duration, meters_at: fn(Duration) -> Int) -> Track {
  Track.new(List.filled_by(length / step + 1, n => {
    TrackPoint { time: start + step * n, position: along_road(meters_at(step * n)) }
  }))
}

// Walks along the road for ten hours at a meter a second, so that each place has one time.
pub fn one_way_walk() -> Track { road_track(10h, 5s, time => time.seconds()) }

// Wanders up and down the road for eight hours a day, and spends the nights where it stopped.
// Returns a time and a place on the road for every ten seconds, which is 2,880 a day.
pub fn wander(edit rng: random.Rng, days: Int) -> List<(Duration, Int)> {
  var steps = List<(Duration, Int)>(), meters = 0, speed = 1
  for day in 0..days {
    for step in 0..2880 {
      if rng.below(100) == 0 { speed = rng.below(5) - 2 }
      meters += speed * 10
      steps.push((24h * day + 10s * step, meters))
    }
  }

  steps
}

pub fn track_of(steps: [(Duration, Int)]) -> Track {
  Track.new(steps.map(((time, at)) => TrackPoint { time: start + time, position: along_road(at) }))
}

// A photo by camera A, whose clock showed `clock` after the start.
pub fn photo_at(clock: Duration, meters: Int? = none) -> Photo {
  Photo {
    name: "{clock}.jpg",
    serial: "A",
    camera_time: start + clock,
    position: meters.map(along_road),
  }
}

// What a clock shows at this time, in whole seconds, if it was right at the start.
pub fn drifting_clock(gain_per_day: Duration, time: Duration) -> Duration {
  (time + gain_per_day * time.seconds() / 86_400).round_down(1s)
}

// A photo from this time, by a drifting clock that was 5 minutes ahead at the start.
pub fn drifting_photo(gain_per_day: Duration, time: Duration, position: Position? = none) -> Photo {
  Photo { ..photo_at(drifting_clock(gain_per_day, time) + 5m), position }
}

pub fn known_time(name: Str, time: Duration) -> Hint { Hint { name, known: :time(start + time) } }

pub fn known_place(name: Str, meters: Int) -> Hint {
  Hint { name, known: :place(along_road(meters)) }
}

// The placed photos' times, from the earliest to the latest.
pub fn placed_times(report: Report) -> List<Duration> {
  report.placed().map(photo => photo.time - start)
}

// Why each of the other photos is unplaced, in order of their names.
pub fn unplaced_reasons(report: Report) -> List<Reason> {
  report.unplaced().map(photo => photo.reason)
}
