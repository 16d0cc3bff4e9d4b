// Helpers for making up trips in tests.

import random
import ./photo { Photo, Position }
import ./track { Track, TrackPoint }

// 2026-06-01 at midnight UTC. The tests give each time as a Duration after this.
pub const start = Moment.from_seconds(1_780_272_000)

// From the start back to 2000-01-01.
pub const to_factory_date = Moment.from_seconds(946_684_800) - start

// A place on one straight road that runs north.
pub fn along_road(meters: Int) -> Position {
  Position { latitude: 10.0 + F64(meters) / 111_194.9, longitude: 20.0 }
}

// A place that's `east` meters off the road.
pub fn beside_road(north: F64, east: F64) -> Position {
  Position { latitude: 10.0 + north / 111_194.9, longitude: 20.0 + east / 109_470.0 }
}

// A track with a point at every `step`, each at the place on the road that `meters_at` gives.
pub fn road_track(length: Duration, step: Duration, meters_at: fn(Duration) -> Int) -> Track {
  Track.new(List.filled_by(length / step + 1, n => {
    TrackPoint { time: start + step * n, position: along_road(meters_at(step * n)) }
  }))
}

// Walks along the road for ten hours at a meter a second, so that each place has one time.
pub fn one_way_walk() -> Track { road_track(10h, 5s, time => time.seconds()) }

// Wanders up and down the road for eight hours a day, and spends the nights where it stopped.
// Returns a time and a place on the road for every ten seconds, which is 2,880 a day.
pub fn wander(edit rng: random.Rng, days: Int) -> List<(Duration, Int)> {
  var steps = List<(Duration, Int)>(), meters = 0, speed = 1
  for day in 0..days {
    for step in 0..2880 {
      if rng.below(100) == 0 { speed = rng.below(5) - 2 }
      meters += speed * 10
      steps.push((24h * day + 10s * step, meters))
    }
  }

  steps
}

pub fn track_of(steps: [(Duration, Int)]) -> Track {
  Track.new(steps.map(((time, at)) => TrackPoint { time: start + time, position: along_road(at) }))
}

// A photo by camera A, whose clock showed `clock` after the start.
pub fn photo_at(clock: Duration, meters: Int? = none) -> Photo {
  Photo {
    name: "{clock}.jpg",
    serial: "A",
    camera_time: start + clock,
    position: meters.map(along_road),
  }
}
