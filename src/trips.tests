// Helpers for making up trips in tests.

import ./photo { Photo, Position }
import ./track { Track, TrackPoint }

// 2026-05-01 at midnight UTC.
pub const start = Moment.from_seconds(1_777_593_600)

// A place on one straight road that runs north.
pub fn along_road(meters: Int) -> Position {
  Position { latitude: 10.0 + F64(meters) / 111_194.9, longitude: 20.0 }
}

// A track with a point at every `step`, each at the place on the road that `meters_at` gives.
pub fn road_track(length: Duration, step: Duration, meters_at: fn(Duration) -> Int) -> Track {
  Track.new(List.filled_by(length / step + 1, n => {
    TrackPoint { time: start + step * n, position: along_road(meters_at(step * n)) }
  }))
}

// Walks along the road for ten hours at a meter a second, so that each place has one time.
pub fn one_way_walk() -> Track { road_track(10h, 5s, time => time.seconds()) }

// A photo by camera A, whose clock showed `clock` after the start.
pub fn photo_at(clock: Duration, meters: Int? = none) -> Photo {
  Photo {
    name: "{clock}.jpg",
    serial: "A",
    camera_time: start + clock,
    position: meters.map(along_road),
  }
}
