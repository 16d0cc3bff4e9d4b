// A camera time with its true time, and how much that counts.

// A photo and a track point at the same place. `stay` is how long the track was at that place.
// If `is_known_time`, then `track_time` came from the photo's hints, and not from the track.
pub data Pair {
  camera_time: Moment,
  track_time: Moment,
  stay: Duration,
  is_known_time: Bool = false,
}

// A known time is trusted to the second.
internal const known_time_precision = 1s

internal fn Pair.offset(self) -> Duration { @track_time - @camera_time }

// How much a pair counts, which is 1 over the variance of its time, in seconds squared. The photo
// may be from any moment of the stay, and most cameras only record whole seconds.
internal fn Pair.weight(self) -> F64 { weight_of(@stay) }

internal fn weight_of(stay: Duration) -> F64 { 12.0 / (stay.float_seconds().powi(2) + 1.0) }
