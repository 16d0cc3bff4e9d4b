// The straight line that turns a segment's camera times into true times.

const billion = 1_000_000_000

// What a clock loses, in parts per billion. It's negative for a clock that runs fast.
// Losing a second a day is 11,574. No clock reaches either end of this range.
pub type Drift = Int where -1_000_000_000 < it < 1_000_000_000

// At the camera time `anchor`, the clock was behind by `offset`.
pub data Fit { anchor: Moment, offset: Duration, drift_ppb: Drift }

// Returns the true time, to the nearest millisecond.
pub fn Fit.correct(self, camera_time: Moment) -> Moment {
  (@apply(camera_time) + 500us).round_down(1ms)
}

// The same without rounding, so a change in `offset` changes the result by just as much.
internal fn Fit.apply(self, camera_time: Moment) -> Moment {
  elapsed = (camera_time - @anchor).micros()
  lost = elapsed.mul_div(@drift_ppb, billion, :floor) else panic("it's less than elapsed")
  @anchor + (@offset + (elapsed + lost) * 1us)
}

pub proof fn keeps_order(fit: Fit, earlier: Moment, later: Moment) {
  require earlier <= later

  claim fit.correct(earlier) <= fit.correct(later)
}

pub fn Fit.seconds_lost_per_day(self) -> F64 { F64(@drift_ppb) / F64(billion) * 86_400.0 }

// A photo and a track point at the same place. `stay` is how long the track was at that place.
// If `is_known_time`, then `track_time` came from the photo's hints, and not from the track.
pub data Pair {
  camera_time: Moment,
  track_time: Moment,
  stay: Duration,
  is_known_time: Bool = false,
}

// A known time is trusted to the second.
internal const known_time_precision = 1s

fn Pair.offset(self) -> Duration { @track_time - @camera_time }

// How much a pair counts, which is 1 over the variance of its time, in seconds squared. The photo
// may be from any moment of the stay, and most cameras only record whole seconds.
fn Pair.weight(self) -> F64 { 12.0 / (@stay.float_seconds().powi(2) + 1.0) }

// Fits a line to the pairs by weighted least squares, with a drift of at most `max_drift`.
// Returns none if there are no pairs.
pub fn fit_pairs(pairs: [Pair], max_drift: Drift) -> Fit? {
  require max_drift >= 0

  if pairs.is_empty() { return none }
  Fit { ..centered_on(pairs), drift_ppb: drift_of(pairs, span_in_days(pairs), max_drift) }
}

// Fits a line that takes its offset from the known times alone, and its drift from all the pairs.
pub fn fit_through(known: [Pair], others: [Pair], max_drift: Drift) -> Fit {
  require known.size > 0, max_drift >= 0

  // One known time can outweigh thousands of pairs, so by weight they'd seem to span no time.
  pairs = known + others
  span = span_in_days(pairs.map(pair => Pair { ..pair, stay: 0s }))
  Fit { ..centered_on(known), drift_ppb: drift_of(pairs, span, max_drift) }
}

// Returns the line with no drift through the pairs' weighted mean.
fn centered_on(pairs: [Pair]) -> Fit {
  Fit {
    anchor: Moment.epoch() + weighted_mean(pairs, pair => pair.camera_time - Moment.epoch()),
    offset: weighted_mean(pairs, pair => pair.offset()),
    drift_ppb: 0,
  }
}

// Twice the weighted standard deviation of the camera times. For two equal pairs, that's their gap.
fn span_in_days(pairs: [Pair]) -> F64 {
  spread = spread_around(centered_on(pairs).anchor, pairs)
  2.0 * (spread / pairs.sum(pair => pair.weight())).sqrt() / 86_400.0
}

fn spread_around(anchor: Moment, pairs: [Pair]) -> F64 {
  pairs.sum(pair => {
    elapsed = (pair.camera_time - anchor).float_seconds()
    pair.weight() * elapsed * elapsed
  })
}

fn drift_of(pairs: [Pair], days_spanned: F64, max_drift: Drift) -> Drift {
  center = centered_on(pairs)
  covariance = pairs.sum(pair => {
    elapsed = (pair.camera_time - center.anchor).float_seconds()
    pair.weight() * elapsed * (pair.offset() - center.offset).float_seconds()
  })

  // Pairs that are minutes or hours apart say little about drift, and their noise would be
  // multiplied over the days that follow. So the slope is pulled toward 0 as in ridge regression:
  // hard if the pairs span less than a day, and negligibly once they span a few days.
  variance = (F64(max_drift) / F64(billion) * min(days_spanned, 1.0)).powi(2)
  slope = covariance * variance / (spread_around(center.anchor, pairs) * variance + 1.0)
  (slope * F64(billion)).round().to_int_clamped(-max_drift, max_drift)
}

fn weighted_mean(pairs: [Pair], value: fn(Pair) -> Duration) -> Duration {
  total = pairs.sum(pair => pair.weight() * F64(value(pair).micros()))
  mean = total / pairs.sum(pair => pair.weight())
  1us * (mean.round().to_int() else panic("a mean of Durations fits in an Int"))
}

// Returns how far the fits leave their pairs from the track: the root mean square of the errors,
// with the weights that the fits used. Returns none if there are no pairs.
pub fn leftover_error(fitted: [(Fit, Pair)]) -> Duration? {
  if fitted.is_empty() { return none }
  var squares = 0.0, weights = 0.0
  for (fit, pair) in fitted {
    squares += pair.weight() * F64((fit.correct(pair.camera_time) - pair.track_time).ms()).powi(2)
    weights += pair.weight()
  }

  1ms * ((squares / weights).sqrt().round().to_int() else panic("it's at most the largest error"))
}
