// Fits a line to a segment's pairs. The offset is a weighted mean, so most of this is about drift.

import ./fit { Drift, Fit, billion }
import ./pair { Pair, weight_of }

// How far all of a camera's geotags are typically behind the track.
const usual_lag = 15s

// A walker passes a place within this time, at the default distance. A longer stay is a stop.
const longest_passing_stay = 2m

// Fits a line to the pairs by weighted least squares, with a drift of at most `max_drift`.
// Returns none if there are no pairs.
pub fn fit_pairs(pairs: [Pair], max_drift: Drift) -> Fit? {
  require max_drift >= 0

  if pairs.is_empty() { return none }
  span = span_in_days(pairs)
  trend = trend_of(pairs, trust_in(span, span))
  Fit { ..centered_on(pairs), drift_ppb: drift_of([trend], max_drift) }
}

// Fits a line that takes its offset from the known times alone, and its drift from all the pairs.
// Geotags may all lag, so each group shows a drift by itself. The step from one group to the other
// could be just that lag, and only counts as far as there's a gap between them.
pub fn fit_through(known: [Pair], others: [Pair], max_drift: Drift) -> Fit {
  require known.size > 0, max_drift >= 0

  if others.is_empty() {
    return fit_pairs(known, max_drift) else panic("there's a known time")
  }

  (known_span, other_span) = (span_in_days(known), span_in_days(others))
  gap = gap_in_days(known, others)
  longest = max(max(known_span, other_span), gap)
  trends = [
    trend_of(known, trust_in(known_span, longest)),
    trend_of(others, trust_in(other_span, longest)),
    trend_between(known, others, trust_in(gap, longest)),
  ]

  Fit { ..centered_on(known), drift_ppb: drift_of(trends, max_drift) }
}

// Whether the others show the drift over more than twice as long as the known times do. That takes
// three of them, since fewer could come from a stale position.
pub fn reach_far_beyond(known: [Pair], others: [Pair]) -> Bool {
  require known.size > 0

  others.size >= 3
    and max(span_in_days(others), gap_in_days(known, others)) > 2.0 * span_in_days(known)
}

// Returns the line with no drift through the pairs' weighted mean.
fn centered_on(pairs: [Pair]) -> Fit {
  Fit {
    anchor: Moment.epoch() + weighted_mean(pairs, pair => pair.camera_time - Moment.epoch()),
    offset: weighted_mean(pairs, pair => pair.offset()),
    drift_ppb: 0,
  }
}

// Twice the weighted standard deviation of the camera times. For two equal pairs, that's their gap.
// A crowd of pairs would make that small, so it's never more than a day short of their extent.
fn span_in_days(pairs: [Pair]) -> F64 {
  center = in_days(centered_on(pairs).anchor)
  squares = pairs.sum(pair => pair.weight() * (in_days(pair.camera_time) - center).powi(2))
  (first, last) = extent_in_days(pairs)
  max(2.0 * (squares / total_weight(pairs)).sqrt(), last - first - 1.0)
}

// Returns the time from the end of one group to the start of the other, or 0 if they overlap.
fn gap_in_days(known: [Pair], others: [Pair]) -> F64 {
  (a, b) = (extent_in_days(known), extent_in_days(others))
  max(max(a.0, b.0) - min(a.1, b.1), 0.0)
}

// Returns the first and last camera times, in days since 1970. A pair from a stop is too vague to
// show a drift by itself, so it's taken to be nearer the others than it is.
fn extent_in_days(pairs: [Pair]) -> (F64, F64) {
  center = in_days(centered_on(pairs).anchor)
  var first = center, last = center
  for pair in pairs {
    share = min(pair.weight() / weight_of(longest_passing_stay), 1.0)
    day = center + (in_days(pair.camera_time) - center) * share
    (first, last) = (min(first, day), max(last, day))
  }

  (first, last)
}

fn in_days(moment: Moment) -> F64 { (moment - Moment.epoch()).float_seconds() / 86_400.0 }

// Pairs that are minutes or hours apart say little about drift, and their noise would be multiplied
// over the days that follow. So this cuts their weights: hard if they span less than a day, or less
// than the segment's other evidence does, and otherwise not at all.
fn trust_in(days: F64, longest_days: F64) -> F64 { (days / max(longest_days, 1.0)).powi(2) }

// What some pairs say about the drift. By least squares it's `covariance / spread`, and `spread` is
// how much that counts.
data Trend { spread: F64, covariance: F64 }

fn trend_of(pairs: [Pair], trust: F64) -> Trend {
  center = centered_on(pairs)
  var points = List<Point>()
  for _, crowd in pairs.group_by(pair => (pair.camera_time.round_down(30m), pair.is_known_time)) {
    excess = crowding(crowd, trust)
    for pair in crowd {
      points.push(Point {
        elapsed: (pair.camera_time - center.anchor).float_seconds(),
        lost: (pair.offset() - center.offset).float_seconds(),
        weight: pair.weight() / excess,
      })
    }
  }

  middle = points.sum(point => point.weight * point.elapsed) / points.sum(point => point.weight)
  Trend {
    spread: trust * points.sum(point => point.weight * (point.elapsed - middle).powi(2)),
    covariance: trust * points.sum(point => point.weight * (point.elapsed - middle) * point.lost),
  }
}

data Point { elapsed: F64, lost: F64, weight: F64 }

// The track's pairs from one half hour share errors that no number of them averages away, such as
// the camera's rounding to seconds. So together they're trusted to a second, or as far as the best
// of them is. Returns what their weights have to be divided by for that.
fn crowding(crowd: [Pair], trust: F64) -> F64 {
  if crowd[0].is_known_time { return 1.0 }
  best = crowd.map(pair => pair.weight()).max() else panic("a crowd has a pair")
  max(trust * crowd.sum(pair => pair.weight()) / max(trust * best, 1.0), 1.0)
}

// The trend from the known times' mean to the others'. No number of geotags averages out their lag.
fn trend_between(known: [Pair], others: [Pair], trust: F64) -> Trend {
  (from, to) = (centered_on(known), centered_on(others))
  variance =
    1.0 / total_weight(known) + 1.0 / total_weight(others) + usual_lag.float_seconds().powi(2)
  elapsed = (to.anchor - from.anchor).float_seconds()
  Trend {
    spread: trust * elapsed * elapsed / variance,
    covariance: trust * elapsed * (to.offset - from.offset).float_seconds() / variance,
  }
}

// Weak trends are pulled toward 0, as in ridge regression.
fn drift_of(trends: [Trend], max_drift: Drift) -> Drift {
  variance = (F64(max_drift) / F64(billion)).powi(2)
  spread = trends.sum(trend => trend.spread)
  slope = trends.sum(trend => trend.covariance) * variance / (spread * variance + 1.0)
  (slope * F64(billion)).round().to_int_clamped(-max_drift, max_drift)
}

fn total_weight(pairs: [Pair]) -> F64 { pairs.sum(pair => pair.weight()) }

fn weighted_mean(pairs: [Pair], value: fn(Pair) -> Duration) -> Duration {
  total = pairs.sum(pair => pair.weight() * F64(value(pair).micros()))
  mean = total / total_weight(pairs)
  1us * (mean.round().to_int() else panic("a mean of Durations fits in an Int"))
}
