// Fits a line to a segment's pairs, by weighted least squares. The offset is just a weighted mean,
// so most of this is about the drift.
//
// Geotags may all lag behind the track, so they and the known times are two groups. The drift is
// pooled from up to three trends, and each of those is seen over some length of time:
//
//   the trend within the known times      over their span
//   the trend within the geotags          over their span
//   the step from one group to the other  over the gap between their extents
//
// A pair starts with the weight that its stay gives it, and two things cut that. Trust cuts a whole
// trend if its length is short. Crowding then cuts the geotags that come from one half hour, if
// they still weigh too much together. pair_group.stet measures the spans, extents and gaps.

import ./fit { Drift, Fit, billion }
import ./pair { Pair }
import ./pair_group { PairGroup, gap_days }

// No trend that's shorter than this is fully trusted.
const days_for_full_trust = 1.0

// The geotags from one such period are a crowd. Its weight is limited to that of a pair whose time
// is typically a second off.
const crowd_period = 30m
const max_crowd_weight = 1.0

// How far all of a camera's geotags are typically behind the track.
const usual_lag = 15s

// Returns a line with a drift of at most `max_drift`, or none if there are no pairs. If there are
// known times, they alone set its offset.
pub fn fit_pairs(pairs: [Pair], max_drift: Drift) -> Fit? {
  require max_drift >= 0

  if pairs.is_empty() { return none }
  known = pairs.filter(pair => pair.is_known_time)
  if known.is_empty() or known.size == pairs.size {
    return fit_one_group(PairGroup.of(pairs), max_drift)
  }

  geotags = pairs.filter(pair => not pair.is_known_time)
  fit_two_groups(PairGroup.of(known), PairGroup.of(geotags), max_drift)
}

fn fit_one_group(group: PairGroup, max_drift: Drift) -> Fit {
  trend = trend_within(group, trust_in(group.span_days, longest_days: group.span_days))
  Fit { ..group.center, drift_ppb: pooled_drift([trend], max_drift) }
}

fn fit_two_groups(known: PairGroup, geotags: PairGroup, max_drift: Drift) -> Fit {
  gap = gap_days(known, geotags)
  longest_days = max(max(known.span_days, geotags.span_days), gap)
  trends = [
    trend_within(known, trust_in(known.span_days, longest_days)),
    trend_within(geotags, trust_in(geotags.span_days, longest_days)),
    trend_between(known, geotags, trust_in(gap, longest_days)),
  ]

  Fit { ..known.center, drift_ppb: pooled_drift(trends, max_drift) }
}

// Returns the share of its weight that a trend keeps, from 0 to 1. Pairs that are minutes or hours
// apart say little about drift, and their noise would be multiplied over the days that follow. So
// it falls fast for a trend that's short, or shorter than the segment's longest.
fn trust_in(days: F64, longest_days: F64) -> F64 {
  (days / max(longest_days, days_for_full_trust)).powi(2)
}

// What some pairs say about the drift. By least squares it's `covariance / spread`, and `spread` is
// how much that counts.
data Trend { spread: F64, covariance: F64 }

// A pair, in seconds from its group's center.
data Point { elapsed: F64, lost: F64, weight: F64 }

fn trend_within(group: PairGroup, trust: F64) -> Trend {
  var points = List<Point>()
  for _, crowd in group.pairs.group_by(pair => pair.camera_time.round_down(crowd_period)) {
    excess = crowding(crowd, trust)
    for pair in crowd {
      points.push(Point {
        elapsed: (pair.camera_time - group.center.anchor).float_seconds(),
        lost: (pair.offset() - group.center.offset).float_seconds(),
        weight: pair.weight() / excess,
      })
    }
  }

  middle = points.sum(point => point.weight * point.elapsed) / points.sum(point => point.weight)
  Trend {
    spread: trust * points.sum(point => point.weight * (point.elapsed - middle).powi(2)),
    covariance: trust * points.sum(point => point.weight * (point.elapsed - middle) * point.lost),
  }
}

// Returns what a crowd's weights have to be divided by. Its geotags share errors that no number of
// them averages away, such as the camera's rounding to seconds. So together they weigh no more than
// the limit, or than the best of them does. Known times aren't cut.
fn crowding(crowd: [Pair], trust: F64) -> F64 {
  if crowd[0].is_known_time { return 1.0 }
  best = crowd.map(pair => pair.weight()).max() else panic("a crowd has a pair")
  max(trust * crowd.sum(pair => pair.weight()) / max(trust * best, max_crowd_weight), 1.0)
}

// The step could be just the geotags' lag, which no number of them averages out.
fn trend_between(known: PairGroup, geotags: PairGroup, trust: F64) -> Trend {
  variance = 1.0 / known.weight + 1.0 / geotags.weight + usual_lag.float_seconds().powi(2)
  elapsed = (geotags.center.anchor - known.center.anchor).float_seconds()
  lost = (geotags.center.offset - known.center.offset).float_seconds()
  Trend {
    spread: trust * elapsed * elapsed / variance,
    covariance: trust * elapsed * lost / variance,
  }
}

// Weak trends are pulled toward 0, as in ridge regression.
fn pooled_drift(trends: [Trend], max_drift: Drift) -> Drift {
  variance = (F64(max_drift) / F64(billion)).powi(2)
  spread = trends.sum(trend => trend.spread)
  slope = trends.sum(trend => trend.covariance) * variance / (spread * variance + 1.0)
  (slope * F64(billion)).round().to_int_clamped(-max_drift, max_drift)
}
