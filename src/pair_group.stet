// Where a group of pairs lies in camera time, and how far it reaches.

import ./fit { Fit }
import ./pair { Pair, weight_of }

// A walker passes a place within this time, at the default distance. A longer stay is a stop.
const longest_passing_stay = 2m

// A group's span is never shorter than its extent by more than this.
const max_days_short_of_extent = 1.0

// A segment's known times, or its geotags' pairs. Days are counted from 1970, in camera time.
pub data PairGroup {
  pairs: [Pair],
  weight: F64,
  // The line with no drift through the pairs' weighted mean.
  center: Fit,
  // From the first pair to the last. It's where the group is, and so gives the gap to another.
  extent: Extent,
  // How long a time the group can show a drift over.
  span_days: F64,
}

pub data Extent { first_day: F64, last_day: F64 }

pub fn PairGroup.of(pairs: [Pair]) -> PairGroup {
  require pairs.size > 0

  weight = pairs.sum(pair => pair.weight())
  center = Fit {
    anchor: Moment.epoch() + mean_of(pairs, weight, pair => pair.camera_time - Moment.epoch()),
    offset: mean_of(pairs, weight, pair => pair.offset()),
    drift_ppb: 0,
  }

  center_day = in_days(center.anchor)
  extent = extent_of(pairs, center_day)

  // The span is twice the weighted standard deviation, which for two equal pairs is the time
  // between them. A crowd of pairs would make that small, so the extent keeps it up.
  squares = pairs.sum(pair => pair.weight() * (in_days(pair.camera_time) - center_day).powi(2))
  least_span = extent.last_day - extent.first_day - max_days_short_of_extent
  span_days = max(2.0 * (squares / weight).sqrt(), least_span)
  PairGroup { pairs, weight, center, extent, span_days }
}

// Returns the time from the end of one group to the start of the other, or 0 if they overlap.
pub fn gap_days(a: PairGroup, b: PairGroup) -> F64 {
  later_start = max(a.extent.first_day, b.extent.first_day)
  earlier_end = min(a.extent.last_day, b.extent.last_day)
  max(later_start - earlier_end, 0.0)
}

// A pair from a stop is too vague to show a drift by itself, so it's taken to be nearer the center
// than it is.
fn extent_of(pairs: [Pair], center_day: F64) -> Extent {
  var first_day = center_day, last_day = center_day
  for pair in pairs {
    share = min(pair.weight() / weight_of(longest_passing_stay), 1.0)
    day = center_day + (in_days(pair.camera_time) - center_day) * share
    (first_day, last_day) = (min(first_day, day), max(last_day, day))
  }

  Extent { first_day, last_day }
}

fn mean_of(pairs: [Pair], total_weight: F64, value: fn(Pair) -> Duration) -> Duration {
  mean = pairs.sum(pair => pair.weight() * F64(value(pair).micros())) / total_weight
  1us * (mean.round().to_int() else panic("a mean of Durations fits in an Int"))
}

fn in_days(moment: Moment) -> F64 { (moment - Moment.epoch()).float_seconds() / 86_400.0 }
