// Fits a segment's clock to the times that the photographer knows.

import ./consensus { drifts_to_try }
import ./drift { fit_pairs }
import ./fit { Drift, Fit }
import ./hints { Facts }
import ./pair { Pair, known_time_precision }
import ./pair_group { PairGroup, gap_days }
import ./photo { Photo }
import ./rules { suits_known_times }

// Geotags reach far beyond the known times if they show the drift over this many times as long.
// It takes this many of them, since fewer could come from a stale position.
const far_reach_factor = 2.0
const min_geotags_for_far_reach = 3

// A photo counts as one pair, however many times it was given.
pub fn known_pair(photo: Photo, facts: Facts) -> Pair? {
  (earliest, latest) = (try facts.times.min(), try facts.times.max())
  Pair {
    camera_time: photo.camera_time,
    track_time: earliest + (latest - earliest) / 2,
    stay: known_time_precision,
    is_known_time: true,
  }
}

data KnownTime { camera_time: Moment, true_time: Moment }

// A segment's known times. `own_fit` is what they give by themselves, and `own_miss` is
// its worst miss of one.
pub type KnownTimes {
  times: List<KnownTime>,
  pairs: List<Pair>,
  max_drift: Drift,
  own_fit: Fit,
  own_miss: Duration,
  tolerance: Duration,
}

// Returns none if the times don't fit one clock. Some photo has to have one.
pub fn KnownTimes.of(
  photos: [Photo],
  facts: [Facts],
  tolerance: Duration,
  max_drift: Drift,
) -> KnownTimes? {
  require facts.size == photos.size

  claim if result is some(known) {
    known.allows(known.own_fit) and every fit: Fit {
      if known.allows(fit) { suits_known_times(fit, photos, facts, tolerance) }
    }
  }

  var times = List<KnownTime>(), pairs = List<Pair>()
  for at, photo in photos {
    // Each known time of the photos so far is in the list.
    invariant every done in 0..at {
      every true_time in facts[done].times {
        times.has(KnownTime { camera_time: photos[done].camera_time, true_time })
      }
    }

    if known_pair(photo, facts[at]) is some(pair) { pairs.push(pair) }
    for true_time in facts[at].times {
      times.push(KnownTime { camera_time: photo.camera_time, true_time })
    }
  }

  own_fit = fit_pairs(pairs, max_drift) else panic("a photo has a known time")
  own_miss = times.map(known => known.miss(own_fit)).max() else panic("a photo has a known time")
  if own_miss > tolerance { return none }
  KnownTimes { times, pairs, max_drift, own_fit, own_miss, tolerance }
}

fn KnownTime.miss(self, fit: Fit) -> Duration { (fit.correct(@camera_time) - @true_time).abs() }

fn KnownTimes.allows(self, fit: Fit) -> Bool { @times.all(known => known.miss(fit) <= @tolerance) }

// Returns the clocks that suit the known times, with drifts close enough to try at these times.
pub fn KnownTimes.clocks_for(self, camera_times: [Moment]) -> List<Fit> {
  reach = camera_times.map(time => (time - @own_fit.anchor).abs()).max() else return []
  clocks =
    drifts_to_try(reach, @tolerance, @max_drift).map(drift_ppb => Fit { ..@own_fit, drift_ppb })
  clocks.filter(clock => @allows(clock)) + [@own_fit]
}

// Returns a fit that suits the known times. The geotags' pairs help with its drift if they may.
pub fn KnownTimes.fit_with(self, geotags: [Pair]) -> Fit {
  fit = fit_pairs(@pairs + geotags, @max_drift) else panic("there's a known time")
  if @allows(fit) and @yields_to(geotags, fit) { fit } else { @own_fit }
}

// Whether these geotags may move the known times' own fit to `fit`. Known times outrank the track,
// so it may only miss them by as much more as they're precise. The exception is for geotags that
// reach far beyond them, over which a slip in one known time would be multiplied.
fn KnownTimes.yields_to(self, geotags: [Pair], fit: Fit) -> Bool {
  if @times.all(known => known.miss(fit) <= @own_miss + known_time_precision) { return true }
  if geotags.size < min_geotags_for_far_reach { return false }

  (own, others) = (PairGroup.of(@pairs), PairGroup.of(geotags))
  max(others.span_days, gap_days(own, others)) > far_reach_factor * own.span_days
}
