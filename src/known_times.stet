// Fits a segment's clock to the times that the photographer knows.

import ./consensus { drifts_to_try }
import ./drift { fit_through, reach_far_beyond }
import ./fit { Drift, Fit }
import ./hints { Facts }
import ./pair { Pair, known_time_precision }
import ./photo { Photo }
import ./rules { suits_known_times }

// A photo counts as one pair, however many times it was given.
pub fn known_pair(photo: Photo, facts: Facts) -> Pair? {
  (earliest, latest) = (try facts.times.min(), try facts.times.max())
  Pair {
    camera_time: photo.camera_time,
    track_time: earliest + (latest - earliest) / 2,
    stay: known_time_precision,
    is_known_time: true,
  }
}

data KnownTime { camera_time: Moment, true_time: Moment }

// A segment's known times. `own_fit` is what they give by themselves, and `own_miss` is
// its worst miss of one.
pub type KnownTimes {
  times: List<KnownTime>,
  pairs: List<Pair>,
  max_drift: Drift,
  own_fit: Fit,
  own_miss: Duration,
  tolerance: Duration,
}

// Returns none if the times don't fit one clock. Some photo has to have one.
pub fn KnownTimes.of(
  photos: [Photo],
  facts: [Facts],
  tolerance: Duration,
  max_drift: Drift,
) -> KnownTimes? {
  require facts.size == photos.size

  claim if result is some(known) {
    known.allows(known.own_fit) and every fit: Fit {
      if known.allows(fit) { suits_known_times(fit, photos, facts, tolerance) }
    }
  }

  var times = List<KnownTime>(), pairs = List<Pair>()
  for at, photo in photos {
    if known_pair(photo, facts[at]) is some(pair) { pairs.push(pair) }
    for true_time in facts[at].times {
      times.push(KnownTime { camera_time: photo.camera_time, true_time })
    }
  }

  own_fit = fit_through(pairs, [], max_drift)
  own_miss = times.map(known => known.miss(own_fit)).max() else panic("a photo has a known time")
  if own_miss > tolerance { return none }
  KnownTimes { times, pairs, max_drift, own_fit, own_miss, tolerance }
}

fn KnownTime.miss(self, fit: Fit) -> Duration { (fit.correct(@camera_time) - @true_time).abs() }

fn KnownTimes.allows(self, fit: Fit) -> Bool { @times.all(known => known.miss(fit) <= @tolerance) }

// Returns the clocks that suit the known times, with drifts close enough to try on these photos.
pub fn KnownTimes.clocks_for(self, photos: [Photo]) -> List<Fit> {
  reach = photos.map(photo => (photo.camera_time - @own_fit.anchor).abs()).max() else return []
  clocks =
    drifts_to_try(reach, @tolerance, @max_drift).map(drift_ppb => Fit { ..@own_fit, drift_ppb })
  clocks.filter(clock => @allows(clock)) + [@own_fit]
}

// Returns a fit that suits the known times. The track's pairs help with its drift if they can.
pub fn KnownTimes.fit_with(self, track_pairs: [Pair]) -> Fit {
  fit = fit_through(@pairs, track_pairs, @max_drift)

  // Known times outrank the track. It can only move the fit further from them than they're precise
  // where a slip in one of them would be multiplied over the rest of the trip.
  is_close = @times.all(known => known.miss(fit) <= @own_miss + known_time_precision)
  if @allows(fit) and (is_close or reach_far_beyond(@pairs, track_pairs)) { fit } else { @own_fit }
}
