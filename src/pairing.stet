// Pairs a segment's photos with track points, and fits the segment's clock to the pairs.
//
// Some of the photos vote on which visits they're from, and that gives a rough fit. The rough fit
// pairs every photo that it can, and those pairs give the final one.

import ./consensus { Sighting, choose_visits, choose_visits_among }
import ./drift { fit_pairs }
import ./fit { Drift, Fit }
import ./hints { Facts }
import ./known_times { KnownTimes, known_pair }
import ./options { Options }
import ./pair { Pair }
import ./photo { Photo, Position }
import ./rules { has_evidence, suits_known_times }
import ./track { Track, Visit, meters_between }

// What the track or a known time says about one photo.
pub type Evidence =
  // The pair's `is_known_time` says which of the two it came from.
  | paired(Pair)
  // It has no position, the track has no point near it on that pass, or it stayed there too long.
  | unpaired
  // The track passed its place, but not at a time that suits the segment's other photos. Its
  // position may be stale, the logger may have been off, or someone may have set the clock forward.
  | contradicted

pub type NoFit = no_pairs | ambiguous | known_times_conflict

// `evidence` has an item for each photo.
pub data Pairing { fit: Fit, pairs: List<Pair>, evidence: List<Evidence> }

// A photo that has been looked up in the track. `sighting` has the visits on which a track point is
// at its place, and `passes` has all those on which the track may have been there.
data Lookup { photo: read Photo, sighting: Sighting, passes: Sighting }

fn Lookup.is_on_track(self) -> Bool { not @sighting.visits.is_empty() }

// The photos are one segment's, in camera-time order, and already at their known places.
pub fn pair_segment(photos: [Photo], facts: [Facts], track: Track, options: Options) -> Pairing
    fails NoFit {
  require facts.size == photos.size

  claim if succeeds { result.evidence.size == photos.size }
  claim if succeeds {
    suits_known_times(result.fit, photos, facts, options.tolerance)
  }

  // A fit rests on at least one pair, and each pair's photo has a position or a known time.
  claim if succeeds {
    result.pairs.size > 0 and every pair in result.pairs {
      any at, photo in photos {
        has_evidence(photo, facts[at]) and photo.camera_time == pair.camera_time
      }
    }
  }

  known: KnownTimes? = if facts.all(own => own.times.is_empty()) {
    none
  } else {
    KnownTimes.of(photos, facts, options.tolerance, max_drift(options))
      else fail :known_times_conflict
  }

  // Finding the passes takes as long again, so a segment that can have no pair is refused first.
  sightings = photos.map(photo => visits_to(photo, track, options))
  if known is none and not sightings.any(own => own.visits.any(visit => is_brief(visit, options))) {
    fail :no_pairs
  }

  lookups = with_passes(photos, sightings, track, options)
  rough = match known {
    some(times) => rough_fit_by_known_times(times, lookups, track, options)
    none => rough_fit_by_track(lookups, track, options) else fail :ambiguous
  }

  evidence = List.filled_by(photos.size, at => {
    if known_pair(photos[at], facts[at]) is some(pair) { return Evidence.paired(pair) }
    evidence_by(rough, lookups[at], track, options)
  })

  pairs = evidence.filter_map(item => if item is :paired(pair) { pair } else { none })
  fit = match known {
    some(times) => times.fit_with(pairs.filter(pair => not pair.is_known_time))
    none => fit_pairs(pairs, max_drift(options)) else fail :no_pairs
  }

  Pairing { fit, pairs, evidence }
}

// The same, for photos that only the track can place.
pub fn pair_by_track(photos: [Photo], track: Track, options: Options) -> Pairing fails NoFit {
  claim if succeeds { result.evidence.size == photos.size }

  // A fit rests on at least one pair, and each pair is a geotagged photo's.
  claim if succeeds {
    result.pairs.size > 0 and every pair in result.pairs {
      any photo in photos {
        photo.position is not none and photo.camera_time == pair.camera_time
      }
    }
  }

  pair_segment(photos, List.filled(photos.size, Facts {}), track, options)
}

fn visits_to(photo: Photo, track: Track, options: Options) -> Sighting {
  sighting_of(photo, place => track.visits(place, options.same_place_meters, max_absence(options)))
}

fn passes_of(photo: Photo, track: Track, options: Options) -> Sighting {
  sighting_of(photo, place => track.passes(place, options.same_place_meters, max_absence(options)))
}

fn sighting_of(photo: Photo, find: fn(Position) -> List<Visit>) -> Sighting {
  Sighting {
    camera_time: photo.camera_time,
    visits: if photo.position is some(place) { find(place) } else { [] },
  }
}

fn with_passes(
  photos: [Photo],
  take sightings: List<Sighting>,
  track: Track,
  options: Options,
) -> List<Lookup> {
  require sightings.size == photos.size

  claim result.size == photos.size
  claim every at, photo in photos { identical(result[at].photo, photo) }

  var lookups = List<Lookup>()
  for at, sighting in take sightings {
    lookups.push(Lookup {
      photo: photos[at],
      sighting,
      passes: passes_of(photos[at], track, options),
    })
  }

  lookups
}

// The photos on the track choose among the clocks that suit the known times.
fn rough_fit_by_known_times(
  known: KnownTimes,
  lookups: [Lookup],
  track: Track,
  options: Options,
) -> Fit {
  voters = one_per_burst(lookups, options, lookup => lookup.is_on_track())
  clocks = known.clocks_for(lookups.map(lookup => lookup.photo.camera_time))
  known.fit_with(agreed_pairs(voters, lookups, track, options, seen => {
    choose_visits_among(clocks, seen, options.tolerance)
  }))
}

// Returns none if the track doesn't settle when the photos were taken.
fn rough_fit_by_track(lookups: [Lookup], track: Track, options: Options) -> Fit? {
  // Only photos that are on the track can be paired, but the others have a say in the fit too.
  on_track = one_per_burst(lookups, options, lookup => lookup.is_on_track())
  off_track = one_per_burst(lookups, options, lookup => not lookup.is_on_track())
  voters = (on_track + off_track).sorted()
  agreed = agreed_pairs(voters, lookups, track, options, seen => {
    choose_visits(seen, options.tolerance, max_drift(options))
  })

  rough = try fit_pairs(agreed, max_drift(options))

  // Even the track of another trip suits a few photos by chance. So a fit has to put more photos at
  // their places than at times when the track shows that they were somewhere else.
  confirmed = voters.count(at => visit_by(rough, lookups[at].sighting, options) is not none)
  elsewhere = voters.count(at => {
    visit_by(rough, lookups[at].sighting, options) is none
      and was_elsewhere(lookups[at].photo, rough, track, options)
  })

  if confirmed > elsewhere { rough } else { none }
}

// Pairs the voters with the visits that they agree on. It's luck which passes of a sparse track
// have a point at the place. So the voters first choose among all the passes, and then among the
// visits of the passes that they chose.
fn agreed_pairs(
  voters: [Size],
  lookups: [Lookup],
  track: Track,
  options: Options,
  choose: fn([Sighting]) -> List<Visit?>,
) -> List<Pair> {
  chosen_passes = choose(voters.map(at => lookups[at].passes))
  narrowed = List.filled_by(voters.size, n => lookups[voters[n]].sighting.during(chosen_passes[n]))
  var pairs = List<Pair>()
  for n, chosen in choose(narrowed) {
    if chosen is some(visit)
        and pair_with(lookups[voters[n]].photo, visit, track, options) is some(pair) {
      pairs.push(pair)
    }
  }

  pairs
}

// Returns what the track says about a photo at the time that the fit gives it.
fn evidence_by(fit: Fit, lookup: Lookup, track: Track, options: Options) -> Evidence {
  claim if result is :paired(pair) {
    lookup.photo.position is not none and pair.camera_time == lookup.photo.camera_time
  }

  visit = visit_by(fit, lookup.sighting, options) else {
    is_possible = visit_by(fit, lookup.passes, options) is not none
    return if lookup.is_on_track() and not is_possible { :contradicted } else { :unpaired }
  }

  if pair_with(lookup.photo, visit, track, options) is some(pair) {
    :paired(pair)
  } else {
    :unpaired
  }
}

// Returns the visit that the track was making at the time that the fit gives a photo.
fn visit_by(fit: Fit, sighting: Sighting, options: Options) -> Visit? {
  sighting.visit_at(fit.correct(sighting.camera_time), options.tolerance)
}

fn was_elsewhere(photo: Photo, fit: Fit, track: Track, options: Options) -> Bool {
  place = photo.position else return false
  time = fit.correct(photo.camera_time)
  track.was_away_from(place, options.same_place_meters, time, options.tolerance)
}

// Returns the indexes of the wanted photos that have a position. A burst gets just one, or else a
// burst with a stale position would outvote the rest of the trip.
fn one_per_burst(lookups: [Lookup], options: Options, is_wanted: fn(Lookup) -> Bool) -> List<Size> {
  var chosen = List<Size>()
  for at, lookup in lookups {
    if lookup.photo.position is none or not is_wanted(lookup) { continue }
    if chosen.last() is some(latest)
        and is_same_burst(lookups[latest].photo, lookup.photo, options) {
      continue
    }

    chosen.push(at)
  }

  chosen
}

fn is_same_burst(first: Photo, later: Photo, options: Options) -> Bool {
  first.position is some(here)
    and later.position is some(there)
    and meters_between(here, there) <= options.same_place_meters
    and later.camera_time - first.camera_time <= options.tolerance * 2
}

fn pair_with(photo: Photo, visit: Visit, track: Track, options: Options) -> Pair? {
  if not is_brief(visit, options) { return none }
  point = track.closest_to(try photo.position, visit)

  // The track only grazes a geotag that's far off, so that visit is short however slowly it went.
  // How long it stayed near its own point doesn't depend on the geotag.
  around = track.visit_around(point, options.same_place_meters, max_absence(options))
  if not is_brief(around, options) { return none }
  Pair {
    camera_time: photo.camera_time,
    track_time: track.time_of(point),
    stay: max(track.stay(visit, options.tolerance), track.stay(around, options.tolerance)),
  }
}

fn is_brief(visit: Visit, options: Options) -> Bool {
  visit.left - visit.arrived <= options.max_stay
}

// Visits that are closer together than this are one, so that a time agrees with at most one visit.
fn max_absence(options: Options) -> Duration { options.tolerance * 2 }

fn max_drift(options: Options) -> Drift { options.max_drift_ppm * 1000 }
