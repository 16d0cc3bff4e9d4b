// Pairs a segment's photos with track points, and fits the segment's clock to the pairs.

import ./consensus { Sighting, choose_visits, choose_visits_among }
import ./drift { fit_pairs }
import ./fit { Drift, Fit }
import ./hints { Facts }
import ./known_times { KnownTimes, known_pair }
import ./options { Options }
import ./pair { Pair }
import ./photo { Photo, Position }
import ./rules { has_evidence, suits_known_times }
import ./track { Track, Visit, meters_between }

// What the track or a known time says about one photo.
pub type Evidence =
  // The pair's `is_known_time` says which of the two it came from.
  | paired(Pair)
  // It has no position, the track has no point near it on that pass, or it stayed there too long.
  | unpaired
  // The track passed its place, but not at a time that suits the segment's other photos. Its
  // position may be stale, the logger may have been off, or someone may have set the clock forward.
  | contradicted

pub type NoFit = no_pairs | ambiguous | known_times_conflict

// `evidence` has an item for each photo.
pub data Pairing { fit: Fit, pairs: List<Pair>, evidence: List<Evidence> }

// The photos are one segment's, in camera-time order, and already at their known places.
pub fn pair_with_hints(photos: [Photo], facts: [Facts], track: Track, options: Options) -> Pairing
    fails NoFit {
  require facts.size == photos.size

  claim if succeeds { result.evidence.size == photos.size }
  claim if succeeds {
    suits_known_times(result.fit, photos, facts, options.tolerance)
  }

  // A fit rests on at least one pair, and each pair's photo has a position or a known time.
  claim if succeeds {
    result.pairs.size > 0 and every pair in result.pairs {
      any at, photo in photos {
        has_evidence(photo, facts[at]) and photo.camera_time == pair.camera_time
      }
    }
  }

  if facts.all(own => own.times.is_empty()) { return pair_segment(photos, track, options) }
  known = KnownTimes.of(photos, facts, options.tolerance, max_drift(options))
    else fail :known_times_conflict

  meters = options.same_place_meters
  sightings = sightings_of(photos, place => track.visits(place, meters, max_absence(options)))
  passes = sightings_of(photos, place => track.passes(place, meters, max_absence(options)))
  voters = one_per_burst(photos, options, at => not sightings[at].visits.is_empty())
  clocks = known.clocks_for(photos)
  rough = known.fit_with(agreed_pairs(voters, photos, sightings, passes, track, options, seen => {
    choose_visits_among(clocks, seen, options.tolerance)
  }))

  evidence = List.filled_by(photos.size, at => {
    if known_pair(photos[at], facts[at]) is some(pair) { return Evidence.paired(pair) }
    evidence_by(rough, photos[at], sightings[at], passes[at], track, options)
  })

  pairs = pairs_in(evidence)
  Pairing { fit: known.fit_with(pairs.filter(pair => not pair.is_known_time)), pairs, evidence }
}

// The same for photos with no known time, which only the track can place.
pub fn pair_segment(photos: [Photo], track: Track, options: Options) -> Pairing fails NoFit {
  claim if succeeds { result.evidence.size == photos.size }

  // A fit rests on at least one pair, and each pair is a geotagged photo's.
  claim if succeeds {
    result.pairs.size > 0 and every pair in result.pairs {
      any photo in photos {
        photo.position is not none and photo.camera_time == pair.camera_time
      }
    }
  }

  meters = options.same_place_meters
  sightings = sightings_of(photos, place => track.visits(place, meters, max_absence(options)))
  if not sightings.any(sighting => sighting.visits.any(visit => is_brief(visit, options))) {
    fail :no_pairs
  }

  // Only photos that are on the track can be paired, but the others have a say in the fit too.
  on_track = one_per_burst(photos, options, at => not sightings[at].visits.is_empty())
  off_track = one_per_burst(photos, options, at => sightings[at].visits.is_empty())
  voters = (on_track + off_track).sorted()
  passes = sightings_of(photos, place => track.passes(place, meters, max_absence(options)))
  agreed = agreed_pairs(voters, photos, sightings, passes, track, options, seen => {
    choose_visits(seen, options.tolerance, max_drift(options))
  })

  rough = fit_pairs(agreed, max_drift(options)) else fail :ambiguous

  // Even the track of another trip suits a few photos by chance. So a fit has to put more photos at
  // their places than at times when the track shows that they were somewhere else.
  confirmed = voters.count(at => visit_by(rough, sightings[at], options) is not none)
  elsewhere = voters.count(at => {
    visit_by(rough, sightings[at], options) is none
      and was_elsewhere(photos[at], rough, track, options)
  })

  if confirmed <= elsewhere { fail :ambiguous }

  evidence = List.filled_by(photos.size, at => {
    evidence_by(rough, photos[at], sightings[at], passes[at], track, options)
  })

  pairs = pairs_in(evidence)
  fit = fit_pairs(pairs, max_drift(options)) else fail :no_pairs
  Pairing { fit, pairs, evidence }
}

// Returns what the track says about a photo at the time that the fit gives it.
fn evidence_by(
  fit: Fit,
  photo: Photo,
  sighting: Sighting,
  passes: Sighting,
  track: Track,
  options: Options,
) -> Evidence {
  visit = visit_by(fit, sighting, options) else {
    is_possible = visit_by(fit, passes, options) is not none
    return if sighting.visits.is_empty() or is_possible { :unpaired } else { :contradicted }
  }

  if pair_with(photo, visit, track, options) is some(pair) { :paired(pair) } else { :unpaired }
}

fn pairs_in(evidence: [Evidence]) -> List<Pair> {
  evidence.filter_map(item => if item is :paired(pair) { pair } else { none })
}

fn sightings_of(photos: [Photo], find: fn(Position) -> List<Visit>) -> List<Sighting> {
  photos.map(photo => Sighting {
    camera_time: photo.camera_time,
    visits: if photo.position is some(place) { find(place) } else { [] },
  })
}

// Pairs the voters with the visits that they agree on. A fit to those can pair every other photo.
// It's luck which passes of a sparse track have a point at the place. So the voters first choose
// among all the passes, and then among the visits of the passes that they chose.
fn agreed_pairs(
  voters: [Size],
  photos: [Photo],
  sightings: [Sighting],
  passes: [Sighting],
  track: Track,
  options: Options,
  choose: fn([Sighting]) -> List<Visit?>,
) -> List<Pair> {
  chosen_passes = choose(voters.map(at => passes[at]))
  narrowed =
    List.filled_by(voters.size, index => sightings[voters[index]].during(chosen_passes[index]))
  var pairs = List<Pair>()
  for index, chosen in choose(narrowed) {
    if chosen is some(visit)
        and pair_with(photos[voters[index]], visit, track, options) is some(pair) {
      pairs.push(pair)
    }
  }

  pairs
}

// Returns the visit that the track was making at the time that the fit gives a photo.
fn visit_by(fit: Fit, sighting: Sighting, options: Options) -> Visit? {
  sighting.visit_at(fit.correct(sighting.camera_time), options.tolerance)
}

fn was_elsewhere(photo: Photo, fit: Fit, track: Track, options: Options) -> Bool {
  place = photo.position else return false
  time = fit.correct(photo.camera_time)
  track.was_away_from(place, options.same_place_meters, time, options.tolerance)
}

// Returns the indexes of the wanted photos that have a position. A burst gets just one, or else a
// burst with a stale position would outvote the rest of the trip.
fn one_per_burst(photos: [Photo], options: Options, is_wanted: fn(Size) -> Bool) -> List<Size> {
  var chosen = List<Size>()
  for at, photo in photos {
    if photo.position is none or not is_wanted(at) { continue }
    if chosen.last() is some(latest) and is_same_burst(photos[latest], photo, options) { continue }
    chosen.push(at)
  }

  chosen
}

fn is_same_burst(first: Photo, later: Photo, options: Options) -> Bool {
  first.position is some(here)
    and later.position is some(there)
    and meters_between(here, there) <= options.same_place_meters
    and later.camera_time - first.camera_time <= options.tolerance * 2
}

fn pair_with(photo: Photo, visit: Visit, track: Track, options: Options) -> Pair? {
  if not is_brief(visit, options) { return none }
  point = track.closest_to(try photo.position, visit)

  // The track only grazes a geotag that's far off, so that visit is short however slowly it went.
  // How long it stayed near its own point doesn't depend on the geotag.
  around = track.visit_around(point, options.same_place_meters, max_absence(options))
  if not is_brief(around, options) { return none }
  Pair {
    camera_time: photo.camera_time,
    track_time: track.time_of(point),
    stay: max(track.stay(visit, options.tolerance), track.stay(around, options.tolerance)),
  }
}

fn is_brief(visit: Visit, options: Options) -> Bool {
  visit.left - visit.arrived <= options.max_stay
}

// Visits that are closer together than this are one, so that a time agrees with at most one visit.
fn max_absence(options: Options) -> Duration { options.tolerance * 2 }

fn max_drift(options: Options) -> Drift { options.max_drift_ppm * 1000 }
