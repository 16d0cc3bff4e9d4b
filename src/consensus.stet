// Decides which visit each photo belongs to, where the track passes a place more than once.
//
// The camera's clock may be decades off, so no visit is likelier than another by its time alone.
// But a segment's photos share one clock. So for each of a range of drifts, this finds the offset
// that puts the most photos at their places.

import ./fit { Drift, Fit }
import ./track { Visit }

// This bounds the search. At the default options it's only reached after 270 days of photos, and
// the drifts that are tried are then 2.5 parts per million apart.
const max_steps_each_way = 200

// A photo's camera time, and the track's visits to its place. The visits are in order, and more
// than twice the tolerance apart, so a time agrees with at most one.
pub data Sighting { camera_time: Moment, visits: List<Visit> }

// Returns the visit that the track was making at `time`, give or take the tolerance.
pub fn Sighting.visit_at(self, time: Moment, tolerance: Duration) -> Visit? {
  visit = try @visits.get(@visits.partition_point(visit => visit.left + tolerance < time))
  if visit.arrived - tolerance <= time { visit } else { none }
}

// Keeps just the visits that are part of the pass, and so none if there's no pass.
pub fn Sighting.during(self, chosen: Visit?) -> Sighting {
  visits = @visits.filter(visit => chosen is some(pass) and pass.first <= visit.first <= pass.last)
  Sighting { camera_time: @camera_time, visits }
}

// Returns each sighting's visit. That's none if the clock that suits the most sightings doesn't
// suit this one, or if several clocks are equally good and they differ about it.
// The sightings are in camera-time order.
pub fn choose_visits(sightings: [Sighting], tolerance: Duration, max_drift: Drift) -> List<Visit?> {
  agreed_visits(sightings, best_lines(sightings, tolerance, max_drift), tolerance)
}

// The same, where the clock has to be one of `lines`.
pub fn choose_visits_among(
  lines: [Fit],
  sightings: [Sighting],
  tolerance: Duration,
) -> List<Visit?> {
  votes = lines.map(line => sightings.count(sighting => {
    sighting.visit_at(line.apply(sighting.camera_time), tolerance) is not none
  }))

  most_votes = votes.max()
  var best = List<Fit>()
  for at, line in lines {
    if votes[at] == most_votes { best.push(line) }
  }

  agreed_visits(sightings, best, tolerance)
}

fn agreed_visits(sightings: [Sighting], lines: [Fit], tolerance: Duration) -> List<Visit?> {
  sightings.map(sighting => {
    first = try lines.first()
    visit = try sighting.visit_at(first.apply(sighting.camera_time), tolerance)
    is_agreed = lines.all(line => {
      visit.arrived - tolerance <= line.apply(sighting.camera_time) <= visit.left + tolerance
    })

    if is_agreed { visit } else { none }
  })
}

// Returns a line for each way to suit as many sightings as possible.
fn best_lines(sightings: [Sighting], tolerance: Duration, max_drift: Drift) -> List<Fit> {
  first = sightings.first() else return []
  reach = (sightings[sightings.size - 1].camera_time - first.camera_time) / 2
  anchor = first.camera_time + reach

  var best = List<Fit>(), most_votes = 0
  for drift_ppb in drifts_to_try(reach, tolerance, max_drift) {
    line = Fit { anchor, offset: 0s, drift_ppb }
    (votes, offsets) = best_offsets(sightings, line, tolerance)
    if votes > most_votes {
      most_votes = votes
      best.clear()
    }

    if votes == most_votes { best.extend(offsets.map(offset => Fit { ..line, offset })) }
  }

  best
}

// Neighboring drifts differ by at most half the tolerance after `reach`.
pub fn drifts_to_try(reach: Duration, tolerance: Duration, max_drift: Drift) -> List<Drift> {
  most_lost = reach.float_seconds() * F64(max_drift) / 1e9
  steps = (2.0 * most_lost / tolerance.float_seconds()).ceil().to_int_clamped(1, max_steps_each_way)
  List.filled_by(2 * steps + 1, n => Drift(max_drift * (n - steps) / steps))
}

// Each visit allows a range of offsets. Returns the most ranges that overlap, and an offset from
// each place where that many do.
fn best_offsets(sightings: [Sighting], line: Fit, tolerance: Duration) -> (Int, List<Duration>) {
  var starts = List<Duration>(), ends = List<Duration>()
  for sighting in sightings {
    time = line.apply(sighting.camera_time)
    for visit in sighting.visits {
      starts.push(visit.arrived - tolerance - time)
      ends.push(visit.left + tolerance - time)
    }
  }

  starts.sort_by_int(offset => offset.micros())
  ends.sort_by_int(offset => offset.micros())

  var best = List<Duration>(), most_votes = 0, ended = 0
  for index, offset in starts {
    while ends[ended] < offset { ended += 1 }
    votes = index + 1 - ended
    if votes > most_votes {
      most_votes = votes
      best.clear()
    }

    if votes == most_votes { best.push(offset) }
  }

  (most_votes, best)
}
