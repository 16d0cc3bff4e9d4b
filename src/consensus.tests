import ./trips { start }

// A photo at `camera` after the start, of a place that the track passed at each of `passes`.
fn seen(camera: Duration, passes: [Duration]) -> Sighting {
  visits =
    passes.map(pass => Visit { first: 0, last: 0, arrived: start + pass, left: start + pass })
  Sighting { camera_time: start + camera, visits }
}

fn chosen(sightings: [Sighting]) -> List<Duration?> {
  choose_visits(sightings, 1m, 500_000).map(visit => visit.map(it => it.arrived - start))
}

test "no sightings choose nothing" { expect chosen([]).is_empty() }

test "a place that was passed once needs no other evidence" {
  expect chosen([seen(0s, [5h])]) == [5h]
}

test "one photo can't choose between two passes" { expect chosen([seen(0s, [0s, 5h])]) == [none] }

test "two photos tell the way out from the way back" {
  expect chosen([seen(0s, [1h, 5h]), seen(30m, [90m, 270m])]) == [1h, 90m]
  expect chosen([seen(0s, [90m, 270m]), seen(30m, [1h, 5h])]) == [270m, 5h]
}

test "a walk that's repeated each day doesn't tell which day" {
  expect chosen([seen(0s, [1h, 25h]), seen(1h, [2h, 26h])]) == [none, none]
}

test "a photo with a stale position is outvoted" {
  expect chosen([seen(0s, [1h]), seen(1h, [2h]), seen(2h, [2h])]) == [1h, 2h, none]
}

test "two photos that contradict each other choose nothing" {
  expect chosen([seen(0s, [1h]), seen(1h, [5h])]) == [none, none]
}

test "photos weeks apart agree on a clock that drifts" (drift_ppm: i16) {
  // 500 hours at one part per million is 1.8 s.
  lost = 1800ms * (Int(drift_ppm) % 501)
  sightings = [seen(0s, [1h, 9h]), seen(500h, [490h, 501h + lost])]
  expect chosen(sightings) == [1h, 501h + lost]
}

test "among given clocks, those that suit the most photos choose" {
  clocks = [1h, 25h, 49h].map(offset => Fit { anchor: start, offset, drift_ppb: 0 })
  sightings = [seen(0s, [1h, 25h, 49h]), seen(1h, [26h, 70h])]
  expect choose_visits_among(clocks, sightings, 1m).map(visit => visit?.arrived)
    == [start + 25h, start + 26h]
  expect choose_visits_among(clocks, sightings[..1], 1m) == [none]
}
