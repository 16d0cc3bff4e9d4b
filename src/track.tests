import random
import ./trips { beside_road, start, along_road, road_track }

fn spans(visits: [Visit]) -> List<(Duration, Duration)> {
  visits.map(visit => (visit.arrived - start, visit.left - start))
}

// Goes 1 km out and comes back, at a meter a second.
fn out_and_back() -> Track {
  road_track(2000s, 1s, time => 1000 - (time.seconds() - 1000).abs())
}

test "an empty track visits nothing" {
  expect Track.new([]).visits(along_road(0), 50.0, 1m).is_empty()
}

test "a walk out and back visits a place twice" {
  track = out_and_back()
  visits = track.visits(along_road(300), 10.5, 1m)
  expect spans(visits) == [(290s, 310s), (1690s, 1710s)]
  expect track.time_of(track.closest_to(along_road(300), visits[1])) == start + 1700s
  expect track.stay(visits[1], 1m) == 21s
}

test "a short absence doesn't end a visit" {
  expect spans(out_and_back().visits(along_road(970), 10.5, 1m)) == [(960s, 1040s)]
}

test "a night with the logger off is one visit, and a stop's time is its middle" {
  track = road_track(20h, 10h, _ => 0)
  visits = track.visits(along_road(5), 50.0, 1m)
  expect spans(visits) == [(0s, 20h)]
  expect track.time_of(track.closest_to(along_road(5), visits[0])) == start + 10h
}

test "places are near each other across the 180th meridian and the pole" {
  east = Position { latitude: 0.0, longitude: 179.9999 }
  expect meters_between(east, Position { ..east, longitude: -179.9999 }).is_near(22.24, 0.01)
  north = Position { latitude: 89.9999, longitude: 0.0 }
  expect meters_between(north, Position { ..north, longitude: 180.0 }).is_near(22.24, 0.01)
}

test "the index finds what a scan of every point does" (seed: u32, size: u8, place: i8) {
  var rng = random.new(seed), meters = 0, road = List<Int>()
  for _ in 0..Int(size) * 4 {
    meters += rng.below(21) - 10
    road.push(meters)
  }

  var expected = List<(Duration, Duration)>()
  for at, point in road {
    if (point - place).abs() > 30 { continue }
    if expected.last() is some((arrived, left)) and 1s * at - left <= 5s {
      expected[expected.size - 1] = (arrived, 1s * at)
    } else {
      expected.push((1s * at, 1s * at))
    }
  }

  var points = List.filled_by(road.size, at => {
    TrackPoint { time: start + 1s * at, position: along_road(road[at]) }
  })

  rng.shuffle(edit points)
  expect spans(Track.new(points).visits(along_road(place), 30.5, 5s)) == expected
}

test "a place between two points may have been passed, unless the logger was off or had a bad fix" {
  for (step, meters, count) in [
    (15m, 2000, 1),
    (15m + 1s, 2000, 0),
    (10s, 3400, 1),
    (10s, 3600, 0),
  ] {
    track = road_track(step, step, time => if time == 0s { 0 } else { meters })
    expect track.visits(along_road(1000), 50.0, 1m).is_empty()
    expect track.passes(along_road(1000), 50.0, 1m).size == count
  }
}

test "the index finds the passes that a scan of every step does" (seed: u32, size: u8, place: i8) {
  var rng = random.new(seed), road: List<Int> = [0]
  for at in 0..Int(size) * 4 {
    road.push(road[at] + (rng.below(21) - 10) * if rng.below(20) == 0 { 20 } else { 1 })
  }

  expected = List.filled_by(road.size, at => at).filter(at => {
    road[max(at - 1, 0)..].first_items(if at == 0 { 2 } else { 3 })
      .any(neighbor => { (road[at] - place).abs() <= 30 + (road[at] - neighbor).abs() })
  })

  track = road_track(1s * (road.size - 1), 1s, time => road[time.seconds()])
  found = track.passes(along_road(place), 30.5, 0s).flat_map(pass => {
    List.filled_by(pass.last + 1 - pass.first, n => pass.first + n)
  })

  expect found == expected
}

test "three places that are apart are found whenever trying every three finds them" (seed: u32) {
  var rng = random.new(seed), found_count = 0
  for _ in 0..200 {
    width = 40.0 + rng.float() * 80.0
    places =
      List.filled_by(rng.below(12), _ => beside_road(rng.float() * width, rng.float() * width))
    is_found = places.any(a => places.any(b => places.any(c => {
      meters_between(a, b) > 50.0 and meters_between(b, c) > 50.0 and meters_between(a, c) > 50.0
    })))

    expect has_three_apart(places, 50.0) == is_found
    if is_found { found_count += 1 }
  }

  expect 0 < found_count < 200
}
