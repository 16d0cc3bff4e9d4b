// A location track, indexed to answer when it was near a place.

import ./photo { Position }

const earth_radius_meters = 6_371_000.0
const points_per_leaf = 16

// A step between two points that takes longer than this means that the logger was off. One that's
// faster than an airliner is a bad fix. Neither says where the track went in between.
const longest_step = 15m
const top_meters_per_second = 350.0

pub data TrackPoint { time: Moment, position: Position }

// Meters from the Earth's center, so that the poles and the 180th meridian aren't special cases.
data Point { x: F64, y: F64, z: F64 }

fn Point.at(position: Position) -> Point {
  north = position.latitude.to_radians()
  east = position.longitude.to_radians()
  from_axis = earth_radius_meters * north.cos()
  Point {
    x: from_axis * east.cos(),
    y: from_axis * east.sin(),
    z: earth_radius_meters * north.sin(),
  }
}

fn Point.distance(self, other: Point) -> F64 {
  ((@x - other.x).powi(2) + (@y - other.y).powi(2) + (@z - other.z).powi(2)).sqrt()
}

internal fn meters_between(a: Position, b: Position) -> F64 { Point.at(a).distance(Point.at(b)) }

// Whether some three of the places are each more than `meters` from the other two.
internal fn has_three_apart(places: [Position], meters: F64) -> Bool {
  points = places.map(Point.at)
  for at, point in points {
    if has_two_apart(points[at + 1..].filter(other => other.distance(point) > meters), meters) {
      return true
    }
  }

  false
}

// Two points are no further apart than their distances from the center add up to. So only the
// outer ones are compared, and a burst at one place doesn't cost the square of its size.
fn has_two_apart(points: [Point], meters: F64) -> Bool {
  if points.is_empty() { return false }
  count = F64(points.size)
  center = Point {
    x: points.sum(point => point.x) / count,
    y: points.sum(point => point.y) / count,
    z: points.sum(point => point.z) / count,
  }

  radius = points.map(point => point.distance(center)).max() else panic("there's a point")
  outer = points.filter(point => point.distance(center) + radius > meters)
  outer.any(a => outer.any(b => a.distance(b) > meters))
}

// A ball that holds the points `start..end`. A search takes or skips them all at once if it can,
// so a night at a hotel costs about as much as one point. The nodes form a binary tree in
// preorder, and `after` is the index of the first node that isn't below this one. `leeway` is the
// greatest of its points'.
data Node { start: Size, end: Size, center: Point, radius: F64, leeway: F64, after: Size }

// A point's leeway is how far from it the track may have gone unseen: the longer of its two steps.
pub type Track { times: List<Moment>, points: List<Point>, leeways: List<F64>, nodes: List<Node> }

// The points may be in any order.
pub fn Track.new(points: [TrackPoint]) -> Track {
  sorted = points.sorted_by(point => point.time)
  in_space = sorted.map(point => Point.at(point.position))
  times = sorted.map(point => point.time)
  leeways = leeways_of(times, in_space)
  var nodes = List<Node>()
  if not in_space.is_empty() { add_nodes(edit nodes, in_space, leeways, 0, in_space.size) }
  Track { times, points: in_space, leeways, nodes }
}

fn leeways_of(times: [Moment], points: [Point]) -> List<F64> {
  var leeways = List.filled(points.size, 0.0)
  for at in 1..points.size {
    meters = points[at].distance(points[at - 1])
    elapsed = times[at] - times[at - 1]
    if elapsed <= longest_step and meters <= top_meters_per_second * elapsed.float_seconds() {
      leeways[at - 1] = max(leeways[at - 1], meters)
      leeways[at] = meters
    }
  }

  leeways
}

fn add_nodes(edit nodes: List<Node>, points: [Point], leeways: [F64], start: Size, end: Size) {
  require start < end <= points.size
  decreases end - start

  middle = (start + end) / 2
  center = points[middle]
  var radius = 0.0, leeway = 0.0
  for at in start..end {
    radius = max(radius, center.distance(points[at]))
    leeway = max(leeway, leeways[at])
  }

  index = nodes.size
  nodes.push(Node { start, end, center, radius, leeway, after: index + 1 })
  if end - start > points_per_leaf {
    add_nodes(edit nodes, points, leeways, start, middle)
    add_nodes(edit nodes, points, leeways, middle, end)
    nodes[index].after = nodes.size
  }
}

// One time that the track was near a place, from its point `first` to its point `last`.
internal data Visit { first: Size, last: Size, arrived: Moment, left: Moment }

// Returns the track's visits to a place, in order. A visit ends once the track has been seen more
// than `meters` away and hasn't come back within `max_absence`.
internal fn Track.visits(self, place: Position, meters: F64, max_absence: Duration) -> List<Visit> {
  @search(Point.at(place), meters, max_absence, uses_leeway: false)
}

// Returns each time that the track may have been at the place, even if that was between two of its
// points. Each of the `visits` is part of one of these.
internal fn Track.passes(self, place: Position, meters: F64, max_absence: Duration) -> List<Visit> {
  @search(Point.at(place), meters, max_absence, uses_leeway: true)
}

fn Track.search(
  self,
  target: Point,
  meters: F64,
  max_absence: Duration,
  uses_leeway: Bool,
) -> List<Visit> {
  share = if uses_leeway { 1.0 } else { 0.0 }
  var visits = List<Visit>(), index = 0
  while index < @nodes.size {
    node = @nodes[index]
    distance = node.center.distance(target)
    if distance - node.radius > meters + share * node.leeway {
      index = node.after
    } else if distance + node.radius <= meters {
      @add_run(edit visits, node.start, node.end - 1, max_absence)
      index = node.after
    } else {
      if node.end - node.start <= points_per_leaf {
        for at in node.start..node.end {
          if @points[at].distance(target) <= meters + share * @leeways[at] {
            @add_run(edit visits, at, at, max_absence)
          }
        }
      }

      index += 1
    }
  }

  visits
}

// Records that the points `first..=last` are all near the place.
fn Track.add_run(self, edit visits: List<Visit>, first: Size, last: Size, max_absence: Duration) {
  visit = Visit { first, last, arrived: @times[first], left: @times[last] }
  if visits.last() is some(latest)
      and (first == latest.last + 1 or visit.arrived - latest.left <= max_absence) {
    visits[visits.size - 1] = Visit { ..visit, first: latest.first, arrived: latest.arrived }
  } else {
    visits.push(visit)
  }
}

// Returns the index of the visit's closest point to the place. If the track stood still there, it's
// the middle of that stop.
internal fn Track.closest_to(self, place: Position, visit: Visit) -> Size {
  target = Point.at(place)
  indexes = List.filled_by(visit.last + 1 - visit.first, n => visit.first + n)
  least = indexes.map(at => @points[at].distance(target)).min() else panic("a visit has a point")
  closest = indexes.filter(at => @points[at].distance(target) == least)
  closest[closest.size / 2]
}

internal fn Track.time_of(self, point: Size) -> Moment { @times[point] }

// Returns the visit that the track was making to one of its own points.
internal fn Track.visit_around(self, point: Size, meters: F64, max_absence: Duration) -> Visit {
  visits = @search(@points[point], meters, max_absence, uses_leeway: false)
  visits.first_where(visit => point <= visit.last) else panic("a point is near itself")
}

// Returns how long the track may have been at the place. That includes half of the time to the
// points on either side of the visit, or half of `max_gap` where the next point is further off.
internal fn Track.stay(self, visit: Visit, max_gap: Duration) -> Duration {
  before = if visit.first > 0 { visit.arrived - @times[visit.first - 1] } else { max_gap }
  after = if @times.get(visit.last + 1) is some(next) { next - visit.left } else { max_gap }
  visit.left - visit.arrived + (min(before, max_gap) + min(after, max_gap)) / 2
}

// Whether the track shows that it was more than `meters` from the place, within `tolerance` of this
// time. A sparse track may have passed the place between two points, so each point has to be
// further off by the longer of its two steps. Unlike in a leeway, any step counts, since a photo
// next to a gap or a bad fix isn't shown to be elsewhere.
internal fn Track.was_away_from(
  self,
  place: Position,
  meters: F64,
  time: Moment,
  tolerance: Duration,
) -> Bool {
  target = Point.at(place)
  first = @times.partition_point(point => point < time - tolerance)
  end = @times.partition_point(point => point <= time + tolerance)
  for at in first..end {
    point = @points[at]
    before = point.distance(@points[max(at - 1, 0)])
    after = point.distance(@points[min(at + 1, @points.size - 1)])
    if point.distance(target) <= meters + max(before, after) { return false }
  }

  first < end
}
