// Reads the track points of a GPX 1.0 or 1.1 file.

import time
import ./photo { Position }
import ./track { TrackPoint }
import ./xml_tags { Malformed, Tag, each_tag }

// Track points are numbered from 1.
pub type GpxError =
  | not_xml(offset: Int)
  | bad_position(point: Int)
  | bad_time(point: Int)
  | no_timed_points

GpxError is Shown {
  fn text(self) -> Text {
    match self {
      :not_xml(offset) => "the track's XML is broken at byte {offset}"
      :bad_position(point) => "track point {point} has no valid latitude and longitude"
      :bad_time(point) => "track point {point} has a time that can't be read"
      :no_timed_points => "the file has no track point with a time"
    }
  }
}

pub fn read_points(text: Str) -> List<TrackPoint> fails GpxError {
  points = timed_points(text) catch Malformed(e) { fail GpxError.not_xml(e.offset) }
  if points.is_empty() { fail GpxError.no_timed_points }
  points
}

// A <time> with another prefix than its point's is a logger's own addition.
data OpenPoint { position: Position, depth: Size, prefix: Text }

// GPX lets a point leave out its time. Such a point can't date a photo, so it's passed over.
fn timed_points(text: Str) -> List<TrackPoint> {
  var points = List<TrackPoint>(), number = 0
  var open_point: OpenPoint? = none
  each_tag(text, tag => {
    if tag.name == "trkpt" {
      number += 1
      position = position_of(tag) else fail GpxError.bad_position(number)
      open_point = OpenPoint { position, depth: tag.depth, prefix: tag.prefix }
    } else if open_point is some(open) {
      if tag.depth <= open.depth {
        open_point = none
      } else if tag.depth == open.depth + 1 and tag.name == "time" and tag.prefix == open.prefix {
        moment = parse_time(tag.text().trim()) else fail GpxError.bad_time(number)
        points.push(TrackPoint { time: moment, position: open.position })
      }
    }
  })

  points
}

fn position_of(tag: Tag) -> Position? {
  latitude = try (try tag.attribute("lat")).trim().to_float()
  longitude = try (try tag.attribute("lon")).trim().to_float()
  Position.of(latitude, longitude)
}

// GPX times are in UTC, though some loggers leave off the Z.
fn parse_time(text: Str) -> Moment? { time.parse(text) else time.parse("{text}Z") }
