// Reads the track points of a GPX 1.0 or 1.1 file.

import time
import xml
import ./photo { Position }
import ./track { TrackPoint }

// Track points are numbered from 1.
pub type GpxError =
  | not_xml(Text)
  | bad_position(point: Int)
  | bad_time(point: Int)
  | no_timed_points

GpxError is Shown {
  fn text(self) -> Text {
    match self {
      :not_xml(why) => "the track isn't valid XML: {why}"
      :bad_position(point) => "track point {point} has no valid latitude and longitude"
      :bad_time(point) => "track point {point} has a time that can't be read"
      :no_timed_points => "the file has no track point with a time"
    }
  }
}

pub fn read_points(text: Str) -> List<TrackPoint> fails GpxError {
  points = timed_points(text) catch xml.ParseError(e) { fail GpxError.not_xml("{e}") }
  if points.is_empty() { fail GpxError.no_timed_points }
  points
}

// GPX lets a point leave out its time. Such a point can't date a photo, so it's passed over.
fn timed_points(text: Str) -> List<TrackPoint> {
  var reader = xml.new_reader(text, xml.Limits {}), points = List<TrackPoint>(), number = 0
  while reader.next() is some(event) {
    if event is not :open or reader.local_name != "trkpt" { continue }
    number += 1
    position = position_of(reader) else fail GpxError.bad_position(number)
    depth = reader.depth()
    while reader.next_child(depth) {
      if reader.local_name != "time" { continue }
      moment = parse_time(reader.inner_text().trim()) else fail GpxError.bad_time(number)
      points.push(TrackPoint { time: moment, position })
    }
  }

  points
}

fn position_of(reader: xml.Reader) -> Position? {
  latitude = try (try reader.attribute("lat")).trim().to_float()
  longitude = try (try reader.attribute("lon")).trim().to_float()
  Position.of(latitude, longitude)
}

// GPX times are in UTC, though some loggers leave off the Z.
fn parse_time(text: Str) -> Moment? { time.parse(text) else time.parse("{text}Z") }
