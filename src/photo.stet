// What the package needs to know about one photo.

import time

pub type Latitude = F64 where -90.0 <= it <= 90.0
pub type Longitude = F64 where -180.0 <= it <= 180.0

// A place on Earth, in degrees north and east.
pub data Position { latitude: Latitude, longitude: Longitude }

// Returns none if either number is out of range.
pub fn Position.of(latitude: F64, longitude: F64) -> Position? {
  Position { latitude: try Latitude.of(latitude), longitude: try Longitude.of(longitude) }
}

pub data Photo {
  name: Text,
  serial: Text,
  // What the camera's clock showed, less `utc_offset`. So a change of time zone isn't a jump.
  camera_time: Moment,
  // The time zone that was taken off. In a folder, that's the one that the photo's file records, or
  // else that of its shot's other files. It's 0 if the camera has no zones, or they were ignored.
  utc_offset: Duration = 0s,
  position: Position? = none,
}

// The date that the camera's clock showed.
pub fn Photo.shown_date(self) -> time.Date { time.date(@camera_time + @utc_offset) }
