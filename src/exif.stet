// Reads a photo's serial, time and position from the Exif data of a JPEG or a TIFF-based raw file.

import time
import ./photo { Photo, Position }
import ./tiff { Damaged, Directory }

pub type ExifError = unsupported_format | damaged | no_time | no_serial

// What a file records. `shown_time` is what the camera's clock showed, read as if it were in UTC.
// `settle_zones` decides which zone to take off it.
pub data PhotoFile {
  name: Text,
  serial: Text,
  shown_time: Moment,
  zone: Duration?,
  position: Position?,
}

pub fn PhotoFile.in_zone(self, utc_offset: Duration) -> Photo {
  Photo {
    name: @name,
    serial: @serial,
    camera_time: @shown_time - utc_offset,
    utc_offset,
    position: @position,
  }
}

// Tags of the main directory.
const exif_directory: u16 = 0x8769
const gps_directory: u16 = 0x8825
const dng_serial: u16 = 0xc62f

// Tags of the Exif directory.
const original_time: u16 = 0x9003
const original_offset: u16 = 0x9011
const original_fraction: u16 = 0x9291
const body_serial: u16 = 0xa431

// Tags of the GPS directory.
const north_or_south: u16 = 1
const latitude: u16 = 2
const east_or_west: u16 = 3
const longitude: u16 = 4
const gps_status: u16 = 9

// JPEG's markers.
const start_of_scan = 0xda
const end_of_image = 0xd9
const app1 = 0xe1
const exif_signature = "Exif\0\0"

// `read(at, size)` returns the file's bytes, and fewer than `size` only at its end.
pub fn read_photo<E>(name: Str, read: fn(Size, Size) -> List<u8> fails E) -> PhotoFile
    fails E | ExifError {
  claim if succeeds { result.name == name }

  {
    header = read(0, 8)
    if tiff.byte_order(header) is not none { return read_tags(name, read) }
    if header.be16(0) != 0xffd8 { fail ExifError.unsupported_format }
    exif = find_in_jpeg(read) else fail ExifError.no_time
    read_tags(name, (at, size) => tiff.read_from(exif, at, size))
  } catch Damaged(_) {
    fail ExifError.damaged
  }
}

// Returns a JPEG's Exif data, or none if it has none.
fn find_in_jpeg<E>(read: fn(Size, Size) -> List<u8> fails E) -> List<u8>? fails E | Damaged {
  var at = 2
  loop {
    [0xff, marker, high, low] = read(at, 4)[..] else fail Damaged {}
    if marker == start_of_scan or marker == end_of_image { return none }

    // A marker may be padded with any number of 0xff bytes.
    if marker == 0xff {
      at += 1
      continue
    }

    // The length counts its own two bytes.
    size = Size.of(Int(high) * 256 + low - 2) else fail Damaged {}
    if marker == app1
        and tiff.read_exactly(at + 4, size, read).strip_prefix(exif_signature) is some(exif) {
      return copy exif
    }

    at += 4 + size
  }
}

fn read_tags<E>(name: Str, read: fn(Size, Size) -> List<u8> fails E) -> PhotoFile
    fails E | Damaged | ExifError {
  header = read(0, 8)
  order = tiff.byte_order(header) else fail Damaged {}
  first = order.u32(header, 4) else fail Damaged {}
  main = tiff.read_directory(order, first, [exif_directory, gps_directory, dng_serial], read)

  exif_offset = main.offset(exif_directory) else fail ExifError.no_time
  exif_tags = [original_time, original_offset, original_fraction, body_serial]
  exif = tiff.read_directory(order, exif_offset, exif_tags, read)
  shown_time = time_in(exif) else fail ExifError.no_time
  serial = exif.text(body_serial) else main.text(dng_serial) else fail ExifError.no_serial

  var position: Position? = none
  if main.offset(gps_directory) is some(offset) {
    gps_tags = [north_or_south, latitude, east_or_west, longitude, gps_status]
    position = position_in(tiff.read_directory(order, offset, gps_tags, read))
  }

  PhotoFile { name, serial, shown_time, zone: zone_in(exif), position }
}

// Reads a time such as "2026:05:01 10:15:00" as if it were in UTC.
fn time_in(exif: Directory) -> Moment? {
  text = try exif.text(original_time)
  (date, clock) = text.cut(' ')
  stamp = "{date.replace(":", "-")}T{try clock}"
  fraction = exif.text(original_fraction) else "0"

  // Some cameras fill the fraction with other characters, and the whole seconds are still good.
  time.parse("{stamp}.{fraction}Z") else time.parse("{stamp}Z")
}

// Reads an offset such as "+02:00". A camera that doesn't know its zone writes "   :  ".
fn zone_in(exif: Directory) -> Duration? {
  Moment.epoch() - (try time.parse("1970-01-01T00:00:00{try exif.text(original_offset)}"))
}

// A receiver that has no fix writes the status V, or zeros for the position.
fn position_in(gps: Directory) -> Position? {
  if gps.text(gps_status) == "V" { return none }
  north = (try degrees(gps, latitude)) * (try sign(try gps.text(north_or_south), "N", "S"))
  east = (try degrees(gps, longitude)) * (try sign(try gps.text(east_or_west), "E", "W"))
  if north == 0.0 and east == 0.0 { none } else { Position.of(north, east) }
}

// Some writers put it all in the degrees or the minutes, and 0/0 in what follows.
fn degrees(gps: Directory, tag: u16) -> F64? {
  (try gps.fraction(tag, 0))
    + (gps.fraction(tag, 1) else 0.0) / 60.0
    + (gps.fraction(tag, 2) else 0.0) / 3600.0
}

fn sign(side: Str, positive: Str, negative: Str) -> F64? {
  if side == positive { 1.0 } else if side == negative { -1.0 } else { none }
}
