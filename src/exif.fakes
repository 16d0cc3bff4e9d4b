// Makes photo files that have Exif data and no picture.

import ./tiff { ByteOrder, Value }

pub fn fake_jpeg(photo: Photo, has_zone: Bool = true) -> List<u8> {
  jpeg_around(fake_raw(photo, has_zone))
}

// With no zone, the file has just the time that the camera showed.
pub fn fake_raw(photo: Photo, has_zone: Bool = true) -> List<u8> {
  fields = exif_fields(photo).filter(((tag, _)) => has_zone or tag != original_offset)
  tiff_with(:big, fields, gps_fields(photo.position))
}

fn jpeg_around(exif: [u8]) -> List<u8> {
  var out: List<u8> = [0xff, 0xd8, 0xff, app1]
  out.put_be16(u16(2 + exif_signature.size + exif.size))
  out.extend(exif_signature)
  out.extend(exif)
  out.extend([0xff, end_of_image])
  out
}

fn tiff_with(order: ByteOrder, exif: [(u16, Value)], gps: [(u16, Value)]) -> List<u8> {
  var out = tiff.header(order), main = List<(u16, Value)>()
  main.push((exif_directory, :offset(tiff.add_directory(edit out, order, exif))))
  if not gps.is_empty() {
    main.push((gps_directory, :offset(tiff.add_directory(edit out, order, gps))))
  }

  first = tiff.add_directory(edit out, order, main)
  tiff.set_first_directory(edit out, order, first)
  out
}

fn exif_fields(photo: Photo) -> List<(u16, Value)> {
  shown = time.format_ms(photo.camera_time + photo.utc_offset)
  minutes = photo.utc_offset.abs() / 1m
  side = if photo.utc_offset < 0s { "-" } else { "+" }
  [
    (original_time, :text(shown[..19].replace("-", ":").replace("T", " "))),
    (original_offset, :text("{side}{(minutes / 60).zero_pad(2)}:{(minutes % 60).zero_pad(2)}")),
    (original_fraction, :text(shown[20..23])),
    (body_serial, :text(photo.serial)),
  ]
}

fn gps_fields(position: Position?) -> List<(u16, Value)> {
  place = position else return []
  [
    (north_or_south, :text(if place.latitude < 0.0 { "S" } else { "N" })),
    (latitude, angle(place.latitude)),
    (east_or_west, :text(if place.longitude < 0.0 { "W" } else { "E" })),
    (longitude, angle(place.longitude)),
  ]
}

fn angle(signed_degrees: F64) -> Value {
  units = (signed_degrees.abs() * 1e7).round().to_int() else panic("it's at most 180 degrees")
  :fractions([(u32(units), 10_000_000), (0, 1), (0, 1)])
}
