import ./trips { start }

fn read(file: [u8]) -> PhotoFile {
  read_photo("a.jpg", (at, size) => tiff.read_from(file, at, size))
}

fn texts(fields: [(u16, Str)]) -> List<(u16, Value)> {
  fields.map(((tag, text)) => (tag, Value.text(text)))
}

fn plain_fields() -> List<(u16, Value)> {
  texts([(0x9003, "2026:06:01 10:00:00"), (0xa431, "042")])
}

fn position_with(gps: [(u16, Value)]) -> Position? {
  read(tiff_with(:little, plain_fields(), gps)).position
}

fn place(north: Str, north_parts: [(u32, u32)], east_parts: [(u32, u32)]) -> List<(u16, Value)> {
  [(1, :text(north)), (2, :fractions(north_parts)), (3, :text("W")), (4, :fractions(east_parts))]
}

test "a JPEG and a raw file give the same photo, in either byte order" {
  fields = plain_fields() + texts([(0x9011, "-03:30"), (0x9291, "25")])
  gps = place("S", [(33, 1), (30, 1), (0, 1)], [(70, 1), (0, 1), (9000, 10)])
  raw = tiff_with(each(ByteOrder.all), fields, gps)
  expect read(each(raw, jpeg_around(raw))) == PhotoFile {
    name: "a.jpg",
    serial: "042",
    shown_time: start + 10h + 250ms,
    zone: -210m,
    position: Position { latitude: -33.5, longitude: -70.25 },
  }
}

test "Exif data is found after other segments and padding" {
  jpeg = jpeg_around(tiff_with(:big, plain_fields(), []))
  others: List<u8> = [0xff, 0xd8, 0xff, 0xe0, 0, 4, 1, 2, 0xff, 0xe1, 0, 3, 'x', 0xff, 0xff]
  expect read(concat([others, jpeg[2..]])).serial == "042"
}

test "a blank zone or fraction leaves the time as it's shown" {
  fields = plain_fields() + texts([(0x9011, "   :  "), (0x9291, each("  ", "--"))])
  expect read(tiff_with(:big, fields, [])).shown_time == start + 10h
}

test "UTC is a zone, and a blank or missing one isn't" {
  expect read(tiff_with(:big, plain_fields() + texts([(0x9011, "+00:00")]), [])).zone == 0s
  expect read(tiff_with(:big, plain_fields() + texts([(0x9011, "   :  ")]), [])).zone is none
  expect read(tiff_with(:big, plain_fields(), [])).zone is none
}

test "a DNG's own serial tag is read" {
  var file = tiff.header(:little)
  exif = tiff.add_directory(edit file, :little, plain_fields()[..1])
  first = tiff.add_directory(edit file, :little, [(0x8769, :offset(exif)), (0xc62f, :text("77"))])
  tiff.set_first_directory(edit file, :little, first)
  expect read(file).serial == "77"
}

test "a position without a fix isn't used" {
  good = place("N", [(1, 1), (0, 0), (0, 0)], [(2, 1)])
  expect position_with(good) == Position { latitude: 1.0, longitude: -2.0 }
  expect position_with(good + texts([(9, "V")])) is none
  expect position_with(place("N", [(0, 1)], [(0, 1)])) is none
  expect position_with(place("N", [(0, 0)], [(2, 1)])) is none
  expect position_with(place("N", [(91, 1)], [(2, 1)])) is none
  expect position_with(place("", [(1, 1)], [(2, 1)])) is none
}

test "a photo needs a time and a serial" {
  unset = each("0000:00:00 00:00:00", "    :  :     :  :  ", "2026:02:30 10:00:00")
  expect read(tiff_with(:big, texts([(0x9003, unset), (0xa431, "042")]), [])) fails :no_time
  expect read(tiff_with(:big, plain_fields()[..1], [])) fails :no_serial
  expect read([0xff, 0xd8, 0xff, 0xda, 0, 2]) fails :no_time
}

test "other formats, and files that are cut off, are told apart" {
  expect read(each("", "\0\0\0\u{18}ftypheic")) fails :unsupported_format
  jpeg = jpeg_around(tiff_with(:big, plain_fields(), []))
  expect read(jpeg[..each(2..jpeg.size - 2)]) fails :damaged
}

test "a fake JPEG reads back" (ms: u32, quarter_hours: i8) {
  photo = Photo {
    name: "a.jpg",
    serial: "A",
    camera_time: start + 1ms * Int(ms),
    utc_offset: 15m * (Int(quarter_hours) % 56),
    position: Position { latitude: -12.5, longitude: 179.25 },
  }

  file = read(fake_jpeg(photo))
  expect file.zone is some(zone) and file.in_zone(zone) == photo
}

test "no damage to a file causes a panic" (changes: List<(u8, u8)>, is_raw: Bool) {
  raw = tiff_with(:little, plain_fields(), place("N", [(1, 1)], [(2, 1)]))
  var file = if is_raw { raw } else { jpeg_around(raw) }
  for (at, byte) in changes { file[Int(at) % file.size] = byte }
  photo = read(file) catch _ { return }
  expect not photo.serial.is_empty()
}
