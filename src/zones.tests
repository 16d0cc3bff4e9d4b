import ./trips { start }

// A file whose camera showed this time, as the Exif reader gives it.
fn showing(shown: Duration, zone: Duration?, serial: Str = "A") -> PhotoFile {
  PhotoFile { name: "{shown}", serial, shown_time: start + shown, zone, position: none }
}

fn zones_of(files: [PhotoFile]) -> List<Duration> {
  settle_zones(files).map(photo => photo.utc_offset)
}

test "nothing changes for a camera if all or none of its files record a zone" (
  shots: List<(Bool, u8, i8)>,
) {
  files = shots.map(((has_zone, second, quarter_hours)) => {
    showing(1s * second, if has_zone { 15m * quarter_hours } else { none }, "{has_zone}")
  })

  expect settle_zones(files) == files.map(file => Photo {
    name: file.name,
    serial: file.serial,
    camera_time: file.shown_time - (file.zone else 0s),
    utc_offset: file.zone else 0s,
  })
}

test "a copy that has lost its fraction of a second takes its original's zone" {
  expect zones_of([showing(750ms, 2h), showing(0s, none), showing(5h, 3h)]) == [2h, 2h, 3h]
}

test "a shot with no zone makes its camera's zones count for nothing, and no other's" {
  files = [showing(0s, 2h), showing(1s, none), showing(1s, 3h, "B")]
  expect zones_of(files) == [0s, 0s, 3h]
  expect settle_zones(files).map(photo => photo.camera_time - start) == [0s, 1s, 1s - 3h]
}

test "a file isn't given one of two zones that its shot records" {
  files = [showing(0s, 2h), showing(0s, 1h), showing(0s, 2h), showing(0s, none)]
  expect zones_of(files) == [0s, 0s, 0s, 0s]
}
