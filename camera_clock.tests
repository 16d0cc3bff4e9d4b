// How a folder is read: what counts in its files, their shooting order and their time zones.
// The tests of what's then done with the photos are in tests/.

import file_details
import ./src/trips { start, one_way_walk, photo_at, unplaced_reasons }
import ./tests/helpers {
  daily_walks, taken, untagged, reset_at, name_of, named, numbered, corrected, placed, unplaced,
  times_by_name, expect_near, segment_sizes,
}

with camera_clock

const swap_times: List<Duration> = [9h, 9.5h, 10h, 11h, 11.5h, 12h]

fn before_swap() -> List<Photo> { [9h, 9.5h, 10h].map(time => taken(time, 5m)) }

fn after_swap() -> List<Photo> {
  [11h, 11.5h, 12h].map(time => taken(time, reset_at(10h + 50m)))
}

// A photo by a camera that's set to this zone.
fn in_zone(zone: Duration, name: Str, photo: Photo) -> Photo {
  Photo { ..photo, name, utc_offset: zone }
}

// `has_zones` has an item for each of the shot's files.
type Files = List<Bool> where 1 <= it.size <= 3
type ZoneHours = Int where -12 <= it <= 14
data ZonedShot { is_second_camera: Bool, has_zones: Files, new_zone: ZoneHours? }
type ZonedShots = List<ZonedShot> where it.size <= 8

// What is read.

test "files that can't be read are listed, and the rest are placed" {
  folder = fake_folder([
    named("a.jpg", 0s, 1000),
    named("b.jpg", 1s),
    Photo { ..named("c.jpg", 2s), serial: "" },
  ])

  folder.save("d.heic", "not a JPEG")
  file_details.chmod("b.jpg", 0o200)
  report = preview_folder(folder.readable, one_way_walk())
  expect placed(report) == [("a.jpg", 1000s)]
  expect unplaced(report) == [
    ("b.jpg", :unreadable(:denied)),
    ("c.jpg", :bad_file(:no_serial)),
    ("d.heic", :bad_file(:unsupported_format)),
  ]
}

test "hidden files and files that aren't photos are passed over" {
  names = [".trash/a.jpg", "day/._a.jpg", "notes.txt", "jpg", "folder.jpg/notes.txt"]
  folder = fake_folder(names.map(name => named(name, 0s, 1000)))
  expect preview_folder(folder.readable, one_way_walk()) == Report { cameras: [] }
}

test "less common raw files and JPEGs are placed or listed" {
  folder = fake_folder(numbered([9h, 10h, 11h].map(time => taken(time, 5m))))
  noon = untagged(taken(12h, 5m))
  for at, extension in [
    "GPR", "FFF", "ORI", "MOS", "MEF", "ERF", "KDC", "DCR", "SRF", "MPO", "JFIF",
  ] {
    contents = if at < 9 { exif.fake_raw(noon) } else { exif.fake_jpeg(noon) }
    folder.save("IMG_{(4 + at).zero_pad(4)}.{extension}", contents)
  }

  for name in ["IMG_0015.gpr", "notes.txt"] { folder.save(name, "ten bytes.") }
  report = correct_folder(folder, daily_walks(1))
  expect times_by_name(report) == [9h, 10h, 11h].list() + List.filled(11, 12h)
  expect report.placed().all(photo => written_time(folder.readable, photo.name) == photo.time)
  expect unplaced(report) == [("IMG_0015.gpr", :bad_file(:unsupported_format))]
}

test "a folder that can't be listed is a failure" {
  folder = fake_folder([named("day/a.jpg", 0s, 1000)])
  Fs.denied.push("day")
  expect preview_folder(folder.readable, one_way_walk()) fails io.Error { reason: :denied, .. }
}

test "0, 0 is no position in a file, but is a known place" {
  origin = Position { latitude: 0.0, longitude: 0.0 }
  track = Track.new([TrackPoint { time: start + 9h, position: origin }])
  photos = numbered([Photo { ..photo_at(9h + 5m), position: origin }])
  expect unplaced_reasons(corrected(photos, track: track)) == [:no_pairs]
  expect times_by_name(corrected(photos, [Hint { name: name_of(1), known: :place(origin) }], track))
    == [9h]
}

// Shooting order.

test "a folder's photos are split in shooting order" {
  folder = fake_folder([
    named("100/IMG_9999.JPG", 5h, 1000),
    named("100/IMG_0001.JPG", 5h + 500s),
    named("101/IMG_0002.jpeg", 1h),
    named("101/IMG_0003.JPG", 1h + 500s, 3000),
  ])

  before = Fs.files
  expect placed(preview_folder(folder.readable, one_way_walk())) == [
    ("100/IMG_9999.JPG", 1000s),
    ("100/IMG_0001.JPG", 1500s),
    ("101/IMG_0002.jpeg", 2500s),
    ("101/IMG_0003.JPG", 3000s),
  ]
  expect Fs.files == before
}

test "a folder for each format doesn't undo a battery swap" {
  shots = before_swap() + after_swap()
  raws =
    numbered(shots, "raw/").map(photo => Photo { ..photo, name: photo.name.replace("JPG", "NEF") })
  report = corrected(numbered(shots, "jpg/") + raws)
  expect times_by_name(report) == swap_times + swap_times and segment_sizes(report) == [6, 6]
}

test "a folder for each of the camera's dates doesn't undo a battery swap" {
  photos = numbered(before_swap(), "2026-06-01/") + numbered(after_swap(), "2000-01-01/", first: 4)
  report = corrected(photos)
  expect placed(report) == List.filled_by(6, at => (photos[at].name, swap_times[at]))
  expect segment_sizes(report) == [3, 3]
}

test "cards whose counter started again are taken one after the other" {
  photos = numbered(before_swap(), "card1/", first: each(1, 101)) + numbered(after_swap(), "card2/")
  report = corrected(photos)
  expect times_by_name(report) == swap_times and segment_sizes(report) == [3, 3]
  expect report.cameras[0].segments[1].reset == :factory_date
}

// Time zones.

test "a copy gets its original's time, though only one of them records the zone" {
  (raws_have_zone, is_only_third_tagged) = (each(false, true), each(false, true))
  folder = fake_folder([])
  for number in 1..=5 {
    shot = taken(8h + 1h * number)
    is_tagged = (number == 3) == is_only_third_tagged
    raw = in_zone(2h, "IMG_000{number}.DNG", if is_tagged { shot } else { untagged(shot) })
    folder.save(raw.name, exif.fake_raw(raw, has_zone: raws_have_zone))
    if number == 3 {
      folder.save(name_of(3), exif.fake_jpeg(raw, has_zone: not raws_have_zone))
    }
  }

  report = correct_folder(folder, daily_walks(1))
  expect segment_sizes(report) == [6]
  expect times_by_name(report) == [9h, 10h, 11h, 11h, 12h, 13h]
}

test "a change of zone starts no segment, until a shot with no zone has the zones ignored" {
  in_summer_time = [9h, 10h].map(time => Photo { ..taken(time), utc_offset: 2h })
  folder = fake_folder(numbered(in_summer_time + [taken(10.5h), taken(11h)]))
  with_zones = correct_folder(folder, daily_walks(1))
  expect segment_sizes(with_zones) == [4]
  expect_near(with_zones, [9h, 10h, 10.5h, 11h], 1s)

  folder.save(name_of(5), exif.fake_jpeg(untagged(taken(12.5h)), has_zone: false))
  without_zones = correct_folder(folder, daily_walks(1))
  expect segment_sizes(without_zones) == [2, 3]
  expect_near(without_zones, [9h, 10h, 10.5h, 11h, 12.5h], 1s)
}

test "whichever files record the zone, a shot has one time" (
  first_zone: ZoneHours,
  shots: ZonedShots,
) {
  folder = fake_folder([])
  var zones = [first_zone, 2], was_changed = [false, false], has_bare_shot = [false, false]
  for at, shot in shots {
    camera = if shot.is_second_camera { 1 } else { 0 }
    if shot.new_zone is some(zone) { (zones[camera], was_changed[camera]) = (zone, true) }
    if not shot.has_zones.has(true) { has_bare_shot[camera] = true }
    photo = Photo {
      ..photo_at(3h + 500s * at, 500 * at),
      serial: "{camera}",
      utc_offset: 1h * zones[camera],
    }

    for version, has_zone in shot.has_zones {
      folder.save("IMG_000{at + 1}-{version}.JPG", exif.fake_jpeg(photo, has_zone))
    }
  }

  report = preview_folder(folder.readable, one_way_walk())
  reported = Map.of_pairs(placed(report))
  for at, shot in shots {
    times =
      List.filled_by(shot.has_zones.size, version => reported.get("IMG_000{at + 1}-{version}.JPG"))
    expect times.all(own => own == times[0])

    // A change of zone can only be told from a changed clock if each shot says its zone.
    camera = if shot.is_second_camera { 1 } else { 0 }
    if was_changed[camera] and has_bare_shot[camera] { continue }
    expect times[0] == 500s * at
    expect report.cameras.first_where(own => own.serial == "{camera}")?.segments.size == 1
  }
}
