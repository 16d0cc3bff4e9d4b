import file_details
import ./src/trips {
  start, along_road, beside_road, one_way_walk, photo_at, drifting_photo, known_time, known_place,
  unplaced_reasons,
}
import ./tests/helpers {
  daily_walks, place_on_walks, meters_at, taken, untagged, no_gps, reset_at, morning,
  set_forward_before_noon, set_forward_at_eleven, name_of, named, numbered, corrected, placed,
  unplaced, changed, times_by_name, expect_near, segment_sizes,
}

with camera_clock

test "a folder's photos are split in shooting order" {
  folder = fake_folder([
    named("100/IMG_9999.JPG", 5h, 1000),
    named("100/IMG_0001.JPG", 5h + 500s),
    named("101/IMG_0002.jpeg", 1h),
    named("101/IMG_0003.JPG", 1h + 500s, 3000),
  ])

  before = Fs.files
  expect placed(preview_folder(folder.readable, one_way_walk())) == [
    ("100/IMG_9999.JPG", 1000s),
    ("100/IMG_0001.JPG", 1500s),
    ("101/IMG_0002.jpeg", 2500s),
    ("101/IMG_0003.JPG", 3000s),
  ]
  expect Fs.files == before
}

test "files that can't be read are listed, and the rest are placed" {
  folder = fake_folder([
    named("a.jpg", 0s, 1000),
    named("b.jpg", 1s),
    Photo { ..named("c.jpg", 2s), serial: "" },
  ])

  folder.save("d.heic", "not a JPEG")
  file_details.chmod("b.jpg", 0o200)
  report = preview_folder(folder.readable, one_way_walk())
  expect placed(report) == [("a.jpg", 1000s)]
  expect unplaced(report) == [
    ("b.jpg", :unreadable(:denied)),
    ("c.jpg", :bad_file(:no_serial)),
    ("d.heic", :bad_file(:unsupported_format)),
  ]
}

test "hidden files and files that aren't photos are passed over" {
  names = [".trash/a.jpg", "day/._a.jpg", "notes.txt", "jpg", "folder.jpg/notes.txt"]
  folder = fake_folder(names.map(name => named(name, 0s, 1000)))
  expect preview_folder(folder.readable, one_way_walk()) == Report { cameras: [] }
}

test "a folder that can't be listed is a failure" {
  folder = fake_folder([named("day/a.jpg", 0s, 1000)])
  Fs.denied.push("day")
  expect preview_folder(folder.readable, one_way_walk()) fails io.Error { reason: :denied, .. }
}

const morning_times: List<Duration> = [9h, 9.5h, 9.75h, 10h, 10.5h, 11h]

test "photos after a clock was set forward get no time, from the last pair before it" {
  report = corrected(set_forward_before_noon())
  expect times_by_name(report) == morning_times and unplaced(report) == changed([7, 8, 9, 10, 11])
  expect "{report.unplaced()[0].reason}" == "its camera's clock seems to have been changed"
  expect report.cameras[0].segments.size == 1 and report.cameras[0].contradicted_count == 0
}

test "photos before a clock was set forward get no time, if more come after it" {
  before = [9h, 9.5h, 10h].map(time => taken(time))
  after = [12h, 12.5h, 13h, 13.5h, 14h].map(time => taken(time, 1h))
  report = corrected(numbered(before + after))
  expect unplaced(report) == changed([1, 2, 3])
  expect times_by_name(report) == [12h, 12.5h, 13h, 13.5h, 14h]
}

test "photos after a second reset on the factory date get no time" {
  first = [0m, 10m, 20m, 30m].map(time => taken(9h + time, reset_at(8h + 50m)))
  second = [12h, 12.5h, 13h].map(time => taken(time, reset_at(11h)))
  report = corrected(numbered(first + second))
  expect times_by_name(report) == [9h, 9h + 10m, 9h + 20m, 9.5h]
  expect unplaced(report) == changed([5, 6, 7]) and report.cameras[0].segments.size == 1
}

test "a change of the clock with only two pairs goes unnoticed" {
  report = corrected(set_forward_before_noon()[..10])
  expect times_by_name(report) == morning_times + [11h + 10m, 13h, 13.25h, 13.5h]
  expect report.cameras[0].contradicted_count == 2
}

test "photos with one stale position aren't taken for a changed clock" {
  stale = [12h, 12.5h, 13h].map(time => Photo { ..taken(time), position: taken(11.25h).position })
  report = corrected(numbered(morning() + stale))
  expect times_by_name(report) == morning_times + [12h, 12.5h, 13h]
  expect report.cameras[0].contradicted_count == 3
}

const swap_times: List<Duration> = [9h, 9.5h, 10h, 11h, 11.5h, 12h]

fn before_swap() -> List<Photo> { [9h, 9.5h, 10h].map(time => taken(time, 5m)) }

fn after_swap() -> List<Photo> {
  [11h, 11.5h, 12h].map(time => taken(time, reset_at(10h + 50m)))
}

test "a folder for each format doesn't undo a battery swap" {
  shots = before_swap() + after_swap()
  raws =
    numbered(shots, "raw/").map(photo => Photo { ..photo, name: photo.name.replace("JPG", "NEF") })
  report = corrected(numbered(shots, "jpg/") + raws)
  expect times_by_name(report) == swap_times + swap_times and segment_sizes(report) == [6, 6]
}

test "a folder for each of the camera's dates doesn't undo a battery swap" {
  photos = numbered(before_swap(), "2026-06-01/") + numbered(after_swap(), "2000-01-01/", first: 4)
  report = corrected(photos)
  expect placed(report) == List.filled_by(6, at => (photos[at].name, swap_times[at]))
  expect segment_sizes(report) == [3, 3]
}

test "cards whose counter started again are taken one after the other" {
  photos = numbered(before_swap(), "card1/", first: each(1, 101)) + numbered(after_swap(), "card2/")
  report = corrected(photos)
  expect times_by_name(report) == swap_times and segment_sizes(report) == [3, 3]
  expect report.cameras[0].segments[1].reset == :factory_date
}

fn unused_in(report: Report) -> List<(Hint, HintProblem)> {
  report.unused_hints.map(item => (item.hint, item.reason))
}

test "a known place places a camera that has no GPS" {
  report = corrected(numbered(no_gps([9h, 10h], 5m)), [known_place(name_of(2), meters_at(10h))])
  expect times_by_name(report) == [9h, 10h] and report.cameras[0].pair_count == 1
  expect report.cameras[0].segments[0].entries.all(entry => entry.photo.position is none)
}

fn with_stale_position() -> List<Photo> {
  stale = Photo { ..taken(10h, 5m), position: taken(9.5h).position }
  numbered([untagged(taken(9h, 5m)), stale, untagged(taken(11h, 5m))])
}

test "a known place stands in for a stale geotag" {
  expect times_by_name(corrected(with_stale_position())) == [8.5h, 9.5h, 10.5h]
  report = corrected(with_stale_position(), [known_place(name_of(2), meters_at(10h))])
  expect times_by_name(report) == [9h, 10h, 11h] and report.cameras[0].contradicted_count == 0
}

test "a known place can show a changed clock, as a geotag can" {
  report = corrected(set_forward_before_noon()[..10], [known_place(name_of(9), meters_at(12.25h))])
  expect unplaced(report) == changed([7, 8, 9, 10])
}

test "a photo that's given different places keeps its own geotag" {
  hints = [known_place(name_of(1), meters_at(10h)), known_place(name_of(1), meters_at(11h))]
  report = corrected(numbered([taken(9h, 5m)]), hints)
  expect times_by_name(report) == [9h]
  expect unused_in(report) == hints.map(hint => (hint, HintProblem.different_places))
}

test "a hint for a file that isn't a readable photo is listed" {
  folder = fake_folder([named("a.jpg", 0s), named(".hidden.jpg", 0s)])
  folder.save("b.heic", "not a JPEG")
  file_details.chmod("a.jpg", 0o200)
  hints = ["a.jpg", ".hidden.jpg", "b.heic"].map(name => known_place(name, 0))
  expect correct_folder(folder, daily_walks(1), hints: hints).unused_hints.map(item => item.reason)
    == [:unread_photo, :no_such_photo, :unread_photo]
}

test "a hint places its own segment and no other" {
  photos = numbered(no_gps([9h, 10h], 5m) + no_gps([11h, 12h], reset_at(10h + 50m)))
  report = corrected(photos, [known_time(name_of(2), 10h)])
  expect times_by_name(report) == [9h, 10h]
  expect unplaced(report) == [(name_of(3), :no_pairs), (name_of(4), :no_pairs)]
  expect times_by_name(corrected(photos, [
    known_time(name_of(2), 10h),
    known_place(name_of(3), meters_at(11h)),
  ])) == [9h, 10h, 11h, 12h]
}

test "with no track, one known time gives the offset and two give the drift" {
  times = [0, 1, 2, 3].map(n => 9h + 48h * n)
  photos = numbered([0, 1, 2, 3].map(n => photo_at(times[n] + 20s * n)))
  report = corrected(
    photos,
    [known_time(name_of(1), times[0]), known_time(name_of(3), times[2])],
    Track.new([]),
  )
  expect_near(report, times, 1s)
  expect report.cameras[0].pair_count == 2
  expect times_by_name(corrected(photos, [known_time(name_of(1), times[0])], Track.new([])))
    == [0, 1, 2, 3].map(n => times[n] + 20s * n)
}

test "a known time settles which day a repeated walk was on" {
  twice = Track.new([0h, 24h].flat_map(day => List.filled_by(10h / 5s + 1, n => {
    TrackPoint { time: start + day + 8h + 5s * n, position: along_road(5 * n) }
  })))

  photos = numbered([9h, 9.5h, 10h].map(time => taken(time, 24h + 5m)) + no_gps([11h], 24h + 5m))
  expect corrected(photos, track: twice).placed().is_empty()
  report = corrected(photos, [known_time(name_of(4), 35h)], twice)
  expect times_by_name(report) == [33h, 33.5h, 34h, 35h] and report.cameras[0].pair_count == 4
}

test "a known time outranks a stale geotag" {
  report = corrected(with_stale_position(), [known_time(name_of(1), 9h)])
  expect times_by_name(report) == [9h, 10h, 11h] and report.cameras[0].contradicted_count == 1
}

test "a photo with a known time is one pair from that time, whatever its position" {
  report = corrected(with_stale_position(), [
    known_time(name_of(2), 10h),
    known_place(name_of(2), meters_at(12h)),
  ])
  expect times_by_name(report) == [9h, 10h, 11h] and report.unused_hints.is_empty()
  expect report.cameras[0].pair_count == 1 and report.cameras[0].contradicted_count == 0
  expect report.placed()[1].evidence is :paired(pair)
    and pair.is_known_time
    and pair.track_time == start + 10h
}

test "the side of a changed clock that has the known time gets the fit" {
  expect times_by_name(corrected(set_forward_at_eleven()))
    == [9h, 9.5h, 10h, 10.5h, 13h, 13.25h, 13.5h]
  report = corrected(set_forward_at_eleven(), [known_time(name_of(6), 12.25h)])
  expect times_by_name(report) == [12h, 12.25h, 12.5h]
  expect unplaced(report) == changed([1, 2, 3, 4])
}

test "known times on both sides of a changed clock leave their segment unplaced" {
  second_camera = [9.25h, 9.75h].map(time => Photo { ..taken(time, 3m), serial: "B" })
  photos = numbered(set_forward_at_eleven() + second_camera)
  report = corrected(photos, [known_time(name_of(1), 9h), known_time(name_of(6), 12.25h)])
  expect unplaced_reasons(report).map(reason => "{reason}")
    == List<Text>.filled(7, "the known times in its segment don't fit one clock")
  expect times_by_name(report) == [9.25h, 9.75h] and report.unused_hints.is_empty()
  expect report.cameras[1] == corrected(photos).cameras[1]
}

test "slips in the hints are listed, and the run goes on without them" {
  photos = numbered(no_gps([9h, 10h], 5m) + [Photo { ..untagged(taken(11h, 5m)), serial: "" }])
  slips = [
    known_time(name_of(9), 9h),
    known_place(name_of(1), meters_at(9h)),
    known_place(name_of(1), meters_at(9.5h)),
    known_time(name_of(3), 11h),
  ].list()
  report = corrected(photos, slips + [known_time(name_of(2), 10h), known_time(name_of(2), 10h)])
  expect times_by_name(report) == [9h, 10h] and report.cameras[0].pair_count == 1
  expect unused_in(report) == [
    (slips[0], :no_such_photo),
    (slips[1], :different_places),
    (slips[2], :different_places),
    (slips[3], :unread_photo),
  ]
}

test "geotags and a known time give the drift between them" {
  later = [1, 2].map(n => photo_at(9.5h + (48h + 20s) * n))
  photos = numbered([9h, 9.5h, 10h].map(time => taken(time)) + later)
  expect times_by_name(corrected(photos)) == [9h, 9.5h, 10h, 57.5h + 20s, 105.5h + 40s]
  report = corrected(photos, [known_time(name_of(5), 105.5h)])
  expect_near(report, [9h, 9.5h, 10h, 57.5h, 105.5h], 2s)
  expect report.cameras[0].pair_count == 4
}

test "another camera's placed photo of the same moment gives a known time" {
  no_gps_camera = no_gps([10h, 11h], -7h).map(photo => Photo { ..photo, serial: "B" })
  photos = numbered([taken(9h, 5m), untagged(taken(10h, 5m))].list() + no_gps_camera)
  twin = corrected(photos).placed().first_where(photo => photo.name == name_of(2)) else {
    panic("not placed")
  }

  hint = Hint { name: name_of(3), known: :time(twin.time) }
  expect times_by_name(corrected(photos, [hint])) == [9h, 10h, 10h, 11h]
}

// A photo by a camera that's set to this zone.
fn in_zone(zone: Duration, name: Str, photo: Photo) -> Photo {
  Photo { ..photo, name, utc_offset: zone }
}

test "a copy gets its original's time, though only one of them records the zone" {
  (raws_have_zone, is_only_third_tagged) = (each(false, true), each(false, true))
  folder = fake_folder([])
  for number in 1..=5 {
    shot = taken(8h + 1h * number)
    is_tagged = (number == 3) == is_only_third_tagged
    raw = in_zone(2h, "IMG_000{number}.DNG", if is_tagged { shot } else { untagged(shot) })
    folder.save(raw.name, exif.fake_raw(raw, has_zone: raws_have_zone))
    if number == 3 {
      folder.save(name_of(3), exif.fake_jpeg(raw, has_zone: not raws_have_zone))
    }
  }

  report = correct_folder(folder, daily_walks(1))
  expect segment_sizes(report) == [6]
  expect times_by_name(report) == [9h, 10h, 11h, 11h, 12h, 13h]
}

// `has_zones` has an item for each of the shot's files.
type Files = List<Bool> where 1 <= it.size <= 3
type ZoneHours = Int where -12 <= it <= 14
data ZonedShot { is_second_camera: Bool, has_zones: Files, new_zone: ZoneHours? }
type ZonedShots = List<ZonedShot> where it.size <= 8

test "whichever files record the zone, a shot has one time" (
  first_zone: ZoneHours,
  shots: ZonedShots,
) {
  folder = fake_folder([])
  var zones = [first_zone, 2], was_changed = [false, false], has_bare_shot = [false, false]
  for at, shot in shots {
    camera = if shot.is_second_camera { 1 } else { 0 }
    if shot.new_zone is some(zone) { (zones[camera], was_changed[camera]) = (zone, true) }
    if not shot.has_zones.has(true) { has_bare_shot[camera] = true }
    photo = Photo {
      ..photo_at(3h + 500s * at, 500 * at),
      serial: "{camera}",
      utc_offset: 1h * zones[camera],
    }

    for version, has_zone in shot.has_zones {
      folder.save("IMG_000{at + 1}-{version}.JPG", exif.fake_jpeg(photo, has_zone))
    }
  }

  report = preview_folder(folder.readable, one_way_walk())
  reported = Map.of_pairs(placed(report))
  for at, shot in shots {
    times =
      List.filled_by(shot.has_zones.size, version => reported.get("IMG_000{at + 1}-{version}.JPG"))
    expect times.all(own => own == times[0])

    // A change of zone can only be told from a changed clock if each shot says its zone.
    camera = if shot.is_second_camera { 1 } else { 0 }
    if was_changed[camera] and has_bare_shot[camera] { continue }
    expect times[0] == 500s * at
    expect report.cameras.first_where(own => own.serial == "{camera}")?.segments.size == 1
  }
}

const june_15 = 24h * 14 + 9h

test "a true known time makes up no drift from geotags that all lag" {
  times = List.filled_by(96, n => 9h + 5m * n)
  photos = numbered(
    times.map(time => drifting_photo(0s, time, place_on_walks(time - 30s)))
      + [drifting_photo(0s, june_15)]
  )
  expect_near(corrected(photos, [known_time(name_of(1), 9h)]), times + [june_15], 30s)
}

test "weeks of geotags give the drift, though a known time is a few seconds late" {
  tagged = List.filled_by(57, n => 24h * (1 + n / 3) + 10h + 2h * (n % 3))
  photos = numbered(
    no_gps([9h, 15h], 5m) + tagged.map(time => drifting_photo(0s, time, place_on_walks(time)))
  )
  report = corrected(
    photos,
    [known_time(name_of(1), 9h), known_time(name_of(2), 15h + 5s)],
    daily_walks(20),
  )
  expect_near(report, [9h, 15h].list() + tagged, 10s)
}

test "a known time and geotags that are days later show a real drift" {
  tagged = [10h, 12h, 14h].map(time => 240h + time)
  photos = numbered(
    [drifting_photo(10s, 9h)].list()
      + tagged.map(time => drifting_photo(10s, time, place_on_walks(time)))
      + [drifting_photo(10s, june_15)]
  )
  expect_near(
    corrected(photos, [known_time(name_of(1), 9h)], daily_walks(11)),
    [9h].list() + tagged + [june_15],
    5s,
  )
}

test "photos from a train don't hide the drift that a later walk shows" {
  (days_later, gain) = each((3, 20s), (5, 30s))
  walk_start = 24h * days_later + 9h
  train = List.filled_by(1801, n => (9h + 1s * n, along_road(30 * n)))
  walk = List.filled_by(10_801, n => (walk_start + 1s * n, beside_road(F64(n), 9000.0)))
  track =
    Track.new((train + walk).map(((time, position)) => TrackPoint { time: start + time, position }))

  shots = List.filled_by(200, n => train[9 * n]) + [walk[3600], walk[5400], walk[7200]]
  june_10 = 24h * 9 + 9h
  photos = numbered(
    shots.map(((time, position)) => drifting_photo(gain, time, position))
      + [drifting_photo(gain, june_10)]
  )
  times = times_by_name(corrected(photos, track: track))
  expect times.size == 204 and (times[203] - june_10).abs() <= 60s
  for at, (time, _) in shots { expect (times[at] - time).abs() <= 20s }
}

test "less common raw files and JPEGs are placed or listed" {
  folder = fake_folder(numbered([9h, 10h, 11h].map(time => taken(time, 5m))))
  noon = untagged(taken(12h, 5m))
  for at, extension in [
    "GPR", "FFF", "ORI", "MOS", "MEF", "ERF", "KDC", "DCR", "SRF", "MPO", "JFIF",
  ] {
    contents = if at < 9 { exif.fake_raw(noon) } else { exif.fake_jpeg(noon) }
    folder.save("IMG_{(4 + at).zero_pad(4)}.{extension}", contents)
  }

  for name in ["IMG_0015.gpr", "notes.txt"] { folder.save(name, "ten bytes.") }
  report = correct_folder(folder, daily_walks(1))
  expect times_by_name(report) == [9h, 10h, 11h].list() + List.filled(11, 12h)
  expect report.placed().all(photo => written_time(folder.readable, photo.name) == photo.time)
  expect unplaced(report) == [("IMG_0015.gpr", :bad_file(:unsupported_format))]
}
