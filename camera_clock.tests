import file_details
import sim
import tasks
import time
import ./src/trips {
  start, to_factory_date, along_road, beside_road, one_way_walk, photo_at, road_track,
  drifting_photo, known_place, known_time, unplaced_reasons,
}
import ./tests/helpers {
  daily_walks, place_on_walks, meters_at, taken, untagged, no_gps, reset_at, morning,
  set_forward_before_noon, set_forward_at_eleven, name_of, named, numbered, corrected, placed,
  unplaced, changed, times_by_name, expect_near, segment_sizes,
}

with camera_clock

test "a folder's photos are split in shooting order" {
  folder = fake_folder([
    named("100/IMG_9999.JPG", 5h, 1000),
    named("100/IMG_0001.JPG", 5h + 500s),
    named("101/IMG_0002.jpeg", 1h),
    named("101/IMG_0003.JPG", 1h + 500s, 3000),
  ])

  before = Fs.files
  expect placed(preview_folder(folder.readable, one_way_walk())) == [
    ("100/IMG_9999.JPG", 1000s),
    ("100/IMG_0001.JPG", 1500s),
    ("101/IMG_0002.jpeg", 2500s),
    ("101/IMG_0003.JPG", 3000s),
  ]
  expect Fs.files == before
}

test "files that can't be read are listed, and the rest are placed" {
  folder = fake_folder([
    named("a.jpg", 0s, 1000),
    named("b.jpg", 1s),
    Photo { ..named("c.jpg", 2s), serial: "" },
  ])

  folder.save("d.heic", "not a JPEG")
  file_details.chmod("b.jpg", 0o200)
  report = preview_folder(folder.readable, one_way_walk())
  expect placed(report) == [("a.jpg", 1000s)]
  expect unplaced(report) == [
    ("b.jpg", :unreadable(:denied)),
    ("c.jpg", :bad_file(:no_serial)),
    ("d.heic", :bad_file(:unsupported_format)),
  ]
}

test "hidden files and files that aren't photos are passed over" {
  names = [".trash/a.jpg", "day/._a.jpg", "notes.txt", "jpg", "folder.jpg/notes.txt"]
  folder = fake_folder(names.map(name => named(name, 0s, 1000)))
  expect preview_folder(folder.readable, one_way_walk()) == Report { cameras: [] }
}

test "a folder that can't be listed is a failure" {
  folder = fake_folder([named("day/a.jpg", 0s, 1000)])
  Fs.denied.push("day")
  expect preview_folder(folder.readable, one_way_walk()) fails io.Error { reason: :denied, .. }
}

fn two_photos() -> List<Photo> { [named("day/a.jpg", 0s, 1000), named("day/b.jpg", 1m)] }

test "each placed photo gets a sidecar beside it, and nothing else changes" {
  folder = fake_folder(two_photos() + [named("day/c.jpg", -1h)])
  before = Fs.files
  report = correct_folder(folder, one_way_walk())
  expect report == preview_folder(folder.readable, one_way_walk())
  expect Fs.files.keys().filter(name => not before.has(name)) == ["day/a.jpg.xmp", "day/b.jpg.xmp"]
  expect before.all((name, contents) => Fs.files[name] == contents)
  expect written_time(folder.readable, "day/b.jpg") == start + 1060s
  expect Fs.files["day/a.jpg.xmp"].contains(`exif:DateTimeOriginal="2026-06-01T00:16:40.000Z"`)
}

test "a second run rewrites a sidecar only if its time has changed" {
  folder = fake_folder(two_photos())
  first = correct_folder(folder, one_way_walk())
  changes = Fs.changes_tried
  expect correct_folder(folder, one_way_walk()) == first and Fs.changes_tried == changes

  faster = road_track(1h, 5s, time => time.seconds() * 2)
  expect correct_folder(folder, faster).unplaced().is_empty()
  expect written_time(folder.readable, "day/a.jpg") == start + 500s
}

test "a sidecar that holds someone's edits is left alone, and its photo is listed" {
  folder = fake_folder(two_photos())
  _ = correct_folder(folder, one_way_walk())
  fake_edited_sidecar(folder, "day/a.jpg")

  // This edit keeps the file's size.
  Fs.files["day/b.jpg.xmp"] =
    Fs.files["day/b.jpg.xmp"].replace("DateCreated=\"2026", "DateCreated=\"1999")
  before = Fs.files
  expect unplaced(correct_folder(folder, one_way_walk())) == [
    ("day/a.jpg", :sidecar_in_use(start + 1000s)),
    ("day/b.jpg", :sidecar_in_use(start + 1060s)),
  ]
  expect Fs.files == before
}

// What has a photo's sidecar's name before a run.
type Existing = nothing | right_time | wrong_time | edits
data Shot { is_second_camera: Bool, follows_reset: Bool, existing: Existing }
type Shots = List<Shot> where it.size <= 12

test "each sidecar in a drawn folder gets its own photo's time, unless it holds edits" (
  shots: Shots,
) {
  var photos = List<Photo>(), clock_errors = [3h, -7h]
  for at, shot in shots {
    camera = if shot.is_second_camera { 1 } else { 0 }
    if shot.follows_reset { clock_errors[camera] -= 10h }
    name = "{100 + at / 5}/IMG_{at.zero_pad(4)}.JPG"
    photos.push(Photo {
      ..named(name, 500s * at + clock_errors[camera], 500 * at),
      serial: "{camera}",
    })
  }

  folder = fake_folder(photos)
  var expected = copy Fs.files, in_use = List<(Text, Reason)>()
  for at, shot in shots {
    (name, time) = ("{photos[at].name}.xmp", start + 500s * at)
    match shot.existing {
      :nothing => {}
      :right_time => folder.save(name, sidecar.render(time))
      :wrong_time => folder.save(name, sidecar.render(time + 1ms))
      :edits => {
        fake_edited_sidecar(folder, photos[at].name)
        in_use.push((photos[at].name, :sidecar_in_use(time)))
      }
    }

    expected[name] = if shot.existing is :edits {
      Fs.files[name]
    } else {
      copy sidecar.render(time).bytes
    }
  }

  report = correct_folder(folder, one_way_walk())
  expect Fs.files == expected
  expect unplaced(report) == in_use and report.placed().size == shots.size - in_use.size
}

test "links don't lead a write out of the folder" {
  _ = fake_folder(two_photos() + [named("elsewhere/c.jpg", 2m)])
  file_details.make_symlink("../elsewhere/planted", "day/a.jpg.xmp")
  file_details.make_symlink("../elsewhere", "day/linked")
  before = Fs.files
  report = correct_folder(grants.writable("day"), one_way_walk())
  expect unplaced(report) == [("a.jpg", :sidecar_in_use(start + 1000s))]
  expect Fs.files.keys().filter(name => not before.has(name)) == ["day/b.jpg.xmp"]
}

test "a full disk leaves the photos unplaced" {
  folder = fake_folder(two_photos())
  fill_fake_disk()
  expect unplaced(correct_folder(folder, one_way_walk())) == [
    ("day/a.jpg", :sidecar_not_written(start + 1000s, :full)),
    ("day/b.jpg", :sidecar_not_written(start + 1060s, :full)),
  ]
}

test "whatever fails, a placed photo has its sidecar, and another run finishes the job" {
  folder = fake_folder(two_photos())
  track = road_track(20m, 20s, time => time.seconds())
  simulate(() => sim.with_crashes(() => {
    report = correct_folder(folder, track) catch _ { return }
    expect report.placed().size + report.unplaced().size == 2
    for photo in report.placed() {
      expect sidecar.time_in(Fs.files["{photo.name}.xmp"]) == photo.time
    }
  }))

  expect placed(correct_folder(folder, track)) == [("day/a.jpg", 1000s), ("day/b.jpg", 1060s)]
}

test "runs at the same time write every sidecar, and only find each other busy" {
  folder = fake_folder(two_photos())
  track = road_track(20m, 20s, time => time.seconds())
  reports = simulate(only: [], () => tasks.map_index(3, _ => correct_folder(folder, track)))
  for (name, time) in [("day/a.jpg", 1000s), ("day/b.jpg", 1060s)] {
    expect written_time(folder.readable, name) == start + time
    placed_by = reports.count(report => placed(report).has((name, time)))
    busy_for = reports.count(report => {
      unplaced(report).has((name, :sidecar_not_written(start + time, :busy)))
    })

    expect placed_by >= 1 and placed_by + busy_for == 3
  }
}

// Waits a while, and then saves edits unless the name is taken. It knows nothing of a run's locks.
fn edit_soon(name: Str) -> Bool {
  for _ in 0..Sim.below(30) { _ = tasks.yield_now() }
  if Fs.files.has(name) { return false }
  Fs.files[name] = copy "my edits".bytes
  true
}

test "a sidecar that an editor makes during a run is never overwritten" {
  folder = fake_folder(two_photos())
  track = road_track(20m, 20s, time => time.seconds())
  (report, is_edited) = simulate(only: [], () => {
    tasks.all(() => correct_folder(folder, track), () => edit_soon("day/a.jpg.xmp"))
  })

  expect (Fs.files["day/a.jpg.xmp"] == "my edits".bytes) == is_edited
  expect placed(report).has(("day/a.jpg", 1000s)) == not is_edited
  expect written_time(folder.readable, "day/b.jpg") == start + 1060s
}

const morning_times: List<Duration> = [9h, 9.5h, 9.75h, 10h, 10.5h, 11h]

test "photos after a clock was set forward get no time, from the last pair before it" {
  report = corrected(set_forward_before_noon())
  expect times_by_name(report) == morning_times and unplaced(report) == changed([7, 8, 9, 10, 11])
  expect "{report.unplaced()[0].reason}" == "its camera's clock seems to have been changed"
  expect report.cameras[0].segments.size == 1 and report.cameras[0].contradicted_count == 0
}

test "photos before a clock was set forward get no time, if more come after it" {
  before = [9h, 9.5h, 10h].map(time => taken(time))
  after = [12h, 12.5h, 13h, 13.5h, 14h].map(time => taken(time, 1h))
  report = corrected(numbered(before + after))
  expect unplaced(report) == changed([1, 2, 3])
  expect times_by_name(report) == [12h, 12.5h, 13h, 13.5h, 14h]
}

test "photos after a second reset on the factory date get no time" {
  first = [0m, 10m, 20m, 30m].map(time => taken(9h + time, reset_at(8h + 50m)))
  second = [12h, 12.5h, 13h].map(time => taken(time, reset_at(11h)))
  report = corrected(numbered(first + second))
  expect times_by_name(report) == [9h, 9h + 10m, 9h + 20m, 9.5h]
  expect unplaced(report) == changed([5, 6, 7]) and report.cameras[0].segments.size == 1
}

test "a changed clock removes a photo's old sidecar but not its edits, and reports no time for it" {
  folder = fake_folder(set_forward_before_noon())
  folder.save("IMG_0010.JPG.xmp", sidecar.render(start))
  fake_edited_sidecar(folder, "IMG_0011.JPG")
  before = Fs.files
  expect unplaced_reasons(correct_folder(folder, daily_walks(1)))
    == List<Reason>.filled(5, :clock_changed)
  expect not Fs.files.has("IMG_0010.JPG.xmp")
  expect before.all((name, contents) => name == "IMG_0010.JPG.xmp" or Fs.files[name] == contents)
}

test "a change of the clock with only two pairs goes unnoticed" {
  report = corrected(set_forward_before_noon()[..10])
  expect times_by_name(report) == morning_times + [11h + 10m, 13h, 13.25h, 13.5h]
  expect report.cameras[0].contradicted_count == 2
}

test "photos with one stale position aren't taken for a changed clock" {
  stale = [12h, 12.5h, 13h].map(time => Photo { ..taken(time), position: taken(11.25h).position })
  report = corrected(numbered(morning() + stale))
  expect times_by_name(report) == morning_times + [12h, 12.5h, 13h]
  expect report.cameras[0].contradicted_count == 3
}

const swap_times: List<Duration> = [9h, 9.5h, 10h, 11h, 11.5h, 12h]

fn before_swap() -> List<Photo> { [9h, 9.5h, 10h].map(time => taken(time, 5m)) }

fn after_swap() -> List<Photo> {
  [11h, 11.5h, 12h].map(time => taken(time, reset_at(10h + 50m)))
}

test "a folder for each format doesn't undo a battery swap" {
  shots = before_swap() + after_swap()
  raws =
    numbered(shots, "raw/").map(photo => Photo { ..photo, name: photo.name.replace("JPG", "NEF") })
  report = corrected(numbered(shots, "jpg/") + raws)
  expect times_by_name(report) == swap_times + swap_times and segment_sizes(report) == [6, 6]
}

test "a folder for each of the camera's dates doesn't undo a battery swap" {
  photos = numbered(before_swap(), "2026-06-01/") + numbered(after_swap(), "2000-01-01/", first: 4)
  report = corrected(photos)
  expect placed(report) == List.filled_by(6, at => (photos[at].name, swap_times[at]))
  expect segment_sizes(report) == [3, 3]
}

test "cards whose counter started again are taken one after the other" {
  photos = numbered(before_swap(), "card1/", first: each(1, 101)) + numbered(after_swap(), "card2/")
  report = corrected(photos)
  expect times_by_name(report) == swap_times and segment_sizes(report) == [3, 3]
  expect report.cameras[0].segments[1].reset == :factory_date
}

fn unused_in(report: Report) -> List<(Hint, HintProblem)> {
  report.unused_hints.map(item => (item.hint, item.reason))
}

test "a known place places a camera that has no GPS" {
  report = corrected(numbered(no_gps([9h, 10h], 5m)), [known_place(name_of(2), meters_at(10h))])
  expect times_by_name(report) == [9h, 10h] and report.cameras[0].pair_count == 1
  expect report.cameras[0].segments[0].entries.all(entry => entry.photo.position is none)
}

fn with_stale_position() -> List<Photo> {
  stale = Photo { ..taken(10h, 5m), position: taken(9.5h).position }
  numbered([untagged(taken(9h, 5m)), stale, untagged(taken(11h, 5m))])
}

test "a known place stands in for a stale geotag" {
  expect times_by_name(corrected(with_stale_position())) == [8.5h, 9.5h, 10.5h]
  report = corrected(with_stale_position(), [known_place(name_of(2), meters_at(10h))])
  expect times_by_name(report) == [9h, 10h, 11h] and report.cameras[0].contradicted_count == 0
}

test "a known place can show a changed clock, as a geotag can" {
  report = corrected(set_forward_before_noon()[..10], [known_place(name_of(9), meters_at(12.25h))])
  expect unplaced(report) == changed([7, 8, 9, 10])
}

test "a photo that's given different places keeps its own geotag" {
  hints = [known_place(name_of(1), meters_at(10h)), known_place(name_of(1), meters_at(11h))]
  report = corrected(numbered([taken(9h, 5m)]), hints)
  expect times_by_name(report) == [9h]
  expect unused_in(report) == hints.map(hint => (hint, HintProblem.different_places))
}

test "a hint for a file that isn't a readable photo is listed" {
  folder = fake_folder([named("a.jpg", 0s), named(".hidden.jpg", 0s)])
  folder.save("b.heic", "not a JPEG")
  file_details.chmod("a.jpg", 0o200)
  hints = ["a.jpg", ".hidden.jpg", "b.heic"].map(name => known_place(name, 0))
  expect correct_folder(folder, daily_walks(1), hints: hints).unused_hints.map(item => item.reason)
    == [:unread_photo, :no_such_photo, :unread_photo]
}

test "a hint places its own segment and no other" {
  photos = numbered(no_gps([9h, 10h], 5m) + no_gps([11h, 12h], reset_at(10h + 50m)))
  report = corrected(photos, [known_time(name_of(2), 10h)])
  expect times_by_name(report) == [9h, 10h]
  expect unplaced(report) == [(name_of(3), :no_pairs), (name_of(4), :no_pairs)]
  expect times_by_name(corrected(photos, [
    known_time(name_of(2), 10h),
    known_place(name_of(3), meters_at(11h)),
  ])) == [9h, 10h, 11h, 12h]
}

test "with no track, one known time gives the offset and two give the drift" {
  times = [0, 1, 2, 3].map(n => 9h + 48h * n)
  photos = numbered([0, 1, 2, 3].map(n => photo_at(times[n] + 20s * n)))
  report = corrected(
    photos,
    [known_time(name_of(1), times[0]), known_time(name_of(3), times[2])],
    Track.new([]),
  )
  expect_near(report, times, 1s)
  expect report.cameras[0].pair_count == 2
  expect times_by_name(corrected(photos, [known_time(name_of(1), times[0])], Track.new([])))
    == [0, 1, 2, 3].map(n => times[n] + 20s * n)
}

test "a known time settles which day a repeated walk was on" {
  twice = Track.new([0h, 24h].flat_map(day => List.filled_by(10h / 5s + 1, n => {
    TrackPoint { time: start + day + 8h + 5s * n, position: along_road(5 * n) }
  })))

  photos = numbered([9h, 9.5h, 10h].map(time => taken(time, 24h + 5m)) + no_gps([11h], 24h + 5m))
  expect corrected(photos, track: twice).placed().is_empty()
  report = corrected(photos, [known_time(name_of(4), 35h)], twice)
  expect times_by_name(report) == [33h, 33.5h, 34h, 35h] and report.cameras[0].pair_count == 4
}

test "a known time outranks a stale geotag" {
  report = corrected(with_stale_position(), [known_time(name_of(1), 9h)])
  expect times_by_name(report) == [9h, 10h, 11h] and report.cameras[0].contradicted_count == 1
}

test "a photo with a known time is one pair from that time, whatever its position" {
  report = corrected(with_stale_position(), [
    known_time(name_of(2), 10h),
    known_place(name_of(2), meters_at(12h)),
  ])
  expect times_by_name(report) == [9h, 10h, 11h] and report.unused_hints.is_empty()
  expect report.cameras[0].pair_count == 1 and report.cameras[0].contradicted_count == 0
  expect report.placed()[1].evidence is :paired(pair)
    and pair.is_known_time
    and pair.track_time == start + 10h
}

test "the side of a changed clock that has the known time gets the fit" {
  expect times_by_name(corrected(set_forward_at_eleven()))
    == [9h, 9.5h, 10h, 10.5h, 13h, 13.25h, 13.5h]
  report = corrected(set_forward_at_eleven(), [known_time(name_of(6), 12.25h)])
  expect times_by_name(report) == [12h, 12.25h, 12.5h]
  expect unplaced(report) == changed([1, 2, 3, 4])
}

test "known times on both sides of a changed clock leave their segment unplaced" {
  second_camera = [9.25h, 9.75h].map(time => Photo { ..taken(time, 3m), serial: "B" })
  photos = numbered(set_forward_at_eleven() + second_camera)
  report = corrected(photos, [known_time(name_of(1), 9h), known_time(name_of(6), 12.25h)])
  expect unplaced_reasons(report).map(reason => "{reason}")
    == List<Text>.filled(7, "the known times in its segment don't fit one clock")
  expect times_by_name(report) == [9.25h, 9.75h] and report.unused_hints.is_empty()
  expect report.cameras[1] == corrected(photos).cameras[1]
}

test "slips in the hints are listed, and the run goes on without them" {
  photos = numbered(no_gps([9h, 10h], 5m) + [Photo { ..untagged(taken(11h, 5m)), serial: "" }])
  slips = [
    known_time(name_of(9), 9h),
    known_place(name_of(1), meters_at(9h)),
    known_place(name_of(1), meters_at(9.5h)),
    known_time(name_of(3), 11h),
  ].list()
  report = corrected(photos, slips + [known_time(name_of(2), 10h), known_time(name_of(2), 10h)])
  expect times_by_name(report) == [9h, 10h] and report.cameras[0].pair_count == 1
  expect unused_in(report) == [
    (slips[0], :no_such_photo),
    (slips[1], :different_places),
    (slips[2], :different_places),
    (slips[3], :unread_photo),
  ]
}

test "geotags and a known time give the drift between them" {
  later = [1, 2].map(n => photo_at(9.5h + (48h + 20s) * n))
  photos = numbered([9h, 9.5h, 10h].map(time => taken(time)) + later)
  expect times_by_name(corrected(photos)) == [9h, 9.5h, 10h, 57.5h + 20s, 105.5h + 40s]
  report = corrected(photos, [known_time(name_of(5), 105.5h)])
  expect_near(report, [9h, 9.5h, 10h, 57.5h, 105.5h], 2s)
  expect report.cameras[0].pair_count == 4
}

test "another camera's placed photo of the same moment gives a known time" {
  no_gps_camera = no_gps([10h, 11h], -7h).map(photo => Photo { ..photo, serial: "B" })
  photos = numbered([taken(9h, 5m), untagged(taken(10h, 5m))].list() + no_gps_camera)
  twin = corrected(photos).placed().first_where(photo => photo.name == name_of(2)) else {
    panic("not placed")
  }

  hint = Hint { name: name_of(3), known: :time(twin.time) }
  expect times_by_name(corrected(photos, [hint])) == [9h, 10h, 10h, 11h]
}

// The times of day in the sidecars of the first `count` numbered photos. None is for no file.
fn sidecar_times(count: Size) -> List<Duration?> {
  List.filled_by(count, at => {
    contents = try Fs.files.get("{name_of(at + 1)}.xmp")
    (sidecar.time_in(contents) else panic("not this package's sidecar")) - start
  })
}

fn not_removed(report: Report) -> List<(Text, RemovalProblem)> {
  report.sidecars_not_removed.map(photo => (photo.name, photo.reason))
}

fn lists_no_sidecars(report: Report) -> Bool {
  report.sidecars_removed.is_empty() and report.sidecars_not_removed.is_empty()
}

// Two photos whose sidecars are two hours late, from a known time that was given in local time.
fn folder_with_late_sidecars() -> grants.Writable {
  folder = fake_folder(numbered(no_gps([9h, 10h], 5m)))
  expect lists_no_sidecars(correct_folder(folder, daily_walks(1), hints: [
    known_time(name_of(1), 11h),
  ]))
  expect sidecar_times(2) == [11h, 12h]
  folder
}

fn conflicting_hints() -> List<Hint> { [known_time(name_of(1), 11h), known_time(name_of(2), 10h)] }

fn both_conflict(report: Report) -> Bool {
  unplaced(report) == [(name_of(1), :known_times_conflict), (name_of(2), :known_times_conflict)]
}

test "a hint that shows a slip removes the sidecars, and the right one brings them back" {
  folder = folder_with_late_sidecars()
  report = correct_folder(folder, daily_walks(1), hints: conflicting_hints())
  expect both_conflict(report) and Fs.files.keys() == [name_of(1), name_of(2)]
  expect report.sidecars_removed == [name_of(1), name_of(2)] and not_removed(report).is_empty()

  changes = Fs.changes_tried
  expect lists_no_sidecars(correct_folder(folder, daily_walks(1), hints: conflicting_hints()))
  expect Fs.changes_tried == changes

  expect lists_no_sidecars(correct_folder(folder, daily_walks(1), hints: [
    known_time(name_of(2), 10h),
  ]))
  expect sidecar_times(2) == [9h, 10h]
}

test "a preview and photos that were read by the caller lose no sidecars" {
  folder = folder_with_late_sidecars()
  photos = read_folder(folder.readable).photos
  preview = preview_folder(folder.readable, daily_walks(1), hints: conflicting_hints())
  for report in [preview, correct_photos(photos, daily_walks(1), hints: conflicting_hints())] {
    expect both_conflict(report) and lists_no_sidecars(report)
  }

  expect sidecar_times(2) == [11h, 12h]
}

test "a segment that loses its hint loses its sidecars, and the other keeps its own" {
  folder = fake_folder(numbered(no_gps([9h, 10h], 5m) + no_gps([11h, 12h], reset_at(10h + 50m))))
  _ = correct_folder(folder, daily_walks(1), hints: [
    known_time(name_of(2), 10h),
    known_time(name_of(3), 11h),
  ])
  expect sidecar_times(4) == [9h, 10h, 11h, 12h]
  report = correct_folder(folder, daily_walks(1), hints: [known_time(name_of(2), 10h)])
  expect report.sidecars_removed == [name_of(3), name_of(4)] and not_removed(report).is_empty()
  expect sidecar_times(4) == [9h, 10h, none, none]
}

test "a hint that shows a changed clock removes the sidecars on its other side" {
  folder = fake_folder(set_forward_at_eleven())
  _ = correct_folder(folder, daily_walks(1))
  expect sidecar_times(7) == [9h, 9.5h, 10h, 10.5h, 13h, 13.25h, 13.5h]
  report = correct_folder(folder, daily_walks(1), hints: [known_time(name_of(6), 12.25h)])
  expect report.sidecars_removed == [1, 2, 3, 4].map(name_of) and not_removed(report).is_empty()
  expect unplaced(report) == changed([1, 2, 3, 4])
  expect sidecar_times(7) == [none, none, none, none, 12h, 12.25h, 12.5h]
}

test "a raw file and its JPEG both lose their sidecars, and are listed by name" {
  (raw, jpeg) = ("raw/IMG_0001.DNG", "jpg/IMG_0001.JPG")
  folder = fake_folder([raw, jpeg].map(name => Photo { ..untagged(taken(9h)), name }))
  before = Fs.files
  _ = correct_folder(folder, daily_walks(1), hints: [known_time(jpeg, 9h)])
  expect [raw, jpeg].all(name => written_time(folder.readable, name) == start + 9h)
  expect correct_folder(folder, daily_walks(1)).sidecars_removed == [jpeg, raw]
  expect Fs.files == before
}

test "a photo that can't be read or is gone keeps its sidecar" {
  folder = fake_folder(numbered(no_gps([9h, 10h, 11h], 0s)))
  _ = correct_folder(folder, daily_walks(1), hints: [known_time(name_of(1), 9h)])
  Fs.files[name_of(2)].truncate(10)
  folder.remove(name_of(3))
  report = correct_folder(folder, daily_walks(1))
  expect report.sidecars_removed == [name_of(1)] and not_removed(report).is_empty()
  expect sidecar_times(3) == [none, 10h, 11h]
}

test "a sidecar that the disk won't remove is listed with why, and the run goes on" {
  folder = folder_with_late_sidecars()
  Fs.remove.answer_next(:failed(:denied))
  report = correct_folder(folder, daily_walks(1), hints: conflicting_hints())
  expect both_conflict(report) and report.sidecars_removed == [name_of(2)]
  expect not_removed(report) == [(name_of(1), :disk(:denied))]
  expect sidecar_times(2) == [11h, none] and Fs.files.size == 3
}

test "a photo whose new time can't be saved keeps its old sidecar, and isn't listed" {
  folder = folder_with_late_sidecars()
  fill_fake_disk()
  report = correct_folder(folder, daily_walks(1), hints: [known_time(name_of(2), 10h)])
  expect unplaced(report) == [
    (name_of(1), :sidecar_not_written(start + 9h, :full)),
    (name_of(2), :sidecar_not_written(start + 10h, :full)),
  ]
  expect lists_no_sidecars(report) and sidecar_times(2) == [11h, 12h]
}

test "edits, a folder or a link with a sidecar's name stay, and are listed" {
  folder = fake_folder(numbered(no_gps([9h, 10h, 11h, 12h], 0s)))
  fake_edited_sidecar(folder, name_of(1))

  // This edit keeps the file's size.
  folder.save("{name_of(2)}.xmp", sidecar.render(start).replace("Created=\"2026", "Created=\"1999"))
  folder.make_folders("{name_of(3)}.xmp")
  folder.save("linked.xmp", sidecar.render(start))
  file_details.make_symlink("linked.xmp", "IMG_0004.JPG.xmp")
  changes = Fs.changes_tried
  report = correct_folder(folder, daily_walks(1))
  expect not_removed(report) == [1, 2, 3, 4].map(number => (name_of(number), RemovalProblem.in_use))
  expect report.sidecars_removed.is_empty() and Fs.changes_tried == changes
}

// Corrects the folder with nothing that could place its photos.
fn correct_blindly(folder: grants.Writable) -> Report { correct_folder(folder, Track.new([])) }

test "a sidecar is listed as removed even if the disk then fails to sync" {
  folder = folder_with_late_sidecars()
  Fs.failing_syncs = 1
  report = correct_blindly(folder)
  expect report.sidecars_removed == [name_of(1), name_of(2)] and not_removed(report).is_empty()
  expect Fs.files.keys() == [name_of(1), name_of(2)] and Fs.failing_syncs == 0
}

test "of several runs at the same time, just one lists each sidecar" {
  folder = folder_with_late_sidecars()
  reports = simulate(only: [], () => tasks.map_index(3, _ => correct_blindly(folder)))
  expect reports.flat_map(report => report.sidecars_removed).sorted() == [name_of(1), name_of(2)]
  expect reports.all(report => not_removed(report).is_empty())
  expect Fs.files.keys() == [name_of(1), name_of(2)]
}

test "edits that are saved over a sidecar during a run are never removed" {
  folder = folder_with_late_sidecars()
  _ = simulate(
    only: [],
    () => tasks.all(
      () => correct_blindly(folder),
      () => {
        for _ in 0..Sim.below(30) { _ = tasks.yield_now() }
        Fs.files["IMG_0001.JPG.xmp"] = copy "my edits".bytes
      },
    ),
  )

  expect Fs.files.get("IMG_0001.JPG.xmp") == "my edits".bytes and Fs.files.size == 3
}

test "whatever fails, just the sidecars that went are listed, and another run finishes the job" {
  folder = folder_with_late_sidecars()
  simulate(() => sim.with_crashes(() => {
    had_one = [name_of(1), name_of(2)].filter(name => Fs.files.has("{name}.xmp"))
    report = correct_blindly(folder) catch _ { return }
    expect report.sidecars_removed == had_one.filter(name => not Fs.files.has("{name}.xmp"))
    for name in had_one {
      expect report.sidecars_removed.has(name)
        or report.unread.any(file => file.name == name)
        or report.sidecars_not_removed.any(photo => photo.name == name)
    }
  }))

  expect not_removed(correct_blindly(folder)).is_empty()
  expect Fs.files.keys() == [name_of(1), name_of(2)]
}

test "what a killed run moved aside is cleared away, unless it holds edits" {
  folder = fake_folder(numbered(no_gps([9h, 10h, 11h], 0s), "day/"))
  folder.save("day/.IMG_0003.JPG.rm", "my edits")
  before = Fs.files
  for name in [".IMG_0001.JPG.rm", ".IMG_0002.JPG.rm", "IMG_0002.JPG.xmp"] {
    folder.save("day/{name}", sidecar.render(start))
  }

  report = correct_blindly(folder)
  expect report.sidecars_removed == ["day/IMG_0002.JPG"] and not_removed(report).is_empty()
  expect Fs.files == before
}

test "sidecars are removed from a full disk" {
  folder = folder_with_late_sidecars()
  fill_fake_disk()
  expect correct_blindly(folder).sidecars_removed == [name_of(1), name_of(2)]
}

test "a run that's canceled as it removes a sidecar puts it back, and fails" {
  folder = folder_with_late_sidecars()
  before = Fs.files
  Fs.remove.answer_next(:canceled)
  expect correct_blindly(folder) fails io.Error { reason: :canceled, .. }
  expect Fs.files == before
}

type Fate = placed | no_time | unread | gone
data Leftover { is_second_camera: Bool, fate: Fate, existing: Existing }
type Leftovers = List<Leftover> where it.size <= 12

test "a drawn folder loses just this package's sidecars of the photos that get no time" (
  shots: Leftovers,
) {
  // A reset before each photo makes it a segment, which is placed only if it has a geotag.
  photos = List.filled_by(shots.size, at => Photo {
    ..photo_at(-1h * at, if shots[at].fate is :no_time { none } else { 500 * at }),
    name: "{100 + at / 5}/{name_of(at + 1)}",
    serial: if shots[at].is_second_camera { "B" } else { "A" },
  })

  folder = fake_folder(photos)
  for at, shot in shots {
    (name, time) = (photos[at].name, start + 500s * at)
    match shot.existing {
      :nothing => {}
      :right_time => folder.save("{name}.xmp", sidecar.render(time))
      :wrong_time => folder.save("{name}.xmp", sidecar.render(time + 2h))
      :edits => fake_edited_sidecar(folder, name)
    }

    if shot.fate is :unread { folder.save(name, "not a JPEG") }
    if shot.fate is :gone { folder.remove(name) }
  }

  var expected = copy Fs.files, removed = List<Text>(), in_use = List<Text>()
  for at, shot in shots {
    name = photos[at].name
    match (shot.fate, shot.existing) {
      (:no_time, :right_time | :wrong_time) => removed.push(name)
      (:no_time, :edits) => in_use.push(name)
      (:placed, :nothing | :wrong_time) =>
        expected["{name}.xmp"] = copy sidecar.render(start + 500s * at).bytes
      else => {}
    }
  }

  for name in removed { _ = expected.swap_remove("{name}.xmp") }
  report = correct_folder(folder, one_way_walk())
  expect Fs.files == expected and report.sidecars_removed == removed.sorted()
  expect not_removed(report) == in_use.sorted().map(name => (name, RemovalProblem.in_use))
}

// Replaces text all through the first photo's sidecar, as an editor would. Returns what it saved.
fn edit_first_sidecar(from: Str, to: Str) -> List<u8> {
  edited = Fs.files["IMG_0001.JPG.xmp"].replace(from, to)
  expect edited != Fs.files["IMG_0001.JPG.xmp"]
  Fs.files["IMG_0001.JPG.xmp"] = edited
  edited
}

fn expect_only_the_edit_stays(folder: grants.Writable, edited: [u8]) {
  report = correct_folder(folder, daily_walks(1))
  expect Fs.files.get("IMG_0001.JPG.xmp") == edited and not Fs.files.has("IMG_0002.JPG.xmp")
  expect not_removed(report) == [(name_of(1), :in_use)] and report.sidecars_removed == [name_of(2)]
}

test "a sidecar whose time was corrected by hand is neither overwritten nor removed" {
  folder = folder_with_late_sidecars()
  edited = edit_first_sidecar("T11:00", "T09:00")
  report = correct_folder(folder, daily_walks(1), hints: [known_time(name_of(1), 11h)])
  expect Fs.files["IMG_0001.JPG.xmp"] == edited
  expect unplaced(report) == [(name_of(1), :sidecar_in_use(start + 11h))]
  expect times_by_name(report) == [12h]
  expect_only_the_edit_stays(folder, edited)
}

// Two photos with sidecars of 11:00 and 13:00, as this package wrote them before they had a check.
fn folder_with_unchecked_sidecars() -> grants.Writable {
  folder = fake_folder(numbered(no_gps([9h, 10h], 5m)))
  for (number, hour) in [(1, 11), (2, 13)] {
    text = """
      <?xml version="1.0" encoding="UTF-8"?>
      <x:xmpmeta xmlns:x="adobe:ns:meta/" x:xmptk="camera_clock">
       <rdf:RDF xmlns:rdf="http://www.w3.org/1999/02/22-rdf-syntax-ns#">
        <rdf:Description rdf:about=""
          xmlns:exif="http://ns.adobe.com/exif/1.0/"
          xmlns:photoshop="http://ns.adobe.com/photoshop/1.0/"
          exif:DateTimeOriginal="2026-06-01T{hour}:00:00.000Z"
          photoshop:DateCreated="2026-06-01T{hour}:00:00.000Z"/>
       </rdf:RDF>
      </x:xmpmeta>

      """

    folder.save("{name_of(number)}.xmp", text)
  }

  folder
}

test "a sidecar with no check is renewed even if its time is right, and then shows an edit" {
  folder = folder_with_unchecked_sidecars()
  expect times_by_name(correct_folder(folder, daily_walks(1), hints: [known_time(name_of(1), 11h)]))
    == [11h, 12h]
  expect sidecar_times(2) == [11h, 12h]
  expect_only_the_edit_stays(folder, edit_first_sidecar("T11:00", "T09:00"))
}

test "a sidecar with no check is removed if its photo gets no time" {
  report = correct_blindly(folder_with_unchecked_sidecars())
  expect report.sidecars_removed == [name_of(1), name_of(2)] and not_removed(report).is_empty()
  expect Fs.files.keys() == [name_of(1), name_of(2)]
}

test "moving or renaming a photo with its sidecar is no edit" {
  folder = folder_with_late_sidecars()
  folder.make_folders("best")
  for suffix in ["", ".xmp"] {
    folder.rename_new("IMG_0001.JPG{suffix}", "best/pier.jpg{suffix}")
  }

  report = correct_folder(folder, daily_walks(1), hints: [known_time("best/pier.jpg", 0s)])
  expect written_time(folder.readable, "best/pier.jpg") == start
  expect not_removed(report).is_empty()
  expect correct_blindly(folder).sidecars_removed.has("best/pier.jpg")
}

type Digit = Int where 0 <= it <= 9

type Edit =
  | move_time(by_ms: i32)
  | replace_digit(from: Digit, to: Digit)
  | delete_line(u8)
  | overwrite(at: u16, byte: u8)

fn with_edits(written: [u8], written_time: Moment, edits: [Edit]) -> List<u8> {
  var text = copy written, shown = written_time
  for change in edits {
    match change {
      :move_time(by_ms) => {
        text = text.replace(time.format_ms(shown), time.format_ms(shown + 1ms * by_ms))
        shown += 1ms * by_ms
      }
      :replace_digit(from, to) => text = text.replace("{from}", "{to}")
      :delete_line(number) => {
        var lines = text.split('\n').map(line => copy line)
        _ = lines.remove(Int(number) % lines.size)
        text = lines.join("\n".bytes)
      }
      :overwrite(at, byte) => if not text.is_empty() { text[Int(at) % text.size] = byte }
    }
  }

  text
}

test "however a sidecar is edited, no later run changes it" (ms: u32, edits: List<Edit>) {
  folder = fake_folder(numbered(no_gps([9h], 5m)))
  correct_to = 1ms * Int(ms)
  _ = correct_folder(folder, Track.new([]), hints: [known_time(name_of(1), correct_to)])
  edited = with_edits(Fs.files["IMG_0001.JPG.xmp"], start + correct_to, edits)
  if edited == Fs.files["IMG_0001.JPG.xmp"] { return }
  Fs.files["IMG_0001.JPG.xmp"] = edited

  before = Fs.files
  for later in [correct_to, correct_to + 1h] {
    report = correct_folder(folder, Track.new([]), hints: [known_time(name_of(1), later)])
    expect Fs.files == before
    expect unplaced(report) == [(name_of(1), :sidecar_in_use(start + later))]
  }

  expect not_removed(correct_blindly(folder)) == [(name_of(1), :in_use)] and Fs.files == before
}

// A photo by a camera that's set to this zone.
fn in_zone(zone: Duration, name: Str, photo: Photo) -> Photo {
  Photo { ..photo, name, utc_offset: zone }
}

test "a copy gets its original's time, though only one of them records the zone" {
  (raws_have_zone, is_only_third_tagged) = (each(false, true), each(false, true))
  folder = fake_folder([])
  for number in 1..=5 {
    shot = taken(8h + 1h * number)
    is_tagged = (number == 3) == is_only_third_tagged
    raw = in_zone(2h, "IMG_000{number}.DNG", if is_tagged { shot } else { untagged(shot) })
    folder.save(raw.name, exif.fake_raw(raw, has_zone: raws_have_zone))
    if number == 3 {
      folder.save(name_of(3), exif.fake_jpeg(raw, has_zone: not raws_have_zone))
    }
  }

  report = correct_folder(folder, daily_walks(1))
  expect segment_sizes(report) == [6]
  expect times_by_name(report) == [9h, 10h, 11h, 11h, 12h, 13h]
}

// `has_zones` has an item for each of the shot's files.
type Files = List<Bool> where 1 <= it.size <= 3
type ZoneHours = Int where -12 <= it <= 14
data ZonedShot { is_second_camera: Bool, has_zones: Files, new_zone: ZoneHours? }
type ZonedShots = List<ZonedShot> where it.size <= 8

test "whichever files record the zone, a shot has one time" (
  first_zone: ZoneHours,
  shots: ZonedShots,
) {
  folder = fake_folder([])
  var zones = [first_zone, 2], was_changed = [false, false], has_bare_shot = [false, false]
  for at, shot in shots {
    camera = if shot.is_second_camera { 1 } else { 0 }
    if shot.new_zone is some(zone) { (zones[camera], was_changed[camera]) = (zone, true) }
    if not shot.has_zones.has(true) { has_bare_shot[camera] = true }
    photo = Photo {
      ..photo_at(3h + 500s * at, 500 * at),
      serial: "{camera}",
      utc_offset: 1h * zones[camera],
    }

    for version, has_zone in shot.has_zones {
      folder.save("IMG_000{at + 1}-{version}.JPG", exif.fake_jpeg(photo, has_zone))
    }
  }

  report = preview_folder(folder.readable, one_way_walk())
  reported = Map.of_pairs(placed(report))
  for at, shot in shots {
    times =
      List.filled_by(shot.has_zones.size, version => reported.get("IMG_000{at + 1}-{version}.JPG"))
    expect times.all(own => own == times[0])

    // A change of zone can only be told from a changed clock if each shot says its zone.
    camera = if shot.is_second_camera { 1 } else { 0 }
    if was_changed[camera] and has_bare_shot[camera] { continue }
    expect times[0] == 500s * at
    expect report.cameras.first_where(own => own.serial == "{camera}")?.segments.size == 1
  }
}

const june_15 = 24h * 14 + 9h

test "a true known time makes up no drift from geotags that all lag" {
  times = List.filled_by(96, n => 9h + 5m * n)
  photos = numbered(
    times.map(time => drifting_photo(0s, time, place_on_walks(time - 30s)))
      + [drifting_photo(0s, june_15)]
  )
  expect_near(corrected(photos, [known_time(name_of(1), 9h)]), times + [june_15], 30s)
}

test "weeks of geotags give the drift, though a known time is a few seconds late" {
  tagged = List.filled_by(57, n => 24h * (1 + n / 3) + 10h + 2h * (n % 3))
  photos = numbered(
    no_gps([9h, 15h], 5m) + tagged.map(time => drifting_photo(0s, time, place_on_walks(time)))
  )
  report = corrected(
    photos,
    [known_time(name_of(1), 9h), known_time(name_of(2), 15h + 5s)],
    daily_walks(20),
  )
  expect_near(report, [9h, 15h].list() + tagged, 10s)
}

test "a known time and geotags that are days later show a real drift" {
  tagged = [10h, 12h, 14h].map(time => 240h + time)
  photos = numbered(
    [drifting_photo(10s, 9h)].list()
      + tagged.map(time => drifting_photo(10s, time, place_on_walks(time)))
      + [drifting_photo(10s, june_15)]
  )
  expect_near(
    corrected(photos, [known_time(name_of(1), 9h)], daily_walks(11)),
    [9h].list() + tagged + [june_15],
    5s,
  )
}

test "photos from a train don't hide the drift that a later walk shows" {
  (days_later, gain) = each((3, 20s), (5, 30s))
  walk_start = 24h * days_later + 9h
  train = List.filled_by(1801, n => (9h + 1s * n, along_road(30 * n)))
  walk = List.filled_by(10_801, n => (walk_start + 1s * n, beside_road(F64(n), 9000.0)))
  track =
    Track.new((train + walk).map(((time, position)) => TrackPoint { time: start + time, position }))

  shots = List.filled_by(200, n => train[9 * n]) + [walk[3600], walk[5400], walk[7200]]
  june_10 = 24h * 9 + 9h
  photos = numbered(
    shots.map(((time, position)) => drifting_photo(gain, time, position))
      + [drifting_photo(gain, june_10)]
  )
  times = times_by_name(corrected(photos, track: track))
  expect times.size == 204 and (times[203] - june_10).abs() <= 60s
  for at, (time, _) in shots { expect (times[at] - time).abs() <= 20s }
}

test "less common raw files and JPEGs are placed or listed" {
  folder = fake_folder(numbered([9h, 10h, 11h].map(time => taken(time, 5m))))
  noon = untagged(taken(12h, 5m))
  for at, extension in [
    "GPR", "FFF", "ORI", "MOS", "MEF", "ERF", "KDC", "DCR", "SRF", "MPO", "JFIF",
  ] {
    contents = if at < 9 { exif.fake_raw(noon) } else { exif.fake_jpeg(noon) }
    folder.save("IMG_{(4 + at).zero_pad(4)}.{extension}", contents)
  }

  for name in ["IMG_0015.gpr", "notes.txt"] { folder.save(name, "ten bytes.") }
  report = correct_folder(folder, daily_walks(1))
  expect times_by_name(report) == [9h, 10h, 11h].list() + List.filled(11, 12h)
  expect report.placed().all(photo => written_time(folder.readable, photo.name) == photo.time)
  expect unplaced(report) == [("IMG_0015.gpr", :bad_file(:unsupported_format))]
}
