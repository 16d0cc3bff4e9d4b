// How a run writes sidecars, removes them, and leaves edits alone.

import camera_clock {
  Hint, Photo, Reason, RemovalProblem, Report, Track, correct_folder, correct_photos,
  preview_folder, fake_edited_sidecar, fake_folder, fill_fake_disk, written_time,
}
import file_details
import grants
import io
import sim
import tasks
import time
import /src/exif
import /src/folder { read_folder }
import /src/sidecar
import /src/trips { start, road_track, one_way_walk, photo_at, known_time, unplaced_reasons }
import ./helpers {
  daily_walks, taken, untagged, no_gps, reset_at, set_forward_before_noon, set_forward_at_eleven,
  name_of, named, numbered, placed, unplaced, changed, times_by_name,
}

with camera_clock

fn two_photos() -> List<Photo> { [named("day/a.jpg", 0s, 1000), named("day/b.jpg", 1m)] }

// Two photos whose sidecars are two hours late, from a known time that was given in local time.
fn folder_with_late_sidecars() -> grants.Writable {
  folder = fake_folder(numbered(no_gps([9h, 10h], 5m)))
  expect lists_no_sidecars(correct_on_walk(folder, [known_time(name_of(1), 11h)]))
  expect sidecar_times(2) == [11h, 12h]
  folder
}

// Two geotagged photos, which a run has given their true times.
fn folder_with_right_sidecars() -> grants.Writable {
  folder = fake_folder(numbered([taken(9h, 5m), taken(10h, 5m)]))
  _ = correct_on_walk(folder)
  expect sidecar_times(2) == [9h, 10h]
  folder
}

// Two photos with sidecars of 11:00 and 13:00 in the older form.
fn folder_with_older_sidecars() -> grants.Writable {
  folder = fake_folder(numbered(no_gps([9h, 10h], 5m)))
  folder.save("IMG_0001.JPG.xmp", older_sidecar(11))
  folder.save("IMG_0002.JPG.xmp", older_sidecar(13))
  folder
}

// A sidecar for this hour, as this package wrote them before they had a check.
fn older_sidecar(hour: Int) -> Text {
  """
    <?xml version="1.0" encoding="UTF-8"?>
    <x:xmpmeta xmlns:x="adobe:ns:meta/" x:xmptk="camera_clock">
     <rdf:RDF xmlns:rdf="http://www.w3.org/1999/02/22-rdf-syntax-ns#">
      <rdf:Description rdf:about=""
        xmlns:exif="http://ns.adobe.com/exif/1.0/"
        xmlns:photoshop="http://ns.adobe.com/photoshop/1.0/"
        exif:DateTimeOriginal="2026-06-01T{hour.zero_pad(2)}:00:00.000Z"
        photoshop:DateCreated="2026-06-01T{hour.zero_pad(2)}:00:00.000Z"/>
     </rdf:RDF>
    </x:xmpmeta>

    """
}

fn conflicting_hints() -> List<Hint> { [known_time(name_of(1), 11h), known_time(name_of(2), 10h)] }

fn correct_on_walk(folder: grants.Writable, hints: [Hint] = []) -> Report {
  correct_folder(folder, daily_walks(1), hints: hints)
}

// Corrects the folder with nothing that could place its photos.
fn correct_blindly(folder: grants.Writable) -> Report { correct_folder(folder, Track.new([])) }

// The times of day in the sidecars of the first `count` numbered photos. None is for no file.
fn sidecar_times(count: Size) -> List<Duration?> {
  List.filled_by(count, at => {
    contents = try Fs.files.get("{name_of(at + 1)}.xmp")
    (sidecar.time_in(contents) else panic("not this package's sidecar")) - start
  })
}

fn not_removed(report: Report) -> List<(Text, RemovalProblem)> {
  report.sidecars_not_removed.map(photo => (photo.name, photo.reason))
}

fn lists_no_sidecars(report: Report) -> Bool {
  report.sidecars_removed.is_empty() and report.sidecars_not_removed.is_empty()
}

fn both_conflict(report: Report) -> Bool {
  unplaced(report) == [(name_of(1), :known_times_conflict), (name_of(2), :known_times_conflict)]
}

// Replaces text all through the first photo's sidecar, as an editor would. Returns what it saved.
fn edit_first_sidecar(from: Str, to: Str) -> List<u8> {
  edited = Fs.files["IMG_0001.JPG.xmp"].replace(from, to)
  expect edited != Fs.files["IMG_0001.JPG.xmp"]
  Fs.files["IMG_0001.JPG.xmp"] = edited
  edited
}

fn expect_only_the_edit_stays(folder: grants.Writable, edited: [u8]) {
  report = correct_on_walk(folder)
  expect Fs.files.get("IMG_0001.JPG.xmp") == edited and not Fs.files.has("IMG_0002.JPG.xmp")
  expect not_removed(report) == [(name_of(1), :in_use)] and report.sidecars_removed == [name_of(2)]
}

// Waits a while, and then saves edits unless the name is taken. It knows nothing of a run's locks.
fn edit_soon(name: Str) -> Bool {
  for _ in 0..Sim.below(30) { _ = tasks.yield_now() }
  if Fs.files.has(name) { return false }
  Fs.files[name] = copy "my edits".bytes
  true
}

// What the tests draw.

// What has a photo's sidecar's name before a run.
type Existing = nothing | right_time | wrong_time | edits
data Shot { is_second_camera: Bool, follows_reset: Bool, existing: Existing }
type Shots = List<Shot> where it.size <= 12

type Fate = placed | no_time | unread | gone
data Leftover { is_second_camera: Bool, fate: Fate, existing: Existing }
type Leftovers = List<Leftover> where it.size <= 12

type Digit = Int where 0 <= it <= 9

type Edit =
  | move_time(by_ms: i32)
  | replace_digit(from: Digit, to: Digit)
  | delete_line(u8)
  | overwrite(at: u16, byte: u8)

fn with_edits(written: [u8], written_time: Moment, edits: [Edit]) -> List<u8> {
  var text = copy written, shown = written_time
  for change in edits {
    match change {
      :move_time(by_ms) => {
        text = text.replace(time.format_ms(shown), time.format_ms(shown + 1ms * by_ms))
        shown += 1ms * by_ms
      }
      :replace_digit(from, to) => text = text.replace("{from}", "{to}")
      :delete_line(number) => {
        var lines = text.split('\n').map(line => copy line)
        _ = lines.remove(Int(number) % lines.size)
        text = lines.join("\n".bytes)
      }
      :overwrite(at, byte) => if not text.is_empty() { text[Int(at) % text.size] = byte }
    }
  }

  text
}

// Writing.

test "each placed photo gets a sidecar beside it, and nothing else changes" {
  folder = fake_folder(two_photos() + [named("day/c.jpg", -1h)])
  before = Fs.files
  report = correct_folder(folder, one_way_walk())
  expect report == preview_folder(folder.readable, one_way_walk())
  expect Fs.files.keys().filter(name => not before.has(name)) == ["day/a.jpg.xmp", "day/b.jpg.xmp"]
  expect before.all((name, contents) => Fs.files[name] == contents)
  expect written_time(folder.readable, "day/b.jpg") == start + 1060s
  expect Fs.files["day/a.jpg.xmp"].contains(`exif:DateTimeOriginal="2026-06-01T00:16:40.000Z"`)
}

test "a second run rewrites a sidecar only if its time has changed" {
  folder = fake_folder(two_photos())
  first = correct_folder(folder, one_way_walk())
  changes = Fs.changes_tried
  expect correct_folder(folder, one_way_walk()) == first and Fs.changes_tried == changes

  faster = road_track(1h, 5s, time => time.seconds() * 2)
  expect correct_folder(folder, faster).unplaced().is_empty()
  expect written_time(folder.readable, "day/a.jpg") == start + 500s
}

test "each sidecar in a drawn folder gets its own photo's time, unless it holds edits" (
  shots: Shots,
) {
  var photos = List<Photo>(), clock_errors = [3h, -7h]
  for at, shot in shots {
    camera = if shot.is_second_camera { 1 } else { 0 }
    if shot.follows_reset { clock_errors[camera] -= 10h }
    name = "{100 + at / 5}/IMG_{at.zero_pad(4)}.JPG"
    photos.push(Photo {
      ..named(name, 500s * at + clock_errors[camera], 500 * at),
      serial: "{camera}",
    })
  }

  folder = fake_folder(photos)
  var expected = copy Fs.files, in_use = List<(Text, Reason)>()
  for at, shot in shots {
    (name, time) = ("{photos[at].name}.xmp", start + 500s * at)
    match shot.existing {
      :nothing => {}
      :right_time => folder.save(name, sidecar.render(time))
      :wrong_time => folder.save(name, sidecar.render(time + 1ms))
      :edits => {
        fake_edited_sidecar(folder, photos[at].name)
        in_use.push((photos[at].name, :sidecar_in_use(time)))
      }
    }

    expected[name] = if shot.existing is :edits {
      Fs.files[name]
    } else {
      copy sidecar.render(time).bytes
    }
  }

  report = correct_folder(folder, one_way_walk())
  expect Fs.files == expected
  expect unplaced(report) == in_use and report.placed().size == shots.size - in_use.size
}

test "links don't lead a write out of the folder" {
  _ = fake_folder(two_photos() + [named("elsewhere/c.jpg", 2m)])
  file_details.make_symlink("../elsewhere/planted", "day/a.jpg.xmp")
  file_details.make_symlink("../elsewhere", "day/linked")
  before = Fs.files
  report = correct_folder(grants.writable("day"), one_way_walk())
  expect unplaced(report) == [("a.jpg", :sidecar_in_use(start + 1000s))]
  expect Fs.files.keys().filter(name => not before.has(name)) == ["day/b.jpg.xmp"]
}

test "a sidecar with no check is renewed even if its time is right, and then shows an edit" {
  folder = folder_with_older_sidecars()
  expect times_by_name(correct_on_walk(folder, [known_time(name_of(1), 11h)])) == [11h, 12h]
  expect sidecar_times(2) == [11h, 12h]
  expect_only_the_edit_stays(folder, edit_first_sidecar("T11:00", "T09:00"))
}

// Writing, with disk faults and other runs.

test "a full disk leaves the photos unplaced" {
  folder = fake_folder(two_photos())
  fill_fake_disk()
  expect unplaced(correct_folder(folder, one_way_walk())) == [
    ("day/a.jpg", :sidecar_not_written(start + 1000s, :full)),
    ("day/b.jpg", :sidecar_not_written(start + 1060s, :full)),
  ]
}

test "a photo whose new time can't be saved keeps its old sidecar, and isn't listed" {
  folder = folder_with_late_sidecars()
  fill_fake_disk()
  report = correct_on_walk(folder, [known_time(name_of(2), 10h)])
  expect unplaced(report) == [
    (name_of(1), :sidecar_not_written(start + 9h, :full)),
    (name_of(2), :sidecar_not_written(start + 10h, :full)),
  ]
  expect lists_no_sidecars(report) and sidecar_times(2) == [11h, 12h]
}

test "a sidecar with no check stays if it can't be renewed, though its time is right" {
  folder = fake_folder(numbered(no_gps([9h], 5m)))
  folder.save("IMG_0001.JPG.xmp", older_sidecar(9))
  before = Fs.files
  fill_fake_disk()
  report = correct_on_walk(folder, [known_time(name_of(1), 9h)])
  expect unplaced(report) == [(name_of(1), :sidecar_not_written(start + 9h, :full))]
  expect lists_no_sidecars(report) and Fs.files == before
}

test "whatever fails, a placed photo has its sidecar, and another run finishes the job" {
  folder = fake_folder(two_photos())
  track = road_track(20m, 20s, time => time.seconds())
  simulate(() => sim.with_crashes(() => {
    report = correct_folder(folder, track) catch _ { return }
    expect report.placed().size + report.unplaced().size == 2
    for photo in report.placed() {
      expect sidecar.time_in(Fs.files["{photo.name}.xmp"]) == photo.time
    }
  }))

  expect placed(correct_folder(folder, track)) == [("day/a.jpg", 1000s), ("day/b.jpg", 1060s)]
}

test "runs at the same time write every sidecar, and only find each other busy" {
  folder = fake_folder(two_photos())
  track = road_track(20m, 20s, time => time.seconds())
  reports = simulate(only: [], () => tasks.map_index(3, _ => correct_folder(folder, track)))
  for (name, time) in [("day/a.jpg", 1000s), ("day/b.jpg", 1060s)] {
    expect written_time(folder.readable, name) == start + time
    placed_by = reports.count(report => placed(report).has((name, time)))
    busy_for = reports.count(report => {
      unplaced(report).has((name, :sidecar_not_written(start + time, :busy)))
    })

    expect placed_by >= 1 and placed_by + busy_for == 3
  }
}

// Removal.

test "a hint that shows a slip removes the sidecars, and the right one brings them back" {
  folder = folder_with_late_sidecars()
  report = correct_on_walk(folder, conflicting_hints())
  expect both_conflict(report) and Fs.files.keys() == [name_of(1), name_of(2)]
  expect report.sidecars_removed == [name_of(1), name_of(2)] and not_removed(report).is_empty()

  changes = Fs.changes_tried
  expect lists_no_sidecars(correct_on_walk(folder, conflicting_hints()))
  expect Fs.changes_tried == changes

  expect lists_no_sidecars(correct_on_walk(folder, [known_time(name_of(2), 10h)]))
  expect sidecar_times(2) == [9h, 10h]
}

test "a preview and photos that were read by the caller lose no sidecars" {
  folder = folder_with_late_sidecars()
  photos = read_folder(folder.readable).photos
  preview = preview_folder(folder.readable, daily_walks(1), hints: conflicting_hints())
  for report in [preview, correct_photos(photos, daily_walks(1), hints: conflicting_hints())] {
    expect both_conflict(report) and lists_no_sidecars(report)
  }

  expect sidecar_times(2) == [11h, 12h]
}

test "a segment that loses its hint loses its sidecars, and the other keeps its own" {
  folder = fake_folder(numbered(no_gps([9h, 10h], 5m) + no_gps([11h, 12h], reset_at(10h + 50m))))
  _ = correct_on_walk(folder, [known_time(name_of(2), 10h), known_time(name_of(3), 11h)])
  expect sidecar_times(4) == [9h, 10h, 11h, 12h]
  report = correct_on_walk(folder, [known_time(name_of(2), 10h)])
  expect report.sidecars_removed == [name_of(3), name_of(4)] and not_removed(report).is_empty()
  expect sidecar_times(4) == [9h, 10h, none, none]
}

test "a hint that shows a changed clock removes the sidecars on its other side" {
  folder = fake_folder(set_forward_at_eleven())
  _ = correct_on_walk(folder)
  expect sidecar_times(7) == [9h, 9.5h, 10h, 10.5h, 13h, 13.25h, 13.5h]
  report = correct_on_walk(folder, [known_time(name_of(6), 12.25h)])
  expect report.sidecars_removed == [1, 2, 3, 4].map(name_of) and not_removed(report).is_empty()
  expect unplaced(report) == changed([1, 2, 3, 4])
  expect sidecar_times(7) == [none, none, none, none, 12h, 12.25h, 12.5h]
}

test "a changed clock removes a photo's old sidecar but not its edits, and reports no time for it" {
  folder = fake_folder(set_forward_before_noon())
  folder.save("IMG_0010.JPG.xmp", sidecar.render(start))
  fake_edited_sidecar(folder, "IMG_0011.JPG")
  before = Fs.files
  expect unplaced_reasons(correct_on_walk(folder)) == List<Reason>.filled(5, :clock_changed)
  expect not Fs.files.has("IMG_0010.JPG.xmp")
  expect before.all((name, contents) => name == "IMG_0010.JPG.xmp" or Fs.files[name] == contents)
}

test "a raw file and its JPEG both lose their sidecars, and are listed by name" {
  (raw, jpeg) = ("raw/IMG_0001.DNG", "jpg/IMG_0001.JPG")
  folder = fake_folder([raw, jpeg].map(name => Photo { ..untagged(taken(9h)), name }))
  before = Fs.files
  _ = correct_on_walk(folder, [known_time(jpeg, 9h)])
  expect [raw, jpeg].all(name => written_time(folder.readable, name) == start + 9h)
  expect correct_on_walk(folder).sidecars_removed == [jpeg, raw]
  expect Fs.files == before
}

test "a photo that can't be read or is gone keeps its sidecar" {
  folder = fake_folder(numbered(no_gps([9h, 10h, 11h], 0s)))
  _ = correct_on_walk(folder, [known_time(name_of(1), 9h)])
  Fs.files[name_of(2)].truncate(10)
  folder.remove(name_of(3))
  report = correct_on_walk(folder)
  expect report.sidecars_removed == [name_of(1)] and not_removed(report).is_empty()
  expect sidecar_times(3) == [none, 10h, 11h]
}

test "a photo that has lost its serial keeps its sidecar, and isn't listed" {
  folder = folder_with_right_sidecars()
  folder.save(name_of(2), exif.fake_jpeg(Photo { ..taken(10h, 5m), serial: "" }))
  report = correct_blindly(folder)
  expect report.sidecars_removed == [name_of(1)] and not_removed(report).is_empty()
  expect unplaced(report) == [(name_of(1), :no_pairs), (name_of(2), :bad_file(:no_serial))]
  expect sidecar_times(2) == [none, 10h]
}

test "a sidecar with no check is removed if its photo gets no time" {
  report = correct_blindly(folder_with_older_sidecars())
  expect report.sidecars_removed == [name_of(1), name_of(2)] and not_removed(report).is_empty()
  expect Fs.files.keys() == [name_of(1), name_of(2)]
}

test "a drawn folder loses just this package's sidecars of the photos that get no time" (
  shots: Leftovers,
) {
  // A reset before each photo makes it a segment, which is placed only if it has a geotag.
  photos = List.filled_by(shots.size, at => Photo {
    ..photo_at(-1h * at, if shots[at].fate is :no_time { none } else { 500 * at }),
    name: "{100 + at / 5}/{name_of(at + 1)}",
    serial: if shots[at].is_second_camera { "B" } else { "A" },
  })

  folder = fake_folder(photos)
  for at, shot in shots {
    (name, time) = (photos[at].name, start + 500s * at)
    match shot.existing {
      :nothing => {}
      :right_time => folder.save("{name}.xmp", sidecar.render(time))
      :wrong_time => folder.save("{name}.xmp", sidecar.render(time + 2h))
      :edits => fake_edited_sidecar(folder, name)
    }

    if shot.fate is :unread { folder.save(name, "not a JPEG") }
    if shot.fate is :gone { folder.remove(name) }
  }

  var expected = copy Fs.files, removed = List<Text>(), in_use = List<Text>()
  for at, shot in shots {
    name = photos[at].name
    match (shot.fate, shot.existing) {
      (:no_time, :right_time | :wrong_time) => removed.push(name)
      (:no_time, :edits) => in_use.push(name)
      (:placed, :nothing | :wrong_time) =>
        expected["{name}.xmp"] = copy sidecar.render(start + 500s * at).bytes
      else => {}
    }
  }

  for name in removed { _ = expected.swap_remove("{name}.xmp") }
  report = correct_folder(folder, one_way_walk())
  expect Fs.files == expected and report.sidecars_removed == removed.sorted()
  expect not_removed(report) == in_use.sorted().map(name => (name, RemovalProblem.in_use))
}

// Removal, with disk faults and other runs.

test "a sidecar that the disk won't remove is listed with why, and the run goes on" {
  folder = folder_with_late_sidecars()
  Fs.remove.answer_next(:failed(:denied))
  report = correct_on_walk(folder, conflicting_hints())
  expect both_conflict(report) and report.sidecars_removed == [name_of(2)]
  expect not_removed(report) == [(name_of(1), :disk(:denied))]
  expect sidecar_times(2) == [11h, none] and Fs.files.size == 3
}

test "a sidecar is in use if the disk says that its name is taken" {
  folder = folder_with_late_sidecars()
  Disk.publish.answer_next(:failed(:exists))
  expect unplaced(correct_on_walk(folder, [known_time(name_of(2), 10h)]))
    == [(name_of(1), :sidecar_in_use(start + 9h))]

  Fs.remove.answer_next(:failed(:exists))
  expect not_removed(correct_blindly(folder)) == [(name_of(1), :in_use)]
  expect sidecar_times(2) == [11h, none]
}

test "sidecars are removed from a full disk" {
  folder = folder_with_late_sidecars()
  fill_fake_disk()
  expect correct_blindly(folder).sidecars_removed == [name_of(1), name_of(2)]
}

test "a sidecar is listed as removed even if the disk then fails to sync" {
  folder = folder_with_late_sidecars()
  Fs.failing_syncs = 1
  report = correct_blindly(folder)
  expect report.sidecars_removed == [name_of(1), name_of(2)] and not_removed(report).is_empty()
  expect Fs.files.keys() == [name_of(1), name_of(2)] and Fs.failing_syncs == 0
}

test "a run that's canceled as it removes a sidecar puts it back, and fails" {
  folder = folder_with_late_sidecars()
  before = Fs.files
  Fs.remove.answer_next(:canceled)
  expect correct_blindly(folder) fails io.Error { reason: :canceled, .. }
  expect Fs.files == before
}

test "what a killed run moved aside is cleared away, unless it holds edits" {
  folder = fake_folder(numbered(no_gps([9h, 10h, 11h], 0s), "day/"))
  folder.save("day/.IMG_0003.JPG.rm", "my edits")
  before = Fs.files
  for name in [".IMG_0001.JPG.rm", ".IMG_0002.JPG.rm", "IMG_0002.JPG.xmp"] {
    folder.save("day/{name}", sidecar.render(start))
  }

  report = correct_blindly(folder)
  expect report.sidecars_removed == ["day/IMG_0002.JPG"] and not_removed(report).is_empty()
  expect Fs.files == before
}

test "a hidden file that holds edits blocks its photo's removal, which is listed as in use" {
  folder = folder_with_late_sidecars()
  folder.save(".IMG_0001.JPG.rm", "my edits")
  report = correct_blindly(folder)
  expect not_removed(report) == [(name_of(1), :in_use)] and report.sidecars_removed == [name_of(2)]
  expect sidecar_times(2) == [11h, none] and Fs.files[".IMG_0001.JPG.rm"] == "my edits".bytes
}

test "whatever fails, just the sidecars that went are listed, and another run finishes the job" {
  folder = folder_with_late_sidecars()
  simulate(() => sim.with_crashes(() => {
    had_one = [name_of(1), name_of(2)].filter(name => Fs.files.has("{name}.xmp"))
    report = correct_blindly(folder) catch _ { return }
    expect report.sidecars_removed == had_one.filter(name => not Fs.files.has("{name}.xmp"))
    for name in had_one {
      expect report.sidecars_removed.has(name)
        or report.unread.any(file => file.name == name)
        or report.sidecars_not_removed.any(photo => photo.name == name)
    }
  }))

  expect not_removed(correct_blindly(folder)).is_empty()
  expect Fs.files.keys() == [name_of(1), name_of(2)]
}

test "of several runs at the same time, just one lists each sidecar" {
  folder = folder_with_late_sidecars()
  reports = simulate(only: [], () => tasks.map_index(3, _ => correct_blindly(folder)))
  expect reports.flat_map(report => report.sidecars_removed).sorted() == [name_of(1), name_of(2)]
  expect reports.all(report => not_removed(report).is_empty())
  expect Fs.files.keys() == [name_of(1), name_of(2)]
}

// Edits, which no run may change.

test "a sidecar that holds someone's edits is left alone, and its photo is listed" {
  folder = fake_folder(two_photos())
  _ = correct_folder(folder, one_way_walk())
  fake_edited_sidecar(folder, "day/a.jpg")

  // This edit keeps the file's size.
  Fs.files["day/b.jpg.xmp"] =
    Fs.files["day/b.jpg.xmp"].replace("DateCreated=\"2026", "DateCreated=\"1999")
  before = Fs.files
  expect unplaced(correct_folder(folder, one_way_walk())) == [
    ("day/a.jpg", :sidecar_in_use(start + 1000s)),
    ("day/b.jpg", :sidecar_in_use(start + 1060s)),
  ]
  expect Fs.files == before
}

test "a sidecar whose time was corrected by hand is neither overwritten nor removed" {
  folder = folder_with_late_sidecars()
  edited = edit_first_sidecar("T11:00", "T09:00")
  report = correct_on_walk(folder, [known_time(name_of(1), 11h)])
  expect Fs.files["IMG_0001.JPG.xmp"] == edited
  expect unplaced(report) == [(name_of(1), :sidecar_in_use(start + 11h))]
  expect times_by_name(report) == [12h]
  expect_only_the_edit_stays(folder, edited)
}

test "edits, a folder or a link with a sidecar's name stay, and are listed" {
  folder = fake_folder(numbered(no_gps([9h, 10h, 11h, 12h], 0s)))
  fake_edited_sidecar(folder, name_of(1))

  // This edit keeps the file's size.
  folder.save("{name_of(2)}.xmp", sidecar.render(start).replace("Created=\"2026", "Created=\"1999"))
  folder.make_folders("{name_of(3)}.xmp")
  folder.save("linked.xmp", sidecar.render(start))
  file_details.make_symlink("linked.xmp", "IMG_0004.JPG.xmp")
  changes = Fs.changes_tried
  report = correct_on_walk(folder)
  expect not_removed(report) == [1, 2, 3, 4].map(number => (name_of(number), RemovalProblem.in_use))
  expect report.sidecars_removed.is_empty() and Fs.changes_tried == changes
}

test "moving or renaming a photo with its sidecar is no edit" {
  folder = folder_with_late_sidecars()
  folder.make_folders("best")
  for suffix in ["", ".xmp"] {
    folder.rename_new("IMG_0001.JPG{suffix}", "best/pier.jpg{suffix}")
  }

  report = correct_on_walk(folder, [known_time("best/pier.jpg", 0s)])
  expect written_time(folder.readable, "best/pier.jpg") == start
  expect not_removed(report).is_empty()
  expect correct_blindly(folder).sidecars_removed.has("best/pier.jpg")
}

test "copying another photo's whole sidecar is no edit" {
  folder = folder_with_right_sidecars()
  before = Fs.files
  folder.save("IMG_0002.JPG.xmp", before["IMG_0001.JPG.xmp"])
  expect times_by_name(correct_on_walk(folder)) == [9h, 10h] and Fs.files == before
}

test "however a sidecar is edited, no later run changes it" (ms: u32, edits: List<Edit>) {
  folder = fake_folder(numbered(no_gps([9h], 5m)))
  correct_to = 1ms * Int(ms)
  _ = correct_folder(folder, Track.new([]), hints: [known_time(name_of(1), correct_to)])
  edited = with_edits(Fs.files["IMG_0001.JPG.xmp"], start + correct_to, edits)
  if edited == Fs.files["IMG_0001.JPG.xmp"] { return }
  Fs.files["IMG_0001.JPG.xmp"] = edited

  before = Fs.files
  for later in [correct_to, correct_to + 1h] {
    report = correct_folder(folder, Track.new([]), hints: [known_time(name_of(1), later)])
    expect Fs.files == before
    expect unplaced(report) == [(name_of(1), :sidecar_in_use(start + later))]
  }

  expect not_removed(correct_blindly(folder)) == [(name_of(1), :in_use)] and Fs.files == before
}

test "a sidecar that an editor makes during a run is never overwritten" {
  folder = fake_folder(two_photos())
  track = road_track(20m, 20s, time => time.seconds())
  (report, is_edited) = simulate(only: [], () => {
    tasks.all(() => correct_folder(folder, track), () => edit_soon("day/a.jpg.xmp"))
  })

  expect (Fs.files["day/a.jpg.xmp"] == "my edits".bytes) == is_edited
  expect placed(report).has(("day/a.jpg", 1000s)) == not is_edited
  expect written_time(folder.readable, "day/b.jpg") == start + 1060s
}

test "edits that are saved over a sidecar during a run are never removed" {
  folder = folder_with_late_sidecars()
  _ = simulate(
    only: [],
    () => tasks.all(
      () => correct_blindly(folder),
      () => {
        for _ in 0..Sim.below(30) { _ = tasks.yield_now() }
        Fs.files["IMG_0001.JPG.xmp"] = copy "my edits".bytes
      },
    ),
  )

  expect Fs.files.get("IMG_0001.JPG.xmp") == "my edits".bytes and Fs.files.size == 3
}
