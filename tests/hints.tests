// How known places and known times place a folder's photos.

import camera_clock {
  Hint, HintProblem, Photo, Report, Track, TrackPoint, correct_folder, fake_folder,
}
import file_details
import /src/trips { start, along_road, photo_at, known_time, known_place, unplaced_reasons }
import ./helpers {
  daily_walks, meters_at, taken, untagged, no_gps, reset_at, set_forward_before_noon,
  set_forward_at_eleven, name_of, named, numbered, corrected, unplaced, changed, times_by_name,
  expect_near,
}

with camera_clock

fn with_stale_position() -> List<Photo> {
  stale = Photo { ..taken(10h, 5m), position: taken(9.5h).position }
  numbered([untagged(taken(9h, 5m)), stale, untagged(taken(11h, 5m))])
}

fn unused_in(report: Report) -> List<(Hint, HintProblem)> {
  report.unused_hints.map(item => (item.hint, item.reason))
}

// Known places.

test "a known place places a camera that has no GPS" {
  report = corrected(numbered(no_gps([9h, 10h], 5m)), [known_place(name_of(2), meters_at(10h))])
  expect times_by_name(report) == [9h, 10h] and report.cameras[0].pair_count == 1
  expect report.cameras[0].segments[0].entries.all(entry => entry.photo.position is none)
}

test "a known place stands in for a stale geotag" {
  expect times_by_name(corrected(with_stale_position())) == [8.5h, 9.5h, 10.5h]
  report = corrected(with_stale_position(), [known_place(name_of(2), meters_at(10h))])
  expect times_by_name(report) == [9h, 10h, 11h] and report.cameras[0].contradicted_count == 0
}

test "a known place can show a changed clock, as a geotag can" {
  report = corrected(set_forward_before_noon()[..10], [known_place(name_of(9), meters_at(12.25h))])
  expect unplaced(report) == changed([7, 8, 9, 10])
}

// Known times.

test "a hint places its own segment and no other" {
  photos = numbered(no_gps([9h, 10h], 5m) + no_gps([11h, 12h], reset_at(10h + 50m)))
  report = corrected(photos, [known_time(name_of(2), 10h)])
  expect times_by_name(report) == [9h, 10h]
  expect unplaced(report) == [(name_of(3), :no_pairs), (name_of(4), :no_pairs)]
  expect times_by_name(corrected(photos, [
    known_time(name_of(2), 10h),
    known_place(name_of(3), meters_at(11h)),
  ])) == [9h, 10h, 11h, 12h]
}

test "with no track, one known time gives the offset and two give the drift" {
  times = [0, 1, 2, 3].map(n => 9h + 48h * n)
  photos = numbered([0, 1, 2, 3].map(n => photo_at(times[n] + 20s * n)))
  report = corrected(
    photos,
    [known_time(name_of(1), times[0]), known_time(name_of(3), times[2])],
    Track.new([]),
  )
  expect_near(report, times, 1s)
  expect report.cameras[0].pair_count == 2
  expect times_by_name(corrected(photos, [known_time(name_of(1), times[0])], Track.new([])))
    == [0, 1, 2, 3].map(n => times[n] + 20s * n)
}

test "a known time settles which day a repeated walk was on" {
  twice = Track.new([0h, 24h].flat_map(day => List.filled_by(10h / 5s + 1, n => {
    TrackPoint { time: start + day + 8h + 5s * n, position: along_road(5 * n) }
  })))

  photos = numbered([9h, 9.5h, 10h].map(time => taken(time, 24h + 5m)) + no_gps([11h], 24h + 5m))
  expect corrected(photos, track: twice).placed().is_empty()
  report = corrected(photos, [known_time(name_of(4), 35h)], twice)
  expect times_by_name(report) == [33h, 33.5h, 34h, 35h] and report.cameras[0].pair_count == 4
}

test "a known time outranks a stale geotag" {
  report = corrected(with_stale_position(), [known_time(name_of(1), 9h)])
  expect times_by_name(report) == [9h, 10h, 11h] and report.cameras[0].contradicted_count == 1
}

test "a photo with a known time is one pair from that time, whatever its position" {
  report = corrected(with_stale_position(), [
    known_time(name_of(2), 10h),
    known_place(name_of(2), meters_at(12h)),
  ])
  expect times_by_name(report) == [9h, 10h, 11h] and report.unused_hints.is_empty()
  expect report.cameras[0].pair_count == 1 and report.cameras[0].contradicted_count == 0
  expect report.placed()[1].evidence is :paired(pair)
    and pair.is_known_time
    and pair.track_time == start + 10h
}

test "another camera's placed photo of the same moment gives a known time" {
  no_gps_camera = no_gps([10h, 11h], -7h).map(photo => Photo { ..photo, serial: "B" })
  photos = numbered([taken(9h, 5m), untagged(taken(10h, 5m))].list() + no_gps_camera)
  twin = corrected(photos).placed().first_where(photo => photo.name == name_of(2)) else {
    panic("not placed")
  }

  hint = Hint { name: name_of(3), known: :time(twin.time) }
  expect times_by_name(corrected(photos, [hint])) == [9h, 10h, 10h, 11h]
}

test "the side of a changed clock that has the known time gets the fit" {
  expect times_by_name(corrected(set_forward_at_eleven()))
    == [9h, 9.5h, 10h, 10.5h, 13h, 13.25h, 13.5h]
  report = corrected(set_forward_at_eleven(), [known_time(name_of(6), 12.25h)])
  expect times_by_name(report) == [12h, 12.25h, 12.5h]
  expect unplaced(report) == changed([1, 2, 3, 4])
}

test "known times on both sides of a changed clock leave their segment unplaced" {
  second_camera = [9.25h, 9.75h].map(time => Photo { ..taken(time, 3m), serial: "B" })
  photos = numbered(set_forward_at_eleven() + second_camera)
  report = corrected(photos, [known_time(name_of(1), 9h), known_time(name_of(6), 12.25h)])
  expect unplaced_reasons(report).map(reason => "{reason}")
    == List<Text>.filled(7, "the known times in its segment don't fit one clock")
  expect times_by_name(report) == [9.25h, 9.75h] and report.unused_hints.is_empty()
  expect report.cameras[1] == corrected(photos).cameras[1]
}

// Hints that can't be used.

test "a photo that's given different places keeps its own geotag" {
  hints = [known_place(name_of(1), meters_at(10h)), known_place(name_of(1), meters_at(11h))]
  report = corrected(numbered([taken(9h, 5m)]), hints)
  expect times_by_name(report) == [9h]
  expect unused_in(report) == hints.map(hint => (hint, HintProblem.different_places))
}

test "a hint for a file that isn't a readable photo is listed" {
  folder = fake_folder([named("a.jpg", 0s), named(".hidden.jpg", 0s)])
  folder.save("b.heic", "not a JPEG")
  file_details.chmod("a.jpg", 0o200)
  hints = ["a.jpg", ".hidden.jpg", "b.heic"].map(name => known_place(name, 0))
  expect correct_folder(folder, daily_walks(1), hints: hints).unused_hints.map(item => item.reason)
    == [:unread_photo, :no_such_photo, :unread_photo]
}

test "slips in the hints are listed, and the run goes on without them" {
  photos = numbered(no_gps([9h, 10h], 5m) + [Photo { ..untagged(taken(11h, 5m)), serial: "" }])
  slips = [
    known_time(name_of(9), 9h),
    known_place(name_of(1), meters_at(9h)),
    known_place(name_of(1), meters_at(9.5h)),
    known_time(name_of(3), 11h),
  ].list()
  report = corrected(photos, slips + [known_time(name_of(2), 10h), known_time(name_of(2), 10h)])
  expect times_by_name(report) == [9h, 10h] and report.cameras[0].pair_count == 1
  expect unused_in(report) == [
    (slips[0], :no_such_photo),
    (slips[1], :different_places),
    (slips[2], :different_places),
    (slips[3], :unread_photo),
  ]
}
