// Helpers for the tests of whole folders, here and in camera_clock.tests.

import camera_clock {
  Hint, Photo, Position, Reason, Report, Track, TrackPoint, correct_folder, correct_photos,
  fake_folder, preview_folder, written_time,
}
import /src/folder { read_folder }
import /src/trips { start, to_factory_date, beside_road, photo_at }

with camera_clock

// The track, and photos of it.

// Each day's walk goes north at a meter a second from 8:00 to 18:00, and is 2 km east of the last.
pub fn daily_walks(days: Size) -> Track {
  times = List.filled_by(days, day => List.filled_by(10h / 5s + 1, n => 24h * day + 8h + 5s * n))
  Track.new(times.flat_map(day => day.map(time => TrackPoint {
    time: start + time,
    position: place_on_walks(time),
  })))
}

// Where those walks were at this time.
pub fn place_on_walks(time: Duration) -> Position {
  beside_road((time % 24h - 8h).float_seconds(), 2000.0 * F64(time / 24h))
}

// How far along the road the first day's walk was at this time.
pub fn meters_at(time: Duration) -> Int { (time - 8h).seconds() }

// A geotagged photo from this time of the first day, by a clock that's `ahead`.
pub fn taken(time: Duration, ahead: Duration = 0s) -> Photo {
  photo_at(time + ahead, meters_at(time))
}

pub fn untagged(photo: Photo) -> Photo { Photo { ..photo, position: none } }

pub fn no_gps(times: [Duration], ahead: Duration) -> List<Photo> {
  times.map(time => untagged(taken(time, ahead)))
}

// How far ahead a clock is if it starts from 2000-01-01 at this time of day.
pub fn reset_at(time: Duration) -> Duration { to_factory_date - time }

pub fn morning() -> List<Photo> {
  [taken(9h), taken(9.5h), untagged(taken(9.75h)), taken(10h), taken(10.5h), taken(11h)]
}

// The clock is an hour ahead from the eighth photo on. Three of those four have geotags.
pub fn set_forward_before_noon() -> List<Photo> {
  afternoon = [taken(12h, 1h), untagged(taken(12.25h, 1h)), taken(12.5h, 1h), taken(13h, 1h)]
  numbered(morning() + [untagged(taken(11h + 10m))] + afternoon)
}

// The clock is an hour ahead from the fifth photo on. Only two of those three have geotags.
pub fn set_forward_at_eleven() -> List<Photo> {
  afternoon = [taken(12h, 1h), untagged(taken(12.25h, 1h)), taken(12.5h, 1h)]
  numbered([9h, 9.5h, 10h, 10.5h].map(time => taken(time)) + afternoon)
}

// Names.

pub fn name_of(number: Int) -> Text { "IMG_{number.zero_pad(4)}.JPG" }

pub fn named(name: Str, clock: Duration, meters: Int? = none) -> Photo {
  Photo { ..photo_at(clock, meters), name }
}

// Gives the photos names that count up, such as IMG_0001.JPG.
pub fn numbered(photos: [Photo], folder: Str = "", first: Int = 1) -> List<Photo> {
  List.filled_by(photos.size, at => Photo { ..photos[at], name: "{folder}{name_of(first + at)}" })
}

// A run, and what its report says.

// Corrects a folder of these photos. Checks that a preview and `correct_photos` say the same, and
// that just the placed photos have sidecars, each with its own time.
pub fn corrected(photos: [Photo], hints: [Hint] = [], track: Track = daily_walks(1)) -> Report {
  folder = fake_folder(photos)

  // A test has only one fake folder, so an earlier call may have left sidecars in it.
  for name in Fs.files.keys().filter(name => name.ends_with(".xmp")) { folder.remove(name) }
  preview = preview_folder(folder.readable, track, hints: hints)
  report = correct_folder(folder, track, hints: hints)
  expect report == preview
  expect correct_photos(read_folder(folder.readable).photos, track, hints: hints).cameras
    == report.cameras
  for photo in report.placed() {
    expect written_time(folder.readable, photo.name) == photo.time
  }

  for photo in report.unplaced() { expect written_time(folder.readable, photo.name) is none }
  report
}

pub fn placed(report: Report) -> List<(Text, Duration)> {
  report.placed().map(photo => (photo.name, photo.time - start))
}

pub fn unplaced(report: Report) -> List<(Text, Reason)> {
  report.unplaced().map(photo => (photo.name, photo.reason))
}

// What `unplaced` lists for the photos with these numbers, if their clock was changed.
pub fn changed(numbers: [Int]) -> List<(Text, Reason)> {
  numbers.map(number => (name_of(number), Reason.clock_changed))
}

// The placed photos' times, in order of their names.
pub fn times_by_name(report: Report) -> List<Duration> {
  report.placed().sorted_by(photo => photo.name[..]).map(photo => photo.time - start)
}

pub fn expect_near(report: Report, times: [Duration], within: Duration) {
  expect times_by_name(report).size == times.size
  for at, time in times_by_name(report) { expect (time - times[at]).abs() <= within }
}

// How many photos each of the first camera's segments has.
pub fn segment_sizes(report: Report) -> List<Int> {
  report.cameras[0].segments.map(segment => segment.entries.size)
}
