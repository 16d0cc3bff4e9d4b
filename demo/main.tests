// A test that an importer could write, on the package's fakes.

import camera_clock { Photo, Position, TrackPoint }

test "the summary names the photo whose sidecar was left alone" with camera_clock {
  noon = Moment.from_seconds(1_777_636_800)
  pier = Position { latitude: 64.15, longitude: -21.94 }
  track = Track.new([TrackPoint { time: noon, position: pier }])
  folder = camera_clock.fake_folder([
    Photo { name: "IMG_0001.JPG", serial: "42", camera_time: noon - 90s, position: pier },
    Photo { name: "IMG_0002.JPG", serial: "42", camera_time: noon },
  ])

  camera_clock.fake_edited_sidecar(folder, "IMG_0002.JPG")
  expect describe(camera_clock.correct_folder(folder, track)) == [
    "camera 42: 1 pair, 0 contradicted, leftover error 0s",
    "  2 photos from IMG_0001.JPG: offset 90 s, drift 0.0 s a day",
    "1 placed, 1 unplaced",
    "  IMG_0002.JPG: its time is 2026-05-01T12:01:30.000Z, but its sidecar holds something else",
  ]
  expect camera_clock.written_time(folder.readable, "IMG_0001.JPG") == noon
}

test "the summary says what became of the sidecars of photos that got no time" with camera_clock {
  noon = Moment.from_seconds(1_777_636_800)
  names = ["IMG_0001.JPG", "IMG_0002.JPG"]
  folder =
    camera_clock.fake_folder(names.map(name => Photo { name, serial: "42", camera_time: noon }))
  hint = camera_clock.Hint { name: "IMG_0001.JPG", known: :time(noon) }
  _ = camera_clock.correct_folder(folder, Track.new([]), hints: [hint])
  camera_clock.fake_edited_sidecar(folder, "IMG_0002.JPG")
  expect describe(camera_clock.correct_folder(folder, Track.new([]))).last_items(2) == [
    "IMG_0001.JPG: its sidecar was removed",
    "IMG_0002.JPG: its sidecar holds something else, so it was left alone",
  ]
}
