import file_details
import ./src/trips { start, one_way_walk, photo_at }

with camera_clock

fn named(name: Str, clock: Duration, meters: Int? = none) -> Photo {
  Photo { ..photo_at(clock, meters), name }
}

fn placed(report: Report) -> List<(Text, Duration)> {
  report.placed().map(photo => (photo.name, photo.time - start))
}

fn unplaced(report: Report) -> List<(Text, Reason)> {
  report.unplaced().map(photo => (photo.name, photo.reason))
}

test "a folder's photos are split in shooting order" {
  folder = fake_folder([
    named("100/IMG_9999.JPG", 5h, 1000),
    named("100/IMG_0001.JPG", 5h + 500s),
    named("101/IMG_0002.jpeg", 1h),
    named("101/IMG_0003.JPG", 1h + 500s, 3000),
  ])

  before = Fs.files
  expect placed(preview_folder(folder.readable, one_way_walk())) == [
    ("100/IMG_9999.JPG", 1000s),
    ("100/IMG_0001.JPG", 1500s),
    ("101/IMG_0002.jpeg", 2500s),
    ("101/IMG_0003.JPG", 3000s),
  ]
  expect Fs.files == before
}

test "files that can't be read are listed, and the rest are placed" {
  folder = fake_folder([
    named("a.jpg", 0s, 1000),
    named("b.jpg", 1s),
    Photo { ..named("c.jpg", 2s), serial: "" },
  ])

  folder.save("d.heic", "not a JPEG")
  file_details.chmod("b.jpg", 0o200)
  report = preview_folder(folder.readable, one_way_walk())
  expect placed(report) == [("a.jpg", 1000s)]
  expect unplaced(report) == [
    ("b.jpg", :unreadable(:denied)),
    ("c.jpg", :bad_file(:no_serial)),
    ("d.heic", :bad_file(:unsupported_format)),
  ]
}

test "hidden files and files that aren't photos are passed over" {
  names = [".trash/a.jpg", "day/._a.jpg", "notes.txt", "jpg", "folder.jpg/notes.txt"]
  folder = fake_folder(names.map(name => named(name, 0s, 1000)))
  expect preview_folder(folder.readable, one_way_walk()) == Report { cameras: [] }
}

test "a folder that can't be listed is a failure" {
  folder = fake_folder([named("day/a.jpg", 0s, 1000)])
  Fs.denied.push("day")
  expect preview_folder(folder.readable, one_way_walk()) fails io.Error { reason: :denied, .. }
}
