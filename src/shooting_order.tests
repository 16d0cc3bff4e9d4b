import random
import time
import ./trips { start, to_factory_date, photo_at }

fn names_in_order(photos: [Photo]) -> List<Text> {
  in_shooting_order(photos).map(photo => photo.name)
}

// Whether these names are put in this order, when they're given backward or forward.
fn is_restored(names: [Str]) -> Bool {
  photos = names.map(name => Photo { ..photo_at(0s), name })
  expected = photos.map(photo => photo.name)
  names_in_order(photos) == expected and names_in_order(photos.reversed()) == expected
}

test "the counter orders files, whatever comes before or after it" {
  expect is_restored(["IMG_0001.JPG", "_MG_0002.CR2", "IMG_0003-edit.jpg", "IMG_0004.JPG"])
}

test "a counter that rolled over goes on from 9999" {
  expect is_restored(["DSC_9998.NEF", "DSC_9999.NEF", "DSC_0001.NEF", "DSC_0700.NEF"])
}

test "two series that use the same counters aren't shuffled together" {
  expect is_restored(["P1000001.JPG", "P1000999.JPG", "P1010001.JPG", "P1010002.JPG"])
}

test "folders come before counters, which may start again on each card" {
  expect is_restored_with_times([
    "card 9/IMG_0500.JPG",
    "Card 10/IMG_0001.JPG",
    "card 10/b/IMG_0001.JPG",
  ])
}

test "counters come before folders where the clock suits both orders" {
  expect is_restored(["b/IMG_0001.JPG", "a/IMG_0001.NEF", "b/IMG_0002.JPG", "a/IMG_0002.NEF"])
}

test "cards that share no name are taken by their counters if that leaves no jump" {
  // Nothing tells these from one card's photos that were sorted by subject.
  expect is_restored_with_times(["card 2/IMG_0001.JPG", "card 1/IMG_0101.JPG"])
}

test "other names are ordered with their numbers as numbers" {
  expect is_restored(["trip-2.jpg", "trip-010.jpg", "trip-11.jpg"])
  expect is_restored(["20261231_235900.jpg", "20270101_000100.jpg"])
  expect is_restored(["IMG_20261231_235900.jpg", "IMG_20270101_000100.jpg"])
}

test "time orders the files of one shot, and no others" {
  photos = [
    Photo { ..photo_at(1.5s), name: "IMG_0001.CR2" },
    Photo { ..photo_at(1s), name: "IMG_0001.JPG" },
    Photo { ..photo_at(0s), name: "IMG_0002.JPG" },
  ]

  expect names_in_order(photos) == ["IMG_0001.JPG", "IMG_0001.CR2", "IMG_0002.JPG"]
}

test "one camera's counter doesn't look like another's rollover" {
  photos = [
    Photo { ..photo_at(0s), name: "IMG_0100.JPG" },
    Photo { ..photo_at(0s), name: "IMG_4000.JPG" },
    Photo { ..photo_at(0s), name: "IMG_7000.JPG" },
    Photo { ..photo_at(0s), name: "IMG_9900.JPG", serial: "B" },
    Photo { ..photo_at(0s), name: "IMG_0050.JPG", serial: "B" },
  ]

  expect in_shooting_order(photos.reversed()) == photos
}

test "no photo is lost, whatever its name" (photos: List<Photo>) {
  expect names_in_order(photos).sorted() == photos.map(photo => photo.name).sorted()
}

// Whether these names, of photos that were taken a minute apart, are put in this order.
fn is_restored_with_times(names: [Text]) -> Bool {
  photos = List.filled_by(names.size, at => Photo { ..photo_at(1m * at), name: names[at] })
  in_shooting_order(photos.reversed()) == photos
}

test "a counter that rolled over is followed through more than 5,000 photos" {
  counters = List.filled_by(6000, n => (7000 + n) % 9999 + 1)
  expect is_restored_with_times(counters.map(counter => "DSC_{counter.zero_pad(4)}.NEF"))
}

test "a series that ends at 999 is followed by the next, though they share no counter" {
  expect is_restored_with_times(["P1000998.JPG", "P1000999.JPG", "P1010001.JPG", "P1010002.JPG"])
}

test "copies that lost their fractions of a second don't make a burst go backward" {
  photos = [
    Photo { ..photo_at(1.2s), name: "IMG_0001.CR2" },
    Photo { ..photo_at(1s), name: "IMG_0001.JPG" },
    Photo { ..photo_at(1.4s), name: "IMG_0002.CR2" },
    Photo { ..photo_at(1s), name: "IMG_0002.JPG" },
  ]

  expect names_in_order(photos) == ["IMG_0001.JPG", "IMG_0002.JPG", "IMG_0001.CR2", "IMG_0002.CR2"]
}

// Olympus puts the month and the day that its clock shows before the counter.
type Make = nikon | panasonic | olympus

// The name of a camera's file, after it has taken `count` others in its life.
fn stem_of(make: Make, count: Int, clock: Moment) -> Text {
  counter = (count % 9999 + 1).zero_pad(4)
  date = time.date(clock)
  match make {
    :nikon => "DSC_{counter}"
    :panasonic => "P{100 + count / 999}{(count % 999 + 1).zero_pad(4)}"
    :olympus => "P{date.month}{Int(date.day).zero_pad(2)}{counter}"
  }
}

test "a card's files go back in time where the clock did, and nowhere else" (seed: u32) {
  var rng = random.new(seed)
  make = each(Make.all)
  period = if make is :panasonic { 999 } else { 9999 }
  set_back = each(0s, 3h, -to_factory_date)
  for _ in 0..10 {
    // Up to 90 shots are taken for each one that's kept, some of them in bursts.
    (size, most_skipped) = (2 + rng.below(99), 1 + rng.below(90))
    var count = rng.below(9999), clock = start, reset_at = 1 + rng.below(size - 1)
    var stints = [List<Photo>(), List<Photo>()]
    for shot in 0..size {
      clock += if rng.below(2) == 0 { 200ms } else { 1ms * rng.below(3_600_000) }
      before = count
      count += 1 + rng.below(most_skipped)

      // Nothing can tell of a reset just where the counter starts again, as NOTES.md says.
      if shot == reset_at and count / period != before / period { reset_at += 1 }
      if shot == reset_at { clock -= set_back }

      raw = Photo { name: "{stem_of(make, count, clock)}.RAW", serial: "A", camera_time: clock }
      exported = Photo {
        ..raw,
        name: raw.name.replace("RAW", "JPG"),
        camera_time: clock.round_down(1s),
      }

      edit stint = stints[if shot >= reset_at and set_back > 0s { 1 } else { 0 }]
      stint.push(raw)
      if rng.below(2) == 0 { stint.push(exported) }
    }

    var files = stints[0] + stints[1]
    rng.shuffle(edit files)
    expect times_of(in_shooting_order(files))
      == times_of(stints[0]).sorted() + times_of(stints[1]).sorted()
  }
}

fn times_of(photos: [Photo]) -> List<Moment> { photos.map(photo => photo.camera_time) }

// How a photographer sorts one camera's files into folders.
type Sorting = by_format | by_date | by_town | at_random

test "however files are sorted into folders, a battery swap stays where it was" (seed: u32) {
  var rng = random.new(seed)
  (make, sorting) = (each(Make.all), each(Sorting.all))
  size = 2 + rng.below(40)
  reset_at = 1 + rng.below(size - 1)
  var count = rng.below(200), clock = start, town = 0, files = List<Photo>()
  for shot in 0..size {
    count += 1 + rng.below(10)
    clock = if shot == reset_at {
      start + to_factory_date
    } else {
      clock + 1s * (1 + rng.below(30_000))
    }

    if rng.below(5) == 0 { town = rng.below(10) }
    for format in ["JPG", "RAW"] {
      folder = match sorting {
        :by_format => "{format}"
        :by_date => "{time.date(clock)}"
        :by_town => "towns/{town}"
        :at_random => "{rng.below(3)}"
      }

      name = "{folder}/{stem_of(make, count, clock)}.{format}"
      files.push(Photo { name, serial: "A", camera_time: clock })
    }
  }

  var shuffled = copy files
  rng.shuffle(edit shuffled)
  expect in_shooting_order(shuffled) == files
}

// The steps back and the leaps ahead of over a year, counted apart from the code's own count.
fn backs_and_leaps(photos: [Photo]) -> (Int, Int) {
  steps = List.filled_by(max(photos.size - 1, 0), at => {
    photos[at + 1].camera_time - photos[at].camera_time
  })

  (steps.count(step => step < 0s), steps.count(step => step > 8760h))
}

// The rule in NOTES.md, for one camera whose folders are named 0, 1 and 2. It only asks the code
// for the order within a single folder.
fn expected_order(photos: [Photo]) -> List<Photo> {
  by_folder = ["0", "1", "2"].flat_map(folder => {
    in_shooting_order(photos.filter(photo => photo.name.starts_with(folder)))
  })

  is_reused = photos.any(a => photos.any(b => {
    a.name[2..10] == b.name[2..10] and a.camera_time.seconds() != b.camera_time.seconds()
  }))

  if is_reused { return by_folder }

  // The folder's digit moves to the end of the name, and back.
  together = in_shooting_order(photos.map(photo => Photo {
    ..photo,
    name: "{photo.name[2..]}{photo.name[..1]}",
  })).map(photo => Photo { ..photo, name: "{photo.name[12..]}/{photo.name[..12]}" })

  (backs, leaps) = backs_and_leaps(by_folder)
  (backs_together, leaps_together) = backs_and_leaps(together)
  if backs + leaps < backs_together + leaps_together { return by_folder }
  if backs + leaps > backs_together + leaps_together { return together }
  if leaps < leaps_together { by_folder } else { together }
}

test "each camera gets the order with fewer jumps, unless it uses a name twice" (seed: u32) {
  var rng = random.new(seed)
  for _ in 0..100 {
    cameras = ["A", "B"].map(serial => List.filled_by(rng.below(7), _ => Photo {
      name: "{rng.below(3)}/IMG_{rng.below(10)}{rng.below(2)}00.{["JPG", "RAW"][rng.below(2)]}",
      serial,
      camera_time: start + 8760h * rng.below(3) + 500ms * rng.below(4),
    }))

    expect in_shooting_order(cameras[1] + cameras[0]) == cameras.flat_map(expected_order)
  }
}
