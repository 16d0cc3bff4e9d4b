import ./trips { photo_at }

fn names_in_order(photos: [Photo]) -> List<Text> {
  in_shooting_order(photos).map(photo => photo.name)
}

// Whether these names are put in this order, when they're given backward or forward.
fn is_restored(names: [Str]) -> Bool {
  photos = names.map(name => Photo { ..photo_at(0s), name })
  expected = photos.map(photo => photo.name)
  names_in_order(photos) == expected and names_in_order(photos.reversed()) == expected
}

test "the counter orders files, whatever comes before or after it" {
  expect is_restored(["IMG_0001.JPG", "_MG_0002.CR2", "IMG_0003-edit.jpg", "IMG_0004.JPG"])
}

test "a counter that rolled over goes on from 9999" {
  expect is_restored(["DSC_9998.NEF", "DSC_9999.NEF", "DSC_0001.NEF", "DSC_0700.NEF"])
}

test "two series that use the same counters aren't shuffled together" {
  expect is_restored(["P1000001.JPG", "P1000999.JPG", "P1010001.JPG", "P1010002.JPG"])
}

test "folders come before counters, which may start again on each card" {
  expect is_restored(["card 9/IMG_0500.JPG", "Card 10/IMG_0001.JPG", "card 10/b/IMG_0001.JPG"])
}

test "other names are ordered with their numbers as numbers" {
  expect is_restored(["trip-2.jpg", "trip-010.jpg", "trip-11.jpg"])
  expect is_restored(["20261231_235900.jpg", "20270101_000100.jpg"])
  expect is_restored(["IMG_20261231_235900.jpg", "IMG_20270101_000100.jpg"])
}

test "time orders the files of one shot, and no others" {
  photos = [
    Photo { ..photo_at(1.5s), name: "IMG_0001.CR2" },
    Photo { ..photo_at(1s), name: "IMG_0001.JPG" },
    Photo { ..photo_at(0s), name: "IMG_0002.JPG" },
  ]

  expect names_in_order(photos) == ["IMG_0001.JPG", "IMG_0001.CR2", "IMG_0002.JPG"]
}

test "one camera's counter doesn't look like another's rollover" {
  photos = [
    Photo { ..photo_at(0s), name: "IMG_0100.JPG" },
    Photo { ..photo_at(0s), name: "IMG_4000.JPG" },
    Photo { ..photo_at(0s), name: "IMG_7000.JPG" },
    Photo { ..photo_at(0s), name: "IMG_9900.JPG", serial: "B" },
    Photo { ..photo_at(0s), name: "IMG_0050.JPG", serial: "B" },
  ]

  expect in_shooting_order(photos.reversed()) == photos
}

test "no photo is lost, whatever its name" (photos: List<Photo>) {
  expect names_in_order(photos).sorted() == photos.map(photo => photo.name).sorted()
}

// Whether these names, of photos that were taken a minute apart, are put in this order.
fn is_restored_with_times(names: [Text]) -> Bool {
  photos = List.filled_by(names.size, at => Photo { ..photo_at(1m * at), name: names[at] })
  in_shooting_order(photos.reversed()) == photos
}

test "a counter that rolled over is followed through more than 5,000 photos" {
  counters = List.filled_by(6000, n => (7000 + n) % 9999 + 1)
  expect is_restored_with_times(counters.map(counter => "DSC_{counter.zero_pad(4)}.NEF"))
}

test "a series that ends at 999 is followed by the next, though they share no counter" {
  expect is_restored_with_times(["P1000998.JPG", "P1000999.JPG", "P1010001.JPG", "P1010002.JPG"])
}

test "copies that lost their fractions of a second don't make a burst go backward" {
  photos = [
    Photo { ..photo_at(1.2s), name: "IMG_0001.CR2" },
    Photo { ..photo_at(1s), name: "IMG_0001.JPG" },
    Photo { ..photo_at(1.4s), name: "IMG_0002.CR2" },
    Photo { ..photo_at(1s), name: "IMG_0002.JPG" },
  ]

  expect names_in_order(photos) == ["IMG_0001.JPG", "IMG_0002.JPG", "IMG_0001.CR2", "IMG_0002.CR2"]
}
