import ./trips { along_road, photo_at }

fn named(name: Str, serial: Str = "A") -> Photo { Photo { ..photo_at(0s), name, serial } }

fn place(name: Str, meters: Int) -> Hint { Hint { name, known: :place(along_road(meters)) } }

fn unused(hints: [Hint], photos: [Photo]) -> List<(Hint, Text)> {
  check_hints(hints, photos).unused.map(item => (item.hint, "{item.reason}"))
}

test "a name has to be exactly the photo's" {
  hint = place(each("a.jpg", "day/A.JPG", "day/a", ""), 0)
  expect unused([hint], [named("day/a.jpg")]) == [(hint, "no photo has that name")]
}

test "each unused hint is listed once, in the order given, with the first reason that applies" {
  photos = [named("a"), named("b"), named("b", "B"), named("c"), named("c", "")]
  hints = ["c", "a", "d", "b"].flat_map(name => [place(name, 1), place(name, 0)].list())
  expect unused(hints + hints.reversed(), photos) == [
    (place("c", 1), "that photo couldn't be read"),
    (place("c", 0), "that photo couldn't be read"),
    (place("a", 1), "that photo was given different places"),
    (place("a", 0), "that photo was given different places"),
    (place("d", 1), "no photo has that name"),
    (place("d", 0), "no photo has that name"),
    (place("b", 1), "several photos have that name"),
    (place("b", 0), "several photos have that name"),
  ]
}

test "the same place given twice isn't two places" {
  photos = [named("a"), named("b")]
  checked = check_hints([place("a", 5), place("a", 5)], photos)
  expect checked.unused.is_empty()
  expect checked.about(photos) == [Facts { place: along_road(5) }, Facts {}]
}
