import random
import ./correction { correct_photos }
import ./options { Options }
import ./report { Camera, Outcome }
import ./track { Track, TrackPoint }
import ./trips { along_road, one_way_walk, photo_at, known_place, known_time }

fn named(name: Str, serial: Str = "A") -> Photo { Photo { ..photo_at(0s), name, serial } }

fn unused(hints: [Hint], photos: [Photo]) -> List<(Hint, Text)> {
  check_hints(hints, photos).unused.map(item => (item.hint, "{item.reason}"))
}

test "a name has to be exactly the photo's" {
  hint = known_place(each("a.jpg", "day/A.JPG", "day/a", ""), 0)
  expect unused([hint], [named("day/a.jpg")]) == [(hint, "no photo has that name")]
}

test "each unused hint is listed once, in the order given, with the first reason that applies" {
  photos = [named("a"), named("b"), named("b", "B"), named("c"), named("c", "")]
  hints = ["c", "a", "d", "b"].flat_map(name => [known_place(name, 1), known_place(name, 0)].list())
  expect unused(hints + hints.reversed(), photos) == [
    (known_place("c", 1), "that photo couldn't be read"),
    (known_place("c", 0), "that photo couldn't be read"),
    (known_place("a", 1), "that photo was given different places"),
    (known_place("a", 0), "that photo was given different places"),
    (known_place("d", 1), "no photo has that name"),
    (known_place("d", 0), "no photo has that name"),
    (known_place("b", 1), "several photos have that name"),
    (known_place("b", 0), "several photos have that name"),
  ]
}

test "the same place given twice isn't two places" {
  photos = [named("a"), named("b")]
  checked = check_hints([known_place("a", 5), known_place("a", 5)], photos)
  expect checked.unused.is_empty()
  expect checked.about(photos) == [Facts { place: along_road(5) }, Facts {}]
}

// Up to a dozen photos of the walk, from two cameras that reset. A few have no serial, a name
// that's taken or a stale position. Some of the hints are off, and some name no photo.
fn draw(edit rng: random.Rng) -> (List<Photo>, List<Hint>) {
  var ahead = 0s
  photos = List.filled_by(rng.below(13), n => {
    if rng.below(5) == 0 { ahead -= 5h }
    meters: Int? = if rng.below(2) == 0 { none } else { 1000 * n + [0, 0, 0, 500][rng.below(4)] }
    Photo {
      ..photo_at(1000s * n + ahead, meters),
      name: "{if rng.below(12) == 0 { 0 } else { n }}",
      serial: if rng.below(12) == 0 { "" } else { ["A", "A", "B"][rng.below(3)] },
    }
  })

  hints = List.filled_by(rng.below(12), _ => {
    n = rng.below(photos.size + 1)
    second = 1000 * n + [0, 0, 0, 50, 130][rng.below(5)]
    if rng.below(2) == 0 { known_place("{n}", second) } else { known_time("{n}", 1s * second) }
  })

  (photos, hints)
}

// A plain model of which hints are unused. Each is listed once, in the order given, with the first
// of these reasons that applies to it.
fn plain_unused(hints: [Hint], photos: [Photo]) -> List<UnusedHint> {
  var listed = List<UnusedHint>()
  for hint in hints {
    same_name = photos.filter(photo => photo.name == hint.name)
    var places = List<Position>()
    for other in hints {
      if other.name == hint.name and other.known is :place(given) { places.push_unique(given) }
    }

    reasons: List<(Bool, HintProblem)> = [
      (same_name.is_empty(), :no_such_photo),
      (same_name.any(photo => photo.serial == ""), :unread_photo),
      (same_name.size > 1, :shared_name),
      (hint.known is :place(_) and places.size > 1, :different_places),
    ]

    if reasons.first_where(it => it.0) is some((_, reason)) {
      listed.push_unique(UnusedHint { hint, reason })
    }
  }

  listed
}

test "drawn hints give the same times in any order, when repeated, and without the unused ones" (
  seed: u32,
) {
  var rng = random.new(seed)
  track = one_way_walk()
  for _ in 0..20 {
    (photos, hints) = draw(edit rng)
    report = correct_photos(photos, track, Options {}, hints)
    expect report.unused_hints == plain_unused(hints, photos)

    var mixed = hints + hints.filter(_ => rng.below(2) == 0)
    rng.shuffle(edit mixed)
    expect correct_photos(photos, track, Options {}, mixed).cameras == report.cameras

    usable = hints.filter(hint => not report.unused_hints.any(item => item.hint == hint))
    expect correct_photos(photos, track, Options {}, usable).cameras == report.cameras
  }
}

fn outcomes(camera: Camera) -> List<Outcome> {
  camera.segments.flat_map(segment => segment.entries.map(entry => entry.outcome))
}

test "drawn geotags give the same answers as known places" (seed: u32) {
  var rng = random.new(seed)
  track = one_way_walk()
  for _ in 0..20 {
    drawn = draw(edit rng).0
    photos = List.filled_by(drawn.size, at => Photo { ..drawn[at], name: "{at}", serial: "A" })
    hints = photos.filter_map(photo => Hint { name: photo.name, known: :place(try photo.position) })
    moved = photos.map(photo => Photo {
      ..photo,
      position: if photo.position is none or rng.below(2) == 0 { none } else { along_road(77) },
    })

    expect correct_photos(moved, track, Options {}, hints).cameras.map(outcomes)
      == correct_photos(photos, track, Options {}).cameras.map(outcomes)
  }
}

test "any photos, hints, track and options give a report that keeps to the known times" (
  shots: List<(Photo, List<Known>)>,
  points: List<TrackPoint>,
  options: Options,
) {
  photos = List.filled_by(shots.size, at => Photo { ..shots[at].0, name: "{at}", serial: "A" })
  hints = List
    .filled_by(shots.size, at => shots[at].1.map(known => Hint { name: "{at}", known }))
    .flat_map(own => own)
  report = correct_photos(photos, Track.new(points), options, hints)
  expect report.placed().size + report.unplaced().size == photos.size
  for photo in report.placed() {
    for hint in hints {
      if hint.name == photo.name and hint.known is :time(time) {
        expect (photo.time - time).abs() <= options.tolerance
      }
    }
  }
}
