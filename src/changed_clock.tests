import ./correction { correct_photos }
import ./report { Reason }
import ./trips { to_factory_date, one_way_walk, photo_at }

// Geotagged photos from these seconds of the walk, by a clock that's `ahead`.
fn from_walk(seconds: [Int], ahead: Duration = 0s) -> List<Photo> {
  seconds.map(second => photo_at(1s * second + ahead, second))
}

fn usual() -> List<Photo> { from_walk([1000, 2000, 3000, 4000, 5000, 6000, 7000]) }

// Why each photo of one segment is unplaced, or none if it's placed.
fn reason_for_each(photos: [Photo], options: Options = Options {}) -> List<Reason?> {
  [segment] = correct_photos(photos, one_way_walk(), options).cameras[0].segments else {
    panic("the photos are one segment")
  }

  segment.entries.map(entry => if entry.outcome is :unplaced(reason) { reason } else { none })
}

fn repeated(count: Size, reason: Reason?) -> List<Reason?> { List.filled(count, reason) }

test "each of the three places has to be apart from both of the others" {
  expect shows_changed_clock(from_walk([1000, 1055, 1110]), one_way_walk(), Options {})
  expect not shows_changed_clock(from_walk([1000, 1045, 2000]), one_way_walk(), Options {})
  expect not shows_changed_clock(from_walk([1000, 1030, 1060, 1090]), one_way_walk(), Options {})

  wider = Options { same_place_meters: 60.0 }
  expect not shows_changed_clock(from_walk([1000, 1055, 1110]), one_way_walk(), wider)
}

test "the three places needn't include the first photo's" {
  stretch = [
    photo_at(1000s, 1030),
    photo_at(1001s, 1000),
    photo_at(1060s, 1060),
    photo_at(2000s, 2000),
  ]
  expect shows_changed_clock(stretch, one_way_walk(), Options {})
}

test "a geotag that isn't paired doesn't count as a place" {
  stretch = from_walk([1000, 2000]) + [photo_at(3000s, 9000)]
  expect not shows_changed_clock(stretch, one_way_walk(), Options {})
}

test "pairs of two stretches aren't counted together" {
  photos =
    usual() + from_walk([8000, 9000], 1h) + from_walk([20_000]) + from_walk([21_000, 22_000], 1h)
  expect reason_for_each(photos) == repeated(12, none)
}

test "two changes in a row are noticed only if one of them would place the stretch" {
  changed = usual() + from_walk([8000, 9000, 10_000], 1h)
  expect reason_for_each(changed + from_walk([11_000, 12_000], 2h))
    == repeated(7, none) + repeated(5, :clock_changed)
  expect reason_for_each(changed + from_walk([11_000, 12_000, 13_000], 2h)) == repeated(13, none)
}

test "a photo that's unplaced for another reason keeps it" {
  expect reason_for_each(from_walk([100, 200, 300], to_factory_date) + usual())
    == repeated(3, :beyond_reach) + repeated(7, none)
  expect reason_for_each(usual() + from_walk([8000, 9000, 20_000], 1h), Options { max_reach: 2h })
    == repeated(7, none) + repeated(2, :clock_changed) + repeated(1, :beyond_reach)
  expect reason_for_each(from_walk([100, 200, 300]) + from_walk([1000, 2000, 3000], 1h))
    == repeated(6, :ambiguous)
}
