// Works out the order in which photos were taken from their names. Their times alone can't tell
// it, since sorting by time would hide every reset.

import ./photo { Photo }

// A camera's file counter goes from 9999 back to 1, or on some cameras from 999.
const counter_size = 10_000
const series_size = 1000
const year = 24h * 365

// Orders the photos by camera, and each camera's as they were taken.
pub fn in_shooting_order(photos: [Photo]) -> List<Photo> {
  claim is_permutation(result, photos)
  claim every photo in photos {
    identical(taken_by(photo.serial, result), order_camera(taken_by(photo.serial, photos)))
  }

  by_serial = photos.group_by(photo => photo.serial)
  serials = by_serial.keys().sorted()
  var ordered = List<Photo>()
  prove every j in 0..serials.size {
    every i in 0..j { serials[i] != serials[j] }
  }

  prove every photo in photos { serials.has(photo.serial) }
  for at, serial in serials {
    invariant every photo in photos {
      ordered.count_of(photo)
        == if serials[..at].has(photo.serial) { photos.count_of(photo) } else { 0 }
    }

    invariant every photo in ordered { photos.count_of(photo) > 0 }

    invariant every photo in ordered { serials[..at].has(photo.serial) }
    invariant every done in serials[..at] {
      identical(taken_by(done, ordered), order_camera(by_serial[done]))
    }

    own = order_camera(by_serial[serial])
    prove every photo in own { photo.serial == serial }
    prove identical(taken_by(serial, own), own) and taken_by(serial, ordered).size == 0
    prove every done in serials[..at] { taken_by(done, own).size == 0 }
    ordered.append(own)
  }

  ordered
}

spec fn taken_by(serial: Text, photos: [Photo]) -> [Photo] {
  photos.filter(photo => photo.serial == serial)
}

// Folders may be cards that follow each other, or may split one run of shots by format, date or
// subject. Names can't always tell which, so the order that suits the clock better is used.
fn order_camera(photos: [Photo]) -> List<Photo> {
  claim is_permutation(result, photos)

  // Unless a name is used for two shots, folders never add to a camera's jumps.
  claim if has_one_shot_per_name(photos) { jump_count(result) <= jump_count(order_folder(photos)) }
  claim if not has_one_shot_per_name(photos) { identical(result, folder_by_folder(photos)) }

  by_folder = folder_by_folder(photos)
  if has_reused_name(photos) { return by_folder }
  together = order_folder(photos)
  if (jumps_in(by_folder), leaps_in(by_folder)) < (jumps_in(together), leaps_in(together)) {
    by_folder
  } else {
    together
  }
}

spec fn has_one_shot_per_name(photos: [Photo]) -> Bool {
  every a in photos {
    every b in photos {
      if folder_and_stem(a.name).1 == folder_and_stem(b.name).1 {
        a.camera_time.round_down(1s) == b.camera_time.round_down(1s)
      }
    }
  }
}

spec fn jump_count(photos: [Photo]) -> Int {
  if photos.size < 2 { return 0 }
  step = photos[photos.size - 1].camera_time - photos[photos.size - 2].camera_time
  jump_count(photos[..photos.size - 1]) + if step < 0s or step > 8760h { 1 } else { 0 }
}

fn folder_by_folder(photos: [Photo]) -> List<Photo> {
  claim is_permutation(result, photos)

  groups = photos.group_by(photo => folder_of(photo))
  keys = groups.keys().sorted_by(folder => (natural_key(folder), folder))
  var ordered = List<Photo>()
  prove every j in 0..keys.size {
    every i in 0..j { keys[i] != keys[j] }
  }

  prove every photo in photos { keys.has(folder_of(photo)) }
  for at, key in keys {
    invariant every photo in photos {
      ordered.count_of(photo)
        == if keys[..at].has(folder_of(photo)) { photos.count_of(photo) } else { 0 }
    }

    invariant every photo in ordered { photos.count_of(photo) > 0 }

    ordered.append(order_folder(groups[key]))
  }

  ordered
}

fn folder_of(photo: Photo) -> Text { folder_and_stem(photo.name).0 }

// Whether shots from two different seconds have one name, so the counter has started again.
fn has_reused_name(photos: [Photo]) -> Bool {
  claim result == not has_one_shot_per_name(photos)

  var seconds = Map<Text, Moment>()
  for at, photo in photos {
    invariant every done in photos[..at] {
      seconds.get(folder_and_stem(done.name).1) == done.camera_time.round_down(1s)
    }

    invariant every stem, second in seconds {
      any done in photos[..at] {
        folder_and_stem(done.name).1 == stem and done.camera_time.round_down(1s) == second
      }
    }

    second = photo.camera_time.round_down(1s)
    if seconds.get_or_insert(folder_and_stem(photo.name).1, second) != second { return true }
  }

  false
}

// How a folder's names give the order of its shots.
type Numbering = counter_from(Int) | series_and_counter | whole_names

// Orders the photos as one folder's, whichever folders they're in.
fn order_folder(photos: [Photo]) -> List<Photo> {
  claim is_permutation(result, photos)

  if has_reused_counter(photos) { return ordered_by(:whole_names, photos) }
  if are_short_series(photos) { return ordered_by(:series_and_counter, photos) }

  // A gap of over half the range shows where the counter began. A narrower one may just be where
  // photos were deleted, so there the clock has to bear it out.
  (gap, after_gap) = widest_gap(photos.filter_map(photo => counter_in(photo.name)).sorted())
  from_gap = ordered_by(:counter_from(after_gap), photos)
  if gap > counter_size / 2 { return from_gap }
  from_lowest = ordered_by(:counter_from(0), photos)
  if jumps_in(from_gap) < jumps_in(from_lowest) { from_gap } else { from_lowest }
}

fn ordered_by(numbering: Numbering, photos: [Photo]) -> List<Photo> {
  claim is_permutation(result, photos)

  // A copy may have lost its fraction of a second. So time orders the files of one shot, and then
  // those of a burst that share a second.
  var ordered = photos.sorted_by(photo => {
    shot = if shot_number(photo.name, numbering) is some(number) {
      (number, natural_key(""))
    } else {
      (Int.max_value(), natural_key(folder_and_stem(photo.name).1))
    }

    (shot, photo.camera_time, file_name(photo.name), photo.name)
  })

  for next in 1..ordered.size {
    for at in reverse 1..=next {
      (before, after) = (ordered[at - 1].camera_time, ordered[at].camera_time)
      if not (before.round_down(1s) <= after < before) { break }
      ordered.swap(at - 1, at)
    }
  }

  ordered
}

fn shot_number(name: Str, numbering: Numbering) -> Int? {
  counter = try counter_in(name)
  match numbering {
    :counter_from(first) => (counter - first).floor_mod(counter_size)
    :series_and_counter => {
      series = try folder_and_stem(name).1.bytes[1..4].parse_digits(10)
      if counter < series_size { Int(series) * series_size + counter } else { none }
    }
    :whole_names => none
  }
}

// Counts the times that the clock goes back, or leaps ahead as if a reset had been undone.
fn jumps_in(photos: [Photo]) -> Int {
  claim result == jump_count(photos)

  var jumps = 0
  for at in 1..photos.size {
    invariant jumps == jump_count(photos[..min(at, photos.size)])

    if not (0s <= photos[at].camera_time - photos[at - 1].camera_time <= year) { jumps += 1 }
  }

  jumps
}

// Counts just the leaps ahead.
fn leaps_in(photos: [Photo]) -> Int {
  var leaps = 0
  for at in 1..photos.size {
    if photos[at].camera_time - photos[at - 1].camera_time > year { leaps += 1 }
  }

  leaps
}

// Whether the names are one run of numbered series that each end at 999, as where P1000999 is
// followed by P1010001. Names like P5010120 and P5020121, which have a date there, leave wide gaps.
fn are_short_series(photos: [Photo]) -> Bool {
  var shots = List<Int>()
  for photo in photos {
    if counter_in(photo.name) is none { continue }
    shots.push(shot_number(photo.name, :series_and_counter) else return false)
  }

  shots.sort()
  for at in 1..shots.size {
    if shots[at] - shots[at - 1] > series_size / 2 { return false }
  }

  true
}

// Whether two prefixes have the same counter, as P1000001 and P1010001 do. The counter alone would
// then shuffle the two series together.
fn has_reused_counter(photos: [Photo]) -> Bool {
  var prefixes = Map<Int, List<u8>>()
  for photo in photos {
    counter = counter_in(photo.name) else continue
    prefix = folder_and_stem(photo.name).1.bytes[..4].lower_ascii()
    if prefixes.get_or_insert(counter, prefix) != prefix { return true }
  }

  false
}

fn file_name(name: Str) -> Str { name.cut_last('/').1 else name }

// Splits "a/b/c.jpg" into "a/b" and "c".
fn folder_and_stem(name: Str) -> (Str, Str) {
  (before, after) = name.cut_last('/')
  if after is some(file) { (before, file.cut_last('.').0) } else { ("", name.cut_last('.').0) }
}

// Cameras name a file with four characters and a four-digit counter. The first four don't order
// the files, since IMG_0001 is followed by _MG_0002 if the color space is changed. An edited copy,
// such as IMG_0001-2, keeps its original's counter.
fn counter_in(name: Str) -> Int? {
  stem = folder_and_stem(name).1.bytes
  if stem.size < 8 or stem[..4].all(byte => byte.is_digit()) { return none }
  if stem.get(8) is some(next) and next.is_digit() { return none }
  Int(try stem[4..8].parse_digits(10))
}

// Returns the widest gap in sorted counters, and the counter after it, which is the likeliest to
// have been used first. The gap from the highest around to the lowest counts too.
fn widest_gap(counters: [Int]) -> (Int, Int) {
  lowest = counters.first() else return (0, 0)
  var widest = (lowest + counter_size - counters[counters.size - 1], lowest)
  for at in 1..counters.size {
    gap = counters[at] - counters[at - 1]
    if gap > widest.0 { widest = (gap, counters[at]) }
  }

  widest
}

// A key that puts "day 9" before "day 10". A number compares by its length and then its digits.
fn natural_key(text: Str) -> List<(Int, List<u8>)> {
  var key = List<(Int, List<u8>)>()
  for run in text.bytes.chunks_by(byte => byte.is_digit()) {
    if run[0].is_digit() {
      digits = run[run.skip(0, "0")..]
      key.push((digits.size, copy digits))
    } else {
      key.push((Int.max_value(), run.lower_ascii()))
    }
  }

  key
}
