// Works out the order in which photos were taken from their names. Their times can't tell it,
// since sorting by time would hide every reset.

import ./photo { Photo }

// A camera's file counter goes from 9999 back to 1.
const counter_size = 10_000

// Orders each camera's photos by folder and then by file.
pub fn in_shooting_order(photos: [Photo]) -> List<Photo> {
  claim is_permutation(result, photos)

  groups = photos.group_by(photo => group_of(photo))
  keys = groups.keys().sorted_by(((serial, folder)) => (serial, natural_key(folder), folder))
  var ordered = List<Photo>()
  prove every j in 0..keys.size {
    every i in 0..j { keys[i] != keys[j] }
  }

  prove every photo in photos { keys.has(group_of(photo)) }
  for at, key in keys {
    invariant every photo in photos {
      ordered.count_of(photo)
        == if keys[..at].has(group_of(photo)) { photos.count_of(photo) } else { 0 }
    }

    invariant every photo in ordered { photos.count_of(photo) > 0 }

    ordered.append(order_folder(groups[key]))
  }

  ordered
}

fn group_of(photo: Photo) -> (Text, Text) { (photo.serial, copy folder_and_stem(photo.name).0) }

// The files of one shot are ordered by time, since a copy may have lost its fraction of a second.
fn order_folder(photos: [Photo]) -> List<Photo> {
  claim is_permutation(result, photos)

  first_counter = first_of(photos.filter_map(photo => counter_in(photo.name)))
  uses_counters = not has_reused_counter(photos)
  photos.sorted_by(photo => {
    shot = if uses_counters and counter_in(photo.name) is some(counter) {
      ((counter - first_counter).floor_mod(counter_size), natural_key(""))
    } else {
      (counter_size, natural_key(folder_and_stem(photo.name).1))
    }

    (shot, photo.camera_time, photo.name)
  })
}

// Whether two prefixes have the same counter, as where P1000999 is followed by P1010001. The
// counter alone would then shuffle the two series together.
fn has_reused_counter(photos: [Photo]) -> Bool {
  var prefixes = Map<Int, List<u8>>()
  for photo in photos {
    counter = counter_in(photo.name) else continue
    prefix = folder_and_stem(photo.name).1.bytes[..4].lower_ascii()
    if prefixes.get_or_insert(counter, prefix) != prefix { return true }
  }

  false
}

// Splits "a/b/c.jpg" into "a/b" and "c".
fn folder_and_stem(name: Str) -> (Str, Str) {
  (before, after) = name.cut_last('/')
  if after is some(file) { (before, file.cut_last('.').0) } else { ("", name.cut_last('.').0) }
}

// Cameras name a file with four characters and a four-digit counter. The first four don't order
// the files, since IMG_0001 is followed by _MG_0002 if the color space is changed. An edited copy,
// such as IMG_0001-2, keeps its original's counter.
fn counter_in(name: Str) -> Int? {
  stem = folder_and_stem(name).1.bytes
  if stem.size < 8 or stem[..4].all(byte => byte.is_digit()) { return none }
  if stem.get(8) is some(next) and next.is_digit() { return none }
  Int(try stem[4..8].parse_digits(10))
}

// Returns the counter that was used first. That's the lowest, unless a gap of over half the range
// shows that the counter rolled over.
fn first_of(counters: [Int]) -> Int {
  sorted = counters.sorted()
  for at in 1..sorted.size {
    if sorted[at] - sorted[at - 1] > counter_size / 2 { return sorted[at] }
  }

  0
}

// A key that puts "day 9" before "day 10". A number compares by its length and then its digits.
fn natural_key(text: Str) -> List<(Int, List<u8>)> {
  var key = List<(Int, List<u8>)>()
  for run in text.bytes.chunks_by(byte => byte.is_digit()) {
    if run[0].is_digit() {
      digits = run[run.skip(0, "0")..]
      key.push((digits.size, copy digits))
    } else {
      key.push((Int.max_value(), run.lower_ascii()))
    }
  }

  key
}
