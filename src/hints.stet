// What the photographer knows about single photos, and which of it can be used.

import ./photo { Photo, Position }
import ./rules { has_evidence, hints_for, is_listed, lists_unused, problem_of, usable_for }

// A place stands in for the photo's geotag. A time is the true moment when it was taken.
pub type Known = place(Position) | time(Moment)

// `name` is the photo's name, exactly as the report gives it.
pub data Hint { name: Text, known: Known }

// Why a hint couldn't be used. If several apply, it's the first.
pub type HintProblem = no_such_photo | unread_photo | shared_name | different_places

HintProblem is Shown {
  fn text(self) -> Text {
    match self {
      :no_such_photo => "no photo has that name"
      :unread_photo => "that photo couldn't be read"
      :shared_name => "several photos have that name"
      :different_places => "that photo was given different places"
    }
  }
}

pub data UnusedHint { hint: Hint, reason: HintProblem }

// `used` is by the photo's name. `unused` is in the order given, and has no hint twice.
pub data CheckedHints { used: Map<Text, List<Hint>>, unused: List<UnusedHint> }

pub fn check_hints(hints: [Hint], photos: [Photo]) -> CheckedHints {
  claim lists_unused(result.unused, hints, photos)
  claim every hint in hints {
    is_listed(hint, result.unused)
      or any used in result.used_for(hint.name) { identical(used, hint) }
  }

  claim every name: Text {
    identical(result.used_for(name), usable_for(name, hints, photos))
  }

  hints_by_name = hints.group_by(hint => hint.name)
  photos_by_name = photos.group_by(photo => photo.name)

  var used = List<Hint>(), unused = List<UnusedHint>()
  for at, hint in hints {
    invariant every name: Text {
      identical(
        hints_for(name, used),
        hints_for(name, hints[..at]).filter(done => problem_of(done, hints, photos) is none),
      )
    }

    invariant every item in unused {
      hints.has(item.hint) and problem_of(item.hint, hints, photos) == item.reason
    }

    invariant every done in hints[..at] {
      if problem_of(done, hints, photos) is not none { is_listed(done, unused) }
    }

    problem = if photos_by_name.get(hint.name) is some(named) {
      problem_with(hint, hints_by_name[hint.name], named)
    } else {
      HintProblem.no_such_photo
    }

    prove problem == problem_of(hint, hints, photos)
    if problem is some(reason) { unused.push(UnusedHint { hint, reason }) } else { used.push(hint) }
  }

  CheckedHints { used: used.group_by(hint => hint.name), unused: without_repeats(unused) }
}

// `hints` and `photos` are all those that have the hint's name.
fn problem_with(hint: Hint, hints: [Hint], photos: [Photo]) -> HintProblem? {
  if photos.any(photo => photo.serial.is_empty()) { return :unread_photo }
  if photos.size > 1 { return :shared_name }
  if hint.known is :place(_) and hints.any(other => other.known is :place(_) and other != hint) {
    return :different_places
  }

  none
}

// A position can't be a Set's key, so each hint is compared with the others of its name.
fn without_repeats(unused: [UnusedHint]) -> List<UnusedHint> {
  claim every item in unused { result.has(item) }
  claim every item in result { unused.has(item) }

  var kept = List<UnusedHint>(), seen = Map<Text, List<UnusedHint>>()
  for item in unused {
    invariant every _, items in seen {
      every earlier in items { kept.has(earlier) }
    }

    edit same_name = seen.get_or_insert(item.hint.name, [])
    if same_name.has(item) { continue }
    same_name.push(item)
    kept.push(item)
  }

  kept
}

// `check_hints` only sees the photos that were read. This gives the others' hints their reason.
pub fn explain_unread(unused: [UnusedHint], unread_names: Set<Text>) -> List<UnusedHint> {
  unused.map(item => UnusedHint {
    hint: item.hint,
    reason: if unread_names.has(item.hint.name) { :unread_photo } else { item.reason },
  })
}

// What the used hints say about one photo.
pub data Facts { place: Position? = none, times: List<Moment> = [] }

// Returns an item for each photo.
pub fn CheckedHints.about(self, photos: [Photo]) -> List<Facts> {
  claim result.size == photos.size
  claim every at, photo in photos { identical(result[at], facts_in(@used_for(photo.name))) }

  photos.map(photo => facts_in(@used_for(photo.name)))
}

pub fn CheckedHints.used_for(self, name: Str) -> [Hint] {
  if @used.get(name) is some(own) { own } else { [] }
}

fn facts_in(hints: [Hint]) -> Facts {
  claim every hint in hints {
    if hint.known is :time(known) { result.times.has(known) }
  }

  claim if hints.size == 0 { result.place is none and result.times.size == 0 }

  places = hints.filter_map(hint => if hint.known is :place(place) { place } else { none })
  times = hints.filter_map(hint => if hint.known is :time(time) { time } else { none })
  Facts { place: places.first(), times }
}

// Returns the photos with their known places as their positions. A photo with a known time gets
// none, since the track has no say about it.
pub fn at_known_places(photos: [Photo], facts: [Facts]) -> List<Photo> {
  require facts.size == photos.size

  claim result.size == photos.size
  claim every at, photo in photos {
    result[at].camera_time == photo.camera_time
      and has_evidence(result[at], facts[at]) == has_evidence(photo, facts[at])
  }

  List.filled_by(photos.size, at => Photo {
    ..photos[at],
    position: if facts[at].times.is_empty() {
      facts[at].place else photos[at].position
    } else {
      none
    },
  })
}
