// Rules that compare two calls of the package.

import ./camera_clock { Hint, Options, Photo, Report, Segment, Track, correct_photos }
import ./src/hints { check_hints }
import ./src/rules { hints_for, photos_in, problem_of, usable_for }

// A battery swap never bends the times of the photos before it. Whatever is added to the photos or
// taken from them, a segment that holds the same ones gets the same fit and the same times.
pub proof fn other_photos_are_ignored(
  some_photos: [Photo],
  other_photos: [Photo],
  track: Track,
  options: Options,
) {
  claim if correct_photos(some_photos, track, options) returns first
      and correct_photos(other_photos, track, options) returns second {
    every a in segments_in(first) {
      every b in segments_in(second) {
        if identical(photos_in(a), photos_in(b)) and a.reset == b.reset { identical(a, b) }
      }
    }
  }

  only_own_usable_hints_count(some_photos, other_photos, [], [], track, options)
}

// The same with hints. Of those, only the ones that a segment's own photos can use matter to it.
pub proof fn only_own_usable_hints_count(
  some_photos: [Photo],
  other_photos: [Photo],
  some_hints: [Hint],
  other_hints: [Hint],
  track: Track,
  options: Options,
) {
  claim if correct_photos(some_photos, track, options, some_hints) returns first
      and correct_photos(other_photos, track, options, other_hints) returns second {
    every a in segments_in(first) {
      every b in segments_in(second) {
        if identical(photos_in(a), photos_in(b))
            and a.reset == b.reset
            and (every photo in photos_in(a) {
              identical(
                usable_for(photo.name, some_hints, some_photos),
                usable_for(photo.name, other_hints, other_photos),
              )
            }) {
          identical(a, b)
        }
      }
    }
  }

  prove every own: [Photo] {
    if (every photo in own {
      identical(
        usable_for(photo.name, some_hints, some_photos),
        usable_for(photo.name, other_hints, other_photos),
      )
    }) {
      identical(
        check_hints(some_hints, some_photos).about(own),
        check_hints(other_hints, other_photos).about(own),
      )
    }
  }
}

// Nor can a hint for one name change which of those for another can be used.
pub proof fn other_names_are_ignored(
  name: Text,
  some_hints: [Hint],
  other_hints: [Hint],
  photos: [Photo],
) {
  require identical(hints_for(name, some_hints), hints_for(name, other_hints))

  claim identical(usable_for(name, some_hints, photos), usable_for(name, other_hints, photos))

  filter_same(
    hints_for(name, some_hints),
    hint => problem_of(hint, some_hints, photos) is none,
    hint => problem_of(hint, other_hints, photos) is none,
  )
}

spec fn segments_in(report: Report) -> [Segment] {
  report.cameras.flat_map(camera => camera.segments)
}
