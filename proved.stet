// Rules that compare two calls of the package.

import ./camera_clock { Options, Photo, Report, Segment, Track, correct_photos }
import ./src/rules { photos_in }

// A battery swap never bends the times of the photos before it. Whatever is added to the photos or
// taken from them, a segment that holds the same ones gets the same fit and the same times.
pub proof fn other_photos_are_ignored(
  some_photos: [Photo],
  other_photos: [Photo],
  track: Track,
  options: Options,
) {
  claim if correct_photos(some_photos, track, options) returns first
      and correct_photos(other_photos, track, options) returns second {
    every a in segments_in(first) {
      every b in segments_in(second) {
        if identical(photos_in(a), photos_in(b)) and a.reset == b.reset { identical(a, b) }
      }
    }
  }
}

spec fn segments_in(report: Report) -> [Segment] {
  report.cameras.flat_map(camera => camera.segments)
}
