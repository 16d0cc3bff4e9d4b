// Corrects photos that have already been read. Nothing here touches a file.

import time
import ./fit { Fit, Pair, leftover_error }
import ./options { Options }
import ./pairing { Pairing, pair_segment }
import ./photo { Photo }
import ./report { Camera, Entry, Outcome, Reason, Report, Segment }
import ./segments { Reset, split }
import ./track { Track }

// Each camera's photos are in shooting order. Those of different cameras may be mixed.
pub fn correct_photos(photos: [Photo], track: Track, options: Options) -> Report {
  claim every camera in result.cameras {
    every segment in camera.segments { is_in_order(segment.entries) }
  }

  by_serial = photos.group_by(photo => photo.serial)
  Report {
    cameras: by_serial.keys().sorted().map(serial => {
      summarize(serial, correct_camera(by_serial[serial], track, options))
    }),
  }
}

fn correct_camera(photos: [Photo], track: Track, options: Options) -> List<Segment> {
  spec spans = split(photos, options.factory_dates)

  // A segment's times depend on its own photos, and on no others.
  claim result.size == spans.size
  claim every at, span in spans {
    identical(result[at], correct_segment(photos[span.start..span.end], span.reset, track, options))
  }

  // Within a segment, corrected times keep the order of the camera times.
  claim every segment in result { is_in_order(segment.entries) }

  split(photos, options.factory_dates).map(span => {
    correct_segment(photos[span.start..span.end], span.reset, track, options)
  })
}

spec fn is_in_order(entries: [Entry]) -> Bool {
  every a in entries {
    every b in entries {
      if a.photo.camera_time <= b.photo.camera_time
          and a.outcome is :placed(earlier, _)
          and b.outcome is :placed(later, _) {
        earlier <= later
      }
    }
  }
}

fn correct_segment(photos: [Photo], reset: Reset?, track: Track, options: Options) -> Segment {
  // Each photo has one entry.
  claim result.entries.size == photos.size
  claim every at, photo in photos { identical(result.entries[at].photo, photo) }

  // Paired or not, a photo that's placed gets its time from this segment's fit.
  claim every entry in result.entries {
    if entry.outcome is :placed(time, _) {
      result.fit is some(fit) and time == fit.correct(entry.photo.camera_time)
    }
  }

  claim is_in_order(result.entries)

  pairing = pair_segment(photos, track, options) catch why {
    reason: Reason = match why {
      :no_pairs => :no_pairs
      :ambiguous => :ambiguous
    }

    entries = photos.map(photo => Entry { photo, outcome: :unplaced(reason) })
    return Segment { reset, fit: none, entries }
  }

  entries = List.filled_by(photos.size, at => Entry {
    photo: photos[at],
    outcome: place(photos[at].camera_time, at, pairing, options.max_reach),
  })

  Segment { reset, fit: pairing.fit, entries }
}

fn place(camera_time: Moment, at: Size, pairing: Pairing, max_reach: Duration) -> Outcome {
  first = pairing.pairs[0].camera_time
  last = pairing.pairs[pairing.pairs.size - 1].camera_time
  if first - camera_time > max_reach or camera_time - last > max_reach {
    return :unplaced(:beyond_reach)
  }

  corrected = pairing.fit.correct(camera_time)
  if not (time.min_millis <= corrected.ms() <= time.max_millis) { return :unplaced(:out_of_range) }
  :placed(corrected, pairing.evidence[at])
}

fn summarize(serial: Str, take segments: List<Segment>) -> Camera {
  var fitted = List<(Fit, Pair)>(), contradicted_count = 0
  for segment in segments {
    fit = segment.fit else continue
    for entry in segment.entries {
      if entry.outcome is :placed(_, :paired(pair)) { fitted.push((fit, pair)) }
      if entry.outcome is :placed(_, :contradicted) { contradicted_count += 1 }
    }
  }

  Camera {
    serial,
    segments,
    pair_count: fitted.size,
    contradicted_count,
    leftover_error: leftover_error(fitted),
  }
}
