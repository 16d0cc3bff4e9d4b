// Corrects photos that have already been read. Nothing here touches a file.

part proofs/correction

import time { Date }
import ./changed_clock { mark_changed_stretches, withholds_changed_stretches }
import ./fit { Fit }
import ./hints { CheckedHints, Facts, Hint, at_known_places, check_hints }
import ./leftover_error { leftover_error }
import ./options { Options }
import ./pair { Pair }
import ./pairing { Evidence, Pairing, pair_segment }
import ./photo { Photo }
import ./report { Camera, Entry, Outcome, Reason, Report, Segment }
import ./rules { is_in_order, photos_in }
import ./segments { Reset, Span, is_reset, split, tiles }
import ./track { Track }

// Each camera's photos are in shooting order. Those of different cameras may be mixed.
pub fn correct_photos(
  photos: [Photo],
  track: Track,
  options: Options,
  hints: [Hint] = [],
) -> Report {
  spec checked = check_hints(hints, photos)

  claim rules.has_each_photo_once(result.cameras, photos) and result.unread.is_empty()
  claim identical(result.unused_hints, checked.unused) and rules.lists_no_sidecars(result)
  claim every camera in result.cameras {
    rules.is_split_at_resets(camera.segments, options.factory_dates)
  }

  claim every camera in result.cameras {
    every segment in camera.segments { is_in_order(segment.entries) }
  }

  claim every camera in result.cameras {
    every segment in camera.segments {
      has_sound_times(segment, checked.about(photos_in(segment)), options)
    }
  }

  claim every camera in result.cameras {
    every segment in camera.segments {
      withholds_changed_stretches(segment, checked.about(photos_in(segment)), track, options)
    }
  }

  claim every camera in result.cameras {
    every segment in camera.segments {
      rules.keeps_known_times(segment.entries, hints, checked.unused, options.tolerance)
    }
  } by {
    keeps_unlisted_times(segment, hints, photos, options)
  }

  // A segment's times depend on its own photos and their hints, and on no others.
  claim every camera in result.cameras {
    every segment in camera.segments {
      identical(
        segment,
        correct_segment(
          photos_in(segment),
          checked.about(photos_in(segment)),
          segment.reset,
          track,
          options,
        ),
      )
    }
  }

  checked_hints = check_hints(hints, photos)
  by_serial = photos.group_by(photo => photo.serial)
  serials = by_serial.keys().sorted()
  prove every j in 0..serials.size {
    every i in 0..j { serials[i] < serials[j] }
  }

  Report {
    cameras: serials.map(serial => {
      summarize(serial, correct_camera(by_serial[serial], checked_hints, track, options))
    }),
    unused_hints: checked_hints.unused,
  }
}

fn correct_camera(
  photos: [Photo],
  hints: CheckedHints,
  track: Track,
  options: Options,
) -> List<Segment> {
  spec spans = split(photos, options.factory_dates)

  // A segment's times depend on its own photos and their hints, and on no others.
  claim result.size == spans.size
  claim every at, span in spans {
    own = photos[span.start..span.end]
    identical(result[at], correct_segment(own, hints.about(own), span.reset, track, options))
  }

  claim every segment in result {
    identical(
      segment,
      correct_segment(
        photos_in(segment),
        hints.about(photos_in(segment)),
        segment.reset,
        track,
        options,
      ),
    )
  }

  claim identical(result.flat_map(segment => photos_in(segment)), photos)
  claim rules.is_split_at_resets(result, options.factory_dates)

  // Within a segment, corrected times keep the order of the camera times.
  claim every segment in result { is_in_order(segment.entries) }
  claim every segment in result {
    has_sound_times(segment, hints.about(photos_in(segment)), options)
  }

  claim every segment in result {
    withholds_changed_stretches(segment, hints.about(photos_in(segment)), track, options)
  }

  segments = split(photos, options.factory_dates).map(span => {
    own = photos[span.start..span.end]
    correct_segment(own, hints.about(own), span.reset, track, options)
  })

  prove every at, span in spans {
    identical(photos_in(segments[at]), photos[span.start..span.end])
  }

  proof join_up(segments, spans, photos, spans.size)
  prove every at, segment in segments {
    rules.is_one_run(segment.entries, options.factory_dates)
  } by {
    has_no_reset(segment, spans[at], photos, options.factory_dates)
  }

  prove every at in 1..segments.size {
    rules.follows_reset(segments[at - 1], segments[at], options.factory_dates)
  }

  segments
}

fn correct_segment(
  photos: [Photo],
  facts: [Facts],
  reset: Reset?,
  track: Track,
  options: Options,
) -> Segment {
  require facts.size == photos.size

  claim result.reset == reset

  // Each photo has one entry.
  claim result.entries.size == photos.size
  claim every at, photo in photos { identical(result.entries[at].photo, photo) }

  claim is_in_order(result.entries)
  claim has_sound_times(result, facts, options)
  claim withholds_changed_stretches(result, facts, track, options)

  located = at_known_places(photos, facts)
  pairing = pair_segment(located, facts, track, options) catch why {
    reason: Reason = match why {
      :no_pairs => :no_pairs
      :ambiguous => :ambiguous
      :known_times_conflict => :known_times_conflict
    }

    entries = photos.map(photo => Entry { photo, outcome: :unplaced(reason) })
    return Segment { reset, fit: none, entries }
  }

  is_changed = mark_changed_stretches(located, pairing.evidence, track, options)
  entries = List.filled_by(photos.size, at => Entry {
    photo: photos[at],
    outcome: outcome_for(
      photos[at].camera_time,
      pairing.evidence[at],
      is_changed[at],
      pairing,
      options.max_reach,
    ),
  })

  Segment { reset, fit: pairing.fit, entries }
}

// Whether each placed time comes from the segment's fit, is backed by a geotag or a hint, fits in a
// sidecar, and is within the tolerance of its photo's known times.
spec fn has_sound_times(segment: Segment, facts: [Facts], options: Options) -> Bool {
  rules.uses_its_fit(segment)
    and rules.is_near_evidence(segment.entries, facts, options.max_reach)
    and rules.fits_sidecars(segment.entries)
    and every at, entry in segment.entries {
      every known in facts[at].times {
        if entry.outcome is :placed(moment, _) { (moment - known).abs() <= options.tolerance }
      }
    }
}

// Returns one photo's time by its segment's fit, or else the first reason that it can't have one.
fn outcome_for(
  camera_time: Moment,
  evidence: Evidence,
  is_changed: Bool,
  pairing: Pairing,
  max_reach: Duration,
) -> Outcome {
  first = pairing.pairs[0].camera_time
  last = pairing.pairs[pairing.pairs.size - 1].camera_time
  if first - camera_time > max_reach or camera_time - last > max_reach {
    return :unplaced(:beyond_reach)
  }

  corrected = pairing.fit.correct(camera_time)
  if not (time.min_millis <= corrected.ms() <= time.max_millis) { return :unplaced(:out_of_range) }
  if is_changed { return :unplaced(:clock_changed) }
  :placed(corrected, evidence)
}

fn summarize(serial: Str, take segments: List<Segment>) -> Camera {
  claim result.serial == serial and identical(result.segments, old segments)

  var fitted = List<(Fit, Pair)>(), contradicted_count = 0
  for segment in segments {
    fit = segment.fit else continue
    for entry in segment.entries {
      if entry.outcome is :placed(_, :paired(pair)) { fitted.push((fit, pair)) }
      if entry.outcome is :placed(_, :contradicted) { contradicted_count += 1 }
    }
  }

  Camera {
    serial,
    segments,
    pair_count: fitted.size,
    contradicted_count,
    leftover_error: leftover_error(fitted),
  }
}
