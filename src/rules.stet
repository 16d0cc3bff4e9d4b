// The terms of the claims about a report. They call none of the code that they judge.

import time { Date }
import ./fit { Fit }
import ./hints { Facts, Hint, HintProblem, UnusedHint }
import ./photo { Photo }
import ./report { Camera, Entry, Report, Segment }
import ./segments { is_reason, is_reset }

pub spec fn photos_in(segment: Segment) -> [Photo] { segment.entries.map(entry => entry.photo) }

// Whether each serial has one camera, whose segments hold just its photos, in the order given.
pub spec fn has_each_photo_once(cameras: [Camera], photos: [Photo]) -> Bool {
  (every photo in photos {
    any camera in cameras { camera.serial == photo.serial }
  })
    and (every j in 0..cameras.size {
      every i in 0..j { cameras[i].serial < cameras[j].serial }
    })
    and every camera in cameras {
      camera.segments.size > 0
        and identical(
          camera.segments.flat_map(segment => photos_in(segment)),
          photos.filter(photo => photo.serial == camera.serial),
        )
    }
}

// Whether a camera's segments start at each reset and nowhere else, and say truly why.
pub spec fn is_split_at_resets(segments: [Segment], factory_dates: [Date]) -> Bool {
  (every segment in segments { is_one_run(segment.entries, factory_dates) })
    and (segments.size == 0 or segments[0].reset is none)
    and every at in 1..segments.size {
      follows_reset(segments[at - 1], segments[at], factory_dates)
    }
}

// Whether there are some photos, in camera-time order and with no reset among them.
pub spec fn is_one_run(entries: [Entry], factory_dates: [Date]) -> Bool {
  entries.size > 0
    and (every i in 1..entries.size {
      not is_reset(entries[i - 1].photo, entries[i].photo, factory_dates)
    })
    and every j in 0..entries.size {
      every i in 0..j { entries[i].photo.camera_time <= entries[j].photo.camera_time }
    }
}

pub spec fn follows_reset(earlier: Segment, later: Segment, factory_dates: [Date]) -> Bool {
  earlier.entries.last() is some(previous)
    and later.entries.first() is some(next)
    and later.reset is not none
    and is_reason(later.reset, previous.photo, next.photo, factory_dates)
}

// Whether the corrected times keep the order of the camera times.
pub spec fn is_in_order(entries: [Entry]) -> Bool {
  every a in entries {
    every b in entries {
      if a.photo.camera_time <= b.photo.camera_time
          and a.outcome is :placed(earlier, _)
          and b.outcome is :placed(later, _) {
        earlier <= later
      }
    }
  }
}

// Whether each photo has the time that the segment's fit gives it, unless there's no fit, the
// photo is too far off for it, or the clock was changed.
pub spec fn uses_its_fit(segment: Segment) -> Bool {
  every entry in segment.entries {
    match entry.outcome {
      :placed(moment, _) =>
        segment.fit is some(fit) and moment == fit.correct(entry.photo.camera_time)
      :unplaced(:no_pairs | :ambiguous | :known_times_conflict) => segment.fit is none
      :unplaced(reason) =>
        segment.fit is not none and reason is :beyond_reach | :out_of_range | :clock_changed
    }
  }
}

// Whether each placed photo is among photos of its segment that have a geotag or a used hint, or
// within reach of them. `facts` has an item for each entry.
pub spec fn is_near_evidence(entries: [Entry], facts: [Facts], max_reach: Duration) -> Bool {
  facts.size == entries.size and every entry in entries {
    if entry.outcome is :placed(_, _) {
      (any at, first in entries {
        has_evidence(first.photo, facts[at])
          and first.photo.camera_time - entry.photo.camera_time <= max_reach
      })
        and any at, last in entries {
          has_evidence(last.photo, facts[at])
            and entry.photo.camera_time - last.photo.camera_time <= max_reach
        }
    }
  }
}

pub spec fn has_evidence(photo: Photo, facts: Facts) -> Bool {
  photo.position is not none or facts.place is not none or facts.times.size > 0
}

// Why one of the hints can't be used with these photos, or none if it can.
pub spec fn problem_of(hint: Hint, hints: [Hint], photos: [Photo]) -> HintProblem? {
  named = photos.filter(photo => photo.name == hint.name)
  if named.size == 0 { return :no_such_photo }
  if named.any(photo => photo.serial.size == 0) { return :unread_photo }
  if named.size > 1 { return :shared_name }
  if hint.known is :place(here)
      and hints_for(hint.name, hints).any(other => other.known is :place(there) and there != here) {
    return :different_places
  }

  none
}

pub spec fn hints_for(name: Text, hints: [Hint]) -> [Hint] {
  hints.filter(hint => hint.name == name)
}

pub spec fn usable_for(name: Text, hints: [Hint], photos: [Photo]) -> [Hint] {
  hints_for(name, hints).filter(hint => problem_of(hint, hints, photos) is none)
}

// Whether just the hints that can't be used are listed, each with its reason.
pub spec fn lists_unused(unused: [UnusedHint], hints: [Hint], photos: [Photo]) -> Bool {
  (every item in unused {
    hints.has(item.hint) and problem_of(item.hint, hints, photos) == item.reason
  })
    and every hint in hints {
      if problem_of(hint, hints, photos) is not none { is_listed(hint, unused) }
    }
}

pub spec fn is_listed(hint: Hint, unused: [UnusedHint]) -> Bool {
  any item in unused { item.hint == hint }
}

// Whether each placed photo is within the tolerance of each of its known times that isn't listed.
pub spec fn keeps_known_times(
  entries: [Entry],
  hints: [Hint],
  unused: [UnusedHint],
  tolerance: Duration,
) -> Bool {
  every entry in entries {
    every hint in hints {
      if entry.outcome is :placed(moment, _)
          and hint.name == entry.photo.name
          and hint.known is :time(known)
          and not is_listed(hint, unused) {
        (moment - known).abs() <= tolerance
      }
    }
  }
}

// Whether the fit puts each photo within the tolerance of each of its known times.
pub spec fn suits_known_times(
  fit: Fit,
  photos: [Photo],
  facts: [Facts],
  tolerance: Duration,
) -> Bool {
  facts.size == photos.size and every at, photo in photos {
    every known in facts[at].times { (fit.correct(photo.camera_time) - known).abs() <= tolerance }
  }
}

// Whether each placed time is a whole millisecond in the years 0 to 9999, as a sidecar's is.
pub spec fn fits_sidecars(entries: [Entry]) -> Bool {
  every entry in entries {
    if entry.outcome is :placed(moment, _) {
      time.min_millis <= moment.ms() <= time.max_millis and moment.micros() % 1000 == 0
    }
  }
}

pub spec fn lists_no_sidecars(report: Report) -> Bool {
  report.sidecars_removed.is_empty() and report.sidecars_not_removed.is_empty()
}

// Whether a photo of this name was read and is unplaced. In a preview, that means it has no time.
pub spec fn is_unplaced_in(cameras: [Camera], name: Text) -> Bool {
  any camera in cameras {
    any segment in camera.segments {
      any entry in segment.entries { entry.photo.name == name and entry.outcome is :unplaced(_) }
    }
  }
}

// Whether `written` has the photos and hints of `planned`, apart from marks on photos whose
// sidecars weren't written.
pub spec fn only_marks_unwritten(planned: Report, written: Report) -> Bool {
  identical(written.unread, planned.unread)
    and identical(written.unused_hints, planned.unused_hints)
    and written.cameras.size == planned.cameras.size
    and every at, camera in planned.cameras { is_marked_camera(camera, written.cameras[at]) }
}

pub spec fn is_marked_camera(planned: Camera, written: Camera) -> Bool {
  identical(written, Camera { ..planned, segments: written.segments })
    and written.segments.size == planned.segments.size
    and every at, segment in planned.segments { is_marked_segment(segment, written.segments[at]) }
}

pub spec fn is_marked_segment(planned: Segment, written: Segment) -> Bool {
  identical(written, Segment { ..planned, entries: written.entries })
    and written.entries.size == planned.entries.size
    and every at, entry in planned.entries { is_marked_entry(entry, written.entries[at]) }
}

// A mark keeps the time that was worked out.
pub spec fn is_marked_entry(planned: Entry, written: Entry) -> Bool {
  identical(written.photo, planned.photo) and match written.outcome {
    :unplaced(:sidecar_in_use(time)) | :unplaced(:sidecar_not_written(time, _))
      if planned.outcome is :placed(planned_time, _) => time == planned_time
    else => written.outcome == planned.outcome
  }
}
