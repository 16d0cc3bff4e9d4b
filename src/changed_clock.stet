// Finds the photos that their segment's fit doesn't suit, because the clock was changed in a way
// that starts no segment: it was set forward, or set back by less than the time between two photos.

import ./hints { Facts, at_known_places }
import ./options { Options }
import ./pairing { Evidence, pair_by_track, pair_segment }
import ./photo { Photo, Position }
import ./report { Segment }
import ./rules { photos_in }
import ./track { Track, has_three_apart }

// A stretch is all the photos between two neighboring paired ones, or before the first, or after
// the last.
spec fn is_stretch(evidence: [Evidence], start: Int, end: Int) -> Bool {
  0 <= start < end <= evidence.size
    and (start == 0 or evidence[start - 1] is :paired(_))
    and (end == evidence.size or evidence[end] is :paired(_))
    and every at in start..end { evidence[at] is not :paired(_) }
}

// Whether no photo is placed in a stretch that shows a changed clock, and no other has that reason.
pub spec fn withholds_changed_stretches(
  segment: Segment,
  facts: [Facts],
  track: Track,
  options: Options,
) -> Bool {
  photos = at_known_places(photos_in(segment), facts)
  if pair_segment(photos, facts, track, options) returns pairing {
    (every at, entry in segment.entries {
      if pairing.evidence[at] is :paired(_) { entry.outcome is not :unplaced(:clock_changed) }
    })
      and every start in 0..photos.size {
        every end in start..=photos.size {
          if is_stretch(pairing.evidence, start, end)
              and shows_changed_clock(photos[start..end], track, options) returns is_changed {
            every at in start..end {
              if is_changed {
                segment.entries[at].outcome is :unplaced(_)
              } else {
                segment.entries[at].outcome is not :unplaced(:clock_changed)
              }
            }
          }
        }
      }
  }
}

// Returns whether each photo of a segment is in a stretch that shows a changed clock.
pub fn mark_changed_stretches(
  photos: [Photo],
  evidence: [Evidence],
  track: Track,
  options: Options,
) -> List<Bool> {
  require evidence.size == photos.size

  claim result.size == photos.size
  claim every at, item in evidence {
    if item is :paired(_) { not result[at] }
  }

  claim every first in 0..photos.size {
    every after in first..=photos.size {
      if is_stretch(evidence, first, after) {
        every at in first..after {
          result[at] == shows_changed_clock(photos[first..after], track, options)
        }
      }
    }
  }

  var marks = List<Bool>()
  while marks.size < photos.size {
    // The marks never stop partway through a stretch.
    invariant marks.size == 0
      or marks.size == photos.size
      or evidence[marks.size - 1] is :paired(_)
      or evidence[marks.size] is :paired(_)

    start = marks.size
    if evidence[start] is :paired(_) {
      marks.push(false)
    } else {
      end = start
        + (evidence[start..].find_where(item => item is :paired(_)) else photos.size - start)
      marks.grow_to(end, shows_changed_clock(photos[start..end], track, options))
    }
  }

  marks
}

// Whether these photos, as a segment by themselves, have pairs at three different places. Fewer
// could come from a stale position, or suit the track by chance.
fn shows_changed_clock(stretch: [Photo], track: Track, options: Options) -> Bool {
  // Most stretches are short or from one long stay, and aren't worth a search of the track.
  meters = options.same_place_meters
  if not has_three_apart(stretch.filter_map(photo => photo.position), meters) { return false }

  own = pair_by_track(stretch, track, options) catch _ { return false }
  var places = List<Position>()
  for at, photo in stretch {
    if own.evidence[at] is :paired(_) and photo.position is some(place) { places.push(place) }
  }

  has_three_apart(places, meters)
}
