// Finds the photos that their segment's fit doesn't suit, because the clock was changed in a way
// that starts no segment: it was set forward, or set back by less than the time between two photos.

import ./options { Options }
import ./pairing { Evidence, pair_segment }
import ./photo { Photo, Position }
import ./track { Track, has_three_apart }

// Returns whether each photo of a segment is in a stretch that shows a changed clock. A stretch is
// all the photos between two neighboring paired ones, or before the first, or after the last.
pub fn mark_changed_stretches(
  photos: [Photo],
  evidence: [Evidence],
  track: Track,
  options: Options,
) -> List<Bool> {
  require evidence.size == photos.size

  var marks = List<Bool>()
  while marks.size < photos.size {
    start = marks.size
    if evidence[start] is :paired(_) {
      marks.push(false)
    } else {
      end = start
        + (evidence[start..].find_where(item => item is :paired(_)) else photos.size - start)
      marks.grow_to(end, shows_changed_clock(photos[start..end], track, options))
    }
  }

  marks
}

// Whether these photos, as a segment by themselves, have pairs at three different places. Fewer
// could come from a stale position, or suit the track by chance.
pub fn shows_changed_clock(stretch: [Photo], track: Track, options: Options) -> Bool {
  // Most stretches are short or from one long stay, and aren't worth a search of the track.
  meters = options.same_place_meters
  if not has_three_apart(stretch.filter_map(photo => photo.position), meters) { return false }

  own = pair_segment(stretch, track, options) catch _ { return false }
  var places = List<Position>()
  for at, photo in stretch {
    if own.evidence[at] is :paired(_) and photo.position is some(place) { places.push(place) }
  }

  has_three_apart(places, meters)
}
