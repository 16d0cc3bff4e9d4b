// What became of each photo and each camera.

import system { FsError }
import ./exif { ExifError }
import ./fit { Fit }
import ./hints { UnusedHint }
import ./pairing { Evidence }
import ./photo { Photo }
import ./segments { Reset }

// Why a photo couldn't be placed.
pub type Reason =
  | unreadable(FsError)
  | bad_file(ExifError)
  | no_pairs
  | ambiguous
  | beyond_reach
  | out_of_range
  | clock_changed
  | known_times_conflict
  // These two have the corrected time, which isn't in a sidecar.
  | sidecar_in_use(Moment)
  | sidecar_not_written(Moment, FsError)

Reason is Shown {
  fn text(self) -> Text {
    match self {
      :unreadable(why) => "it can't be read: {why}"
      :bad_file(:unsupported_format) => "it isn't a JPEG or a TIFF-based raw file"
      :bad_file(:damaged) => "its Exif data is damaged"
      :bad_file(:no_time) => "it doesn't say when it was taken"
      :bad_file(:no_serial) => "it doesn't give its camera's serial"
      :no_pairs => "no photo in its segment could be paired with the track"
      :ambiguous => "the track doesn't settle when its segment was taken"
      :beyond_reach => "it's further than max_reach from its segment's pairs"
      :out_of_range => "its time would be outside the years 0 to 9999"
      :clock_changed => "its camera's clock seems to have been changed"
      :known_times_conflict => "the known times in its segment don't fit one clock"
      :sidecar_in_use(time) => "its time is {time}, but its sidecar holds something else"
      :sidecar_not_written(time, why) => "its time is {time}, but its sidecar can't be saved: {why}"
    }
  }
}

pub type Outcome = placed(time: Moment, evidence: Evidence) | unplaced(Reason)

pub data Entry { photo: Photo, outcome: Outcome }

// A stretch of one camera's time between resets. `reset` is none for the camera's first.
pub data Segment { reset: Reset?, fit: Fit?, entries: List<Entry> }

pub data Camera {
  serial: Text,
  segments: List<Segment>,
  // How many photos were paired with the track or a known time. With only one or two, any error
  // fits away.
  pair_count: Size,
  // How many photos are at a place on the track, but at a time when it wasn't there.
  contradicted_count: Size,
  // The typical distance in time between a paired photo, once corrected, and its track point or
  // known time.
  leftover_error: Duration?,
}

pub data Placed { name: Text, serial: Text, time: Moment, evidence: Evidence }
pub data Unplaced { name: Text, reason: Reason }

// Why the sidecar of a photo that got no time is still there.
pub type RemovalProblem = in_use | disk(FsError)

RemovalProblem is Shown {
  fn text(self) -> Text {
    match self {
      :in_use => "its sidecar holds something else, so it was left alone"
      :disk(why) => "its sidecar can't be removed: {why}"
    }
  }
}

// The name is the photo's, and not its sidecar's.
pub data NotRemoved { name: Text, reason: RemovalProblem }

// The cameras are in order of their serials. `unread` has the files that gave no serial and time.
// `unused_hints` is in the order that the hints were given, and has none twice.
// The last two list photos that were read and got no time, in order of their names. One that had no
// sidecar is in neither.
pub data Report {
  cameras: List<Camera>,
  unread: List<Unplaced> = [],
  unused_hints: List<UnusedHint> = [],
  sidecars_removed: List<Text> = [],
  sidecars_not_removed: List<NotRemoved> = [],
}

// Returns the photos that were placed, from every camera, in corrected order.
pub fn Report.placed(self) -> List<Placed> {
  // Each placed photo is listed once, with its own time.
  claim is_permutation(
    result,
    @cameras.flat_map(
      camera => camera.segments.flat_map(segment => placed_in(segment.entries, camera.serial))
    ),
  )
  claim every at in 1..result.size { result[at - 1].time <= result[at].time }

  var placed = List<Placed>()
  for camera in @cameras {
    for segment in camera.segments {
      for entry in segment.entries {
        if entry.outcome is :placed(time, evidence) {
          placed.push(Placed { name: entry.photo.name, serial: camera.serial, time, evidence })
        }
      }
    }
  }

  placed.sort_by(photo => photo.time)
  placed
}

// Returns the photos that couldn't be placed, in order of their names.
pub fn Report.unplaced(self) -> List<Unplaced> {
  // Each other photo is listed once, with its own reason, and so is each file that wasn't read.
  claim is_permutation(
    result,
    @unread + @cameras.flat_map(
      camera => camera.segments.flat_map(segment => unplaced_in(segment.entries))
    ),
  )

  var unplaced = @unread
  for camera in @cameras {
    for segment in camera.segments {
      for entry in segment.entries {
        if entry.outcome is :unplaced(reason) {
          unplaced.push(Unplaced { name: entry.photo.name, reason })
        }
      }
    }
  }

  unplaced.sort_by(photo => photo.name[..])
  unplaced
}

spec fn placed_in(entries: [Entry], serial: Text) -> [Placed] {
  entries.filter_map(entry => match entry.outcome {
    :placed(time, evidence) => Placed { name: entry.photo.name, serial, time, evidence }
    :unplaced(_) => none
  })
}

spec fn unplaced_in(entries: [Entry]) -> [Unplaced] {
  entries.filter_map(entry => match entry.outcome {
    :placed(_, _) => none
    :unplaced(reason) => Unplaced { name: entry.photo.name, reason }
  })
}
