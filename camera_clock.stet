// Corrects the times of photos from cameras whose clocks drift and reset, by pairing them with a
// location track.

pub module

import grants
import io
import ./src/changed_clock
import ./src/correction
import ./src/exif
import ./src/fit
import ./src/folder { read_folder }
import ./src/gpx
import ./src/hints as hinting
import ./src/options as settings
import ./src/pair
import ./src/pairing
import ./src/photo
import ./src/report
import ./src/rules
import ./src/segments
import ./src/sidecar
import ./src/sidecar_removal
import ./src/sidecar_rules
import ./src/sidecar_writing
import ./src/track as tracks

// What goes in.
pub type Photo = photo.Photo
pub type Position = photo.Position
pub type Latitude = photo.Latitude
pub type Longitude = photo.Longitude
pub type Track = tracks.Track
pub type TrackPoint = tracks.TrackPoint
pub type GpxError = gpx.GpxError
pub type Options = settings.Options
pub type Meters = settings.Meters
pub type PositiveDuration = settings.PositiveDuration
pub type PartsPerMillion = settings.PartsPerMillion
pub type Hint = hinting.Hint
pub type Known = hinting.Known

// What comes out.
pub type Report = report.Report
pub type Camera = report.Camera
pub type Segment = report.Segment
pub type Reset = segments.Reset
pub type Fit = fit.Fit
pub type Drift = fit.Drift
pub type Entry = report.Entry
pub type Outcome = report.Outcome
pub type Evidence = pairing.Evidence
pub type Pair = pair.Pair
pub type Placed = report.Placed
pub type Unplaced = report.Unplaced
pub type Reason = report.Reason
pub type NotRemoved = report.NotRemoved
pub type RemovalProblem = report.RemovalProblem
pub type ExifError = exif.ExifError
pub type UnusedHint = hinting.UnusedHint
pub type HintProblem = hinting.HintProblem

// Returns a GPX file's timed track points, for `Track.new`. To use several files, join the lists.
pub fn read_gpx(text: Str) -> List<TrackPoint> fails GpxError { gpx.read_points(text) }

// Corrects the photos in a folder and below it, and writes each one's time to a sidecar beside it,
// such as IMG_0001.JPG.xmp. A photo is reported as placed only if its sidecar has its time.
// A photo that's read and gets no time loses the sidecar that an earlier run gave it.
// It fails only if a folder can't be listed or the task is canceled, and is safe to run again.
pub fn correct_folder(
  folder: grants.Writable,
  track: Track,
  options: Options = Options {},
  hints: [Hint] = [],
) -> Report fails io.Error uses files {
  // It changes files only through `folder`, and saves them only under a sidecar's name.
  claim never uses files except [
    files.read,
    grants.Writable.save,
    grants.Writable.save_new,
    grants.Writable.rename_new,
    grants.Writable.remove,
  ]
  claim before grants.Writable.save(handle, name, _) {
    identical(handle, folder) and name.ends_with(".xmp")
  }

  claim before grants.Writable.save_new(handle, name, _) {
    identical(handle, folder) and name.ends_with(".xmp")
  }

  // What it saves is a placed photo's own sidecar, with that photo's time.
  claim before grants.Writable.save(_, name, contents) {
    last preview_folder returned preview and sidecar_rules.is_sidecar_in(preview, name, contents)
  }

  claim before grants.Writable.save_new(_, name, contents) {
    last preview_folder returned preview and sidecar_rules.is_sidecar_in(preview, name, contents)
  }

  // A file is replaced only if it was just read, and held nothing but a time from this package.
  claim before grants.Writable.save(_, replaced, _) {
    last grants.Readable.read(source, checked, _) returned contents
      and identical(source, folder.readable)
      and checked == replaced
      and sidecar.time_in(contents) is not none
  }

  // It moves only the sidecars of photos that were read and got no time, aside or back again. That
  // comes before any write, so it can't undo one.
  claim before grants.Writable.rename_new(handle, from, to) {
    identical(handle, folder)
      and sidecar_writing.write never called
      and last preview_folder returned preview
      and sidecar_rules.is_stale_move(preview.cameras, from, to)
  }

  // A sidecar is moved aside only if it was just read, and held nothing but this package's text.
  claim before grants.Writable.rename_new(_, from, _) {
    from.ends_with(".rm")
      or (last grants.Readable.read(_, checked, _) returned contents
        and checked == from
        and sidecar.time_in(contents) is not none)
  }

  // The same goes for removing a file, which is never done under a photo's or a sidecar's name.
  claim before grants.Writable.remove(handle, removed) {
    identical(handle, folder)
      and removed.ends_with(".rm")
      and last grants.Readable.read(source, checked, _) returned contents
      and identical(source, folder.readable)
      and checked == removed
      and sidecar.time_in(contents) is not none
  }

  // Each photo that got no time is tried, and the two lists say what came of that.
  claim if succeeds {
    last preview_folder returned preview and sidecar_rules.lists_removals(result, preview.cameras)
  }

  // The report is the preview's, apart from those lists, and marks on the photos whose sidecars
  // weren't written.
  claim if succeeds {
    last preview_folder(previewed, used_track, used_options, used_hints) returned preview
      and identical((previewed, used_track, used_options), (folder.readable, track, options))
      and identical(used_hints, hints)
      and rules.only_marks_unwritten(preview, result)
      and (sidecar_writing.write failed _ or identical(result.cameras, preview.cameras))
  }

  // A photo stays placed only if its sidecar was saved with its time, or had that already.
  claim if succeeds { sidecar_rules.have_their_sidecars(result.cameras) }

  var corrected = preview_folder(folder.readable, track, options, hints)
  sidecar_removal.remove_stale(folder, edit corrected)
  sidecar_writing.write_all(folder, edit corrected)
  corrected
}

// Works out the times of the photos in a folder and below it, and writes nothing.
// It fails only if a folder can't be listed or the task is canceled.
pub fn preview_folder(
  folder: grants.Readable,
  track: Track,
  options: Options = Options {},
  hints: [Hint] = [],
) -> Report fails io.Error uses files.read {
  // The report is that of `correct_photos` on the photos that were read, and lists the others.
  claim if succeeds {
    last read_folder(listed) returned found
      and identical(listed, folder)
      and identical(result.cameras, correct_photos(found.photos, track, options, hints).cameras)
      and result.unread == found.unread
      and rules.lists_no_sidecars(result)
      and identical(
        result.unused_hints.map(item => item.hint),
        correct_photos(found.photos, track, options, hints).unused_hints.map(item => item.hint),
      )
  }

  contents = read_folder(folder)
  corrected = correct_photos(contents.photos, track, options, hints)
  unread_names = Set.of(contents.unread.map(file => file.name))
  unused_hints = hinting.explain_unread(corrected.unused_hints, unread_names)
  Report { ..corrected, unread: contents.unread, unused_hints }
}

// Corrects photos that you've read yourself, and touches no file. Give each camera's photos in the
// order that they were taken, and not sorted by camera time, which would hide a reset.
pub fn correct_photos(
  photos: [Photo],
  track: Track,
  options: Options = Options {},
  hints: [Hint] = [],
) -> Report {
  spec checked = hinting.check_hints(hints, photos)

  // Each photo is in the report once, under its own serial, and in the order that it was given.
  claim rules.has_each_photo_once(result.cameras, photos) and result.unread.is_empty()

  claim rules.lists_no_sidecars(result)

  // A segment is in camera-time order. It starts at a reset and nowhere else, and says truly why.
  claim every camera in result.cameras {
    rules.is_split_at_resets(camera.segments, options.factory_dates)
  }

  // Within a segment, corrected times keep the order of the camera times.
  claim every camera in result.cameras {
    every segment in camera.segments { rules.is_in_order(segment.entries) }
  }

  // A time comes from the segment's own fit, and only where geotags or used hints back it.
  claim every camera in result.cameras {
    every segment in camera.segments {
      rules.uses_its_fit(segment)
        and rules.is_near_evidence(
          segment.entries,
          checked.about(rules.photos_in(segment)),
          options.max_reach,
        )
    }
  }

  // No photo in a stretch that shows a changed clock gets a time, and no other gets that reason.
  claim every camera in result.cameras {
    every segment in camera.segments {
      changed_clock.withholds_changed_stretches(
        segment,
        checked.about(rules.photos_in(segment)),
        track,
        options,
      )
    }
  }

  // Just the hints that can't be used are listed, each with the first reason that applies.
  claim rules.lists_unused(result.unused_hints, hints, photos)

  // No photo is placed further than the tolerance from a known time, unless that hint is listed.
  claim every camera in result.cameras {
    every segment in camera.segments {
      rules.keeps_known_times(segment.entries, hints, result.unused_hints, options.tolerance)
    }
  }

  // A sidecar can hold each time exactly.
  claim every camera in result.cameras {
    every segment in camera.segments { rules.fits_sidecars(segment.entries) }
  }

  correction.correct_photos(photos, track, options, hints)
}
