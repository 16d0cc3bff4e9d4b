// Writes corrected times to XMP sidecars, and removes stale ones. This is the only module that
// changes a file.

import grants
import io
import time
import ./report { Camera, Entry, NotRemoved, RemovalProblem, Report, Segment }
import ./rules

const time_attribute = `exif:DateTimeOriginal="`

// The years 0 to 9999 have fewer than 10^15 milliseconds.
const check_size = 15

// The photo's extension is kept, so that a raw file and its JPEG each have their own sidecar.
pub fn name_for(photo_name: Str) -> Text { "{photo_name}.xmp" }

// A sidecar is known to be this package's by its exact text. So if that changes, `time_in` has to
// go on accepting the old text too.
pub fn render(moment: Moment) -> Text { xmp(moment, "Camera Clock 2, check {check_for(moment)}") }

// The time again, with a letter for each digit, so that no search and replace of the stamps changes
// it too. It doesn't depend on the photo's name, so a photo can be moved with its sidecar.
fn check_for(moment: Moment) -> Text {
  claim result.size == check_size

  var letters = "", rest = moment.ms() - time.min_millis
  for done in 0..check_size {
    invariant letters.size == done

    letters.push('a' + u8(rest.floor_mod(10)))
    rest = rest.floor_div(10)
  }

  letters
}

// What earlier versions wrote. The toolkit's name differs, so deleting a check doesn't give this.
fn render_unchecked(moment: Moment) -> Text { xmp(moment, "camera_clock") }

fn xmp(moment: Moment, toolkit: Str) -> Text {
  stamp = time.format_ms(moment)
  """
    <?xml version="1.0" encoding="UTF-8"?>
    <x:xmpmeta xmlns:x="adobe:ns:meta/" x:xmptk="{toolkit}">
     <rdf:RDF xmlns:rdf="http://www.w3.org/1999/02/22-rdf-syntax-ns#">
      <rdf:Description rdf:about=""
        xmlns:exif="http://ns.adobe.com/exif/1.0/"
        xmlns:photoshop="http://ns.adobe.com/photoshop/1.0/"
        {time_attribute}{stamp}"
        photoshop:DateCreated="{stamp}"/>
     </rdf:RDF>
    </x:xmpmeta>

    """
}

// They're the same for every time that a photo can be given.
const sidecar_size = render(Moment.epoch()).size
const unchecked_size = render_unchecked(Moment.epoch()).size

// Returns the time in a sidecar that this package wrote. Returns none for any other file, or if
// it shows an edit.
pub fn time_in(contents: [u8]) -> Moment? {
  claim if result is some(moment) {
    contents == render(moment).bytes or contents == render_unchecked(moment).bytes
  }

  moment = try time.parse((try contents.cut_bytes(time_attribute).1).cut('"').0)
  is_own = contents == render(moment).bytes or contents == render_unchecked(moment).bytes
  if is_own { moment } else { none }
}

// Whether this is a placed photo's name with .xmp added, and the text for that photo's time.
pub spec fn is_sidecar_in(report: Report, name: [u8], contents: [u8]) -> Bool {
  any camera in report.cameras {
    any segment in camera.segments {
      any entry in segment.entries {
        entry.outcome is :placed(moment, _)
          and name == entry.photo.name + ".xmp"
          and contents == render(moment).bytes
      }
    }
  }
}

pub spec fn have_their_sidecars(cameras: [Camera]) -> Bool {
  every camera in cameras {
    every segment in camera.segments {
      every entry in segment.entries { has_its_sidecar(entry) }
    }
  }
}

// Whether a placed photo's sidecar has been saved with its time, or was read and had that already.
spec fn has_its_sidecar(entry: Entry) -> Bool {
  if entry.outcome is :placed(moment, _) { is_on_disk(entry.photo.name + ".xmp", moment) }
}

spec fn is_on_disk(wanted: [u8], moment: Moment) -> Bool {
  (any grants.Writable.save_new(_, name, contents) returned _ {
    name == wanted and contents == render(moment).bytes
  })
    or (any grants.Writable.save(_, name, contents) returned _ {
      name == wanted and contents == render(moment).bytes
    })
    or (any grants.Readable.read(_, name, _) returned contents {
      name == wanted and contents == render(moment).bytes
    })
}

// Writes a sidecar for each placed photo. A photo whose sidecar can't be written becomes unplaced.
pub fn write_all(folder: grants.Writable, edit report: Report) {
  claim if succeeds { rules.only_marks_unwritten(old report, report) }
  claim if succeeds and write never failed { identical(report, old report) }
  claim if succeeds { have_their_sidecars(report.cameras) }
  claim identical(report.sidecars_removed, (old report).sidecars_removed)
  claim identical(report.sidecars_not_removed, (old report).sidecars_not_removed)

  // In each loop, the photos that are done have their sidecars, and the rest are as they came.
  for c, edit camera in report.cameras {
    invariant report.cameras.size == (old report).cameras.size
    invariant identical(report.cameras[c..], (old report).cameras[c..])
    invariant have_their_sidecars(report.cameras[..c])

    spec planned_camera = camera
    for s, edit segment in camera.segments {
      invariant camera.segments.size == planned_camera.segments.size
      invariant identical(camera.segments[s..], planned_camera.segments[s..])
      invariant every done in camera.segments[..s] {
        every entry in done.entries { has_its_sidecar(entry) }
      }

      spec planned_segment = segment
      for e, edit entry in segment.entries {
        invariant segment.entries.size == planned_segment.entries.size
        invariant identical(segment.entries[e..], planned_segment.entries[e..])
        invariant every done in segment.entries[..e] { has_its_sidecar(done) }

        prove identical(entry, (old report).cameras[c].segments[s].entries[e])
        :placed(moment, _) = entry.outcome else continue
        write(folder, name_for(entry.photo.name), moment) catch error {
          if error.reason is :canceled { fail error }
          entry.outcome = :unplaced(
            if error.reason is :exists {
              :sidecar_in_use(moment)
            } else {
              :sidecar_not_written(moment, error.reason)
            }
          )
        }
      }
    }
  }
}

// Fails with :exists if something other than this package's own sidecar has the name.
fn write(folder: grants.Writable, name: Str, moment: Moment) fails io.Error {
  // A file is replaced only if it was just read, and held nothing but a time from this package.
  claim before grants.Writable.save(_, replaced, _) {
    last grants.Readable.read(_, checked, _) returned contents
      and checked == replaced
      and time_in(contents) is not none
  }

  claim if succeeds { is_on_disk(name, moment) }

  text = render(moment)
  if folder.readable.stat(name) is none and create(folder, name, text) { return }

  earlier = read_own(folder.readable, name) else fail io.Error { path: name, reason: :changed }
  if earlier != text.bytes { folder.save(name, text) }
}

// Returns none if nothing has the name, and fails with :exists if something other than this
// package's own sidecar does.
fn read_own(folder: grants.Readable, name: Str) -> List<u8>? fails io.Error {
  in_use = io.Error { path: name, reason: :exists }
  stat = try folder.stat(name)
  if stat.kind is not :file or not [sidecar_size, unchecked_size].has(stat.size) { fail in_use }
  contents = folder.read(name)
  if time_in(contents) is none { fail in_use }
  contents
}

// Returns false if another program or another run has just taken the name.
fn create(folder: grants.Writable, name: Str, text: Str) -> Bool {
  folder.save_new(name, text) catch io.Error { reason: :exists, .. } { return false }
  true
}

// Whether this takes an unplaced photo's sidecar to that photo's hidden name, or back.
pub spec fn is_stale_move(cameras: [Camera], from: [u8], to: [u8]) -> Bool {
  any name: Text {
    rules.is_unplaced_in(cameras, name) and is_move_for(name, from, to)
  }
}

spec fn is_move_for(photo_name: Str, from: [u8], to: [u8]) -> Bool {
  (from == photo_name + ".xmp" and to == aside_name_for(photo_name).bytes)
    or (to == photo_name + ".xmp" and from == aside_name_for(photo_name).bytes)
}

// Whether just the unplaced photos were given to `remove`, and the report says what came of that.
pub spec fn lists_removals(report: Report, cameras: [Camera]) -> Bool {
  (every name: Text {
    rules.is_unplaced_in(cameras, name) == (remove(photo_name: name) called)
  }) and lists_results(report)
}

// Whether the lists have just the photos that `remove` removed a sidecar for and those that it
// failed on, in order of their names.
spec fn lists_results(report: Report) -> Bool {
  (every name: Text {
    report.sidecars_removed.has(name) == (remove(photo_name: name) returned true)
      and report.sidecars_not_removed.any(photo => photo.name == name)
        == (remove(photo_name: name) failed _)
  })
    and report.sidecars_removed.is_sorted()
    and report.sidecars_not_removed.map(photo => photo.name).is_sorted()
}

// Removes the sidecars of the photos that were read and got no time, and lists them in the report.
// It has to come before `write_all`, which also makes photos unplaced that do have a time.
pub fn remove_stale(folder: grants.Writable, edit report: Report) {
  proved require rules.lists_no_sidecars(report)

  claim if succeeds { lists_removals(report, report.cameras) }

  names = names_with_no_time(report.cameras)
  for at, name in names {
    // The photos that are done are listed as they should be, and none comes after one that's left.
    invariant every other: Text { names[..at].has(other) == (remove(photo_name: other) called) }
    invariant lists_results(report)
    invariant every later in names[at..] {
      (every done in report.sidecars_removed { done <= later })
        and every done in report.sidecars_not_removed { done.name <= later }
    }

    was_removed = remove(folder, name) catch error {
      if error.reason is :canceled { fail error }
      reason: RemovalProblem = if error.reason is :exists { :in_use } else { :disk(error.reason) }
      report.sidecars_not_removed.push(NotRemoved { name, reason })
      continue
    }

    if was_removed { report.sidecars_removed.push(name) }
  }
}

fn names_with_no_time(cameras: [Camera]) -> List<Text> {
  claim every name: Text { result.has(name) == rules.is_unplaced_in(cameras, name) }
  claim result.is_sorted()

  cameras.flat_map(camera => camera.segments.flat_map(unplaced_names)).sorted()
}

fn unplaced_names(segment: Segment) -> List<Text> {
  segment.entries.filter_map(entry => if entry.outcome is :unplaced(_) {
    entry.photo.name
  } else {
    none
  })
}

// Returns false if the photo had no sidecar, and fails with :exists if something else has its name.
// The sidecar is moved aside first, since `folder.remove` can't tell who removed a file, and would
// take edits that were saved after the check. Only one run can move it, and then checks it again.
fn remove(folder: grants.Writable, photo_name: Str) -> Bool fails io.Error {
  // It returns true just when this call moved the sidecar away, and didn't move it back.
  claim (succeeds and result)
    == (was_moved(photo_name + ".xmp", aside_name_for(photo_name))
      and not was_moved(aside_name_for(photo_name), photo_name + ".xmp"))

  (name, aside) = (name_for(photo_name), aside_name_for(photo_name))

  // A run that was killed may have left this. It's no sidecar, so a failure isn't reported.
  discard(folder, aside) catch _ {}

  // Another run may take it at any point, and no file has a name that's too long for the disk.
  earlier = read_own(folder.readable, name) catch io.Error { reason: :missing | :invalid, .. } {
    none
  }

  if earlier is none { return false }
  folder.rename_new(name, aside, durable: false) catch io.Error { reason: :missing, .. } {
    return false
  }

  discard(folder, aside) catch error {
    // If it can't be put back, as when only the sync failed, the photo has lost it all the same.
    folder.rename_new(aside, name, durable: false) catch _ { return true }
    fail error
  }

  true
}

spec fn was_moved(source: [u8], target: [u8]) -> Bool {
  any grants.Writable.rename_new(_, from, to) returned _ { from == source and to == target }
}

// A hidden name beside the photo. It's no longer than the sidecar's, so it fits wherever that does.
fn aside_name_for(photo_name: Str) -> Text {
  claim result.ends_with(".rm")

  match photo_name.cut_last('/') {
    (parent, some(file)) => "{parent}/.{file}.rm"
    else => ".{photo_name}.rm"
  }
}

fn discard(folder: grants.Writable, name: Str) fails io.Error {
  if read_own(folder.readable, name) is not none { folder.remove(name) }
}
