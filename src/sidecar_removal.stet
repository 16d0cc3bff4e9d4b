// Removes the sidecars that an earlier run gave to photos which now get no time.

import grants
import io
import ./report { Camera, NotRemoved, RemovalProblem, Report, Segment }
import ./rules
import ./sidecar { InUse, name_for, read_own }
import ./sidecar_rules { lists_removals, lists_results, was_moved }

// Removes the sidecars of the photos that were read and got no time, and lists them in the report.
// It has to come before `write_all`, which also makes photos unplaced that do have a time.
pub fn remove_stale(folder: grants.Writable, edit report: Report) {
  proved require rules.lists_no_sidecars(report)

  claim if succeeds { lists_removals(report, report.cameras) }

  names = names_with_no_time(report.cameras)
  for at, name in names {
    // The photos that are done are listed as they should be, and none comes after one that's left.
    invariant every other: Text { names[..at].has(other) == (remove(photo_name: other) called) }
    invariant lists_results(report)
    invariant every later in names[at..] {
      (every done in report.sidecars_removed { done <= later })
        and every done in report.sidecars_not_removed { done.name <= later }
    }

    was_removed = remove(folder, name) catch problem {
      reason: RemovalProblem = match problem {
        InUse(_) => :in_use
        io.Error(error) => {
          if error.reason is :canceled { fail error }
          :disk(error.reason)
        }
      }

      report.sidecars_not_removed.push(NotRemoved { name, reason })
      continue
    }

    if was_removed { report.sidecars_removed.push(name) }
  }
}

fn names_with_no_time(cameras: [Camera]) -> List<Text> {
  claim every name: Text { result.has(name) == rules.is_unplaced_in(cameras, name) }
  claim result.is_sorted()

  cameras.flat_map(camera => camera.segments.flat_map(unplaced_names)).sorted()
}

fn unplaced_names(segment: Segment) -> List<Text> {
  segment.entries.filter_map(entry => if entry.outcome is :unplaced(_) {
    entry.photo.name
  } else {
    none
  })
}

// Returns false if the photo had no sidecar.
// The sidecar is moved aside first, since `folder.remove` can't tell who removed a file, and would
// take edits that were saved after the check. Only one run can move it, and then checks it again.
fn remove(folder: grants.Writable, photo_name: Str) -> Bool fails InUse | io.Error {
  // It returns true just when this call moved the sidecar away, and didn't move it back.
  claim (succeeds and result)
    == (was_moved(photo_name + ".xmp", aside_name_for(photo_name))
      and not was_moved(aside_name_for(photo_name), photo_name + ".xmp"))

  (name, aside) = (name_for(photo_name), aside_name_for(photo_name))

  // A run that was killed may have left this. It's no sidecar, so a failure isn't reported.
  discard(folder, aside) catch _ {}

  // Another run may take it at any point, and no file has a name that's too long for the disk.
  earlier = read_own(folder.readable, name) catch io.Error { reason: :missing | :invalid, .. } {
    none
  }

  if earlier is none { return false }
  folder.rename_new(name, aside, durable: false) catch error {
    if error.reason is :missing { return false }

    // Something that couldn't be discarded, such as edits, has the hidden name.
    if error.reason is :exists { fail InUse {} }
    fail error
  }

  discard(folder, aside) catch problem {
    // If it can't be put back, as when only the sync failed, the photo has lost it all the same.
    folder.rename_new(aside, name, durable: false) catch _ { return true }
    fail problem
  }

  true
}

// A hidden name beside the photo. It's no longer than the sidecar's, so it fits wherever that does.
pub fn aside_name_for(photo_name: Str) -> Text {
  claim result.ends_with(".rm")

  match photo_name.cut_last('/') {
    (parent, some(file)) => "{parent}/.{file}.rm"
    else => ".{photo_name}.rm"
  }
}

fn discard(folder: grants.Writable, name: Str) fails InUse | io.Error {
  if read_own(folder.readable, name) is none { return }

  // Some systems say this of a folder that has just taken the name.
  folder.remove(name) catch io.Error { reason: :exists, .. } { fail InUse {} }
}
