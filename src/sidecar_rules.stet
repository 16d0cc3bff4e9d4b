// The terms of the claims about writing and removing sidecars.

import grants
import ./report { Camera, Entry, Report }
import ./rules
import ./sidecar { render }
import ./sidecar_removal { aside_name_for }

// Whether this is a placed photo's name with .xmp added, and the text for that photo's time.
pub spec fn is_sidecar_in(report: Report, name: [u8], contents: [u8]) -> Bool {
  any camera in report.cameras {
    any segment in camera.segments {
      any entry in segment.entries {
        entry.outcome is :placed(moment, _)
          and name == entry.photo.name + ".xmp"
          and contents == render(moment).bytes
      }
    }
  }
}

pub spec fn have_their_sidecars(cameras: [Camera]) -> Bool {
  every camera in cameras {
    every segment in camera.segments {
      every entry in segment.entries { has_its_sidecar(entry) }
    }
  }
}

// Whether a placed photo's sidecar has been saved with its time, or was read and had that already.
pub spec fn has_its_sidecar(entry: Entry) -> Bool {
  if entry.outcome is :placed(moment, _) { is_on_disk(entry.photo.name + ".xmp", moment) }
}

pub spec fn is_on_disk(wanted: [u8], moment: Moment) -> Bool {
  (any grants.Writable.save_new(_, name, contents) returned _ {
    name == wanted and contents == render(moment).bytes
  })
    or (any grants.Writable.save(_, name, contents) returned _ {
      name == wanted and contents == render(moment).bytes
    })
    or (any grants.Readable.read(_, name, _) returned contents {
      name == wanted and contents == render(moment).bytes
    })
}

// Whether this takes an unplaced photo's sidecar to that photo's hidden name, or back.
pub spec fn is_stale_move(cameras: [Camera], from: [u8], to: [u8]) -> Bool {
  any name: Text {
    rules.is_unplaced_in(cameras, name) and is_move_for(name, from, to)
  }
}

spec fn is_move_for(photo_name: Str, from: [u8], to: [u8]) -> Bool {
  (from == photo_name + ".xmp" and to == aside_name_for(photo_name).bytes)
    or (to == photo_name + ".xmp" and from == aside_name_for(photo_name).bytes)
}

// Whether just the unplaced photos were given to `remove`, and the report says what came of that.
pub spec fn lists_removals(report: Report, cameras: [Camera]) -> Bool {
  (every name: Text {
    rules.is_unplaced_in(cameras, name) == (sidecar_removal.remove(photo_name: name) called)
  }) and lists_results(report)
}

// Whether the lists have just the photos that `remove` removed a sidecar for and those that it
// failed on, in order of their names.
pub spec fn lists_results(report: Report) -> Bool {
  (every name: Text {
    report.sidecars_removed.has(name) == (sidecar_removal.remove(photo_name: name) returned true)
      and report.sidecars_not_removed.any(photo => photo.name == name)
        == (sidecar_removal.remove(photo_name: name) failed _)
  })
    and report.sidecars_removed.is_sorted()
    and report.sidecars_not_removed.map(photo => photo.name).is_sorted()
}

pub spec fn was_moved(source: [u8], target: [u8]) -> Bool {
  any grants.Writable.rename_new(_, from, to) returned _ { from == source and to == target }
}
