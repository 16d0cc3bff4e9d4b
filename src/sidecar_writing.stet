// Writes the placed photos' sidecars. Only this and sidecar_removal.stet change a file.

import grants
import io
import ./report { Report }
import ./rules
import ./sidecar { InUse, name_for, read_own, render, time_in }
import ./sidecar_rules { has_its_sidecar, have_their_sidecars, is_on_disk }

// Writes a sidecar for each placed photo. A photo whose sidecar can't be written becomes unplaced.
pub fn write_all(folder: grants.Writable, edit report: Report) {
  claim if succeeds { rules.only_marks_unwritten(old report, report) }
  claim if succeeds and write never failed { identical(report, old report) }
  claim if succeeds { have_their_sidecars(report.cameras) }
  claim identical(report.sidecars_removed, (old report).sidecars_removed)
  claim identical(report.sidecars_not_removed, (old report).sidecars_not_removed)

  // In each loop, the photos that are done have their sidecars, and the rest are as they came.
  for c, edit camera in report.cameras {
    invariant report.cameras.size == (old report).cameras.size
    invariant identical(report.cameras[c..], (old report).cameras[c..])
    invariant have_their_sidecars(report.cameras[..c])

    spec planned_camera = camera
    for s, edit segment in camera.segments {
      invariant camera.segments.size == planned_camera.segments.size
      invariant identical(camera.segments[s..], planned_camera.segments[s..])
      invariant every done in camera.segments[..s] {
        every entry in done.entries { has_its_sidecar(entry) }
      }

      spec planned_segment = segment
      for e, edit entry in segment.entries {
        invariant segment.entries.size == planned_segment.entries.size
        invariant identical(segment.entries[e..], planned_segment.entries[e..])
        invariant every done in segment.entries[..e] { has_its_sidecar(done) }

        prove identical(entry, (old report).cameras[c].segments[s].entries[e])
        :placed(moment, _) = entry.outcome else continue
        write(folder, name_for(entry.photo.name), moment) catch problem {
          entry.outcome = match problem {
            InUse(_) => :unplaced(:sidecar_in_use(moment))
            io.Error(error) => {
              if error.reason is :canceled { fail error }
              :unplaced(:sidecar_not_written(moment, error.reason))
            }
          }
        }
      }
    }
  }
}

fn write(folder: grants.Writable, name: Str, moment: Moment) fails InUse | io.Error {
  // A file is replaced only if it was just read, and held nothing but a time from this package.
  claim before grants.Writable.save(_, replaced, _) {
    last grants.Readable.read(_, checked, _) returned contents
      and checked == replaced
      and time_in(contents) is not none
  }

  claim if succeeds { is_on_disk(name, moment) }

  text = render(moment)
  if folder.readable.stat(name) is none and create(folder, name, text) { return }

  earlier = read_own(folder.readable, name) else fail io.Error { path: name, reason: :changed }
  if earlier == text.bytes { return }

  // A disk that refuses to replace the file says that its name is taken.
  folder.save(name, text) catch io.Error { reason: :exists, .. } { fail InUse {} }
}

// Returns false if another program or another run has just taken the name.
fn create(folder: grants.Writable, name: Str, text: Str) -> Bool {
  folder.save_new(name, text) catch io.Error { reason: :exists, .. } { return false }
  true
}
