// Corrects a folder of photos against a GPX file, and prints what happened.

import camera_clock { Camera, Report, Track }
import grants
import io
import printf

fn main() -> u8 {
  [folder, gpx] = Env.args() else return io.report(2, "usage: demo FOLDER TRACK.gpx")
  track = Track.new(camera_clock.read_gpx(io.read_text("{gpx}")))
  report = camera_clock.correct_folder(grants.writable("{folder}", new_files: :default), track)
  for line in describe(report) { Console.print(printf.replace_control_chars(line)) }
  0
}

fn describe(report: Report) -> List<Text> {
  var lines = report.cameras.flat_map(describe_camera)
  unplaced = report.unplaced()
  lines.push("{report.placed().size} placed, {unplaced.size} unplaced")
  for photo in unplaced { lines.push("  {photo.name}: {photo.reason}") }
  for name in report.sidecars_removed { lines.push("{name}: its sidecar was removed") }
  for photo in report.sidecars_not_removed { lines.push("{photo.name}: {photo.reason}") }
  lines
}

fn describe_camera(camera: Camera) -> List<Text> {
  pairs = "{camera.pair_count.with_noun("pair", "pairs")}, {camera.contradicted_count} contradicted"
  error = if camera.leftover_error is some(leftover) { ", leftover error {leftover}" } else { "" }
  var lines: List<Text> = ["camera {camera.serial}: {pairs}{error}"]
  for segment in camera.segments {
    photos =
      "{segment.entries.size.with_noun("photo", "photos")} from {segment.entries[0].photo.name}"
    clock = if segment.fit is some(fit) {
      "offset {fit.offset.seconds()} s, drift {fit.seconds_lost_per_day().to_fixed(1)} s a day"
    } else {
      "no fit"
    }

    lines.push("  {photos}: {clock}")
  }

  lines
}
