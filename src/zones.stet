// Puts a camera's files on one clock, where only some of them record a time zone.

import ./exif { PhotoFile }
import ./photo { Photo }

// A camera's serial and the second that it showed. A copy may have lost its fraction of a second.
type Shot = (Text, Moment)

// A file with no zone takes the one that its shot's other files record. If that leaves any file
// without one, its camera's zones are all ignored, since a guess could make the clock jump.
pub fn settle_zones(files: [PhotoFile]) -> List<Photo> {
  // No file is lost or repeated.
  claim every name: Text {
    result.count(photo => photo.name == name) == files.count(file => file.name == name)
  }

  // A shot has none here if its files record different zones.
  var recorded = Map<Shot, Duration?>()
  for file in files {
    own = file.zone else continue
    edit zone = recorded.get_or_insert(shot_of(file), own)
    if zone != own { zone = none }
  }

  unsettled =
    Set.of(files.filter(file => zone_for(file, recorded) is none).map(file => file.serial))
  files.map(file => {
    if zone_for(file, recorded) is some(zone) and not unsettled.has(file.serial) {
      file.in_zone(zone)
    } else {
      file.in_zone(0s)
    }
  })
}

fn zone_for(file: PhotoFile, recorded: Map<Shot, Duration?>) -> Duration? {
  file.zone else try recorded.get(shot_of(file))
}

fn shot_of(file: PhotoFile) -> Shot { (file.serial, file.shown_time.round_down(1s)) }
