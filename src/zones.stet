// Puts a camera's files on one clock, where only some of them record a time zone.

import ./exif { PhotoFile }
import ./photo { Photo }

// A camera's serial and the second that it showed. A copy may have lost its fraction of a second.
type Shot = (Text, Moment)

// A file with no zone takes the one that its shot's other files record. If that leaves any file
// without one, its camera's zones are all ignored, since a guess could make the clock jump.
pub fn settle_zones(files: [PhotoFile]) -> List<Photo> {
  // No file is lost or repeated.
  claim every name: Text {
    result.count(photo => photo.name == name)
      == files.map(file => file.photo).count(photo => photo.name == name)
  }

  // A shot has none here if its files record different zones.
  var recorded = Map<Shot, Duration?>()
  for file in files {
    if not file.has_zone { continue }
    edit zone = recorded.get_or_insert(shot_of(file.photo), file.photo.utc_offset)
    if zone != file.photo.utc_offset { zone = none }
  }

  unsettled =
    Set.of(files.filter(file => zone_for(file, recorded) is none).map(file => file.photo.serial))
  files.map(file => {
    photo = file.photo
    utc_offset = if zone_for(file, recorded) is some(zone) and not unsettled.has(photo.serial) {
      zone
    } else {
      0s
    }

    Photo { ..photo, camera_time: shown_time(photo) - utc_offset, utc_offset }
  })
}

fn zone_for(file: PhotoFile, recorded: Map<Shot, Duration?>) -> Duration? {
  if file.has_zone { file.photo.utc_offset } else { try recorded.get(shot_of(file.photo)) }
}

fn shot_of(photo: Photo) -> Shot { (photo.serial, shown_time(photo).round_down(1s)) }

fn shown_time(photo: Photo) -> Moment { photo.camera_time + photo.utc_offset }
