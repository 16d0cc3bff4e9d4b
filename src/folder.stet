// Finds and reads the photos in a folder.

import grants
import io
import ./exif { ExifError, PhotoFile }
import ./photo { Photo }
import ./report { Reason, Unplaced }
import ./shooting_order { in_shooting_order }
import ./zones { settle_zones }

// Some of these formats can't be read. They're here so that the report lists them.
const photo_extensions = [
  "jpg", "jpeg", "jpe", "tif", "tiff", "dng", "arw", "sr2", "cr2", "nef", "nrw", "orf", "pef",
  "rw2", "rwl", "srw", "3fr", "iiq", "cr3", "crw", "raf", "x3f", "heic", "heif", "hif", "avif",
  "jxl", "png", "webp", "gpr", "fff", "ori", "mos", "mef", "erf", "kdc", "dcr", "srf", "mpo",
  "jfif",
]

// `photos` is in shooting order.
pub data Contents { photos: List<Photo>, unread: List<Unplaced> }

// Reads the photos in a folder and below it. One bad file doesn't stop the others from being read.
pub fn read_folder(folder: grants.Readable) -> Contents {
  // Each photo file that the folder lists is either read or reported, and only once.
  claim if succeeds {
    last grants.Readable.walk returned listed
      and accounts_for(listed, result.photos.map(photo => photo.name), result.unread)
  }

  var files = List<PhotoFile>(), unread = List<Unplaced>()
  entries = folder.walk(below => not is_hidden(below))
  for done, entry in entries {
    // Each photo file so far is in just one of the two lists.
    invariant accounts_for(entries[..done], files.map(file => file.name), unread)

    name = entry.name
    if entry.stat.kind is :folder or not is_photo_name(name) { continue }
    file = exif.read_photo(name, (at, size) => folder.read_bytes_at(name, at, size)) catch e {
      reason: Reason = match e {
        ExifError(problem) => :bad_file(problem)
        io.Error(error) => {
          if error.reason is :canceled { fail error }
          :unreadable(error.reason)
        }
      }

      unread.push(Unplaced { name, reason })
      continue
    }

    files.push(file)
  }

  Contents { photos: in_shooting_order(settle_zones(files)), unread }
}

spec fn accounts_for(entries: [io.Entry], read_names: [Text], unread: [Unplaced]) -> Bool {
  every name: Text {
    read_names.count(own => own == name) + unread.count(file => file.name == name) == entries.count(
      entry => entry.name == name and entry.stat.kind is not :folder and is_photo_name(entry.name)
    )
  }
}

fn is_photo_name(name: Str) -> Bool {
  extension = name.cut_last('.').1 else return false
  not is_hidden(name) and photo_extensions.any(known => extension.equals_no_case_ascii(known))
}

// Thumbnail caches, trash folders and a Mac's ._ files aren't the photographer's pictures.
fn is_hidden(name: Str) -> Bool { name.starts_with(".") or name.contains("/.") }
