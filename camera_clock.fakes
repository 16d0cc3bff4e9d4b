// A fake photo folder, for testing a program that uses this package with no disk.
// A test gets an empty in-memory disk by saying `with camera_clock`.

import system { FakeDisk }

with Fs, Disk, FileInfo, FileControl = replaceable(FakeDisk.new())

// Saves a small JPEG for each photo under its name, and returns the folder that holds them.
// A test has only one fake folder, so a second call adds its photos to those of the first.
pub fn fake_folder(photos: [Photo]) -> grants.Writable fails io.Error {
  folder = grants.fake_folder()
  for photo in photos {
    if photo.name.cut_last('/') is (parent, some(_)) { folder.make_folders(parent) }
    folder.save(photo.name, exif.fake_jpeg(photo))
  }

  folder
}

// Returns the time that was written for a photo, or none if it has no sidecar of this package's.
pub fn written_time(folder: grants.Readable, photo_name: Str) -> Moment? fails io.Error {
  name = sidecar.name_for(photo_name)
  if folder.exists(name) { sidecar.time_in(folder.read(name)) } else { none }
}

// Gives a photo a sidecar from a photo editor, which a correction has to leave alone.
pub fn fake_edited_sidecar(folder: grants.Writable, photo_name: Str) fails io.Error {
  folder.save(sidecar.name_for(photo_name), `<x:xmpmeta xmlns:x="adobe:ns:meta/"/>`)
}

// Leaves no room on the disk, so that saving a sidecar fails. Removing one frees its room again, so
// a run that removes a sidecar may then save another.
pub fn fill_fake_disk() { Fs.free_bytes = 0 }
