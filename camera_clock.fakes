// Fake photo folders, for testing a program that uses this package with no disk.
// A test gets an empty in-memory disk by saying `with camera_clock`.

import system { FakeDisk }

with Fs, Disk, FileInfo, FileControl = replaceable(FakeDisk.new())

// Saves a small JPEG for each photo under its name, and returns the folder that holds them.
pub fn fake_folder(photos: [Photo]) -> grants.Writable fails io.Error {
  folder = grants.fake_folder()
  for photo in photos {
    if photo.name.cut_last('/') is (parent, some(_)) { folder.make_folders(parent) }
    folder.save(photo.name, exif.fake_jpeg(photo))
  }

  folder
}
