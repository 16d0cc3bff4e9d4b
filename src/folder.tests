import system { FakeDisk }
import ./trips { photo_at }

with Fs, Disk, FileInfo, FileControl = FakeDisk.new()

const readme: [u8] = embed "../README.md"

fn documented_extensions() -> List<Text> {
  text = readme.utf8() else panic("README.md is UTF-8")
  rest = text.cut_text("**A file counts as a photo**").1 else panic("README.md has the list")
  words = rest.cut_text("Other files").0.words()
  words.filter_map(word => (try word.strip_prefix(".")).trim_suffix(".").lower_ascii())
}

test "each extension in README.md is read or listed, in either case" {
  folder = grants.fake_folder()
  extensions = documented_extensions().flat_map(lower => [lower, lower.upper_ascii()].list())
  for at, extension in extensions {
    folder.save("good{at}.{extension}", exif.fake_raw(photo_at(0s)))
    folder.save("bad{at}.{extension}", "ten bytes.")
  }

  found = read_folder(folder.readable)
  expect found.photos.size == extensions.size and found.unread.size == extensions.size
}

test "README.md lists every extension that counts" {
  expect photo_extensions.all(extension => documented_extensions().has(extension))
}
