# camera_clock

A Stet package that corrects photo times against a location track. For each camera serial it pairs
geotagged photos with track points at the same place, fits an offset and a drift rate, and writes
each photo's true time to a sidecar. A clock that jumps backward or lands on a factory date starts
a new segment with a fit of its own. Photos with no position use their segment's fit.

## Use it

    stet add PATH/TO/THIS/FOLDER photo/camera_clock

In your package.stet, put `may use files` below the package's entry, and allow your program the
folder and the track, here with `may edit photos` and `may read track.gpx`. The package can reach
only the folder that you hand it.

```stet
import grants
import io
import photo/camera_clock { Track }

fn main() {
  track = Track.new(camera_clock.read_gpx(io.read_text("track.gpx")))
  report = camera_clock.correct_folder(grants.writable("photos", new_files: :default), track)
  for camera in report.cameras {
    if camera.leftover_error is some(error) { Console.print("{camera.serial}: off by {error}") }
  }

  for photo in report.unplaced() { Console.print("{photo.name}: {photo.reason}") }
}
```

| Call | What it does |
|-|-|
| `correct_folder(folder, track, options)` | Corrects the photos in a folder and below it, and writes their sidecars. It's safe to run again. |
| `preview_folder(folder, track, options)` | Works out the same times from a `grants.Readable`, and writes nothing. |
| `correct_photos(photos, track, options)` | Does it for `Photo` values that you've read yourself, in shooting order. |
| `read_gpx(text)`, `Track.new(points)` | Make a track from GPX, or from your own points. |
| `report.placed()`, `report.unplaced()` | List the photos in corrected order, and the others with a reason for each. |
| `report.cameras` | Has each camera's segments, fits and leftover error. Look at `contradicted_count` too: it counts placed photos that are on the track at a time when the track wasn't there. |

`options` may be left out. [src/options.stet](src/options.stet) has each one and its default, such as
50 m for the same place, and January 1 of 1970, 1980 and 2000 for the factory dates.

- **Photos** are JPEGs or TIFF-based raw files, such as DNG, NEF, CR2 and ARW, with a serial in Exif's
  standard tag. Other formats (HEIC, CR3, RAF), and serials that are only in a maker note, aren't
  read, and those photos are listed as unplaced. File names give the shooting order, so correct the
  photos before you rename them.
- **Sidecars** are XMP files named like IMG_0001.JPG.xmp, with the time in UTC. If a photo already
  has one from another program, it's left alone and the photo is listed as unplaced.

## Try the demo

[demo/main.stet](demo/main.stet) is a small command that uses the package. This runs it on a made-up
trip with two cameras and a battery swap:

    stet build demo/main.stet -o tmp/demo
    python3 demo/make_trip.py tmp/trip
    tmp/demo tmp/trip/photos tmp/trip/track.gpx

40,000 photos and 1.3 million track points took 2 s and 140 MB. Syncing their sidecars to the disk
took 20 to 35 s more.

## Test your program with no disk

A test that says `with camera_clock` gets an in-memory disk and these helpers.
[demo/main.tests](demo/main.tests) is an example.

| Helper | What it does |
|-|-|
| `fake_folder(photos)` | Returns a folder that has a JPEG for each `Photo`. |
| `written_time(folder.readable, name)` | Returns the time in a photo's sidecar. |
| `fake_edited_sidecar(folder, name)` | Gives a photo another program's sidecar. |
| `fill_fake_disk()` | Makes each later sidecar fail to save. |

## What's proved

- Splitting a camera's photos puts each in exactly one segment, and each segment is in camera-time
  order. A segment starts where time goes backward or lands on a factory date, and nowhere else.
- Each segment is corrected from its own photos alone, so a battery swap can't bend earlier times.
- Each photo of a segment has one outcome. If it's placed, its time comes from that segment's fit.
- Within a segment, corrected times keep the order of the camera times. Two may become equal.
- `correct_folder` changes files only by saving names that end in .xmp, through the folder handle
  that it was given. Stet's handle is what keeps those names inside the folder, and that's tested
  with planted links.
- A file is replaced only if, when it was just read, it was exactly a sidecar as this package writes
  them. Another program could still save over it between that read and the write.

## What's only tested

Reading Exif and GPX, the shooting order, grouping by serial, pairing, the accuracy of the fits, the
leftover error, the report's lists, and that a sidecar holds the reported time. Writing is also
tested with disk faults, crashes and runs at the same time. The Exif reader has been tried on
generated files only, and on none from a real camera. Indexes and arithmetic that the compiler
couldn't prove safe are checked at run time.
