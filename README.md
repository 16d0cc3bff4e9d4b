# camera_clock

A Stet package that corrects photo times against a location track. For each camera serial it pairs
geotagged photos with track points at the same place, fits an offset and a drift rate, and writes
each photo's true time to a sidecar. A clock that jumps backward or lands on a factory date starts
a new segment with a fit of its own. Photos with no position use their segment's fit. Where the
track shows that a clock was changed within a segment, the photos that don't suit the fit are listed
as unplaced. Hints of times and places that you know can place a camera that has no GPS.

## Use it

    stet add PATH/TO/THIS/FOLDER photo/camera_clock

In your package.stet, put `may use files` below the package's entry, and allow your program the
folder and the track, here with `may edit photos` and `may read track.gpx`. The package can reach
only the folder that you hand it.

```stet
import grants
import io
import photo/camera_clock { Track }

fn main() {
  track = Track.new(camera_clock.read_gpx(io.read_text("track.gpx")))
  report = camera_clock.correct_folder(grants.writable("photos", new_files: :default), track)
  for camera in report.cameras {
    if camera.leftover_error is some(error) { Console.print("{camera.serial}: off by {error}") }
  }

  for photo in report.unplaced() { Console.print("{photo.name}: {photo.reason}") }
}
```

| Call | What it does |
|-|-|
| `correct_folder(folder, track, options, hints)` | Corrects the photos in a folder and below it, and writes their sidecars. It removes those of the photos that get no time. It's safe to run again. |
| `preview_folder(folder, track, options, hints)` | Works out the same times from a `grants.Readable`, and writes and removes nothing. |
| `correct_photos(photos, track, options, hints)` | Does it for `Photo` values that you've read yourself, in shooting order. |
| `read_gpx(text)`, `Track.new(points)` | Make a track from GPX, or from your own points. |
| `report.placed()`, `report.unplaced()` | List the photos in corrected order, and the others with a reason for each. |
| `report.unused_hints` | Lists each hint that couldn't be used, with the reason. |
| `report.sidecars_removed` | Lists the photos whose sidecars this run removed, in order of their names. |
| `report.sidecars_not_removed` | Lists those whose sidecars couldn't be removed, in the same order. The reason is `:disk(why)`, or `:in_use` for a sidecar that isn't just as this package wrote it. |
| `report.cameras` | Has each camera's segments, fits and leftover error. Look at `contradicted_count` too: it counts placed photos that are on the track at a time when the track wasn't there. |

`options` and `hints` may be left out. [src/options.stet](src/options.stet) has each option and its
default, such as 50 m for the same place, and January 1 of 1970, 1980 and 2000 for the factory
dates.

- **Photos** are JPEGs or TIFF-based raw files, such as DNG, NEF, CR2 and ARW, with a serial in Exif's
  standard tag. Other formats (HEIC, CR3, RAF), and serials that are only in a maker note, aren't
  read, and those photos are listed as unplaced. File names give the shooting order, so correct the
  photos before you rename them. They may be sorted into folders, such as raw/ and jpg/ or one for
  each date.
- **A file counts as a photo** if it has one of these extensions, in upper or lower case: .3FR .ARW
  .AVIF .CR2 .CR3 .CRW .DCR .DNG .ERF .FFF .GPR .HEIC .HEIF .HIF .IIQ .JFIF .JPE .JPEG .JPG .JXL
  .KDC .MEF .MOS .MPO .NEF .NRW .ORF .ORI .PEF .PNG .RAF .RW2 .RWL .SR2 .SRF .SRW .TIF .TIFF .WEBP
  .X3F. Other files are passed over, and aren't in the report. So are hidden files and folders.
- **Sidecars** are XMP files named like IMG_0001.JPG.xmp, with the time in UTC. If a photo already
  has one from another program, or one that you've edited, it's left alone and the photo is listed as
  unplaced. Each sidecar holds a check of its time, so an edit shows even if it's only to the time.
  Moving or renaming a photo together with its sidecar is no edit.
- **A photo that's read and gets no time** loses the sidecar from an earlier run, unless that has
  been edited. A photo that can't be read, or whose time can't be saved, keeps its sidecar, and a
  sidecar whose photo is gone stays.

## Give hints

A `Hint` has a photo's name, exactly as the report gives it, and a time or a place that you know.

```stet
// The first photo shows a phone's clock, and the second is from the summit.
phone_time = time.parse("2026-06-01T11:15:07+02:00") else panic("not a time")
summit = Position { latitude: 46.5586, longitude: 7.8353 }
hints = [
  Hint { name: "100NIKON/DSC_0001.NEF", known: :time(phone_time) },
  Hint { name: "100NIKON/DSC_0094.NEF", known: :place(summit) },
]

report = camera_clock.correct_folder(folder, track, hints: hints)
for unused in report.unused_hints { Console.print("{unused.hint.name}: {unused.reason}") }
```

- **A known place** stands in for the photo's geotag, so it needs the track.
- **A known time** is the true moment of the photo, to the second. One places its segment, even with
  an empty track, and several give the drift too. They outrank the track and set the offset. Geotags
  that suit them help with the drift, and give it if they span far longer. That may move a photo from
  its known time, but never past the tolerance. The photo's evidence is `:paired(pair)` with
  `pair.is_known_time` set.
- If a segment's known times don't fit one clock, all its photos are unplaced, with the reason
  `:known_times_conflict`.
- A hint is unused if no photo has its name, that photo couldn't be read or has no serial, several
  photos have the name, or it's one of different places for one photo. The run goes on without it.

If two cameras caught the same moment and one of them is placed, take the known time from a preview:

```stet
placed = camera_clock.preview_folder(folder.readable, track).placed()
twin = placed.first_where(photo => photo.name == "100CANON/IMG_0412.JPG") else panic("not placed")
hint = Hint { name: "100NIKON/DSC_0057.NEF", known: :time(twin.time) }
report = camera_clock.correct_folder(folder, track, hints: [hint])
```

## Limits

- **A known time is believed.** Local time given as UTC misplaces its segment by the zone's offset,
  and a time from another camera brings that camera's error with it.
- **One hint alone can't show drift or a changed clock.** With no geotags, its segment's other
  photos are off by whatever the clock gained, or was changed by, between them and it.
- **A known time that's far from all the geotags can't tell their lag from drift.** If they lag by
  30 s and are three days from it, the clock seems to drift by 10 s a day. That begins at a gap of
  some hours, so take a known time from among the geotags if you can.
- **A changed clock** is noticed only where the photos that it affects would by themselves be placed
  from three pairs at different places, each more than the same-place distance from the other two.
  A change with fewer than three such pairs goes unnoticed, and its photos are off by the change. So
  do two changes in a row that have equally many pairs, since neither would place those photos.
- **Photos whose counter started again should stay in their cards' folders,** with names that sort
  in the order that the cards were used. Otherwise their order can't be told.
- **If only some of a camera's files record a time zone,** a file with none takes the zone of those
  that show the same second, as a copy and its original do. If any file can't get a single zone that
  way, all of that camera's zones are ignored. Setting it to another zone then counts as a changed
  clock, or as a reset if the time that it shows goes backward. A copy whose time was rewritten
  isn't matched with its original.
- **A reset can be hidden by the other order.** A camera's photos are taken folder by folder or as
  one folder, whichever gives its clock fewer jumps. So two cards that share no name are taken in
  the wrong order if the later one has both the lower numbers and the earlier times, within a year.
- **A run with the wrong track, or without your hints, removes times that were good,** until you run
  it again with the right ones. A preview shows which photos would get no time.
- **A sidecar from before they had a check can't show that its time was edited.** Those say
  `x:xmptk="camera_clock"`. They count as unedited unless something else was changed, so the next
  run renews them if it places their photos, and removes them if it gives those no time. A whole
  sidecar that you copy from another photo counts as unedited too.
- **One pair places a segment** if nothing speaks against it. So a photo from after the logger was
  switched off at its place can be hours early.

## Try the demo

[demo/main.stet](demo/main.stet) is a small command that uses the package. This runs it on a made-up
trip with two cameras and a battery swap:

    stet build demo/main.stet -o tmp/demo
    python3 demo/make_trip.py tmp/trip
    tmp/demo tmp/trip/photos tmp/trip/track.gpx

40,000 photos and 1.3 million track points took 3.5 s and 140 MB. Syncing their sidecars to the
disk took 20 to 35 s more, and removing them all took 10 s. A long track that keeps passing the same
places is much slower: ten photos a day of one daily walk took 2 s for 90 days, and 2 minutes for a
year. A hint for each of 40,000 photos adds no noticeable time, but 40,000 hints that all have one
name add up to 6 s.

## Test your program with no disk

A test that says `with camera_clock` gets an in-memory disk and these helpers.
[demo/main.tests](demo/main.tests) is an example.

| Helper | What it does |
|-|-|
| `fake_folder(photos)` | Returns a folder that has a JPEG for each `Photo`. |
| `written_time(folder.readable, name)` | Returns the time in a photo's sidecar. |
| `fake_edited_sidecar(folder, name)` | Gives a photo another program's sidecar. |
| `fill_fake_disk()` | Makes each later sidecar fail to save. |

## What's proved

The rules about a report hold for every call that returns one. The main claims are in
[camera_clock.stet](camera_clock.stet), and their terms are in [src/rules.stet](src/rules.stet).

**The report**
- Each photo is in it once, under its own serial, and in the order given. For a folder, each file
  that's taken for a photo is either read or reported as unread. Which files count as photos is only
  tested.
- Unless a camera uses one name for two shots, sorting its photos into folders adds no jumps to its
  clock. A jump is a step back, or a leap ahead of over a year. The proof covers just the choice
  between folder-by-folder order and one-folder order. That those two orders are right, and that the
  report follows the chosen one, are only tested.
- Each segment is in camera-time order. It starts where time goes backward or lands on a factory
  date, and nowhere else, and its `reset` says which. If both happened, that's `:factory_date`.
- Each segment is corrected from its own photos and their usable hints alone. So a battery swap
  that starts a segment can't bend earlier times, and a hint changes no other segment.
- A placed photo's time comes from its segment's fit, and is a whole millisecond in the years 0 to
  9999. Within a segment, corrected times keep the order of the camera times. Two may become equal.
- A photo is placed only if its segment has photos with a geotag or a usable hint, and it's between
  them or within `max_reach` of one. That those settle its time, and that a good trip is placed at
  all, are only tested.
- No photo is placed further than the tolerance from a known time for it, unless that hint is listed
  as unused. This holds because each fit is checked against its known times, on every call. That
  times which do fit one clock are accepted is only tested.
- Just the hints that can't be used are listed, each with the first reason that applies. That they
  come once and in the order given, and their reasons in a folder, are only tested.
- If a stretch between paired photos is found to show a changed clock, none of its photos is placed,
  and no other photo is given that reason. Every stretch is tried. Whether one shows a changed clock
  is only tested.
- `placed()` and `unplaced()` between them list each photo once, with its own time or reason, and
  `placed()` is in time order.

**The sidecars**
- `correct_folder` changes files only by saving, moving and removing them through the folder handle
  that it was given. Stet's handle is what keeps names inside the folder, and that's tested with
  planted links.
- Each file that's saved is a placed photo's sidecar, with this package's text for that photo's time.
  That this text is XMP, and that the time reads back from it, are only tested.
- A photo stays placed only if its sidecar was saved during the call, or already had that text.
- `correct_folder` gives each photo the time or reason that a preview would. The exception is a photo
  whose sidecar can't be written, which is unplaced with its time in the reason. That writes succeed,
  and whether that reason is `:sidecar_in_use` or `:sidecar_not_written`, are only tested.
- Your photos, and sidecars that hold your edits, must never be overwritten or removed. What's proved
  is that a file is replaced or removed only if it was just read, and held exactly this package's
  text for some time, with that time's check or in the older form that has none. That an edit never
  gives such a text is only tested, with drawn edits. The proof doesn't cover an edit that's saved
  just after that read.
- Removal is tried for each photo that was read and got no time, and for no other. It's done before
  any sidecar is written, by moving the sidecar to a hidden name and deleting that.
- A photo is listed as removed just when this run moved its sidecar away and didn't put it back, and
  as not removed just when the try failed. Both lists are in order of names. That a try finds the
  sidecar and deletes it, and the reason when it fails, are only tested.
- A preview and `correct_photos` change no file, and leave both lists empty.

## What's only tested

- **That the times are right, and that none is guessed.** Drawn trips with three cameras, drift and
  resets are compared with their true times, and so are trips with noisy geotags and long stops.
  Others check that a few photos aren't put at the wrong visit, with track points up to 5 minutes
  apart, and that a repeated walk or a track that only crosses the trip places nothing. A wrong
  track, or one with gaps, can still suit a segment by chance, as [NOTES.md](NOTES.md) explains.
- **That pairs which span days show the drift.** Up to 5,000 drawn pairs from one half hour, with
  three from days away, are compared with the true drift.
- **That a folder's resets are the clock's own.** The proofs take the shooting order as given. Drawn
  cards with rollovers, deleted shots, bursts and resets are compared with their true order, and so
  are cards with a battery swap that were sorted into folders by format, date, town or at random.
- **That a shot has one time, whichever of its files record a zone.** Drawn folders with copies and
  changes of zone are compared with their true times.
- **That a changed clock is noticed.** Drawn walks with up to three changes are compared with their
  true times, and the search for three different places with one that tries every three.
- **That hints give the right times.** Drawn trips with known times are compared with their true
  times: with stale or lagging geotags, with a slip of some seconds, on a repeated walk and across a
  changed clock. Drawn hints check that a known place acts as a geotag, and that their order and
  repeats change nothing.
- Reading Exif and GPX, pairing, the arithmetic of a fit, a photo's `evidence`, which reason an
  unplaced photo gets, and each camera's counts and leftover error. The Exif reader has been tried on
  generated files only, and on none from a real camera.
- Writing and removing with disk faults, crashes and runs at the same time, and with an editor that
  makes a sidecar during a run, or saves over one that's being removed.

Indexes and arithmetic that the compiler couldn't prove safe are checked at run time.
