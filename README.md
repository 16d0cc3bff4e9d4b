# camera_clock

Photos from several cameras end up in the wrong order, because each camera's clock drifts, and some
reset when the battery is changed. This Stet package works out when each photo was really taken. It
compares the photos' geotags with a location track, such as a GPX file from a phone, and writes each
true time to a small file beside the photo, called a sidecar. It never changes the photos.

## Try it

Run these commands in this folder. They make up a trip with two cameras and a battery swap, and
correct it with [demo/main.stet](demo/main.stet), a small program that uses the package.

    stet build demo/main.stet -o tmp/demo
    python3 demo/make_trip.py tmp/trip
    tmp/demo tmp/trip/photos tmp/trip/track.gpx

The last one prints this:

```text
camera C-1001: 38 pairs, 0 contradicted, leftover error 4.256s
  100 photos from 100CANON/IMG_9951.JPG: offset -7218 s, drift -7.6 s a day
camera N-2002: 31 pairs, 0 contradicted, leftover error 5.123s
  54 photos from 100NIKON/DSC_0001.NEF: offset 303 s, drift 7.6 s a day
  46 photos from 100NIKON/DSC_0055.NEF: offset 831081609 s, drift 4.2 s a day
200 placed, 1 unplaced
  scan.jpg: it doesn't say when it was taken
```

The first camera was two hours ahead. The second was five minutes behind, until its clock fell back
to the year 2000. Each of the 200 photos now has a sidecar, such as 100CANON/IMG_9951.JPG.xmp.

The rest of this page uses the same words as that output:
- A **pair** is a geotagged photo and a track point at the same place.
- A **segment** is a run of one camera's photos. A new one starts wherever the clock jumps backward
  or lands on a factory date, which is the date that a camera shows after losing power.
- A **fit** is the offset and the drift that suit a segment's pairs. It gives the time of each photo
  in the segment, with or without a geotag. The **leftover error** is how far it typically misses
  the pairs.
- A photo is **placed** if it gets a time, and **unplaced** if it doesn't. A placed photo is
  **contradicted** if the track passed its place, but not at that time.

## Correct a folder

Add the package to your own project:

    stet add PATH/TO/THIS/FOLDER photo/camera_clock

In your package.stet, put `may use files` below the package's entry, and `may edit photos` and
`may read track.gpx` in your program's limits. The package can reach only the folder that you hand
it. This program corrects the folder photos/ against track.gpx. If you have no trip at hand, copy
those two from the demo's tmp/trip.

```stet
import grants
import io
import photo/camera_clock { Track }

fn main() {
  track = Track.new(camera_clock.read_gpx(io.read_text("track.gpx")))
  report = camera_clock.correct_folder(grants.writable("photos", new_files: :default), track)
  for camera in report.cameras {
    if camera.leftover_error is some(error) { Console.print("{camera.serial}: off by {error}") }
  }

  for photo in report.unplaced() { Console.print("{photo.name}: {photo.reason}") }
}
```

| Call | What it does |
|-|-|
| `correct_folder(folder, track, options, hints)` | It corrects the photos in a folder and below it, and writes their sidecars. It removes those of the photos that get no time. It's safe to run again. |
| `preview_folder(folder, track, options, hints)` | It works out the same times from a `grants.Readable`, and writes and removes nothing. |
| `correct_photos(photos, track, options, hints)` | It does the same for `Photo` values that you've read yourself, and give in shooting order. |
| `read_gpx(text)`, `Track.new(points)` | These make a track from GPX, or from your own points. |
| `report.placed()`, `report.unplaced()` | These list the photos in corrected order, and the others with a reason for each. |
| `report.cameras` | It has each camera's segments, fits and leftover error. Look at `contradicted_count` too, since a high one can mean that the times are wrong. |
| `report.unused_hints` | It lists each hint that couldn't be used, once, with the reason. |
| `report.sidecars_removed` | It lists the photos whose sidecars this run removed, in order of their names. |
| `report.sidecars_not_removed` | It lists those whose sidecars couldn't be removed, in the same order. The reason is `:disk(why)`, or `:in_use` for a sidecar that isn't just as this package wrote it. |

You may leave out `options` and `hints`. [src/options.stet](src/options.stet) has each option and
its default. For example, two positions within 50 m are the same place, two times agree within a
tolerance of a minute, and the factory dates are January 1 of 1970, 1980 and 2000.

- **Photos** are JPEGs or TIFF-based raw files, such as DNG, NEF, CR2 and ARW, with the camera's
  serial in Exif's standard tag. Other formats (HEIC, CR3, RAF), and files with no serial there,
  aren't read, and are listed as unplaced. File names give the shooting order, so correct the photos
  before you rename them. They may be sorted into folders, such as raw/ and jpg/ or one for each
  date.
- **A file counts as a photo** if it has one of these extensions, in upper or lower case: .3FR .ARW
  .AVIF .CR2 .CR3 .CRW .DCR .DNG .ERF .FFF .GPR .HEIC .HEIF .HIF .IIQ .JFIF .JPE .JPEG .JPG .JXL
  .KDC .MEF .MOS .MPO .NEF .NRW .ORF .ORI .PEF .PNG .RAF .RW2 .RWL .SR2 .SRF .SRW .TIF .TIFF .WEBP
  .X3F. Other files are passed over, and aren't in the report. So are hidden files and folders.
- **Sidecars** are XMP files named like IMG_0001.JPG.xmp, with the time in UTC. If a photo already
  has one from another program, or one that you've edited, it's left alone and the photo is listed as
  unplaced. Each sidecar holds a check of its time, so an edit shows even if it's only to the time.
  Moving or renaming a photo together with its sidecar is no edit.
- **A photo that's read and gets no time** loses the sidecar from an earlier run, unless that has
  been edited. A photo that can't be read, or whose time can't be saved, keeps its sidecar, and a
  sidecar whose photo is gone stays.

## Give hints

A camera with no GPS can be placed by what you know about a few of its photos. A `Hint` has a
photo's name, exactly as the report gives it, and a time or a place that you know.

```stet
// The first photo shows a phone's clock, and the second is from the summit.
phone_time = time.parse("2026-06-01T11:15:07+02:00") else panic("not a time")
summit = Position { latitude: 46.5586, longitude: 7.8353 }
hints = [
  Hint { name: "100NIKON/DSC_0001.NEF", known: :time(phone_time) },
  Hint { name: "100NIKON/DSC_0094.NEF", known: :place(summit) },
]

report = camera_clock.correct_folder(folder, track, hints: hints)
for unused in report.unused_hints { Console.print("{unused.hint.name}: {unused.reason}") }
```

- **A known place** stands in for the photo's geotag, so it needs the track.
- **A known time** is the true moment of the photo, to the second. One places its segment, even with
  an empty track, and several give the drift too. They outrank the track and set the offset. Geotags
  that suit them help with the drift, and give it if they span far longer. That may move a photo from
  its known time, but never past the tolerance. The photo's evidence is `:paired(pair)` with
  `pair.is_known_time` set.
- If a segment's known times don't fit one clock, all its photos are unplaced, with the reason
  `:known_times_conflict`.
- A hint is unused if no photo has its name, that photo couldn't be read or has no serial, several
  photos have the name, or it's one of different places for one photo. The run goes on without it.

If two cameras caught the same moment and one of them is placed, take the known time from a preview:

```stet
placed = camera_clock.preview_folder(folder.readable, track).placed()
twin = placed.first_where(photo => photo.name == "100CANON/IMG_0412.JPG") else panic("not placed")
hint = Hint { name: "100NIKON/DSC_0057.NEF", known: :time(twin.time) }
report = camera_clock.correct_folder(folder, track, hints: [hint])
```

## Limits

### Wrong times

- **A changed clock** that starts no segment is noticed only where the photos that it affects would
  by themselves be placed from three pairs at different places, each more than the same-place
  distance from the other two. Those photos are then unplaced. A change with fewer such pairs goes
  unnoticed, and its photos are off by the change. So do two changes in a row that have equally many
  pairs. An hour's change between outings that are months apart passes for drift.
- **Some clock faults go unnoticed.** One is a clock that falls back to a date that isn't among the
  factory dates, and is soon set right. Another is a clock that has stopped.
- **One pair places a segment** if nothing speaks against it. So a photo from after the logger was
  switched off at its place can be hours early.
- **A known time is believed.** Local time given as UTC misplaces its segment by the zone's offset,
  and a time from another camera brings that camera's error with it.
- **One hint alone can't show drift or a changed clock.** With no geotags, its segment's other
  photos are off by whatever the clock gained, or was changed by, between them and it.
- **A known time that's far from all the geotags can't tell their lag from drift.** If they lag by
  30 s and are three days from it, the clock seems to drift by 10 s a day. That begins at a gap of
  some hours, so take a known time from among the geotags if you can.
- **The wrong shooting order can hide a reset.** A camera's photos are taken folder by folder or as
  one folder, whichever gives its clock fewer jumps. So two cards that share no name are taken in
  the wrong order if the later one has both the lower numbers and the earlier times, within a year.
  Photos whose counter started again should stay in their cards' folders, with names that sort in
  the order that the cards were used. Otherwise their order can't be told.
- **A camera's time zones may be ignored.** A file that records no zone takes the zone of those that
  show the same second, as a copy and its original do. If any file can't get a single zone that way,
  all of that camera's zones are ignored. Setting it to another zone then counts as a changed clock,
  or as a reset if the time that it shows goes backward. A copy whose time was rewritten isn't
  matched with its original.
- **A run on a parent folder can rewrite an earlier trip's times,** by the fit of the trip whose
  track you gave. So correct each trip's folder by itself.
- **Two kinds of edit don't show, so a run can undo them.** One is a change to just the time in a
  sidecar from before they had a check. Those say `x:xmptk="camera_clock"`, and the next run renews
  them if it places their photos, and removes them if it gives those no time. The other is a whole
  sidecar that you copy from another photo.

### No times

- **A run with the wrong track, or without your hints, removes times that were good,** until you run
  it again with the right ones. So does damage to the only photo that has a hint, which clears its
  segment's sidecars. A preview shows which photos would get no time.
- **A clock that falls back to 2000 and is later set right** has only one side of that change placed.
- **A subfolder that can't be listed fails the whole run,** such as lost+found at the top of a drive.
- **A leftover hidden file can keep a photo's old sidecar from being removed.** A removal that's cut
  short can leave a file such as .IMG_0001.JPG.rm. If that holds edits, the photo is listed as
  `:in_use` until you move the file away.

### Slow runs

A trip of 40,000 photos and 1.3 million track points took 3.5 s and 140 MB. Syncing their sidecars
to the disk took 20 to 35 s more, and removing them all took 10 s. These are much slower:

- **A long track that keeps passing the same places can take minutes.** Ten photos a day of one
  daily walk took 2 s for 90 days, and 2 minutes for a year.
- **Two other kinds of trip take minutes.** One has long time-lapses, during which the camera was
  moved a little. The other has many geotags near the edge of an overnight stop where the track is
  noisy.
- **Many hints for one name add seconds.** A hint for each of 40,000 photos adds no noticeable time,
  but 40,000 hints that all have one name add up to 6 s.

## Test your program with no disk

A test that says `with camera_clock` gets an in-memory disk and these helpers.
[demo/main.tests](demo/main.tests) is an example.

| Helper | What it does |
|-|-|
| `fake_folder(photos)` | It saves a JPEG for each `Photo` in the fake folder, and returns that folder. |
| `written_time(folder.readable, name)` | It returns the time in a photo's sidecar. |
| `fake_edited_sidecar(folder, name)` | It gives a photo another program's sidecar. |
| `fill_fake_disk()` | It leaves no room on the disk, so that saving a sidecar fails. |

The fakes have two limits. A test has only one fake folder, so a second call of `fake_folder` adds
its photos to the first call's. And removing a sidecar frees room on the full disk, so a run that
removes one may then save another.

## What's proved

The compiler has proved these rules for every input, where a test would try only some. Those about a
report hold for every call that returns one. Where a proof stops short, the text says what's only
tested. The main claims are in [camera_clock.stet](camera_clock.stet), and their terms are in
[src/rules.stet](src/rules.stet) and [src/sidecar_rules.stet](src/sidecar_rules.stet).

**The report**
- Each photo is in it once, under its own serial, and in the order given. For a folder, each file
  that's taken for a photo is either read or reported as unread. Which files count as photos is only
  tested.
- Unless a camera uses one name for two shots, sorting its photos into folders adds no jumps to its
  clock. A jump is a step back, or a leap ahead of over a year. The proof covers just the choice
  between folder-by-folder order and one-folder order. That those two orders are right, and that the
  report follows the chosen one, are only tested.
- Each segment is in camera-time order. It starts where time goes backward or lands on a factory
  date, and nowhere else, and its `reset` says which. If both happened, that's `:factory_date`.
- Each segment is corrected from its own photos and their usable hints alone. So a battery swap
  that starts a segment can't bend earlier times, and a hint changes no other segment.
- A placed photo's time comes from its segment's fit, and is a whole millisecond in the years 0 to
  9999. Within a segment, corrected times keep the order of the camera times. Two may become equal.
- A photo is placed only if its segment has photos with a geotag or a usable hint, and it's between
  them or within `max_reach` of one. That those settle its time, and that a good trip is placed at
  all, are only tested.
- No photo is placed further than the tolerance from a known time for it, unless that hint is listed
  as unused. This holds because each fit is checked against its known times, on every call. That
  times which do fit one clock are accepted is only tested.
- Just the hints that can't be used are listed, each with the first reason that applies. That they
  come once and in the order given, and their reasons in a folder, are only tested.
- If a stretch between paired photos is found to show a changed clock, none of its photos is placed,
  and no other photo is given that reason. Every stretch is tried. Whether one shows a changed clock
  is only tested.
- `placed()` and `unplaced()` between them list each photo once, with its own time or reason, and
  `placed()` is in time order.

**The sidecars**
- `correct_folder` changes files only by saving, moving and removing them through the folder handle
  that it was given. Stet's handle is what keeps names inside the folder, and that's tested with
  planted links.
- Each file that's saved is a placed photo's sidecar, with this package's text for that photo's time.
  That this text is XMP, and that the time reads back from it, are only tested.
- A photo stays placed only if its sidecar was saved during the call, or already had that text.
- `correct_folder` gives each photo the time or reason that a preview would. The exception is a photo
  whose sidecar can't be written, which is unplaced with its time in the reason. That writes succeed,
  and whether that reason is `:sidecar_in_use` or `:sidecar_not_written`, are only tested.
- Your photos, and sidecars that hold your edits, must never be overwritten or removed. What's proved
  is that a file is replaced or removed only if it was just read, and held exactly this package's
  text for some time, with that time's check or in the older form that has none. That an edit never
  gives such a text is only tested, with drawn edits. The proof doesn't cover an edit that's saved
  just after that read.
- Removal is tried for each photo that was read and got no time, and for no other. It's done before
  any sidecar is written, by moving the sidecar to a hidden name and deleting that.
- A photo is listed as removed just when this run moved its sidecar away and didn't put it back, and
  as not removed just when the try failed. Both lists are in order of names. That a try finds the
  sidecar and deletes it, and the reason when it fails, are only tested.
- A preview and `correct_photos` change no file, and leave both lists empty.

## What's only tested

No proof says that a photo's time is the true one. Tests check that and the other things below, most
of them on trips that are drawn at random.

- **The times are right, and none is guessed.** Drawn trips with three cameras, drift and
  resets are compared with their true times, and so are trips with noisy geotags and long stops.
  Others check that a few photos aren't put at the wrong visit, with track points up to 5 minutes
  apart, and that a repeated walk or a track that only crosses the trip places nothing. A wrong
  track, or one with gaps, can still suit a segment by chance, as [NOTES.md](NOTES.md) explains.
- **Pairs that span days show the drift.** Up to 5,000 drawn pairs from one half hour, with
  three from days away, are compared with the true drift.
- **A folder's resets are the clock's own.** The proofs take the shooting order as given. Drawn
  cards with rollovers, deleted shots, bursts and resets are compared with their true order, and so
  are cards with a battery swap that were sorted into folders by format, date, town or at random.
- **A shot has one time, whichever of its files record a zone.** Drawn folders with copies and
  changes of zone are compared with their true times.
- **A changed clock is noticed.** Drawn walks with up to three changes are compared with their
  true times, and the search for three different places with one that tries every three.
- **Hints give the right times.** Drawn trips with known times are compared with their true
  times: with stale or lagging geotags, with a slip of some seconds, on a repeated walk and across a
  changed clock. Drawn hints check that a known place acts as a geotag, and that their order and
  repeats change nothing.
- **The files are read rightly, and the report's details are right.** That covers reading Exif and
  GPX, pairing, the arithmetic of a fit, a photo's `evidence`, which reason an unplaced photo gets,
  and each camera's counts and leftover error. The Exif reader has been tried on generated files
  only, and on none from a real camera.
- **Sidecars stay sound when things go wrong.** Writing and removing are tried with disk faults,
  crashes and runs at the same time, and with an editor that makes a sidecar during a run, or saves
  over one that's being removed.

Indexes and arithmetic that the compiler couldn't prove safe are checked at run time.
