# Reviews

## 2027-01-07, at a8533b6

I ran the package on a real disk, through the demo and a caller that takes hints and options. I
tried 800 drawn trips with and without known times, changed and reset clocks, extreme options and
dates, odd GPX, odd file names, links and pipes, 60 kills partway through a run, four runs removing
at once, and folders of up to 20,000 photos. Removal held up under the kills and races. I had no
files from a real camera, and didn't try a disk that refuses a removal.

Unless a case says otherwise, there's one camera, the default options and TICKET.md's track: north
at 1 m a second from 08:00 to 18:00 UTC on 2026-06-01, with a point every 5 s. Times are true times.

### Bugs, worst first

**1. A sidecar whose time I corrected by hand is deleted or overwritten.**
- Input: photos at 09:00 and 10:00 have no position, and show 5 minutes more. A run with a known
  time of 11:00 for the first gives sidecars of 11:00 and 12:00. Mend the first with
  `sed -i s/T11:00/T09:00/ IMG_0001.JPG.xmp`, which changes both of its stamps. Run with no hints.
- Right answer: that sidecar stays, and its photo is in `sidecars_not_removed` as `:in_use`. Rule 6
  in NOTES.md says that sidecars with my edits are never overwritten or removed, and README.md says
  that a photo loses its sidecar "unless that has been edited".
- What it did: it deleted the sidecar, and listed the photo as removed. If the second run has the
  first run's hint, it writes 11:00 over my 09:00, and the report says nothing of it.

**2. A copy that records its time zone, where its original doesn't, is placed hours wrong.**
- Input: the camera shows UTC plus two hours, and records no zone. IMG_0001.DNG to IMG_0005.DNG are
  from each hour of 09:00 to 13:00, and all but the third are geotagged. IMG_0003.JPG is a copy of
  the third, with the same serial and DateTimeOriginal (13:00:00). It also has the true
  OffsetTimeOriginal, +02:00, as an editor or a tagging tool may add.
- Right answer: one segment, with both files of that shot at 11:00, as it gives without that tag.
  The clock never went backward (rule 2), and one shot has one time. At worst, the copy is unplaced.
- What it did: it made two segments, and gave IMG_0003.JPG a sidecar of 09:00, which is before
  IMG_0002.DNG. Nothing is unplaced or contradicted, and the leftover error is 0. If the only
  geotags are on the two files of the third shot, all six are unplaced, and without the tag all six
  are placed rightly.

**3. Two time-lapses take minutes, if the camera was moved a little during the second.**
- Input: the track goes north at 1 m a second from 08:00 to 09:00 and from 16:00 to 17:00, and
  otherwise stands still until midnight, with a point every 5 s. Geotagged photos are from 08:10,
  08:20 and 08:30. Then come 10,000 from 10:00 and 10,000 from 18:00, one every 2 s, each geotagged
  at the track's place, give or take 2 m each way. The last 3,000 are 40 m east of it. The clock
  shows 5 minutes more, and a new folder starts after each 9,999 names. Preview the folder.
- Right answer: seconds. README.md gives 3.5 s for 40,000 photos, and this track passes no place
  twice. It takes 0.3 s if the move is 60 m, and 1.9 s with no move.
- What it did: it took 215 s, and the times were right. Half as many photos took 30 s, and a quarter
  as many 3.9 s.

### For the owner to decide

These follow from a rule or a limit that's written down. I saw each, and each could hurt a user.

**Wrong times, with nothing unplaced**
- **A changed clock can pass for drift, however many pairs show it.** Two outings are 120 days apart,
  with nine geotags each, and the clock is set an hour ahead on day 60. The fit takes that for 30 s a
  day. Photos with no position from days 50, 70 and 200 were off by 25, 25 and 40 minutes, with a
  leftover error of 3 s and none contradicted. README.md's limits don't name this case.
- **A changed clock with only two pairs after it** left both an hour late. They count as contradicted.
- **A second reset on the factory day,** whose first photo shows a later time than the one before it,
  put that photo nearly 6 hours early.
- **Two cards whose later one has lower numbers and earlier times** hid a reset, and its photo was
  100 days early.
- **One pair is enough.** A wrong track put a segment a week early. A photo from the place where the
  logger had been switched off put its segment 2 hours early. In a drawn trip, one from before the
  logger was switched on put ten geotagged photos 18 minutes late.
- **Sparse tracks** put a lone geotag at the other pass: 12 minutes off near a U-turn with a point
  every 5 minutes, and nearly 8 hours off on a walk out and back with one every 20.

**Good sidecars removed, or wrong ones kept**
- **Two known times that disagree by seconds outrank weeks of geotags.** They're 6 hours apart, one is
  5 s late, and 57 true geotags follow over 19 days. Then 43 photos get no time, because the clock
  "seems to have been changed", and others are up to 99 s off. README.md suggests taking a known time
  from another camera, which can be out by that much.
- **One damaged photo can clear its whole segment.** With the only hinted photo cut to 10 bytes, a run
  with the same track and hints removed the other photos' good sidecars. README.md warns only of a
  wrong track or missing hints.
- **A wrong time stays** in a sidecar that has anything added to it, which is NOTES.md's open
  question. It also stays if the photo no longer has a serial, and then it's in neither list.
- **A leftover .IMG_0001.JPG.rm that holds edits** stops each later removal for that photo. The reason
  given is that its sidecar holds something else, though it doesn't, and the hidden file isn't named.

**Photos left unplaced**
- **A gap of over 5,000 in the counter is taken for a rollover.** IMG_0100, IMG_0101 and IMG_6000 from
  one steady clock made two segments, and the last, with no position, got no time.

## 2027-01-07, at c031579

I looked where the review above didn't, and don't repeat what it found. I added the package to a new
project, and tried its fakes, trips that mix walking with fast travel, a known time beside geotags,
tracks with noisy nights, raw formats, and one trip's folder beside another's. These held up:
renames, removals and syncs that the disk refuses (injected with strace), 30,000 files with damaged
or odd Exif, GPX's ways to spell numbers and times, and 1,000 drawn trips, whose times stayed within
15 s when the track was given twice or moved to the 180th meridian. I had no files from a real camera.

The defaults for the cases are those of the review above.

### Bugs, worst first

**1. Geotags from a train hide the drift that later ones show, so times are wrong or withheld.**
- Input: the track has a point every second. It goes north at 30 m a second from 09:00 to 09:30 on
  June 1, and elsewhere at 1 m a second from 09:00 to 12:00 on June 4. There are 200 photos from the
  train, one every 9 s, and three from the walk, at 10:00, 10:30 and 11:00, all with true geotags.
  One with no position is from June 15 at 09:00. The clock starts 5 minutes ahead, and gains a steady
  20 s a day.
- Right answer: a drift near 20 s a day. The pairs span three days, and NOTES.md excuses only those
  that span less than one. With just the first train photo it finds 17 s a day, and the walk's photos
  are 8 s off. More true geotags shouldn't make that worse.
- What it did: it found 0.8 s a day. The walk's photos were 58 s late and the last was 269 s late,
  with a leftover error of 0.2 s and none contradicted.
- With the walk on June 6 and a steady 30 s a day, the last four photos got no time, because the
  clock "seems to have been changed". With just the first train photo, all four were within 10 s.

**2. A true known time makes up a drift, if the geotags all lag a little.**
- Input: the clock is 5 minutes ahead, and doesn't drift. There's a photo every 5 minutes from 09:00
  to 16:55, each geotagged where the track was 30 s earlier, which is 30 m away. One with no position
  is from June 15 at 09:00. Give the true known time for the first photo.
- Right answer: no drift, and true times. The known time sets the offset, and all 96 geotags agree
  that the clock gained nothing in eight hours. With no hint, every photo is just 30 s early.
- What it did: it fitted 30 s a day, and put the last photo 7 minutes early, with a leftover error of
  3 s and none contradicted. True geotags with a known time that's 30 s early, as from a clock that
  shows only minutes, put it 6.5 minutes late.

**3. Some TIFF-based raw files get no time, and aren't in the report at all.**
- Input: geotagged JPEGs from 09:00, 10:00 and 11:00, and files of that camera from 12:00 that hold
  TIFF with a serial and a time. They end in .GPR (GoPro), .FFF (Hasselblad), .ORI (Olympus), .MOS,
  .MEF, .ERF, .KDC, .DCR and .SRF.
- Right answer: each is placed, as the same bytes are under .NEF or .DNG, or else listed as unplaced.
  README.md says that TIFF-based raw files are photos, and that other formats are listed. NOTES.md
  says that the extension decides, but neither says which ones count.
- What it did: it left them all out, with no sidecar and nothing unplaced. So did .MPO and .JFIF
  files that hold a JPEG.

**4. README.md's month-long trip takes 30 times as long if the evening photos are 50 m from the logger.**
- Input: the trip of `demo/make_trip.py FOLDER 30 20000`, with each geotag from before 09:00 or after
  17:00 moved 50 m north, as from the hotel's garden. The track is unchanged. Preview the folder.
- Right answer: about the 3 s that it takes without the move. README.md warns of a track that keeps
  passing the same places, but this is the track for which it gives 3.5 s.
- What it did: it took 94 s, and the times were right. With the geotags left at the hotel, and the
  track's noise there at 20 m in place of 3 m, as indoors, it took 63 s.

**5. Two fake folders are one folder, so correcting one removes the other's sidecars.**
- Input: in a test `with camera_clock`, call `fake_folder` with IMG_0001.JPG, and correct it with a
  known time. Call `fake_folder` again with DSC_0001.JPG of another serial, and correct that folder
  with a known time for its photo.
- Right answer: the second report has DSC_0001.JPG alone, and the first sidecar stays. README.md says
  that each call returns a folder with the given photos, and not that a test gets only one.
- What it did: the second report listed IMG_0001.JPG as unplaced, and its sidecar as removed.
  `written_time` on the first folder then gave none.

**6. After `fill_fake_disk()`, a sidecar is still saved if the run removes another.**
- Input: a fake folder has IMG_0001.JPG and IMG_0002.JPG, of different serials. Correct it with a
  known time for the first, call `fill_fake_disk()`, and correct it with one for the second alone.
- Right answer: IMG_0002.JPG is unplaced as `:sidecar_not_written`. README.md says that the helper
  "makes each later sidecar fail to save".
- What it did: it placed the photo, and saved its sidecar.

### For the owner to decide

These follow from a rule or a limit that's written down. I saw each, and each could hurt a user.

**Wrong times, with nothing unplaced**
- **Setting the clock soon after a battery swap starts no segment.** A clock fell back to January 1 of
  the same year, took two photos, and was then set right. Those two were placed 151 days early, and so
  before the photos that were taken ahead of the swap. Segments aren't checked against each other.
- **A run on a parent folder overwrites an earlier trip's good sidecars.** With january/ already
  corrected and a clock that gains 10 s a day, a run with June's track alone made January's times 25
  minutes early. README.md says that a wrong track removes good times, and not that it replaces them.
- **Stale geotags of the hotel can outvote true ones,** since they suit any time of the night. On a
  walk out and back, three of them and three true ones put all six photos 2 hours early. Two counted
  as contradicted.
- **A clock that has stopped** gives all its photos one time. With one geotag, photos from 09:00, 12:00
  and 17:00 were all put at 09:00.

**Photos left unplaced**
- **A clock that falls back to 2000 and is later set right** gets times for only one side of that. Three
  true geotags before it and four after left the three unplaced. A true known time for one of the
  three then placed them, and left the four unplaced.
- **One subfolder that can't be listed fails the whole run,** such as lost+found at the top of a drive.
  No photo gets a time. The functions' comments say so, but README.md doesn't.
