# Reviews

## 2027-01-07, at a8533b6

I ran the package on a real disk, through the demo and a caller that takes hints and options. I
tried 800 drawn trips with and without known times, changed and reset clocks, extreme options and
dates, odd GPX, odd file names, links and pipes, 60 kills partway through a run, four runs removing
at once, and folders of up to 20,000 photos. Removal held up under the kills and races. I had no
files from a real camera, and didn't try a disk that refuses a removal.

Unless a case says otherwise, there's one camera, the default options and TICKET.md's track: north
at 1 m a second from 08:00 to 18:00 UTC on 2026-06-01, with a point every 5 s. Times are true times.

### Bugs, worst first

**1. A sidecar whose time I corrected by hand is deleted or overwritten.**
- Input: photos at 09:00 and 10:00 have no position, and show 5 minutes more. A run with a known
  time of 11:00 for the first gives sidecars of 11:00 and 12:00. Mend the first with
  `sed -i s/T11:00/T09:00/ IMG_0001.JPG.xmp`, which changes both of its stamps. Run with no hints.
- Right answer: that sidecar stays, and its photo is in `sidecars_not_removed` as `:in_use`. Rule 6
  in NOTES.md says that sidecars with my edits are never overwritten or removed, and README.md says
  that a photo loses its sidecar "unless that has been edited".
- What it did: it deleted the sidecar, and listed the photo as removed. If the second run has the
  first run's hint, it writes 11:00 over my 09:00, and the report says nothing of it.

**2. A copy that records its time zone, where its original doesn't, is placed hours wrong.**
- Input: the camera shows UTC plus two hours, and records no zone. IMG_0001.DNG to IMG_0005.DNG are
  from each hour of 09:00 to 13:00, and all but the third are geotagged. IMG_0003.JPG is a copy of
  the third, with the same serial and DateTimeOriginal (13:00:00). It also has the true
  OffsetTimeOriginal, +02:00, as an editor or a tagging tool may add.
- Right answer: one segment, with both files of that shot at 11:00, as it gives without that tag.
  The clock never went backward (rule 2), and one shot has one time. At worst, the copy is unplaced.
- What it did: it made two segments, and gave IMG_0003.JPG a sidecar of 09:00, which is before
  IMG_0002.DNG. Nothing is unplaced or contradicted, and the leftover error is 0. If the only
  geotags are on the two files of the third shot, all six are unplaced, and without the tag all six
  are placed rightly.

**3. Two time-lapses take minutes, if the camera was moved a little during the second.**
- Input: the track goes north at 1 m a second from 08:00 to 09:00 and from 16:00 to 17:00, and
  otherwise stands still until midnight, with a point every 5 s. Geotagged photos are from 08:10,
  08:20 and 08:30. Then come 10,000 from 10:00 and 10,000 from 18:00, one every 2 s, each geotagged
  at the track's place, give or take 2 m each way. The last 3,000 are 40 m east of it. The clock
  shows 5 minutes more, and a new folder starts after each 9,999 names. Preview the folder.
- Right answer: seconds. README.md gives 3.5 s for 40,000 photos, and this track passes no place
  twice. It takes 0.3 s if the move is 60 m, and 1.9 s with no move.
- What it did: it took 215 s, and the times were right. Half as many photos took 30 s, and a quarter
  as many 3.9 s.

### For the owner to decide

These follow from a rule or a limit that's written down. I saw each, and each could hurt a user.

**Wrong times, with nothing unplaced**
- **A changed clock can pass for drift, however many pairs show it.** Two outings are 120 days apart,
  with nine geotags each, and the clock is set an hour ahead on day 60. The fit takes that for 30 s a
  day. Photos with no position from days 50, 70 and 200 were off by 25, 25 and 40 minutes, with a
  leftover error of 3 s and none contradicted. README.md's limits don't name this case.
- **A changed clock with only two pairs after it** left both an hour late. They count as contradicted.
- **A second reset on the factory day,** whose first photo shows a later time than the one before it,
  put that photo nearly 6 hours early.
- **Two cards whose later one has lower numbers and earlier times** hid a reset, and its photo was
  100 days early.
- **One pair is enough.** A wrong track put a segment a week early. A photo from the place where the
  logger had been switched off put its segment 2 hours early. In a drawn trip, one from before the
  logger was switched on put ten geotagged photos 18 minutes late.
- **Sparse tracks** put a lone geotag at the other pass: 12 minutes off near a U-turn with a point
  every 5 minutes, and nearly 8 hours off on a walk out and back with one every 20.

**Good sidecars removed, or wrong ones kept**
- **Two known times that disagree by seconds outrank weeks of geotags.** They're 6 hours apart, one is
  5 s late, and 57 true geotags follow over 19 days. Then 43 photos get no time, because the clock
  "seems to have been changed", and others are up to 99 s off. README.md suggests taking a known time
  from another camera, which can be out by that much.
- **One damaged photo can clear its whole segment.** With the only hinted photo cut to 10 bytes, a run
  with the same track and hints removed the other photos' good sidecars. README.md warns only of a
  wrong track or missing hints.
- **A wrong time stays** in a sidecar that has anything added to it, which is NOTES.md's open
  question. It also stays if the photo no longer has a serial, and then it's in neither list.
- **A leftover .IMG_0001.JPG.rm that holds edits** stops each later removal for that photo. The reason
  given is that its sidecar holds something else, though it doesn't, and the hidden file isn't named.

**Photos left unplaced**
- **A gap of over 5,000 in the counter is taken for a rollover.** IMG_0100, IMG_0101 and IMG_6000 from
  one steady clock made two segments, and the last, with no position, got no time.
