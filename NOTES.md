# Notes

## Rules that must always hold
1. No photo is lost: each is in exactly one segment, in camera-time order, and is reported once, as placed or as unplaced.
2. A segment starts where the clock goes backward or lands on the factory date, and nowhere else.
3. A battery swap never bends the times of the photos before it: a photo is corrected only by its own segment's fit.
4. Within a segment, correcting never swaps two photos.
5. Nothing is written outside the folder that I gave.
6. My photos, and the sidecars that hold my edits, are never overwritten or removed. That includes an edit to just the time, in any sidecar that was written with a check.
7. If neither the track nor a known time can tell when a segment's photos were taken, they're listed as unplaced, and no time is guessed.
8. No photo in a stretch that shows a changed clock is given a time or a new sidecar.
9. Unless a name is used for two shots, sorting photos into folders never gives a camera more jumps than it has in one folder.
10. No photo is placed further than the tolerance from a known time that I gave for it, unless that hint is listed as unused.
11. A hint changes nothing outside its photo's segment, except its camera's totals. It never changes the shooting order or the segments.
12. A photo is listed as having had its sidecar removed just when this run removed it.
13. Removing sidecars changes no photo's time or reason, and each placed photo still has its sidecar.

## Other rules
These are the ones that neither SPEC.md nor README.md gives.

### Reading
- A GPX point with no time is passed over, and a time with no zone is UTC. A bad position or time refuses the whole file, and so does one that's spelled with character references.
- In a photo's file, a position of exactly 0, 0, or one marked void, counts as no position, though a known place of 0, 0 is a place. A photo whose GPS data is cut off is unplaced as damaged.
- A blank time zone is no zone, and +00:00 is one. The report's `camera_time` and `utc_offset` go by the zone that was used, which may be another file's, or none.

### Shooting order and segments
- If the folder-by-folder order and the one-folder order have equally many jumps, the one with fewer leaps of over 365 days wins, and then the one-folder order. But a camera that uses one name for shots from two different seconds, even within one folder, is always taken folder by folder. Names are compared without their folders and extensions, and case matters.
- Within a folder, the order is by the four-digit counter of a name like IMG_0001, whatever its prefix. Names that run on as P1000999, P1010001 go by the number before the counter too, unless over 500 shots in a row are missing. Other names come last, ordered with their numbers as numbers, and so are all of a camera's names in a folder where two prefixes share a counter. Neighboring files from the same second are in time order, so a step back within one second isn't a reset.
- The counter rolled over if a folder's counters have a gap of over 5,000, or if starting after their widest gap leaves the clock fewer jumps. So in a folder that spans over 5,000 shots, a reset just at the rollover is missed.
- Only the photo that lands on a factory date starts a segment. So a second reset on that day starts one only if time goes backward.

### Pairing and drift
- A photo with a geotag or a known place is paired with the closest track point of the visit that suits the most photos in its segment, where a burst counts once. The pair counts for less, in the fit and in the leftover error, the longer the track stayed near the photo or near that point. There's no pair if either stay is over `max_stay`.
- A place counts as passed if it's within a step's length of a track point, so a sparse track's other passes can make a photo ambiguous, though they can't pair it. A step of over 15 minutes means that the logger was off, and one of over 350 m a second is a bad fix. Neither passes anything. So a photo can be put at another pass if the logger saves less often than that, or if it's a lone geotag near a U-turn.
- A segment with no known time is unplaced if equally good fits disagree about all its pairs, or if the track shows at least as many of its photos to have been elsewhere as it confirms. That includes photos of places that the track never came near, as when a running logger was left behind. No photo counts either way if the logger was off, or may have passed the place between two points. So a wrong track can place a segment whose other geotags would fall outside the track's hours.
- Pairs that span less than a day give little drift, unless they're many and precise, so a clock that drifts fast is corrected less well days after them. Pairs from stops of over two minutes count less toward that span.
- If a clock was changed within a segment, the side with a known time gets the fit, or else the side with more agreeing photos. A stretch is all the photos between two neighboring paired ones, which include those with known times, or before the first, or after the last. If it shows a changed clock, all its photos are unplaced, with or without a position.
- Where several reasons apply, a photo gets the first of these: its segment's known times conflict, it's beyond `max_reach`, its time is outside the years 0 to 9999, its clock was changed, and its sidecar is in use or can't be saved.

### Hints
- A photo with known times is one pair, halfway between the earliest and the latest, and its position is ignored. It counts like a pair whose stay is one second. Whether a segment's known times fit one clock is judged by their own least-squares fit, so geotags can neither cause that reason nor lift it.
- Beside known times, a geotag suits if it agrees with a clock that's within the tolerance of them, at the drift that suits the most geotags. One of a place that the track never came near counts neither way. Geotags may all lag, so how they differ from the known times counts as drift only as far as there's a gap between the two groups, and for little if that's much less than a day or than either group's own span.
- Geotags may add more than a second to the fit's worst miss of a known time only if there are at least three, and their span, or their gap from the known times, is over twice the known times' span. If they'd do more than they may, the known times give the drift too.
- Known places are different unless their coordinates are equal. A photo that's given different places keeps its own geotag and its known times. The report always shows a photo's own geotag.
- A photo that I've read myself, and whose serial is empty, is one with no serial, so its hints are unused. The track still places it.

### Sidecars
- A photo is listed as not written if its older sidecar with no check can't be renewed, even if the time in it is right. So is one whose sidecar another run is saving, since a run doesn't wait for a busy file.
- A file with no serial or no camera time counts as one that couldn't be read, so it keeps its sidecar. A photo that's read and gets no time is listed as not removed if anything else has its sidecar's name, even a link or a folder, or if the disk won't say what's there. It's listed as removed once the sidecar is gone, even if the disk then fails to sync, so a power cut could bring that one back until the next run.
- A sidecar is removed by way of a hidden name beside it, such as .IMG_0001.JPG.rm, so a handle that's restricted to certain names has to allow that one. A kill or a failing disk can leave the file there, and the next run that gives the photo no time clears it away. Edits that were saved at the very moment of the move stay under that name.
