# Notes

## Rules that must always hold
1. No photo is lost: each is in exactly one segment, in camera-time order, and is reported once, as placed or as unplaced.
2. A segment starts where the clock goes backward or lands on the factory date, and nowhere else.
3. A battery swap never bends the times of the photos before it: a photo is corrected only by its own segment's fit.
4. Within a segment, correcting never swaps two photos.
5. Nothing is written outside the folder that I gave.
6. My photos, and the sidecars that hold my edits, are never overwritten or removed. That includes an edit to just the time, in any sidecar that was written with a check.
7. If neither the track nor a known time can tell when a segment's photos were taken, they're listed as unplaced, and no time is guessed.
8. No photo in a stretch that shows a changed clock is given a time or a new sidecar.
9. Unless a name is used for two shots, sorting photos into folders never gives a camera more jumps than it has in one folder.
10. No photo is placed further than the tolerance from a known time that I gave for it, unless that hint is listed as unused.
11. A hint changes nothing outside its photo's segment, except its camera's totals. It never changes the shooting order or the segments.
12. A photo is listed as having had its sidecar removed just when this run removed it.
13. Removing sidecars changes no photo's time or reason, and each placed photo still has its sidecar.

## Other rules
- Only the photo that lands on a factory date starts a segment, and not the others of that day. So a second reset on that day starts one only if time goes backward. The factory dates are an option.
- One pair places a segment if nothing speaks against it, and photos from when the logger was off count neither way. So a wrong track can place a segment that has one geotagged photo, or whose other photos would fall outside the track's hours.
- A photo is paired with the track only if it has a position of its own or a known place. Its track point is the closest one of the visit that suits the most photos in its segment, where a burst counts once.
- A pair counts for less the longer the track stayed near the photo or near the track point, and there's no pair if either stay is over `max_stay`. The leftover error uses the same weights.
- A place counts as passed if it's within a step's length of a track point, so a sparse track's other passes can make a photo ambiguous, though they can't pair it. A step of over 15 minutes means that the logger was off, and one of over 350 m a second is a bad fix. Neither passes anything. So with a logger that saves less often than that, a photo can be put at another pass.
- A lone geotag near a U-turn can take the other pass, which was 12 minutes off with a logger that saves every 5 minutes.
- A track that keeps passing the same places may be slow: a year of one daily walk takes minutes.
- A segment with no known time is unplaced if equally good fits disagree about all its pairs, or if the track shows at least as many of its photos to have been elsewhere as it confirms. That includes photos of places that the track never came near. So a segment is unplaced if a running logger was left behind for half of its geotags. No photo counts against a fit if the logger was off, or may have passed the place between two points.
- A clock that's changed without going backward starts no segment, and the side with a known time gets the fit, or else the side with more agreeing photos. A stretch is all of a segment's photos between two neighboring paired photos, which include those with known times, or before its first, or after its last. It shows a changed clock if, as a segment by itself, it would be placed from three pairs whose photos' positions are each over `same_place_meters` from the other two. Then all its photos are unplaced, with or without a position.
- A photo that's further than `max_reach` from its segment's pairs, or whose time is out of range, has that reason even in such a stretch. The changed clock outranks a sidecar that's in use or can't be saved, since those reasons give a time.
- Pairs that span less than a day give little drift, unless they're many and precise, since their noise would pass for a large one. So a clock that does drift fast is corrected less well days after such pairs.
- Pairs that span days show the drift, however many of them come from one half hour. Pairs from stops of over two minutes count less toward that span, since their own error would pass for drift.
- Known times alone set a segment's offset, and geotags only help with its drift. They never take the fit past the tolerance from a known time. They may add more than a second to its worst miss of one only if there are at least three, and their span, or their gap from the known times, is over twice the known times' span. If they'd do more, the known times give the drift too.
- Geotags may all lag. So how they differ from the known times counts as drift only as far as there's a gap between the two groups, and for little if that's much less than a day or than either group's own span. A lone known time among the geotags leaves their drift as it is.
- With a known time, a geotag suits if it agrees with a clock that's within the tolerance of the known times, at the drift that suits the most geotags. Geotags of places that the track never came near are unpaired, and count neither way.
- Whether known times fit one clock is judged by their own least-squares fit, so geotags can neither cause that reason nor lift it. It outranks every other reason in its segment.
- A known time counts like a pair whose stay is one second, so it far outweighs a walker's geotags in the leftover error. Its photo's position is ignored.
- A photo with several known times is one pair, halfway between the earliest and the latest. Each of them has to be within the tolerance.
- Known places are different unless their coordinates are equal. A photo that's given different places keeps its own geotag, and its known times are still used. The report always shows a photo's own geotag.
- A photo that I've read myself, and whose serial is empty, is one with no serial, so its hints are unused. The track still places it.
- An unused hint that was given twice is listed once, where it first came.
- Photos whose corrected time would be outside the years 0 to 9999 are unplaced.
- A GPX point with no time is passed over, and a time with no zone is UTC. A bad position or time refuses the whole file, and so does one that is spelled with character references.
- In a file, a position of exactly 0, 0, or one marked void, counts as no position. A known place of 0, 0 is a place. If its GPS data is cut off, the photo is unplaced as damaged.
- Each camera's photos are taken either folder by folder or as if they were all in one folder, whichever order has fewer jumps. A jump is a step back in camera time, or a leap ahead of over 365 days. A tie goes to the order with fewer leaps ahead, and then to the one-folder order.
- A camera's photos are always taken folder by folder if it uses one name for shots from two different seconds, even within one folder. Names are compared without their folders and extensions, and case matters.
- Within a folder, shooting order is by the four-digit counter of a name like IMG_0001, whatever its prefix. Other names come after those, ordered with their numbers as numbers. So are all of a camera's names in a folder where two prefixes share a counter.
- The counter rolled over if a folder's counters have a gap of over 5,000, or if starting after their widest gap leaves the clock fewer jumps. So in a folder that spans over 5,000 shots, a reset just at the rollover is missed.
- Names that run on as P1000999, P1010001 are ordered by the number before the counter too, unless over 500 shots in a row are missing.
- Neighboring files from the same second are in time order, so a step back within one second isn't a reset.
- Where a file takes another's time zone, or its own is ignored, the report's `camera_time` and `utc_offset` are the ones that were used. A blank zone is no zone, and +00:00 is one.
- Subfolders are read, and hidden files and folders aren't. A photo with no serial is unplaced, since two cameras could otherwise share a fit.
- A sidecar is replaced or removed only if it's exactly as this package writes it, or as it did before sidecars had a check. If one of those older ones can't be renewed, it stays, and its photo is listed as not written even if the time in it is right.
- Correcting a folder removes the sidecar of each photo that it read and could give no time. A file with no serial or no camera time counts as one that couldn't be read, so it keeps its sidecar.
- A photo with no time keeps an edited sidecar, with any wrong time in it. It's listed among those whose sidecars couldn't be removed if anything else has its sidecar's name, even a link or a folder, or if the disk won't say what's there.
- A sidecar is removed by way of a hidden name beside it, such as .IMG_0001.JPG.rm, so a handle that's restricted to certain names has to allow that one. A kill or a failing disk can leave the file there, and the next run that gives the photo no time clears it away. Edits that were saved at the very moment of the move would stay under that name.
- A sidecar that's gone is listed as removed even if the disk then fails to sync. A power cut could bring that one back, until the next run.
- A run doesn't wait for another that's saving the same sidecar. It lists that photo as not written, because the file is busy.
