#!/usr/bin/env python3
"""Runs the demo on a month-long trip on a real disk, and compares each sidecar with the truth.

Then it runs it with a wrong track, which has to clear the sidecars away.
It also checks that README.md shows what the demo prints for its example.
"""

import json
import re
import subprocess
import sys
import tempfile
from concurrent.futures import ThreadPoolExecutor
from datetime import datetime
from pathlib import Path
from xml.etree import ElementTree

TIME = "{http://ns.adobe.com/exif/1.0/}DateTimeOriginal"


def files_in(folder):
    return {path: path.read_bytes() for path in folder.rglob("*") if path.is_file()}


with tempfile.TemporaryDirectory() as scratch:
    demo, trip = Path(scratch, "demo"), Path(scratch, "trip")
    photos = trip / "photos"
    subprocess.run(["stet", "build", "demo/main.stet", "-o", demo], check=True)

    example = Path(scratch, "example")
    subprocess.run([sys.executable, "demo/make_trip.py", example], check=True)
    output = subprocess.check_output([demo, example / "photos", example / "track.gpx"], text=True)
    assert f"```text\n{output}```" in Path("README.md").read_text(), output

    subprocess.run([sys.executable, "demo/make_trip.py", trip, "30", "4500"], check=True)
    truth = json.loads((trip / "truth.json").read_text())

    # These links lead out of the folder, and nothing may be written through them.
    outside = trip / "outside"
    outside.mkdir()
    (outside / "IMG_0001.JPG").write_bytes((photos / "100CANON/IMG_0001.JPG").read_bytes())
    (photos / "linked").symlink_to(outside)
    blocked = "100CANON/IMG_0002.JPG"
    (photos / f"{blocked}.xmp").symlink_to(outside / "planted")
    del truth[blocked]

    before = files_in(trip)
    output = subprocess.check_output([demo, photos, trip / "track.gpx"], text=True)
    after = files_in(trip)

    assert f"{len(truth)} placed, 2 unplaced" in output, output
    assert output.count(" photos from ") == 3, output
    assert all(after[path] == contents for path, contents in before.items())
    assert after.keys() - before.keys() == {photos / f"{name}.xmp" for name in truth}

    for name, true_time in truth.items():
        stamp = ElementTree.fromstring(after[photos / f"{name}.xmp"])[0][0].get(TIME)
        error = datetime.fromisoformat(stamp.removesuffix("Z")) - datetime.fromisoformat(true_time)
        assert abs(error.total_seconds()) < 2, (name, stamp, true_time)

    # A wrong track places nothing. Two runs at once share out the sidecars, and leave all else.
    # One photo's name is as long as a sidecar allows, and another's is too long to have one.
    copied = photos / "100CANON/IMG_0001.JPG"
    longest, too_long = "x" * 247 + ".JPG", "y" * 251 + ".JPG"
    for name in longest, too_long:
        (photos / name).write_bytes(copied.read_bytes())
        before[photos / name] = copied.read_bytes()
    (photos / f"{longest}.xmp").write_bytes(after[Path(f"{copied}.xmp")])
    wrong = Path(scratch, "wrong.gpx")
    point = '<trkpt lat="10" lon="20"><time>2026-05-01T12:00:00Z</time></trkpt>'
    wrong.write_text(f"<gpx><trk><trkseg>{point}</trkseg></trk></gpx>")

    command = [demo, photos, wrong]
    with ThreadPoolExecutor() as pool:
        outputs = list(pool.map(lambda _: subprocess.check_output(command, text=True), range(2)))

    removed = re.findall(r"^(.*): its sidecar was removed$", "".join(outputs), re.MULTILINE)
    assert sorted(removed) == sorted([*truth, longest]), len(removed)
    for output in outputs:
        left = re.findall(r"^(\S*): its sidecar (?!was removed)(.*)$", output, re.MULTILINE)
        assert left == [(blocked, "holds something else, so it was left alone")], left
    assert files_in(trip) == before and (photos / f"{blocked}.xmp").is_symlink()
