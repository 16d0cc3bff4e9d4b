#!/usr/bin/env python3
"""Runs the demo on a month-long trip on a real disk, and compares each sidecar with the truth."""

import json
import subprocess
import sys
import tempfile
from datetime import datetime
from pathlib import Path
from xml.etree import ElementTree

TIME = "{http://ns.adobe.com/exif/1.0/}DateTimeOriginal"


def files_in(folder):
    return {path: path.read_bytes() for path in folder.rglob("*") if path.is_file()}


with tempfile.TemporaryDirectory() as scratch:
    demo, trip = Path(scratch, "demo"), Path(scratch, "trip")
    photos = trip / "photos"
    subprocess.run(["stet", "build", "demo/main.stet", "-o", demo], check=True)
    subprocess.run([sys.executable, "demo/make_trip.py", trip, "30", "4500"], check=True)
    truth = json.loads((trip / "truth.json").read_text())

    # These links lead out of the folder, and nothing may be written through them.
    outside = trip / "outside"
    outside.mkdir()
    (outside / "IMG_0001.JPG").write_bytes((photos / "100CANON/IMG_0001.JPG").read_bytes())
    (photos / "linked").symlink_to(outside)
    blocked = "100CANON/IMG_0002.JPG"
    (photos / f"{blocked}.xmp").symlink_to(outside / "planted")
    del truth[blocked]

    before = files_in(trip)
    output = subprocess.check_output([demo, photos, trip / "track.gpx"], text=True)
    after = files_in(trip)

    assert f"{len(truth)} placed, 2 unplaced" in output, output
    assert output.count(" photos from ") == 3, output
    assert all(after[path] == contents for path, contents in before.items())
    assert after.keys() - before.keys() == {photos / f"{name}.xmp" for name in truth}

    for name, true_time in truth.items():
        stamp = ElementTree.fromstring(after[photos / f"{name}.xmp"])[0][0].get(TIME)
        error = datetime.fromisoformat(stamp.removesuffix("Z")) - datetime.fromisoformat(true_time)
        assert abs(error.total_seconds()) < 2, (name, stamp, true_time)
