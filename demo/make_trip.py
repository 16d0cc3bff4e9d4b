"""Makes up a trip to try the demo on: make_trip.py FOLDER [DAYS [PHOTOS_PER_CAMERA]]

It writes FOLDER/track.gpx, FOLDER/photos/, and each photo's true time in FOLDER/truth.json.
The photos have Exif data and no picture.
"""

import json
import math
import random
import struct
import sys
from datetime import datetime, timedelta
from pathlib import Path

START = datetime(2026, 5, 1)
FACTORY_DATE = datetime(2000, 1, 1)
DAY = 86_400
HOTEL = (64.1, -21.9)
METERS_PER_DEGREE = 111_195


def position(second, noise, rng):
    """Each day is a walk from the hotel and back by the same path, from 9:00 to 17:00."""
    day, time_of_day = divmod(second, DAY)
    meters = 1.2 * max(0, 4 * 3600 - abs(time_of_day - 13 * 3600))
    north = meters * math.cos(day * 2.4) + rng.gauss(0, noise)
    east = meters * math.sin(day * 2.4) + rng.gauss(0, noise)
    return (
        HOTEL[0] + north / METERS_PER_DEGREE,
        HOTEL[1] + east / METERS_PER_DEGREE / math.cos(math.radians(HOTEL[0])),
    )


def write_track(path, days, rng):
    with open(path, "w") as out:
        out.write('<gpx version="1.1" xmlns="http://www.topografix.com/GPX/1/1"><trk><trkseg>\n')
        for second in range(0, days * DAY, 2):
            latitude, longitude = position(second, 3, rng)
            time = (START + timedelta(seconds=second)).isoformat()
            out.write(f'<trkpt lat="{latitude:.6f}" lon="{longitude:.6f}">')
            out.write(f"<time>{time}Z</time></trkpt>\n")
        out.write("</trkseg></trk></gpx>\n")


def tiff(order, serial, clock, place):
    """Returns TIFF data in the byte order "<" or ">"."""
    out = bytearray(8)

    def directory(fields):
        table = struct.pack(order + "H", len(fields))
        for tag, kind, count, value in fields:
            if len(value) > 4:
                offset = len(out)
                out.extend(value + b"\0" * (len(value) % 2))
                value = struct.pack(order + "I", offset)
            table += struct.pack(order + "HHI4s", tag, kind, count, value)
        offset = len(out)
        out.extend(table + bytes(4))
        return struct.pack(order + "I", offset)

    def text(tag, value):
        return tag, 2, len(value) + 1, value.encode() + b"\0"

    def angle(tag, degrees):
        minutes, thousandths = divmod(round(abs(degrees) * 3_600_000), 60_000)
        parts = (minutes // 60, 1, minutes % 60, 1, thousandths, 1000)
        return tag, 5, 3, struct.pack(order + "6I", *parts)

    exif = [text(0x9003, clock.strftime("%Y:%m:%d %H:%M:%S")), text(0xA431, serial)]
    main = [(0x8769, 4, 1, directory(exif))]
    if place:
        gps = [text(1, "N"), angle(2, place[0]), text(3, "W"), angle(4, place[1])]
        main.append((0x8825, 4, 1, directory(gps)))
    out[:8] = (b"II*\0" if order == "<" else b"MM\0*") + directory(main)
    return bytes(out)


def jpeg(serial, clock, place):
    exif = b"Exif\0\0" + tiff(">", serial, clock, place)
    return b"\xff\xd8\xff\xe1" + struct.pack(">H", len(exif) + 2) + exif + b"\xff\xd9"


def main(folder, days=4, count=100):
    rng = random.Random(1)
    folder, days, count = Path(folder), int(days), int(count)
    (folder / "photos").mkdir(parents=True)
    write_track(folder / "track.gpx", days, rng)

    def shots():
        seconds = (rng.randrange(days) * DAY + rng.randrange(8 * 3600, 19 * 3600) for _ in range(count))
        for index, second in enumerate(sorted(seconds)):
            yield index, second, position(second, 5, rng) if rng.random() < 0.5 else None

    truth = {}

    def save(name, second, contents):
        path = folder / "photos" / name
        path.parent.mkdir(exist_ok=True)
        path.write_bytes(contents)
        truth[name] = (START + timedelta(seconds=second)).isoformat()

    # This clock is two hours ahead, and gains 8 s a day. Its counter rolls over.
    for index, second, place in shots():
        clock = START + timedelta(seconds=7200 + second * (1 + 8 / DAY))
        card, counter = divmod(index, 4000)
        name = f"{100 + card}CANON/IMG_{(9950 + counter) % 9999 + 1:04}.JPG"
        save(name, second, jpeg("C-1001", clock, place))

    # This one is five minutes behind and loses 5 s a day, and it resets halfway through.
    swap = days * DAY // 2
    for index, second, place in shots():
        zero, since = (START - timedelta(minutes=5), 0) if second < swap else (FACTORY_DATE, swap)
        clock = zero + timedelta(seconds=(second - since) * (1 - 5 / DAY))
        card, counter = divmod(index, 999)
        save(f"{100 + card}NIKON/DSC_{counter + 1:04}.NEF", second, tiff("<", "N-2002", clock, place))

    (folder / "photos" / "scan.jpg").write_bytes(b"\xff\xd8\xff\xda\0\2\xff\xd9")
    (folder / "truth.json").write_text(json.dumps(truth))


if __name__ == "__main__":
    main(*sys.argv[1:])
