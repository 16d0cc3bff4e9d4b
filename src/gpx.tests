import ./photo { Latitude, Longitude }
import ./trips { start }

fn gpx_with(points: Str) -> Text { "<gpx><trk><trkseg>{points}</trkseg></trk></gpx>" }

fn point(after: Duration, latitude: Latitude, longitude: Longitude) -> TrackPoint {
  TrackPoint { time: start + after, position: Position { latitude, longitude } }
}

test "a logger's file gives its timed track points, and nothing else" {
  text = """
    <?xml version="1.0" encoding="UTF-8"?>
    <gpx version="1.1" xmlns="http://www.topografix.com/GPX/1/1" xmlns:x="urn:x">
      <metadata><time>2020-01-01T00:00:00Z</time></metadata>
      <wpt lat="1" lon="1"><time>2020-01-01T00:00:00Z</time></wpt>
      <trk><name><![CDATA[Day <1>]]></name><trkseg>
        <!-- <trkpt lat="2" lon="2"/> -->
        <trkpt lat="64.5" lon="-21.25">
          <ele>12</ele>
          <extensions><x:time>3</x:time></extensions>
          <time> 2026-06-01T00:00:01.5Z </time>
        </trkpt>
        <trkpt lat="3" lon="3"/>
      </trkseg><trkseg>
        <trkpt lon='180' lat='-90'><time>2026-06-01T02:01:00+02:00</time></trkpt>
        <trkpt lat="0" lon="0"><time>2026-06-01T01:00:00</time></trkpt>
      </trkseg></trk>
    </gpx>
    """

  expect read_points(text)
    == [point(1.5s, 64.5, -21.25), point(1m, -90.0, 180.0), point(1h, 0.0, 0.0)]
}

test "a bad position is refused, with its point's number" {
  place = each(`lat="91" lon="0"`, `lat="0" lon="NaN"`, `lat="0"`, `lat="north" lon="0"`)
  expect read_points(gpx_with(`<trkpt lat="0" lon="0"/>` + "<trkpt {place}/>")) fails :bad_position(
    2
  )
}

test "a bad time is refused" {
  expect read_points(gpx_with(`<trkpt lat="0" lon="0"><time>noon</time></trkpt>`)) fails :bad_time(
    1
  )
}

test "a time that's spelled with a character reference is refused" {
  stamps = ["2026-06-01T09:00:00Z", "2026-06-01T09&#58;00:05Z"]
  points = stamps.map(stamp => "<trkpt lat='1' lon='2'><time>{stamp}</time></trkpt>")
  expect read_points(gpx_with(points.join(""))) fails :bad_time(2)
}

test "a planned route, which has no times, is refused" {
  expect read_points(gpx_with(`<trkpt lat="0" lon="0"/>`)) fails :no_timed_points
}

test "a file that's cut off is refused" {
  expect read_points(
    `<gpx><trkpt lat="0" lon="0"><time>2026-06-01T01:00:00Z</time></trkpt>`
  ) fails :not_xml(_)
}

test "a time in CDATA, or with a comment in it, is read whole" {
  stamp = each("<![CDATA[2026-06-01T00:00:00Z]]>", "2026-06-01T02:00:00<!-- local -->+02:00")
  expect read_points(gpx_with("<trkpt lat='1' lon='2'><time>{stamp}</time></trkpt>"))
    == [point(0s, 1.0, 2.0)]
}

// GPX 1.0 has no <extensions>, and lets a point hold other namespaces' elements directly.
test "another namespace's time isn't the point's" {
  times = "<time>2026-06-01T00:00:00Z</time><x:time>{each("3", "2026-06-01T02:00:00")}</x:time>"
  expect read_points(gpx_with("<trkpt lat='1' lon='2'>{times}</trkpt>")) == [point(0s, 1.0, 2.0)]
}

type Spelling = plain | in_cdata | after_comment | after_instruction

test "a point reads the same however XML lets it be spelled" (
  spellings: [Spelling; 5],
  has_prefix: Bool,
  has_other_time: Bool,
) {
  var stamp = ""
  for at, piece in [" ", "2026-06-01", "T02:00:00", "+02:00", "\n"] {
    stamp.add(match spellings[at] {
      :plain => "{piece}"
      :in_cdata => "<![CDATA[{piece}]]>"
      :after_comment => "<!-- <time>1</time> -->{piece}"
      :after_instruction => "<?x > ?>{piece}"
    })
  }

  g = if has_prefix { "g:" } else { "" }
  other = if has_other_time { "<x:time>2020-01-01T00:00:00Z</x:time>" } else { "" }
  text = "<{g}gpx><{g}trkpt lat='1' lon='2'><{g}time>{stamp}</{g}time>{other}</{g}trkpt></{g}gpx>"
  expect read_points(text) == [point(0s, 1.0, 2.0)]
}
