import time

const factory_dates = [Date { year: 2000, month: 1, day: 1 }]

fn taken_at(text: Str) -> Photo {
  Photo { name: text, serial: "A", camera_time: time.parse("{text}:00Z") else panic("not a time") }
}

fn starts(times: [Str]) -> List<(Int, Reset?)> {
  split(times.map(taken_at), factory_dates).map(span => (Int(span.start), span.reset))
}

test "no photos make no segments" { expect starts([]).is_empty() }

test "a burst, and a long pause, stay in one segment" {
  expect starts(["2026-05-01T10:00", "2026-05-01T10:00", "2031-01-01T00:00"]) == [(0, none)]
}

test "a clock that jumps backward starts a segment" {
  expect starts(["2026-05-01T10:00", "2026-05-01T09:59", "2026-05-01T10:30"])
    == [(0, none), (1, :went_backward)]
}

test "landing on the factory date starts one segment, which goes on into the next day" {
  expect starts(["2026-05-01T10:00", "2000-01-01T00:05", "2000-01-01T03:00", "2000-01-02T01:00"])
    == [(0, none), (1, :factory_date)]
}

test "landing on the factory date starts a segment even if time goes forward" {
  expect starts(["1999-06-01T10:00", "2000-01-01T00:05"]) == [(0, none), (1, :factory_date)]
}

test "a second reset on the factory date starts another segment" {
  expect starts(["2000-01-01T05:00", "2000-01-01T00:02"]) == [(0, none), (1, :went_backward)]
}

test "the factory date is the one that the camera showed, whatever its time zone" {
  in_tokyo = Photo { ..taken_at("1999-12-31T15:05"), utc_offset: 9h }
  expect reset_between(taken_at("1999-06-01T10:00"), in_tokyo, factory_dates) == :factory_date
}
