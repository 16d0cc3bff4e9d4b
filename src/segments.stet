// Splits one camera's photos wherever its clock was reset.

import time { Date }
import ./photo { Photo }

pub type Reset = went_backward | factory_date

// The reset check, for two photos that were taken one after the other.
pub fn reset_between(previous: Photo, next: Photo, factory_dates: [Date]) -> Reset? {
  claim (result is not none) == is_reset(previous, next, factory_dates)
  claim is_reason(result, previous, next, factory_dates)

  date = next.shown_date()
  if date != previous.shown_date() and factory_dates.has(date) { return :factory_date }
  if next.camera_time < previous.camera_time { :went_backward } else { none }
}

pub spec fn is_reset(previous: Photo, next: Photo, factory_dates: [Date]) -> Bool {
  next.camera_time < previous.camera_time or lands_on(factory_dates, previous, next)
}

// Whether `reset` says truly what the clock did between two photos. One that went backward to a
// factory date is said to have landed on it.
pub spec fn is_reason(reset: Reset?, previous: Photo, next: Photo, factory_dates: [Date]) -> Bool {
  match reset {
    some(:factory_date) => lands_on(factory_dates, previous, next)
    some(:went_backward) =>
      next.camera_time < previous.camera_time and not lands_on(factory_dates, previous, next)
    none => not is_reset(previous, next, factory_dates)
  }
}

// This doesn't call `shown_date`, so that a slip there can't change the rule too.
spec fn lands_on(dates: [Date], previous: Photo, next: Photo) -> Bool {
  any date in dates {
    time.date(next.camera_time + next.utc_offset) == date
      and time.date(previous.camera_time + previous.utc_offset) != date
  }
}

// A segment is `photos[start..end]`. `reset` is why it starts there, and is none for the first.
pub data Span { start: Size, end: Size, reset: Reset? }

// Splits photos that are in shooting order.
pub fn split(photos: [Photo], factory_dates: [Date]) -> List<Span> {
  // Every photo is in exactly one segment: they follow each other from the first photo to the last.
  claim tiles(result, photos.size)

  // Each segment is in camera-time order.
  claim every span in result {
    every i in span.start..span.end {
      every j in i..span.end { photos[i].camera_time <= photos[j].camera_time }
    }
  }

  // A segment starts only at a reset, and has none inside it.
  claim every span in result {
    span.start == 0 or is_reset(photos[span.start - 1], photos[span.start], factory_dates)
  }

  claim every span in result {
    every i in span.start + 1..span.end { not is_reset(photos[i - 1], photos[i], factory_dates) }
  }

  // Each segment but the first gives the true reason for its start.
  claim every span in result {
    if span.start == 0 {
      span.reset is none
    } else {
      is_reason(span.reset, photos[span.start - 1], photos[span.start], factory_dates)
    }
  }

  var spans = List<Span>(), start = 0
  while start < photos.size {
    end = segment_end(photos, start, factory_dates)
    reset = if start == 0 {
      none
    } else {
      reset_between(photos[start - 1], photos[start], factory_dates)
    }

    spans.push(Span { start, end, reset })
    start = end
  }

  spans
}

// Whether the spans cover 0..size in order, with no gap, no overlap and no empty span.
pub spec fn tiles(spans: [Span], size: Int) -> Bool {
  if spans.size == 0 { return size == 0 }
  spans[0].start == 0
    and spans[spans.size - 1].end == size
    and (every span in spans { span.start < span.end <= size })
    and (every i in 1..spans.size { spans[i].start == spans[i - 1].end })
}

// Returns the index of the first reset after `start`, or the number of photos if there's none.
fn segment_end(photos: [Photo], start: Size, factory_dates: [Date]) -> Size {
  require start < photos.size

  claim start < result <= photos.size
  claim result == photos.size or is_reset(photos[result - 1], photos[result], factory_dates)
  claim every i in start + 1..result { not is_reset(photos[i - 1], photos[i], factory_dates) }
  claim every i in start..result {
    every j in i..result { photos[i].camera_time <= photos[j].camera_time }
  }

  for next in start + 1..photos.size {
    if reset_between(photos[next - 1], photos[next], factory_dates) is not none { return next }
  }

  photos.size
}
