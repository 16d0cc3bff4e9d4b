// Lemmas that carry what `split` and `check_hints` say over to the segments that are made with
// them.

part of correction

spec fn is_made_from(segment: Segment, span: Span, photos: [Photo]) -> Bool {
  span.start < span.end <= photos.size
    and segment.reset == span.reset
    and segment.entries.size == span.end - span.start
    and every at, entry in segment.entries { identical(entry.photo, photos[span.start + at]) }
}

spec fn are_made_from(segments: [Segment], spans: [Span], photos: [Photo]) -> Bool {
  segments.size == spans.size
    and every at, span in spans { is_made_from(segments[at], span, photos) }
}

// The first `count` segments hold the photos up to where the last of them ends.
proof fn join_up(segments: [Segment], spans: [Span], photos: [Photo], count: Int) {
  require tiles(spans, photos.size),
    are_made_from(segments, spans, photos),
    0 <= count <= spans.size
  decreases count

  claim identical(
    segments[..count].flat_map(segment => photos_in(segment)),
    photos[..if count == 0 { 0 } else { spans[count - 1].end }],
  )

  if count > 0 { join_up(segments, spans, photos, count - 1) }
}

proof fn has_no_reset(segment: Segment, span: Span, photos: [Photo], dates: [Date]) {
  require is_made_from(segment, span, photos)
  require every i in span.start + 1..span.end { not is_reset(photos[i - 1], photos[i], dates) }

  claim rules.is_one_run(segment.entries, dates)
}

// A hint that isn't listed as unused is among its photo's facts.
proof fn keeps_unlisted_times(segment: Segment, hints: [Hint], photos: [Photo], options: Options) {
  spec checked = check_hints(hints, photos)

  require has_sound_times(segment, checked.about(photos_in(segment)), options)

  claim rules.keeps_known_times(segment.entries, hints, checked.unused, options.tolerance)
}
