// The positions from `start` up to, but not including, `end`. They may be pixels or frames.
pub data Span { start: Size, end: Size }

pub fn Span.size(self) -> Int { @end - @start }

// The span has position `at`, and reaches as far as `continues` allows on both sides.
pub spec fn is_around(span: Span, at: Int, count: Int, continues: fn(Size) -> Bool) -> Bool {
  span.start <= at < span.end <= count
    and (span.start == 0 or not continues(span.start))
    and (every k in span.start + 1..span.end { continues(k) })
    and (span.end == count or not continues(span.end))
}

// Splits `count` positions into spans, and gives each position the one that it's in. `continues`
// says whether a position shares the span of the one before it.
pub fn around_each(count: Size, continues: fn(Size) -> Bool) -> List<Span> {
  claim result.size == count, every at, span in result { is_around(span, at, count, continues) }

  var spans = List<Span>()
  for end in 1..=count {
    if end == count or not continues(end) { spans.grow_to(end, Span { start: spans.size, end }) }
  }

  spans
}
