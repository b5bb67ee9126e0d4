// The positions from `start` up to, but not including, `end`. They may be pixels or frames.
pub data Span { start: Size, end: Size }

pub fn Span.size(self) -> Int { @end - @start }
