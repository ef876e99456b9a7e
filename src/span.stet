// A stretch of bytes or characters, from `start` up to but not including `end`.
pub data Span { start: Size, end: Size } where start <= end

pub fn Span.size(self) -> Size { @end - @start }

// The smallest span that covers both.
pub fn Span.hull(self, other: Span) -> Span {
  Span { start: min(@start, other.start), end: max(@end, other.end) }
}

pub spec fn Span.covers(self, other: Span) -> Bool { @start <= other.start and other.end <= @end }
