// A stretch of bytes or characters, from `start` up to but not including `end`.
pub data Span { start: Size, end: Size } where start <= end

pub fn Span.size(self) -> Size { @end - @start }

// The smallest span that covers both.
pub fn Span.hull(self, other: Span) -> Span {
  Span { start: min(@start, other.start), end: max(@end, other.end) }
}

pub spec fn Span.covers(self, other: Span) -> Bool { @start <= other.start and other.end <= @end }

pub spec fn Span.avoids(self, other: Span) -> Bool { @end <= other.start or other.end <= @start }

// Whether the spans are in order, and each has some of the first `size` items to itself.
pub spec fn are_separate(spans: [Span], size: Int) -> Bool {
  every j in 0..spans.size {
    spans[j].start < spans[j].end <= size and every i in 0..j { spans[i].end <= spans[j].start }
  }
}

// The same, except that a span may be empty.
pub spec fn are_in_order(spans: [Span], size: Int) -> Bool {
  every j in 0..spans.size {
    spans[j].end <= size and every i in 0..j { spans[i].end <= spans[j].start }
  }
}
