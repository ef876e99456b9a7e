// A stretch of bytes or characters, from `start` up to but not including `end`.
pub data Span { start: Size, end: Size } where start <= end

pub fn Span.size(self) -> Size { @end - @start }

pub fn Span.shifted(self, by: Int) -> Span { Span { start: @start + by, end: @end + by } }

// The smallest span that covers both.
pub fn Span.hull(self, other: Span) -> Span {
  Span { start: min(@start, other.start), end: max(@end, other.end) }
}

// The smallest span that covers them all. There has to be at least one.
pub fn joint(spans: [Span]) -> Span {
  claim every each in spans { result.covers(each) }
  claim (any each in spans { each.start == result.start })
    and any each in spans { each.end == result.end }

  var all = spans[0]
  for each in spans { all = all.hull(each) }
  all
}

pub spec fn Span.covers(self, other: Span) -> Bool { @start <= other.start and other.end <= @end }

// Only claims can call `covers`, so this is the same test for code.
pub fn Span.contains(self, other: Span) -> Bool {
  claim result == @covers(other)

  @hull(other) == self
}

pub spec fn Span.avoids(self, other: Span) -> Bool { @end <= other.start or other.end <= @start }

// Whether the spans are in order, and each has some of the first `size` items to itself.
pub spec fn are_separate(spans: [Span], size: Int) -> Bool {
  every j in 0..spans.size {
    spans[j].start < spans[j].end <= size and every i in 0..j { spans[i].end <= spans[j].start }
  }
}

// The same, except that a span may be empty.
pub spec fn are_in_order(spans: [Span], size: Int) -> Bool {
  every j in 0..spans.size {
    spans[j].end <= size and every i in 0..j { spans[i].end <= spans[j].start }
  }
}
