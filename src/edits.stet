// Works out what was changed in an excerpt.
import ./align
import ./span { Span }
import ./words

// Replaces some whole tokens of a text.
pub data Edit {
  span: Span,
  text: List<Char>,
  // All the places where it might have been meant. When "ok ok" becomes "ok", either word may be
  // the one that went, and two rows that make this same edit needn't be seen to pick the same one.
  reach: Span,
  words_gained: Int,
  is_respelling: Bool,  // It replaces one word by one word.
}

// Whether each edit ends before the next begins. Two that add text at one point aren't in order, so
// no edit can be there twice.
pub spec fn in_order(changes: [Edit]) -> Bool {
  every j in 0..changes.size {
    every i in 0..j {
      changes[i].span.end <= changes[j].span.start and changes[i].span != changes[j].span
    }
  }
}

pub spec fn Edit.is_well_formed(self) -> Bool {
  @reach.covers(@span) and (not @is_respelling or @span.start < @span.end)
}

// Tokens that differ, by their positions in the old list and the new.
data Hunk { before: Span, after: Span }

// Whether a token is kept between each two hunks.
spec fn are_apart(found: [Hunk]) -> Bool {
  every j in 0..found.size {
    every i in 0..j { found[i].before.end < found[j].before.start }
  }
}

fn hunks(steps: [align.Step]) -> List<Hunk> {
  claim are_apart(result)

  var found = List<Hunk>(), i = 0, j = 0
  for step in steps {
    before = Span { start: i, end: i + step.old_tokens }
    after = Span { start: j, end: j + step.new_tokens }
    (i, j) = (before.end, after.end)
    if step is :kept { continue }
    if edit found.last() is some(last) and last.before.end == before.start {
      last = Hunk { before: last.before.hull(before), after: last.after.hull(after) }
    } else {
      found.push(Hunk { before, after })
    }
  }

  found
}

// Returns how far `surplus` of the tokens in `span` could slide left and right, over repetitions of
// themselves.
fn slack(tokens: [[Char]], span: Span, surplus: Size) -> (Size, Size) {
  if surplus == 0 { return (0, 0) }
  var start = span.start, end = span.end
  while start > 0 and tokens[start - 1] == tokens[start - 1 + surplus] { start -= 1 }
  while end < tokens.size and tokens[end] == tokens[end - surplus] { end += 1 }
  (span.start - start, end - span.end)
}

fn count_words(tokens: [[Char]]) -> Int { tokens.count(token => words.is_word(token)) }

spec fn is_rising(offsets: [Size]) -> Bool {
  every j in 0..offsets.size {
    every i in 0..j { offsets[i] < offsets[j] }
  }
}

// Returns where each token starts, and then where the last one ends.
fn offsets_of(tokens: [[Char]], start: Size) -> List<Size> {
  proved require every token in tokens { token.size > 0 }
  claim result.size == tokens.size + 1 and is_rising(result)
  claim every offset in result { start <= offset <= start + tokens.sum(token => token.size) }

  var offsets: List<Size> = [start]
  for at, token in tokens {
    invariant offsets[at] == start + tokens[..at].sum(each => each.size)

    offsets.push(offsets[at] + token.size)
  }

  offsets
}

fn edit_for(hunk: Hunk, before: [[Char]], after: [[Char]], offsets: [Size]) -> Edit {
  proved require offsets.size == before.size + 1 and is_rising(offsets)
  claim hunk.before.end < offsets.size
  claim result.span.start == offsets[hunk.before.start]
  claim result.span.end == offsets[hunk.before.end]
  claim result.is_well_formed()
    and offsets.has(result.reach.start)
    and offsets.has(result.reach.end)

  removed = before[hunk.before.start..hunk.before.end]
  added = after[hunk.after.start..hunk.after.end]
  (left, right) = if removed.size >= added.size {
    slack(before, hunk.before, removed.size - added.size)
  } else {
    slack(after, hunk.after, added.size - removed.size)
  }

  Edit {
    span: Span { start: offsets[hunk.before.start], end: offsets[hunk.before.end] },
    text: added.flat_map(token => copy token),
    reach: Span {
      start: offsets[max(hunk.before.start - left, 0)],
      end: offsets[min(hunk.before.end + right, before.size)],
    },
    words_gained: count_words(added) - count_words(removed),
    is_respelling: [removed, added].all(side => side.size == 1 and count_words(side) == 1),
  }
}

// Returns the edits that make the `excerpt` of `text` read as `wanted`.
pub fn between(text: [Char], excerpt: Span, wanted: [Char]) -> List<Edit> {
  // No edit goes outside the excerpt, and an excerpt that reads as it did has none.
  claim every change in result { change.is_well_formed() and excerpt.covers(change.reach) }
  claim if text[excerpt.start..excerpt.end] == wanted { result.is_empty() }
  claim in_order(result)

  if text[excerpt.start..excerpt.end] == wanted { return [] }
  before = words.tokens(text[excerpt.start..excerpt.end])
  after = words.tokens(wanted)
  offsets = offsets_of(before, excerpt.start)
  hunks(align.steps_by_word(before, after)).map(hunk => edit_for(hunk, before, after, offsets))
}

// Returns roughly how two versions of a whole text differ.
pub fn differences(earlier: [Char], current: [Char]) -> List<Edit> {
  if earlier == current { return [] }
  (before, after) = (words.tokens(earlier), words.tokens(current))
  offsets = offsets_of(before, 0)
  hunks(align.steps(before, after)).map(hunk => edit_for(hunk, before, after, offsets))
}

spec fn part_of(text: [Char], start: Int, end: Int) -> [Char] {
  if 0 <= start <= end <= text.size { text[start..end] } else { [] }
}

// The text from `start` to `end`, with each edit's characters in place of those in its span.
pub spec fn edited(text: [Char], start: Int, end: Int, changes: [Edit]) -> [Char] {
  last = changes.last() else return part_of(text, start, end)
  edited(text, start, last.span.start, changes[..changes.size - 1])
    + last.text
    + part_of(text, last.span.end, end)
}

// Returns how a part of `text` reads after edits that lie inside it, in order.
pub fn applied(text: [Char], part: Span, changes: [Edit]) -> List<Char> {
  claim result == edited(text, part.start, part.end, changes)

  var made = List<Char>(), at = part.start
  for done, change in changes {
    invariant every end in at..=text.size {
      made + text[at..end] == edited(text, part.start, end, changes[..done])
    }

    made.extend(text[at..change.span.start])
    made.extend(change.text)
    at = change.span.end
  }

  made.extend(text[at..part.end])
  made
}

pub fn all_of(text: [Char]) -> Span { Span { start: 0, end: text.size } }

// Edits to one text, in order, for finding where its passages end up.
pub type Patch {
  pub readonly changes: List<Edit>,
  shifts: List<Int>,  // how far the text has moved before each edit, and then after the last
}

pub fn Patch.new(take changes: List<Edit>) -> Patch {
  claim result.changes == old changes

  var shifts: List<Int> = [0]
  for at, change in changes {
    shifts.push(shifts[at] + change.text.size - change.span.size())
  }

  Patch { changes, shifts }
}

// A passage before and after a patch, and the patch's edits inside it.
pub data Passage { before: Span, after: Span, changes: [Edit] }

// The passage is widened to take in the whole of any edit that touches it.
pub fn Patch.follow(self, excerpt: Span) -> Passage {
  first = @changes.partition_point(change => change.span.end < excerpt.start)
  end = @changes.partition_point(change => change.span.start <= excerpt.end)
  changes = @changes[first..end]
  var before = excerpt
  for change in changes { before = before.hull(change.span) }
  after = Span { start: before.start + @shifts[first], end: before.end + @shifts[end] }
  Passage { before, after, changes }
}

// Returns where a position ends up. If it's in text that was replaced, that's only rough.
pub fn Patch.position(self, at: Size) -> Size {
  next = @changes.partition_point(change => change.span.end <= at)
  moved = at + @shifts[next]
  change = @changes.get(next) else return moved
  min(moved, change.span.start + @shifts[next] + change.text.size)
}
