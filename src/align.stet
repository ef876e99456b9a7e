// Lines up two lists of tokens.
//
// An ordinary diff only keeps, removes and adds. Here a word can also be replaced, and cheaply if
// the new one is spelled much like it, so that a respelling is seen as one even beside other edits.
// In a row that isn't enough, since replacing each word by its neighbor can be the cheapest way to
// drop one and add another. So there the words that can be kept come first.
import diff
import ./words { is_word }

pub table Step | old_tokens: Size | new_tokens: Size {
  kept         | 1                | 1
  replaced     | 1                | 1
  removed      | 1                | 0
  added        | 0                | 1
}

// Returns how many items two lists share at their starts, and how many more at their ends.
fn shared_ends<T: Equal>(first: [T], second: [T]) -> (Size, Size) {
  shorter = min(first.size, second.size)
  var head = 0, tail = 0
  while head < shorter and first[head] == second[head] { head += 1 }
  while head + tail < shorter and first[first.size - 1 - tail] == second[second.size - 1 - tail] {
    tail += 1
  }

  (head, tail)
}

// A step costs 2, and 2 more for each letter that it changes. Replacing costs 1 more again, which
// settles a tie in favor of the line-up that keeps more tokens.
fn unpaired_cost(token: [Char]) -> Int { 2 + 2 * token.size }

fn paired_cost(first: [Char], second: [Char]) -> Int {
  if first == second { return 0 }
  (head, tail) = shared_ends(first, second)
  3 + 2 * (max(first.size, second.size) - head - tail)
}

// Whether two words share at least half of the longer one, at their starts and ends.
pub fn are_alike(first: [Char], second: [Char]) -> Bool {
  (head, tail) = shared_ends(first, second)
  2 * (head + tail) >= max(first.size, second.size)
}

// Each word that's kept takes `word_bonus` off the cost.
fn cheapest(before: [[Char]], after: [[Char]], word_bonus: Int = 0) -> List<Step> {
  // The cell at i * width + j has the cost of lining up before[i..] with after[j..], and the first
  // step of doing so.
  width = after.size + 1
  var cells = List.filled((before.size + 1) * width, (0, Step.kept))
  for i in reverse 0..=before.size {
    bonus = if word_bonus > 0 and i < before.size and is_word(before[i]) { word_bonus } else { 0 }
    for j in reverse 0..=after.size {
      if i == before.size and j == after.size { continue }
      cell = i * width + j
      var best = (Int.max_value(), Step.kept)
      if i < before.size and j < after.size {
        cost = paired_cost(before[i], after[j])
        rest = cells[cell + width + 1].0
        best = if cost == 0 { (rest - bonus, :kept) } else { (rest + cost, :replaced) }
      }

      if i < before.size {
        cost = unpaired_cost(before[i]) + cells[cell + width].0
        if cost < best.0 { best = (cost, :removed) }
      }

      if j < after.size {
        cost = unpaired_cost(after[j]) + cells[cell + 1].0
        if cost < best.0 { best = (cost, :added) }
      }

      cells[cell] = best
    }
  }

  var steps = List<Step>(), at = 0
  while at < cells.size - 1 {
    step = cells[at].1
    steps.push(step)
    at += step.old_tokens * width + step.new_tokens
  }

  steps
}

fn plain_diff(before: [[Char]], after: [[Char]]) -> List<diff.ItemChange> {
  var numbers = Map<List<Char>, Int>()
  old_numbers = before.map(token => number_for(edit numbers, token))
  new_numbers = after.map(token => number_for(edit numbers, token))
  diff.items(old_numbers, new_numbers)
}

fn by_plain_diff(before: [[Char]], after: [[Char]]) -> List<Step> {
  plain_diff(before, after).map(change => match change {
    :same(_, _) => Step.kept
    :removed(_) => Step.removed
    :added(_) => Step.added
  })
}

fn number_for(edit numbers: Map<List<Char>, Int>, token: [Char]) -> Int {
  next = numbers.size
  numbers.get_or_insert(token, next)
}

// `cheapest` takes time and memory for each pair of tokens, which is too much for a whole saga.
const most_pairs = 1_000_000

// Keeps what the lists share at their ends, and passes the rest to `line_up`.
fn around_middle(
  before: [[Char]],
  after: [[Char]],
  line_up: fn([[Char]], [[Char]]) -> List<Step>,
) -> List<Step> {
  (head, tail) = shared_ends(before, after)
  middle = line_up(before[head..before.size - tail], after[head..after.size - tail])
  List.filled(head, Step.kept) + middle + List.filled(tail, Step.kept)
}

// Lines up the letters of an edit, or two versions of a text, by cost alone.
pub fn steps(before: [[Char]], after: [[Char]], pair_limit: Int = most_pairs) -> List<Step> {
  around_middle(before, after, (old_middle, new_middle) => {
    if old_middle.size * new_middle.size > pair_limit {
      return by_plain_diff(old_middle, new_middle)
    }

    cheapest(old_middle, new_middle)
  })
}

fn word_positions(tokens: [[Char]]) -> List<Int> {
  List.filled_by(tokens.size, at => at).filter(at => is_word(tokens[at]))
}

// Returns the positions of words that a plain diff keeps. If it can, it leaves out those that are
// also removed or added somewhere, since the diff may have paired them wrongly.
fn kept_words(before: [[Char]], after: [[Char]]) -> List<(Int, Int)> {
  (old_words, new_words) = (word_positions(before), word_positions(after))
  var kept = List<(Int, Int)>(), changed = Set<List<Char>>()
  for change in plain_diff(old_words.map(at => before[at]), new_words.map(at => after[at])) {
    match change {
      :same(i, j) => kept.push((old_words[i], new_words[j]))
      :removed(i) => changed.add(before[old_words[i]])
      :added(j) => changed.add(after[new_words[j]])
    }
  }

  sure = kept.filter(((i, _)) => not changed.has(before[i]))
  if sure.is_empty() { kept } else { sure }
}

// Lines up long lists a piece at a time, between words that are kept.
fn in_pieces(before: [[Char]], after: [[Char]], pair_limit: Int) -> List<Step> {
  var found = List<Step>(), i = 0, j = 0
  for (old_end, new_end) in kept_words(before, after) {
    found.extend(keeping_words(before[i..old_end], after[j..new_end], pair_limit))
    found.push(:kept)
    (i, j) = (old_end + 1, new_end + 1)
  }

  if found.is_empty() { return by_plain_diff(before, after) }
  found + keeping_words(before[i..], after[j..], pair_limit)
}

fn keeping_words(before: [[Char]], after: [[Char]], pair_limit: Int) -> List<Step> {
  around_middle(before, after, (old_middle, new_middle) => {
    if old_middle.size * new_middle.size > pair_limit {
      return in_pieces(old_middle, new_middle, pair_limit)
    }

    // To keep one more word is worth more than all the other costs together.
    bonus = [old_middle, new_middle].sum(side => side.sum(token => unpaired_cost(token)))
    cheapest(old_middle, new_middle, bonus)
  })
}

// Moves each run that only removes tokens, or only adds them, as far on as it can go over
// repetitions of itself. It joins a like run that it meets, and stops short of any other. `tokens`
// has the token of each step.
fn slide(edit found: [Step], tokens: [[Char]]) {
  var start = 0
  for at in 0..found.size {
    if found[at] is not :kept { continue }
    (kind, next) = (found[start], found.get(at + 1) else Step.kept)
    can_move = kind is :removed | :added
      and (next is :kept or next == kind)
      and tokens[start] == tokens[at]
      and found[start..at].all(step => step == kind)
    if can_move { found.swap(start, at) }
    start = if can_move { start + 1 } else { at + 1 }
  }
}

// Lines up an excerpt with its rewording. It keeps as many words as it can, and only then goes by
// cost. A drop or an addition gets the same steps as it would if it were the only one.
pub fn steps_by_word(
  before: [[Char]],
  after: [[Char]],
  pair_limit: Int = most_pairs,
) -> List<Step> {
  var found = keeping_words(before, after, pair_limit)
  if found.all(step => step is :kept | :replaced) { return found }
  var tokens = List<[Char]>(), i = 0, j = 0
  for step in found {
    tokens.push(if step is :added { after[j] } else { before[i] })
    (i, j) = (i + step.old_tokens, j + step.new_tokens)
  }

  // Sliding back joins the parts of one that was split, and sliding on puts it in its usual place.
  for _ in 0..2 {
    found.reverse()
    tokens.reverse()
    slide(edit found, tokens)
  }

  found
}
