// Lines up two lists of tokens.
//
// An ordinary diff only keeps, removes and adds. Here a word can also be replaced, and cheaply if
// the new one is spelled much like it, so that a respelling is seen as one even beside other edits.
import diff

pub table Step | old_tokens: Size | new_tokens: Size {
  kept         | 1                | 1
  replaced     | 1                | 1
  removed      | 1                | 0
  added        | 0                | 1
}

// Returns how many items two lists share at their starts, and how many more at their ends.
fn shared_ends<T: Equal>(first: [T], second: [T]) -> (Size, Size) {
  shorter = min(first.size, second.size)
  var head = 0, tail = 0
  while head < shorter and first[head] == second[head] { head += 1 }
  while head + tail < shorter and first[first.size - 1 - tail] == second[second.size - 1 - tail] {
    tail += 1
  }

  (head, tail)
}

// A step costs 2, and 2 more for each letter that it changes. Replacing costs 1 more again, which
// settles a tie in favor of the line-up that keeps more tokens.
fn unpaired_cost(token: [Char]) -> Int { 2 + 2 * token.size }

fn paired_cost(first: [Char], second: [Char]) -> Int {
  if first == second { return 0 }
  (head, tail) = shared_ends(first, second)
  3 + 2 * (max(first.size, second.size) - head - tail)
}

fn cheapest(before: [[Char]], after: [[Char]]) -> List<Step> {
  // The cell at i * width + j has the cost of lining up before[i..] with after[j..], and the first
  // step of doing so.
  width = after.size + 1
  var cells = List.filled((before.size + 1) * width, (0, Step.kept))
  for i in reverse 0..=before.size {
    for j in reverse 0..=after.size {
      if i == before.size and j == after.size { continue }
      cell = i * width + j
      var best = (Int.max_value(), Step.kept)
      if i < before.size and j < after.size {
        cost = paired_cost(before[i], after[j])
        best = (cost + cells[cell + width + 1].0, if cost == 0 { :kept } else { :replaced })
      }

      if i < before.size {
        cost = unpaired_cost(before[i]) + cells[cell + width].0
        if cost < best.0 { best = (cost, :removed) }
      }

      if j < after.size {
        cost = unpaired_cost(after[j]) + cells[cell + 1].0
        if cost < best.0 { best = (cost, :added) }
      }

      cells[cell] = best
    }
  }

  var steps = List<Step>(), at = 0
  while at < cells.size - 1 {
    step = cells[at].1
    steps.push(step)
    at += step.old_tokens * width + step.new_tokens
  }

  steps
}

fn by_plain_diff(before: [[Char]], after: [[Char]]) -> List<Step> {
  var numbers = Map<List<Char>, Int>()
  old_numbers = before.map(token => number_for(edit numbers, token))
  new_numbers = after.map(token => number_for(edit numbers, token))
  diff.items(old_numbers, new_numbers).map(change => match change {
    :same(_, _) => Step.kept
    :removed(_) => Step.removed
    :added(_) => Step.added
  })
}

fn number_for(edit numbers: Map<List<Char>, Int>, token: [Char]) -> Int {
  next = numbers.size
  numbers.get_or_insert(token, next)
}

// `cheapest` takes time and memory for each pair of tokens, which is too much for a whole saga.
const most_pairs = 1_000_000

pub fn steps(before: [[Char]], after: [[Char]], pair_limit: Int = most_pairs) -> List<Step> {
  (head, tail) = shared_ends(before, after)
  old_middle = before[head..before.size - tail]
  new_middle = after[head..after.size - tail]
  middle = if old_middle.size * new_middle.size <= pair_limit {
    cheapest(old_middle, new_middle)
  } else {
    by_plain_diff(old_middle, new_middle)
  }

  List.filled(head, Step.kept) + middle + List.filled(tail, Step.kept)
}
