import ./reading { Notation }
import ./samples { Phrase }

const bar = Notation.markers(["|"])

// Each row has the first and last words of its excerpt, and how it should read.
fn planned(text: Str, rows: [(Size, Size, Text)], notation: Notation = bar) -> Plan {
  source = Reading(text, notation)
  all = words.find(source.chars)
  proposals = rows.map(((first, last, wanted)) => Proposal {
    excerpt: all[first].hull(all[last]),
    wanted: wanted.char_list().map(each => reading.shown(each)),
  })

  settle(source, proposals)
}

fn Plan.returned(self) -> List<Text> {
  @conflicts.filter_map(each => {
    conflict = try each
    now = text_of(@made.chars[conflict.excerpt.start..conflict.excerpt.end])
    "{conflict.reason}: {now} > {text_of(conflict.offered)}"
  })
}

test "conflicts come back in the new text, with the accepted edits showing" {
  plan = planned("a b|b c d", [(0, 1, "aaa bb"), (0, 2, "a bb x"), (2, 3, "y d")])
  expect plan.made.source == "aaa b|b c d"
  expect plan.returned() == ["contested: aaa bb c > aaa bb x", "contested: c d > y d"]
}

test "an excerpt grows when its first word is joined to the one before" {
  plan = planned("a b c", [(0, 1, "ab"), (1, 2, "b x"), (2, 2, "y")])
  expect plan.returned() == ["contested: ab c > ab x", "contested: c > y"]
}

test "a row that types a marker comes back alone" {
  plan = planned("a b c", [(0, 0, "a|"), (2, 2, "C")])
  expect plan.made.source == "a b C"
  expect plan.returned() == ["makes_marker: a > a|"]
}

test "rows that make a marker between them both come back" {
  plan = planned("a b c", [(0, 0, "[a"), (2, 2, "c]")], :markers(["[*]"]))
  expect plan.made.source == "a b c"
  expect plan.returned() == ["makes_marker: a > [a", "makes_marker: c > c]"]
}

test "any one row that comes back is accepted when it's tried alone" (
  text: Phrase,
  typed: List<(u8, u8, Phrase)>,
) {
  rows: List<(Size, Size, Text)> = typed.map(((from, size, wanted)) => {
    first = Int(from) % (text.rest.size + 1)
    (first, min(first + size % 4, text.rest.size), wanted.text())
  })

  plan = planned(text.text(), rows)
  for returned in plan.conflicts {
    conflict = returned else continue
    alone = Proposal { excerpt: conflict.excerpt, wanted: conflict.offered }
    again = settle(plan.made, [alone])
    expect again.returned() == []
    expect text_of(again.made.chars).contains(text_of(conflict.offered))
  }
}
