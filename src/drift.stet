// Plans for a source that may have changed since its rows were gathered: by hand, through another
// sheet, or because this sheet was applied before.
import ./edits { Patch }
import ./markers
import ./plan { Plan, Proposal, Reason }
import ./reading { Reading }
import ./span { Span }
import ./words

// The differences between an earlier version of a text and the current one.
data Drift {
  patch: Patch,
  disturbed: List<Span>,  // the reaches of those differences, in order, joined where they touch
}

fn Drift.new(earlier: [Char], current: [Char]) -> Drift {
  changes = edits.between(earlier, edits.all_of(earlier), current)
  var disturbed = List<Span>()
  for reach in changes.map(change => change.reach).sorted_by(each => each.start) {
    if edit disturbed.last() is some(last) and reach.start <= last.end {
      last = last.hull(reach)
    } else {
      disturbed.push(reach)
    }
  }

  Drift { patch: Patch(changes), disturbed }
}

// Whether something changed inside the passage.
fn Drift.enters(self, passage: Span) -> Bool {
  next = @disturbed.partition_point(span => span.end <= passage.start)
  next < @disturbed.size and @disturbed[next].start < passage.end
}

// Whether something changed inside the passage, or at its edge.
fn Drift.touches(self, passage: Span) -> Bool {
  next = @disturbed.partition_point(span => span.end < passage.start)
  next < @disturbed.size and @disturbed[next].start <= passage.end
}

// Whether a row still means what it did. Text may have been added right beside its excerpt, unless
// the row does more at that end than respell a word.
fn Drift.spares(self, earlier: [Char], proposal: Proposal) -> Bool {
  changes = edits.between(earlier, proposal.excerpt, proposal.wanted)
  not @enters(proposal.excerpt)
    and changes.all(change => change.is_respelling or not @touches(change.reach))
}

// Turns a row into one that asks for nothing, and comes back showing what's there now.
fn displaced(proposal: Proposal, place: Span, current: [Char], reason: Reason) -> Proposal {
  excerpt = words.widen(current, place)
  wanted = copy current[excerpt.start..excerpt.end]
  Proposal { excerpt, wanted, held: reason, unplaced: proposal.wanted }
}

// The proposals are for `gathered`, and the plan is for `current`. It leaves out any row whose
// edits have been made already.
pub fn settle(
  gathered: Reading,
  current: Reading,
  proposals: [Proposal],
  forms: [markers.Form],
) -> Plan {
  // Contradictions are judged in the text that the scholar saw, so that a row can't win just
  // because its rival's passage has changed.
  intended = plan.settle(gathered, proposals, forms)
  if current.source == gathered.source { return intended }
  if current.chars == intended.made.chars {
    return Plan { made: current, accepted: Patch([]), conflicts: intended.conflicts }
  }

  since_gathered = Drift(gathered.chars, current.chars)
  since_applied = Drift(intended.made.chars, current.chars)
  var relocated = List<Proposal>()
  for row, proposal in proposals {
    held = intended.conflicts[row]?.reason
    start = since_gathered.patch.position(proposal.excerpt.start)
    is_as_gathered = since_gathered.spares(gathered.chars, proposal)
    is_as_wanted =
      held is none and not since_applied.touches(intended.accepted.follow(proposal.excerpt).after)
    if is_as_gathered == is_as_wanted {
      place = Span { start, end: since_gathered.patch.position(proposal.excerpt.end) }
      relocated.push(displaced(proposal, place, current.chars, held else :source_changed))
    } else if is_as_gathered {
      place = Span { start, end: start + proposal.excerpt.size() }
      relocated.push(Proposal { excerpt: place, wanted: proposal.wanted, held })
    }
  }

  plan.settle(current, relocated, forms)
}
