// Plans for a source that may have changed since its rows were gathered: by hand, through another
// sheet, or because this sheet was applied before.
import ./edits { Edit, Patch }
import ./markers
import ./overlaps { joint }
import ./passages { occurs_only_at }
import ./plan { Plan, Proposal, Reason }
import ./reading { Reading }
import ./span { Span }
import ./words

// The differences between an earlier version of a text and the current one.
data Drift {
  patch: Patch,
  disturbed: List<Span>,  // the reaches of those differences, in order, joined where they touch
}

fn Drift.new(earlier: [Char], current: [Char]) -> Drift {
  changes = edits.between(earlier, edits.all_of(earlier), current)
  var disturbed = List<Span>()
  for reach in changes.map(change => change.reach).sorted_by(each => each.start) {
    if edit disturbed.last() is some(last) and reach.start <= last.end {
      last = last.hull(reach)
    } else {
      disturbed.push(reach)
    }
  }

  Drift { patch: Patch(changes), disturbed }
}

// Whether something changed inside the passage.
fn Drift.enters(self, passage: Span) -> Bool {
  next = @disturbed.partition_point(span => span.end <= passage.start)
  next < @disturbed.size and @disturbed[next].start < passage.end
}

// Whether something changed inside the passage, or at its edge.
fn Drift.touches(self, passage: Span) -> Bool {
  next = @disturbed.partition_point(span => span.end < passage.start)
  next < @disturbed.size and @disturbed[next].start <= passage.end
}

// Whether a row still means what it did. Text may have been added right beside its excerpt, unless
// that's in the vicinity of one of its edits.
fn Drift.spares(self, excerpt: Span, nearby: [Span]) -> Bool {
  not @enters(excerpt) and nearby.all(vicinity => not @touches(vicinity))
}

// Returns, for each of a row's edits that does more than respell a word, the stretch that shows
// whether it has been made. That may go past the excerpt, since a comparison of two versions can
// put such an edit anywhere among the gaps beside it, and the words that are like its own.
fn vicinities(text: [Char], proposal: Proposal) -> List<Span> {
  edits.between(text, proposal.excerpt, proposal.wanted).filter_map(change => {
    if change.is_respelling { return none }
    own = words.tokens(text[change.span.start..change.span.end]) + words.tokens(change.text)
    words.spread(text, change.reach, over: own)
  })
}

// Returns the place at `start` that reads just as the excerpt did, if there is one. Because of this
// check, a mistake in following the text can't put an edit on words that the row didn't show.
fn same_passage(earlier: [Char], excerpt: Span, current: [Char], start: Size) -> Span? {
  claim if result is some(place) { reads_the_same(earlier, excerpt, current, place) }

  place = Span { start, end: start + excerpt.size() }
  if current.slice(place.start, place.end) == earlier[excerpt.start..excerpt.end] {
    place
  } else {
    none
  }
}

spec fn reads_the_same(earlier: [Char], excerpt: Span, current: [Char], place: Span) -> Bool {
  excerpt.end <= earlier.size
    and place.end <= current.size
    and current[place.start..place.end] == earlier[excerpt.start..excerpt.end]
}

// Whether the excerpt's passage occurs once in each version, and `place` is the excerpt's part of
// it.
spec fn is_the_one_place(earlier: [Char], excerpt: Span, current: [Char], place: Span) -> Bool {
  if not reads_the_same(earlier, excerpt, current, place) { return false }
  passage = passages.around(earlier, excerpt)
  wanted = earlier.slice(passage.start, passage.end) else return false
  occurs_only_at(earlier, wanted, passage.start)
    and occurs_only_at(current, wanted, passage.start + place.start - excerpt.start)
}

// Whether the edit is inside the excerpt, or if the text reads differently now, inside the one
// place that can be the excerpt.
pub spec fn was_shown(change: Edit, excerpt: Span, gathered: Reading, current: Reading) -> Bool {
  if current.chars == gathered.chars { return excerpt.covers(change.span) }
  any place: Span {
    place.covers(change.span) and is_the_one_place(gathered.chars, excerpt, current.chars, place)
  }
}

// Turns a row into one that asks for nothing, and comes back showing what's there now.
fn displaced(proposal: Proposal, place: Span, current: [Char], reason: Reason) -> Proposal {
  excerpt = words.widen(current, place)
  wanted = copy current[excerpt.start..excerpt.end]
  Proposal { excerpt, wanted, held: reason, unplaced: proposal.wanted }
}

// The proposals are for `gathered`, and the plan is for `current`. It leaves out any row whose
// edits have been made already.
pub fn settle(
  gathered: Reading,
  current: Reading,
  proposals: [Proposal],
  forms: [markers.Form],
) -> Plan {
  claim if current == gathered { result == plan.settle(gathered, proposals, forms) }

  // Whatever others have written is kept: the new text is the current one, with edits only to words
  // that the scholar saw in a row. That row wasn't in conflict in the text as it was gathered.
  claim result.only_edits(current)
  claim every change in result.accepted.changes {
    any row, proposal in proposals {
      was_shown(change, proposal.excerpt, gathered, current)
        and plan.settle(gathered, proposals, forms).conflicts[row] is none
    }
  }

  // Contradictions are judged in the text that the scholar saw, so that a row can't win just
  // because its rival's passage has changed.
  intended = plan.settle(gathered, proposals, forms)
  if current == gathered { return intended }
  if current.chars == intended.made.chars {
    return Plan { made: current, accepted: Patch([]), conflicts: intended.conflicts }
  }

  since_gathered = Drift(gathered.chars, current.chars)
  since_applied = Drift(intended.made.chars, current.chars)
  var relocated = List<Proposal>()
  for row, proposal in proposals {
    invariant every moved in relocated {
      moved.held is not none or any at, each in proposals {
        reads_the_same(gathered.chars, each.excerpt, current.chars, moved.excerpt)
          and intended.conflicts[at] is none
      }
    }

    held = intended.conflicts[row]?.reason
    start = since_gathered.patch.position(proposal.excerpt.start)
    nearby = vicinities(gathered.chars, proposal)
    intact = if since_gathered.spares(proposal.excerpt, nearby) {
      same_passage(gathered.chars, proposal.excerpt, current.chars, start)
    } else {
      none
    }

    if_made = intended.accepted.follow(joint(nearby + [proposal.excerpt])).after
    is_as_wanted = held is none and not since_applied.touches(if_made)
    if (intact is not none) == is_as_wanted {
      place = Span { start, end: since_gathered.patch.position(proposal.excerpt.end) }
      relocated.push(displaced(proposal, place, current.chars, held else :source_changed))
    } else if intact is some(place) {
      relocated.push(Proposal { excerpt: place, wanted: proposal.wanted, held })
    }
  }

  plan.settle(current, relocated, forms)
}
