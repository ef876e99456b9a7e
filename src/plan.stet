// Decides what becomes of the edited rows of one source.
import ./dividers { with_lapses }
import ./edits { Edit, Patch, edited, in_order }
import ./markers
import ./overlaps { Request }
import ./reading { Reading, text_of }
import ./reconcile
import ./rewrite { keeps_the_rest, reads_back }
import ./span { Span }
import ./trial
import ./words

// Why a row comes back.
pub table Reason | explanation: Str {
  contested      | "Another row changes this passage differently."
  makes_marker   | "What was typed would be read as a line marker, or as part of one."
  forbidden      | "A row can't add or move a < or a ¦, or add a character that XML forbids."
  ill_formed     | "With this edit, the file wouldn't be well-formed XML."
  misread        | "Because of the markup here, the text wouldn't read as it was typed."
  clash          | "With all of its edits, the file wouldn't be well-formed or read as typed."
  source_changed | "This passage has changed since it was gathered."
  look_alike     | "This passage can't be told from another that reads alike."
  missing        | "The file is gone, or is no longer UTF-8 text. Restore it, and apply this again."
  flawed         | "The file is now ill-formed, or shows an entity. Mend it, and apply this again."
  protected      | "You may not change the file. Once you may, apply this again."
  in_use         | "Another program is writing to the file. Once it's done, apply this again."
}

// Whether a change to a transcription's markup alone might let the row be made.
pub fn Reason.depends_on_markup(self) -> Bool { self is :ill_formed | :misread | :clash }

// An edited row. It's `held` if it's already known that it can't be accepted. `unplaced` is what
// the scholar wrote, if that was for a passage that's no longer there.
pub data Proposal {
  excerpt: Span,
  wanted: List<Char>,
  held: Reason? = none,
  unplaced: List<Char>? = none,
  sheet_index: Size = 0,  // which of the apply's sheets it's in
}

pub fn sheets_of(proposals: [Proposal]) -> Set<Size> {
  Set.of(proposals.map(each => each.sheet_index))
}

// A row that comes back. `excerpt` is its place in the new text, and `offered` is how that would
// read with the row's edits.
pub data Conflict { reason: Reason, excerpt: Span, offered: List<Char>, unplaced: List<Char>? }

pub data Plan {
  made: Reading,
  accepted: List<Edit>,
  patch: Patch,                // the accepted edits, and the dividers that lapse with them
  conflicts: List<Conflict?>,  // for each proposal
}

// Whether the new text is `source` with the accepted edits, each made once, and nothing else.
pub spec fn Plan.only_edits(self, source: Reading) -> Bool {
  in_order(@accepted)
    and @made.chars == edited(source.chars, 0, source.chars.size, with_lapses(source, @accepted))
    and if @accepted.is_empty() {
      @made.source == source.source
    } else {
      keeps_the_rest(source, @accepted, @made.source)
        and reads_back(source, @accepted, @made.source)
    }
}

fn adds_marker(source: Reading, proposal: Proposal, forms: [markers.Form]) -> Bool {
  shown = source.chars[proposal.excerpt.start..proposal.excerpt.end]
  markers.find(text_of(proposal.wanted), forms).size > markers.find(text_of(shown), forms).size
}

// Moves a row into the new text. It has to show the accepted edits too, or it would undo them.
fn carry_over(
  source: [Char],
  made: [Char],
  patch: Patch,
  proposal: Proposal,
  unmade: [Edit],
  reason: Reason,
) -> Conflict {
  passage = patch.follow(proposal.excerpt)
  changes = (passage.changes + unmade).sorted_by(change => (change.span.start, change.span.end))
  wide = words.widen(made, passage.after)
  offered = made[wide.start..passage.after.start]
    + edits.applied(source, passage.before, changes)
    + made[passage.after.end..wide.end]
  Conflict {
    reason,
    excerpt: without_outer_spaces(made, wide),
    offered,
    unplaced: proposal.unplaced,
  }
}

// A sheet can't show these, so they would seem to have been deleted.
fn without_outer_spaces(text: [Char], span: Span) -> Span {
  var start = span.start, end = span.end
  while start < end and text[start] == ' ' { start += 1 }
  while start < end and text[end - 1] == ' ' { end -= 1 }
  Span { start, end }
}

fn hindrance(source: Reading, proposal: Proposal) -> Reason? {
  claim proposal.held is none or result == proposal.held

  if proposal.held is not none { return proposal.held }
  if source.notation is :markers(forms) {
    return if adds_marker(source, proposal, forms) { Reason.makes_marker } else { none }
  }

  match try trial.objection(source, proposal.excerpt, proposal.wanted) {
    :forbidden => Reason.forbidden
    :ill_formed => Reason.ill_formed
    :misread => Reason.misread
  }
}

pub fn requests_for(source: Reading, proposals: [Proposal], held: [Reason?]) -> List<Request> {
  claim result.size == proposals.size
  claim every row, request in result {
    request.is_well_formed()
      and request.is_held == (held[row] is not none)
      and every change in request.changes { proposals[row].excerpt.covers(change.span) }
  }

  List.filled_by(proposals.size, row => Request {
    excerpt: proposals[row].excerpt,
    changes: edits.between(source.chars, proposals[row].excerpt, proposals[row].wanted),
    is_held: held[row] is not none,
    sheet_index: proposals[row].sheet_index,
  })
}

pub fn rows_of(sheet_index: Size, proposals: [Proposal]) -> List<Proposal> {
  proposals.filter(each => each.sheet_index == sheet_index)
}

// Whether the rows that aren't held can't be written together.
fn fail_together(source: Reading, proposals: [Proposal]) -> Bool {
  requests = requests_for(source, proposals, proposals.map(each => each.held))
  rewrite.rewrite(source, reconcile.reconcile(source.chars, requests).accepted) is none
}

// Given rows that can't be written together, holds those of each sheet that can't even be written
// by itself. If there's no such sheet, it holds them all.
fn hold_at_fault(source: Reading, proposals: [Proposal]) -> List<Proposal> {
  reason = if source.notation is :tei { Reason.clash } else { Reason.makes_marker }
  at_fault = sheets_of(proposals).filter(each => fail_together(source, rows_of(each, proposals)))
  proposals.map(proposal => {
    is_spared = not at_fault.is_empty() and not at_fault.has(proposal.sheet_index)
    if is_spared { proposal } else { Proposal { ..proposal, held: proposal.held else reason } }
  })
}

pub fn settle(source: Reading, proposals: [Proposal]) -> Plan {
  claim result.only_edits(source)

  // Every edit is inside the excerpt of a row that doesn't come back. A held row does come back.
  claim result.conflicts.size == proposals.size
  claim every change in result.accepted {
    any row, proposal in proposals {
      result.conflicts[row] is none and proposal.excerpt.covers(change.span)
    }
  }

  claim every row, proposal in proposals {
    proposal.held is none or result.conflicts[row] is not none
  }

  // The verdict on each row is carried out, unless that can't be written. Then they all come back,
  // but for those of a sheet that isn't at fault when another is.
  spec asked = requests_for(source, proposals, proposals.map(each => hindrance(source, each)))
  spec decided = reconcile.reconcile(source.chars, asked)
  claim if rewrite.rewrite(source, decided.accepted) is none {
    every row, conflict in result.conflicts {
      conflict is not none
        or any other in proposals { other.sheet_index != proposals[row].sheet_index }
    }
  } else {
    result.accepted == decided.accepted and every row, conflict in result.conflicts {
      (conflict is not none) == (decided.is_contested[row] or asked[row].is_held)
    }
  }

  // A contradiction is always the reason given, so it's never taken for a matter of markup.
  claim every row, conflict in result.conflicts {
    if decided.is_contested[row] or proposals[row].held == :contested {
      conflict?.reason == :contested
    }
  }

  var held = proposals.map(each => hindrance(source, each))
  verdict = reconcile.reconcile(source.chars, requests_for(source, proposals, held))
  spec hindered = held
  for row, is_contested in verdict.is_contested {
    invariant held.size == hindered.size and every at, reason in held {
      (reason is not none) == (hindered[at] is not none or (at < row and verdict.is_contested[at]))
    }

    invariant every at, reason in held {
      reason == if at < row and verdict.is_contested[at] { :contested } else { hindered[at] }
    }

    if is_contested { held[row] = :contested }
  }

  made = rewrite.rewrite(source, verdict.accepted) else {
    // The edits only fail together, or form a marker with text outside their excerpts.
    return settle(source, hold_at_fault(source, with_holds(proposals, held)))
  }

  patch = Patch(with_lapses(source, verdict.accepted))
  conflicts = List.filled_by(proposals.size, row => held[row].map(reason => {
    carry_over(source.chars, made.chars, patch, proposals[row], verdict.unmade[row], reason)
  }))

  Plan { made, accepted: verdict.accepted, patch, conflicts }
}

pub fn hold_all(proposals: [Proposal], reason: Reason) -> List<Proposal> {
  claim result.size == proposals.size and every each in result { each.held is not none }

  proposals.map(proposal => Proposal { ..proposal, held: proposal.held else reason })
}

pub fn with_holds(proposals: [Proposal], held: [Reason?]) -> List<Proposal> {
  List.filled_by(proposals.size, row => Proposal { ..proposals[row], held: held[row] })
}
