// Goes through edited sheets, and works out the files to change and the rows to send back.
import io
import ./batch { Batch, Part }
import ./drift { was_shown }
import ./edits { Edit }
import ./journal { Change }
import ./origin { Origin, Source }
import ./plan { Conflict, Plan, Proposal }
import ./reading { Notation, Reading, text_of, word_end, word_start }
import ./rewrite { keeps_the_rest, reads_back }
import ./sheet
import ./span { Span }

pub type Review {
  pub readonly changes: List<Change> = [],
  pub readonly edit_lines: List<Text> = [],  // a description of each accepted edit
  pub readonly returned: Origin,
  returned_rows: List<sheet.Row> = [],
}

// What a source holds now, or why it can't be changed.
pub type Found = text(Text) | unavailable(plan.Reason)

// Whether one of the part's rows is for this excerpt, and no longer reads as it did.
spec fn was_edited(excerpt: Span, gathered: Reading, part: Part) -> Bool {
  any row in part.rows {
    part.source.excerpts.get(row.number - part.first) == excerpt
      and excerpt.end <= gathered.chars.size
      and gathered.chars[excerpt.start..excerpt.end] != row.excerpt
  }
}

// Whether the file keeps all of its bytes, but for edits to what these excerpts showed, and has no
// flaw before or after.
spec fn is_confined(change: Change, gathered: Reading, excerpts: [Span]) -> Bool {
  current = Reading(change.before, gathered.notation)
  any accepted: List<Edit> {
    accepted.size > 0
      and keeps_the_rest(current, accepted, change.after)
      and current.flaw is none
      and reads_back(current, accepted, change.after)
      and every each in accepted {
        any excerpt in excerpts { was_shown(each, excerpt, gathered, current) }
      }
  }
}

// Whether the change is to these parts' text, and is confined to their rows that were edited.
spec fn is_from_rows(change: Change, parts: [Part], notation: Notation) -> Bool {
  if parts.is_empty() { return false }
  source = parts[0].source
  gathered = Reading(source.text, notation)
  change.name == source.name and any excerpts: List<Span> {
    is_confined(change, gathered, excerpts) and every excerpt in excerpts {
      any part in parts { was_edited(excerpt, gathered, part) }
    }
  }
}

// Returns the rows that were changed.
fn proposals_in(gathered: Reading, part: Part) -> List<Proposal> {
  claim every proposal in result { was_edited(proposal.excerpt, gathered, part) }

  part.rows.filter_map(row => {
    excerpt = part.source.excerpts[row.number - part.first]
    if gathered.chars[excerpt.start..excerpt.end] == row.excerpt { return none }
    Proposal { excerpt, wanted: row.excerpt, sheet_index: part.sheet_index }
  })
}

// Returns the changed rows of all the sheets. If several have any, they're put in the text's order,
// so that rivals come back side by side.
fn pooled_proposals(gathered: Reading, parts: [Part]) -> List<Proposal> {
  claim every proposal in result {
    any part in parts { was_edited(proposal.excerpt, gathered, part) }
  }

  var proposals = parts.flat_map(part => proposals_in(gathered, part))
  if plan.sheets_of(proposals).size > 1 { proposals.sort_by(each => each.excerpt.start) }
  proposals
}

// `examine` is asked about each source with an edited row.
pub fn Review.new(batch: Batch, examine: fn(Str) -> Found fails io.Error) -> Review {
  // Only a row that's still in its sheet, and was edited, can change a text.
  claim if succeeds {
    every change in result.changes {
      any parts in batch.texts { is_from_rows(change, parts, batch.notation) }
    }
  }

  claim if succeeds and batch.texts.all(parts => parts.all(part => part.rows.is_empty())) {
    result.changes.is_empty()
  }

  var review = Review { returned: Origin { notation: batch.notation, sources: [] } }
  for parts in batch.texts {
    invariant every change in review.changes {
      any done in batch.texts { is_from_rows(change, done, batch.notation) }
    }

    source = parts[0].source
    gathered = Reading(source.text, batch.notation)
    proposals = pooled_proposals(gathered, parts)
    if not proposals.is_empty() {
      spec earlier = review.changes
      review.add(source.name, gathered, examine(source.name), proposals)
      prove every change in review.changes {
        earlier.has(change) or is_from_rows(change, parts, batch.notation)
      }
    }
  }

  review
}

fn Review.add(edit self, name: Str, gathered: Reading, found: Found, proposals: [Proposal]) {
  claim every change in @changes {
    (old @changes).has(change)
      or (change.name == name
        and found == :text(change.before)
        and is_confined(change, gathered, proposals.map(each => each.excerpt)))
  }

  reason: plan.Reason = match found {
    :text(text) => {
      current = Reading(text, gathered.notation)
      if current.flaw is none {
        @record(name, current, drift.settle(gathered, current, proposals))
        return
      }

      :flawed
    }
    :unavailable(why) => why
  }

  @record(name, gathered, plan.settle(gathered, plan.hold_all(proposals, reason)))
}

fn Review.record(edit self, name: Str, before: Reading, settled: Plan) {
  claim @changes
    == old @changes
      + if settled.made.source == before.source {
        []
      } else {
        [Change { name, before: before.source, after: settled.made.source }]
      }

  if settled.made.source != before.source {
    @changes.push(Change { name, before: before.source, after: settled.made.source })
  }

  for change in settled.accepted {
    place = "{sheet.one_line(name)}:{before.line_at(change.span.start)}"
    removed = text_of(before.chars[change.span.start..change.span.end])
    @edit_lines.push("{place}: [{removed}] → [{text_of(change.text)}]")
  }

  @send_back(name, settled.made, settled.conflicts.filter_map(each => each))
}

fn Review.send_back(edit self, name: Str, text: Reading, conflicts: [Conflict]) {
  if conflicts.is_empty() { return }
  excerpts = conflicts.map(conflict => conflict.excerpt)
  @returned.sources.push(Source { name, text: text.source, excerpts })
  for conflict in conflicts {
    now = text_of(text.chars[conflict.excerpt.start..conflict.excerpt.end])
    offered = text_of(conflict.offered)
    var comments: List<Text> = [conflict.reason.explanation]
    comments.push(
      if conflict.unplaced is some(typed) {
        "You wrote: {text_of(typed)}"
      } else {
        "Without your edit: {now}"
      }
    )

    @returned_rows.push(sheet.Row {
      label: "{name}:{text.line_at(conflict.excerpt.start)}",
      lead: "",
      // A blank excerpt would count as a deleted row.
      rest: if offered.is_blank() { "{word_start}{word_end}" } else { offered },
      comments,
    })
  }
}

const instructions: List<Text> = [
  "These rows weren't applied. Edit them, and then pass this sheet to `concord apply`.",
  "Where rows disagree, make them agree, or delete the ones that are wrong.",
]

pub fn Review.render_returned(self, id: sheet.Id) -> Text {
  sheet.render(id, instructions, @returned_rows)
}
