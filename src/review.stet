// Goes through an edited sheet, and works out the files to change and the rows to send back.
import io
import ./drift { was_shown }
import ./edits { Edit }
import ./journal { Change }
import ./origin { Origin, Source }
import ./plan { Conflict, Plan, Proposal }
import ./reading { Reading, text_of, word_end, word_start }
import ./rewrite { keeps_the_rest, reads_back }
import ./sheet { EditedRow }
import ./span { Span }

pub type Review {
  pub readonly changes: List<Change> = [],
  pub readonly edit_lines: List<Text> = [],  // a description of each accepted edit
  pub readonly returned: Origin,
  returned_rows: List<sheet.Row> = [],
}

// What a source holds now, or why it can't be changed.
pub type Found = text(Text) | unavailable(plan.Reason)

pub data UnknownRow { number: Int }

pub UnknownRow is Shown {
  fn text(self) -> LogLine { "the sheet was made without a row {@number}" }
}

// Whether one of the sheet's rows is for this excerpt, and no longer reads as it did. `first` is
// the number of the source's first row.
spec fn was_edited(
  excerpt: Span,
  gathered: Reading,
  source: Source,
  first: Int,
  rows: [EditedRow],
) -> Bool {
  any row in rows {
    source.excerpts.get(row.number - first) == excerpt
      and excerpt.end <= gathered.chars.size
      and gathered.chars[excerpt.start..excerpt.end] != row.excerpt
  }
}

// Whether the file keeps all of its bytes, but for edits to what these excerpts showed, and has no
// flaw before or after.
spec fn is_confined(change: Change, gathered: Reading, excerpts: [Span]) -> Bool {
  current = Reading(change.before, gathered.notation)
  any accepted: List<Edit> {
    accepted.size > 0
      and keeps_the_rest(current, accepted, change.after)
      and current.flaw is none
      and reads_back(current, accepted, change.after)
      and every each in accepted {
        any excerpt in excerpts { was_shown(each, excerpt, gathered, current) }
      }
  }
}

// Whether the change is to this source, and is confined to rows that are in the sheet and edited.
spec fn is_from_rows(change: Change, made_from: Origin, index: Int, rows: [EditedRow]) -> Bool {
  source = made_from.sources.get(index) else return false
  first = 1 + made_from.sources[..index].sum(each => each.excerpts.size)
  gathered = Reading(source.text, made_from.notation)
  change.name == source.name and any excerpts: List<Span> {
    is_confined(change, gathered, excerpts)
      and every excerpt in excerpts { was_edited(excerpt, gathered, source, first, rows) }
  }
}

// Returns the rows that were changed. `first` is the number of the source's first row.
fn proposals_in(
  gathered: Reading,
  source: Source,
  first: Int,
  rows: [EditedRow],
) -> List<Proposal> {
  claim every proposal in result { was_edited(proposal.excerpt, gathered, source, first, rows) }

  rows.filter_map(row => {
    excerpt = source.excerpts[row.number - first]
    if gathered.chars[excerpt.start..excerpt.end] == row.excerpt { return none }
    Proposal { excerpt, wanted: row.excerpt }
  })
}

// `rows` are in the order of their numbers. `examine` is asked about each source with an edited
// row.
pub fn Review.new(
  made_from: Origin,
  rows: [EditedRow],
  examine: fn(Str) -> Found fails io.Error,
) -> Review {
  // Only a row that's still in the sheet, and was edited, can change a text.
  claim if succeeds {
    every change in result.changes {
      any index in 0..made_from.sources.size { is_from_rows(change, made_from, index, rows) }
    }
  }

  claim if succeeds and rows.is_empty() { result.changes.is_empty() }

  row_count = made_from.row_count()
  if rows.first_where(row => not (1 <= row.number <= row_count)) is some(row) {
    fail UnknownRow { number: row.number }
  }

  var review = Review { returned: Origin { notation: made_from.notation, sources: [] } }, first = 1
  for index, source in made_from.sources {
    invariant first == 1 + made_from.sources[..index].sum(each => each.excerpts.size)
    invariant if rows.is_empty() { review.changes.is_empty() }
    invariant every change in review.changes {
      any done in 0..made_from.sources.size { is_from_rows(change, made_from, done, rows) }
    }

    start = rows.partition_point(row => row.number < first)
    end = rows.partition_point(row => row.number < first + source.excerpts.size)
    gathered = Reading(source.text, made_from.notation)
    proposals = proposals_in(gathered, source, first, rows[start..end])
    if not proposals.is_empty() {
      spec earlier = review.changes
      review.add(source.name, gathered, examine(source.name), proposals)
      prove every change in review.changes {
        earlier.has(change) or is_from_rows(change, made_from, index, rows)
      }
    }

    first += source.excerpts.size
  }

  review
}

fn Review.add(edit self, name: Str, gathered: Reading, found: Found, proposals: [Proposal]) {
  claim every change in @changes {
    (old @changes).has(change)
      or (change.name == name
        and found == :text(change.before)
        and is_confined(change, gathered, proposals.map(each => each.excerpt)))
  }

  reason: plan.Reason = match found {
    :text(text) => {
      current = Reading(text, gathered.notation)
      if current.flaw is none {
        @record(name, current, drift.settle(gathered, current, proposals))
        return
      }

      :flawed
    }
    :unavailable(why) => why
  }

  @record(name, gathered, plan.settle(gathered, plan.hold_all(proposals, reason)))
}

fn Review.record(edit self, name: Str, before: Reading, settled: Plan) {
  claim @changes
    == old @changes
      + if settled.made.source == before.source {
        []
      } else {
        [Change { name, before: before.source, after: settled.made.source }]
      }

  if settled.made.source != before.source {
    @changes.push(Change { name, before: before.source, after: settled.made.source })
  }

  for change in settled.accepted {
    place = "{sheet.one_line(name)}:{before.line_at(change.span.start)}"
    removed = text_of(before.chars[change.span.start..change.span.end])
    @edit_lines.push("{place}: [{removed}] → [{text_of(change.text)}]")
  }

  @send_back(name, settled.made, settled.conflicts.filter_map(each => each))
}

fn Review.send_back(edit self, name: Str, text: Reading, conflicts: [Conflict]) {
  if conflicts.is_empty() { return }
  excerpts = conflicts.map(conflict => conflict.excerpt)
  @returned.sources.push(Source { name, text: text.source, excerpts })
  for conflict in conflicts {
    now = text_of(text.chars[conflict.excerpt.start..conflict.excerpt.end])
    offered = text_of(conflict.offered)
    var comments: List<Text> = [conflict.reason.explanation]
    comments.push(
      if conflict.unplaced is some(typed) {
        "You wrote: {text_of(typed)}"
      } else {
        "Without your edit: {now}"
      }
    )

    @returned_rows.push(sheet.Row {
      label: "{name}:{text.line_at(conflict.excerpt.start)}",
      lead: "",
      // A blank excerpt would count as a deleted row.
      rest: if offered.is_blank() { "{word_start}{word_end}" } else { offered },
      comments,
    })
  }
}

const instructions: List<Text> = [
  "These rows weren't applied. Edit them, and then pass this sheet to `concord apply`.",
  "Where rows disagree, make them agree, or delete the ones that are wrong.",
]

pub fn Review.render_returned(self, id: sheet.Id) -> Text {
  sheet.render(id, instructions, @returned_rows)
}
