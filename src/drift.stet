// Plans for a source that may have changed since its rows were gathered: by hand, through another
// sheet, or because this sheet was applied before.
import ./edits { Edit, Patch }
import ./overlaps { Request, find_sites }
import ./passages { Index, occurs_at, occurs_only_at }
import ./plan { Conflict, Plan, Proposal, Reason }
import ./reading { Reading }
import ./span { Span, joint }
import ./words

// The differences between an earlier version of a text and the current one.
data Drift {
  patch: Patch,
  disturbed: List<Span>,  // the reaches of those differences, in order, joined where they touch
}

fn Drift.new(earlier: [Char], current: [Char]) -> Drift {
  changes = edits.differences(earlier, current)
  var disturbed = List<Span>()
  for reach in changes.map(change => change.reach).sorted_by(each => each.start) {
    if edit disturbed.last() is some(last) and reach.start <= last.end {
      last = last.hull(reach)
    } else {
      disturbed.push(reach)
    }
  }

  Drift { patch: Patch(changes), disturbed }
}

// Whether something changed inside the passage.
fn Drift.enters(self, passage: Span) -> Bool {
  next = @disturbed.partition_point(span => span.end <= passage.start)
  next < @disturbed.size and @disturbed[next].start < passage.end
}

// Whether something changed inside the passage, or at its edge.
fn Drift.touches(self, passage: Span) -> Bool {
  next = @disturbed.partition_point(span => span.end < passage.start)
  next < @disturbed.size and @disturbed[next].start <= passage.end
}

// Whether a row's excerpt seems to be as it was. Text may have been added right beside it, unless
// that's in the vicinity of one of its edits.
fn Drift.spares(self, excerpt: Span, nearby: [Span]) -> Bool {
  not @enters(excerpt) and nearby.all(vicinity => not @touches(vicinity))
}

// Returns the unchanged stretches that a comparison can't have mixed up with others. Each occurs
// only once, and is as long as a passage or else is at the same end of both versions.
fn Drift.landmarks(self, earlier: Index) -> List<Span> {
  var found = List<Span>()
  for next in 0..=@disturbed.size {
    stretch = Span {
      start: @disturbed.get(next - 1)?.end else 0,
      end: @disturbed.get(next)?.start else earlier.chars.size,
    }

    kept = earlier.chars[stretch.start..stretch.end]
    is_anchored = next == 0 or next == @disturbed.size or passages.is_long_enough(kept)
    if is_anchored and earlier.search(kept) is :once(_) { found.push(stretch) }
  }

  found
}

// Returns, for each of a row's edits that does more than respell a word, the stretch that shows
// whether it has been made. That may go past the excerpt, since a comparison of two versions can
// put such an edit anywhere among the gaps beside it, and the words that are like its own.
fn vicinities(text: [Char], changes: [Edit]) -> List<Span> {
  changes.filter_map(change => {
    if change.is_respelling { return none }
    own = words.tokens(text[change.span.start..change.span.end]) + words.tokens(change.text)
    words.spread(text, change.reach, over: own)
  })
}

// What has become of a row in a text that has changed.
type Fate = found(Span) | already_made | lost(Reason)

// Whether a vicinity, with the word or the end of the text on each side of it, is found this much
// further on in the current version.
fn has_moved_by(shift: Int, earlier: [Char], vicinity: Span, current: [Char]) -> Bool {
  wide = words.with_neighbors(earlier, vicinity)
  occurs_at(current, earlier[wide.start..wide.end], wide.start + shift)
    and (vicinity.start > 0 or shift == 0)
    and (vicinity.end < earlier.size or earlier.size + shift == current.size)
}

// Returns where an excerpt is now, if its passage occurs once in each version, and the vicinities
// of its edits have gone with it.
fn follow(earlier: Index, excerpt: Span, nearby: [Span], current: Index) -> Fate {
  claim if result is :found(place) {
    is_the_one_place(earlier.chars, excerpt, current.chars, place)
  }

  passage = passages.around(earlier.chars, excerpt)
  wanted = earlier.chars[passage.start..passage.end]
  match (earlier.search(wanted), current.search(wanted)) {
    (:often, _) | (_, :often) => :lost(:look_alike)
    (:once(was), :once(start)) if was == passage.start => {
      shift = start - was
      if nearby.all(vicinity => has_moved_by(shift, earlier.chars, vicinity, current.chars)) {
        :found(excerpt.shifted(shift))
      } else {
        :lost(:source_changed)
      }
    }
    else => :lost(:source_changed)
  }
}

spec fn reads_the_same(earlier: [Char], excerpt: Span, current: [Char], place: Span) -> Bool {
  excerpt.end <= earlier.size
    and place.end <= current.size
    and current[place.start..place.end] == earlier[excerpt.start..excerpt.end]
}

// Whether the excerpt's passage occurs once in each version, and `place` is the excerpt's part of
// it.
spec fn is_the_one_place(earlier: [Char], excerpt: Span, current: [Char], place: Span) -> Bool {
  if not reads_the_same(earlier, excerpt, current, place) { return false }
  passage = passages.around(earlier, excerpt)
  wanted = earlier.slice(passage.start, passage.end) else return false
  occurs_only_at(earlier, wanted, passage.start)
    and occurs_only_at(current, wanted, passage.start + place.start - excerpt.start)
}

// Whether the edit is inside the excerpt, or if the text reads differently now, inside the one
// place that can be the excerpt.
pub spec fn was_shown(change: Edit, excerpt: Span, gathered: Reading, current: Reading) -> Bool {
  if current.chars == gathered.chars { return excerpt.covers(change.span) }
  any place: Span {
    place.covers(change.span) and is_the_one_place(gathered.chars, excerpt, current.chars, place)
  }
}

// A text as it was gathered, and as it is. That's the same for every sheet.
data History { gathered: Index, current: Index, since_gathered: Drift }

fn History.new(gathered: [Char], current: [Char]) -> History {
  claim result.gathered.chars == gathered and result.current.chars == current

  History {
    gathered: Index(gathered),
    current: Index(current),
    since_gathered: Drift(gathered, current),
  }
}

// A text's history, and a third version: the gathered one as some rows would have left it.
data Versions {
  history: read History,
  applied: Index,
  accepted: read Patch,
  since_applied: Drift,
  landmarks: List<Span>,  // of `since_applied`
}

fn Versions.new(history: History, intended: Plan) -> Versions {
  claim result.history.gathered.chars == history.gathered.chars
  claim result.history.current.chars == history.current.chars

  applied = Index(intended.made.chars)
  since_applied = Drift(applied.chars, history.current.chars)
  landmarks = since_applied.landmarks(applied)
  Versions { history, applied, accepted: intended.patch, since_applied, landmarks }
}

// Whether a row's edits seem to have been made where its excerpt was.
fn Versions.shows_made(self, excerpt: Span, nearby: [Span]) -> Bool {
  if_made = @accepted.follow(joint(nearby + [excerpt])).after
  next = @landmarks.partition_point(stretch => stretch.end < if_made.end)
  not @since_applied.touches(if_made)
    and @landmarks.get(next) is some(stretch)
    and stretch.start <= if_made.start
}

// Whether the passage that a row's edits would make is new to the text, wherever it may be.
fn Versions.has_gained(self, excerpt: Span, nearby: [Span]) -> Bool {
  if_made = @accepted.follow(excerpt).after
  passage = passages.around(@applied.chars, if_made)
  nearby_if_made = nearby.map(each => @accepted.follow(each).after)
  follow(@applied, if_made, nearby_if_made, @history.current) is :found(_)
    and @history.gathered.search(@applied.chars[passage.start..passage.end]) is :nowhere
}

// A comparison of two versions may pair an excerpt with its look-alike, so it never decides where
// an edit goes. It only helps to tell whether one has been made. If the signs disagree, the row is
// lost.
fn Versions.fate_of(self, row: Request) -> Fate {
  claim if result is :found(place) {
    is_the_one_place(@history.gathered.chars, row.excerpt, @history.current.chars, place)
  }

  nearby = vicinities(@history.gathered.chars, row.changes)
  fate = follow(@history.gathered, row.excerpt, nearby, @history.current)
  if row.is_held { return fate }

  seems_made = @shows_made(row.excerpt, nearby)
  drift = @history.since_gathered
  match fate {
    :lost(_) if seems_made and not drift.spares(row.excerpt, nearby) => :already_made
    :lost(:source_changed) if @has_gained(row.excerpt, nearby) => :already_made
    :found(_) if seems_made => :lost(:source_changed)
    else => fate
  }
}

// What each of some rows asks of the gathered text, and what has become of it.
data Traced { rows: List<Request>, fates: List<Fate> }

// Traces rows into a text that reads differently now. `intended` is their plan for `gathered`.
fn trace_rows(
  gathered: Reading,
  history: History,
  proposals: [Proposal],
  intended: Plan,
) -> Traced {
  rows = plan.requests_for(gathered, proposals, intended.conflicts.map(each => each?.reason))
  versions = Versions(history, intended)
  is_applied = history.current.chars == intended.made.chars
  fates = rows.map(row => {
    if is_applied and not row.is_held { Fate.already_made } else { versions.fate_of(row) }
  })

  Traced { rows, fates }
}

// One of several sheets may have been applied without the others, and then its edits are only seen
// by looking for them alone. This adds what that shows to the fates of the rows that aren't held.
fn heed_each_sheet(
  edit fates: List<Fate>,
  gathered: Reading,
  history: History,
  proposals: [Proposal],
  held: [Reason?],
) {
  // It never moves a row.
  claim fates.size == old fates.size
  claim every row, fate in fates { fate is not :found(_) or fate == (old fates)[row] }

  sheets = List.filled_by(proposals.size, row => row).group_by(row => proposals[row].sheet_index)
  if sheets.size == 1 { return }
  for _, rows in sheets {
    own = rows.map(row => copy proposals[row])
    alone = trace_rows(gathered, history, own, plan.settle(gathered, own)).fates
    for at, row in rows {
      if held[row] is not none or fates[row] is :already_made { continue }
      if alone[at] is not :found(_) { fates[row] = alone[at] }
    }
  }
}

// Marks the rows that were found, though another row's edit has been made in their passage. That no
// longer reads as it did, so what was found is a copy.
fn find_copies(text: [Char], rows: [Request], fates: [Fate]) -> List<Bool> {
  var made = List<(Edit, Size)>()
  for at, row in rows {
    if fates[at] is not :already_made { continue }
    for change in row.changes { made.push((change, row.sheet_index)) }
  }

  made.sort_by(((change, _)) => change.span.end)
  List.filled_by(rows.size, at => {
    if made.is_empty() or fates[at] is not :found(_) { return false }
    passage = passages.around(text, rows[at].excerpt)
    next = made.partition_point(((change, _)) => change.span.end <= passage.start)
    for (change, sheet_index) in made[next..] {
      if change.span.start >= passage.end { break }

      // Another sheet's edit has to be surely inside. If it drops one of two like words at the
      // passage's edge, the passage still reads as it did.
      is_inside = passage.contains(change.reach)
      if is_inside or sheet_index == rows[at].sheet_index { return true }
    }

    false
  })
}

// Marks the rows that make one edit, but are no longer in one place. It would be made twice.
fn find_parted(rows: [Request], fates: [Fate]) -> List<Bool> {
  proved require every row in rows { row.is_well_formed() }

  var is_parted = List.filled(rows.size, false)
  for site in find_sites(rows) {
    placed = site.shares.map(share => share.row).filter(row => fates[row] is not :lost(_))
    shifts = placed.map(row => if fates[row] is :found(place) {
      place.start - rows[row].excerpt.start
    } else {
      none
    })

    if shifts.all(shift => shift == shifts[0]) { continue }
    for row in placed { is_parted[row] = true }
  }

  is_parted
}

// Turns a row into one that asks for nothing, and comes back showing what's there now.
fn displaced(proposal: Proposal, patch: Patch, current: [Char], reason: Reason) -> Proposal {
  place = Span {
    start: patch.position(proposal.excerpt.start),
    end: patch.position(proposal.excerpt.end),
  }

  excerpt = words.widen(current, place)
  wanted = copy current[excerpt.start..excerpt.end]
  Proposal { ..proposal, excerpt, wanted, held: reason, unplaced: proposal.wanted }
}

// Returns why a row has to come back, whatever markup its text has now.
fn lasting_reason(conflict: Conflict?) -> Reason? {
  reason = (try conflict).reason
  if reason.depends_on_markup() { none } else { reason }
}

fn lasting_reasons(intended: Plan) -> List<Reason?> {
  intended.conflicts.map(conflict => lasting_reason(conflict))
}

// Moves each row to its place in a text that reads differently now, or else holds it. It leaves out
// those whose edits have been made.
fn relocate(
  gathered: Reading,
  current: Reading,
  proposals: [Proposal],
  intended: Plan,
) -> List<Proposal> {
  claim every moved in result {
    moved.held is not none or any at, each in proposals {
      is_the_one_place(gathered.chars, each.excerpt, current.chars, moved.excerpt)
        and lasting_reason(intended.conflicts[at]) is none
    }
  }

  held = lasting_reasons(intended)
  history = History(gathered.chars, current.chars)
  traced = trace_rows(gathered, history, proposals, intended)
  var fates = take traced.fates
  heed_each_sheet(edit fates, gathered, history, proposals, held)
  is_copy = find_copies(gathered.chars, traced.rows, fates)
  is_parted = find_parted(traced.rows, fates)
  var relocated = List<Proposal>()
  for row, proposal in proposals {
    invariant every moved in relocated {
      moved.held is not none or any at, each in proposals {
        is_the_one_place(gathered.chars, each.excerpt, current.chars, moved.excerpt)
          and held[at] is none
      }
    }

    reason: Reason = match fates[row] {
      :already_made => continue
      :lost(why) => why
      :found(_) if is_copy[row] or is_parted[row] => :source_changed
      :found(place) => {
        relocated.push(Proposal { ..proposal, excerpt: place, held: held[row] })
        continue
      }
    }

    relocated.push(
      displaced(proposal, history.since_gathered.patch, current.chars, held[row] else reason)
    )
  }

  relocated
}

// What has become of a text since its rows were gathered.
type State =
  | untouched    // No byte has changed, so the rows' plan stands.
  | as_intended  // It reads as that plan would leave it, so only the conflicts remain.
  | marked_up    // Only its markers have changed, so each row is tried again where it was.
  | reworded     // It reads differently, so each row has to be found again.

fn state_of(gathered: Reading, current: Reading, intended: Plan) -> State {
  if current == gathered { return :untouched }
  is_as_intended = current.chars == intended.made.chars
  if current.chars != gathered.chars {
    return if is_as_intended { :as_intended } else { :reworded }
  }

  // A plan may change nothing just because markup was in its rows' way, and that may have gone.
  was_hindered = intended.conflicts.any(each => each?.reason.depends_on_markup() == true)
  if is_as_intended and not was_hindered { :as_intended } else { :marked_up }
}

// The proposals are for `gathered`, and the plan is for `current`. It leaves out any row whose
// edits have been made already.
pub fn settle(gathered: Reading, current: Reading, proposals: [Proposal]) -> Plan {
  claim if current == gathered { result == plan.settle(gathered, proposals) }

  // Whatever others have written is kept: the new text is the current one, with edits only to words
  // that the scholar saw in a row. In the text as it was gathered, nothing stood in that row's way,
  // unless it was TEI's markup.
  claim result.only_edits(current)
  claim every change in result.accepted {
    any row, proposal in proposals {
      was_shown(change, proposal.excerpt, gathered, current)
        and lasting_reason(plan.settle(gathered, proposals).conflicts[row]) is none
    }
  }

  // Contradictions are judged in the text that the scholar saw, so that a row can't win just
  // because its rival's passage has changed.
  intended = plan.settle(gathered, proposals)
  match state_of(gathered, current, intended) {
    :untouched => intended
    :as_intended => {
      Plan { made: current, accepted: [], patch: Patch([]), conflicts: intended.conflicts }
    }
    :marked_up => plan.settle(current, plan.with_holds(proposals, lasting_reasons(intended)))
    :reworded => plan.settle(current, relocate(gathered, current, proposals, intended))
  }
}
