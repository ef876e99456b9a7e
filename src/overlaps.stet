// Finds where the edits of a sheet's rows overlap.
//
// Edits that meet form a site. The rows at a site agree if each of them alone would leave the text
// there reading the same.
import ./edits { Edit, applied, edited, in_order }
import ./span { Span, joint }

// What one row asks for. If it `is_held` for some other reason, it can't be accepted, but it can
// still contradict another.
pub data Request {
  excerpt: Span,
  changes: List<Edit>,
  is_held: Bool = false,
  sheet_index: Size = 0,
}

pub spec fn Request.is_well_formed(self) -> Bool {
  in_order(@changes) and every change in @changes { change.is_well_formed() }
}

// One row's edits at a site, in order, and their joint reach.
pub data Share { row: Size, changes: List<Edit>, reach: Span }

pub data Site { shares: List<Share>, reach: Span }

// The stretch that an edit needs to itself, in half characters. Most edits need their edges too, or
// two of them might add text at the same point, or between them run two words together. A respelled
// word is safe from both.
fn zone(change: Edit) -> Span {
  (start, end) = (2 * change.reach.start, 2 * change.reach.end)
  if change.is_respelling { Span { start: start + 1, end } } else { Span { start, end: end + 1 } }
}

// Whether one edit comes before another, wherever each of them was meant.
pub spec fn is_clear_of(first: Edit, second: Edit) -> Bool {
  first.reach.end < second.reach.start
    or (first.reach.end == second.reach.start and (first.is_respelling or second.is_respelling))
}

// An edit, by its row and its position among that row's.
data Member { row: Size, index: Size, zone: Span }

spec fn Member.is_in(self, requests: [Request]) -> Bool {
  @row < requests.size and @index < requests[@row].changes.size
}

spec fn Member.change(self, requests: [Request]) -> Edit {
  require @is_in(requests)

  requests[@row].changes[@index]
}

spec fn Member.stands_for(self, row: Int, change: Edit, requests: [Request]) -> Bool {
  @is_in(requests) and @row == row and @change(requests) == change
}

spec fn are_distinct(members: [Member]) -> Bool {
  every j in 0..members.size {
    every i in 0..j {
      members[i].row != members[j].row or members[i].index != members[j].index
    }
  }
}

// Whether each of the site's edits is one that its row asked for, and no row has two shares.
pub spec fn is_from(site: Site, requests: [Request]) -> Bool {
  site.shares.size > 0 and every at, share in site.shares {
    share.row < requests.size
      and share.changes.size > 0
      and in_order(share.changes)
      and every change in share.changes { requests[share.row].changes.has(change) }
      and every earlier in 0..at { site.shares[earlier].row < share.row }
  }
}

pub spec fn Site.has(self, row: Int, change: Edit) -> Bool {
  any share in @shares { share.row == row and share.changes.has(change) }
}

pub spec fn Site.has_row(self, row: Int) -> Bool {
  any share in @shares { share.row == row }
}

pub fn Site.has_no_row_of(self, other: Site) -> Bool {
  @shares.all(one => other.shares.all(theirs => one.row != theirs.row))
}

// Whether all that happens at the site is that one word is replaced by one word.
pub fn Site.is_respelling(self) -> Bool {
  @shares.all(share => share.changes.all(change => change.is_respelling))
}

// Whether these are edits of one row, in the order that it has them.
spec fn is_run(run: [Member]) -> Bool {
  run.size > 0 and every j in 0..run.size {
    every i in 0..j { run[i].row == run[j].row and run[i].index < run[j].index }
  }
}

fn share_of(run: [Member], requests: [Request]) -> Share {
  proved require every request in requests { request.is_well_formed() }
  proved require is_run(run)
  claim result.changes.size == run.size > 0 and in_order(result.changes)
  claim every at, member in run { member.stands_for(result.row, result.changes[at], requests) }
  claim any member in run { member.change(requests).reach.start == result.reach.start }
  claim any member in run { member.change(requests).reach.end == result.reach.end }

  row = run[0].row
  request = requests[row]
  changes = run.map(member => request.changes[member.index])
  reach = joint(changes.map(change => change.reach))
  Share { row, changes, reach }
}

spec fn is_sorted_by_row(members: [Member]) -> Bool {
  every j in 0..members.size {
    every i in 0..j {
      members[i].row < members[j].row
        or (members[i].row == members[j].row and members[i].index < members[j].index)
    }
  }
}

// Cutting sorted members where the row changes gives one run for each row, and loses none of them.
proof fn one_run_for_each_row(members: [Member]) {
  require is_sorted_by_row(members)
  decreases members.size

  spec runs = members.chunks_by(each => each.row)
  claim every run in runs {
    is_run(run) and every member in run { members.has(member) }
  }

  claim every member in members {
    any run in runs { run.has(member) }
  }

  claim every j in 0..runs.size {
    every i in 0..j { runs[i][0].row < runs[j][0].row }
  }

  if members.size > 0 { one_run_for_each_row(members[runs[0].size..]) }
}

fn site_of(members: [Member], requests: [Request]) -> Site {
  proved require every request in requests { request.is_well_formed() }
  proved require are_distinct(members)
  claim is_from(result, requests)
  claim every member in members {
    member.is_in(requests) and result.has(member.row, member.change(requests))
  }

  claim every share in result.shares {
    every change in share.changes {
      any member in members { member.stands_for(share.row, change, requests) }
    }
  }

  claim any member in members { member.change(requests).reach.start == result.reach.start }
  claim any member in members { member.change(requests).reach.end == result.reach.end }

  ordered = members.sorted_by(member => (member.row, member.index))
  prove are_distinct(ordered)
  proof one_run_for_each_row(ordered)
  runs = ordered.chunks_by(member => member.row)
  shares = runs.map(run => share_of(run, requests))
  prove every at, run in runs {
    shares[at].changes.size == run.size and every k, member in run {
      member.stands_for(shares[at].row, shares[at].changes[k], requests)
    }
  }

  prove every share in shares {
    any member in members { member.change(requests).reach.end == share.reach.end }
  }

  prove every share in shares {
    any member in members { member.change(requests).reach.start == share.reach.start }
  }

  reach = joint(shares.map(share => share.reach))
  Site { shares, reach }
}

spec fn Member.has_zone(self, requests: [Request]) -> Bool {
  if not @is_in(requests) { return false }
  change = @change(requests)
  @zone.start == 2 * change.reach.start + (if change.is_respelling { 1 } else { 0 })
    and @zone.end == 2 * change.reach.end + (if change.is_respelling { 0 } else { 1 })
}

spec fn is_listed(members: [Member], row: Int, index: Int) -> Bool {
  any member in members { member.row == row and member.index == index }
}

// Returns every row's edits, in the order that their zones start.
fn members_of(requests: [Request]) -> List<Member> {
  claim are_distinct(result)
  claim every member in result { member.has_zone(requests) }
  claim every row, request in requests {
    every index in 0..request.changes.size { is_listed(result, row, index) }
  }

  claim every j in 0..result.size {
    every i in 0..j { result[i].zone.start <= result[j].zone.start }
  }

  var members = List<Member>()
  for row, request in requests {
    for index, change in request.changes {
      invariant are_distinct(members)
      invariant every member in members {
        member.has_zone(requests)
          and (member.row < row or (member.row == row and member.index < index))
      }

      invariant every done in 0..row {
        every at in 0..requests[done].changes.size { is_listed(members, done, at) }
      }

      members.push(Member { row, index, zone: zone(change) })
    }
  }

  members.sort_by(member => member.zone.start)
  members
}

spec fn Site.is_clear_of(self, later: Edit) -> Bool {
  every share in @shares {
    every change in share.changes { is_clear_of(change, later) }
  }
}

// Whether each site's edits are clear of those at every later site.
spec fn are_apart(sites: [Site]) -> Bool {
  every j in 0..sites.size {
    every i in 0..j {
      every share in sites[j].shares {
        every change in share.changes { sites[i].is_clear_of(change) }
      }
    }
  }
}

// Whether each site's reach ends before the next one's starts, or just there.
pub spec fn are_sorted_by_reach(sites: [Site]) -> Bool {
  every j in 0..sites.size {
    every i in 0..j { sites[i].reach.end <= sites[j].reach.start }
  }
}

pub fn find_sites(requests: [Request]) -> List<Site> {
  proved require every request in requests { request.is_well_formed() }

  // Every edit is at a site, and any two that meet are at the same one.
  claim every site in result { is_from(site, requests) }
  claim every row, request in requests {
    every change in request.changes {
      any site in result { site.has(row, change) }
    }
  }

  claim are_apart(result) and are_sorted_by_reach(result)

  members = members_of(requests)
  var sites = List<Site>(), first = 0, end = 0
  for at, member in members {
    invariant 0 <= first <= at and (at < members.size or first == at)
    invariant every done in 0..at { members[done].zone.end <= end }
    invariant every done in 0..first {
      any site in sites { site.has(members[done].row, members[done].change(requests)) }
    }

    invariant every site in sites {
      every left in first..members.size { site.is_clear_of(members[left].change(requests)) }
    }

    invariant every site in sites {
      every left in first..members.size {
        site.reach.end <= members[left].change(requests).reach.start
      }
    }

    end = max(end, member.zone.end)
    if at + 1 == members.size or members[at + 1].zone.start >= end {
      sites.push(site_of(members[first..at + 1], requests))
      first = at + 1
    }
  }

  sites
}

// How the site would read if this row were followed.
pub spec fn Site.reading(self, text: [Char], share: Share) -> [Char] {
  edited(text, @reach.start, @reach.end, share.changes)
}

// Whether any two rows may have meant the same place, and it makes no difference to the text which
// of them is followed.
pub spec fn Site.agrees(self, text: [Char]) -> Bool {
  every one in @shares {
    every other in @shares {
      one.reach.start <= other.reach.end and @reading(text, one) == @reading(text, other)
    }
  }
}

pub fn Site.is_agreed(self, text: [Char]) -> Bool {
  claim result == @agrees(text)

  // In a long repetition, deleting the first word reads the same as deleting the last. Those aren't
  // one edit, though a third row may overlap both.
  latest_start = @shares.map(share => share.reach.start).max() else return true
  if @shares.any(share => share.reach.end < latest_start) { return false }

  first = applied(text, @reach, @shares[0].changes)
  @shares.all(share => applied(text, @reach, share.changes) == first)
}
