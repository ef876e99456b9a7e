// Decides among the edits that a sheet's rows make to one text.
//
// Edits that meet form a site. The rows at a site agree if each of them alone would leave the text
// there reading the same. A row is accepted whole or not at all, since half of a rewording can be
// worse than none.
import ./edits { Edit, applied }
import ./span { Span }

// What one row asks for. If it `is_held` for some other reason, it can't be accepted, but it can
// still contradict another.
pub data Request { changes: List<Edit>, is_held: Bool = false }

pub data Verdict {
  accepted: List<Edit>,      // in order, and each just once
  is_contested: List<Bool>,  // for each row
  unmade: List<List<Edit>>,  // for each row, its edits that aren't among those accepted
}

// One row's edits at a site, in order, and their joint reach.
data Share { row: Size, changes: List<Edit>, reach: Span }

data Site { shares: List<Share>, reach: Span }

// The stretch that an edit needs to itself, in half characters. Most edits need their edges too, or
// two of them might add text at the same point, or between them run two words together. A respelled
// word is safe from both.
fn zone(change: Edit) -> Span {
  (start, end) = (2 * change.reach.start, 2 * change.reach.end)
  if change.is_respelling { Span { start: start + 1, end } } else { Span { start, end: end + 1 } }
}

// An edit, by its row and its position among that row's.
data Member { row: Size, index: Size, zone: Span }

// Whether each of the site's edits is one that its row asked for.
spec fn is_from(site: Site, requests: [Request]) -> Bool {
  every share in site.shares {
    share.row < requests.size
      and every change in share.changes { requests[share.row].changes.has(change) }
  }
}

fn site_of(members: [Member], requests: [Request]) -> Site {
  claim is_from(result, requests)

  ordered = members.sorted_by(member => (member.row, member.index))
  shares = ordered.chunks_by(member => member.row).map(run => {
    row = run[0].row
    request = requests[row]
    changes = run.map(member => request.changes[member.index])
    reach = joint(changes.map(change => change.reach))
    Share { row, changes, reach }
  })

  reach = joint(shares.map(share => share.reach))
  Site { shares, reach }
}

fn joint(spans: [Span]) -> Span {
  var all = spans[0]
  for each in spans { all = all.hull(each) }
  all
}

// Returns the sites in order.
fn find_sites(requests: [Request]) -> List<Site> {
  claim every site in result { is_from(site, requests) }

  var members = List<Member>()
  for row, request in requests {
    for index, change in request.changes { members.push(Member { row, index, zone: zone(change) }) }
  }

  members.sort_by(member => member.zone.start)
  var sites = List<Site>(), first = 0, end = 0
  for at, member in members {
    end = max(end, member.zone.end)
    if at + 1 == members.size or members[at + 1].zone.start >= end {
      sites.push(site_of(members[first..at + 1], requests))
      first = at + 1
    }
  }

  sites
}

fn Site.is_agreed(self, text: [Char]) -> Bool {
  // It makes no difference to the text which of the agreeing rows is followed.
  claim if result {
    every one in @shares {
      every other in @shares {
        applied(text, @reach, one.changes) == applied(text, @reach, other.changes)
      }
    }
  }

  // In a long repetition, deleting the first word reads the same as deleting the last. Those aren't
  // one edit, though a third row may overlap both.
  latest_start = @shares.map(share => share.reach.start).max() else return true
  if @shares.any(share => share.reach.end < latest_start) { return false }

  first = applied(text, @reach, @shares[0].changes)
  @shares.all(share => applied(text, @reach, share.changes) == first)
}

// If a row drops words in one place and adds some in another, the words between have moved, or else
// each has been replaced by its neighbor. Since that can't be told, this returns the stretch where
// another row's edit can't be placed.
fn shifted_stretch(changes: [Edit]) -> Span? {
  gains = changes.any(change => change.words_gained > 0)
  loses = changes.any(change => change.words_gained < 0)
  if not (gains and loses) { return none }
  joint(changes.filter(change => change.words_gained != 0).map(change => change.span))
}

fn find_contested(text: [Char], requests: [Request], sites: [Site]) -> List<Bool> {
  proved require every site in sites { is_from(site, requests) }

  // Every row at a site where the rows disagree is contested.
  claim result.size == requests.size
  claim every site in sites {
    site.is_agreed(text) or every share in site.shares { result[share.row] }
  }

  var is_contested = List.filled(requests.size, false)
  for site in sites {
    if site.is_agreed(text) { continue }
    for share in site.shares { is_contested[share.row] = true }
  }

  for row, request in requests {
    stretch = shifted_stretch(request.changes) else continue
    for site in sites[sites.partition_point(each => each.reach.end <= stretch.start)..] {
      if site.reach.start >= stretch.end { break }
      if site.shares.any(share => share.row == row) { continue }
      is_contested[row] = true
      for share in site.shares { is_contested[share.row] = true }
    }
  }

  is_contested
}

pub fn reconcile(text: [Char], requests: [Request]) -> Verdict {
  // Nothing is accepted that wasn't asked for, by a row that's neither contested nor held.
  claim every change in result.accepted {
    any row in 0..requests.size {
      requests[row].changes.has(change)
        and not result.is_contested[row]
        and not requests[row].is_held
    }
  }

  sites = find_sites(requests)
  is_contested = find_contested(text, requests, sites)
  var accepted = List<Edit>(), unmade = List.filled(requests.size, List<Edit>())
  for site in sites {
    chosen = site.shares.first_where(share => {
      not is_contested[share.row] and not requests[share.row].is_held
    })

    if chosen is some(share) {
      accepted.extend(share.changes)
    } else {
      for share in site.shares { unmade[share.row].extend(share.changes) }
    }
  }

  Verdict { accepted, is_contested, unmade }
}
