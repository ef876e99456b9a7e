// Decides among the edits that a sheet's rows make to one text.
//
// A row is accepted whole or not at all, since half of a rewording can be worse than none.
import ./doubts
import ./echoes
import ./edits { Edit, in_order }
import ./overlaps { Request, Site, are_sorted_by_reach, find_sites, is_clear_of, is_from }
import ./span { Span, joint }

pub data Verdict {
  accepted: List<Edit>,
  is_contested: List<Bool>,  // for each row
  unmade: List<List<Edit>>,  // for each row, its edits that aren't among those accepted
}

// If a row drops words in one place and adds some in another, the words between have moved, or else
// each has been replaced by its neighbor. Since that can't be told, this returns the stretch where
// another row's edit can't be placed.
fn shifted_stretch(changes: [Edit]) -> Span? {
  gains = changes.any(change => change.words_gained > 0)
  loses = changes.any(change => change.words_gained < 0)
  if not (gains and loses) { return none }
  joint(changes.filter(change => change.words_gained != 0).map(change => change.span))
}

// Whether the site is in the row's shifted stretch, and has none of that row's edits.
spec fn crosses(site: Site, row: Int, requests: [Request]) -> Bool {
  request = requests.get(row) else return false
  stretch = shifted_stretch(request.changes) else return false
  stretch.start < site.reach.end and site.reach.start < stretch.end and not site.has_row(row)
}

fn crossing(sites: [Site], row: Size, requests: [Request]) -> List<Site> {
  proved require are_sorted_by_reach(sites)
  claim every site in result { sites.has(site) and crosses(site, row, requests) }
  claim every site in sites { result.has(site) or not crosses(site, row, requests) }

  stretch = shifted_stretch(requests[row].changes) else return []
  first = sites.partition_point(site => site.reach.end <= stretch.start)
  end = sites.partition_point(site => site.reach.start < stretch.end)
  sites[first..max(first, end)].filter(site => not site.shares.any(share => share.row == row))
}

fn mark_rows(edit marks: List<Bool>, sites: [Site]) {
  claim marks.size == old marks.size
  claim every site in sites {
    every share in site.shares { marks.get(share.row) == true }
  }

  claim every row, was_marked in old marks {
    marks[row] == (was_marked or any site in sites { site.has_row(row) })
  }

  for site in sites {
    for share in site.shares { marks[share.row] = true }
  }
}

spec fn is_marked_at(site: Site, row: Int, marks: [Bool]) -> Bool {
  marks.get(row) == true and every share in site.shares { marks.get(share.row) == true }
}

fn find_contested(text: [Char], requests: [Request], sites: [Site]) -> List<Bool> {
  proved require are_sorted_by_reach(sites) and every site in sites { is_from(site, requests) }

  // Every row at a site where the rows disagree is contested.
  claim result.size == requests.size
  claim every site in sites {
    site.agrees(text) or every share in site.shares { result[share.row] }
  }

  // So is a row whose words seem to have moved, if others have edits among them, and so are those.
  claim every row in 0..requests.size {
    every site in sites {
      if crosses(site, row, requests) { is_marked_at(site, row, result) }
    }
  }

  // No other row is marked.
  claim every row, is_marked in result {
    if is_marked {
      any site in sites {
        crosses(site, row, requests)
          or (site.has_row(row)
            and (not site.agrees(text)
              or any other in 0..requests.size { crosses(site, other, requests) }))
      }
    }
  }

  var is_contested = List.filled(requests.size, false)
  for site in sites {
    if site.is_agreed(text) { continue }
    for share in site.shares { is_contested[share.row] = true }
  }

  for row in 0..requests.size {
    found = crossing(sites, row, requests)
    if not found.is_empty() { is_contested[row] = true }
    mark_rows(edit is_contested, found)
  }

  is_contested
}

// Whether any two of these edits that meet were both asked for by one row.
spec fn is_one_row_at_a_time(changes: [Edit], requests: [Request]) -> Bool {
  every j in 0..changes.size {
    every i in 0..j {
      is_clear_of(changes[i], changes[j]) or any request in requests {
        request.changes.has(changes[i]) and request.changes.has(changes[j])
      }
    }
  }
}

pub fn reconcile(text: [Char], requests: [Request]) -> Verdict {
  proved require every request in requests { request.is_well_formed() }

  claim result.is_contested.size == requests.size

  // A row is contested if `find_contested` says so, if another may be making its addition too, or
  // if its edit and another row's may have been meant for the same words.
  claim every row, is_marked in result.is_contested {
    is_marked
      == (find_contested(text, requests, find_sites(requests))[row]
        or (any site in echoes.find(text, requests, find_sites(requests)) { site.has_row(row) })
        or any site in doubts.find(text, requests, find_sites(requests)) { site.has_row(row) })
  }

  // No edit is accepted twice. Where two rows' edits meet, only one of those rows is followed.
  claim in_order(result.accepted)
  claim is_one_row_at_a_time(result.accepted, requests)

  // Nothing is accepted that wasn't asked for, by a row that's neither contested nor held.
  claim every change in result.accepted {
    any row in 0..requests.size {
      requests[row].changes.has(change)
        and not result.is_contested[row]
        and not requests[row].is_held
    }
  }

  // Any other row has its way at each of its sites: the edits that are accepted there are its own,
  // or else another row's that give the same text.
  claim every site in find_sites(requests) {
    every share in site.shares {
      result.is_contested[share.row] or requests[share.row].is_held or any followed in site.shares {
        site.reading(text, followed) == site.reading(text, share)
          and every change in followed.changes { result.accepted.has(change) }
      }
    }
  }

  // If only one row was edited, nothing stands in its way.
  claim if requests is [only] and not only.is_held {
    every change in only.changes { result.accepted.has(change) }
  }

  // No row wins at a site where another would give a different text.
  claim every site in find_sites(requests) {
    every one in site.shares {
      every other in site.shares {
        result.is_contested[one.row] or site.reading(text, one) == site.reading(text, other)
      }
    }
  }

  sites = find_sites(requests)
  repeats = echoes.find(text, requests, sites)
  doubtful = doubts.find(text, requests, sites)
  prove if requests.size == 1 { repeats.is_empty() and doubtful.is_empty() }
  var is_contested = find_contested(text, requests, sites)
  mark_rows(edit is_contested, repeats)
  mark_rows(edit is_contested, doubtful)
  var accepted = List<Edit>(), unmade = List.filled(requests.size, List<Edit>())
  for at, site in sites {
    invariant in_order(accepted) and is_one_row_at_a_time(accepted, requests)
    invariant every change in accepted { change.is_well_formed() }
    invariant every change in accepted {
      every later in at..sites.size {
        every share in sites[later].shares {
          every next in share.changes { is_clear_of(change, next) }
        }
      }
    }

    invariant every done in 0..at {
      (every share in sites[done].shares { is_contested[share.row] or requests[share.row].is_held })
        or any followed in sites[done].shares {
          every change in followed.changes { accepted.has(change) }
        }
    }

    chosen = site.shares.first_where(share => {
      not is_contested[share.row] and not requests[share.row].is_held
    })

    if chosen is some(share) {
      accepted.extend(share.changes)
    } else {
      for share in site.shares { unmade[share.row].extend(share.changes) }
    }
  }

  Verdict { accepted, is_contested, unmade }
}
