// Decides among the edits that a sheet's rows make to one text.
//
// A row is accepted whole or not at all, since half of a rewording can be worse than none.
import ./contradictions { find_contested }
import ./edits { Edit, in_order }
import ./overlaps { Request, find_sites, is_clear_of }

pub data Verdict {
  accepted: List<Edit>,
  is_contested: List<Bool>,  // for each row
  unmade: List<List<Edit>>,  // for each row, its edits that aren't among those accepted
}

// Whether any two of these edits that meet were both asked for by one row.
spec fn is_one_row_at_a_time(changes: [Edit], requests: [Request]) -> Bool {
  every j in 0..changes.size {
    every i in 0..j {
      is_clear_of(changes[i], changes[j]) or any request in requests {
        request.changes.has(changes[i]) and request.changes.has(changes[j])
      }
    }
  }
}

pub fn reconcile(text: [Char], requests: [Request]) -> Verdict {
  proved require every request in requests { request.is_well_formed() }

  claim result.is_contested.size == requests.size

  // A row is contested if, and only if, another contradicts it.
  claim result.is_contested == find_contested(text, requests, find_sites(requests))

  // No edit is accepted twice. Where two rows' edits meet, only one of those rows is followed.
  claim in_order(result.accepted)
  claim is_one_row_at_a_time(result.accepted, requests)

  // Nothing is accepted that wasn't asked for, by a row that's neither contested nor held.
  claim every change in result.accepted {
    any row in 0..requests.size {
      requests[row].changes.has(change)
        and not result.is_contested[row]
        and not requests[row].is_held
    }
  }

  // Any other row has its way at each of its sites: the edits that are accepted there are its own,
  // or else another row's that give the same text.
  claim every site in find_sites(requests) {
    every share in site.shares {
      result.is_contested[share.row] or requests[share.row].is_held or any followed in site.shares {
        site.reading(text, followed) == site.reading(text, share)
          and every change in followed.changes { result.accepted.has(change) }
      }
    }
  }

  // If only one row was edited, nothing stands in its way.
  claim if requests is [only] and not only.is_held {
    every change in only.changes { result.accepted.has(change) }
  }

  // No row wins at a site where another would give a different text.
  claim every site in find_sites(requests) {
    every one in site.shares {
      every other in site.shares {
        result.is_contested[one.row] or site.reading(text, one) == site.reading(text, other)
      }
    }
  }

  sites = find_sites(requests)
  is_contested = find_contested(text, requests, sites)
  var accepted = List<Edit>(), unmade = List.filled(requests.size, List<Edit>())
  for at, site in sites {
    invariant in_order(accepted) and is_one_row_at_a_time(accepted, requests)
    invariant every change in accepted { change.is_well_formed() }
    invariant every change in accepted {
      every later in at..sites.size {
        every share in sites[later].shares {
          every next in share.changes { is_clear_of(change, next) }
        }
      }
    }

    invariant every done in 0..at {
      (every share in sites[done].shares { is_contested[share.row] or requests[share.row].is_held })
        or any followed in sites[done].shares {
          every change in followed.changes { accepted.has(change) }
        }
    }

    chosen = site.shares.first_where(share => {
      not is_contested[share.row] and not requests[share.row].is_held
    })

    if chosen is some(share) {
      accepted.extend(share.changes)
    } else {
      for share in site.shares { unmade[share.row].extend(share.changes) }
    }
  }

  Verdict { accepted, is_contested, unmade }
}
