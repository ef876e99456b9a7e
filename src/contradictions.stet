// Finds the rows that contradict each other. There are four ways to do that:
//
//   disagreement  Their edits meet, and would give different texts (overlaps.stet).
//   crossing      One edits among words that another seems to have moved (crossings.stet).
//   echo          They seem to make one addition in two places (echoes.stet).
//   doubt         One edits where another can be read in two ways (doubts.stet).
import ./crossings { crosses }
import ./doubts
import ./echoes
import ./overlaps { Request, Site, are_sorted_by_reach, is_from }

fn mark_rows(edit marks: List<Bool>, sites: [Site]) {
  claim marks.size == old marks.size
  claim every site in sites {
    every share in site.shares { marks.get(share.row) == true }
  }

  claim every row, was_marked in old marks {
    marks[row] == (was_marked or any site in sites { site.has_row(row) })
  }

  for site in sites {
    for share in site.shares { marks[share.row] = true }
  }
}

spec fn is_marked_at(site: Site, row: Int, marks: [Bool]) -> Bool {
  marks.get(row) == true and every share in site.shares { marks.get(share.row) == true }
}

// Whether the site crosses this row, or has one of its edits and crosses another.
spec fn is_in_crossing(site: Site, row: Int, requests: [Request]) -> Bool {
  crosses(site, row, requests)
    or (site.has_row(row) and any other in 0..requests.size { crosses(site, other, requests) })
}

// Marks each row that's crossed, and the rows whose edits cross it.
fn mark_crossings(edit marks: List<Bool>, requests: [Request], sites: [Site]) {
  proved require are_sorted_by_reach(sites) and marks.size == requests.size
  claim marks.size == requests.size
  claim every row in 0..requests.size {
    every site in sites {
      if crosses(site, row, requests) { is_marked_at(site, row, marks) }
    }
  }

  claim every row, was_marked in old marks {
    if was_marked {
      marks[row]
    } else {
      not marks[row] or any site in sites { is_in_crossing(site, row, requests) }
    }
  }

  for row in 0..requests.size {
    found = crossings.find(sites, row, requests)
    if not found.is_empty() { marks[row] = true }
    mark_rows(edit marks, found)
  }
}

// Says of each row whether another contradicts it.
pub fn find_contested(text: [Char], requests: [Request], sites: [Site]) -> List<Bool> {
  proved require are_sorted_by_reach(sites) and every site in sites { is_from(site, requests) }

  // Every row at a site where the rows disagree is contested.
  claim result.size == requests.size
  claim every site in sites {
    site.agrees(text) or every share in site.shares { result[share.row] }
  }

  // So is a row whose words seem to have moved, if others have edits among them, and so are those.
  claim every row in 0..requests.size {
    every site in sites {
      if crosses(site, row, requests) { is_marked_at(site, row, result) }
    }
  }

  // So is every row with an edit that's an echo, or is in doubt.
  claim every site in echoes.find(text, requests, sites) {
    every share in site.shares { result[share.row] }
  }

  claim every site in doubts.find(text, requests, sites) {
    every share in site.shares { result[share.row] }
  }

  // No other row is marked.
  claim every row, is_marked in result {
    if is_marked {
      (any site in sites { site.has_row(row) and not site.agrees(text) })
        or (any site in sites { is_in_crossing(site, row, requests) })
        or (any site in echoes.find(text, requests, sites) { site.has_row(row) })
        or any site in doubts.find(text, requests, sites) { site.has_row(row) }
    }
  }

  // A row never contradicts itself.
  claim if requests.size == 1 { not result[0] }

  echoed = echoes.find(text, requests, sites)
  doubtful = doubts.find(text, requests, sites)
  prove if requests.size == 1 { echoed.is_empty() and doubtful.is_empty() }
  var is_contested = List.filled(requests.size, false)
  mark_rows(edit is_contested, sites.filter(site => not site.is_agreed(text)))
  mark_crossings(edit is_contested, requests, sites)
  mark_rows(edit is_contested, echoed)
  mark_rows(edit is_contested, doubtful)
  is_contested
}
