// Finds edits that fall among words which another row seems to have moved.
import ./edits { Edit }
import ./overlaps { Request, Site, are_sorted_by_reach }
import ./span { Span, joint }

// If a row drops words in one place and adds some in another, the words between have moved, or else
// each has been replaced by its neighbor. Since that can't be told, this returns the stretch where
// another row's edit can't be placed.
fn shifted_stretch(changes: [Edit]) -> Span? {
  gains = changes.any(change => change.words_gained > 0)
  loses = changes.any(change => change.words_gained < 0)
  if not (gains and loses) { return none }
  joint(changes.filter(change => change.words_gained != 0).map(change => change.span))
}

// Whether the site is in the row's shifted stretch, and has none of that row's edits.
pub spec fn crosses(site: Site, row: Int, requests: [Request]) -> Bool {
  request = requests.get(row) else return false
  stretch = shifted_stretch(request.changes) else return false
  stretch.start < site.reach.end and site.reach.start < stretch.end and not site.has_row(row)
}

// Returns the sites that cross this row.
pub fn find(sites: [Site], row: Size, requests: [Request]) -> List<Site> {
  proved require are_sorted_by_reach(sites)
  claim every site in result { sites.has(site) and crosses(site, row, requests) }
  claim every site in sites { result.has(site) or not crosses(site, row, requests) }

  stretch = shifted_stretch(requests[row].changes) else return []
  first = sites.partition_point(site => site.reach.end <= stretch.start)
  end = sites.partition_point(site => site.reach.start < stretch.end)
  sites[first..max(first, end)].filter(site => not site.shares.any(share => share.row == row))
}
