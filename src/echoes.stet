// Finds what may be one addition that two rows seem to make in different places.
//
// A row's edits are worked out from how it reads. So "á konungr hans" → "á en hans" seems to
// replace a word, though the scholar may have dropped one, and added the "en" that another row adds
// before "hans". Those two edits don't meet, but to make both would write "en" twice.
import ./overlaps { Request, Site }
import ./words

// Whether one of the rows at `site` has `other` in its excerpt, or at its edge.
fn shows(site: Site, other: Site, requests: [Request]) -> Bool {
  site.shares.any(share => {
    excerpt = requests[share.row].excerpt
    excerpt.start <= other.reach.end and other.reach.start <= excerpt.end
  })
}

// Returns the word that's respelled at the site, if that's all that happens there.
fn respelled(text: [Char], site: Site) -> [Char]? {
  if not site.is_respelling() { return none }
  text[site.reach.start..site.reach.end]
}

// Whether two sites that write the same thing may be one edit. They aren't if one row has both, if
// no row at either shows the other, or if they respell a word that the text already repeats.
fn may_be_one_edit(text: [Char], requests: [Request], first: Site, second: Site) -> Bool {
  first.has_no_row_of(second)
    and (shows(first, second, requests) or shows(second, first, requests))
    and (respelled(text, first) is none or respelled(text, first) != respelled(text, second))
}

fn sheets_at(site: Site, requests: [Request]) -> List<Size> {
  site.shares.map(share => requests[share.row].sheet_index)
}

// Returns the groups of sheets whose rows are looked at together, for two sites that write the same
// thing. A sheet that edits both is looked at alone, so that its rows don't come back for what
// another does nearby.
fn sheet_groups(first: Site, second: Site, requests: [Request]) -> List<List<Size>> {
  (at_first, at_second) = (sheets_at(first, requests), sheets_at(second, requests))
  at_both = Set.of(at_first).intersection(Set.of(at_second))
  if at_both.is_empty() { [at_first + at_second] } else { at_both.map(each => [each]) }
}

fn without_other_sheets(site: Site, sheets: [Size], requests: [Request]) -> Site {
  shares = site.shares.filter(share => sheets.has(requests[share.row].sheet_index))
  Site { shares, reach: site.reach }
}

fn has_unedited_word(text: [Char], site: Site) -> Bool {
  site.shares.is_empty() and not words.find(text[site.reach.start..site.reach.end]).is_empty()
}

// Whether the last of these sites echoes the first, to each group of sheets that makes them. To a
// group, a word in between that only other sheets edit is unedited, and keeps the two apart.
fn is_echo(text: [Char], requests: [Request], run: [Site]) -> Bool {
  last = run.size - 1
  may_be_one_edit(text, requests, run[0], run[last])
    and sheet_groups(run[0], run[last], requests).all(sheets => {
      own = run.map(site => without_other_sheets(site, sheets, requests))
      may_be_one_edit(text, requests, own[0], own[last])
        and not own.any(site => has_unedited_word(text, site))
    })
}

// Returns the words and the punctuation that the site's edits write.
fn written(site: Site) -> List<[Char]> {
  site.shares
    .flat_map(share => share.changes.flat_map(change => words.tokens(change.text)))
    .filter(token => token != [' '])
}

// Returns the sites that write what another does, with no unedited word between them, and that may
// be one edit with it.
pub fn find(text: [Char], requests: [Request], sites: [Site]) -> List<Site> {
  claim every site in result {
    sites.has(site) and any other in sites {
      may_be_one_edit(text, requests, site, other) or may_be_one_edit(text, requests, other, site)
    }
  }

  var found = List<Site>(), last_writer = Map<List<Char>, Size>()
  for at, site in sites {
    gap_start = if at == 0 { 0 } else { sites[at - 1].reach.end }
    if text[gap_start..site.reach.start].any(each => words.is_word_char(each)) {
      last_writer = Map()
    }

    tokens = written(site)
    for earlier in Set.of(tokens.filter_map(token => last_writer.get(token))) {
      if is_echo(text, requests, sites[earlier..at + 1]) {
        found.extend([copy sites[earlier], copy site])
      }
    }

    for token in tokens { last_writer[copy token] = at }
  }

  found
}
