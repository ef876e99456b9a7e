// Finds edits that can't be made together, because a row can be read in more than one way.
//
// "við við" → "þá við" seems to replace the first word, though the scholar may have added one and
// dropped either of the others. If another row has "við fé", the two edits don't meet, but to make
// both could drop a word twice. A swap likewise seems to replace each of its words by the other.
import ./align
import ./edits { Edit }
import ./overlaps { Request, Site }
import ./span { Span, joint }
import ./words

fn removed(text: [Char], change: Edit) -> [Char] { text[change.span.start..change.span.end] }

fn words_in(text: [Char]) -> List<[Char]> {
  words.tokens(text).filter(token => words.is_word(token))
}

// An edit that may stand for others: it drops or adds words, or replaces one by an unlike one. It
// `is_move` if its row also adds a word that it drops, or drops one that it adds.
data Rewording {
  change: read Edit,
  dropped: List<[Char]>,
  added: List<[Char]>,
  is_move: Bool = false,
}

fn rewordings(text: [Char], changes: [Edit]) -> List<Rewording> {
  var all = List<Rewording>()
  for change in changes {
    all.push(Rewording {
      change,
      dropped: words_in(removed(text, change)),
      added: words_in(change.text),
    })
  }

  dropped = all.flat_map(each => each.dropped)
  added = all.flat_map(each => each.added)
  for edit each in all {
    each.is_move =
      each.dropped.any(word => added.has(word)) or each.added.any(word => dropped.has(word))
  }

  all.retain(each => if each.change.is_respelling {
    each.is_move or not align.are_alike(each.dropped[0], each.added[0])
  } else {
    // To change only punctuation, or where words are divided, isn't to reword.
    each.dropped.flat_map(word => copy word) != each.added.flat_map(word => copy word)
  })

  all
}

// Returns the stretches where a row doesn't show which new word is which old one. Each has a run of
// its rewordings, and the words beside them that are like any that they drop or add.
fn unclear_stretches(text: [Char], request: Request) -> List<Span> {
  all = rewordings(text, request.changes)
  offset = request.excerpt.start
  shown = text[offset..request.excerpt.end]
  spans = all.map(each => Span {
    start: each.change.span.start - offset,
    end: each.change.span.end - offset,
  })

  var found = List<Span>(), next = 0
  while next < all.size {
    (first, lead) = (next, all[next])
    var around = spans[first], changed = List<[Char]>()
    while next < all.size and spans[next].start <= around.end {
      changed.extend(all[next].dropped + all[next].added)
      around = words.spread(shown, around.hull(spans[next]), over: changed)
      next += 1
    }

    run = all[first..next]

    // One edit is plain if it leaves no such word. So is the same one made to each of them.
    start = offset + around.start
    inside = words.find(shown[around.start..around.end])
    is_uniform = run.all(each => each.dropped == lead.dropped and each.added == lead.added)
    if is_uniform and not lead.is_move and inside.size == run.size * lead.dropped.size { continue }
    places = inside.map(word => Span { start: start + word.start, end: start + word.end })
    found.push(joint(places + run.map(each => each.change.span)))
  }

  found
}

// All the text that a site's edits may have been meant for.
data Leeway { site_index: Size, span: Span, is_unclear: Bool }

fn leeways_of(text: [Char], requests: [Request], sites: [Site]) -> List<Leeway> {
  stretches = requests.map(request => unclear_stretches(text, request))
  List.filled_by(sites.size, site_index => {
    site = sites[site_index]
    unclear = site.shares.flat_map(share => stretches[share.row].filter(stretch => {
      share.changes.any(change => stretch.contains(change.span))
    }))

    Leeway { site_index, span: joint(unclear + [site.reach]), is_unclear: not unclear.is_empty() }
  })
}

// Whether two sites' edits may be one, or one may be meant for a word that the other moves. Their
// leeways meet, and the second doesn't start before the first.
fn interfere(text: [Char], sites: [Site], first: Leeway, second: Leeway) -> Bool {
  if not (first.is_unclear or second.is_unclear) { return false }

  // A word that's plainly replaced is safe from what only touches it.
  if first.span.end == second.span.start
      and [first, second].any(
        each => not each.is_unclear and sites[each.site_index].is_respelling()
      ) {
    return false
  }

  // Two replacements can only hide one drop or one addition if they have a word in common. If they
  // have both in common, that word is being replaced throughout.
  (one, other) = (sites[first.site_index], sites[second.site_index])
  if not (one.is_respelling() and other.is_respelling()) { return true }
  (mine, theirs) = (one.shares[0].changes[0], other.shares[0].changes[0])
  (removed(text, mine) == removed(text, theirs)) != (mine.text == theirs.text)
}

// Returns the sites whose edits may have been meant for the same words as another's.
pub fn find(text: [Char], requests: [Request], sites: [Site]) -> List<Site> {
  // Two edits are never in doubt because of each other if one row makes both.
  claim every site in result {
    sites.has(site)
      and any other in sites { site.has_no_row_of(other) or other.has_no_row_of(site) }
  }

  leeways = leeways_of(text, requests, sites).sorted_by(each => each.span.start)
  var found = List<Site>(), seen = Set<Size>()
  for at, first in leeways {
    for second in leeways[at + 1..] {
      if second.span.start > first.span.end { break }
      (one, other) = (sites[first.site_index], sites[second.site_index])
      if not (interfere(text, sites, first, second) and one.has_no_row_of(other)) { continue }
      if seen.add(first.site_index) { found.push(one) }
      if seen.add(second.site_index) { found.push(other) }
    }
  }

  found
}
