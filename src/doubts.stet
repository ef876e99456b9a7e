// Finds edits that can't be made together, because a row can be read in more than one way.
//
// "við við" → "þá við" seems to replace the first word, though the scholar may have added one and
// dropped either of the others. If another row has "við fé", the two edits don't meet, but to make
// both could drop a word twice. A swap likewise seems to replace each of its words by the other.
import ./align
import ./edits { Edit }
import ./overlaps { Request, Site }
import ./span { Span, joint }
import ./words

fn removed(text: [Char], change: Edit) -> [Char] { text[change.span.start..change.span.end] }

fn words_in(text: [Char]) -> List<[Char]> {
  words.tokens(text).filter(token => words.is_word(token))
}

// An edit that may stand for others: it drops or adds words, or replaces one by an unlike one. It
// `is_move` if its row also adds a word that it drops, or drops one that it adds.
data Rewording {
  change: read Edit,
  dropped: List<[Char]>,
  added: List<[Char]>,
  is_move: Bool = false,
}

fn rewordings(text: [Char], changes: [Edit]) -> List<Rewording> {
  var all = List<Rewording>()
  for change in changes {
    all.push(Rewording {
      change,
      dropped: words_in(removed(text, change)),
      added: words_in(change.text),
    })
  }

  dropped = all.flat_map(each => each.dropped)
  added = all.flat_map(each => each.added)
  for edit each in all {
    each.is_move =
      each.dropped.any(word => added.has(word)) or each.added.any(word => dropped.has(word))
  }

  all.retain(each => if each.change.is_respelling {
    each.is_move or not align.are_alike(each.dropped[0], each.added[0])
  } else {
    // To change only punctuation, or where words are divided, isn't to reword.
    each.dropped.flat_map(word => copy word) != each.added.flat_map(word => copy word)
  })

  all
}

// Rewordings with no other word between them than those that they drop or add. `around` also takes
// in any such words at either end.
data Run { rewordings: [Rewording], around: Span }

// Returns the run that begins with the first of these rewordings, which are from one row.
fn first_run(text: [Char], excerpt: Span, all: [Rewording]) -> Run {
  var around = all[0].change.span, changed = List<[Char]>(), size = 0
  for each in all {
    if each.change.span.start > around.end { break }
    changed.extend(each.dropped + each.added)
    around = words.spread_within(text, excerpt, around.hull(each.change.span), over: changed)
    size += 1
  }

  Run { rewordings: all[..size], around }
}

// Returns where the run doesn't show which new word is which old one. One edit is plain if it
// leaves no word that's like any it drops or adds. So is the same one made to each such word.
fn Run.unclear_stretch(self, text: [Char]) -> Span? {
  lead = @rewordings[0]
  inside = words.find_within(text, @around)
  is_uniform = @rewordings.all(each => each.dropped == lead.dropped and each.added == lead.added)
  leaves_none = inside.size == @rewordings.size * lead.dropped.size
  if is_uniform and leaves_none and not lead.is_move { return none }
  joint(inside + @rewordings.map(each => each.change.span))
}

fn unclear_stretches(text: [Char], request: Request) -> List<Span> {
  all = rewordings(text, request.changes)
  var found = List<Span>(), next = 0
  while next < all.size {
    run = first_run(text, request.excerpt, all[next..])
    if run.unclear_stretch(text) is some(stretch) { found.push(stretch) }
    next += run.rewordings.size
  }

  found
}

// All the text that a site's edits may have been meant for.
data Leeway { site_index: Size, span: Span, is_unclear: Bool }

fn leeways_of(text: [Char], requests: [Request], sites: [Site]) -> List<Leeway> {
  stretches = requests.map(request => unclear_stretches(text, request))
  List.filled_by(sites.size, site_index => {
    site = sites[site_index]
    unclear = site.shares.flat_map(share => stretches[share.row].filter(stretch => {
      share.changes.any(change => stretch.contains(change.span))
    }))

    Leeway { site_index, span: joint(unclear + [site.reach]), is_unclear: not unclear.is_empty() }
  })
}

// Whether two sites' edits may be one, or one may be meant for a word that the other moves. Their
// leeways meet, and the second doesn't start before the first.
fn interfere(text: [Char], sites: [Site], first: Leeway, second: Leeway) -> Bool {
  if not (first.is_unclear or second.is_unclear) { return false }

  // A word that's plainly replaced is safe from what only touches it.
  if first.span.end == second.span.start
      and [first, second].any(
        each => not each.is_unclear and sites[each.site_index].is_respelling()
      ) {
    return false
  }

  // Two replacements can only hide one drop or one addition if they have a word in common. If they
  // have both in common, that word is being replaced throughout.
  (one, other) = (sites[first.site_index], sites[second.site_index])
  if not (one.is_respelling() and other.is_respelling()) { return true }
  (mine, theirs) = (one.shares[0].changes[0], other.shares[0].changes[0])
  (removed(text, mine) == removed(text, theirs)) != (mine.text == theirs.text)
}

// Returns the sites whose edits may have been meant for the same words as another's.
pub fn find(text: [Char], requests: [Request], sites: [Site]) -> List<Site> {
  // Two edits are never in doubt because of each other if one row makes both.
  claim every site in result {
    sites.has(site)
      and any other in sites { site.has_no_row_of(other) or other.has_no_row_of(site) }
  }

  leeways = leeways_of(text, requests, sites).sorted_by(each => each.span.start)
  var found = List<Site>(), seen = Set<Size>()
  for at, first in leeways {
    for second in leeways[at + 1..] {
      if second.span.start > first.span.end { break }
      (one, other) = (sites[first.site_index], sites[second.site_index])
      if not (interfere(text, sites, first, second) and one.has_no_row_of(other)) { continue }
      if seen.add(first.site_index) { found.push(one) }
      if seen.add(second.site_index) { found.push(other) }
    }
  }

  found
}
