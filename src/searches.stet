// Answers a search from a store's segments, pages and corrections.
import ./bounds { Bounds }
import ./extents { Extent }
import ./lines
import ./lookups
import ./merges
import ./overlays { Correction, Overlays }
import ./phrases { Candidates, Guesses, Hit }
import ./postings { PageId, Posting }
import ./scans { Page }
import ./segments { Files, Lookup, Saved, Segment, TermList, reads_agree }
import ./visibility { is_visible }
import ./words

// With `same_line`, neither the phrase nor any of its words may cross a line's end.
pub data Query { phrase: List<Text>, same_line: Bool }

pub data Found { page: Text, hit: Hit }

// Whether `lists` have only visible guesses, and all those that hold a sought word.
spec fn are_visible(
  lists: [Guesses],
  sources: [Segment],
  corrections: [Correction],
  files: Files,
  sought: [Text],
) -> Bool {
  (every list in lists, posting in list.postings {
    any term: Text {
      list.is_of(term) and is_visible(sources, corrections, files, term, posting)
    }
  })
    and every term: Text, posting: Posting {
      if lookups.holds_any(term, sought)
          and is_visible(sources, corrections, files, term, posting) {
        phrases.has_guess(lists, words.divide(term), words.is_broken(term), posting)
      }
    }
}

spec fn is_listed(by_term: Map<Text, List<Posting>>, term: Text, posting: Posting) -> Bool {
  by_term.get(term) is some(list) and list.has(posting)
}

fn gather(edit by_term: Map<Text, List<Posting>>, take lists: List<TermList>) {
  claim every term: Text, posting: Posting {
    is_listed(by_term, term, posting)
      == (is_listed(old by_term, term, posting) or segments.has_posting(old lists, term, posting))
  }

  for at, list in take lists {
    invariant every term: Text, posting: Posting {
      is_listed(by_term, term, posting)
        == (is_listed(old by_term, term, posting)
          or segments.has_posting((old lists)[..at], term, posting))
    }

    by_term.get_or_insert(list.term, []).append(list.postings)
  }
}

// Returns the sealed postings of each term that holds a sought word.
fn sealed_lists(sources: [Segment], lookup: Lookup) -> Map<Text, List<Posting>> {
  claim if succeeds { Extent.read never failed }
  claim every files: Files {
    if succeeds and reads_agree(files) and segments.are_sound(sources, files) {
      every term: Text, posting: Posting {
        is_listed(result, term, posting)
          == (lookups.holds_any(term, lookup.sought)
            and segments.is_sealed(sources, files, term, posting))
      }
    }
  }

  var sealed = Map<Text, List<Posting>>()
  for segment in sources { gather(edit sealed, segment.lists_for(lookup)) }

  sealed
}

spec fn survives(
  sealed: Map<Text, List<Posting>>,
  corrected: Overlays,
  term: Text,
  posting: Posting,
) -> Bool {
  (is_listed(sealed, term, posting) and not overlays.hides(corrected.corrections, posting))
    or overlays.adds(corrected.corrections, term, posting)
}

fn corrected_guesses(take sealed: Map<Text, List<Posting>>, corrected: Overlays) -> List<Guesses> {
  claim every list in result, posting in list.postings {
    any term, _ in old sealed {
      list.is_of(term) and survives(old sealed, corrected, term, posting)
    }
  }

  claim every term: Text, posting: Posting {
    if (old sealed).has(term) and survives(old sealed, corrected, term, posting) {
      phrases.has_guess(result, words.divide(term), words.is_broken(term), posting)
    }
  }

  var lists = List<Guesses>()
  for term, postings in take sealed {
    lists.push(Guesses {
      words: words.divide(term),
      is_broken: words.is_broken(term),
      postings: corrected.apply(term, postings),
    })
  }

  lists
}

fn visible_guesses(sources: [Segment], corrected: Overlays, sought: [Text]) -> List<Guesses> {
  claim every files: Files {
    if succeeds and reads_agree(files) and segments.are_sound(sources, files) {
      are_visible(result, sources, corrected.corrections, files, sought)
    }
  }

  lookup = Lookup(sought)
  var sealed = sealed_lists(sources, lookup)
  spec before = sealed
  added = corrected.terms()
  for at, term in added {
    invariant every done in added[..at] {
      if lookups.holds_any(done, sought) { sealed.has(done) }
    }

    invariant every other: Text, posting: Posting {
      is_listed(sealed, other, posting) == is_listed(before, other, posting)
    }

    if lookup.wants(term) and not sealed.has(term) { sealed[term] = [] }
  }

  prove every files: Files, term: Text, posting: Posting {
    if reads_agree(files)
        and segments.are_sound(sources, files)
        and lookups.holds_any(term, sought)
        and is_visible(sources, corrected.corrections, files, term, posting) {
      sealed.has(term)
    }
  }

  corrected_guesses(sealed, corrected)
}

// Whether `sought` has the phrase's words, and the halves of each that a visible guess could begin.
spec fn is_enough(
  sought: [Text],
  sources: [Segment],
  corrections: [Correction],
  files: Files,
  query: Query,
) -> Bool {
  lookups.has_spellings(sought, query.phrase)
    and (query.same_line or every term: Text, posting: Posting {
      if is_visible(sources, corrections, files, term, posting)
          and words.first_half(term) is some(half) {
        lookups.has_halves(sought, query.phrase, half)
      }
    })
}

spec fn has_visible_halves(
  halves: [Text],
  sources: [Segment],
  corrections: [Correction],
  files: Files,
) -> Bool {
  every term: Text, posting: Posting {
    if is_visible(sources, corrections, files, term, posting) { segments.has_half(halves, term) }
  }
}

// Returns the first half of each visible broken word, and perhaps of some hidden ones.
fn read_halves(sources: [Segment], corrected: Overlays) -> List<Text> {
  claim if succeeds { Extent.read never failed }
  claim every files: Files {
    if succeeds and reads_agree(files) and segments.are_sound(sources, files) {
      has_visible_halves(result, sources, corrected.corrections, files)
    }
  }

  var halves = corrected.terms().filter_map(term => words.first_half(term))
  for at, segment in sources {
    invariant every files: Files {
      if reads_agree(files) and segments.are_sound(sources, files) {
        has_visible_halves(halves, sources[..at], corrected.corrections, files)
      }
    }

    halves.append(segment.read_halves())
  }

  halves
}

fn sought_words(sources: [Segment], corrected: Overlays, query: Query) -> List<Text> {
  claim every files: Files {
    if succeeds and reads_agree(files) and segments.are_sound(sources, files) {
      is_enough(result, sources, corrected.corrections, files, query)
    }
  }

  spellings = lookups.with_soft_hyphens(query.phrase)
  if query.same_line { return spellings }
  lookups.with_halves(query.phrase, read_halves(sources, corrected)) + spellings
}

pub spec fn have_distinct_names(pages: [Page]) -> Bool {
  every i, a in pages {
    every j, b in pages { i == j or a.name != b.name }
  }
}

spec fn ranks_above(a: Found, b: Found) -> Bool {
  a.hit.score > b.hit.score or (a.hit.score == b.hit.score and a.page < b.page)
}

spec fn is_ranked(found: [Found]) -> Bool {
  every i in 0..found.size, j in 0..found.size {
    if i < j { ranks_above(found[i], found[j]) }
  }
}

fn rank(hits: Map<PageId, Hit>, pages: [Page]) -> List<Found> {
  claim every found: Found {
    result.has(found)
      == any id, page in pages { page.name == found.page and hits.get(id) == found.hit }
  }

  claim if have_distinct_names(pages) { is_ranked(result) }

  hits
    .map((page, hit) => Found { page: pages[page].name, hit })
    .sorted_by(found => (-found.hit.score, found.page[..]))
}

// Whether `found` has each page of two answers once, with a hit of theirs that has its best score.
spec fn is_best_of(found: [Found], first: [Found], second: [Found]) -> Bool {
  is_ranked(found)
    and (every i, a in found {
      every j, b in found { i == j or a.page != b.page }
    })
    and (every entry in found { first.has(entry) or second.has(entry) })
    and has_no_worse(found, first)
    and has_no_worse(found, second)
}

fn best_of(first: [Found], second: [Found]) -> List<Found> {
  claim is_best_of(result, first, second)

  var hits = Map<Text, Hit>()
  for found in first + second {
    edit kept = hits.get_or_insert(found.page, found.hit)
    if found.hit.beats(kept) { kept = found.hit }
  }

  hits
    .map((page, hit) => Found { page, hit })
    .sorted_by(found => (-found.hit.score, found.page[..]))
}

// Whether `found` has each page that has a reading through these lists, with its best one.
spec fn has_best_readings(
  found: [Found],
  pages: [Page],
  candidates: Candidates,
  phrase: [Text],
) -> Bool {
  phrases.has_bests(candidates.lists, candidates.bounds, phrase) and every entry: Found {
    found.has(entry) == any id, page in pages {
      page.name == entry.page
        and phrases.is_best(candidates.lists, candidates.bounds, phrase, id, entry.hit)
    }
  }
}

spec fn are_candidates(
  chosen: Candidates,
  sources: [Segment],
  corrections: [Correction],
  files: Files,
  query: Query,
) -> Bool {
  is_enough(chosen.sought, sources, corrections, files, query)
    and are_visible(chosen.lists, sources, corrections, files, chosen.sought)
    and if query.same_line {
      chosen.bounds.is_empty()
    } else {
      lines.are_bounds(chosen.bounds, sources, corrections, files)
    }
}

// Whether `found` is what this search has to return.
pub spec fn is_answer(
  found: [Found],
  sources: [Segment],
  pages: [Page],
  corrections: [Correction],
  files: Files,
  query: Query,
) -> Bool {
  (if have_distinct_names(pages) { is_ranked(found) }) and any candidates: Candidates {
    are_candidates(candidates, sources, corrections, files, query)
      and has_best_readings(found, pages, candidates, query.phrase)
  }
}

fn search(
  sources: [Segment],
  pages: [Page],
  corrections: [Correction],
  query: Query,
) -> List<Found> {
  require not query.phrase.is_empty()

  claim every files: Files {
    if succeeds and reads_agree(files) and segments.are_sound(sources, files) {
      is_answer(result, sources, pages, corrections, files, query)
    }
  }

  known = if query.same_line { Bounds() } else { lines.read_bounds(sources, corrections) }
  corrected = Overlays.of(corrections)
  sought = sought_words(sources, corrected, query)
  lists = visible_guesses(sources, corrected, sought)
  found = rank(phrases.find(lists, known, query.phrase), pages)
  spec candidates = Candidates { sought, lists, bounds: known }
  prove has_best_readings(found, pages, candidates, query.phrase)
  prove every files: Files {
    if reads_agree(files) and segments.are_sound(sources, files) {
      are_candidates(candidates, sources, corrections, files, query)
    }
  }

  found
}

// Whether `found` answers two readings of a phrase, which are nearly always the same.
pub spec fn answers_both(
  found: [Found],
  sources: [Segment],
  pages: [Page],
  corrections: [Correction],
  files: Files,
  query: Query,
  literal: Query,
) -> Bool {
  opaque
  if literal == query {
    return is_answer(found, sources, pages, corrections, files, query)
  }

  any first: List<Found>, second: List<Found> {
    is_best_of(found, first, second)
      and is_answer(first, sources, pages, corrections, files, query)
      and is_answer(second, sources, pages, corrections, files, literal)
  }
}

pub fn search_both(
  sources: [Segment],
  pages: [Page],
  corrections: [Correction],
  query: Query,
  literal: Query,
) -> List<Found> {
  claim if succeeds { Extent.read never failed }
  claim every files: Files {
    if succeeds and reads_agree(files) and segments.are_sound(sources, files) {
      answers_both(result, sources, pages, corrections, files, query, literal)
    }
  }

  found = search(sources, pages, corrections, query)
  if literal == query { return found }
  best_of(found, search(sources, pages, corrections, literal))
}

// Whichever words were sought, no guess was left out that a reading could use.
proof fn candidates_agree(
  a: Candidates,
  b: Candidates,
  sources: [Segment],
  corrections: [Correction],
  files: Files,
  a_query: Query,
  b_query: Query,
) {
  require a_query.phrase == b_query.phrase, a_query.same_line or not b_query.same_line
  require are_candidates(a, sources, corrections, files, a_query)
  require are_candidates(b, sources, corrections, files, b_query)

  claim phrases.are_among(a, b, a_query.phrase)

  if not a_query.same_line { bounds.same_marks(a.bounds, b.bounds) }
}

// A search of the merged segment alone returns just what it did before: the same pages, with the
// same scores and lines, in the same order.
pub proof fn merging_changes_no_search(
  sources: [Segment],
  pages: [Page],
  corrections: [Correction],
  files: Files,
  saved: Saved,
  merged: Segment,
  later_files: Files,
  query: Query,
  before: [Found],
  after: [Found],
) {
  require have_distinct_names(pages)

  // This is what `merges.write` claims.
  require saved.pages == pages, merges.is_merged(saved.contents.lists, sources, corrections, files)
  require merges.keeps_lines(saved.contents, sources, corrections, files)
  require merged.is_read_back(saved, later_files)

  // This is what `search` claims, of the store before and after.
  require is_answer(before, sources, pages, corrections, files, query)
  require is_answer(after, [merged], merged.pages, [], later_files, query)

  claim after == before

  // The same postings are visible, so the same readings are best, and those have only one order.
  prove every term: Text, posting: Posting {
    is_visible([merged], [], later_files, term, posting)
      == is_visible(sources, corrections, files, term, posting)
  }

  prove every a: Candidates, b: Candidates {
    if are_candidates(a, sources, corrections, files, query)
        and are_candidates(b, [merged], [], later_files, query)
        and has_best_readings(before, pages, a, query.phrase)
        and has_best_readings(after, pages, b, query.phrase) {
      every entry: Found { before.has(entry) == after.has(entry) }
    }
  } by {
    candidates_agree(a, b, sources, corrections, files, query, query)
    candidates_agree(b, a, sources, corrections, files, query, query)
    phrases.same_best(a, b, query.phrase)
  }

  same_members_sorted(before, after, (a, b) => ranks_above(a, b))
}

// Each page that's found with `same_line` is also found without it, with at least that score.
pub proof fn running_on_loses_no_page(
  sources: [Segment],
  pages: [Page],
  corrections: [Correction],
  files: Files,
  narrow: Query,
  wide: Query,
  within_lines: [Found],
  across_lines: [Found],
) {
  require narrow.phrase == wide.phrase, narrow.same_line
  require is_answer(within_lines, sources, pages, corrections, files, narrow)
  require is_answer(across_lines, sources, pages, corrections, files, wide)

  claim has_no_worse(across_lines, within_lines)

  prove every a: Candidates, b: Candidates {
    if are_candidates(a, sources, corrections, files, narrow)
        and are_candidates(b, sources, corrections, files, wide)
        and has_best_readings(within_lines, pages, a, wide.phrase)
        and has_best_readings(across_lines, pages, b, wide.phrase) {
      has_no_worse(across_lines, within_lines)
    }
  } by {
    finds_no_worse(a, b, pages, wide.phrase, within_lines, across_lines)
  }
}

spec fn has_no_worse(found: [Found], others: [Found]) -> Bool {
  every other in others {
    any entry in found {
      entry.page == other.page and entry.hit.score >= other.hit.score
    }
  }
}

proof fn finds_no_worse(
  a: Candidates,
  b: Candidates,
  pages: [Page],
  phrase: [Text],
  in_a: [Found],
  in_b: [Found],
) {
  require phrases.are_among(a, b, phrase)
  require has_best_readings(in_a, pages, a, phrase), has_best_readings(in_b, pages, b, phrase)

  claim has_no_worse(in_b, in_a)

  phrases.nothing_is_lost(a, b, phrase)
  prove every id in 0..pages.size, hit: Hit {
    if phrases.is_best(b.lists, b.bounds, phrase, id, hit) {
      in_b.has(Found { page: pages[id].name, hit })
    }
  }
}
