// Answers a search from a snapshot of a store.
import ./bounds { Bounds }
import ./extents { Extent }
import ./lines
import ./lookups
import ./merges
import ./overlays { Overlays }
import ./phrases { Candidates, Guesses, Hit }
import ./postings { PageId, Posting }
import ./scans { Page }
import ./segments { Files, Lookup, Saved, TermList }
import ./snapshots { Snapshot }
import ./words

part searches/answers, proofs/searches

// With `same_line`, neither the phrase nor any of its words may cross a line's end.
pub data Query { phrase: List<Text>, same_line: Bool }

pub data Found { page: Text, hit: Hit }

fn gather(edit by_term: Map<Text, List<Posting>>, take lists: List<TermList>) {
  claim every term: Text, posting: Posting {
    is_listed(by_term, term, posting)
      == (is_listed(old by_term, term, posting) or segments.has_posting(old lists, term, posting))
  }

  for at, list in take lists {
    invariant every term: Text, posting: Posting {
      is_listed(by_term, term, posting)
        == (is_listed(old by_term, term, posting)
          or segments.has_posting((old lists)[..at], term, posting))
    }

    by_term.get_or_insert(list.term, []).append(list.postings)
  }
}

// Returns the sealed postings of each term that holds a sought word.
fn sealed_lists(snapshot: Snapshot, lookup: Lookup) -> Map<Text, List<Posting>> {
  claim if succeeds { Extent.read never failed }
  claim every files: Files {
    if succeeds and snapshot.is_read_from(files) {
      every term: Text, posting: Posting {
        is_listed(result, term, posting)
          == (lookups.holds_any(term, lookup.sought)
            and segments.is_sealed(snapshot.segments, files, term, posting))
      }
    }
  }

  var sealed = Map<Text, List<Posting>>()
  for segment in snapshot.segments { gather(edit sealed, segment.lists_for(lookup)) }

  sealed
}

fn corrected_guesses(take sealed: Map<Text, List<Posting>>, corrected: Overlays) -> List<Guesses> {
  claim every list in result, posting in list.postings {
    any term, _ in old sealed {
      list.is_of(term) and survives(old sealed, corrected, term, posting)
    }
  }

  claim every term: Text, posting: Posting {
    if (old sealed).has(term) and survives(old sealed, corrected, term, posting) {
      phrases.has_guess(result, words.divide(term), words.is_broken(term), posting)
    }
  }

  var lists = List<Guesses>()
  for term, postings in take sealed {
    lists.push(Guesses {
      words: words.divide(term),
      is_broken: words.is_broken(term),
      postings: corrected.apply(term, postings),
    })
  }

  lists
}

fn visible_guesses(snapshot: Snapshot, corrected: Overlays, sought: [Text]) -> List<Guesses> {
  proved require corrected.corrections == snapshot.corrections

  claim every files: Files {
    if succeeds and snapshot.is_read_from(files) { are_visible(result, snapshot, files, sought) }
  }

  lookup = Lookup(sought)
  var sealed = sealed_lists(snapshot, lookup)
  spec before = sealed
  added = corrected.terms()
  for at, term in added {
    invariant every done in added[..at] {
      if lookups.holds_any(done, sought) { sealed.has(done) }
    }

    invariant every other: Text, posting: Posting {
      is_listed(sealed, other, posting) == is_listed(before, other, posting)
    }

    if lookup.wants(term) and not sealed.has(term) { sealed[term] = [] }
  }

  prove every files: Files, term: Text, posting: Posting {
    if snapshot.is_read_from(files)
        and lookups.holds_any(term, sought)
        and snapshot.is_visible(files, term, posting) {
      sealed.has(term)
    }
  }

  corrected_guesses(sealed, corrected)
}

// Returns the first half of each visible broken word, and perhaps of some hidden ones.
fn read_halves(snapshot: Snapshot, corrected: Overlays) -> List<Text> {
  proved require corrected.corrections == snapshot.corrections

  claim if succeeds { Extent.read never failed }
  claim every files: Files {
    if succeeds and snapshot.is_read_from(files) { has_visible_halves(result, snapshot, files) }
  }

  var halves = corrected.terms().filter_map(term => words.first_half(term))
  for at, segment in snapshot.segments {
    invariant every files: Files {
      if snapshot.is_read_from(files) {
        every term: Text, posting: Posting {
          if overlays.adds(snapshot.corrections, term, posting)
              or segments.is_sealed(snapshot.segments[..at], files, term, posting) {
            segments.has_half(halves, term)
          }
        }
      }
    }

    halves.append(segment.read_halves())
  }

  halves
}

fn sought_words(snapshot: Snapshot, corrected: Overlays, query: Query) -> List<Text> {
  proved require corrected.corrections == snapshot.corrections

  claim every files: Files {
    if succeeds and snapshot.is_read_from(files) { is_enough(result, snapshot, files, query) }
  }

  spellings = lookups.with_soft_hyphens(query.phrase)
  if query.same_line { return spellings }
  lookups.with_halves(query.phrase, read_halves(snapshot, corrected)) + spellings
}

fn rank(hits: Map<PageId, Hit>, pages: [Page]) -> List<Found> {
  claim every found: Found {
    result.has(found)
      == any id, page in pages { page.name == found.page and hits.get(id) == found.hit }
  }

  claim if have_distinct_names(pages) { is_ranked(result) }

  hits
    .map((page, hit) => Found { page: pages[page].name, hit })
    .sorted_by(found => (-found.hit.score, found.page[..]))
}

fn best_of(first: [Found], second: [Found]) -> List<Found> {
  claim is_best_of(result, first, second)

  var hits = Map<Text, Hit>()
  for found in first + second {
    edit kept = hits.get_or_insert(found.page, found.hit)
    if found.hit.beats(kept) { kept = found.hit }
  }

  hits
    .map((page, hit) => Found { page, hit })
    .sorted_by(found => (-found.hit.score, found.page[..]))
}

fn search(snapshot: Snapshot, query: Query) -> List<Found> {
  require not query.phrase.is_empty()

  claim every files: Files {
    if succeeds and snapshot.is_read_from(files) { is_answer(result, snapshot, files, query) }
  }

  known = if query.same_line { Bounds() } else { lines.read_bounds(snapshot) }
  corrected = Overlays.of(snapshot.corrections)
  sought = sought_words(snapshot, corrected, query)
  lists = visible_guesses(snapshot, corrected, sought)
  found = rank(phrases.find(lists, known, query.phrase), snapshot.pages)
  spec candidates = Candidates { sought, lists, bounds: known }
  prove has_best_readings(found, snapshot.pages, candidates, query.phrase)
  prove every files: Files {
    if snapshot.is_read_from(files) { are_candidates(candidates, snapshot, files, query) }
  }

  found
}

pub fn search_both(snapshot: Snapshot, query: Query, literal: Query) -> List<Found> {
  claim if succeeds { Extent.read never failed }
  claim every files: Files {
    if succeeds and snapshot.is_read_from(files) {
      answers_both(result, snapshot, files, query, literal)
    }
  }

  found = search(snapshot, query)
  if literal == query { return found }
  best_of(found, search(snapshot, literal))
}
