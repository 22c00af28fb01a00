// Answers a search from a snapshot of a store.
import ./bounds { Bounds, Mark }
import ./extents { Extent }
import ./lines
import ./lookups
import ./merges
import ./overlays { Overlays }
import ./phrases { Candidates, Guesses, Hit }
import ./postings { PageId, Posting }
import ./scans { Page }
import ./segments { Files, Lookup, Saved, TermList }
import ./snapshots { Snapshot }
import ./spellings
import ./words

part searches/answers, proofs/searches

// `spellings` has the phrase's words, in each of its spellings. With `same_line`, neither the
// phrase nor any of its words may cross a line's end.
pub data Query { spellings: List<List<Text>>, same_line: Bool }

pub data Found { page: Text, hit: Hit }

fn gather(edit by_term: Map<Text, List<Posting>>, take lists: List<TermList>) {
  claim every term: Text, posting: Posting {
    is_listed(by_term, term, posting)
      == (is_listed(old by_term, term, posting) or segments.has_posting(old lists, term, posting))
  }

  for at, list in take lists {
    invariant every term: Text, posting: Posting {
      is_listed(by_term, term, posting)
        == (is_listed(old by_term, term, posting)
          or segments.has_posting((old lists)[..at], term, posting))
    }

    by_term.get_or_insert(list.term, []).append(list.postings)
  }
}

// Returns the sealed postings of each term that holds a sought word.
fn sealed_lists(snapshot: Snapshot, lookup: Lookup) -> Map<Text, List<Posting>> {
  claim if succeeds { Extent.read never failed }
  claim every files: Files {
    if succeeds and snapshot.is_read_from(files) {
      every term: Text, posting: Posting {
        is_listed(result, term, posting)
          == (lookups.holds_any(term, lookup.sought)
            and segments.is_sealed(snapshot.segments, files, term, posting))
      }
    }
  }

  var sealed = Map<Text, List<Posting>>()
  for segment in snapshot.segments { gather(edit sealed, segment.lists_for(lookup)) }

  sealed
}

fn corrected_guesses(take sealed: Map<Text, List<Posting>>, corrected: Overlays) -> List<Guesses> {
  claim every list in result, posting in list.postings {
    any term, _ in old sealed {
      list.is_of(term) and survives(old sealed, corrected, term, posting)
    }
  }

  claim every term: Text, posting: Posting {
    if (old sealed).has(term) and survives(old sealed, corrected, term, posting) {
      phrases.has_guess(result, words.divide(term), words.is_broken(term), posting)
    }
  }

  var lists = List<Guesses>()
  for term, postings in take sealed {
    lists.push(Guesses {
      words: words.divide(term),
      is_broken: words.is_broken(term),
      postings: corrected.apply(term, postings),
    })
  }

  lists
}

fn visible_guesses(snapshot: Snapshot, corrected: Overlays, sought: [Text]) -> List<Guesses> {
  proved require corrected.corrections == snapshot.corrections

  claim every files: Files {
    if succeeds and snapshot.is_read_from(files) { are_visible(result, snapshot, files, sought) }
  }

  lookup = Lookup(sought)
  var sealed = sealed_lists(snapshot, lookup)
  spec before = sealed
  added = corrected.terms()
  for at, term in added {
    invariant every done in added[..at] {
      if lookups.holds_any(done, sought) { sealed.has(done) }
    }

    invariant every other: Text, posting: Posting {
      is_listed(sealed, other, posting) == is_listed(before, other, posting)
    }

    if lookup.wants(term) and not sealed.has(term) { sealed[term] = [] }
  }

  prove every files: Files, term: Text, posting: Posting {
    if snapshot.is_read_from(files)
        and lookups.holds_any(term, sought)
        and snapshot.is_visible(files, term, posting) {
      sealed.has(term)
    }
  }

  corrected_guesses(sealed, corrected)
}

// Returns the first half of each visible broken word, and perhaps of some hidden ones.
fn read_halves(snapshot: Snapshot, corrected: Overlays) -> List<Text> {
  proved require corrected.corrections == snapshot.corrections

  claim if succeeds { Extent.read never failed }
  claim every files: Files {
    if succeeds and snapshot.is_read_from(files) { has_visible_halves(result, snapshot, files) }
  }

  var halves = corrected.terms().filter_map(term => words.first_half(term))
  for at, segment in snapshot.segments {
    invariant every files: Files {
      if snapshot.is_read_from(files) {
        every term: Text, posting: Posting {
          if overlays.adds(snapshot.corrections, term, posting)
              or segments.is_sealed(snapshot.segments[..at], files, term, posting) {
            segments.has_half(halves, term)
          }
        }
      }
    }

    halves.append(segment.read_halves())
  }

  halves
}

fn sought_words(
  snapshot: Snapshot,
  corrected: Overlays,
  phrase: [Text],
  same_line: Bool,
) -> List<Text> {
  proved require corrected.corrections == snapshot.corrections

  claim every files: Files {
    if succeeds and snapshot.is_read_from(files) {
      is_enough(result, snapshot, files, phrase, same_line)
    }
  }

  whole_words = spellings.of_words(phrase)
  if same_line { return whole_words }
  lookups.with_halves(phrase, read_halves(snapshot, corrected)) + whole_words
}

// Returns each page's best reading of one spelling of a phrase.
fn best_hits(
  snapshot: Snapshot,
  corrected: Overlays,
  known: Bounds,
  phrase: [Text],
  same_line: Bool,
) -> Map<PageId, Hit> {
  proved require corrected.corrections == snapshot.corrections

  claim every files: Files {
    if succeeds
        and snapshot.is_read_from(files)
        and are_crossable_lines(known, snapshot, files, same_line) {
      are_best_hits(result, snapshot, files, [phrase], same_line)
    }
  }

  sought = sought_words(snapshot, corrected, phrase, same_line)
  lists = visible_guesses(snapshot, corrected, sought)
  spec chosen = Candidates { sought, lists, bounds: known }
  prove every files: Files {
    if snapshot.is_read_from(files) and are_crossable_lines(known, snapshot, files, same_line) {
      are_candidates(chosen, snapshot, files, phrase, same_line)
        and has_every_hit(chosen, snapshot, files, phrase, same_line)
    }
  } by {
    no_hit_is_missed(chosen, snapshot, files, phrase, same_line, same_line)
  }

  phrases.find(lists, known, phrase)
}

fn rank(hits: Map<PageId, Hit>, pages: [Page]) -> List<Found> {
  claim has_just(result, hits, pages)
  claim if have_distinct_names(pages) { is_ranked(result) }

  hits
    .map((page, hit) => Found { page: pages[page].name, hit })
    .sorted_by(found => (-found.hit.score, found.page[..]))
}

// Returns the pages that have these words in a row, best first.
pub fn search(snapshot: Snapshot, query: Query) -> List<Found> {
  claim if succeeds { Extent.read never failed }
  claim every files: Files {
    if succeeds and snapshot.is_read_from(files) { is_answer(result, snapshot, files, query) }
  }

  same_line = query.same_line
  known = if same_line { Bounds() } else { lines.read_bounds(snapshot) }
  corrected = Overlays.of(snapshot.corrections)
  var hits = Map<PageId, Hit>()
  for at, phrase in query.spellings {
    invariant every files: Files {
      if snapshot.is_read_from(files) {
        are_best_hits(hits, snapshot, files, query.spellings[..at], same_line)
      }
    }

    more = best_hits(snapshot, corrected, known, phrase, same_line)
    spec before = hits
    phrases.keep_bests(edit hits, more)

    // This step saves a long search.
    prove every files: Files {
      if snapshot.is_read_from(files) {
        are_best_hits(hits, snapshot, files, query.spellings[..at + 1], same_line)
      }
    } by {
      one_more_spelling(before, more, hits, snapshot, files, query, at)
    }
  }

  rank(hits, snapshot.pages)
}
