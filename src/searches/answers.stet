// What a search has to return. None of this is built.
part of searches

// Whether `lists` have only visible guesses, and all those that hold a sought word.
spec fn are_visible(lists: [Guesses], snapshot: Snapshot, files: Files, sought: [Text]) -> Bool {
  (every list in lists, posting in list.postings {
    any term: Text {
      list.is_of(term) and snapshot.is_visible(files, term, posting)
    }
  })
    and every term: Text, posting: Posting {
      if lookups.holds_any(term, sought) and snapshot.is_visible(files, term, posting) {
        phrases.has_guess(lists, words.divide(term), words.is_broken(term), posting)
      }
    }
}

// Whether `sought` has the phrase's words, and the halves of each that a visible guess could begin.
spec fn is_enough(
  sought: [Text],
  snapshot: Snapshot,
  files: Files,
  phrase: [Text],
  same_line: Bool,
) -> Bool {
  spellings.are_among(sought, phrase)
    and (same_line or every term: Text, posting: Posting {
      if snapshot.is_visible(files, term, posting) and words.first_half(term) is some(half) {
        lookups.has_halves(sought, phrase, half)
      }
    })
}

// Whether `known` has just the lines that a phrase may run on between.
spec fn are_crossable_lines(
  known: Bounds,
  snapshot: Snapshot,
  files: Files,
  same_line: Bool,
) -> Bool {
  if same_line { known.is_empty() } else { lines.are_bounds(known, snapshot, files) }
}

// Whether `chosen` has only the snapshot's guesses and lines, and all that the phrase could use.
spec fn are_candidates(
  chosen: Candidates,
  snapshot: Snapshot,
  files: Files,
  phrase: [Text],
  same_line: Bool,
) -> Bool {
  is_enough(chosen.sought, snapshot, files, phrase, same_line)
    and are_visible(chosen.lists, snapshot, files, chosen.sought)
    and are_crossable_lines(chosen.bounds, snapshot, files, same_line)
}

// Whether `hit` is a reading on this page, of the phrase in one spelling.
spec fn is_hit(
  snapshot: Snapshot,
  files: Files,
  phrase: [Text],
  same_line: Bool,
  page: PageId,
  hit: Hit,
) -> Bool {
  any chosen: Candidates {
    are_candidates(chosen, snapshot, files, phrase, same_line)
      and phrases.has_hit(chosen.lists, chosen.bounds, phrase, page, hit)
  }
}

// Whether `hits` has each page that has a reading of any of the spellings, with the best of those.
// Each spelling has to have some candidates, or else `is_hit` would be true of nothing.
spec fn are_best_hits(
  hits: Map<PageId, Hit>,
  snapshot: Snapshot,
  files: Files,
  spelled: [List<Text>],
  same_line: Bool,
) -> Bool {
  opaque
  (every page, hit in hits {
    any phrase in spelled { is_hit(snapshot, files, phrase, same_line, page, hit) }
  })
    and every phrase in spelled {
      (any chosen: Candidates { are_candidates(chosen, snapshot, files, phrase, same_line) })
        and every page: PageId, hit: Hit {
          if is_hit(snapshot, files, phrase, same_line, page, hit) {
            hits.get(page) is some(best) and best.is_at_least(hit)
          }
        }
    }
}

pub spec fn have_distinct_names(pages: [Page]) -> Bool {
  every i, a in pages {
    every j, b in pages { i == j or a.name != b.name }
  }
}

spec fn ranks_above(a: Found, b: Found) -> Bool {
  a.hit.score > b.hit.score or (a.hit.score == b.hit.score and a.page < b.page)
}

spec fn is_ranked(found: [Found]) -> Bool {
  every i in 0..found.size, j in 0..found.size {
    if i < j { ranks_above(found[i], found[j]) }
  }
}

// Whether `found` has just these hits, by their pages' names.
spec fn has_just(found: [Found], hits: Map<PageId, Hit>, pages: [Page]) -> Bool {
  every entry: Found {
    found.has(entry)
      == any id, page in pages { page.name == entry.page and hits.get(id) == entry.hit }
  }
}

// Whether `found` is what this search has to return.
pub spec fn is_answer(found: [Found], snapshot: Snapshot, files: Files, query: Query) -> Bool {
  (if have_distinct_names(snapshot.pages) { is_ranked(found) }) and any hits: Map<PageId, Hit> {
    are_best_hits(hits, snapshot, files, query.spellings, query.same_line)
      and has_just(found, hits, snapshot.pages)
  }
}
