// What a search has to return. None of this is built.
part of searches

// Whether `lists` have only visible guesses, and all those that hold a sought word.
spec fn are_visible(lists: [Guesses], snapshot: Snapshot, files: Files, sought: [Text]) -> Bool {
  (every list in lists, posting in list.postings {
    any term: Text {
      list.is_of(term) and snapshot.is_visible(files, term, posting)
    }
  })
    and every term: Text, posting: Posting {
      if lookups.holds_any(term, sought) and snapshot.is_visible(files, term, posting) {
        phrases.has_guess(lists, words.divide(term), words.is_broken(term), posting)
      }
    }
}

// Whether `sought` has the phrase's words, and the halves of each that a visible guess could begin.
spec fn is_enough(sought: [Text], snapshot: Snapshot, files: Files, query: Query) -> Bool {
  lookups.has_spellings(sought, query.phrase)
    and (query.same_line or every term: Text, posting: Posting {
      if snapshot.is_visible(files, term, posting) and words.first_half(term) is some(half) {
        lookups.has_halves(sought, query.phrase, half)
      }
    })
}

spec fn are_candidates(chosen: Candidates, snapshot: Snapshot, files: Files, query: Query) -> Bool {
  is_enough(chosen.sought, snapshot, files, query)
    and are_visible(chosen.lists, snapshot, files, chosen.sought)
    and if query.same_line {
      chosen.bounds.is_empty()
    } else {
      lines.are_bounds(chosen.bounds, snapshot, files)
    }
}

pub spec fn have_distinct_names(pages: [Page]) -> Bool {
  every i, a in pages {
    every j, b in pages { i == j or a.name != b.name }
  }
}

spec fn ranks_above(a: Found, b: Found) -> Bool {
  a.hit.score > b.hit.score or (a.hit.score == b.hit.score and a.page < b.page)
}

spec fn is_ranked(found: [Found]) -> Bool {
  every i in 0..found.size, j in 0..found.size {
    if i < j { ranks_above(found[i], found[j]) }
  }
}

// Whether `found` has each page that has a reading through these lists, with its best one.
spec fn has_best_readings(
  found: [Found],
  pages: [Page],
  candidates: Candidates,
  phrase: [Text],
) -> Bool {
  phrases.has_bests(candidates.lists, candidates.bounds, phrase) and every entry: Found {
    found.has(entry) == any id, page in pages {
      page.name == entry.page
        and phrases.is_best(candidates.lists, candidates.bounds, phrase, id, entry.hit)
    }
  }
}

// Whether `found` has each page of two answers once, with a hit of theirs that has its best score.
spec fn is_best_of(found: [Found], first: [Found], second: [Found]) -> Bool {
  is_ranked(found)
    and (every i, a in found {
      every j, b in found { i == j or a.page != b.page }
    })
    and (every entry in found { first.has(entry) or second.has(entry) })
    and has_no_worse(found, first)
    and has_no_worse(found, second)
}

// Whether `found` is what this search has to return.
pub spec fn is_answer(found: [Found], snapshot: Snapshot, files: Files, query: Query) -> Bool {
  (if have_distinct_names(snapshot.pages) { is_ranked(found) }) and any candidates: Candidates {
    are_candidates(candidates, snapshot, files, query)
      and has_best_readings(found, snapshot.pages, candidates, query.phrase)
  }
}

// Whether `found` answers two readings of a phrase, which are nearly always the same.
pub spec fn answers_both(
  found: [Found],
  snapshot: Snapshot,
  files: Files,
  query: Query,
  literal: Query,
) -> Bool {
  opaque
  if literal == query { return is_answer(found, snapshot, files, query) }

  any first: List<Found>, second: List<Found> {
    is_best_of(found, first, second)
      and is_answer(first, snapshot, files, query)
      and is_answer(second, snapshot, files, literal)
  }
}
