// What the proofs say of the steps of a search, and how two searches compare.
part of searches

spec fn is_listed(by_term: Map<Text, List<Posting>>, term: Text, posting: Posting) -> Bool {
  by_term.get(term) is some(list) and list.has(posting)
}

spec fn survives(
  sealed: Map<Text, List<Posting>>,
  corrected: Overlays,
  term: Text,
  posting: Posting,
) -> Bool {
  (is_listed(sealed, term, posting) and not overlays.hides(corrected.corrections, posting))
    or overlays.adds(corrected.corrections, term, posting)
}

spec fn has_visible_halves(halves: [Text], snapshot: Snapshot, files: Files) -> Bool {
  every term: Text, posting: Posting {
    if snapshot.is_visible(files, term, posting) { segments.has_half(halves, term) }
  }
}

// Whichever words were sought, no guess was left out that a reading could use.
proof fn candidates_agree(
  a: Candidates,
  b: Candidates,
  snapshot: Snapshot,
  files: Files,
  a_query: Query,
  b_query: Query,
) {
  require a_query.phrase == b_query.phrase, a_query.same_line or not b_query.same_line
  require are_candidates(a, snapshot, files, a_query)
  require are_candidates(b, snapshot, files, b_query)

  claim phrases.are_among(a, b, a_query.phrase)

  if not a_query.same_line { bounds.same_marks(a.bounds, b.bounds) }
}

// A search of the merged segment alone returns just what it did before: the same pages, with the
// same scores and lines, in the same order.
pub proof fn merging_changes_no_search(
  snapshot: Snapshot,
  files: Files,
  saved: Saved,
  later: Snapshot,
  later_files: Files,
  query: Query,
  before: [Found],
  after: [Found],
) {
  require have_distinct_names(snapshot.pages)

  // This is what `merges.write` claims.
  require saved.pages == snapshot.pages, merges.is_merged(saved.contents.lists, snapshot, files)
  require merges.keeps_lines(saved.contents, snapshot, files)

  // The store then has just that segment.
  require later.segments.size == 1, later.segments[0].is_read_back(saved, later_files)
  require later.pages == later.segments[0].pages, later.corrections.is_empty()

  // This is what `search` claims, of the store before and after.
  require is_answer(before, snapshot, files, query)
  require is_answer(after, later, later_files, query)

  claim after == before

  // The same postings are visible, so the same readings are best, and those have only one order.
  prove every term: Text, posting: Posting {
    later.is_visible(later_files, term, posting) == snapshot.is_visible(files, term, posting)
  }

  prove every a: Candidates, b: Candidates {
    if are_candidates(a, snapshot, files, query)
        and are_candidates(b, later, later_files, query)
        and has_best_readings(before, snapshot.pages, a, query.phrase)
        and has_best_readings(after, snapshot.pages, b, query.phrase) {
      every entry: Found { before.has(entry) == after.has(entry) }
    }
  } by {
    candidates_agree(a, b, snapshot, files, query, query)
    candidates_agree(b, a, snapshot, files, query, query)
    phrases.same_best(a, b, query.phrase)
  }

  same_members_sorted(before, after, (a, b) => ranks_above(a, b))
}

// Each page that's found with `same_line` is also found without it, with at least that score.
pub proof fn running_on_loses_no_page(
  snapshot: Snapshot,
  files: Files,
  narrow: Query,
  wide: Query,
  within_lines: [Found],
  across_lines: [Found],
) {
  require narrow.phrase == wide.phrase, narrow.same_line
  require is_answer(within_lines, snapshot, files, narrow)
  require is_answer(across_lines, snapshot, files, wide)

  claim has_no_worse(across_lines, within_lines)

  prove every a: Candidates, b: Candidates {
    if are_candidates(a, snapshot, files, narrow)
        and are_candidates(b, snapshot, files, wide)
        and has_best_readings(within_lines, snapshot.pages, a, wide.phrase)
        and has_best_readings(across_lines, snapshot.pages, b, wide.phrase) {
      has_no_worse(across_lines, within_lines)
    }
  } by {
    finds_no_worse(a, b, snapshot.pages, wide.phrase, within_lines, across_lines)
  }
}

spec fn has_no_worse(found: [Found], others: [Found]) -> Bool {
  every other in others {
    any entry in found {
      entry.page == other.page and entry.hit.score >= other.hit.score
    }
  }
}

proof fn finds_no_worse(
  a: Candidates,
  b: Candidates,
  pages: [Page],
  phrase: [Text],
  in_a: [Found],
  in_b: [Found],
) {
  require phrases.are_among(a, b, phrase)
  require has_best_readings(in_a, pages, a, phrase), has_best_readings(in_b, pages, b, phrase)

  claim has_no_worse(in_b, in_a)

  phrases.nothing_is_lost(a, b, phrase)
  prove every id in 0..pages.size, hit: Hit {
    if phrases.is_best(b.lists, b.bounds, phrase, id, hit) {
      in_b.has(Found { page: pages[id].name, hit })
    }
  }
}
