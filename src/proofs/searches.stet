// What the proofs say of the steps of a search, and how two searches compare.
part of searches

spec fn is_listed(by_term: Map<Text, List<Posting>>, term: Text, posting: Posting) -> Bool {
  by_term.get(term) is some(list) and list.has(posting)
}

spec fn survives(
  sealed: Map<Text, List<Posting>>,
  corrected: Overlays,
  term: Text,
  posting: Posting,
) -> Bool {
  (is_listed(sealed, term, posting) and not overlays.hides(corrected.corrections, posting))
    or overlays.adds(corrected.corrections, term, posting)
}

spec fn has_visible_halves(halves: [Text], snapshot: Snapshot, files: Files) -> Bool {
  every term: Text, posting: Posting {
    if snapshot.is_visible(files, term, posting) { segments.has_half(halves, term) }
  }
}

spec fn has_every_hit(
  chosen: Candidates,
  snapshot: Snapshot,
  files: Files,
  phrase: [Text],
  same_line: Bool,
) -> Bool {
  every page: PageId, hit: Hit {
    if is_hit(snapshot, files, phrase, same_line, page, hit) {
      phrases.has_hit(chosen.lists, chosen.bounds, phrase, page, hit)
    }
  }
}

// Whichever words were sought, no guess was left out that a reading could use.
proof fn no_hit_is_missed(
  chosen: Candidates,
  snapshot: Snapshot,
  files: Files,
  phrase: [Text],
  narrow: Bool,
  wide: Bool,
) {
  require narrow or not wide, are_candidates(chosen, snapshot, files, phrase, wide)

  claim has_every_hit(chosen, snapshot, files, phrase, narrow)

  prove every other: Candidates, page: PageId, hit: Hit {
    if are_candidates(other, snapshot, files, phrase, narrow)
        and phrases.has_hit(other.lists, other.bounds, phrase, page, hit) {
      phrases.has_hit(chosen.lists, chosen.bounds, phrase, page, hit)
    }
  } by {
    candidates_agree(other, chosen, snapshot, files, phrase, narrow, wide)
    phrases.nothing_is_lost(other, chosen, phrase)
  }
}

proof fn candidates_agree(
  a: Candidates,
  b: Candidates,
  snapshot: Snapshot,
  files: Files,
  phrase: [Text],
  a_same_line: Bool,
  b_same_line: Bool,
) {
  require a_same_line or not b_same_line
  require are_candidates(a, snapshot, files, phrase, a_same_line)
  require are_candidates(b, snapshot, files, phrase, b_same_line)

  claim phrases.are_among(a, b, phrase)

  if not a_same_line { bounds.same_marks(a.bounds, b.bounds) }
}

proof fn one_more_spelling(
  before: Map<PageId, Hit>,
  more: Map<PageId, Hit>,
  after: Map<PageId, Hit>,
  snapshot: Snapshot,
  files: Files,
  query: Query,
  at: Int,
) {
  require 0 <= at < query.spellings.size, phrases.has_better_of(after, before, more)
  require are_best_hits(before, snapshot, files, query.spellings[..at], query.same_line)
  require are_best_hits(more, snapshot, files, [query.spellings[at]], query.same_line)

  claim are_best_hits(after, snapshot, files, query.spellings[..at + 1], query.same_line)
}

// A search of the merged segment alone returns just what it did before: the same pages, with the
// same scores and lines, in the same order.
pub proof fn merging_changes_no_search(
  snapshot: Snapshot,
  files: Files,
  saved: Saved,
  later: Snapshot,
  later_files: Files,
  query: Query,
  before: [Found],
  after: [Found],
) {
  require have_distinct_names(snapshot.pages)

  // This is what `merges.write` claims.
  require saved.pages == snapshot.pages, merges.is_merged(saved.contents.lists, snapshot, files)
  require merges.keeps_lines(saved.contents, snapshot, files)

  // The store then has just that segment.
  require later.segments.size == 1, later.segments[0].is_read_back(saved, later_files)
  require later.pages == later.segments[0].pages, later.corrections.is_empty()

  // This is what `search` claims, of the store before and after.
  require is_answer(before, snapshot, files, query)
  require is_answer(after, later, later_files, query)

  claim after == before

  // The same postings are visible, so the same readings are best, and those have only one order.
  prove every term: Text, posting: Posting {
    later.is_visible(later_files, term, posting) == snapshot.is_visible(files, term, posting)
  }

  prove every mark: Mark {
    lines.is_reached(later, later_files, mark) == lines.is_reached(snapshot, files, mark)
  }

  prove every chosen: Candidates, phrase: List<Text> {
    are_candidates(chosen, later, later_files, phrase, query.same_line)
      == are_candidates(chosen, snapshot, files, phrase, query.same_line)
  }

  prove every phrase: List<Text>, page: PageId, hit: Hit {
    is_hit(later, later_files, phrase, query.same_line, page, hit)
      == is_hit(snapshot, files, phrase, query.same_line, page, hit)
  }

  prove every a: Map<PageId, Hit>, b: Map<PageId, Hit>, page: PageId {
    if are_best_hits(a, snapshot, files, query.spellings, query.same_line)
        and are_best_hits(b, later, later_files, query.spellings, query.same_line) {
      a.get(page) == b.get(page)
    }
  }

  prove every entry: Found { before.has(entry) == after.has(entry) }

  same_members_sorted(before, after, (a, b) => ranks_above(a, b))
}

// Each page that's found with `same_line` is also found without it, with at least that score.
pub proof fn running_on_loses_no_page(
  snapshot: Snapshot,
  files: Files,
  narrow: Query,
  wide: Query,
  within_lines: [Found],
  across_lines: [Found],
) {
  require narrow.spellings == wide.spellings, narrow.same_line
  require is_answer(within_lines, snapshot, files, narrow)
  require is_answer(across_lines, snapshot, files, wide)

  claim has_no_worse(across_lines, within_lines)

  prove every a: Map<PageId, Hit>, b: Map<PageId, Hit> {
    if are_best_hits(a, snapshot, files, wide.spellings, true)
        and are_best_hits(b, snapshot, files, wide.spellings, wide.same_line)
        and has_just(within_lines, a, snapshot.pages)
        and has_just(across_lines, b, snapshot.pages) {
      has_no_worse(across_lines, within_lines)
    }
  } by {
    hits_are_no_worse(a, b, snapshot, files, wide)
    finds_no_worse(a, b, snapshot.pages, within_lines, across_lines)
  }
}

spec fn has_no_worse(found: [Found], others: [Found]) -> Bool {
  every other in others {
    any entry in found {
      entry.page == other.page and entry.hit.score >= other.hit.score
    }
  }
}

spec fn has_no_worse_hits(hits: Map<PageId, Hit>, others: Map<PageId, Hit>) -> Bool {
  every page, other in others { hits.get(page) is some(hit) and hit.score >= other.score }
}

proof fn hits_are_no_worse(
  within_lines: Map<PageId, Hit>,
  hits: Map<PageId, Hit>,
  snapshot: Snapshot,
  files: Files,
  query: Query,
) {
  require are_best_hits(within_lines, snapshot, files, query.spellings, true)
  require are_best_hits(hits, snapshot, files, query.spellings, query.same_line)

  claim has_no_worse_hits(hits, within_lines)

  prove every phrase: List<Text>, chosen: Candidates, page: PageId, hit: Hit {
    if are_candidates(chosen, snapshot, files, phrase, query.same_line)
        and is_hit(snapshot, files, phrase, true, page, hit) {
      is_hit(snapshot, files, phrase, query.same_line, page, hit)
    }
  } by {
    no_hit_is_missed(chosen, snapshot, files, phrase, true, query.same_line)
  }
}

proof fn finds_no_worse(
  a: Map<PageId, Hit>,
  b: Map<PageId, Hit>,
  pages: [Page],
  in_a: [Found],
  in_b: [Found],
) {
  require has_no_worse_hits(b, a), has_just(in_a, a, pages), has_just(in_b, b, pages)

  claim has_no_worse(in_b, in_a)

  prove every other in in_a, id in 0..pages.size {
    if pages[id].name == other.page and a.get(id) == other.hit {
      b.get(id) is some(hit)
        and hit.score >= other.hit.score
        and in_b.has(Found { page: other.page, hit })
    }
  }
}
