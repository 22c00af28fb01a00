// Answers a search from a store's segments, pages and corrections.
import ./merges
import ./overlays { Correction, Overlays }
import ./phrases { Hit }
import ./postings { LineNumber, PageId, Posting }
import ./scans { Page }
import ./segments { Files, Saved, Segment, reads_agree }
import ./visibility { is_visible }

pub data Found { page: Text, score: Int, line: LineNumber }

spec fn is_visible_list(
  list: [Posting],
  sources: [Segment],
  corrections: [Correction],
  files: Files,
  term: Str,
) -> Bool {
  every posting: Posting {
    list.has(posting) == is_visible(sources, corrections, files, term, posting)
  }
}

fn visible_postings(sources: [Segment], corrected: Overlays, term: Str) -> List<Posting> {
  claim every files: Files {
    if succeeds and reads_agree(files) and segments.are_sound(sources, files) {
      is_visible_list(result, sources, corrected.corrections, files, term)
    }
  }

  var sealed = List<Posting>()
  for at, segment in sources {
    invariant every files: Files {
      if reads_agree(files) and segments.are_sound(sources, files) {
        every posting: Posting {
          sealed.has(posting) == segments.is_sealed(sources[..at], files, term, posting)
        }
      }
    }

    sealed.append(segment.postings(term))
  }

  corrected.apply(term, sealed)
}

pub spec fn have_distinct_names(pages: [Page]) -> Bool {
  every i, a in pages {
    every j, b in pages { i == j or a.name != b.name }
  }
}

spec fn ranks_above(a: Found, b: Found) -> Bool {
  a.score > b.score or (a.score == b.score and a.page < b.page)
}

spec fn is_ranked(found: [Found]) -> Bool {
  every i in 0..found.size, j in 0..found.size {
    if i < j { ranks_above(found[i], found[j]) }
  }
}

fn rank(hits: Map<PageId, Hit>, pages: [Page]) -> List<Found> {
  claim every found: Found {
    result.has(found) == any id, page in pages {
      page.name == found.page and hits.get(id) == Hit { score: found.score, line: found.line }
    }
  }

  claim if have_distinct_names(pages) { is_ranked(result) }

  hits
    .map((page, hit) => Found { page: pages[page].name, score: hit.score, line: hit.line })
    .sorted_by(found => (-found.score, found.page[..]))
}

// Whether `found` has each page that has a reading through these lists, with its best one.
spec fn has_best_readings(found: [Found], pages: [Page], lists: [[Posting]]) -> Bool {
  every entry: Found {
    found.has(entry) == any id, page in pages {
      page.name == entry.page
        and phrases.is_best(lists, id, Hit { score: entry.score, line: entry.line })
    }
  }
}

// The postings for each of a phrase's terms in turn.
spec data Phrase { lists: List<List<Posting>> }

spec fn Phrase.is_of(
  self,
  terms: [Text],
  sources: [Segment],
  corrections: [Correction],
  files: Files,
) -> Bool {
  @lists.size == terms.size and every at, term in terms {
    is_visible_list(@lists[at], sources, corrections, files, term)
  }
}

// Whether `found` is what a search for these terms has to return.
pub spec fn is_answer(
  found: [Found],
  sources: [Segment],
  pages: [Page],
  corrections: [Correction],
  files: Files,
  terms: [Text],
) -> Bool {
  (if have_distinct_names(pages) { is_ranked(found) }) and any phrase: Phrase {
    phrase.is_of(terms, sources, corrections, files)
      and has_best_readings(found, pages, phrase.lists)
  }
}

pub fn search(
  sources: [Segment],
  pages: [Page],
  corrections: [Correction],
  terms: [Text],
) -> List<Found> {
  require not terms.is_empty()

  claim every files: Files {
    if succeeds and reads_agree(files) and segments.are_sound(sources, files) {
      is_answer(result, sources, pages, corrections, files, terms)
    }
  }

  corrected = Overlays.of(corrections)
  var by_term = Map<Text, List<Posting>>()
  for term in terms {
    invariant every files: Files {
      if reads_agree(files) and segments.are_sound(sources, files) {
        every known, list in by_term { is_visible_list(list, sources, corrections, files, known) }
      }
    }

    if not by_term.has(term) { by_term[term] = visible_postings(sources, corrected, term) }
  }

  lists = terms.map(term => by_term[term][..])
  found = rank(phrases.find(lists), pages)
  spec phrase = Phrase { lists }
  prove has_best_readings(found, pages, phrase.lists)
  prove every files: Files {
    if reads_agree(files) and segments.are_sound(sources, files) {
      phrase.is_of(terms, sources, corrections, files)
    }
  }

  found
}

// A search of the merged segment alone returns just what it did before: the same pages, with the
// same scores and lines, in the same order.
pub proof fn merging_changes_no_search(
  sources: [Segment],
  pages: [Page],
  corrections: [Correction],
  files: Files,
  saved: Saved,
  merged: Segment,
  later_files: Files,
  terms: [Text],
  before: [Found],
  after: [Found],
) {
  require have_distinct_names(pages)

  // This is what `merges.write` claims.
  require saved.pages == pages, merges.is_merged(saved.contents.lists, sources, corrections, files)
  require merged.is_read_back(saved, later_files)

  // This is what `search` claims, of the store before and after.
  require is_answer(before, sources, pages, corrections, files, terms)
  require is_answer(after, [merged], merged.pages, [], later_files, terms)

  claim after == before

  // The same postings are visible, so the same readings are best, and those have only one order.
  prove every term: Text, posting: Posting {
    is_visible([merged], [], later_files, term, posting)
      == is_visible(sources, corrections, files, term, posting)
  }

  prove every a: Phrase, b: Phrase {
    if a.is_of(terms, sources, corrections, files)
        and b.is_of(terms, [merged], [], later_files)
        and has_best_readings(before, pages, a.lists)
        and has_best_readings(after, pages, b.lists) {
      every entry: Found { before.has(entry) == after.has(entry) }
    }
  } by {
    phrases.same_best(a.lists, b.lists)
  }

  same_members_sorted(before, after, (a, b) => ranks_above(a, b))
}
