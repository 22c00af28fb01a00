// Which of a page's lines a correction may name, and where a store's lines start and end.
import ./bounds { Bounds, Mark }
import ./extents { Extent }
import ./overlays { Correction }
import ./postings { LineNumber, PageId, Posting, Span }
import ./scans { Page }
import ./segments { Files, Segment, any_posting_reaches, reads_agree }
import ./snapshots { Snapshot }
import ./words { Word }

// Only the line just after the last can be added, and only by writing words on it.
pub fn may_correct(page: Page, line: LineNumber, new_words: [Word]) -> Bool {
  line <= page.line_count or (line - 1 == page.line_count and not new_words.is_empty())
}

// Whether `pages` are the sealed ones, each ending at the last line that was sealed or corrected.
pub spec fn are_extended(pages: [Page], sealed: [Page], corrections: [Correction]) -> Bool {
  pages.size == sealed.size and every id, page in pages {
    page.name == sealed[id].name
      and page.line_count >= sealed[id].line_count
      and (every made in corrections { made.span.page != id or made.span.line <= page.line_count })
      and (page.line_count == sealed[id].line_count
        or any made in corrections { made.span.page == id and made.span.line == page.line_count })
  }
}

// Until a merge seals it, an added line is recorded only by the corrections that name it.
pub fn extended(take pages: List<Page>, corrections: [Correction]) -> List<Page> {
  claim are_extended(result, old pages, corrections)

  // A merge leaves no corrections, so its pages end just where they did before it.
  claim if corrections.is_empty() { result == old pages }

  for correction in corrections {
    edit page = pages[correction.span.page]
    page.line_count = max(page.line_count, correction.span.line)
  }

  pages
}

spec fn any_word_reaches(corrections: [Correction], mark: Mark) -> Bool {
  any made in corrections, word in made.words {
    bounds.reaches(Span { ..made.span, start: word.start, end: word.end }, mark)
  }
}

spec fn any_segment_reaches(sources: [Segment], files: Files, mark: Mark) -> Bool {
  any segment in sources { files.of(segment).reaches(mark) }
}

// A line runs just as far as it was sealed or a correction's word goes, hidden or not.
pub spec fn is_reached(snapshot: Snapshot, files: Files, mark: Mark) -> Bool {
  any_segment_reaches(snapshot.segments, files, mark)
    or any_word_reaches(snapshot.corrections, mark)
}

pub spec fn are_bounds(known: Bounds, snapshot: Snapshot, files: Files) -> Bool {
  every mark: Mark { known.reaches(mark) == is_reached(snapshot, files, mark) }
}

fn cover_words(edit known: Bounds, corrections: [Correction]) {
  claim every mark: Mark {
    known.reaches(mark) == ((old known).reaches(mark) or any_word_reaches(corrections, mark))
  }

  for made in corrections {
    for word in made.words {
      known.cover(Span { ..made.span, start: word.start, end: word.end })
    }
  }
}

fn cover_spans(edit known: Bounds, spans: [Span]) {
  claim every mark: Mark {
    known.reaches(mark) == ((old known).reaches(mark) or bounds.any_reaches(spans, mark))
  }

  for span in spans { known.cover(span) }
}

fn cover_postings(edit known: Bounds, list: [Posting]) {
  claim every mark: Mark {
    known.reaches(mark)
      == ((old known).reaches(mark) or any posting in list { bounds.reaches(posting.span(), mark) })
  }

  for posting in list { known.cover(posting.span()) }
}

// Adds a segment's lines to `known`. If an earlier build wrote it, that takes reading every list.
fn cover_segment(edit known: Bounds, segment: Segment) {
  claim if succeeds { Extent.read never failed }
  claim every files: Files {
    if succeeds and reads_agree(files) and segment.is_sound(files) {
      every mark: Mark {
        known.reaches(mark) == ((old known).reaches(mark) or files.of(segment).reaches(mark))
      }
    }
  }

  if segment.read_lines() is some(spans) {
    cover_spans(edit known, spans)
    return
  }

  var cursor = segment.cursor()
  while cursor.next() is some(list) {
    invariant every files: Files {
      if reads_agree(files) and segment.is_sound(files) {
        cursor.is_sound(files) and every mark: Mark {
          (known.reaches(mark) or any_posting_reaches(cursor.remaining(files), mark))
            == ((old known).reaches(mark) or any_posting_reaches(files.of(segment).lists, mark))
        }
      }
    }

    cover_postings(edit known, list.postings)
  }
}

pub fn read_bounds(snapshot: Snapshot) -> Bounds {
  claim if succeeds { Extent.read never failed }
  claim every files: Files {
    if succeeds and snapshot.is_read_from(files) { are_bounds(result, snapshot, files) }
  }

  var known = Bounds()
  for at, segment in snapshot.segments {
    invariant every files: Files {
      if snapshot.is_read_from(files) {
        every mark: Mark {
          known.reaches(mark) == any_segment_reaches(snapshot.segments[..at], files, mark)
        }
      }
    }

    cover_segment(edit known, segment)
  }

  cover_words(edit known, snapshot.corrections)
  known
}

// Returns each line of one page that has ever had a guess, in order. This is far quicker than
// working out every page's.
pub fn read_page_bounds(snapshot: Snapshot, page: PageId) -> List<Span> {
  claim if succeeds { Extent.read never failed }

  var known = Bounds()
  for segment in snapshot.segments {
    if segment.read_lines() is some(spans) {
      cover_spans(edit known, spans.filter(span => span.page == page))
      continue
    }

    var cursor = segment.cursor()
    while cursor.next() is some(list) {
      cover_postings(edit known, list.postings.filter(posting => posting.page == page))
    }
  }

  cover_words(edit known, snapshot.corrections.filter(made => made.span.page == page))
  known.spans().sorted_by(span => span.line)
}
