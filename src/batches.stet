// Seals a batch of newly scanned pages into a segment.
import io
import ./postings { PageId, Posting, Span }
import ./scans { Batch }
import ./segments { Saved, TermList, Writer, has_posting }

// Whether a list has this posting, once the store has numbered its pages from `first_page`.
spec fn has_renumbered(list: [Posting], first_page: Int, posting: Posting) -> Bool {
  any given in list {
    given.page + first_page == posting.page
      and (given.line, given.start, given.end, given.score)
        == (posting.line, posting.start, posting.end, posting.score)
  }
}

// Whether `sealed` has just a batch's postings.
pub spec fn is_sealed_in(
  sealed: [TermList],
  lists: Map<Text, List<Posting>>,
  first_page: Int,
) -> Bool {
  every term: Text, posting: Posting {
    has_posting(sealed, term, posting)
      == (lists.get(term) is some(list) and has_renumbered(list, first_page, posting))
  }
}

// Whether `sealed` are a batch's lines, once the store has numbered its pages from `first_page`.
pub spec fn are_renumbered(sealed: [Span], lines: [Span], first_page: Int) -> Bool {
  sealed.size == lines.size and every at, given in lines {
    sealed[at].page == given.page + first_page
      and (sealed[at].line, sealed[at].start, sealed[at].end)
        == (given.line, given.start, given.end)
  }
}

fn renumbered(take list: List<Posting>, first_page: PageId) -> List<Posting> {
  claim every posting: Posting {
    result.has(posting) == has_renumbered(old list, first_page, posting)
  }

  for edit posting in list { posting.page += first_page }
  list
}

fn push_all(
  edit writer: Writer,
  add: fn([u8]) fails io.Error,
  edit lists: Map<Text, List<Posting>>,
  first_page: PageId,
) {
  spec was_empty = (old writer).contents.lists.is_empty()
  claim if succeeds and was_empty { is_sealed_in(writer.contents.lists, old lists, first_page) }

  terms = lists.keys().sorted()
  spec in_order = terms
  for at, term in take terms {
    invariant every later in in_order[at..] { lists.get(later) == (old lists).get(later) }
    invariant if was_empty {
      every other: Text, posting: Posting {
        has_posting(writer.contents.lists, other, posting)
          == (in_order[..at].has(other)
            and (old lists).get(other) is some(list)
            and has_renumbered(list, first_page, posting))
      }
    }

    list = renumbered(lists[term].take(), first_page)
    writer.push(TermList { term, postings: list }, add)  // allow(slow-guard): it compares two terms
  }
}

// Saves a segment of the batch's pages, which get the ids from `first_page` up.
pub fn write(folder: io.Folder, name: Str, take batch: Batch, first_page: PageId) -> Saved {
  claim if succeeds {
    result.pages == (old batch).pages
      and is_sealed_in(result.contents.lists, (old batch).lists, first_page)
      and result.contents.lines is some(sealed)
      and are_renumbered(sealed, (old batch).lines, first_page)
  }

  segments.write(
    folder,
    name,
    batch.pages,
    batch.lines.map(line => Span { ..line, page: line.page + first_page }),
    (edit writer, add) => push_all(edit writer, add, edit batch.lists, first_page),
  )
}
