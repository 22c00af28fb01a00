// Streams the term lists of several segments as one, with the corrections folded in.
import ./overlays { Overlays }
import ./postings { Posting }
import ./segments { Cursor, Segment, TermList }

// The next list from one of the cursors. One with no cursor stands for a term of the corrections',
// which has to be visited even if no segment has it.
type Head { list: TermList, cursor: Int? }

fn comes_first(a: Head, b: Head) -> Bool { a.list.term < b.list.term }

pub type Merge { overlays: Overlays, cursors: List<Cursor>, heads: Heap<Head> }

pub fn Merge.new(sources: [Segment], take corrected: Overlays) -> Merge {
  heads =
    corrected.terms().map(term => Head { list: TermList { term, postings: [] }, cursor: none })
  var merge = Merge {
    overlays: corrected,
    cursors: sources.map(segment => segment.cursor()),
    heads: Heap.of(heads, comes_first),
  }

  for cursor in 0..sources.size { merge.advance(cursor) }
  merge
}

fn Merge.advance(edit self, cursor: Int) {
  if @cursors[cursor].next() is some(list) { @heads.push(Head { list, cursor }, comes_first) }
}

// Removes a term's lists from the front of the heap, and returns them as one.
fn Merge.gather(edit self, term: Str) -> List<Posting> {
  var sealed = List<Posting>()
  while @heads.peek() is some(first) and first.list.term == term {
    head = @heads.pop(comes_first) else panic("the heap has a first item")
    if head.cursor is some(cursor) { @advance(cursor) }
    sealed.append(head.list.postings)
  }

  sealed
}

// Returns the lists in rising order of their terms, leaving out any that's wholly hidden.
pub fn Merge.next(edit self) -> TermList? {
  loop {
    term = copy (try @heads.peek()).list.term
    sealed = @gather(term)
    visible = @overlays.apply(term, sealed)
    if not visible.is_empty() { return TermList { term, postings: visible } }
  }
}
