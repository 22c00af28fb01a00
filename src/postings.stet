// The entries of a term's list, and the stretches of a line that they cover.
import ./words { Position, Score }

// Pages are numbered from 0, in the order that they were added to the store.
pub type PageId = Size
pub type LineNumber = Int where it >= 1

// The part of a line from `start` up to `end`, which isn't included.
pub data Span { page: PageId, line: LineNumber, start: Position, end: Position } where start < end

// One guess that a term was printed at some span. Its fields aren't nested in a Span, because a
// list of flat records is saved without repeating their names.
pub data Posting { page: PageId, line: LineNumber, start: Position, end: Position, score: Score }
  where start < end

pub fn Posting.span(self) -> Span {
  // The claims about corrections call this too, so they couldn't notice a slip in it.
  claim (result.page, result.line) == (@page, @line)
  claim every at: Int { result.covers(at) == (@start <= at < @end) }

  Span { page: @page, line: @line, start: @start, end: @end }
}

spec fn Span.covers(self, position: Int) -> Bool { @start <= position < @end }

// Spans that only touch don't overlap: they're neighbors.
pub fn Span.overlaps(self, other: Span) -> Bool {
  claim result
    == (@page == other.page
      and @line == other.line
      and any at: Int { @covers(at) and other.covers(at) })

  spec first = max(@start, other.start)
  prove if @start < other.end and other.start < @end { @covers(first) and other.covers(first) }
  @page == other.page and @line == other.line and @start < other.end and other.start < @end
}

test "spans overlap if they share a position" {
  span = Span { page: 0, line: 1, start: 4, end: 8 }
  for (start, end) in [(4, 8), (0, 5), (7, 12), (5, 6), (0, 12)] {
    expect span.overlaps(Span { ..span, start, end })
  }

  for (start, end) in [(0, 4), (8, 12)] { expect not span.overlaps(Span { ..span, start, end }) }
  expect not span.overlaps(Span { ..span, line: 2 })
  expect not span.overlaps(Span { ..span, page: 1 })
}
