// Where lines start and end. A line runs from the lowest to the highest position of all the guesses
// that it has ever had.
import ./postings { LineNumber, PageId, Span }
import ./words { Position }

// A position that a line may stretch to, leftward from its start or else rightward from its end.
// A line reaches just the marks that one of its guesses does, which is how claims say where it
// runs.
pub spec data Mark { page: PageId, line: LineNumber, position: Int, is_leftward: Bool }

pub spec fn reaches(span: Span, mark: Mark) -> Bool {
  span.page == mark.page
    and span.line == mark.line
    and if mark.is_leftward { span.start <= mark.position } else { span.end >= mark.position }
}

pub spec fn any_reaches(spans: [Span], mark: Mark) -> Bool {
  any span in spans { reaches(span, mark) }
}

data Ends { start: Position, end: Position } where start < end

// Lines are mostly visited a page at a time, and a small map for each page stays in the cache.
pub type Bounds { by_page: Map<PageId, Map<LineNumber, Ends>> }

pub fn Bounds.new() -> Bounds { Bounds { by_page: Map() } }

// Returns none if the line has never had a guess.
pub fn Bounds.get(self, page: PageId, line: LineNumber) -> Span? {
  ends = try (try @by_page.get(page)).get(line)
  Span { page, line, start: ends.start, end: ends.end }
}

pub spec fn Bounds.is_empty(self) -> Bool {
  every page: PageId, line: LineNumber { @get(page, line) is none }
}

pub spec fn Bounds.reaches(self, mark: Mark) -> Bool {
  opaque
  @get(mark.page, mark.line) is some(span) and reaches(span, mark)
}

// Lengthens a line, if need be, to take in a span.
pub fn Bounds.cover(edit self, span: Span) {
  claim every mark: Mark {
    @reaches(mark) == ((old self).reaches(mark) or reaches(span, mark))
  }

  edit lines = @by_page.get_or_insert(span.page, Map())
  edit ends = lines.get_or_insert(span.line, Ends { start: span.start, end: span.end })
  ends = Ends { start: min(ends.start, span.start), end: max(ends.end, span.end) }
}

// Returns each line from its start to its end, in no particular order.
pub fn Bounds.spans(self) -> List<Span> {
  claim every span: Span { result.has(span) == (@get(span.page, span.line) == span) }
  claim every mark: Mark { any_reaches(result, mark) == @reaches(mark) }

  var spans = List<Span>()
  for page, lines in @by_page {
    invariant every span: Span {
      spans.has(span) == (not _rest.has(span.page) and @get(span.page, span.line) == span)
    }

    spans.append(lines.map((line, ends) => Span { page, line, start: ends.start, end: ends.end }))
  }

  spans
}

pub spec fn have_same_lines(a: Bounds, b: Bounds) -> Bool {
  every page: PageId, line: LineNumber { a.get(page, line) == b.get(page, line) }
}

proof fn reaches_as_far(a: Bounds, b: Bounds, page: PageId, line: LineNumber) {
  require every mark: Mark { a.reaches(mark) == b.reaches(mark) }

  claim if a.get(page, line) is some(span) {
    b.get(page, line) is some(other) and other.start <= span.start and other.end >= span.end
  }

  if a.get(page, line) is some(span) {
    prove a.reaches(Mark { page, line, position: span.start, is_leftward: true })
    prove a.reaches(Mark { page, line, position: span.end, is_leftward: false })
  }
}

// The marks that a line reaches say just where it starts and ends.
pub proof fn same_marks(a: Bounds, b: Bounds) {
  require every mark: Mark { a.reaches(mark) == b.reaches(mark) }

  claim have_same_lines(a, b)

  prove every page: PageId, line: LineNumber { a.get(page, line) == b.get(page, line) } by {
    reaches_as_far(a, b, page, line)
    reaches_as_far(b, a, page, line)
  }
}
