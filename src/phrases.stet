// Matches a phrase through rival guesses. A *reading* of a phrase has one posting from each of its
// terms' lists, each starting just where the one before it ends. It scores the sum of their scores.
import ./postings { LineNumber, PageId, Posting }
import ./words { Position }

// A boundary between words, where one posting can connect to another.
data Point { page: PageId, line: LineNumber, position: Position }

fn start_of(posting: Posting) -> Point {
  Point { page: posting.page, line: posting.line, position: posting.start }
}

fn end_of(posting: Posting) -> Point {
  Point { page: posting.page, line: posting.line, position: posting.end }
}

// A page's best reading. If several tie, `line` is the first line that has one.
pub data Hit { score: Int, line: LineNumber }

fn Hit.beats(self, other: Hit) -> Bool {
  @score > other.score or (@score == other.score and @line < other.line)
}

// Readings that end at the same point go on in the same ways, so only the best of them matters.
// That keeps the work linear in the postings, though readings multiply at each word.
fn keep_best(edit best: Map<Point, Int>, end: Point, score: Int) {
  edit kept = best.get_or_insert(end, score)
  kept = max(kept, score)
}

fn begin_readings(list: [Posting]) -> Map<Point, Int> {
  var best = Map<Point, Int>()
  for posting in list { keep_best(edit best, end_of(posting), posting.score) }
  best
}

fn extend_readings(so_far: Map<Point, Int>, list: [Posting]) -> Map<Point, Int> {
  var best = Map<Point, Int>()
  for posting in list {
    if so_far.get(start_of(posting)) is some(score) {
      keep_best(edit best, end_of(posting), score + posting.score)
    }
  }

  best
}

// Returns each point where a reading ends, with the best score of those that end there.
fn best_readings(lists: [[Posting]]) -> Map<Point, Int> {
  require not lists.is_empty()

  var best = begin_readings(lists[0])
  for at in 1..lists.size { best = extend_readings(best, lists[at]) }
  best
}

fn best_of_each_page(readings: Map<Point, Int>) -> Map<PageId, Hit> {
  var hits = Map<PageId, Hit>()
  for end, score in readings {
    hit = Hit { score, line: end.line }
    edit kept = hits.get_or_insert(end.page, hit)
    if hit.beats(kept) { kept = hit }
  }

  hits
}

// Returns the pages that have a reading of a phrase. `lists` has the postings for each of the
// phrase's terms in turn. A list can be in any order.
pub fn find(lists: [[Posting]]) -> Map<PageId, Hit> {
  require not lists.is_empty()

  best_of_each_page(best_readings(lists))
}
