// Matches a phrase through rival guesses. A *reading* of a phrase has one posting from each of its
// terms' lists, each starting just where the one before it ends. It scores the sum of their scores.
import ./postings { LineNumber, PageId, Posting }
import ./words { Position }

// A boundary between words, where one posting can connect to another.
data Point { page: PageId, line: LineNumber, position: Position }

fn start_of(posting: Posting) -> Point {
  Point { page: posting.page, line: posting.line, position: posting.start }
}

fn end_of(posting: Posting) -> Point {
  Point { page: posting.page, line: posting.line, position: posting.end }
}

// A page's best reading. If several tie, `line` is the first line that has one.
pub data Hit { score: Int, line: LineNumber }

fn Hit.beats(self, other: Hit) -> Bool {
  @score > other.score or (@score == other.score and @line < other.line)
}

spec fn Hit.is_at_least(self, score: Int, line: Int) -> Bool {
  @score >= score and if @score == score { @line <= line }
}

// Whether a reading of the first `count` terms ends at `end` with this score.
spec fn has_reading(lists: [[Posting]], count: Int, end: Point, score: Int) -> Bool {
  claim if result { score >= 0 }

  if not (1 <= count <= lists.size) { return false }
  any last in lists[count - 1] {
    (last.page, last.line, last.end) == (end.page, end.line, end.position)
      and if count == 1 {
        score == last.score
      } else {
        has_reading(lists, count - 1, Point { ..end, position: last.start }, score - last.score)
      }
  }
}

// Readings that end at the same point go on in the same ways, so only the best of them matters.
// That keeps the work linear in the postings, though readings multiply at each word.
fn keep_best(edit best: Map<Point, Int>, end: Point, score: Int) {
  edit kept = best.get_or_insert(end, score)
  kept = max(kept, score)
}

fn begin_readings(list: [Posting]) -> Map<Point, Int> {
  claim every end, score in result {
    any last in list { end_of(last) == end and score == last.score }
  }

  claim every last in list {
    result.get(end_of(last)) is some(score) and score >= last.score
  }

  var best = Map<Point, Int>()
  for posting in list { keep_best(edit best, end_of(posting), posting.score) }
  best
}

spec fn keeps_extensions(best: Map<Point, Int>, so_far: Map<Point, Int>, list: [Posting]) -> Bool {
  every last in list {
    if so_far.get(start_of(last)) is some(earlier) {
      best.get(end_of(last)) is some(score) and score >= earlier + last.score
    }
  }
}

fn extend_readings(so_far: Map<Point, Int>, list: [Posting]) -> Map<Point, Int> {
  claim every end, score in result {
    any last in list {
      end_of(last) == end
        and so_far.get(start_of(last)) is some(earlier)
        and score == earlier + last.score
    }
  }

  claim keeps_extensions(result, so_far, list)

  var best = Map<Point, Int>()
  for posting in list {
    if so_far.get(start_of(posting)) is some(score) {
      keep_best(edit best, end_of(posting), score + posting.score)
    }
  }

  best
}

spec fn are_best(best: Map<Point, Int>, lists: [[Posting]], count: Int) -> Bool {
  (every end, score in best { has_reading(lists, count, end, score) })
    and every end: Point, score: Int {
      if has_reading(lists, count, end, score) { best.get(end) is some(kept) and kept >= score }
    }
}

// Returns each point where a reading ends, with the best score of those that end there.
fn best_readings(lists: [[Posting]]) -> Map<Point, Int> {
  require not lists.is_empty()

  claim are_best(result, lists, lists.size)

  var best = begin_readings(lists[0])
  for at in 1..lists.size {
    invariant are_best(best, lists, at)

    best = extend_readings(best, lists[at])
  }

  best
}

fn best_of_each_page(readings: Map<Point, Int>) -> Map<PageId, Hit> {
  claim every page, hit in result {
    any end, score in readings {
      end.page == page and end.line == hit.line and score == hit.score
    }
  }

  claim every end, score in readings {
    result.get(end.page) is some(hit) and hit.is_at_least(score, end.line)
  }

  var hits = Map<PageId, Hit>()
  for end, score in readings {
    hit = Hit { score, line: end.line }
    edit kept = hits.get_or_insert(end.page, hit)
    if hit.beats(kept) { kept = hit }
  }

  hits
}

// Whether `hit` is a reading of the whole phrase on this page, and the page has no better one.
pub spec fn is_best(lists: [[Posting]], page: Int, hit: Hit) -> Bool {
  (any end: Point {
    end.page == page and end.line == hit.line and has_reading(lists, lists.size, end, hit.score)
  })
    and every end: Point, score: Int {
      if end.page == page and has_reading(lists, lists.size, end, score) {
        hit.is_at_least(score, end.line)
      }
    }
}

// Returns the pages that have a reading of a phrase. `lists` has the postings for each of the
// phrase's terms in turn. A list can be in any order.
pub fn find(lists: [[Posting]]) -> Map<PageId, Hit> {
  require not lists.is_empty()

  // Each hit is a real reading, with its true score.
  claim every page, hit in result {
    any end: Point {
      end.page == page and end.line == hit.line and has_reading(lists, lists.size, end, hit.score)
    }
  }

  // No reading is missed, or is better than its page's hit.
  claim every end: Point, score: Int {
    if has_reading(lists, lists.size, end, score) {
      result.get(end.page) is some(hit) and hit.is_at_least(score, end.line)
    }
  }

  claim every page: PageId, hit: Hit { (result.get(page) == hit) == is_best(lists, page, hit) }

  // Two guesses that overlap are never what makes a page match a pair of words.
  claim if lists.size == 2 {
    every page, _ in result {
      any first in lists[0], second in lists[1] {
        first.page == page and second.page == page and not first.span().overlaps(second.span())
      }
    }
  }

  best_of_each_page(best_readings(lists))
}

pub spec fn have_same_postings(a: [[Posting]], b: [[Posting]]) -> Bool {
  a.size == b.size and every at in 0..a.size {
    (every posting in a[at] { b[at].has(posting) })
      and (every posting in b[at] { a[at].has(posting) })
  }
}

proof fn same_readings(a: [[Posting]], b: [[Posting]], count: Int, end: Point, score: Int) {
  require have_same_postings(a, b)

  claim if has_reading(a, count, end, score) { has_reading(b, count, end, score) }
  decreases count

  if 1 < count <= a.size {
    prove every last in a[count - 1] {
      if has_reading(a, count - 1, Point { ..end, position: last.start }, score - last.score) {
        has_reading(b, count - 1, Point { ..end, position: last.start }, score - last.score)
      }
    } by {
      same_readings(a, b, count - 1, Point { ..end, position: last.start }, score - last.score)
    }
  }
}

pub proof fn same_best(a: [[Posting]], b: [[Posting]]) {
  require have_same_postings(a, b)

  claim every page: Int, hit: Hit { is_best(a, page, hit) == is_best(b, page, hit) }

  prove every end: Point, score: Int {
    has_reading(a, a.size, end, score) == has_reading(b, b.size, end, score)
  } by {
    // The lemma goes one way, so it's used in each direction.
    same_readings(a, b, a.size, end, score)
    same_readings(b, a, a.size, end, score)
  }
}

// A merge may put a list's postings in another order, which changes no page, score or line.
pub proof fn order_is_ignored(a: [[Posting]], b: [[Posting]]) {
  require not a.is_empty(), have_same_postings(a, b)

  claim every page: PageId { find(a).get(page) == find(b).get(page) }

  same_best(a, b)
}
