// Matches a phrase through rival guesses. A *reading* of a phrase is a row of guesses that spell
// it, each starting just where the one before it ends. Each matched word scores what its guess
// does.
//
// A guess with several words is crossed in one step, so there's no way from one of them to a rival.
import ./postings { LineNumber, PageId, Posting }
import ./words { Position }

part proofs/phrases

// Where the same words were guessed. There are several words if dashes joined them.
pub data Guesses { words: List<Text>, postings: List<Posting> }

// A boundary between guesses, where one posting can connect to another.
data Point { page: PageId, line: LineNumber, position: Position }

fn start_of(posting: Posting) -> Point {
  Point { page: posting.page, line: posting.line, position: posting.start }
}

fn end_of(posting: Posting) -> Point {
  Point { page: posting.page, line: posting.line, position: posting.end }
}

// A page's best reading. If several tie, `line` is the first line that has one.
pub data Hit { score: Int, line: LineNumber }

fn Hit.beats(self, other: Hit) -> Bool {
  @score > other.score or (@score == other.score and @line < other.line)
}

spec fn Hit.is_at_least(self, score: Int, line: Int) -> Bool {
  @score >= score and if @score == score { @line <= line }
}

// Whether a guess's words can stand for the phrase from `from` up to `to`. Words may be left over
// only before the phrase begins, or after it ends.
spec fn spells(words: [Text], phrase: [Text], from: Int, to: Int) -> Bool {
  opaque

  claim if result {
    0 <= from < to <= phrase.size and to - from <= words.size and words.has(phrase[from])
  }

  0 <= from < to <= phrase.size and any first in 0..words.size {
    past = first + to - from
    past <= words.size
      and words[first..past] == phrase[from..to]
      and (first == 0 or from == 0)
      and (past == words.size or to == phrase.size)
  }
}

fn fits(words: [Text], phrase: [Text], from: Int, to: Int) -> Bool {
  require 0 <= from < to <= phrase.size

  claim result == spells(words, phrase, from, to)

  part = phrase[from..to]
  match (from == 0, to == phrase.size) {
    (false, false) => words == part
    (false, true) => words.starts_with(part)
    (true, false) => words.ends_with(part)
    (true, true) => any first in 0..words.size { words[first..].starts_with(part) }
  }
}

spec fn score_of(guess: Posting, word_count: Int) -> Int {
  opaque
  word_count * guess.score
}

// Whether a reading of the phrase's first `count` words ends at `end` with this score.
spec fn has_reading(lists: [Guesses], phrase: [Text], count: Int, end: Point, score: Int) -> Bool {
  claim if result { score >= 0 }
  decreases count

  any list in lists, last in list.postings, from in 0..count {
    spells(list.words, phrase, from, count)
      and end_of(last) == end
      and if from == 0 {
        score == score_of(last, count)
      } else {
        any earlier: Int {
          has_reading(lists, phrase, from, start_of(last), earlier)
            and score == earlier + score_of(last, count - from)
        }
      }
  }
}

// Readings that end at the same point go on in the same ways, so only the best of them matters.
// That keeps the work linear in the postings, though readings multiply at each word.
fn keep_best(edit best: Map<Point, Int>, end: Point, score: Int) {
  edit kept = best.get_or_insert(end, score)
  kept = max(kept, score)
}

// Returns the best score of the first `count` words that end at a point. With no words, a reading
// can begin anywhere.
fn score_up_to(so_far: [Map<Point, Int>], count: Int, point: Point) -> Int? {
  if count == 0 { 0 } else { copy so_far[count - 1].get(point) }
}

// Adds the readings that end with these guesses, which stand for the words from `from` on.
fn extend_by(edit best: Map<Point, Int>, so_far: [Map<Point, Int>], from: Int, list: [Posting]) {
  require 0 <= from <= so_far.size

  claim every end, score in best {
    (old best).get(end) == score or any last in list {
      end_of(last) == end and extended_score(so_far, from, last) == score
    }
  }

  claim every end, score in old best { best.get(end) is some(kept) and kept >= score }
  claim keeps_extensions(best, so_far, from, list)

  word_count = so_far.size + 1 - from
  for posting in list {
    if score_up_to(so_far, from, start_of(posting)) is some(score) {
      keep_best(edit best, end_of(posting), score + word_count * posting.score)
    }
  }
}

// Given the best readings of the phrase's first word, its first two and so on, returns the next.
fn extend_readings(so_far: [Map<Point, Int>], lists: [Guesses], phrase: [Text]) -> Map<Point, Int> {
  spec size = so_far.size + 1
  claim are_extensions(result, so_far, lists, phrase)
  claim every list in lists { keeps_spellings(result, so_far, list, phrase, size) }

  count = so_far.size + 1
  var best = Map<Point, Int>()
  for at, list in lists {
    for from in max(count - list.words.size, 0)..count {
      invariant every done in lists[..at] { keeps_spellings(best, so_far, done, phrase, count) }
      invariant keeps_spellings(best, so_far, list, phrase, from)

      if fits(list.words, phrase, from, count) { extend_by(edit best, so_far, from, list.postings) }
    }
  }

  best
}

// Returns each point where a reading ends, with the best score of those that end there.
fn best_readings(lists: [Guesses], phrase: [Text]) -> Map<Point, Int> {
  require not phrase.is_empty()

  claim are_best(result, lists, phrase, phrase.size)

  longest = lists.map(list => list.words.size).max() else 0
  var so_far = List<Map<Point, Int>>()
  loop {
    // A best reading is a best one of fewer words, followed by one guess.
    invariant every at, earlier in so_far {
      if at + longest >= so_far.size { are_best(earlier, lists, phrase, at + 1) }
    }

    best = extend_readings(so_far, lists, phrase)
    prove are_best(best, lists, phrase, so_far.size + 1)
    if so_far.size + 1 == phrase.size { return best }
    so_far.push(best)

    // No guess reaches back this far any more, and a long phrase would fill the memory.
    if so_far.size > longest { so_far[so_far.size - longest - 1] = Map() }
  }
}

fn best_of_each_page(readings: Map<Point, Int>) -> Map<PageId, Hit> {
  claim every page, hit in result {
    any end, score in readings {
      end.page == page and end.line == hit.line and score == hit.score
    }
  }

  claim every end, score in readings {
    result.get(end.page) is some(hit) and hit.is_at_least(score, end.line)
  }

  var hits = Map<PageId, Hit>()
  for end, score in readings {
    hit = Hit { score, line: end.line }
    edit kept = hits.get_or_insert(end.page, hit)
    if hit.beats(kept) { kept = hit }
  }

  hits
}

// Whether `hit` is a reading of the whole phrase on this page, and the page has no better one.
pub spec fn is_best(lists: [Guesses], phrase: [Text], page: Int, hit: Hit) -> Bool {
  (any end: Point {
    end.page == page
      and end.line == hit.line
      and has_reading(lists, phrase, phrase.size, end, hit.score)
  })
    and every end: Point, score: Int {
      if end.page == page and has_reading(lists, phrase, phrase.size, end, score) {
        hit.is_at_least(score, end.line)
      }
    }
}

// Returns the pages that have a reading of a phrase. The lists and their postings can be in any
// order.
pub fn find(lists: [Guesses], phrase: [Text]) -> Map<PageId, Hit> {
  require not phrase.is_empty()

  // Each hit is a real reading, with its true score.
  claim every page, hit in result {
    any end: Point {
      end.page == page
        and end.line == hit.line
        and has_reading(lists, phrase, phrase.size, end, hit.score)
    }
  }

  // No reading is missed, or is better than its page's hit.
  claim every end: Point, score: Int {
    if has_reading(lists, phrase, phrase.size, end, score) {
      result.get(end.page) is some(hit) and hit.is_at_least(score, end.line)
    }
  }

  claim every page: PageId, hit: Hit {
    (result.get(page) == hit) == is_best(lists, phrase, page, hit)
  }

  // Two guesses that overlap are never what makes a page match a pair of words.
  claim if phrase.size == 2 {
    every page, _ in result { has_pair(lists, page, phrase[0], phrase[1]) }
  }

  best_of_each_page(best_readings(lists, phrase))
}

// Whether a page has two words side by side in one guess, or at the edges of two that don't
// overlap.
spec fn has_pair(lists: [Guesses], page: Int, left: Text, right: Text) -> Bool {
  any list in lists, first in list.postings {
    first.page == page
      and ((any at in 1..list.words.size { list.words[at - 1] == left and list.words[at] == right })
        or any next in lists, second in next.postings {
          list.words.last() == left
            and next.words.first() == right
            and second.page == page
            and not first.span().overlaps(second.span())
        })
  }
}

pub spec fn has_guess(lists: [Guesses], words: [Text], posting: Posting) -> Bool {
  any list in lists { list.words == words and list.postings.has(posting) }
}

// Whether `b` has each of the guesses in `a` that holds a word of the phrase.
pub spec fn are_among(a: [Guesses], b: [Guesses], phrase: [Text]) -> Bool {
  every list in a, posting in list.postings {
    if any word in list.words { phrase.has(word) } { has_guess(b, list.words, posting) }
  }
}

pub proof fn same_best(a: [Guesses], b: [Guesses], phrase: [Text]) {
  require are_among(a, b, phrase), are_among(b, a, phrase)

  claim every page: Int, hit: Hit {
    is_best(a, phrase, page, hit) == is_best(b, phrase, page, hit)
  }

  // The lemma goes one way, so it's used in each direction.
  same_readings(a, b, phrase, phrase.size)
  same_readings(b, a, phrase, phrase.size)
}

// A merge may put the guesses in another order, and a search leaves out those that hold none of its
// words. Neither changes a page, score or line.
pub proof fn order_is_ignored(a: [Guesses], b: [Guesses], phrase: [Text]) {
  require not phrase.is_empty(), are_among(a, b, phrase), are_among(b, a, phrase)

  claim every page: PageId { find(a, phrase).get(page) == find(b, phrase).get(page) }

  same_best(a, b, phrase)
}
