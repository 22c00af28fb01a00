// Matches a phrase through rival guesses. A *reading* of a phrase is a row of guesses that spell
// it, each starting just where the one before it ends, or at the start of the line after one that
// it ends. Each matched word scores what its guess does.
import ./bounds { Bounds, have_same_lines }
import ./postings { LineNumber, PageId, Posting }
import ./words { Position }

part proofs/phrases

// Where the same words were guessed. There are several words if dashes joined them.
pub data Guesses { words: List<Text>, postings: List<Posting> }

// A boundary between guesses, where one posting can connect to another.
data Point { page: PageId, line: LineNumber, position: Position }

fn start_of(posting: Posting) -> Point {
  Point { page: posting.page, line: posting.line, position: posting.start }
}

fn end_of(posting: Posting) -> Point {
  Point { page: posting.page, line: posting.line, position: posting.end }
}

// Whether `last` is at the very end of a line, and `next` at the very start of the one after.
spec fn runs_on(bounds: Bounds, last: Posting, next: Posting) -> Bool {
  last.page == next.page
    and last.line + 1 == next.line
    and bounds.get(last.page, last.line)?.end == last.end
    and bounds.get(next.page, next.line)?.start == next.start
}

// If a posting starts its line, returns the end of the line before.
fn end_of_line_before(bounds: Bounds, next: Posting) -> Point? {
  claim every last: Posting { (result == end_of(last)) == runs_on(bounds, last, next) }

  if (try bounds.get(next.page, next.line)).start != next.start { return none }
  before = try bounds.get(next.page, try LineNumber.of(next.line - 1))
  Point { page: before.page, line: before.line, position: before.end }
}

// A reading's score, and the lines that it begins and ends on.
pub data Hit { score: Int, first_line: LineNumber, last_line: LineNumber }

fn Hit.beats(self, other: Hit) -> Bool {
  if @score != other.score { return @score > other.score }
  (@first_line, @last_line) < (other.first_line, other.last_line)
}

spec fn Hit.is_at_least(self, other: Hit) -> Bool {
  @score >= other.score
    and if @score == other.score {
      @first_line <= other.first_line
        and if @first_line == other.first_line { @last_line <= other.last_line }
    }
}

// One word of one guess. `list` is an index into a search's lists, and `word` into that one's
// words.
data Pick { list: Size, word: Size, posting: Posting }

// All that matters of a reading, to go on from it or to rank it.
data Reading { last: Pick, hit: Hit }

spec fn Pick.is_in(self, lists: [Guesses]) -> Bool {
  @list < lists.size and @word < lists[@list].words.size and lists[@list].postings.has(@posting)
}

fn Pick.ends_guess(self, lists: [Guesses]) -> Bool { @word + 1 == lists[@list].words.size }

// Whether `next` may be the word after `last`.
spec fn follows(lists: [Guesses], bounds: Bounds, last: Pick, next: Pick) -> Bool {
  if next.word > 0 {
    last.list == next.list and last.posting == next.posting and last.word + 1 == next.word
  } else {
    last.is_in(lists)
      and last.ends_guess(lists)
      and (end_of(last.posting) == start_of(next.posting)
        or runs_on(bounds, last.posting, next.posting))
  }
}

// Whether this is a reading of the phrase's first `count` words.
spec fn has_reading(
  lists: [Guesses],
  bounds: Bounds,
  phrase: [Text],
  count: Int,
  reading: Reading,
) -> Bool {
  claim if result { reading.hit.score >= 0 }
  decreases count

  (last, hit) = (reading.last, reading.hit)
  1 <= count <= phrase.size
    and last.is_in(lists)
    and lists[last.list].words[last.word] == phrase[count - 1]
    and hit.last_line == last.posting.line
    and if count == 1 {
      hit.score == last.posting.score and hit.first_line == last.posting.line
    } else {
      any earlier: Reading {
        has_reading(lists, bounds, phrase, count - 1, earlier)
          and follows(lists, bounds, earlier.last, last)
          and hit.score == earlier.hit.score + last.posting.score
          and hit.first_line == earlier.hit.first_line
      }
    }
}

fn keep_best<K: Key + Plain>(edit best: Map<K, Hit>, key: K, hit: Hit) {
  edit kept = best.get_or_insert(key, hit)
  if hit.beats(kept) { kept = hit }
}

// Readings that end at the same place go on in the same ways, so only the best of them matters.
// That keeps the work linear in the postings, though readings multiply at each word. A place inside
// a guess is that guess's own, so there's no way from there to a rival.
data Frontier { between: Map<Point, Hit> = Map(), inside: Map<Pick, Hit> = Map() }

fn Frontier.of(readings: [Reading], lists: [Guesses]) -> Frontier {
  var frontier = Frontier {}
  for reading in readings {
    if reading.last.ends_guess(lists) {
      keep_best(edit frontier.between, end_of(reading.last.posting), reading.hit)
    } else {
      keep_best(edit frontier.inside, reading.last, reading.hit)
    }
  }

  frontier
}

// Returns the best of the readings that `next` may follow. With no words so far, a reading can
// begin anywhere.
fn best_before(so_far: Frontier?, bounds: Bounds, next: Pick) -> Hit? {
  frontier = so_far
    else return Hit { score: 0, first_line: next.posting.line, last_line: next.posting.line }
  if next.word > 0 {
    return copy frontier.inside.get(Pick { ..next, word: next.word - 1 })
  }

  beside = copy frontier.between.get(start_of(next.posting))
  line_end = end_of_line_before(bounds, next.posting) else return beside
  above = frontier.between.get(line_end) else return beside
  if beside is some(hit) and hit.beats(above) { hit } else { above }
}

fn extended(before: Hit, last: Pick, word_score: Int) -> Reading {
  Reading {
    last,
    hit: Hit { ..before, score: before.score + word_score, last_line: last.posting.line },
  }
}

// Returns the readings that go on by a word that's whole in one guess.
fn whole_word_readings(
  so_far: Frontier?,
  lists: [Guesses],
  bounds: Bounds,
  wanted: Str,
) -> List<Reading> {
  var readings = List<Reading>()
  for list, guesses in lists {
    for word, text in guesses.words {
      if text != wanted { continue }

      for posting in guesses.postings {
        pick = Pick { list, word, posting }
        if best_before(so_far, bounds, pick) is some(before) {
          readings.push(extended(before, pick, posting.score))
        }
      }
    }
  }

  readings
}

// Returns readings of the whole phrase, among them the best that ends with each pick.
fn best_readings(lists: [Guesses], bounds: Bounds, phrase: [Text]) -> List<Reading> {
  require not phrase.is_empty()

  claim are_best(result, lists, bounds, phrase, phrase.size)

  var readings = List<Reading>()
  for count, wanted in phrase {
    so_far: Frontier? = if count == 0 { none } else { Frontier.of(readings, lists) }
    readings = whole_word_readings(so_far, lists, bounds, wanted)
  }

  readings
}

fn best_of_each_page(readings: [Reading]) -> Map<PageId, Hit> {
  claim every page, hit in result {
    any reading in readings { reading.last.posting.page == page and reading.hit == hit }
  }

  claim every reading in readings {
    result.get(reading.last.posting.page) is some(hit) and hit.is_at_least(reading.hit)
  }

  var hits = Map<PageId, Hit>()
  for reading in readings { keep_best(edit hits, reading.last.posting.page, reading.hit) }
  hits
}

// Whether `hit` is a reading of the whole phrase on this page, and the page has no better one.
pub spec fn is_best(lists: [Guesses], bounds: Bounds, phrase: [Text], page: Int, hit: Hit) -> Bool {
  (any reading: Reading {
    reading.last.posting.page == page
      and reading.hit == hit
      and has_reading(lists, bounds, phrase, phrase.size, reading)
  })
    and every reading: Reading {
      if reading.last.posting.page == page
          and has_reading(lists, bounds, phrase, phrase.size, reading) {
        hit.is_at_least(reading.hit)
      }
    }
}

// Returns the pages that have a reading of a phrase. The lists and their postings can be in any
// order. It runs on only between lines that `bounds` has.
pub fn find(lists: [Guesses], bounds: Bounds, phrase: [Text]) -> Map<PageId, Hit> {
  require not phrase.is_empty()

  // Each hit is a real reading, with its true score.
  claim every page, hit in result {
    any reading: Reading {
      reading.last.posting.page == page
        and reading.hit == hit
        and has_reading(lists, bounds, phrase, phrase.size, reading)
    }
  }

  // No reading is missed, or is better than its page's hit.
  claim every reading: Reading {
    if has_reading(lists, bounds, phrase, phrase.size, reading) {
      result.get(reading.last.posting.page) is some(hit) and hit.is_at_least(reading.hit)
    }
  }

  claim every page: PageId, hit: Hit {
    (result.get(page) == hit) == is_best(lists, bounds, phrase, page, hit)
  }

  // Two guesses that overlap are never what makes a page match a pair of words.
  claim if phrase.size == 2 {
    every page, _ in result { has_pair(lists, page, phrase[0], phrase[1]) }
  }

  best_of_each_page(best_readings(lists, bounds, phrase))
}

// Whether a page has two words side by side in one guess, or at the edges of two that don't
// overlap.
spec fn has_pair(lists: [Guesses], page: Int, left: Text, right: Text) -> Bool {
  any list in lists, first in list.postings {
    first.page == page
      and ((any at in 1..list.words.size { list.words[at - 1] == left and list.words[at] == right })
        or any next in lists, second in next.postings {
          list.words.last() == left
            and next.words.first() == right
            and second.page == page
            and not first.span().overlaps(second.span())
        })
  }
}

pub spec fn has_guess(lists: [Guesses], words: [Text], posting: Posting) -> Bool {
  any list in lists { list.words == words and list.postings.has(posting) }
}

// Whether `b` has each of the guesses in `a` that holds a word of the phrase.
pub spec fn are_among(a: [Guesses], b: [Guesses], phrase: [Text]) -> Bool {
  every list in a, posting in list.postings {
    if any word in list.words { phrase.has(word) } { has_guess(b, list.words, posting) }
  }
}

pub proof fn same_best(
  a: [Guesses],
  a_bounds: Bounds,
  b: [Guesses],
  b_bounds: Bounds,
  phrase: [Text],
) {
  require are_among(a, b, phrase), are_among(b, a, phrase), have_same_lines(a_bounds, b_bounds)

  claim every page: Int, hit: Hit {
    is_best(a, a_bounds, phrase, page, hit) == is_best(b, b_bounds, phrase, page, hit)
  }

  // The lemma goes one way, so it's used in each direction.
  same_readings(a, a_bounds, b, b_bounds, phrase, phrase.size)
  same_readings(b, b_bounds, a, a_bounds, phrase, phrase.size)
}

// A merge may put the guesses in another order, and a search leaves out those that hold none of its
// words. Neither changes a page, score or line.
pub proof fn order_is_ignored(
  a: [Guesses],
  a_bounds: Bounds,
  b: [Guesses],
  b_bounds: Bounds,
  phrase: [Text],
) {
  require not phrase.is_empty(), are_among(a, b, phrase), are_among(b, a, phrase)
  require have_same_lines(a_bounds, b_bounds)

  claim every page: PageId {
    find(a, a_bounds, phrase).get(page) == find(b, b_bounds, phrase).get(page)
  }

  same_best(a, a_bounds, b, b_bounds, phrase)
}
