// Matches a phrase through rival guesses. A *reading* of a phrase is a row of guesses that spell
// it, each starting just where the one before it ends, or at the start of the line after one that
// it ends. Each matched word scores what its guess does.
//
// A word may also be joined from two halves across a line's end, and then has the lower score.
import ./bounds { Bounds, have_same_lines }
import ./lookups
import ./postings { LineNumber, PageId, Posting }
import ./spellings
import ./words { Position, Score, second_half }

part proofs/phrases

// Where the same words were guessed. There are several words if dashes joined them.
pub data Guesses { words: List<Text>, is_broken: Bool = false, postings: List<Posting> }

pub spec fn Guesses.is_of(self, term: Str) -> Bool {
  @words == words.divide(term) and @is_broken == words.is_broken(term)
}

// Whether the word at this index is `wanted`, in either spelling.
fn Guesses.has_word(self, at: Int, wanted: Str) -> Bool {
  word = @words.get(at) else return false
  word == wanted
    or (at == @words.size - 1 and not @is_broken and spellings.is_earlier(word, wanted))
}

// A boundary between guesses, where one posting can connect to another.
data Point { page: PageId, line: LineNumber, position: Position }

fn start_of(posting: Posting) -> Point {
  Point { page: posting.page, line: posting.line, position: posting.start }
}

fn end_of(posting: Posting) -> Point {
  Point { page: posting.page, line: posting.line, position: posting.end }
}

// Whether `last` is at the very end of a line, and `next` at the very start of the one after.
spec fn runs_on(bounds: Bounds, last: Posting, next: Posting) -> Bool {
  last.page == next.page
    and last.line + 1 == next.line
    and bounds.get(last.page, last.line)?.end == last.end
    and bounds.get(next.page, next.line)?.start == next.start
}

// If a posting starts its line, returns the end of the line before.
fn end_of_line_before(bounds: Bounds, next: Posting) -> Point? {
  claim every last: Posting { (result == end_of(last)) == runs_on(bounds, last, next) }

  if (try bounds.get(next.page, next.line)).start != next.start { return none }
  before = try bounds.get(next.page, try LineNumber.of(next.line - 1))
  Point { page: before.page, line: before.line, position: before.end }
}

// A reading's score, and the lines that it begins and ends on.
pub data Hit { score: Int, first_line: LineNumber, last_line: LineNumber }

fn Hit.beats(self, other: Hit) -> Bool {
  if @score != other.score { return @score > other.score }
  (@first_line, @last_line) < (other.first_line, other.last_line)
}

pub spec fn Hit.is_at_least(self, other: Hit) -> Bool {
  @score >= other.score
    and if @score == other.score {
      @first_line <= other.first_line
        and if @first_line == other.first_line { @last_line <= other.last_line }
    }
}

// One word of one guess. `list` is an index into a search's lists, and `word` into that one's
// words.
data Pick { list: Size, word: Size, posting: Posting }

// All that matters of a reading, to go on from it or to rank it.
data Reading { last: Pick, hit: Hit }

spec fn Pick.is_in(self, lists: [Guesses]) -> Bool {
  @list < lists.size and @word < lists[@list].words.size and lists[@list].postings.has(@posting)
}

fn Pick.ends_guess(self, lists: [Guesses]) -> Bool { lists.get(@list)?.words.size == @word + 1 }

// Whether `word` is just one pick, or is joined from these two.
spec fn spells(lists: [Guesses], bounds: Bounds, first: Pick, last: Pick, word: Str) -> Bool {
  first.is_in(lists)
    and last.is_in(lists)
    and if first == last {
      lists[last.list].has_word(last.word, word)
    } else {
      lists[first.list].is_broken
        and first.ends_guess(lists)
        and last.word == 0
        and runs_on(bounds, first.posting, last.posting)
        and second_half(word, lists[first.list].words[first.word]) == lists[last.list].words[0]
    }
}

// Whether `next` may be the word after `last`.
spec fn follows(lists: [Guesses], bounds: Bounds, last: Pick, next: Pick) -> Bool {
  if next.word > 0 {
    last.list == next.list and last.posting == next.posting and last.word + 1 == next.word
  } else {
    last.is_in(lists)
      and last.ends_guess(lists)
      and (end_of(last.posting) == start_of(next.posting)
        or runs_on(bounds, last.posting, next.posting))
  }
}

// Whether this is a reading of the phrase's first `count` words.
spec fn has_reading(
  lists: [Guesses],
  bounds: Bounds,
  phrase: [Text],
  count: Int,
  reading: Reading,
) -> Bool {
  claim if result { reading.hit.score >= 0 }
  decreases count

  (last, hit) = (reading.last, reading.hit)
  1 <= count <= phrase.size and hit.last_line == last.posting.line and any first: Pick {
    word_score = min(first.posting.score, last.posting.score)
    spells(lists, bounds, first, last, phrase[count - 1])
      and if count == 1 {
        hit.score == word_score and hit.first_line == first.posting.line
      } else {
        any earlier: Reading {
          has_reading(lists, bounds, phrase, count - 1, earlier)
            and follows(lists, bounds, earlier.last, first)
            and hit.score == earlier.hit.score + word_score
            and hit.first_line == earlier.hit.first_line
        }
      }
  }
}

fn keep_best<K: Key + Plain>(edit best: Map<K, Hit>, key: K, hit: Hit) {
  edit kept = best.get_or_insert(key, hit)
  if hit.beats(kept) { kept = hit }
}

// Readings that end at the same place go on in the same ways, so only the best of them matters.
// That keeps the work linear in the postings, though readings multiply at each word. A place inside
// a guess is that guess's own, so there's no way from there to a rival.
data Frontier { between: Map<Point, Hit> = Map(), inside: Map<Pick, Hit> = Map() }

fn Frontier.of(readings: [Reading], lists: [Guesses]) -> Frontier {
  claim result.is_of(readings, lists)

  var frontier = Frontier {}
  for reading in readings {
    if reading.last.ends_guess(lists) {
      keep_best(edit frontier.between, end_of(reading.last.posting), reading.hit)
    } else {
      keep_best(edit frontier.inside, reading.last, reading.hit)
    }
  }

  frontier
}

// Returns the best of the readings that `next` may follow. With no words so far, a reading can
// begin anywhere.
fn best_before(so_far: Frontier?, bounds: Bounds, next: Pick) -> Hit? {
  frontier = so_far
    else return Hit { score: 0, first_line: next.posting.line, last_line: next.posting.line }
  if next.word > 0 {
    return copy frontier.inside.get(Pick { ..next, word: next.word - 1 })
  }

  beside = copy frontier.between.get(start_of(next.posting))
  line_end = end_of_line_before(bounds, next.posting) else return beside
  above = frontier.between.get(line_end) else return beside
  if beside is some(hit) and hit.beats(above) { hit } else { above }
}

fn extended(before: Hit, last: Pick, word_score: Int) -> Reading {
  Reading {
    last,
    hit: Hit { ..before, score: before.score + word_score, last_line: last.posting.line },
  }
}

// Returns the readings that go on by a word that's whole in one guess.
fn whole_word_readings(
  so_far: Frontier?,
  lists: [Guesses],
  bounds: Bounds,
  wanted: Str,
) -> List<Reading> {
  claim are_whole_words(result, so_far, lists, bounds, wanted)

  var readings = List<Reading>()
  for list, guesses in lists {
    for word in 0..guesses.words.size {
      if not guesses.has_word(word, wanted) { continue }

      for at, posting in guesses.postings {
        invariant every done: Pick {
          if done.is_passed(list, word, guesses.postings[..at])
              and spells(lists, bounds, done, done, wanted) {
            keeps_extension(readings, so_far, bounds, done, done)
          }
        }

        pick = Pick { list, word, posting }
        if best_before(so_far, bounds, pick) is some(before) {
          readings.push(extended(before, pick, posting.score))
        }
      }
    }
  }

  readings
}

// The best readings that a first half follows, by where it ends and then by its score. Which of
// those is best depends on the second half's score.
data Waiting { by_end: Map<Point, Map<Score, Hit>> = Map() }

fn keep_half(edit halves: Map<Text, Waiting>, second: Str, first: Posting, before: Hit) {
  claim every needed: Text, end: Point, score: Score {
    kept = waiting_at(old halves, needed, end, score)
    is_replaced = needed == second
      and end == end_of(first)
      and score == first.score
      and not (kept is some(hit) and hit.is_at_least(before))
    waiting_at(halves, needed, end, score) == if is_replaced { some(before) } else { kept }
  }

  edit waiting = halves.get_or_insert(second, Waiting {})
  edit by_score = waiting.by_end.get_or_insert(end_of(first), Map())
  keep_best(edit by_score, first.score, before)
}

// Returns the readings that go on by a first half of this word, by the second half that each needs.
fn waiting_halves(
  so_far: Frontier?,
  lists: [Guesses],
  bounds: Bounds,
  wanted: Str,
) -> Map<Text, Waiting> {
  claim are_waiting_halves(result, so_far, lists, bounds, wanted)

  var halves = Map<Text, Waiting>()
  for list, guesses in lists {
    if not guesses.is_broken { continue }
    first = guesses.words.last() else continue
    second = second_half(wanted, first) else continue

    for at, posting in guesses.postings {
      invariant are_real_halves(halves, so_far, lists, bounds, wanted)
      invariant every done: Pick, needed: Text {
        if done.is_passed(list, guesses.words.size - 1, guesses.postings[..at])
            and done.needs(lists, wanted, needed) {
          keeps_half(halves, so_far, bounds, done, needed)
        }
      }

      pick = Pick { list, word: guesses.words.size - 1, posting }
      before = best_before(so_far, bounds, pick) else continue
      keep_half(edit halves, second, posting, before)
    }
  }

  halves
}

// Returns the readings that go on by one of these halves, and the second that it needs.
fn joined_word_readings(
  halves: Map<Text, Waiting>,
  lists: [Guesses],
  bounds: Bounds,
) -> List<Reading> {
  claim are_joined_words(result, halves, lists, bounds)

  var readings = List<Reading>()
  for list, guesses in lists {
    second = guesses.words.first() else continue
    waiting = halves.get(second) else continue

    for at, posting in guesses.postings {
      invariant every done: Pick, score: Score {
        if done.is_passed(list, 0, guesses.postings[..at]) {
          keeps_joined(readings, halves, lists, bounds, done, score)
        }
      }

      end = end_of_line_before(bounds, posting) else continue
      by_score = waiting.by_end.get(end) else continue
      pick = Pick { list, word: 0, posting }
      for score, before in by_score {
        invariant every reading in readings { is_joined(reading, halves, lists, bounds) }

        readings.push(extended(before, pick, min(score, posting.score)))
      }
    }
  }

  readings
}

fn extend_readings(
  so_far: Frontier?,
  lists: [Guesses],
  bounds: Bounds,
  wanted: Str,
) -> List<Reading> {
  claim are_extensions(result, so_far, lists, bounds, wanted)

  halves = waiting_halves(so_far, lists, bounds, wanted)
  joined = joined_word_readings(halves, lists, bounds)
  proof halves_are_joined(joined, halves, so_far, lists, bounds, wanted)
  var readings = whole_word_readings(so_far, lists, bounds, wanted)
  readings.append(joined)
  readings
}

// Returns readings of the whole phrase, among them the best that ends with each pick.
fn best_readings(lists: [Guesses], bounds: Bounds, phrase: [Text]) -> List<Reading> {
  require not phrase.is_empty()

  claim are_best(result, lists, bounds, phrase, phrase.size)

  var readings = List<Reading>()
  for count, wanted in phrase {
    // A best reading is a best one of fewer words, followed by one more.
    invariant count == 0 or are_best(readings, lists, bounds, phrase, count)

    so_far: Frontier? = if count == 0 { none } else { Frontier.of(readings, lists) }
    proof frontier_is_best(so_far, readings, lists, bounds, phrase, count)
    readings = extend_readings(so_far, lists, bounds, wanted)
    proof extensions_are_best(so_far, readings, lists, bounds, phrase, count)
    if readings.is_empty() {
      proof none_goes_on(lists, bounds, phrase, count + 1, phrase.size)
      break
    }
  }

  readings
}

fn best_of_each_page(readings: [Reading]) -> Map<PageId, Hit> {
  claim every page, hit in result {
    any reading in readings { reading.last.posting.page == page and reading.hit == hit }
  }

  claim every reading in readings {
    result.get(reading.last.posting.page) is some(hit) and hit.is_at_least(reading.hit)
  }

  var hits = Map<PageId, Hit>()
  for reading in readings { keep_best(edit hits, reading.last.posting.page, reading.hit) }
  hits
}

// Whether `best` has each page of `a` or `b`, with the better of its hits there.
pub spec fn has_better_of(
  best: Map<PageId, Hit>,
  a: Map<PageId, Hit>,
  b: Map<PageId, Hit>,
) -> Bool {
  (every page, hit in best { a.get(page) == hit or b.get(page) == hit })
    and (every page, hit in a { best.get(page) is some(kept) and kept.is_at_least(hit) })
    and every page, hit in b { best.get(page) is some(kept) and kept.is_at_least(hit) }
}

pub fn keep_bests(edit best: Map<PageId, Hit>, more: Map<PageId, Hit>) {
  claim has_better_of(best, old best, more)

  for page, hit in more {
    invariant every done, kept in best { (old best).get(done) == kept or more.get(done) == kept }
    invariant every done, other in more {
      _rest.has(done) or (best.get(done) is some(kept) and kept.is_at_least(other))
    }

    keep_best(edit best, page, hit)
  }
}

// Whether `hit` is a reading of the whole phrase on this page.
pub spec fn has_hit(lists: [Guesses], bounds: Bounds, phrase: [Text], page: Int, hit: Hit) -> Bool {
  any reading: Reading {
    reading.last.posting.page == page
      and reading.hit == hit
      and has_reading(lists, bounds, phrase, phrase.size, reading)
  }
}

// Whether it is, and the page has no better one.
pub spec fn is_best(lists: [Guesses], bounds: Bounds, phrase: [Text], page: Int, hit: Hit) -> Bool {
  has_hit(lists, bounds, phrase, page, hit) and every other: Hit {
    if has_hit(lists, bounds, phrase, page, other) { hit.is_at_least(other) }
  }
}

// Whether each page that has a reading has a best one.
pub spec fn has_bests(lists: [Guesses], bounds: Bounds, phrase: [Text]) -> Bool {
  every page: Int, hit: Hit {
    if has_hit(lists, bounds, phrase, page, hit) {
      any best: Hit { is_best(lists, bounds, phrase, page, best) }
    }
  }
}

// Returns the pages that have a reading of a phrase. The lists and their postings can be in any
// order. It runs on only between lines that `bounds` has.
pub fn find(lists: [Guesses], bounds: Bounds, phrase: [Text]) -> Map<PageId, Hit> {
  require not phrase.is_empty()

  // Each hit is a real reading, with its true score.
  claim every page, hit in result { has_hit(lists, bounds, phrase, page, hit) }

  // No reading is missed, or is better than its page's hit.
  claim every reading: Reading {
    if has_reading(lists, bounds, phrase, phrase.size, reading) {
      result.get(reading.last.posting.page) is some(hit) and hit.is_at_least(reading.hit)
    }
  }

  claim every page: PageId, hit: Hit {
    (result.get(page) == hit) == is_best(lists, bounds, phrase, page, hit)
  }

  claim has_bests(lists, bounds, phrase)

  // Two guesses that overlap are never what makes a page match a pair of whole words.
  claim if phrase.size == 2 {
    every page, _ in result {
      has_pair(lists, page, phrase[0], phrase[1])
        or any word in phrase { has_joined(lists, bounds, page, word) }
    }
  }

  // A hit leaves a line only where a guess is at its very end, and one at the very start of the
  // next.
  claim every page, hit in result { has_no_gap(lists, bounds, page, hit) }

  proof pairs_are_neighbors(lists, bounds, phrase)
  proof readings_have_no_gap(lists, bounds, phrase, phrase.size)
  best_of_each_page(best_readings(lists, bounds, phrase))
}

spec fn is_bridged(lists: [Guesses], bounds: Bounds, page: Int, line: Int) -> Bool {
  any above in lists, last in above.postings, below in lists, next in below.postings {
    last.page == page and last.line == line and runs_on(bounds, last, next)
  }
}

spec fn has_no_gap(lists: [Guesses], bounds: Bounds, page: Int, hit: Hit) -> Bool {
  hit.first_line <= hit.last_line
    and every line in hit.first_line..hit.last_line { is_bridged(lists, bounds, page, line) }
}

// Whether a page has a word's halves on two lines.
spec fn has_joined(lists: [Guesses], bounds: Bounds, page: Int, word: Text) -> Bool {
  any first: Pick, last: Pick {
    spells(lists, bounds, first, last, word)
      and first.posting.page == page
      and first.posting.line < last.posting.line
  }
}

// Whether a page has two words side by side in one guess, or at the edges of two that don't
// overlap.
spec fn has_pair(lists: [Guesses], page: Int, left: Text, right: Text) -> Bool {
  any list in lists, first in list.postings {
    first.page == page
      and ((any at in 1..list.words.size {
        list.has_word(at - 1, left) and list.has_word(at, right)
      })
        or any next in lists, second in next.postings {
          list.has_word(list.words.size - 1, left)
            and next.has_word(0, right)
            and second.page == page
            and not first.span().overlaps(second.span())
        })
  }
}

pub spec fn has_guess(lists: [Guesses], held: [Text], is_broken: Bool, posting: Posting) -> Bool {
  any list in lists {
    list.words == held and list.is_broken == is_broken and list.postings.has(posting)
  }
}

// The words that a search looks up, their guesses, and the lines that it may run on between.
pub data Candidates { sought: List<Text>, lists: List<Guesses>, bounds: Bounds }

// Whether `b` has all that a reading of the phrase through `a` could use.
pub spec fn are_among(a: Candidates, b: Candidates, phrase: [Text]) -> Bool {
  spellings.are_among(b.sought, phrase)
    and (every list in a.lists, posting in list.postings {
      if any word in list.words { b.sought.has(word) } {
        has_guess(b.lists, list.words, list.is_broken, posting)
      }
    })
    and (a.bounds.is_empty()
      or (have_same_lines(a.bounds, b.bounds) and every list in a.lists {
        if list.is_broken and not list.postings.is_empty() and list.words.last() is some(first) {
          lookups.has_halves(b.sought, phrase, first)
        }
      }))
}

// A page that has a reading through `a` has one that's just as good through `b`.
pub proof fn nothing_is_lost(a: Candidates, b: Candidates, phrase: [Text]) {
  require are_among(a, b, phrase)

  claim every page: Int, hit: Hit {
    if has_hit(a.lists, a.bounds, phrase, page, hit) {
      has_hit(b.lists, b.bounds, phrase, page, hit)
    }
  }

  prove every reading: Reading {
    if has_reading(a.lists, a.bounds, phrase, phrase.size, reading) {
      has_hit(b.lists, b.bounds, phrase, reading.last.posting.page, reading.hit)
    }
  } by {
    same_reading(a, b, phrase, phrase.size, reading)
  }
}
