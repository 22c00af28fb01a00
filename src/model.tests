// Compares the program with a slow model of SPEC.md, which keeps a plain list of guesses and tries
// every sequence of them. It calls nothing of the program's, and a merge does nothing to its
// guesses.
import random
import server/scenarios { CommandResult, run_command }
import ./helpers { output, refused, with_no_store }

// `printed` is made by putting accents on `words`, joining them with dashes, and adding a hyphen if
// it's broken, so the model never has to divide one or take an accent off.
data Guess {
  page: Text,
  line: Int,
  start: Int,
  end: Int,
  printed: Text,
  words: List<Text>,
  is_broken: Bool,
  score: Int,
}

// One word of one of the model's guesses, by their indexes.
data Pick { guess: Int, word: Int }

// A word as it can be read. It has two picks if it's joined, and otherwise the same one twice.
data Way { first: Pick, last: Pick }

type Model {
  pages: List<Text> = [],
  last_lines: Map<Text, Int> = Map(),
  guesses: List<Guess> = [],
  ever_had: List<Guess> = [],  // These include the hidden ones.
  segment_count: Int = 0,
  correction_count: Int = 0,
}

// The world is small, so that paths often cross and corrections often overlap.
const vocabulary: List<Text> = ["a", "b", "a", "b", "a", "b", "c", "ab", "a-b"]
const joined_words: List<Text> = ["aa", "ab", "ba", "bb", "b-a", "aab", "a-ba"]
const dashes: List<Text> = ["—", "–", "--", "---", ".—“", "—&–", "-—"]
const hyphens: List<Text> = ["-", "¬", "\u{ad}", "\u{2010}"]
const accented_a: List<Text> = ["a", "a", "â", "à", "ậ"]
const accented_b: List<Text> = ["b", "b", "b", "ḃ", "b\u{302}"]
const scanned_lines = [0, 1, 2, 2, 3, 4]
const width = 6

fn Model.keep(edit self, path: [Guess]) {
  @guesses.extend(path)
  @ever_had.extend(path)
}

fn Model.hide(edit self, page: Str, line: Int, start: Int, end: Int) {
  for position in start..end {
    @guesses.retain(
      guess => not (guess.page == page
        and guess.line == line
        and guess.start <= position < guess.end)
    )
  }
}

// The lowest and highest positions that a line's guesses have ever had.
fn Model.ends(self, page: Str, line: Int) -> (Int, Int)? {
  had = @ever_had.filter(guess => guess.page == page and guess.line == line)
  (try had.map(guess => guess.start).min(), try had.map(guess => guess.end).max())
}

fn Model.runs_on(self, before: Guess, after: Guess) -> Bool {
  (before.page, before.line + 1) == (after.page, after.line)
    and @ends(before.page, before.line)?.1 == before.end
    and @ends(after.page, after.line)?.0 == after.start
}

fn Model.connects(self, last: Pick, next: Pick) -> Bool {
  if last.guess == next.guess { return next.word == last.word + 1 }

  before = @guesses[last.guess]
  after = @guesses[next.guess]
  last.word == before.words.size - 1
    and next.word == 0
    and ((before.page, before.line, before.end) == (after.page, after.line, after.start)
      or @runs_on(before, after))
}

fn Model.ways_to_read(self, wanted: Str) -> List<Way> {
  var ways = List<Way>()
  for guess, before in @guesses {
    for word, text in before.words {
      first = Pick { guess, word }
      if text == wanted { ways.push(Way { first, last: first }) }
      if not before.is_broken or word < before.words.size - 1 { continue }

      for next, after in @guesses {
        is_spelled = ["", "-"].any(hyphen => wanted == "{text}{hyphen}{after.words[0]}")
        if is_spelled and @runs_on(before, after) {
          ways.push(Way { first, last: Pick { guess: next, word: 0 } })
        }
      }
    }
  }

  ways
}

fn Model.readings(self, phrase: [Text]) -> List<List<Way>> {
  var readings: List<List<Way>> = [[]]
  for wanted in phrase {
    ways = @ways_to_read(wanted)
    readings = readings.flat_map(reading => ways.filter_map(way => {
      connects = if reading.last() is some(before) {
        @connects(before.last, way.first)
      } else {
        true
      }

      if connects { reading + [way] } else { none }
    }))
  }

  readings
}

fn Model.search(self, phrase: [Text], same_line: Bool) -> Text {
  ranked = @readings(phrase)
    .map(reading => {
      first = @guesses[reading[0].first.guess]
      last = @guesses[reading[reading.size - 1].last.guess]
      (
        -reading.sum(way => min(@guesses[way.first.guess].score, @guesses[way.last.guess].score)),
        copy first.page,
        first.line,
        last.line,
      )
    })
    .sorted()
  var seen = Set<Text>(), text = ""
  for (negated, page, first, last) in ranked {
    if same_line and first != last { continue }
    lines = if first == last { "line {first}" } else { "lines {first}-{last}" }
    if seen.add(page) { text.add("{-negated}\t{page}\t{lines}\n") }
  }

  text
}

// A word that's on several paths at the same span counts once, with its best score.
fn Model.distinct_guesses(self) -> List<Guess> {
  var seen = Set<Guess>()
  @guesses.sorted_by(guess => -guess.score).filter(guess => seen.add(Guess { ..guess, score: 0 }))
}

fn Model.show(self, page: Str) -> Text {
  var text = "page {page}\n"
  for line in 1..=@last_lines[page] {
    on_line = @distinct_guesses()
      .filter(guess => guess.page == page and guess.line == line)
      .sorted_by(guess => (guess.start, -guess.score, guess.end, guess.printed[..]))
    (start, end) = @ends(page, line) else continue
    text.add("line {line}\n")
    if on_line.map(guess => guess.start).min() != start
        or on_line.map(guess => guess.end).max() != end {
      text.add("# from {start} to {end}\n")
    }

    for guess in on_line { text.add("path {guess.score} {path_text([guess])}\n") }
  }

  text
}

fn Model.check(self) -> Text {
  pages = @pages.size.with_noun("page", "pages")
  guesses = @distinct_guesses().size.with_noun("guess", "guesses")
  segments = @segment_count.with_noun("segment", "segments")
  corrections = @correction_count.with_noun("unmerged correction", "unmerged corrections")
  "sound: {pages}, {guesses}, {segments}, {corrections}\n"
}

fn random_words(edit rng: random.Rng, size: Size, choices: [Text]) -> List<Text> {
  List.filled_by(size, _ => copy choices[rng.below(choices.size)])
}

fn accent_at_random(edit rng: random.Rng, text: Str) -> Text {
  a = accented_a[rng.below(accented_a.size)]
  b = accented_b[rng.below(accented_b.size)]
  text.replace("a", a).replace("b", b)
}

fn join_at_random(edit rng: random.Rng, words: [Text], separators: [Text]) -> Text {
  var text = copy words[0]
  for word in words[1..] { text.add("{separators[rng.below(separators.size)]}{word}") }
  text
}

fn random_path(
  edit rng: random.Rng,
  page: Str,
  line: Int,
  score: Int,
  max_words: Int,
) -> List<Guess> {
  var path = List<Guess>(), start = rng.below(width)
  while start < width and path.size < max_words {
    end = start + 1 + rng.below(2)
    size = if rng.below(3) > 0 { 1 } else { 2 + rng.below(3) }
    words = random_words(edit rng, size, vocabulary)
    is_broken = rng.below(2) == 0
    joined = join_at_random(edit rng, words, dashes)
    printed = accent_at_random(edit rng, joined) + if is_broken { "-" } else { "" }
    path.push(Guess { page, line, start, end, printed, words, is_broken, score })
    start = end
  }

  path
}

fn path_text(path: [Guess]) -> Text {
  "{path[0].start} {path.map(guess => "{guess.printed} {guess.end}").join(" ")}"
}

// As `path_text`, but a broken guess may end in any hyphen.
fn typed_path(edit rng: random.Rng, path: [Guess]) -> Text {
  path_text(path.map(guess => {
    stem = guess.printed.strip_suffix("-") else return copy guess
    Guess { ..guess, printed: "{stem}{hyphens[rng.below(hyphens.size)]}" }
  }))
}

fn Model.add(edit self, edit rng: random.Rng) {
  var scan = ""
  for _ in 0..1 + rng.below(2) {
    page = "p{rng.below(9)}-{@pages.size}"
    @pages.push(page)
    scan.add("page {page}\n")
    @last_lines[page] = scanned_lines[rng.below(scanned_lines.size)]
    for line in 1..=@last_lines[page] {
      scan.add("line {line}\n")
      for _ in 0..rng.below(5) {
        score = 25 * rng.below(5)
        path = random_path(edit rng, page, line, score, width)
        scan.add("path {score} {typed_path(edit rng, path)}\n")
        @keep(path)
      }
    }
  }

  _ = output("add s -", scan)
  @segment_count += 1
}

fn Model.correct(edit self, edit rng: random.Rng, only_erases: Bool) {
  page = copy @pages[rng.below(@pages.size)]
  last = @last_lines[page]
  line = if last > 0 and rng.below(3) > 0 { 1 + rng.below(last) } else { last + 1 + rng.below(2) }
  path = random_path(edit rng, page, line, 100, 2)
  (start, end) = (path[0].start, path[path.size - 1].end)
  command = if only_erases {
    "erase s {page} {line} {start} {end}"
  } else {
    "correct s {page} {line} {typed_path(edit rng, path)}"
  }

  if line == last + 1 and not only_erases { @last_lines[page] = line }
  if line > @last_lines[page] {
    expect run_command(command) == refused("page {page} ends at line {last}")
    return
  }

  _ = output(command)
  @hide(page, line, start, end)
  @correction_count += 1
  if not only_erases { @keep(path) }
}

fn Model.merge(edit self) {
  _ = output("merge s")
  (@segment_count, @correction_count) = (1, 0)
}

type Step = add | correct | erase | merge

test "search, show and check agree with the model" (steps: [Step; 8], seed: u16) with scenarios {
  set_time_limit(120s)
  with_no_store(() => {
    var model = Model {}, rng = random.new(seed)
    _ = output("init s")
    model.add(edit rng)
    for step in steps {
      match step {
        :add => model.add(edit rng)
        :correct => model.correct(edit rng, only_erases: false)
        :erase => model.correct(edit rng, only_erases: true)
        :merge => model.merge()
      }

      for size in [1, 1, 2, 2, 3, 3, 4] {
        phrase = random_words(edit rng, size, vocabulary + joined_words)
        hyphen = hyphens[rng.below(hyphens.size)]
        joined = join_at_random(edit rng, phrase, [" ", " ", "—", ",--", "{hyphen} "])
        typed = accent_at_random(edit rng, joined)
        expect run_command("search s {typed}")
          == CommandResult { stdout: model.search(phrase, same_line: false) }
        expect run_command("search s --same-line {typed}")
          == CommandResult { stdout: model.search(phrase, same_line: true) }
      }

      page = model.pages[rng.below(model.pages.size)]
      expect run_command("show s {page}") == CommandResult { stdout: model.show(page) }
      expect run_command("check s") == CommandResult { stdout: model.check() }
    }
  })
}
