import ./word_paths

fn guess(start: Int, end: Int, score: Int = 50, line: LineNumber = 1) -> Posting {
  Posting { page: 0, line, start, end, score }
}

fn erasure(start: Int, end: Int) -> Correction {
  Correction { span: Span { page: 0, line: 1, start, end }, words: [] }
}

fn replacement(path: Str) -> Correction {
  path_words = word_paths.parse_path(path.words().list())
  span = erasure(path_words[0].start, path_words[path_words.size - 1].end).span
  Correction { span, words: path_words }
}

test "a correction hides all that it overlaps, however little, and leaves its neighbors" {
  kept = [guess(0, 4), guess(8, 12), guess(4, 8, line: 2)]
  hidden = [guess(4, 8), guess(0, 5), guess(7, 12), guess(5, 6), guess(0, 12)]
  expect Overlays.of([erasure(4, 8)]).apply("fair", hidden.list() + kept.list()) == kept
}

test "a correction's words are certain, and aren't hidden by their own correction" {
  overlays = Overlays.of([replacement("4 fair 8 day 12")])
  expect overlays.apply("fair", [guess(4, 8)]) == [guess(4, 8, 100)]
  expect overlays.apply("day", []) == [guess(8, 12, 100)]
}

test "a later correction hides just the earlier words that it overlaps" {
  overlays = Overlays.of([replacement("0 old 4 fair 8"), replacement("4 pair 8")])
  expect overlays.terms().sorted() == ["old", "pair"]
}

test "correcting a correction doesn't bring back what it hid" {
  overlays = Overlays.of([replacement("0 harvest 8"), replacement("0 a 2")])
  expect overlays.apply("vest", [guess(3, 8)]).is_empty()
  expect overlays.apply("harvest", []).is_empty()
}
