import ./words { Score }

fn guess(start: Int, end: Int, score: Score, page: PageId = 0, line: LineNumber = 1) -> Posting {
  Posting { page, line, start, end, score }
}

// Searches for a phrase whose words have these postings in turn.
fn hits(lists: List<List<Posting>>) -> Map<PageId, Hit> {
  phrase = List.filled_by(lists.size, at => "w{at}")
  find(
    List.filled_by(lists.size, at => Guesses { words: [phrase[at]], postings: lists[at] }),
    Bounds(),
    phrase,
  )
}

test "neighbors match, and score their sum" {
  expect hits([[guess(0, 4, 90)], [guess(4, 9, 70)]])
    == Map.of_pairs([(0, Hit { score: 160, first_line: 1, last_line: 1 })])
}

test "rivals, gaps, overlaps and words in the wrong order don't match" {
  (start, end) = each((4, 9), (4, 6), (6, 9), (8, 12), (10, 12), (0, 4))
  expect hits([[guess(4, 9, 90)], [guess(start, end, 90)]]).is_empty()
}

test "a position on another line or page is no neighbor" {
  expect hits([[guess(0, 4, 90)], [guess(4, 9, 90, line: 2), guess(4, 9, 90, page: 1)]]).is_empty()
}

test "the best first word loses if it leads nowhere" {
  found = hits([
    [guess(0, 3, 99), guess(0, 4, 10)],
    [guess(3, 8, 99), guess(4, 9, 10)],
    [guess(9, 12, 5)],
  ])
  expect found[0].score == 25
}

test "a page gets its best reading, on the first line that has it" {
  found = hits([[guess(0, 4, 80, line: 7), guess(0, 4, 50, line: 1), guess(5, 9, 80, line: 3)]])
  expect found[0] == Hit { score: 80, first_line: 3, last_line: 3 }
}

test "a line with 2^200 readings is matched" {
  list = List.filled_by(400, i => guess(i / 2, i / 2 + 1, 1 + i % 2))
  expect hits(List.filled(200, list))[0].score == 400
}

test "a phrase may begin or end inside a guess, and goes through it in order" {
  line = [
    Guesses { words: ["x"], postings: [guess(0, 1, 1)] },
    Guesses { words: ["a", "b", "c", "d"], postings: [guess(1, 2, 10)] },
    Guesses { words: ["y"], postings: [guess(2, 3, 100)] },
  ]
  for (phrase, score) in [
    ("b", 10),
    ("b c", 20),
    ("x a b", 21),
    ("d y", 110),
    ("x a b c d y", 141),
  ] {
    expect find(line, Bounds(), words.parse_phrase(phrase))[0].score == score
  }

  for phrase in ["a c", "b a", "b b", "d a", "x b", "c y", "x a y", "x d y"] {
    expect find(line, Bounds(), words.parse_phrase(phrase)).is_empty()
  }
}

test "a phrase doesn't cross between rivals, even at a word that they share" {
  rivals = [
    Guesses { words: ["a", "b", "c"], postings: [guess(0, 4, 90)] },
    Guesses { words: ["x", "b", "z"], postings: [guess(0, 4, 90)] },
  ]
  expect find(rivals, Bounds(), words.parse_phrase(each("a b z", "x b c", "c x"))).is_empty()
}

test "a phrase doesn't cross between two guesses of the same words" {
  lists = [
    Guesses { words: ["x"], postings: [guess(0, 1, 1)] },
    Guesses { words: ["a", "b"], postings: [guess(1, 9, 10), guess(2, 9, 90)] },
  ]
  expect find(lists, Bounds(), ["x", "a", "b"])[0].score == 21
}
