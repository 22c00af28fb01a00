// What the proofs say of the best readings so far.
part of phrases

// The score of the reading that ends with `last`, which stands for the words from `from` on.
spec fn extended_score(so_far: [Map<Point, Int>], from: Int, last: Posting) -> Int? {
  gained = score_of(last, so_far.size + 1 - from)
  if from == 0 {
    gained
  } else {
    (try (try so_far.get(from - 1)).get(start_of(last))) + gained
  }
}

spec fn keeps_extensions(
  best: Map<Point, Int>,
  so_far: [Map<Point, Int>],
  from: Int,
  list: [Posting],
) -> Bool {
  every last in list {
    if extended_score(so_far, from, last) is some(score) {
      best.get(end_of(last)) is some(kept) and kept >= score
    }
  }
}

spec fn keeps_spellings(
  best: Map<Point, Int>,
  so_far: [Map<Point, Int>],
  list: Guesses,
  phrase: [Text],
  limit: Int,
) -> Bool {
  every from in 0..limit {
    if spells(list.words, phrase, from, so_far.size + 1) {
      keeps_extensions(best, so_far, from, list.postings)
    }
  }
}

spec fn are_extensions(
  best: Map<Point, Int>,
  so_far: [Map<Point, Int>],
  lists: [Guesses],
  phrase: [Text],
) -> Bool {
  every end, score in best {
    any list in lists, last in list.postings, from in 0..so_far.size + 1 {
      spells(list.words, phrase, from, so_far.size + 1)
        and end_of(last) == end
        and extended_score(so_far, from, last) == score
    }
  }
}

spec fn are_best(best: Map<Point, Int>, lists: [Guesses], phrase: [Text], count: Int) -> Bool {
  (every end, score in best { has_reading(lists, phrase, count, end, score) })
    and every end: Point, score: Int {
      if has_reading(lists, phrase, count, end, score) {
        best.get(end) is some(kept) and kept >= score
      }
    }
}

proof fn same_readings(a: [Guesses], b: [Guesses], phrase: [Text], limit: Int) {
  require are_among(a, b, phrase)

  claim every count in 0..=limit, end: Point, score: Int {
    if has_reading(a, phrase, count, end, score) { has_reading(b, phrase, count, end, score) }
  }

  decreases limit

  if limit > 0 { same_readings(a, b, phrase, limit - 1) }
}
