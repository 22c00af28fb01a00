// What the proofs say of the best readings so far.
part of phrases

spec fn are_best(
  best: [Reading],
  lists: [Guesses],
  bounds: Bounds,
  phrase: [Text],
  count: Int,
) -> Bool {
  (every reading in best { has_reading(lists, bounds, phrase, count, reading) })
    and every reading: Reading {
      if has_reading(lists, bounds, phrase, count, reading) {
        any kept in best {
          kept.last == reading.last and kept.hit.is_at_least(reading.hit)
        }
      }
    }
}

// Whether two picks are the same word of the same guess, though their lists may be in other orders.
spec fn are_alike(a: [Guesses], in_a: Pick, b: [Guesses], in_b: Pick) -> Bool {
  in_a.is_in(a)
    and in_b.is_in(b)
    and in_a.word == in_b.word
    and in_a.posting == in_b.posting
    and a[in_a.list].words == b[in_b.list].words
    and a[in_a.list].is_broken == b[in_b.list].is_broken
}

proof fn same_readings(a: Candidates, b: Candidates, phrase: [Text], count: Int) {
  require are_among(a, b, phrase)

  claim every reading: Reading, last: Pick {
    if has_reading(a.lists, a.bounds, phrase, count, reading)
        and are_alike(a.lists, reading.last, b.lists, last) {
      has_reading(b.lists, b.bounds, phrase, count, Reading { last, hit: reading.hit })
    }
  }

  decreases count

  if count > 0 { same_readings(a, b, phrase, count - 1) }
}
