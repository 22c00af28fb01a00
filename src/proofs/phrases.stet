// What the proofs say of the best readings so far.
part of phrases

spec fn are_best(
  best: [Reading],
  lists: [Guesses],
  bounds: Bounds,
  phrase: [Text],
  count: Int,
) -> Bool {
  (every reading in best { has_reading(lists, bounds, phrase, count, reading) })
    and every reading: Reading {
      if has_reading(lists, bounds, phrase, count, reading) {
        any kept in best {
          kept.last == reading.last and kept.hit.is_at_least(reading.hit)
        }
      }
    }
}

// Whether this is `before`, followed by a word that ends with its last pick.
spec fn Reading.extends(self, before: Hit, word_score: Int) -> Bool {
  @hit.score == before.score + word_score
    and @hit.first_line == before.first_line
    and @hit.last_line == @last.posting.line
}

// Whether `readings` has one that's as good as that.
spec fn keeps(readings: [Reading], before: Hit, last: Pick, word_score: Int) -> Bool {
  any kept in readings {
    kept.last == last
      and kept.hit.score >= before.score + word_score
      and if kept.hit.score == before.score + word_score {
        kept.hit.first_line <= before.first_line
      }
  }
}

spec fn Frontier.is_of(self, readings: [Reading], lists: [Guesses]) -> Bool {
  (every end, hit in @between {
    any reading in readings {
      reading.last.ends_guess(lists) and end_of(reading.last.posting) == end and reading.hit == hit
    }
  })
    and (every last, hit in @inside {
      any reading in readings { reading.last == last and reading.hit == hit }
    })
    and every reading in readings {
      if reading.last.ends_guess(lists) {
        @between.get(end_of(reading.last.posting)) is some(kept) and kept.is_at_least(reading.hit)
      } else {
        @inside.get(reading.last) is some(kept) and kept.is_at_least(reading.hit)
      }
    }
}

// Whether `best_before` gives the best reading of `count` words that `next` may follow.
spec fn leads_to(
  so_far: Frontier?,
  lists: [Guesses],
  bounds: Bounds,
  phrase: [Text],
  count: Int,
  next: Pick,
) -> Bool {
  best = best_before(so_far, bounds, next)
  if count == 0 {
    return best is some(hit) and hit.score == 0 and hit.first_line == next.posting.line
  }

  (if best is some(hit) {
    any earlier: Reading {
      has_reading(lists, bounds, phrase, count, earlier)
        and follows(lists, bounds, earlier.last, next)
        and earlier.hit == hit
    }
  })
    and every earlier: Reading {
      if has_reading(lists, bounds, phrase, count, earlier)
          and follows(lists, bounds, earlier.last, next) {
        best is some(hit) and hit.is_at_least(earlier.hit)
      }
    }
}

proof fn frontier_is_best(
  so_far: Frontier?,
  readings: [Reading],
  lists: [Guesses],
  bounds: Bounds,
  phrase: [Text],
  count: Int,
) {
  require if so_far is some(frontier) {
    count > 0
      and frontier.is_of(readings, lists)
      and are_best(readings, lists, bounds, phrase, count)
  } else {
    count == 0
  }

  claim every next: Pick {
    if next.is_in(lists) { leads_to(so_far, lists, bounds, phrase, count, next) }
  }
}

spec fn is_extension(
  reading: Reading,
  so_far: Frontier?,
  lists: [Guesses],
  bounds: Bounds,
  first: Pick,
  wanted: Str,
) -> Bool {
  spells(lists, bounds, first, reading.last, wanted)
    and best_before(so_far, bounds, first) is some(before)
    and reading.extends(before, min(first.posting.score, reading.last.posting.score))
}

spec fn keeps_extension(
  readings: [Reading],
  so_far: Frontier?,
  bounds: Bounds,
  first: Pick,
  last: Pick,
) -> Bool {
  if best_before(so_far, bounds, first) is some(before) {
    keeps(readings, before, last, min(first.posting.score, last.posting.score))
  }
}

spec fn are_extensions(
  readings: [Reading],
  so_far: Frontier?,
  lists: [Guesses],
  bounds: Bounds,
  wanted: Str,
) -> Bool {
  (every reading in readings {
    any first: Pick { is_extension(reading, so_far, lists, bounds, first, wanted) }
  })
    and every first: Pick, last: Pick {
      if spells(lists, bounds, first, last, wanted) {
        keeps_extension(readings, so_far, bounds, first, last)
      }
    }
}

spec fn are_whole_words(
  readings: [Reading],
  so_far: Frontier?,
  lists: [Guesses],
  bounds: Bounds,
  wanted: Str,
) -> Bool {
  (every reading in readings {
    is_extension(reading, so_far, lists, bounds, reading.last, wanted)
  })
    and every pick: Pick {
      if spells(lists, bounds, pick, pick, wanted) {
        keeps_extension(readings, so_far, bounds, pick, pick)
      }
    }
}

// Whether a pick is a first half, which `second` would make into `wanted`.
spec fn Pick.needs(self, lists: [Guesses], wanted: Str, second: Text) -> Bool {
  @is_in(lists)
    and lists[@list].is_broken
    and @ends_guess(lists)
    and second_half(wanted, lists[@list].words[@word]) == second
}

spec fn waiting_at(halves: Map<Text, Waiting>, second: Text, end: Point, score: Score) -> Hit? {
  (try (try halves.get(second)).by_end.get(end)).get(score)
}

spec fn are_real_halves(
  halves: Map<Text, Waiting>,
  so_far: Frontier?,
  lists: [Guesses],
  bounds: Bounds,
  wanted: Str,
) -> Bool {
  every second: Text, end: Point, score: Score {
    if waiting_at(halves, second, end, score) is some(before) {
      any first: Pick {
        first.needs(lists, wanted, second)
          and end_of(first.posting) == end
          and first.posting.score == score
          and best_before(so_far, bounds, first) == before
      }
    }
  }
}

spec fn keeps_half(
  halves: Map<Text, Waiting>,
  so_far: Frontier?,
  bounds: Bounds,
  first: Pick,
  second: Text,
) -> Bool {
  if best_before(so_far, bounds, first) is some(before) {
    waiting_at(halves, second, end_of(first.posting), first.posting.score) is some(kept)
      and kept.is_at_least(before)
  }
}

spec fn are_waiting_halves(
  halves: Map<Text, Waiting>,
  so_far: Frontier?,
  lists: [Guesses],
  bounds: Bounds,
  wanted: Str,
) -> Bool {
  are_real_halves(halves, so_far, lists, bounds, wanted) and every first: Pick, second: Text {
    if first.needs(lists, wanted, second) { keeps_half(halves, so_far, bounds, first, second) }
  }
}

// The best reading before a first half with this score, of those that `last` completes.
spec fn waiting_for(
  halves: Map<Text, Waiting>,
  lists: [Guesses],
  bounds: Bounds,
  last: Pick,
  score: Score,
) -> Hit? {
  if not last.is_in(lists) or last.word != 0 { return none }
  waiting_at(halves, lists[last.list].words[0], try end_of_line_before(bounds, last.posting), score)
}

spec fn is_joined(
  reading: Reading,
  halves: Map<Text, Waiting>,
  lists: [Guesses],
  bounds: Bounds,
) -> Bool {
  any score: Score {
    waiting_for(halves, lists, bounds, reading.last, score) is some(before)
      and reading.extends(before, min(score, reading.last.posting.score))
  }
}

spec fn are_joined_words(
  readings: [Reading],
  halves: Map<Text, Waiting>,
  lists: [Guesses],
  bounds: Bounds,
) -> Bool {
  (every reading in readings { is_joined(reading, halves, lists, bounds) })
    and every last: Pick, score: Score {
      keeps_joined(readings, halves, lists, bounds, last, score)
    }
}

spec fn keeps_joined(
  readings: [Reading],
  halves: Map<Text, Waiting>,
  lists: [Guesses],
  bounds: Bounds,
  last: Pick,
  score: Score,
) -> Bool {
  if waiting_for(halves, lists, bounds, last, score) is some(before) {
    keeps(readings, before, last, min(score, last.posting.score))
  }
}

proof fn halves_are_joined(
  joined: [Reading],
  halves: Map<Text, Waiting>,
  so_far: Frontier?,
  lists: [Guesses],
  bounds: Bounds,
  wanted: Str,
) {
  require are_waiting_halves(halves, so_far, lists, bounds, wanted)
  require are_joined_words(joined, halves, lists, bounds)

  claim every reading in joined {
    any first: Pick { is_extension(reading, so_far, lists, bounds, first, wanted) }
  }

  claim every first: Pick, last: Pick {
    if first != last and spells(lists, bounds, first, last, wanted) {
      keeps_extension(joined, so_far, bounds, first, last)
    }
  } by {
    prove first.needs(lists, wanted, lists[last.list].words[0])
    prove keeps_joined(joined, halves, lists, bounds, last, first.posting.score)
  }
}

proof fn extensions_are_best(
  so_far: Frontier?,
  readings: [Reading],
  lists: [Guesses],
  bounds: Bounds,
  phrase: [Text],
  count: Int,
) {
  require 0 <= count < phrase.size
  require every next: Pick {
    if next.is_in(lists) { leads_to(so_far, lists, bounds, phrase, count, next) }
  }

  require are_extensions(readings, so_far, lists, bounds, phrase[count])

  claim are_best(readings, lists, bounds, phrase, count + 1)
}

proof fn none_goes_on(lists: [Guesses], bounds: Bounds, phrase: [Text], count: Int, more: Int) {
  require 1 <= count <= more, are_best([], lists, bounds, phrase, count)

  claim are_best([], lists, bounds, phrase, more)
  decreases more

  if more > count { none_goes_on(lists, bounds, phrase, count, more - 1) }
}

// Whether loops over the lists, their words and then `done` of the postings have passed this pick.
spec fn Pick.is_passed(self, list: Int, word: Int, done: [Posting]) -> Bool {
  @list < list or (@list == list and (@word < word or (@word == word and done.has(@posting))))
}

// The same word of the same guess in `b`, whose lists may be in another order.
spec fn Pick.moved(self, a: [Guesses], b: [Guesses]) -> Pick {
  opaque

  claim result.word == @word and result.posting == @posting
  claim if @is_in(a)
      and b.size <= 1 << 56
      and has_guess(b, a[@list].words, a[@list].is_broken, @posting) {
    result.is_in(b)
      and b[result.list].words == a[@list].words
      and b[result.list].is_broken == a[@list].is_broken
  }

  own = a.get(@list) else return self
  at = b.find_where(
    list => list.words == own.words
      and list.is_broken == own.is_broken
      and list.postings.has(@posting)
  ) else return self
  index = Size.of(at) else return self
  Pick { ..self, list: index }
}

spec fn has_moved(
  a: Candidates,
  b: Candidates,
  phrase: [Text],
  count: Int,
  reading: Reading,
) -> Bool {
  last = reading.last.moved(a.lists, b.lists)
  has_reading(b.lists, b.bounds, phrase, count, Reading { last, hit: reading.hit })
    and last.is_in(b.lists)
    and last.ends_guess(b.lists) == reading.last.ends_guess(a.lists)
}

proof fn same_reading(a: Candidates, b: Candidates, phrase: [Text], count: Int, reading: Reading) {
  require are_among(a, b, phrase), has_reading(a.lists, a.bounds, phrase, count, reading)

  claim has_moved(a, b, phrase, count, reading)
  decreases count

  prove every first: Pick {
    if spells(a.lists, a.bounds, first, reading.last, phrase[count - 1]) {
      spells(
        b.lists,
        b.bounds,
        first.moved(a.lists, b.lists),
        reading.last.moved(a.lists, b.lists),
        phrase[count - 1],
      )
        and reading.last.moved(a.lists, b.lists).ends_guess(b.lists)
          == reading.last.ends_guess(a.lists)
    }
  }

  prove every earlier: Reading, first: Pick {
    if has_reading(a.lists, a.bounds, phrase, count - 1, earlier)
        and follows(a.lists, a.bounds, earlier.last, first) {
      has_moved(a, b, phrase, count - 1, earlier)
        and follows(
          b.lists,
          b.bounds,
          earlier.last.moved(a.lists, b.lists),
          first.moved(a.lists, b.lists),
        )
    }
  } by {
    same_reading(a, b, phrase, count - 1, earlier)
  }
}

proof fn pairs_are_neighbors(lists: [Guesses], bounds: Bounds, phrase: [Text]) {
  claim every reading: Reading {
    if phrase.size == 2 and has_reading(lists, bounds, phrase, 2, reading) {
      page = reading.last.posting.page
      has_pair(lists, page, phrase[0], phrase[1])
        or has_joined(lists, bounds, page, phrase[0])
        or has_joined(lists, bounds, page, phrase[1])
    }
  }
}

proof fn readings_have_no_gap(lists: [Guesses], bounds: Bounds, phrase: [Text], count: Int) {
  claim every reading: Reading {
    if has_reading(lists, bounds, phrase, count, reading) {
      has_no_gap(lists, bounds, reading.last.posting.page, reading.hit)
    }
  }

  decreases count

  if count > 0 { readings_have_no_gap(lists, bounds, phrase, count - 1) }
}
