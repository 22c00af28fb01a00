// Which words a search looks up, so as to get every guess that a reading could use.
import ./words { divide, second_half }

// Whether a term holds any of these words.
pub spec fn holds_any(term: Str, sought: [Text]) -> Bool {
  any word in divide(term) { sought.has(word) }
}

// Whether `sought` has both halves of each of the phrase's words that `first` could begin.
pub spec fn has_halves(sought: [Text], phrase: [Text], first: Text) -> Bool {
  every word in phrase {
    if second_half(word, first) is some(second) { sought.has(first) and sought.has(second) }
  }
}

// Returns a phrase's words, and the halves of those that begin with one of `first_halves`.
pub fn with_halves(phrase: [Text], first_halves: [Text]) -> List<Text> {
  claim every word in phrase { result.has(word) }
  claim every first in first_halves { has_halves(result, phrase, first) }

  var sought = Set.of(phrase)
  for done, first in first_halves {
    for at, word in phrase {
      invariant every earlier in first_halves[..done] { has_halves(sought.keys(), phrase, earlier) }
      invariant has_halves(sought.keys(), phrase[..at], first)

      second = second_half(word, first) else continue
      _ = sought.add(first)
      _ = sought.add(second)
    }
  }

  sought.keys()
}
