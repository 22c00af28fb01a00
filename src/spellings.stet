// How a search still finds all that it did in earlier builds.
//
// A closing soft hyphen is now read as "-". Earlier builds kept it as part of its word, both in a
// phrase and in the terms that they saved. So a word that ends in one has two *spellings*, which
// are "har" now, and "har" and the soft hyphen then. Two things follow:
//
// - A phrase is searched for in each of its spellings, and a page gets its best reading of either.
// - A guess that was saved in the earlier spelling is also found by the present one. So a search
//   looks up both spellings of each word.
import unicode
import ./words { soft_hyphen }

// Returns a phrase's words in each of its spellings. Nearly every phrase has just one.
pub fn of_phrase(typed: Str) -> List<List<Text>> {
  present = words.parse_phrase(typed)
  earlier = unicode.words(typed).flat_map(word => words.divide(words.earlier_term(word)))
  if earlier == present { [present] } else { [present, earlier] }
}

// Whether the word that ends an unbroken guess is the earlier spelling of `wanted`.
pub fn is_earlier(last_word: Str, wanted: Str) -> Bool {
  last_word.strip_suffix(soft_hyphen) == wanted
}

// Returns every word that a guess may have in place of one of a phrase's.
pub fn of_words(phrase: [Text]) -> List<Text> {
  claim are_among(result, phrase)

  phrase + phrase.map(word => word + soft_hyphen)
}

// Whether `sought` has both spellings of each of a phrase's words.
pub spec fn are_among(sought: [Text], phrase: [Text]) -> Bool {
  every word in phrase { sought.has(word) and sought.has(word + soft_hyphen) }
}
