// Words as people and the text reader write them, and the terms that they're indexed under.
import unicode

// A place along a line, in whatever unit the text reader uses.
pub type Position = Int where it >= 0

// How sure the text reader is of a word.
pub const certain = 100
pub type Score = Int where 0 <= it <= certain

// A term that was read from `start` up to `end`, where the next word would start.
pub data Word { term: Text, start: Position, end: Position } where start < end

// Signs count too. The first test only saves time.
fn is_punctuation(c: Char) -> Bool { c is not 'a'..='z' and unicode.is_punctuation_or_symbol(c) }

fn without_punctuation(word: Str) -> Str { unicode.trim_where(word, is_punctuation) }

pub const soft_hyphen = "\u{ad}"
const other_hyphens: List<Text> = ["¬", soft_hyphen, "\u{2010}"]

// Returns the term for a word, which ignores its case and the punctuation around it. A word that's
// all punctuation, such as "&", is kept whole, and a broken one ends in "-", whichever hyphen it
// had. Accents are kept too, for `show`.
//
// Terms are saved, so a change here makes words in existing stores impossible to find.
pub fn term(word: Str) -> Text {
  if word.is_ascii() { return earlier_term(word) }  // This only saves time.

  for hyphen in other_hyphens {
    stem = word.strip_suffix(hyphen) else continue
    usual = earlier_term("{stem}-")
    if is_broken(usual) { return usual }
  }

  earlier_term(word)
}

// The term as earlier builds made it, when only "-" broke a word.
pub fn earlier_term(word: Str) -> Text {
  bare = without_punctuation(word)
  key = unicode.name_key(if bare.is_empty() { word } else { bare }).replace("’", "'")
  (_, closing) = unicode.split_suffix_where(word, is_punctuation)
  if closing == "-" and not is_all_punctuation(key) { "{key}-" } else { key }
}

// Marks are allowed, since a term has some rare signs as a sign and a mark.
fn is_all_punctuation(term: Str) -> Bool {
  term.chars.all(c => is_punctuation(c) or unicode.category(c) is :nonspacing_mark | :spacing_mark)
}

// Whether a term's last word may go on in the next line.
pub fn is_broken(term: Str) -> Bool { term.ends_with("-") and not is_all_punctuation(term) }

fn is_mark(c: Char) -> Bool {
  unicode.category(c) is :nonspacing_mark | :spacing_mark | :enclosing_mark
}

// Returns the letter from a to z that a character is, with or without accents.
fn latin_letter(c: Char) -> Char? {
  var codes = List<Int>()
  unicode.push_nfd_codes(edit codes, c)
  first = try Char.of(try u32.of(try codes.first()))
  if first is 'a'..='z' { first } else { none }
}

// Drops the marks on the letters a to z. A term has no capitals.
pub fn without_accents(term: Str) -> Text {
  claim never panics
  claim terminates

  if term.is_ascii() { return term }  // This only saves time.

  var bare = "", is_on_letter = false
  for c in term.chars {
    invariant bare.size + _rest.size <= term.size

    if is_on_letter and is_mark(c) { continue }

    letter = latin_letter(c)
    bare.push_char(letter else c)
    is_on_letter = letter is not none
  }

  bare
}

// A longer dash is several of these, and a hyphen that's left over goes with the punctuation.
const dashes: List<Text> = ["—", "–", "--"]

// Returns what comes before and after the first dash.
fn cut_at_dash(text: Str) -> (Str, Str?) {
  for at, byte in text.bytes {
    // Each dash begins with one of these. A search of an old store looks through every term.
    if byte != '-' and byte != 0xe2 { continue }

    for dash in dashes {
      if text[at..].strip_prefix(dash) is some(after) { return (text[..at], after) }
    }
  }

  (text, none)
}

fn has_dash(term: Str) -> Bool { cut_at_dash(term).1 is not none }

fn has_accent(term: Str) -> Bool { not term.is_ascii() and without_accents(term) != term }

// Whether a term is just one word, spelled as it's searched for, as most are.
pub fn is_plain(term: Str) -> Bool {
  not has_dash(term) and not is_broken(term) and not has_accent(term)
}

// Returns the words that a term holds, in order and without their accents. It's the term that's
// divided, and not the word as it was printed, since that's all that a store keeps.
//
// A segment's directory saves these words, so a change here can hide them too.
pub fn divide(term: Str) -> List<Text> {
  claim terminates
  claim not result.is_empty()
  claim if is_plain(term) { result == [term] }

  if not has_dash(term) {
    return [without_accents(if is_broken(term) { term.trim_suffix("-") } else { term })]
  }

  var pieces = List<Text>(), rest: Str? = term
  while rest is some(text) {
    decreases if rest is some(left) { left.size + 1 } else { 0 }

    (piece, after) = cut_at_dash(text)
    bare = without_punctuation(piece)
    if not bare.is_empty() { pieces.push(without_accents(bare)) }
    rest = after
  }

  if pieces.is_empty() { [term] } else { pieces }
}

// Returns the last word of a broken term. A segment saves these too.
pub fn first_half(term: Str) -> Text? {
  if is_broken(term) { copy divide(term).last() } else { none }
}

// Returns what has to start the next line for `first` to be read as `word`, with or without the
// hyphen.
pub fn second_half(word: Str, first: Str) -> Str? {
  claim if result is some(second) { word == first + second or word == first + "-" + second }
  claim every second: Text {
    if not second.is_empty()
        and not second.starts_with("-")
        and (word == first + second or word == first + "-" + second) {
      result == second
    }
  }

  second = (try word.strip_prefix(first)).trim_prefix("-")
  if second.is_empty() { none } else { second }
}

pub fn parse_phrase(typed: Str) -> List<Text> {
  unicode.words(typed).flat_map(word => divide(term(word)))
}
