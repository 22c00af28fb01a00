// Lays volunteers' corrections over sealed term lists. Searches and merges both get their postings
// from `Overlays.apply`, which is why a merge changes no search.
import bytes { Bytes }
import ./postings { LineNumber, PageId, Posting, Span }
import ./words { Word, certain }

// Replaces whatever overlaps `span` with `words`. With no words, it only erases.
pub data Correction { span: Span, words: List<Word> }
  where words.all(word => span.start <= word.start and word.end <= span.end)

pub Correction is Bytes { is_saved = true }

fn Correction.posting(self, word: Word) -> Posting {
  Posting { page: @span.page, line: @span.line, start: word.start, end: word.end, score: certain }
}

spec fn Correction.writes(self, term: Str, posting: Posting) -> Bool {
  (posting.page, posting.line, posting.score) == (@span.page, @span.line, 100)
    and any word in @words {
      word.term == term and word.start == posting.start and word.end == posting.end
    }
}

// Whether any correction from number `first` on overlaps `span`.
spec fn is_overlapped(corrections: [Correction], first: Int, span: Span) -> Bool {
  any at in 0..corrections.size { at >= first and corrections[at].span.overlaps(span) }
}

// Whether a correction from number `first` on wrote this posting, and no later one overlaps it.
spec fn is_written(corrections: [Correction], first: Int, term: Str, posting: Posting) -> Bool {
  any at in 0..corrections.size {
    at >= first
      and corrections[at].writes(term, posting)
      and not is_overlapped(corrections, at + 1, posting.span())
  }
}

// Whether a correction overlaps this posting, which hides it if it's a sealed one.
pub spec fn hides(corrections: [Correction], posting: Posting) -> Bool {
  is_overlapped(corrections, 0, posting.span())
}

// Whether this posting is a correction's own word, and no later correction overlaps it.
pub spec fn adds(corrections: [Correction], term: Str, posting: Posting) -> Bool {
  is_written(corrections, 0, term, posting)
}

spec fn lists(added: Map<Text, List<Posting>>, term: Str, posting: Posting) -> Bool {
  added.get(term) is some(list) and list.has(posting)
}

// The corrected spans, by their line.
type Mask { spans: Map<(PageId, LineNumber), List<Span>> = Map() }

fn Mask.hides(self, span: Span) -> Bool {
  on_line = @spans.get((span.page, span.line)) else return false
  on_line.any(corrected => corrected.overlaps(span))
}

fn Mask.add(edit self, span: Span) {
  claim every other: Span {
    @hides(other) == ((old self).hides(other) or span.overlaps(other))
  }

  @spans.get_or_insert((span.page, span.line), []).push(span)
}

// Adds those of a correction's words that the mask doesn't hide.
fn add_words(edit added: Map<Text, List<Posting>>, correction: Correction, mask: Mask) {
  claim every term: Text, posting: Posting {
    lists(added, term, posting)
      == (lists(old added, term, posting)
        or (correction.writes(term, posting) and not mask.hides(posting.span())))
  }

  for at, word in correction.words {
    invariant every term: Text, posting: Posting {
      lists(added, term, posting)
        == (lists(old added, term, posting)
          or (not mask.hides(posting.span()) and any done in correction.words[..at] {
            done.term == term and correction.posting(done) == posting
          }))
    }

    written = correction.posting(word)
    if not mask.hides(written.span()) { added.get_or_insert(word.term, []).push(written) }
  }
}

// `added` has the corrections' words that no later correction hides, by their term.
pub type Overlays {
  mask: Mask,
  added: Map<Text, List<Posting>>,
  pub readonly corrections: ProofOnly<List<Correction>>,
}
  claim every span: Span { @mask.hides(span) == is_overlapped(@corrections, 0, span) }
  claim every term: Text, posting: Posting {
    lists(@added, term, posting) == is_written(@corrections, 0, term, posting)
  }

// `corrections` are in the order that they were made.
pub fn Overlays.of(corrections: [Correction]) -> Overlays {
  claim result.corrections == corrections

  var mask = Mask {}, added = Map<Text, List<Posting>>()

  // Going from the newest back, the mask holds just the corrections that came after this one.
  for at, correction in reverse corrections {
    invariant every span: Span { mask.hides(span) == is_overlapped(corrections, at, span) }
    invariant every term: Text, posting: Posting {
      lists(added, term, posting) == is_written(corrections, at, term, posting)
    }

    add_words(edit added, correction, mask)
    mask.add(correction.span)
  }

  Overlays { mask, added, corrections: proof_only(corrections) }
}

// The terms that corrections have added, which may have no sealed list.
pub fn Overlays.terms(self) -> List<Text> {
  claim every term: Text, posting: Posting {
    if is_written(@corrections, 0, term, posting) { result.has(term) }
  }

  @added.keys()
}

// Returns the postings that a term has once the corrections are laid over its sealed ones.
pub fn Overlays.apply(self, term: Str, take sealed: List<Posting>) -> List<Posting> {
  claim every posting: Posting {
    result.has(posting)
      == (((old sealed).has(posting) and not is_overlapped(@corrections, 0, posting.span()))
        or is_written(@corrections, 0, term, posting))
  }

  // Where the newest correction lies, there's nothing to be found but its own words.
  claim if @corrections.last() is some(newest) {
    every posting in result {
      if newest.span.overlaps(posting.span()) { newest.writes(term, posting) }
    }
  }

  sealed.retain(posting => not @mask.hides(posting.span()))
  if @added.get(term) is some(added) { sealed.extend(added) }
  sealed
}
