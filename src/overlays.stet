// Lays volunteers' corrections over sealed term lists. Searches and merges both get their postings
// from `Overlays.apply`, which is why a merge changes no search.
import bytes { Bytes }
import ./postings { LineNumber, PageId, Posting, Span }
import ./words { Word, certain }

// Replaces whatever overlaps `span` with `words`. With no words, it only erases.
pub data Correction { span: Span, words: List<Word> }
  where words.all(word => span.start <= word.start and word.end <= span.end)

pub Correction is Bytes { is_saved = true }

fn Correction.posting(self, word: Word) -> Posting {
  Posting { page: @span.page, line: @span.line, start: word.start, end: word.end, score: certain }
}

// The corrected spans, by their line.
type Mask { spans: Map<(PageId, LineNumber), List<Span>> = Map() }

fn Mask.hides(self, span: Span) -> Bool {
  on_line = @spans.get((span.page, span.line)) else return false
  on_line.any(corrected => corrected.overlaps(span))
}

fn Mask.add(edit self, span: Span) { @spans.get_or_insert((span.page, span.line), []).push(span) }

// `added` has the corrections' words that no later correction hides, by their term.
pub type Overlays { mask: Mask, added: Map<Text, List<Posting>> }

// `corrections` are in the order that they were made.
pub fn Overlays.of(corrections: [Correction]) -> Overlays {
  var mask = Mask {}, added = Map<Text, List<Posting>>()

  // Going from the newest back, the mask holds just the corrections that came after this one.
  for correction in reverse corrections {
    for word in correction.words {
      posting = correction.posting(word)
      if not mask.hides(posting.span()) { added.get_or_insert(word.term, []).push(posting) }
    }

    mask.add(correction.span)
  }

  Overlays { mask, added }
}

// The terms that corrections have added, which may have no sealed list.
pub fn Overlays.terms(self) -> List<Text> { @added.keys() }

// Returns the postings that a term has once the corrections are laid over its sealed ones.
pub fn Overlays.apply(self, term: Str, take sealed: List<Posting>) -> List<Posting> {
  sealed.retain(posting => not @mask.hides(posting.span()))
  if @added.get(term) is some(added) { sealed.extend(added) }
  sealed
}
