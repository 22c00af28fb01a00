// What a store holds for a search to match. Searches and merges are both proved against this.
import ./overlays { Correction }
import ./postings { Posting }
import ./segments { Files, Segment }

// A posting is visible if some segment has it and no correction hides it, or if a correction adds
// it.
pub spec fn is_visible(
  sources: [Segment],
  corrections: [Correction],
  files: Files,
  term: Str,
  posting: Posting,
) -> Bool {
  (segments.is_sealed(sources, files, term, posting) and not overlays.hides(corrections, posting))
    or overlays.adds(corrections, term, posting)
}
