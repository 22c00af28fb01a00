// What a store held when a command opened it. Searches and merges are both proved against this.
import ./overlays { Correction }
import ./postings { PageId, Posting }
import ./scans { Page }
import ./segments { Files, Segment }

// `pages` has every segment's pages, indexed by their ids, with the lines that corrections added.
pub data Snapshot { segments: List<Segment>, pages: List<Page>, corrections: List<Correction> }

// Whether the segments are laid out as they're written, and each part that has been read is the one
// that `files` has. Every claim about what's read supposes that.
pub spec fn Snapshot.is_read_from(self, files: Files) -> Bool {
  segments.reads_agree(files) and every segment in @segments { segment.is_sound(files) }
}

// A posting is visible if some segment has it and no correction hides it, or if a correction adds
// it.
pub spec fn Snapshot.is_visible(self, files: Files, term: Str, posting: Posting) -> Bool {
  (segments.is_sealed(@segments, files, term, posting)
      and not overlays.hides(@corrections, posting))
    or overlays.adds(@corrections, term, posting)
}

// Drops the segments and corrections that have nothing on this page. The pages keep their ids.
pub fn Snapshot.narrow_to(edit self, page: PageId) {
  name = @pages[page].name
  @segments.retain(segment => segment.pages.any(sealed => sealed.name == name))
  @corrections.retain(made => made.span.page == page)
}
