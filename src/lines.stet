// Which of a page's lines a correction may name, and the lines that corrections add.
import ./overlays { Correction }
import ./postings { LineNumber }
import ./scans { Page }
import ./words { Word }

// Only the line just after the last can be added, and only by writing words on it.
pub fn may_correct(page: Page, line: LineNumber, new_words: [Word]) -> Bool {
  line <= page.line_count or (line - 1 == page.line_count and not new_words.is_empty())
}

// Whether `pages` are the sealed ones, each ending at the last line that was sealed or corrected.
pub spec fn are_extended(pages: [Page], sealed: [Page], corrections: [Correction]) -> Bool {
  pages.size == sealed.size and every id, page in pages {
    page.name == sealed[id].name
      and page.line_count >= sealed[id].line_count
      and (every made in corrections { made.span.page != id or made.span.line <= page.line_count })
      and (page.line_count == sealed[id].line_count
        or any made in corrections { made.span.page == id and made.span.line == page.line_count })
  }
}

// Until a merge seals it, an added line is recorded only by the corrections that name it.
pub fn extended(take pages: List<Page>, corrections: [Correction]) -> List<Page> {
  claim are_extended(result, old pages, corrections)

  // A merge leaves no corrections, so its pages end just where they did before it.
  claim if corrections.is_empty() { result == old pages }

  for correction in corrections {
    edit page = pages[correction.span.page]
    page.line_count = max(page.line_count, correction.span.line)
  }

  pages
}
