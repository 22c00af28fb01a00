// The proofs' picture of a segment's file. None of this is built.
part of segments

pub spec fn are_rising(lists: [TermList]) -> Bool {
  every i in 0..lists.size, j in 0..lists.size {
    if i < j { lists[i].term < lists[j].term }
  }
}

pub spec fn has_posting(lists: [TermList], term: Str, posting: Posting) -> Bool {
  any list in lists { list.term == term and list.postings.has(posting) }
}

spec fn BlockEntry.may_list(self, word: Str) -> Bool {
  listed = @held_words else return true
  listed.has(word_hash(word))
}

spec fn is_held_in(word: Text, term: Str) -> Bool {
  not words.is_plain(term) and words.divide(term).has(word)
}

// What a segment's file holds, for proofs. Block i has the lists from `starts[i]` up to
// `starts[i + 1]`.
pub spec data Contents {
  lists: List<TermList> = [],
  starts: List<Int> = [0],
  lines: List<Span>? = none,
  halves: List<Text> = [],
}

pub spec fn any_posting_reaches(lists: [TermList], mark: Mark) -> Bool {
  any list in lists, posting in list.postings { bounds.reaches(posting.span(), mark) }
}

pub spec fn Contents.reaches(self, mark: Mark) -> Bool {
  if @lines is some(spans) {
    bounds.any_reaches(spans, mark)
  } else {
    any_posting_reaches(@lists, mark)
  }
}

// Whether `entries` are the directory of the blocks, none of which is empty.
spec fn Contents.is_indexed_by(self, entries: [BlockEntry]) -> Bool {
  @starts.size == entries.size + 1
    and @starts[0] == 0
    and (every start in @starts { 0 <= start <= @lists.size })
    and (every i in 0..@starts.size, j in 0..@starts.size {
      if i < j { @starts[i] < @starts[j] }
    })
    and (every i, entry in entries {
      @lists.get(@starts[i]) is some(first) and first.term == entry.first_term
    })
    and @has_words_listed_in(entries)
}

spec fn Contents.has_words_listed_in(self, entries: [BlockEntry]) -> Bool {
  opaque
  every i in 0..min(entries.size, @starts.size - 1), at in 0..@lists.size, word: Text {
    if @starts[i] <= at < @starts[i + 1] and is_held_in(word, @lists[at].term) {
      entries[i].may_list(word)
    }
  }
}

pub spec fn has_half(halves: [Text], term: Str) -> Bool {
  if words.first_half(term) is some(half) { halves.has(half) }
}

spec fn have_halves_in(lists: [TermList], halves: [Text]) -> Bool {
  opaque
  every list in lists { has_half(halves, list.term) }
}

// Whether the lists are in order, each is in one of the blocks, and their halves are listed.
spec fn Contents.is_laid_out(self, entries: [BlockEntry]) -> Bool {
  are_rising(@lists)
    and @is_indexed_by(entries)
    and @starts.last() == @lists.size
    and have_halves_in(@lists, @halves)
}

spec fn Contents.is_block(self, index: Int, lists: [TermList]) -> Bool {
  @starts.get(index) is some(start)
    and @starts.get(index + 1) is some(end)
    and 0 <= start <= end <= @lists.size
    and lists == @lists[start..end]
}

// What the segment files hold, by their names. A proof can't see into a file, so the claims about
// reading are made for any Files that the reads agree with.
pub spec data Files { contents: SpecMap<Text, Contents> }

pub spec fn Files.of(self, segment: Segment) -> Contents {
  @contents.get(segment.name) else Contents {}
}

pub spec fn reads_agree(files: Files) -> Bool {
  (every Segment.read_block(segment, index) returned block {
    files.of(segment).is_block(index, block.lists)
  })
    and (every Segment.read_halves(segment) returned halves { files.of(segment).halves == halves })
    and every Segment.read_lines(segment) returned lines { files.of(segment).lines == lines }
}

// Whether the segment's file is laid out as `write` leaves one.
pub spec fn Segment.is_sound(self, files: Files) -> Bool { files.of(self).is_laid_out(@blocks) }

// Whether this segment is the one that was saved, read back with nothing changed.
pub spec fn Segment.is_read_back(self, saved: Saved, files: Files) -> Bool {
  claim if result { @is_sound(files) }

  @pages == saved.pages and @blocks == saved.blocks and files.of(self) == saved.contents
}

pub spec fn is_sealed(all: [Segment], files: Files, term: Str, posting: Posting) -> Bool {
  any segment in all { has_posting(files.of(segment).lists, term, posting) }
}
