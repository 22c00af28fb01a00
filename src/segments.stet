// A segment is a sealed file that has the term lists of some pages:
//
//     block  block  …  lines  halves  directory
//
// A block is a run of term lists, in the order of their terms. The directory names the pages, and
// says enough of each block that looking up a word reads just those that hold it. `lines` has each
// line's start and end, since the guesses that reached those may have been hidden and merged away.
// `halves` has the first half of each broken word, so that a search knows which halves to look up.
import bytes { Bytes }
import crc
import io
import ./bounds { Bounds, Mark }
import ./extents { Damaged, Extent }
import ./lookups
import ./postings { PageId, Posting, Span }
import ./scans { Page }
import ./words

// About 10 KB. A longer list has a block to itself.
const postings_per_block = 1024

// A block is decoded whole, and a list costs far more than a posting. Without this limit, a
// phrase's words and their halves would lead to nearly all of a small segment.
const lists_per_block = 64

pub data TermList { term: Text, postings: List<Posting> }

data Block { lists: List<TermList> = [] }

// `held_words` has a hash of each word in the block's terms that have dashes or accents or are
// broken, since the order of the terms doesn't lead to those. Every command reads the directory,
// and hashes are faster to read than texts. It's none if an earlier build wrote the block, which
// may then hold any word.
data BlockEntry { first_term: Text, extent: Extent, held_words: List<u32>? = none }

data Lines { spans: List<Span> }

data Halves { first: List<Text> }

// `lines` and `halves` are none if an earlier build wrote the segment.
data Directory {
  pages: List<Page>,
  blocks: List<BlockEntry>,
  lines: Extent? = none,
  halves: Extent? = none,
}

Block is Bytes { is_saved = true }
Lines is Bytes { is_saved = true }
Halves is Bytes { is_saved = true }
Directory is Bytes { is_saved = true }

// Earlier builds' hashes were of words with their accents, so they can't rule a block out.
BlockEntry is Bytes { removed = ["joined_words"] }

claim every block: Block { bytes.try_decode<Block>(bytes.encode(block)) == block }
claim every lines: Lines { bytes.try_decode<Lines>(bytes.encode(lines)) == lines }
claim every halves: Halves { bytes.try_decode<Halves>(bytes.encode(halves)) == halves }
claim every listed: Directory { bytes.try_decode<Directory>(bytes.encode(listed)) == listed }

pub spec fn are_rising(lists: [TermList]) -> Bool {
  every i in 0..lists.size, j in 0..lists.size {
    if i < j { lists[i].term < lists[j].term }
  }
}

pub spec fn has_posting(lists: [TermList], term: Str, posting: Posting) -> Bool {
  any list in lists { list.term == term and list.postings.has(posting) }
}

// These hashes are saved, so this can't change.
fn word_hash(word: Str) -> u32 { crc.crc32c(0, word) }

spec fn BlockEntry.may_list(self, word: Str) -> Bool {
  listed = @held_words else return true
  listed.has(word_hash(word))
}

spec fn is_held_in(word: Text, term: Str) -> Bool {
  not words.is_plain(term) and words.divide(term).has(word)
}

fn Block.held_words(self) -> List<u32> {
  claim every list in @lists, word: Text {
    if is_held_in(word, list.term) { result.has(word_hash(word)) }
  }

  var held = Set<u32>()
  for at, list in @lists {
    invariant every done in @lists[..at], word: Text {
      if is_held_in(word, done.term) { held.has(word_hash(word)) }
    }

    if not words.is_plain(list.term) {
      held.extend(words.divide(list.term).map(word => word_hash(word)))
    }
  }

  held.keys()
}

// What a segment's file holds, for proofs. Block i has the lists from `starts[i]` up to
// `starts[i + 1]`.
pub spec data Contents {
  lists: List<TermList> = [],
  starts: List<Int> = [0],
  lines: List<Span>? = none,
  halves: List<Text> = [],
}

spec fn any_posting_reaches(lists: [TermList], mark: Mark) -> Bool {
  any list in lists, posting in list.postings { bounds.reaches(posting.span(), mark) }
}

pub spec fn Contents.reaches(self, mark: Mark) -> Bool {
  if @lines is some(spans) {
    bounds.any_reaches(spans, mark)
  } else {
    any_posting_reaches(@lists, mark)
  }
}

// Whether `entries` are the directory of the blocks, none of which is empty.
spec fn Contents.is_indexed_by(self, entries: [BlockEntry]) -> Bool {
  @starts.size == entries.size + 1
    and @starts[0] == 0
    and (every start in @starts { 0 <= start <= @lists.size })
    and (every i in 0..@starts.size, j in 0..@starts.size {
      if i < j { @starts[i] < @starts[j] }
    })
    and (every i, entry in entries {
      @lists.get(@starts[i]) is some(first) and first.term == entry.first_term
    })
    and @has_words_listed_in(entries)
}

spec fn Contents.has_words_listed_in(self, entries: [BlockEntry]) -> Bool {
  opaque
  every i in 0..min(entries.size, @starts.size - 1), at in 0..@lists.size, word: Text {
    if @starts[i] <= at < @starts[i + 1] and is_held_in(word, @lists[at].term) {
      entries[i].may_list(word)
    }
  }
}

pub spec fn has_half(halves: [Text], term: Str) -> Bool {
  if words.first_half(term) is some(half) { halves.has(half) }
}

spec fn have_halves_in(lists: [TermList], halves: [Text]) -> Bool {
  opaque
  every list in lists { has_half(halves, list.term) }
}

// Whether the lists are in order, each is in one of the blocks, and their halves are listed.
spec fn Contents.is_laid_out(self, entries: [BlockEntry]) -> Bool {
  are_rising(@lists)
    and @is_indexed_by(entries)
    and @starts.last() == @lists.size
    and have_halves_in(@lists, @halves)
}

spec fn Contents.is_block(self, index: Int, lists: [TermList]) -> Bool {
  @starts.get(index) is some(start)
    and @starts.get(index + 1) is some(end)
    and 0 <= start <= end <= @lists.size
    and lists == @lists[start..end]
}

// What the segment files hold, by their names. A proof can't see into a file, so the claims about
// reading are made for any Files that the reads agree with.
pub spec data Files { contents: SpecMap<Text, Contents> }

pub spec fn Files.of(self, segment: Segment) -> Contents {
  @contents.get(segment.name) else Contents {}
}

pub spec fn reads_agree(files: Files) -> Bool {
  (every Segment.read_block(segment, index) returned block {
    files.of(segment).is_block(index, block.lists)
  })
    and (every Segment.read_halves(segment) returned halves { files.of(segment).halves == halves })
    and every Segment.read_lines(segment) returned lines { files.of(segment).lines == lines }
}

// `block` is the one that's being filled, and `size` is how many bytes come before it. `contents`
// has every list so far, including that block's.
pub type Writer {
  entries: List<BlockEntry> = [],
  size: Size = 0,
  block: Block = Block {},
  posting_count: Int = 0,
  last_term: Text? = none,
  halves: Set<Text> = Set(),
  pub readonly contents: ProofOnly<Contents> = proof_only(Contents {}),
}
  claim are_rising(@contents.lists) and @contents.is_indexed_by(@entries)
  claim @block.lists == @contents.lists[@contents.starts[@entries.size]..]
  claim @last_term == @contents.lists.last()?.term
  claim have_halves_in(@contents.lists, @halves.keys())

fn add_half(edit halves: Set<Text>, term: Str) {
  claim every half in (old halves).keys() { halves.keys().has(half) }
  claim has_half(halves.keys(), term)

  if words.first_half(term) is some(half) { _ = halves.add(half) }
}

pub fn Writer.push(edit self, take list: TermList, add: fn([u8]) fails io.Error) {
  // A lookup couldn't find a list that was out of order, so no such file may be saved.
  require if @last_term is some(last) { last < list.term }

  claim if succeeds { @contents.lists == (old @contents).lists + [list] }

  is_full =
    @posting_count + list.postings.size > postings_per_block or @block.lists.size == lists_per_block
  if is_full { @end_block(add) }
  @posting_count += list.postings.size
  @last_term = list.term
  add_half(edit @halves, list.term)
  @contents = proof_only(Contents { ..@contents, lists: @contents.lists + [list] })
  @block.lists.push(list)
}

// Adds a part to a file that has `size` bytes so far, and returns where it is.
fn append(edit size: Size, encoded: [u8], add: fn([u8]) fails io.Error) -> Extent {
  add(encoded)
  extent = Extent.of(encoded, size)
  size = extent.end()
  extent
}

fn Writer.end_block(edit self, add: fn([u8]) fails io.Error) {
  claim @contents.lists == (old @contents).lists, identical(@halves, old @halves)
  claim if succeeds { @block.lists.is_empty() }

  first = @block.lists.first() else return
  @entries.push(BlockEntry {
    first_term: first.term,
    extent: append(edit @size, bytes.encode(@block), add),
    held_words: @block.held_words(),
  })

  @block.lists.clear()
  @posting_count = 0
  @contents =
    proof_only(Contents { ..@contents, starts: @contents.starts + [@contents.lists.size] })
}

// A segment that has been saved. Only proofs read what it holds.
pub type Saved {
  pub readonly directory: Extent,
  pub readonly pages: ProofOnly<List<Page>>,
  pub readonly contents: ProofOnly<Contents>,
  blocks: ProofOnly<List<BlockEntry>>,
}
  claim @contents.is_laid_out(@blocks)

// Saves a segment durably. `fill` pushes its term lists, and passes `add` on to `push`.
pub fn write<E>(
  folder: io.Folder,
  name: Str,
  pages: [Page],
  lines: [Span],
  fill: fn(edit Writer, fn([u8]) fails io.Error) fails E,
) -> Saved {
  claim if succeeds {
    any io.Folder.save_with(_, _, _, durable, _) returned _ { durable }
  }

  var writer = Writer {}, directory = extents.empty
  folder.save_with(name, add => {
    fill(edit writer, add)
    writer.end_block(add)
    lines_extent = append(edit writer.size, bytes.encode(Lines { spans: lines }), add)
    halves = append(edit writer.size, bytes.encode(Halves { first: writer.halves.keys() }), add)
    listed = Directory { pages, blocks: writer.entries, lines: lines_extent, halves }
    directory = append(edit writer.size, bytes.encode(listed), add)
  })

  Saved {
    directory,
    pages: proof_only(pages),
    contents: proof_only(Contents { ..writer.contents, lines, halves: writer.halves.keys() }),
    blocks: proof_only(writer.entries),
  }
}

// The file isn't held open, since a store may have more segments than a program may have open
// files.
pub type Segment {
  folder: read io.Folder,
  name: Text,
  pub readonly pages: List<Page>,
  blocks: List<BlockEntry>,
  lines: Extent? = none,
  halves: Extent? = none,
}

pub fn open(folder: io.Folder, name: Str, directory: Extent) -> Segment {
  Directory { pages, blocks, lines, halves } = bytes.try_decode<Directory>(
    directory.read(folder, name)
  ) else fail extents.damaged(folder, name)
  Segment { folder, name, pages, blocks, lines, halves }
}

// Whether the segment has all that this build would write.
pub fn Segment.is_up_to_date(self) -> Bool {
  @lines is not none and @blocks.all(entry => entry.held_words is not none)
}

// Whether the segment's file is laid out as `write` leaves one.
pub spec fn Segment.is_sound(self, files: Files) -> Bool { files.of(self).is_laid_out(@blocks) }

// Whether this segment is the one that was saved, read back with nothing changed.
pub spec fn Segment.is_read_back(self, saved: Saved, files: Files) -> Bool {
  claim if result { @is_sound(files) }

  @pages == saved.pages and @blocks == saved.blocks and files.of(self) == saved.contents
}

pub spec fn are_sound(all: [Segment], files: Files) -> Bool {
  every segment in all { segment.is_sound(files) }
}

pub spec fn is_sealed(all: [Segment], files: Files, term: Str, posting: Posting) -> Bool {
  any segment in all { has_posting(files.of(segment).lists, term, posting) }
}

fn Segment.read_block(self, index: Int) -> Block {
  bytes.try_decode<Block>(@blocks[index].extent.read(@folder, @name))
    else fail extents.damaged(@folder, @name)
}

pub fn Segment.read_lines(self) -> List<Span>? {
  extent = try @lines
  Lines { spans } =
    bytes.try_decode<Lines>(extent.read(@folder, @name)) else fail extents.damaged(@folder, @name)
  spans
}

// Returns the first half of each broken word. Earlier builds kept no closing hyphens, or else
// listed the halves with their accents.
pub fn Segment.read_halves(self) -> List<Text> {
  extent = @halves else return []
  Halves { first } =
    bytes.try_decode<Halves>(extent.read(@folder, @name)) else fail extents.damaged(@folder, @name)
  first.map(half => words.without_accents(half))
}

fn cover_postings(edit known: Bounds, lists: [TermList], only_page: PageId?) {
  claim if only_page is none {
    every mark: Mark {
      known.reaches(mark) == ((old known).reaches(mark) or any_posting_reaches(lists, mark))
    }
  }

  for list in lists {
    for posting in list.postings {
      if only_page is none or only_page == posting.page { known.cover(posting.span()) }
    }
  }
}

fn cover_spans(edit known: Bounds, spans: [Span], only_page: PageId?) {
  claim if only_page is none {
    every mark: Mark {
      known.reaches(mark) == ((old known).reaches(mark) or bounds.any_reaches(spans, mark))
    }
  }

  for span in spans {
    if only_page is none or only_page == span.page { known.cover(span) }
  }
}

// Adds the segment's lines to `known`. If an earlier build wrote it, that takes reading every
// block.
pub fn Segment.cover_lines(self, edit known: Bounds, only_page: PageId?) {
  claim if succeeds { Extent.read never failed }
  claim every files: Files {
    if succeeds and only_page is none and reads_agree(files) and @is_sound(files) {
      every mark: Mark {
        known.reaches(mark) == ((old known).reaches(mark) or files.of(self).reaches(mark))
      }
    }
  }

  if @read_lines() is some(spans) {
    cover_spans(edit known, spans, only_page)
    return
  }

  for index in 0..@blocks.size {
    invariant every files: Files {
      if only_page is none and reads_agree(files) and @is_sound(files) {
        contents = files.of(self)
        every mark: Mark {
          known.reaches(mark)
            == ((old known).reaches(mark)
              or any_posting_reaches(contents.lists[..contents.starts[index]], mark))
        }
      }
    }

    cover_postings(edit known, @read_block(index).lists, only_page)
  }
}

// Words to look up. A long phrase and its halves make hundreds, so they're kept in sets too.
pub type Lookup { pub readonly sought: List<Text>, words: Set<Text>, hashes: Set<u32> }
  claim every word: Text { @words.has(word) == @sought.has(word) }
  claim every word in @sought { @hashes.has(word_hash(word)) }

pub fn Lookup.new(sought: [Text]) -> Lookup {
  claim result.sought == sought

  Lookup { sought, words: Set.of(sought), hashes: Set.of(sought.map(word => word_hash(word))) }
}

pub fn Lookup.wants(self, term: Str) -> Bool {
  claim result == lookups.holds_any(term, @sought)

  // It's faster not to copy a plain term.
  if words.is_plain(term) {
    @words.has(term)
  } else {
    words.divide(term).any(word => @words.has(word))
  }
}

fn Segment.is_in_range(self, index: Int, word: Str) -> Bool {
  @blocks[index].first_term <= word
    and (index + 1 == @blocks.size or word < @blocks[index + 1].first_term)
}

fn Segment.may_hold(self, index: Int, lookup: Lookup) -> Bool {
  require 0 <= index < @blocks.size

  claim result or every word in lookup.sought {
    not @is_in_range(index, word) and not @blocks[index].may_list(word)
  }

  held = @blocks[index].held_words else return true
  lookup.sought.any(word => @is_in_range(index, word)) or held.any(hash => lookup.hashes.has(hash))
}

// Returns the lists of the terms that hold any of the words.
pub fn Segment.lists_for(self, lookup: Lookup) -> List<TermList> {
  claim every files: Files {
    if succeeds and reads_agree(files) and @is_sound(files) {
      every term: Text, posting: Posting {
        has_posting(result, term, posting)
          == (lookups.holds_any(term, lookup.sought)
            and has_posting(files.of(self).lists, term, posting))
      }
    }
  }

  var found = List<TermList>()
  for index in 0..@blocks.size {
    invariant every files: Files {
      if reads_agree(files) and @is_sound(files) {
        contents = files.of(self)
        every list: TermList {
          found.has(list)
            == (contents.lists[..contents.starts[index]].has(list)
              and lookups.holds_any(list.term, lookup.sought))
        }
      }
    }

    if not @may_hold(index, lookup) { continue }

    var lists = @read_block(index).lists
    lists.retain(list => lookup.wants(list.term))
    found.append(lists)
  }

  found
}

// Goes through a segment's lists in order, with one block in memory. `unread` is the rest of that
// block, last first.
pub type Cursor { segment: read Segment, next_block: Size, unread: List<TermList> }

// How many lists the cursor has returned.
spec fn Cursor.position(self, files: Files) -> Int {
  (files.of(@segment).starts.get(@next_block) else 0) - @unread.size
}

pub spec fn Cursor.is_sound(self, files: Files) -> Bool {
  lists = files.of(@segment).lists
  at = @position(files)
  @segment.is_sound(files)
    and @next_block <= @segment.blocks.size
    and at >= 0
    and every i, list in @unread { lists.get(at + @unread.size - 1 - i) == list }
}

// The lists that the cursor has yet to return.
pub spec fn Cursor.remaining(self, files: Files) -> [TermList] {
  claim if @is_sound(files) { are_rising(result) }

  lists = files.of(@segment).lists
  at = @position(files)
  if 0 <= at <= lists.size { lists[at..] } else { [] }
}

pub fn Segment.cursor(self) -> Cursor {
  claim every files: Files {
    if @is_sound(files) {
      result.is_sound(files) and result.remaining(files) == files.of(self).lists
    }
  }

  Cursor { segment: self, next_block: 0, unread: [] }
}

pub fn Cursor.next(edit self) -> TermList? {
  claim every files: Files {
    if succeeds and reads_agree(files) and (old self).is_sound(files) {
      before = (old self).remaining(files)
      @is_sound(files)
        and if result is some(list) {
          before == [list] + @remaining(files)
        } else {
          before.is_empty() and @remaining(files).is_empty()
        }
    }
  }

  if @unread.is_empty() and @next_block < @segment.blocks.size {
    @unread = @segment.read_block(@next_block).lists
    @unread.reverse()
    @next_block += 1
  }

  @unread.pop()
}
