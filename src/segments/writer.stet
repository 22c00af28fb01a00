// Writes a segment, a term list at a time.
part of segments

// About 10 KB. A longer list has a block to itself.
const postings_per_block = 1024

// A block is decoded whole, and a list costs far more than a posting. Without this limit, a
// phrase's words and their halves would lead to nearly all of a small segment.
const lists_per_block = 64

// `block` is the one that's being filled, and `size` is how many bytes come before it. `contents`
// has every list so far, including that block's.
pub type Writer {
  entries: List<BlockEntry> = [],
  size: Size = 0,
  block: Block = Block {},
  posting_count: Int = 0,
  last_term: Text? = none,
  halves: Set<Text> = Set(),
  pub readonly contents: ProofOnly<Contents> = proof_only(Contents {}),
}
  claim are_rising(@contents.lists) and @contents.is_indexed_by(@entries)
  claim @block.lists == @contents.lists[@contents.starts[@entries.size]..]
  claim @last_term == @contents.lists.last()?.term
  claim have_halves_in(@contents.lists, @halves.keys())

fn add_half(edit halves: Set<Text>, term: Str) {
  claim every half in (old halves).keys() { halves.keys().has(half) }
  claim has_half(halves.keys(), term)

  if words.first_half(term) is some(half) { _ = halves.add(half) }
}

pub fn Writer.push(edit self, take list: TermList, add: fn([u8]) fails io.Error) {
  // A lookup couldn't find a list that was out of order, so no such file may be saved.
  require if @last_term is some(last) { last < list.term }

  claim if succeeds { @contents.lists == (old @contents).lists + [list] }

  is_full =
    @posting_count + list.postings.size > postings_per_block or @block.lists.size == lists_per_block
  if is_full { @end_block(add) }
  @posting_count += list.postings.size
  @last_term = list.term
  add_half(edit @halves, list.term)
  @contents = proof_only(Contents { ..@contents, lists: @contents.lists + [list] })
  @block.lists.push(list)
}

// Adds a part to a file that has `size` bytes so far, and returns where it is.
fn append(edit size: Size, encoded: [u8], add: fn([u8]) fails io.Error) -> Extent {
  add(encoded)
  extent = Extent.of(encoded, size)
  size = extent.end()
  extent
}

fn Block.held_words(self) -> List<u32> {
  claim every list in @lists, word: Text {
    if is_held_in(word, list.term) { result.has(word_hash(word)) }
  }

  var held = Set<u32>()
  for at, list in @lists {
    invariant every done in @lists[..at], word: Text {
      if is_held_in(word, done.term) { held.has(word_hash(word)) }
    }

    if not words.is_plain(list.term) {
      held.extend(words.divide(list.term).map(word => word_hash(word)))
    }
  }

  held.keys()
}

fn Writer.end_block(edit self, add: fn([u8]) fails io.Error) {
  claim @contents.lists == (old @contents).lists, identical(@halves, old @halves)
  claim if succeeds { @block.lists.is_empty() }

  first = @block.lists.first() else return
  @entries.push(BlockEntry {
    first_term: first.term,
    extent: append(edit @size, bytes.encode(@block), add),
    held_words: @block.held_words(),
  })

  @block.lists.clear()
  @posting_count = 0
  @contents =
    proof_only(Contents { ..@contents, starts: @contents.starts + [@contents.lists.size] })
}

// A segment that has been saved. Only proofs read what it holds.
pub type Saved {
  pub readonly directory: Extent,
  pub readonly pages: ProofOnly<List<Page>>,
  pub readonly contents: ProofOnly<Contents>,
  blocks: ProofOnly<List<BlockEntry>>,
}
  claim @contents.is_laid_out(@blocks)

// Saves a segment durably. `fill` pushes its term lists, and passes `add` on to `push`.
pub fn write<E>(
  folder: io.Folder,
  name: Str,
  pages: [Page],
  lines: [Span],
  fill: fn(edit Writer, fn([u8]) fails io.Error) fails E,
) -> Saved {
  claim if succeeds {
    any io.Folder.save_with(_, _, _, durable, _) returned _ { durable }
  }

  var writer = Writer {}, directory = extents.empty
  folder.save_with(name, add => {
    fill(edit writer, add)
    writer.end_block(add)
    lines_extent = append(edit writer.size, bytes.encode(Lines { spans: lines }), add)
    halves = append(edit writer.size, bytes.encode(Halves { first: writer.halves.keys() }), add)
    listed = Directory { pages, blocks: writer.entries, lines: lines_extent, halves }
    directory = append(edit writer.size, bytes.encode(listed), add)
  })

  Saved {
    directory,
    pages: proof_only(pages),
    contents: proof_only(Contents { ..writer.contents, lines, halves: writer.halves.keys() }),
    blocks: proof_only(writer.entries),
  }
}
