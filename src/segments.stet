// A segment is a sealed file that has the term lists of some pages:
//
//     block  block  …  directory
//
// A block is a run of term lists, in the order of their terms. The directory names the pages, and
// has each block's first term, so that looking up a term reads just one block.
import bytes { Bytes }
import io
import ./extents { Damaged, Extent }
import ./postings { Posting }
import ./scans { Page }

// About 10 KB. A longer list has a block to itself.
const postings_per_block = 1024

pub data TermList { term: Text, postings: List<Posting> }

data Block { lists: List<TermList> = [] }
data BlockEntry { first_term: Text, extent: Extent }
data Directory { pages: List<Page>, blocks: List<BlockEntry> }

Block is Bytes { is_saved = true }
Directory is Bytes { is_saved = true }

// `block` is the one that's being filled, and `size` is how many bytes come before it.
type Writer {
  entries: List<BlockEntry> = [],
  size: Size = 0,
  block: Block = Block {},
  posting_count: Int = 0,
}

fn Writer.push(edit self, take list: TermList, add: fn([u8]) fails io.Error) {
  if @posting_count + list.postings.size > postings_per_block { @end_block(add) }
  @posting_count += list.postings.size
  @block.lists.push(list)
}

fn Writer.end_block(edit self, add: fn([u8]) fails io.Error) {
  first = @block.lists.first() else return
  encoded = bytes.encode(@block)
  add(encoded)
  @entries.push(BlockEntry { first_term: first.term, extent: Extent.of(encoded, @size) })
  @size += encoded.size
  @block.lists.clear()
  @posting_count = 0
}

// Saves a segment durably, and returns where its directory is. `next_list` gives the term lists in
// rising order of their terms, and then none.
pub fn write<E>(path: Path, pages: [Page], next_list: fn() -> TermList? fails E) -> Extent {
  var writer = Writer {}, directory = List<u8>()
  io.save_with(path, add => {
    while next_list() is some(list) { writer.push(list, add) }
    writer.end_block(add)
    directory = bytes.encode(Directory { pages, blocks: writer.entries })
    add(directory)
  })

  Extent.of(directory, writer.size)
}

// The file isn't held open, since a store may have more segments than a program may have open
// files.
pub type Segment { path: Path, pub readonly pages: List<Page>, blocks: List<BlockEntry> }

pub fn open(path: Path, directory: Extent) -> Segment {
  Directory { pages, blocks } =
    bytes.try_decode<Directory>(directory.read(path)) else fail extents.damaged(path)
  Segment { path, pages, blocks }
}

fn Segment.read_block(self, index: Int) -> Block {
  bytes.try_decode<Block>(@blocks[index].extent.read(@path)) else fail extents.damaged(@path)
}

pub fn Segment.postings(self, term: Str) -> List<Posting> {
  blocks_up_to_term = @blocks.partition_point(entry => entry.first_term <= term)
  if blocks_up_to_term == 0 { return [] }

  for list in take @read_block(blocks_up_to_term - 1).lists {
    if list.term == term { return list.postings }
  }

  []
}

// Goes through a segment's lists in order, with one block in memory. `unread` is the rest of that
// block, last first.
pub type Cursor { segment: read Segment, next_block: Size, unread: List<TermList> }

pub fn Segment.cursor(self) -> Cursor { Cursor { segment: self, next_block: 0, unread: [] } }

pub fn Cursor.next(edit self) -> TermList? {
  if @unread.is_empty() and @next_block < @segment.blocks.size {
    @unread = @segment.read_block(@next_block).lists
    @unread.reverse()
    @next_block += 1
  }

  @unread.pop()
}
