// A segment is a sealed file that has the term lists of some pages:
//
//     block  block  …  lines  halves  directory
//
// A block is a run of term lists, in the order of their terms. The directory names the pages, and
// says enough of each block that looking up a word reads just those that hold it. `lines` has each
// line's start and end, since the guesses that reached those may have been hidden and merged away.
// `halves` has the first half of each broken word, so that a search knows which halves to look up.
import bytes { Bytes }
import crc
import io
import ./bounds { Mark }
import ./extents { Damaged, Extent }
import ./lookups
import ./postings { Posting, Span }
import ./scans { Page }
import ./words

part segments/contents, segments/cursor, segments/lookup, segments/writer

pub data TermList { term: Text, postings: List<Posting> }

data Block { lists: List<TermList> = [] }

// `held_words` has a hash of each word in the block's terms that have dashes or accents or are
// broken, since the order of the terms doesn't lead to those. Every command reads the directory,
// and hashes are faster to read than texts. It's none if an earlier build wrote the block, which
// may then hold any word.
data BlockEntry { first_term: Text, extent: Extent, held_words: List<u32>? = none }

data Lines { spans: List<Span> }

data Halves { first: List<Text> }

// `lines` and `halves` are none if an earlier build wrote the segment.
data Directory {
  pages: List<Page>,
  blocks: List<BlockEntry>,
  lines: Extent? = none,
  halves: Extent? = none,
}

Block is Bytes { is_saved = true }
Lines is Bytes { is_saved = true }
Halves is Bytes { is_saved = true }
Directory is Bytes { is_saved = true }

// Earlier builds' hashes were of words with their accents, so they can't rule a block out.
BlockEntry is Bytes { removed = ["joined_words"] }

claim every block: Block { bytes.try_decode<Block>(bytes.encode(block)) == block }
claim every lines: Lines { bytes.try_decode<Lines>(bytes.encode(lines)) == lines }
claim every halves: Halves { bytes.try_decode<Halves>(bytes.encode(halves)) == halves }
claim every listed: Directory { bytes.try_decode<Directory>(bytes.encode(listed)) == listed }

// These hashes are saved, so this can't change.
fn word_hash(word: Str) -> u32 { crc.crc32c(0, word) }

// The file isn't held open, since a store may have more segments than a program may have open
// files.
pub type Segment {
  folder: read io.Folder,
  name: Text,
  pub readonly pages: List<Page>,
  blocks: List<BlockEntry>,
  lines: Extent? = none,
  halves: Extent? = none,
}

// Reads one part of a segment's file.
fn read_part<T: Bytes<bytes.Anywhere> + Owned>(folder: io.Folder, name: Str, extent: Extent) -> T {
  bytes.try_decode<T>(extent.read(folder, name)) else fail extents.damaged(folder, name)
}

pub fn open(folder: io.Folder, name: Str, directory: Extent) -> Segment {
  Directory { pages, blocks, lines, halves } = read_part<Directory>(folder, name, directory)
  Segment { folder, name, pages, blocks, lines, halves }
}

// Whether the segment has all that this build would write.
pub fn Segment.is_up_to_date(self) -> Bool {
  @lines is not none and @blocks.all(entry => entry.held_words is not none)
}

fn Segment.read_block(self, index: Int) -> Block {
  read_part<Block>(@folder, @name, @blocks[index].extent)
}

// Returns none if an earlier build wrote the segment, and kept no lines.
pub fn Segment.read_lines(self) -> List<Span>? {
  read_part<Lines>(@folder, @name, try @lines).spans
}

// Returns the first half of each broken word. Earlier builds kept no closing hyphens, or else
// listed the halves with their accents.
pub fn Segment.read_halves(self) -> List<Text> {
  extent = @halves else return []
  read_part<Halves>(@folder, @name, extent).first.map(half => words.without_accents(half))
}
