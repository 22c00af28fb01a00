// Finds the lists that hold some words, and reads only the blocks that may have them.
part of segments

// Words to look up. A long phrase and its halves make hundreds, so they're kept in sets too.
pub type Lookup { pub readonly sought: List<Text>, words: Set<Text>, hashes: Set<u32> }
  claim every word: Text { @words.has(word) == @sought.has(word) }
  claim every word in @sought { @hashes.has(word_hash(word)) }

pub fn Lookup.new(sought: [Text]) -> Lookup {
  claim result.sought == sought

  Lookup { sought, words: Set.of(sought), hashes: Set.of(sought.map(word => word_hash(word))) }
}

pub fn Lookup.wants(self, term: Str) -> Bool {
  claim result == lookups.holds_any(term, @sought)

  // It's faster not to copy a plain term.
  if words.is_plain(term) {
    @words.has(term)
  } else {
    words.divide(term).any(word => @words.has(word))
  }
}

fn Segment.is_in_range(self, index: Int, word: Str) -> Bool {
  @blocks[index].first_term <= word
    and (index + 1 == @blocks.size or word < @blocks[index + 1].first_term)
}

fn Segment.may_hold(self, index: Int, lookup: Lookup) -> Bool {
  require 0 <= index < @blocks.size

  claim result or every word in lookup.sought {
    not @is_in_range(index, word) and not @blocks[index].may_list(word)
  }

  held = @blocks[index].held_words else return true
  lookup.sought.any(word => @is_in_range(index, word)) or held.any(hash => lookup.hashes.has(hash))
}

// Returns the lists of the terms that hold any of the words.
pub fn Segment.lists_for(self, lookup: Lookup) -> List<TermList> {
  claim every files: Files {
    if succeeds and reads_agree(files) and @is_sound(files) {
      every term: Text, posting: Posting {
        has_posting(result, term, posting)
          == (lookups.holds_any(term, lookup.sought)
            and has_posting(files.of(self).lists, term, posting))
      }
    }
  }

  var found = List<TermList>()
  for index in 0..@blocks.size {
    invariant every files: Files {
      if reads_agree(files) and @is_sound(files) {
        contents = files.of(self)
        every list: TermList {
          found.has(list)
            == (contents.lists[..contents.starts[index]].has(list)
              and lookups.holds_any(list.term, lookup.sought))
        }
      }
    }

    if not @may_hold(index, lookup) { continue }

    var lists = @read_block(index).lists
    lists.retain(list => lookup.wants(list.term))
    found.append(lists)
  }

  found
}
