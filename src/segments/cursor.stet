// Goes through all of a segment's lists, in order.
part of segments

// It has one block in memory. `unread` is the rest of that block, last first.
pub type Cursor { segment: read Segment, next_block: Size, unread: List<TermList> }

// How many lists the cursor has returned.
spec fn Cursor.position(self, files: Files) -> Int {
  (files.of(@segment).starts.get(@next_block) else 0) - @unread.size
}

pub spec fn Cursor.is_sound(self, files: Files) -> Bool {
  lists = files.of(@segment).lists
  at = @position(files)
  @segment.is_sound(files)
    and @next_block <= @segment.blocks.size
    and at >= 0
    and every i, list in @unread { lists.get(at + @unread.size - 1 - i) == list }
}

// The lists that the cursor has yet to return.
pub spec fn Cursor.remaining(self, files: Files) -> [TermList] {
  claim if @is_sound(files) { are_rising(result) }

  lists = files.of(@segment).lists
  at = @position(files)
  if 0 <= at <= lists.size { lists[at..] } else { [] }
}

pub fn Segment.cursor(self) -> Cursor {
  claim every files: Files {
    if @is_sound(files) {
      result.is_sound(files) and result.remaining(files) == files.of(self).lists
    }
  }

  Cursor { segment: self, next_block: 0, unread: [] }
}

pub fn Cursor.next(edit self) -> TermList? {
  claim every files: Files {
    if succeeds and reads_agree(files) and (old self).is_sound(files) {
      before = (old self).remaining(files)
      @is_sound(files)
        and if result is some(list) {
          before == [list] + @remaining(files)
        } else {
          before.is_empty() and @remaining(files).is_empty()
        }
    }
  }

  if @unread.is_empty() and @next_block < @segment.blocks.size {
    @unread = @segment.read_block(@next_block).lists
    @unread.reverse()
    @next_block += 1
  }

  @unread.pop()
}
