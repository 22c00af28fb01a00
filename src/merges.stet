// Streams the term lists of several segments as one, with the corrections folded in.
import io
import ./bounds { Mark }
import ./extents { Extent }
import ./lines
import ./overlays { Overlays }
import ./postings { Posting }
import ./segments { Contents, Cursor, Files, Saved, TermList, Writer, has_posting, reads_agree }
import ./snapshots { Snapshot }

part proofs/merges

// The next list from one of the cursors. One with no cursor stands for a term of the corrections',
// which has to be visited even if no segment has it.
type Head { list: TermList, cursor: Int? }

fn comes_first(a: Head, b: Head) -> Bool { a.list.term < b.list.term }

pub type Merge { overlays: Overlays, cursors: List<Cursor>, heads: Heap<Head> }

// The heap is in order, and has a head for each of the corrections' terms that it hasn't passed.
pub spec fn Merge.is_sound(self, files: Files) -> Bool {
  @is_in_order(files) and every term: Text, posting: Posting {
    if overlays.adds(@overlays.corrections, term, posting) { @has_head(term) or @is_past(term) }
  }
}

// Whether every list that's still to come has a later term than this.
pub spec fn Merge.is_past(self, term: Str) -> Bool {
  every head in @heads.items() { term < head.list.term }
}

// Whether `next` has yet to return this posting.
pub spec fn Merge.owes(self, files: Files, term: Str, posting: Posting) -> Bool {
  (@has_sealed(files, term, posting) and not overlays.hides(@overlays.corrections, posting))
    or (overlays.adds(@overlays.corrections, term, posting) and @has_head(term))
}

pub fn Merge.new(snapshot: Snapshot) -> Merge {
  claim every files: Files {
    if succeeds and snapshot.is_read_from(files) {
      result.is_sound(files) and every term: Text, posting: Posting {
        result.owes(files, term, posting) == snapshot.is_visible(files, term, posting)
      }
    }
  }

  corrected = Overlays.of(snapshot.corrections)
  heads =
    corrected.terms().map(term => Head { list: TermList { term, postings: [] }, cursor: none })
  var merge = Merge {
    overlays: corrected,
    cursors: snapshot.segments.map(segment => segment.cursor()),
    heads: Heap.of(heads, comes_first),
  }

  for cursor in 0..snapshot.segments.size {
    invariant merge.overlays.corrections == snapshot.corrections
    invariant merge.cursors.size == snapshot.segments.size
    invariant every term: Text, posting: Posting {
      if overlays.adds(merge.overlays.corrections, term, posting) { merge.has_head(term) }
    }

    invariant every files: Files {
      if snapshot.is_read_from(files) {
        merge.has_sound_parts(files)
          and (every started in 0..cursor { merge.is_led(files, started) })
          and every term: Text, posting: Posting {
            merge.has_sealed(files, term, posting)
              == segments.is_sealed(snapshot.segments, files, term, posting)
          }
      }
    }

    merge.advance(cursor)
  }

  merge
}

// Moves a cursor's next list, if it has one, to the heap.
fn Merge.advance(edit self, cursor: Int) {
  claim identical(@overlays, old @overlays), @cursors.size == old @cursors.size
  claim every head in old @heads.items() { @heads.items().has(head) }
  claim every files: Files {
    if succeeds and reads_agree(files) and (old self).has_sound_parts(files) {
      @has_sound_parts(files)
        and @is_led(files, cursor)
        and (every other in 0..@cursors.size {
          if (old self).is_led(files, other) { @is_led(files, other) }
        })
        and (every head in @heads.items() {
          (old @heads.items()).has(head)
            or (old @cursors)[cursor].remaining(files).first() == head.list
        })
        and every term: Text, posting: Posting {
          @has_sealed(files, term, posting) == (old self).has_sealed(files, term, posting)
        }
    }
  }

  if @cursors[cursor].next() is some(list) { @heads.push(Head { list, cursor }, comes_first) }
}

// Removes a term's lists from the front of the heap, and returns them as one.
fn Merge.gather(edit self, term: Str) -> List<Posting> {
  claim if succeeds { Extent.read never failed }
  claim identical(@overlays, old @overlays)
  claim every files: Files {
    if succeeds
        and reads_agree(files)
        and (old self).is_in_order(files)
        and (old self).starts_at(term) {
      @has_moved(files, old self, term, result) and @is_past(term)
    }
  }

  var sealed = List<Posting>()
  while @heads.peek() is some(first) and first.list.term == term {
    invariant identical(@overlays, old @overlays)
    invariant every files: Files {
      if reads_agree(files) and (old self).is_in_order(files) and (old self).starts_at(term) {
        @has_moved(files, old self, term, sealed)
      }
    }

    spec before = self
    head = @heads.pop(comes_first) else panic("the heap has a first item")

    // Until it's advanced, the head's own cursor is the only one without a head. Saying so saves a
    // long search.
    prove every files: Files {
      if before.is_in_order(files) and before.starts_at(term) { @has_popped(files, before, head) }
    }

    if head.cursor is some(cursor) { @advance(cursor) }
    sealed.append(head.list.postings)
  }

  sealed
}

// Returns the lists in rising order of their terms, leaving out any that's wholly hidden.
pub fn Merge.next(edit self) -> TermList? {
  claim if succeeds { Extent.read never failed }

  // Each posting that was owed is in the list or is still owed, and there are no others.
  claim every files: Files {
    if succeeds and reads_agree(files) and (old self).is_sound(files) {
      @is_sound(files) and every term: Text, posting: Posting {
        (old self).owes(files, term, posting)
          == if result is some(list) {
            @owes(files, term, posting) or (list.term == term and list.postings.has(posting))
          } else {
            false
          }
      }
    }
  }

  // No term comes twice, or out of order.
  claim every files: Files {
    if succeeds and reads_agree(files) and (old self).is_sound(files) and result is some(list) {
      @is_past(list.term) and not (old self).is_past(list.term)
    }
  }

  loop {
    invariant every files: Files {
      if reads_agree(files) and (old self).is_sound(files) {
        @is_sound(files)
          and (every term: Text {
            if (old self).is_past(term) { @is_past(term) }
          })
          and every term: Text, posting: Posting {
            @owes(files, term, posting) == (old self).owes(files, term, posting)
          }
      }
    }

    term = copy (try @heads.peek()).list.term
    sealed = @gather(term)
    visible = @overlays.apply(term, sealed)
    if not visible.is_empty() { return TermList { term, postings: visible } }
  }
}

// Whether `merged` has just the postings that are visible in the snapshot.
pub spec fn is_merged(merged: [TermList], snapshot: Snapshot, files: Files) -> Bool {
  every term: Text, posting: Posting {
    has_posting(merged, term, posting) == snapshot.is_visible(files, term, posting)
  }
}

// Whether each line of `merged` starts and ends where it does in the snapshot.
pub spec fn keeps_lines(merged: Contents, snapshot: Snapshot, files: Files) -> Bool {
  merged.lines is not none and every mark: Mark {
    merged.reaches(mark) == lines.is_reached(snapshot, files, mark)
  }
}

fn push_merged(edit writer: Writer, add: fn([u8]) fails io.Error, snapshot: Snapshot) {
  claim if succeeds { Extent.read never failed }

  spec was_empty = (old writer).contents.lists.is_empty()
  claim every files: Files {
    if succeeds and was_empty and snapshot.is_read_from(files) {
      is_merged(writer.contents.lists, snapshot, files)
    }
  }

  var lists = Merge(snapshot)
  while lists.next() is some(list) {
    invariant every files: Files {
      if was_empty and snapshot.is_read_from(files) {
        lists.is_sound(files) and every term: Text, posting: Posting {
          snapshot.is_visible(files, term, posting)
            == (has_posting(writer.contents.lists, term, posting)
              or lists.owes(files, term, posting))
        }
      }
    }

    writer.push(list, add)  // allow(slow-guard): it compares two terms
  }
}

// Saves one segment that can take the place of the snapshot's segments and corrections.
pub fn write(folder: io.Folder, name: Str, snapshot: Snapshot) -> Saved {
  claim if succeeds { Extent.read never failed }
  claim if succeeds { result.pages == snapshot.pages }
  claim every files: Files {
    if succeeds and snapshot.is_read_from(files) {
      is_merged(result.contents.lists, snapshot, files)
        and keeps_lines(result.contents, snapshot, files)
    }
  }

  // The halves are listed afresh, but damage to the old lists still has to be reported.
  for segment in snapshot.segments { _ = segment.read_halves() }

  segments.write(
    folder,
    name,
    snapshot.pages,
    lines.read_bounds(snapshot).spans(),
    (edit writer, add) => push_merged(edit writer, add, snapshot),
  )
}
