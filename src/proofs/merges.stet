// What the proofs say of a Merge's heap and cursors.
part of merges

// Whether a sealed posting has yet to be gathered.
spec fn Merge.has_sealed(self, files: Files, term: Str, posting: Posting) -> Bool {
  (any head in @heads.items() { head.list.term == term and head.list.postings.has(posting) })
    or any cursor in @cursors { has_posting(cursor.remaining(files), term, posting) }
}

spec fn Merge.has_head(self, term: Str) -> Bool {
  any head in @heads.items() { head.list.term == term }
}

// Whether the heap has a head for this cursor, which comes before all that the cursor has left.
spec fn Merge.is_led(self, files: Files, cursor: Int) -> Bool {
  if not (0 <= cursor < @cursors.size) { return false }
  rest = @cursors[cursor].remaining(files)
  rest.is_empty()
    or any head in @heads.items() { head.cursor == cursor and head.list.term < rest[0].term }
}

spec fn Merge.has_sound_parts(self, files: Files) -> Bool {
  is_heap(@heads.items(), comes_first) and every cursor in @cursors { cursor.is_sound(files) }
}

// Whether the first of the heads is the first of all the lists that are left.
spec fn Merge.is_in_order(self, files: Files) -> Bool {
  @has_sound_parts(files) and every cursor in 0..@cursors.size { @is_led(files, cursor) }
}

// Whether no list that's still to come has an earlier term than this.
spec fn Merge.starts_at(self, term: Str) -> Bool {
  every head in @heads.items() { term <= head.list.term }
}

// Whether this is `before`, with some of a term's postings moved to `sealed` and nothing else lost.
spec fn Merge.has_moved(self, files: Files, before: Merge, term: Str, sealed: [Posting]) -> Bool {
  @is_in_order(files)
    and @starts_at(term)
    and (every head in before.heads.items() { head.list.term == term or @has_head(head.list.term) })
    and every other: Text, posting: Posting {
      before.has_sealed(files, other, posting)
        == (@has_sealed(files, other, posting) or (other == term and sealed.has(posting)))
    }
}

// Whether this is `before`, which was in order, without its first head.
spec fn Merge.has_popped(self, files: Files, before: Merge, first: Head) -> Bool {
  @has_sound_parts(files)
    and @starts_at(first.list.term)
    and (every cursor in 0..@cursors.size { first.cursor == cursor or @is_led(files, cursor) })
    and (every cursor in @cursors {
      if cursor.remaining(files).first() is some(list) { first.list.term < list.term }
    })
    and (every head in before.heads.items() { head == first or @heads.items().has(head) })
    and every term: Text, posting: Posting {
      before.has_sealed(files, term, posting)
        == (@has_sealed(files, term, posting)
          or (term == first.list.term and first.list.postings.has(posting)))
    }
}
