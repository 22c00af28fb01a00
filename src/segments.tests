import system { FakeDisk }

with Fs, Disk, FileInfo, FileControl = FakeDisk.new()

fn term_list(term: Str, size: Size) -> TermList {
  postings =
    List.filled_by(size, i => Posting { page: i, line: 1, start: 0, end: term.size, score: 7 })
  TermList { term, postings }
}

fn sealed(folder: io.Folder, lists: [TermList]) -> Segment {
  saved = write(folder, "segment", [Page { name: "p1", line_count: 3 }], [], (edit writer, add) => {
    for list in lists { writer.push(list, add) }
  })

  open(folder, "segment", saved.directory)
}

// Mixes lists that share a block with ones that are too long for any.
table ListSize | size: Size {
  single       | 1
  half         | postings_per_block / 2
  over         | postings_per_block + 1
}

test "each term's list reads back, wherever the blocks end" (sizes: [ListSize; 6]) {
  folder = io.Folder.open_or_create("s")
  lists = List.filled_by(6, i => term_list("t{i}", sizes[i].size))
  segment = sealed(folder, lists)
  expect segment.pages == [Page { name: "p1", line_count: 3 }]
  for list in lists {
    expect segment.lists_for(Lookup([list.term])) == [list]
    expect segment.lists_for(Lookup(["{list.term}x"])).is_empty()
  }

  expect segment.lists_for(Lookup(["a"])).is_empty()

  var cursor = segment.cursor()
  for list in lists { expect cursor.next() == list }
  expect cursor.next() is none
}

test "short lists fill several blocks, and each reads back" {
  folder = io.Folder.open_or_create("s")
  lists = List.filled_by(2 * lists_per_block + 1, i => term_list("t{i.zero_pad(3)}", 1))
  segment = sealed(folder, lists)
  expect segment.blocks.size == 3
  for list in lists { expect segment.lists_for(Lookup([list.term])) == [list] }
}

test "a word leads to each term that holds it, wherever the blocks end" (sizes: [ListSize; 6]) {
  folder = io.Folder.open_or_create("s")
  terms = ["a", "a—c", "b--a–d", "b-c", "c", "d—c—c"]
  lists = List.filled_by(6, i => term_list(terms[i], sizes[i].size))
  var segment = sealed(folder, lists)
  is_from_earlier_build = each(false, true)
  if is_from_earlier_build {
    for edit entry in segment.blocks { entry.held_words = none }
  }

  expect segment.lists_for(Lookup(["a"])) == lists[..3]
  expect segment.lists_for(Lookup(["c"])) == [lists[1], lists[4], lists[5]]
  expect segment.lists_for(Lookup(["d", "b", "d"])) == [lists[2], lists[5]]
  expect segment.lists_for(Lookup(["e"])).is_empty()
}

test "a word leads to its broken term, though that begins another block" {
  folder = io.Folder.open_or_create("s")
  lists = [term_list("har", ListSize.over.size), term_list("har-", 1)]
  expect sealed(folder, lists).lists_for(Lookup(["har"])) == lists
}

test "a word leads to its accented terms, wherever the blocks end" (sizes: [ListSize; 6]) {
  folder = io.Folder.open_or_create("s")
  terms = ["a—fête", "fate", "fete", "fez", "fète-", "fête"]
  lists = List.filled_by(6, i => term_list(terms[i], sizes[i].size))
  expect sealed(folder, lists).lists_for(Lookup(["fete"]))
    == [lists[0], lists[2], lists[4], lists[5]]
}

test "a segment lists the last word of each broken term once" {
  folder = io.Folder.open_or_create("s")
  terms = ["&-", "a—har-", "fair", "har-", "well-"]
  expect sealed(folder, terms.map(term => term_list(term, 1))).read_halves() == ["har", "well"]
}

test "a block whose dashes join only other words isn't read" {
  folder = io.Folder.open_or_create("s")
  lists = [term_list("a—b", ListSize.over.size), term_list("c", 1)]
  segment = sealed(folder, lists)
  Fs.files["s/segment"][0] ^= 1
  expect segment.lists_for(Lookup(["c"])) == [lists[1]]
  expect segment.lists_for(Lookup(["b"])) fails Damaged { file: "s/segment" }
}

test "a segment may have no terms" {
  folder = io.Folder.open_or_create("s")
  expect sealed(folder, []).lists_for(Lookup(["fair"])).is_empty()
}

test "a block that's changed or cut short is reported" {
  folder = io.Folder.open_or_create("s")
  segment = sealed(folder, [term_list("fair", 2)])
  at = each(0..segment.blocks[0].extent.size)
  if each(true, false) {
    Fs.files["s/segment"][at] ^= 1
  } else {
    Fs.files["s/segment"].truncate(at)
  }

  expect segment.lists_for(Lookup(["fair"])) fails Damaged { file: "s/segment" }
}

test "a cursor stops at a damaged block, whichever it is, and skips nothing" {
  folder = io.Folder.open_or_create("s")
  lists = List.filled_by(3, i => term_list("t{i}", ListSize.over.size))
  segment = sealed(folder, lists)
  damaged = each(0..3)
  extent = segment.blocks[damaged].extent
  at = each(extent.at, extent.end() - 1)
  Fs.files["s/segment"][at] ^= 1

  var cursor = segment.cursor()
  for list in lists[..damaged] { expect cursor.next() == list }
  for _ in 0..2 { expect cursor.next() fails Damaged { file: "s/segment" } }
}

test "a sound block that's in another's place is reported" {
  folder = io.Folder.open_or_create("s")
  segment = sealed(folder, [term_list("a", ListSize.over.size), term_list("b", ListSize.over.size)])
  (first, second) = (segment.blocks[0].extent, segment.blocks[1].extent)
  expect first.size == second.size
  for at in 0..first.size { Fs.files["s/segment"].swap(first.at + at, second.at + at) }
  expect segment.lists_for(Lookup([each("a", "b")])) fails Damaged { file: "s/segment" }
}

test "bytes that match their checksum but can't be decoded are reported" {
  folder = io.Folder.open_or_create("s")
  folder.save("segment", "nonsense")
  extent = Extent.of("nonsense", 0)
  expect open(folder, "segment", extent) fails Damaged { file: "s/segment" }

  segment = Segment {
    folder,
    name: "segment",
    pages: [],
    blocks: [BlockEntry { first_term: "a", extent }],
  }

  expect segment.lists_for(Lookup(["a"])) fails Damaged { file: "s/segment" }
}
