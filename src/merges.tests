// Runs the real main on merges, and looks at the files that they leave.
import server/scenarios { read_file, read_file_bytes, write_file }
import ./helpers { output, with_september }

test "a merge changes no search, and removes only the files that it replaced" with scenarios {
  with_september(() => {
    phrases = ["harvest", "harvest fair", "the village", "village pair", "harv", "again", "zoo"]
    _ = output("add s oct")
    _ = output("correct s sep-1 1 4 village 12")
    _ = output("correct s oct-1 2 8 zoo 13")
    _ = output("erase s sep-2 3 13 19")
    write_file("s/segment-notes", "mine")
    before = phrases.map(phrase => output("search s {phrase}"))

    for _ in 0..2 {
      expect output("merge s") == ""
      expect phrases.map(phrase => output("search s {phrase}")) == before
    }

    for name in ["segment-1", "segment-2", "overlays"] {
      expect read_file_bytes("s/{name}") is none
    }

    expect read_file("s/segment-notes") == "mine"
  })
}

test "a merge leaves people's own files and folders, however they're named" with scenarios {
  path = "s/{each("segment-1923", "segment-001", "segment-1923/notes", ".partial-tree-of-a/notes")}"
  with_september(() => {
    _ = output("add s oct")
    write_file(path, "mine")
    expect output("merge s") == ""
    expect read_file(path) == "mine"
    expect read_file_bytes("s/segment-2") is none
  })
}

test "of all that's named like a segment, a merge removes just the files that it could have made"
    with scenarios {
  is_folder = each(false, true)
  with_september(() => {
    _ = output("add s oct")
    _ = output("merge s")

    // The store now has segment-3, and a crash could have left 1, 2 or 4.
    suffixes = ["", "0", "+", "-"]
      .flat_map(prefix => List.filled_by(12, number => "{prefix}{number}"))
      .filter(suffix => suffix != "3")
    inside = if is_folder { "/notes" } else { "" }
    for suffix in suffixes { write_file("s/segment-{suffix}{inside}", "mine") }

    expect output("merge s") == ""
    removed = suffixes.filter(suffix => read_file("s/segment-{suffix}{inside}") is none)
    expect removed.join(" ") == if is_folder { "" } else { "1 2 4" }
  })
}

test "a merge folds corrections into a lone segment, and then has nothing to do" with scenarios {
  with_september(() => {
    _ = output("correct s sep-1 1 4 village 12")
    for _ in 0..2 {
      _ = output("merge s")
      expect output("check s") == "sound: 2 pages, 7 guesses, 1 segment, 0 unmerged corrections\n"
      expect output("search s the village") == "190\tsep-1\tline 1\n"
      expect read_file_bytes("s/segment-2") is not none
      expect read_file_bytes("s/segment-1") is none and read_file_bytes("s/overlays") is none
    }
  })
}

test "a store with no pages, or with no guesses left, can be merged and added to" with scenarios {
  with_september(() => {
    _ = output("init t")
    _ = output("merge t")
    expect output("search t fair") == ""
    expect output("check t") == "sound: 0 pages, 0 guesses, 0 segments, 0 unmerged corrections\n"

    _ = output("erase s sep-1 1 0 99")
    _ = output("erase s sep-2 3 0 99")
    _ = output("merge s")
    expect output("check s") == "sound: 2 pages, 0 guesses, 1 segment, 0 unmerged corrections\n"
    _ = output("add s oct")
    _ = output("correct s sep-2 3 0 fair 5")
    expect output("search s fair") == "100\tsep-2\tline 3\n70\toct-1\tline 2\n"
  })
}
