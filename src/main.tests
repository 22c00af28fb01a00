// These tests run the real main on a simulated machine.
import codec
import server/scenarios {
  CommandResult, read_file, read_file_bytes, run_command, start_command, write_file,
}
import ./helpers { output, refused, with_scan }

const september = """
  page sep-1
  line 1
  path 90 0 The 4 harvest 12 fair 17
  path 40 4 harv 8 est 12
  path 55 12 pair 17
  page sep-2
  line 3
  path 30 0 harvest 8 fair, 13 again 19
  """

const october = """
  page oct-1
  line 2
  path 70 0 harvest 8 fair 13
  """

// Runs a scene where the store has September's pages, and the scan file oct is ready to be added.
fn with_september(scene: fn()) {
  with_scan(september, () => {
    write_file("oct", october)
    scene()
  })
}

test "pages are ranked by their best reading, across segments" with scenarios {
  with_september(() => {
    expect run_command("add s -", input: october) == CommandResult { stdout: "added 1 page\n" }
    expect output("search s Harvest Fair")
      == "180\tsep-1\tline 1\n140\toct-1\tline 2\n60\tsep-2\tline 3\n"
  })
}

test "a phrase follows connected alternatives, and never rivals" with scenarios {
  with_september(() => {
    expect output("search s 'the harv est pair'") == "225\tsep-1\tline 1\n"
    expect output(
      "search s {each("fair pair", "harvest est", "harv harvest", "harv fair", "fete")}"
    ) == ""
  })
}

const dashed = """
  page p1
  line 1
  path 90 0 HARVEST 8 FAIR.—On 17 Saturday 26
  path 60 8 PAIR.—In 17
  page p2
  line 4
  path 80 0 the--harvest 13 fair 18 on 21 Saturday–Sunday 37
  line 5
  path 70 0 a—fair—in—June 15
  page p3
  line 2
  path 95 0 harvest-fair 13 on 16 Saturday 25
  line 3
  path 95 0 harvest—home—fair 18 on 21 Saturday 30
  page p4
  """

test "the words beside a dash are found, in a scan or a correction" with scenarios {
  with_scan(dashed, () => {
    expect output("search s harvest fair") == "180\tp1\tline 1\n160\tp2\tline 4\n"
    expect output("search s on saturday") == "190\tp3\tline 2\n180\tp1\tline 1\n160\tp2\tline 4\n"
    expect output("search s harvest fair on saturday") == "360\tp1\tline 1\n320\tp2\tline 4\n"
    expect output("search s fair in") == "140\tp2\tline 5\n"

    expect output("correct s p4 1 0 Dear 5 friends, 14") == ""
    expect output("merge s") == ""
    expect output("correct s p4 2 0 Harvest 8 Fair—come! 19") == ""
    expect output("search s Harvest—Fair") == "200\tp4\tline 2\n180\tp1\tline 1\n160\tp2\tline 4\n"
  })
}

test "a phrase skips none of a guess's words, and never crosses to a rival's" with scenarios {
  with_scan(dashed, () => {
    for phrase in ["harvest on", "fair saturday", "a in", "on fair", "pair on", "on pair"] {
      expect output("search s {phrase}") == ""
    }
  })
}

test "a guess with dashes is shown, counted and hidden as one" with scenarios {
  with_scan(dashed, () => {
    expect output("show s p1").contains("path 90 8 fair.—on 17\npath 60 8 pair.—in 17\n")
    expect output("check s") == "sound: 4 pages, 15 guesses, 1 segment, 0 unmerged corrections\n"
    _ = output("erase s p2 5 14 15")
    for word in ["a", "june"] { expect output("search s {word}") == "" }
  })
}

test "a broken guess is shown and counted apart, and is still a word of its own" with scenarios {
  with_september(() => {
    expect run_command(
      "add s -",
      input: "page p\nline 1\npath 50 0 har 4\npath 60 0 Har- 4",
    ).exit_code == 0
    _ = output("correct s p 1 4 vest- 9")
    expect output("show s p")
      == "page p\nline 1\npath 60 0 har- 4\npath 50 0 har 4\npath 100 4 vest- 9\n"
    expect output("check s").contains("12 guesses")
    for phrase in ["har vest", "har- vest-"] {
      expect output("search s {phrase}") == "160\tp\tline 1\n"
    }
  })
}

test "a correction replaces every guess that it overlaps, and joins its neighbors" with scenarios {
  with_september(() => {
    expect output("correct s sep-1 1 4 Village 10 May 12") == ""
    expect output("search s the village may fair") == "380\tsep-1\tline 1\n"
    expect output("search s harvest") == "30\tsep-2\tline 3\n"
    expect output("search s {each("harv", "est")}") == ""
  })
}

test "an erasure leaves a gap, which a later correction can fill" with scenarios {
  with_september(() => {
    expect output("erase s sep-2 3 9 10") == ""
    expect output("search s {each("fair again", "harvest again")}") == ""
    expect output("correct s sep-2 3 '8 home 13'") == ""
    expect output("search s harvest home again") == "160\tsep-2\tline 3\n"
  })
}

test "a correction that makes no sense is refused" with scenarios {
  with_september(() => {
    expect run_command("correct s sep-9 1 0 a 1") == refused("there's no page sep-9")
    expect run_command("correct s sep-2 5 0 a 1") == refused("page sep-2 ends at line 3")
    expect run_command("correct s sep-2 3 0 a b 1").exit_code == 1
    expect run_command("erase s sep-2 3 5 5")
      == refused("positions have to rise, but 5 is followed by 5")
    expect run_command("erase s sep-2 {each("0 0 5", "3 -1 5")}").exit_code == 2
    expect output("search s harvest fair again") == "90\tsep-2\tline 3\n"
  })
}

test "missed lines are added one at a time, and never by an erasure" with scenarios {
  (page, last) = each(("blank", 0), ("sep-2", 3))
  merges_often = each(false, true)
  with_september(() => {
    expect run_command("add s -", input: "page blank").exit_code == 0
    for line in last + 1..=last + 2 {
      too_far = refused("page {page} ends at line {line - 1}")
      expect run_command("erase s {page} {line} 0 5") == too_far
      expect run_command("correct s {page} {line + 1} 0 Dear 5") == too_far
      expect output("correct s {page} {line} 0 Dear 5 friend{line} 14") == ""
      if merges_often { _ = output("merge s") }
      expect output("search s dear friend{line}") == "200\t{page}\tline {line}\n"
      expect output("show s {page}")
        .ends_with("line {line}\npath 100 0 dear 5\npath 100 5 friend{line} 14\n")
    }

    expect run_command("correct s sep-1 3 0 a 1") == refused("page sep-1 ends at line 1")
  })
}

test "an added line still counts once its words are erased" with scenarios {
  is_merged = each(false, true)
  with_september(() => {
    _ = output("correct s sep-2 4 0 faint 6")
    _ = output("erase s sep-2 4 0 6")
    _ = output("correct s sep-2 1 0 notices 8")
    if is_merged { _ = output("merge s") }
    expect output("search s faint") == ""
    expect run_command("correct s sep-2 6 0 a 1") == refused("page sep-2 ends at line 4")
    expect output("correct s sep-2 5 0 a 1") == ""
  })
}

test "the highest line number can be added, and then corrected" with scenarios {
  highest = Int.max_value()
  with_september(() => {
    expect run_command("add s -", input: "page long\nline {highest - 1}").exit_code == 0
    for word in ["foot", "end"] {
      expect output("correct s long {highest} 0 {word} 1") == ""
      expect output("search s {word}") == "100\tlong\tline {highest}\n"
    }
  })
}

test "a correction that isn't UTF-8 is refused, and hides nothing" with scenarios {
  with_september(() => {
    latin_1 = system.decode_file_name(['f', 0xea, 't', 'e'])
    expect run_command("correct s sep-1 1 12 {latin_1} 17").exit_code == 2
    expect output("search s harvest pair") == "145\tsep-1\tline 1\n"
  })
}

// Some of these make a character only together. The last is one that std escapes stray bytes with.
table Piece | hex: Str {
  letter    | "61"
  latin_1   | "e9"
  lead      | "c3"
  trail     | "a9"
  escape    | "f48fbbaa"
}

test "an argument means what the same bytes do in a scan file" with scenarios {
  raw = codec.from_hex(each(Piece.all).hex + each(Piece.all).hex) else panic("the pieces are hex")
  typed = system.decode_file_name(raw)
  with_september(() => {
    scan = concat(["page ", raw, "\nline 1\npath 10 0 ", raw, " 1"])
    is_text = run_command("add s -", input: scan).exit_code == 0
    expect is_text == (raw.utf8() is not none)

    text = raw.utf8_lossy()
    for (command, answer) in [
      ("show s {typed}", "page {text}\nline 1\npath 10 0 {text} 1\n"),
      ("correct s {typed} 1 1 fair 2", ""),
      ("erase s {typed} 1 1 2", ""),
      ("correct s sep-1 1 0 {typed} 4", ""),
      ("search s {typed}", "100\tsep-1\tline 1\n10\t{text}\tline 1\n"),
    ] {
      outcome = run_command(command)
      expect outcome.exit_code == if is_text { 0 } else { 2 }
      expect outcome.stdout == if is_text { answer } else { "" }
    }
  })
}

test "a merge changes no search, and removes only the files that it replaced" with scenarios {
  with_september(() => {
    phrases = ["harvest", "harvest fair", "the village", "village pair", "harv", "again", "zoo"]
    _ = output("add s oct")
    _ = output("correct s sep-1 1 4 village 12")
    _ = output("correct s oct-1 2 8 zoo 13")
    _ = output("erase s sep-2 3 13 19")
    write_file("s/segment-notes", "mine")
    before = phrases.map(phrase => output("search s {phrase}"))

    for _ in 0..2 {
      expect output("merge s") == ""
      expect phrases.map(phrase => output("search s {phrase}")) == before
    }

    for name in ["segment-1", "segment-2", "overlays"] {
      expect read_file_bytes("s/{name}") is none
    }

    expect read_file("s/segment-notes") == "mine"
  })
}

test "a merge leaves people's own files and folders, however they're named" with scenarios {
  path = "s/{each("segment-1923", "segment-001", "segment-1923/notes", ".partial-tree-of-a/notes")}"
  with_september(() => {
    _ = output("add s oct")
    write_file(path, "mine")
    expect output("merge s") == ""
    expect read_file(path) == "mine"
    expect read_file_bytes("s/segment-2") is none
  })
}

test "of all that's named like a segment, a merge removes just the files that it could have made"
    with scenarios {
  is_folder = each(false, true)
  with_september(() => {
    _ = output("add s oct")
    _ = output("merge s")

    // The store now has segment-3, and a crash could have left 1, 2 or 4.
    suffixes = ["", "0", "+", "-"]
      .flat_map(prefix => List.filled_by(12, number => "{prefix}{number}"))
      .filter(suffix => suffix != "3")
    inside = if is_folder { "/notes" } else { "" }
    for suffix in suffixes { write_file("s/segment-{suffix}{inside}", "mine") }

    expect output("merge s") == ""
    removed = suffixes.filter(suffix => read_file("s/segment-{suffix}{inside}") is none)
    expect removed.join(" ") == if is_folder { "" } else { "1 2 4" }
  })
}

test "a merge folds corrections into a lone segment, and then has nothing to do" with scenarios {
  with_september(() => {
    _ = output("correct s sep-1 1 4 village 12")
    for _ in 0..2 {
      _ = output("merge s")
      expect output("check s") == "sound: 2 pages, 7 guesses, 1 segment, 0 unmerged corrections\n"
      expect output("search s the village") == "190\tsep-1\tline 1\n"
      expect read_file_bytes("s/segment-2") is not none
      expect read_file_bytes("s/segment-1") is none and read_file_bytes("s/overlays") is none
    }
  })
}

test "a store with no pages, or with no guesses left, can be merged and added to" with scenarios {
  with_september(() => {
    _ = output("init t")
    _ = output("merge t")
    expect output("search t fair") == ""
    expect output("check t") == "sound: 0 pages, 0 guesses, 0 segments, 0 unmerged corrections\n"

    _ = output("erase s sep-1 1 0 99")
    _ = output("erase s sep-2 3 0 99")
    _ = output("merge s")
    expect output("check s") == "sound: 2 pages, 0 guesses, 1 segment, 0 unmerged corrections\n"
    _ = output("add s oct")
    _ = output("correct s sep-2 3 0 fair 5")
    expect output("search s fair") == "100\tsep-2\tline 3\n70\toct-1\tline 2\n"
  })
}

test "show finds a page whose line count is that of a page in an earlier segment" with scenarios {
  with_september(() => {
    expect run_command("add s -", input: "page nov-1\nline 1\npath 60 0 bonfire 8").exit_code == 0
    expect output("show s nov-1") == "page nov-1\nline 1\npath 60 0 bonfire 8\n"
  })
}

test "show lists what's visible on a page, and check counts it" with scenarios {
  with_september(() => {
    _ = output("add s oct")
    _ = output("correct s sep-1 1 0 Our 4")
    _ = output("correct s oct-1 1 0 October 8")
    expect output("show s sep-1") == """
      page sep-1
      line 1
      path 100 0 our 4
      path 90 4 harvest 12
      path 40 4 harv 8
      path 40 8 est 12
      path 90 12 fair 17
      path 55 12 pair 17

      """
    expect output("show s oct-1")
      == "page oct-1\nline 1\npath 100 0 october 8\nline 2\npath 70 0 harvest 8\npath 70 8 fair 13\n"
    expect run_command("show s nov-1") == refused("there's no page nov-1")

    expect output("check s") == "sound: 3 pages, 12 guesses, 2 segments, 2 unmerged corrections\n"
    _ = output("merge s")
    expect output("check s") == "sound: 3 pages, 12 guesses, 1 segment, 0 unmerged corrections\n"
  })
}

test "show gives a line's start and end where its visible guesses fall short" with scenarios {
  merges_often = each(false, true)
  with_september(() => {
    _ = output("add s oct")
    for (change, rows) in [
      ("erase s oct-1 2 13 99", "path 70 0 harvest 8\npath 70 8 fair 13\n"),
      ("erase s oct-1 2 8 99", "# from 0 to 13\npath 70 0 harvest 8\n"),
      ("correct s oct-1 2 30 home 35", "path 70 0 harvest 8\npath 100 30 home 35\n"),
      ("erase s oct-1 2 0 1", "# from 0 to 35\npath 100 30 home 35\n"),
      ("erase s oct-1 2 30 31", "# from 0 to 35\n"),
    ] {
      _ = output(change)
      if merges_often { _ = output("merge s") }
      expect output("show s oct-1") == "page oct-1\nline 2\n{rows}"
    }

    // This line has never had a guess.
    _ = output("erase s oct-1 1 0 5")
    expect not output("show s oct-1").contains("line 1")
  })
}

test "a scan file with a mistake or a known page adds nothing" with scenarios {
  with_september(() => {
    expect run_command("add s -", input: "{october}\npath 5 3 x 2")
      == refused("row 4: positions have to rise, but 3 is followed by 2")
    expect run_command("add s -", input: "{october}\npage sep-2")
      == refused("page sep-2 is already in the store")
    expect output("add s -") == "added 0 pages\n"
    expect not output("search s fair").contains("oct-1")
  })
}

test "a known page is refused wherever it is, in the scan file or in the store" with scenarios {
  with_september(() => {
    _ = output("add s oct")
    before = output("check s")
    for known in ["sep-1", "sep-2", "oct-1"] {
      for at in [0, 1, 2, 3, 50, 99] {
        names = List.filled_by(100, i => if i == at { "{known}" } else { "new-{i}" })
        expect run_command("add s -", input: names.map(name => "page {name}\n").join(""))
          == refused("page {known} is already in the store")
      }
    }

    expect output("check s") == before
  })
}

test "a page's name has to be given exactly" with scenarios {
  with_september(() => {
    name = each("SEP-1", "sep", "sep-10")
    expect run_command("show s {name}") == refused("there's no page {name}")
    expect run_command("add s -", input: "page {name}")
      == CommandResult { stdout: "added 1 page\n" }
    expect output("show s {name}") == "page {name}\n"
  })
}

test "a store's path may be spelled in any of the usual ways" with scenarios {
  path = each("t/", "./t", "t/.", "t/./", "t//")
  with_september(() => {
    expect output("init {path}") == ""
    expect output("add {path} oct") == "added 1 page\n"
    expect output("correct {path} oct-1 2 8 home 13") == ""
    expect output("merge {path}") == ""
    expect output("search {path} harvest home") == "170\toct-1\tline 2\n"
    expect output("check t") == "sound: 1 page, 2 guesses, 1 segment, 0 unmerged corrections\n"
  })
}

test "other mistakes have their messages and exit codes" with scenarios {
  with_september(() => {
    expect run_command("init s") == refused("\"s\" isn't empty")
    expect run_command("add t oct") == refused("\"t\" isn't a store; make one with init")
    expect run_command("search s ' '") == refused("the phrase has no words")
    expect run_command("search s").exit_code == 2
    expect run_command("add s -", input: "# A note\nline 1")
      == refused("row 2: a line has to come after a page")
    expect run_command("correct s sep-1 1 x fair 5")
      == refused("expected a position, which is a whole number, but found x")
    expect run_command("add s nov")
      == CommandResult { exit_code: 3, stderr: "gazette: \"nov\": no such file or folder\n" }
    expect output("--help").contains("usage")
  })
}

test "a reader that goes away ends the tool with 141" with scenarios {
  with_september(() => {
    process = start_command("search s fair")
    process.close_output()
    expect process.wait_for_exit(1m) == 141
  })
}
