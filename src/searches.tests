// Runs the real main on plain phrases. Accents, dashes, hyphens and line ends have their own files.
import server/scenarios { CommandResult, run_command }
import ./helpers { october, output, refused, with_scan, with_september }

test "pages are ranked by their best reading, across segments" with scenarios {
  with_september(() => {
    expect run_command("add s -", input: october) == CommandResult { stdout: "added 1 page\n" }
    expect output("search s Harvest Fair")
      == "180\tsep-1\tline 1\n140\toct-1\tline 2\n60\tsep-2\tline 3\n"
  })
}

test "a phrase follows connected alternatives, and never rivals" with scenarios {
  with_september(() => {
    expect output("search s 'the harv est pair'") == "225\tsep-1\tline 1\n"
    expect output(
      "search s {each("fair pair", "harvest est", "harv harvest", "harv fair", "fete")}"
    ) == ""
  })
}

// The scan has a comment, a blank row and both kinds of row end.
const prize_lists =
  "# Prize lists\r\npage p9\r\nline 1\r\npath 60 0 Mary’s 7 £5 10 prize 16\r\n\r\n"
    + "page p10\r\nline 2\r\npath 60 0 MARY'S 7 5% 10 prize 16\r\npath 30 7 50 10\r\n"
    + "page p2\r\nline 1\r\npath 90 0 Mary's 7 5 9 prize 15 har\u{ad}. 20\r\n"

test "signs and apostrophes don't count, ties go by name, and refusals change nothing"
    with scenarios {
  with_scan(prize_lists, () => {
    expect run_command(
      "add s -",
      input: "page p11\nline 1\npath 99 0 Mary's 7 5 9 prize 15\npage p9\n",
    ) == refused("page p9 is already in the store")
    expect run_command("correct s p9 3 0 Raffle 7") == refused("page p9 ends at line 1")
    expect output("correct s p2 1 8 prize 15") == ""
    expect output("search s \"mary's\" £5 prize") == "180\tp10\tline 2\n180\tp9\tline 1\n"
    expect output("search s prize har") == "190\tp2\tline 1\n"
    expect output("check s") == "sound: 3 pages, 10 guesses, 1 segment, 1 unmerged correction\n"
  })
}
