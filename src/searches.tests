// Runs the real main on plain phrases. Accents, dashes, hyphens and line ends have their own files.
import server/scenarios { CommandResult, run_command }
import ./helpers { october, output, with_september }

test "pages are ranked by their best reading, across segments" with scenarios {
  with_september(() => {
    expect run_command("add s -", input: october) == CommandResult { stdout: "added 1 page\n" }
    expect output("search s Harvest Fair")
      == "180\tsep-1\tline 1\n140\toct-1\tline 2\n60\tsep-2\tline 3\n"
  })
}

test "a phrase follows connected alternatives, and never rivals" with scenarios {
  with_september(() => {
    expect output("search s 'the harv est pair'") == "225\tsep-1\tline 1\n"
    expect output(
      "search s {each("fair pair", "harvest est", "harv harvest", "harv fair", "fete")}"
    ) == ""
  })
}
