// Runs the real main to see what a store holds, with show and check.
import server/scenarios { run_command }
import ./helpers { output, refused, with_september }

test "show finds a page whose line count is that of a page in an earlier segment" with scenarios {
  with_september(() => {
    expect run_command("add s -", input: "page nov-1\nline 1\npath 60 0 bonfire 8").exit_code == 0
    expect output("show s nov-1") == "page nov-1\nline 1\npath 60 0 bonfire 8\n"
  })
}

test "show lists what's visible on a page, and check counts it" with scenarios {
  with_september(() => {
    _ = output("add s oct")
    _ = output("correct s sep-1 1 0 Our 4")
    _ = output("correct s oct-1 1 0 October 8")
    expect output("show s sep-1") == """
      page sep-1
      line 1
      path 100 0 our 4
      path 90 4 harvest 12
      path 40 4 harv 8
      path 40 8 est 12
      path 90 12 fair 17
      path 55 12 pair 17

      """
    expect output("show s oct-1")
      == "page oct-1\nline 1\npath 100 0 october 8\nline 2\npath 70 0 harvest 8\npath 70 8 fair 13\n"
    expect run_command("show s nov-1") == refused("there's no page nov-1")

    expect output("check s") == "sound: 3 pages, 12 guesses, 2 segments, 2 unmerged corrections\n"
    _ = output("merge s")
    expect output("check s") == "sound: 3 pages, 12 guesses, 1 segment, 0 unmerged corrections\n"
  })
}

test "show gives a line's start and end where its visible guesses fall short" with scenarios {
  merges_often = each(false, true)
  with_september(() => {
    _ = output("add s oct")
    for (change, rows) in [
      ("erase s oct-1 2 13 99", "path 70 0 harvest 8\npath 70 8 fair 13\n"),
      ("erase s oct-1 2 8 99", "# from 0 to 13\npath 70 0 harvest 8\n"),
      ("correct s oct-1 2 30 home 35", "path 70 0 harvest 8\npath 100 30 home 35\n"),
      ("erase s oct-1 2 0 1", "# from 0 to 35\npath 100 30 home 35\n"),
      ("erase s oct-1 2 30 31", "# from 0 to 35\n"),
    ] {
      _ = output(change)
      if merges_often { _ = output("merge s") }
      expect output("show s oct-1") == "page oct-1\nline 2\n{rows}"
    }

    // This line has never had a guess.
    _ = output("erase s oct-1 1 0 5")
    expect not output("show s oct-1").contains("line 1")
  })
}
