// Runs the real main on words that are broken with "-", "¬", a soft hyphen or U+2010.
import server/scenarios { run_command }
import ./helpers { output, with_scan, with_september }

const harvests = """
  page p1
  line 1
  path 90 0 The 4 har¬ 8
  line 2
  path 80 0 vest 5 fair 10
  page p2
  line 1
  path 70 0 har\u{ad} 4
  path 60 0 har- 4
  line 2
  path 95 0 vest 5 fair 10
  page p3
  line 4
  path 60 0 FAIR.—Har\u{2010} 10
  line 5
  path 85 0 vest 5 fair 10
  page p4
  line 1
  path 90 0 har.¬ 5
  line 2
  path 90 0 vest 5 har¬ 9 vest 14 fair 19 har\u{ad}vest 27 fair 32
  """

test "a page that both readings of a phrase find is listed once, with the better" with scenarios {
  pages = [("a", 10, 20), ("b", 40, 30), ("c", 20, 20)].map(((page, broken, whole)) => """
    page {page}
    line 1
    path {whole} 0 har\u{ad}—vest 4
    line 3
    path {broken} 0 har- 4

    """)
  with_scan(pages.join(""), () => {
    expect output("search s har\u{ad}") == "40\tb\tline 3\n20\ta\tline 1\n20\tc\tline 1\n"
    expect output("search s har") == "40\tb\tline 3\n20\tc\tline 3\n10\ta\tline 3\n"
  })
}

test "any hyphen breaks a word, in a scan, a correction or a phrase" with scenarios {
  with_scan(harvests, () => {
    expect output("search s harvest fair")
      == "165\tp2\tlines 1-2\n160\tp1\tlines 1-2\n145\tp3\tlines 4-5\n"
    expect output("search s har\u{ad} vest")
      == "180\tp4\tlines 1-2\n170\tp1\tlines 1-2\n165\tp2\tlines 1-2\n145\tp3\tlines 4-5\n"
    expect output("show s p2")
      == "page p2\nline 1\npath 70 0 har- 4\nline 2\npath 95 0 vest 5\npath 95 5 fair 10\n"

    expect output("correct s p4 1 0 Har\u{ad} 5") == ""
    expect output("merge s") == ""
    expect output("search s har-vest")
      == "90\tp4\tlines 1-2\n80\tp1\tlines 1-2\n70\tp2\tlines 1-2\n60\tp3\tlines 4-5\n"
  })
}

test "a broken guess is shown and counted apart, and is still a word of its own" with scenarios {
  with_september(() => {
    expect run_command(
      "add s -",
      input: "page p\nline 1\npath 50 0 har 4\npath 60 0 Har- 4",
    ).exit_code == 0
    _ = output("correct s p 1 4 vest- 9")
    expect output("show s p")
      == "page p\nline 1\npath 60 0 har- 4\npath 50 0 har 4\npath 100 4 vest- 9\n"
    expect output("check s").contains("12 guesses")
    for phrase in ["har vest", "har- vest-"] {
      expect output("search s {phrase}") == "160\tp\tline 1\n"
    }
  })
}
