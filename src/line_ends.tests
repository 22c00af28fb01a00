// Runs the real main on phrases and words that go from one line to the next.
import server/scenarios
import ./helpers { output, with_scan }

// Runs a scene where the store has a page p, whose lines have one path each.
fn with_paths(paths: [Str], scene: fn()) {
  lines = List.filled_by(paths.size, at => "line {at + 1}\npath {paths[at]}\n").join("")
  with_scan("page p\n{lines}", scene)
}

test "a phrase runs over any number of lines, unless it's kept to one" with scenarios {
  with_paths(["90 0 the 4 harvest 12", "80 2 fair 7", "70 1 on—Saturday 9"], () => {
    expect output("search s harvest fair") == "170\tp\tlines 1-2\n"
    expect output("search s the harvest fair on") == "330\tp\tlines 1-3\n"
    expect output("search s --same-line the harvest") == "180\tp\tline 1\n"
    for phrase in [
      "--same-line harvest fair",
      "the fair",
      "harvest on",
      "fair saturday",
      "fair the",
    ] {
      expect output("search s {phrase}") == ""
    }
  })
}

test "a skipped line, an empty one, a page's end and a longer rival each stop a phrase"
    with scenarios {
  between = each(
    "line 3",
    "line 2\nline 3",
    "page q\nline 1",
    "page q\nline 2",
    "path 1 0 x 9\nline 2",
    "line 2\npath 1 0 x 5",
  )
  with_scan("page p\nline 1\npath 90 0 harvest 8\n{between}\npath 90 1 fair 5", () => {
    expect output("search s harvest fair") == ""
  })
}

test "hidden words at either end of a line leave a gap, which a merge keeps" with scenarios {
  changes: List<Str> = each(
    ["erase s p 1 8 13", "correct s p 1 8 home 12"],
    ["correct s p 1 20 x 21", "erase s p 1 20 21"],
    ["correct s p 2 3 fair 7"],
    ["correct s p 2 0 x 1", "erase s p 2 0 1"],
  )
  with_paths(["90 0 harvest 8 home 13", "80 2 fair 7"], () => {
    for change in changes { _ = output(change) }
    for _ in 0..2 {
      for phrase in ["home fair", "harvest fair"] { expect output("search s {phrase}") == "" }
      _ = output("merge s")
    }
  })
}

test "a phrase runs on from a lengthened line, and to an added one" with scenarios {
  with_paths(["90 0 harvest 8"], () => {
    for change in ["erase s p 1 8 99", "correct s p 1 8 home 13", "correct s p 2 5 fair 9"] {
      _ = output(change)
    }

    if each(false, true) { _ = output("merge s") }
    expect output("search s harvest home fair") == "290\tp\tlines 1-2\n"
  })
}

test "of readings that tie, the one given begins first, and then ends first" with scenarios {
  with_paths(["50 0 a 1 b 2 a 3", "50 0 b 1 c 2", "50 0 d 1 c 2 d 3"], () => {
    expect output("search s a b") == "100\tp\tline 1\n"
    expect output("search s c d") == "100\tp\tlines 2-3\n"
  })
}

test "a phrase runs on at the highest line and position" with scenarios {
  top = Int.max_value()
  with_scan("page p\nline {top - 1}\npath 1 0 a {top}\nline {top}\npath 2 0 b {top}", () => {
    expect output("search s a b") == "3\tp\tlines {top - 1}-{top}\n"
    expect output("search s b a") == ""
  })
}

const columns = """
  page p1
  line 1
  path 90 0 The 4 harvest 12
  line 2
  path 80 2 pair 7 on 10
  path 50 2 fair 7
  page p2
  line 4
  path 90 0 Our 4 har 8
  path 60 4 Har- 8
  line 5
  path 70 0 vest 5 fair.—Satur- 17
  line 6
  path 85 0 day—at 7 noon 12
  page p3
  line 1
  path 95 0 harvest 8 home 13
  line 2
  path 95 0 fair 5 har- 9 vest 14 fair 19 harvest 27
  line 4
  path 95 0 fair 5 har-- 10
  line 5
  path 95 0 vest 5 fair 10 harvest 18
  page p4
  line 1
  path 40 0 fair 5 harvest 13 fair 18 harvest 26
  line 2
  path 40 0 fair 5
  """

test "phrases and broken words are found in narrow columns" with scenarios {
  with_scan(columns, () => {
    expect output("search s harvest fair saturday at") == "285\tp2\tlines 4-6\n"
    _ = output("erase s p3 1 8 13")
    _ = output("merge s")
    expect output("search s harvest fair")
      == "140\tp1\tlines 1-2\n130\tp2\tlines 4-5\n80\tp4\tline 1\n"
    expect output("search s --same-line harvest fair") == "80\tp4\tline 1\n"
    expect output("show s p3") == """
      page p3
      line 1
      # from 0 to 13
      path 95 0 harvest 8
      line 2
      path 95 0 fair 5
      path 95 5 har- 9
      path 95 9 vest 14
      path 95 14 fair 19
      path 95 19 harvest 27
      line 4
      path 95 0 fair 5
      path 95 5 har 10
      line 5
      path 95 0 vest 5
      path 95 5 fair 10
      path 95 10 harvest 18

      """
  })
}

test "a broken word is read with or without its hyphen, or as two" with scenarios {
  with_paths(["90 0 a 2 well- 8", "70 0 known 6 man 10"], () => {
    for word in ["well-known", "wellknown", "Well-Known-"] {
      expect output("search s {word}") == "70\tp\tlines 1-2\n"
      expect output("search s a {word} man") == "230\tp\tlines 1-2\n"
    }

    expect output("search s well known") == "160\tp\tlines 1-2\n"
    expect output("search s well-") == "90\tp\tline 1\n"
    for phrase in ["--same-line wellknown", "well wellknown", "wellknown known", "wel-lknown"] {
      expect output("search s {phrase}") == ""
    }
  })
}

test "a word has two halves at most" with scenarios {
  with_paths(["90 0 Sat- 4", "80 0 ur- 3", "70 0 day 3"], () => {
    expect output("search s saturday") == "" and output("search s satur urday") == ""
    expect output("search s satur day") == "150\tp\tlines 1-3\n"
    expect output("search s sat urday") == "160\tp\tlines 1-3\n"
  })
}

test "the best first half depends on the second's score" with scenarios {
  (second, best) = each((100, 110), (20, 80))
  rivals = "path 10 0 the 4\npath 100 4 har- 9\npath 60 0 the 5\npath 30 5 har- 9"
  with_scan("page p\nline 1\n{rivals}\nline 2\npath {second} 0 vest 4", () => {
    expect output("search s the harvest") == "{best}\tp\tlines 1-2\n"
  })
}

test "halves join whatever their case and accents" with scenarios {
  (first, second, word) =
    each(("FE\u{302}-", "TE", "fête"), ("Congreſ-", "s", "congress"), ("ΚΟΣ-", "ΜΟΣ", "κοσμος"))
  with_paths(["90 0 {first} 4", "80 0 {second} 3"], () => {
    expect output("search s {word}") == "80\tp\tlines 1-2\n"
  })
}
