// Runs the real main on words whose accents aren't those that are typed.
import server/scenarios
import ./helpers { output, with_scan }

const fetes = """
  page p1
  line 1
  path 90 0 CHURCH 7 FÊTE.—The 17
  path 60 7 FETE.—The 17
  line 2
  path 80 0 café 5 of 8 Miss 13 Bron- 18
  line 3
  path 70 0 të 3 opens 9
  page p2
  line 4
  path 85 0 church 7 fete 12
  path 40 7 fête 12
  line 5
  path 75 0 the 4 cafe\u{301} 9
  page p3
  line 1
  path 95 0 church 7 fate 12 Søren 18
  page p4
  line 2
  path 50 0 Soren 6
  """

test "accents don't count in a guess, between dashes, in a half or in a correction" with scenarios {
  is_merged = each(false, true)
  with_scan(fetes, () => {
    expect output("search s church fete the cafe") == "350\tp1\tlines 1-2\n320\tp2\tlines 4-5\n"
    expect output("search s miss bronte opens") == "220\tp1\tlines 2-3\n"
    expect output("search s Sören") == "50\tp4\tline 2\n"
    expect output("correct s p3 1 7 Fète 12") == ""
    if is_merged { _ = output("merge s") }

    for fete in ["fête", "fete", "FÈTE", "f\u{323}e\u{302}\u{301}té"] {
      expect output("search s --same-line church {fete}")
        == "195\tp3\tline 1\n180\tp1\tline 1\n170\tp2\tline 4\n"
    }
  })
}

test "show and check keep guesses apart by their accents" with scenarios {
  with_scan(fetes, () => {
    expect output("show s p2")
      == "page p2\nline 4\npath 85 0 church 7\npath 85 7 fete 12\npath 40 7 fête 12\n"
        + "line 5\npath 75 0 the 4\npath 75 4 café 9\n"
    expect output("check s") == "sound: 4 pages, 18 guesses, 1 segment, 0 unmerged corrections\n"
  })
}

test "only an accent is ignored, and never a letter" with scenarios {
  (one, other) = each(("fête", "fate"), ("fête", "fte"), ("ø", "o"), ("æ", "ae"), ("й", "и"))
  with_scan("page p\nline 1\npath 90 0 {one} 4\nline 3\npath 80 0 {other} 4", () => {
    expect output("search s {one}") == "90\tp\tline 1\n"
    expect output("search s {other}") == "80\tp\tline 3\n"
  })
}

test "a correction's broken word is joined whatever its accents" with scenarios {
  with_scan(fetes, () => {
    _ = output("correct s p1 2 13 Bé- 18")
    for word in ["bete", "bête", "be-té"] {
      expect output("search s {word}") == "70\tp1\tlines 2-3\n"
    }
  })
}
