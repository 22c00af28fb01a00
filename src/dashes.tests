// Runs the real main on guesses that hold several words, with dashes between them.
import server/scenarios
import ./helpers { output, with_scan }

const dashed = """
  page p1
  line 1
  path 90 0 HARVEST 8 FAIR.—On 17 Saturday 26
  path 60 8 PAIR.—In 17
  page p2
  line 4
  path 80 0 the--harvest 13 fair 18 on 21 Saturday–Sunday 37
  line 5
  path 70 0 a—fair—in—June 15
  page p3
  line 2
  path 95 0 harvest-fair 13 on 16 Saturday 25
  line 3
  path 95 0 harvest—home—fair 18 on 21 Saturday 30
  page p4
  """

test "the words beside a dash are found, in a scan or a correction" with scenarios {
  with_scan(dashed, () => {
    expect output("search s harvest fair") == "180\tp1\tline 1\n160\tp2\tline 4\n"
    expect output("search s on saturday") == "190\tp3\tline 2\n180\tp1\tline 1\n160\tp2\tline 4\n"
    expect output("search s harvest fair on saturday") == "360\tp1\tline 1\n320\tp2\tline 4\n"
    expect output("search s fair in") == "140\tp2\tline 5\n"

    expect output("correct s p4 1 0 Dear 5 friends, 14") == ""
    expect output("merge s") == ""
    expect output("correct s p4 2 0 Harvest 8 Fair—come! 19") == ""
    expect output("search s Harvest—Fair") == "200\tp4\tline 2\n180\tp1\tline 1\n160\tp2\tline 4\n"
  })
}

test "a phrase skips none of a guess's words, and never crosses to a rival's" with scenarios {
  with_scan(dashed, () => {
    for phrase in ["harvest on", "fair saturday", "a in", "on fair", "pair on", "on pair"] {
      expect output("search s {phrase}") == ""
    }
  })
}

test "a guess with dashes is shown, counted and hidden as one" with scenarios {
  with_scan(dashed, () => {
    expect output("show s p1").contains("path 90 8 fair.—on 17\npath 60 8 pair.—in 17\n")
    expect output("check s") == "sound: 4 pages, 15 guesses, 1 segment, 0 unmerged corrections\n"
    _ = output("erase s p2 5 14 15")
    for word in ["a", "june"] { expect output("search s {word}") == "" }
  })
}
