fn parse(text: [u8]) -> Batch {
  var parser = Parser()
  for row in text.split('\n') { parser.feed(row) }
  parser.finish()
}

test "pages are inverted into a list for each term" {
  batch = parse("""
    # The first issue
    page 1923-09 p1
    line 2
    path 80 0 Harvest 8 fair 13

    page blank
    page 1923-09 p3
    line 1
    line 4
      path 35 6 fair. 11
    """)
  expect batch.pages == [
    Page { name: "1923-09 p1", line_count: 2 },
    Page { name: "blank", line_count: 0 },
    Page { name: "1923-09 p3", line_count: 4 },
  ]
  expect batch.lines
    == [Span { page: 0, line: 2, start: 0, end: 13 }, Span { page: 2, line: 4, start: 6, end: 11 }]
  expect batch.lists.keys() == ["harvest", "fair"]
  expect batch.lists["fair"] == [
    Posting { page: 0, line: 2, start: 8, end: 13, score: 80 },
    Posting { page: 2, line: 4, start: 6, end: 11, score: 35 },
  ]
}

test "a word that several paths share is kept once, with its best score" {
  batch = parse("page a\nline 1\npath 20 0 the 4\npath 70 0 The 4 fair 9\npath 50 0 the 4 pair 9")
  expect batch.lists["the"] == [Posting { page: 0, line: 1, start: 0, end: 4, score: 70 }]
}

test "each mistake is named" {
  expect parse([0xff]) fails BadScan.not_utf8
  expect parse("pages a") fails BadScan.unknown_keyword
  expect parse(each("page", "page a\tb")) fails BadScan.bad_page_name
  expect parse("page a\npage b\npage a") fails BadScan.repeated_page
  expect parse("line 1") fails BadScan.line_outside_page
  expect parse(
    "page a\nline {each("", "0", "x", "1 2", "2\nline 2")}"
  ) fails BadScan.bad_line_number
  expect parse("page a\nline 1\npage b\npath 5 0 x 1") fails BadScan.path_outside_line
  expect parse(
    "page a\nline 1\npath {each("", "101 0 x 1", "-1 0 x 1", "0.5 0 x 1")}"
  ) fails BadScan.bad_score
  expect parse("page a\nline 1\npath 5 1 x 0") fails word_paths.BadPath.not_rising(1, 0)
}
