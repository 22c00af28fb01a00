import ./words { Score }

fn guess(start: Int, end: Int, score: Score, page: PageId = 0, line: LineNumber = 1) -> Posting {
  Posting { page, line, start, end, score }
}

fn hits(lists: List<List<Posting>>) -> Map<PageId, Hit> { find(lists.map(list => list[..])) }

test "neighbors match, and score their sum" {
  expect hits([[guess(0, 4, 90)], [guess(4, 9, 70)]])
    == Map.of_pairs([(0, Hit { score: 160, line: 1 })])
}

test "rivals, gaps, overlaps and words in the wrong order don't match" {
  (start, end) = each((4, 9), (4, 6), (6, 9), (8, 12), (10, 12), (0, 4))
  expect hits([[guess(4, 9, 90)], [guess(start, end, 90)]]).is_empty()
}

test "a phrase stays on one line of one page" {
  expect hits([[guess(0, 4, 90)], [guess(4, 9, 90, line: 2), guess(4, 9, 90, page: 1)]]).is_empty()
}

test "the best first word loses if it leads nowhere" {
  found = hits([
    [guess(0, 3, 99), guess(0, 4, 10)],
    [guess(3, 8, 99), guess(4, 9, 10)],
    [guess(9, 12, 5)],
  ])
  expect found[0].score == 25
}

test "a page gets its best reading, on the first line that has it" {
  found = hits([[guess(0, 4, 80, line: 7), guess(0, 4, 50, line: 1), guess(5, 9, 80, line: 3)]])
  expect found[0] == Hit { score: 80, line: 3 }
}

test "a line with 2^200 readings is matched" {
  list = List.filled_by(400, i => guess(i / 2, i / 2 + 1, 1 + i % 2))
  expect hits(List.filled(200, list))[0].score == 400
}
