import unicode

fn path(text: Str) -> List<Word> { parse_path(unicode.words(text)) }

test "a path's words share their positions" {
  expect path("4 Fair, 10 1923 15")
    == [Word { term: "fair", start: 4, end: 10 }, Word { term: "1923", start: 10, end: 15 }]
}

test "a malformed path is refused" {
  expect path(each("", "0", "0 fair", "0 fair 5 day")) fails :wrong_shape
  expect path("0 harvest fair day 5") fails :not_a_position("fair")
  expect path("-1 fair 5") fails :not_a_position("-1")
  expect path("0 fair 9223372036854775808") fails :not_a_position(_)
  expect path("5 fair 5") fails :not_rising(5, 5)
  expect path("0 fair 5 day 4") fails :not_rising(5, 4)
  expect path("0 fa\u{1b}ir 5") fails :control_character
}
