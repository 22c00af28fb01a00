test "a phrase has a second spelling only if a word ends in a soft hyphen" {
  expect of_phrase("The har{each("", "-", "¬", "\u{2010}")} vest") == [["the", "har", "vest"]]
  expect of_phrase("har\u{ad}vest") == [["har\u{ad}vest"]]
  expect of_phrase("The har\u{ad} vest") == [["the", "har", "vest"], ["the", "har\u{ad}", "vest"]]
}
