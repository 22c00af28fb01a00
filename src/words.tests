test "a term ignores case and the punctuation around a word" {
  expect parse_phrase("“Harvest  FAIR,” (1923)") == ["harvest", "fair", "1923"]
  expect parse_phrase("Mary’s well-known Smith & Sons")
    == ["mary's", "well-known", "smith", "&", "sons"]
  expect parse_phrase(" \u{a0}").is_empty()
}

test "old type and accents match however they were written" {
  expect term("FE\u{302}TE") == term("fête")
  expect term("ﬁeld") == "field"
  expect term("Congreſs") == "congress"
  expect term("fête") != term("fete")
}

test "each accent on a to z is dropped, however it was written" {
  for (printed, bare) in [
    ("FÊTE", "fete"),
    ("fe\u{300}te", "fete"),
    ("Façade", "facade"),
    ("Việt", "viet"),
    ("q\u{323}\u{302}é\u{301}", "qe"),
    ("İzmir", "izmir"),
    ("a\u{20dd}z\u{903}\u{1d165}", "az"),
    ("Sørén", "søren"),
    ("йé—й", "йe—й"),
  ] {
    expect without_accents(term(printed)) == bare
  }
}

test "other letters, and the marks that aren't on a to z, stay as they are" {
  kept =
    each("øæœłđı", "ǿǣ", "й", "ά", "हिं", "한", "5\u{301}", "\u{301}a", "a-\u{301}b", "aж\u{301}")
  expect without_accents(term(kept)) == kept
}

test "no mark but the iota subscript changes a word that it's an accent in" {
  for code in 0..0x110000 {
    mark = Char.of(u32(code)) else continue
    if not unicode.category(mark).label.starts_with("M") { continue }

    bare = if mark == '\u{345}' { "aιeιzι" } else { "aez" }
    expect without_accents(term("A{mark}ê{mark}z{mark}")) == bare
  }
}

test "no character but a mark is dropped, and only an accented a to z is changed" {
  for code in 0..0x110000 {
    c = Char.of(u32(code)) else continue
    if unicode.category(c).label.starts_with("M") { continue }

    apart = unicode.nfd("{c}")
    bare = if apart[0] is 'a'..='z' { "{Char(apart[0])}" } else { "{c}" }
    expect without_accents("é{c}") == "e{bare}"
  }
}

test "accents change none of a phrase's words" (before: Text, after: Text) {
  (accented, bare) = each(("ê", "e"), ("É\u{323}", "E"), ("q\u{303}", "q"))
  expect parse_phrase("{before}{accented}{after}") == parse_phrase("{before}{bare}{after}")
}

test "a term's words have no accents, though it keeps them" {
  expect divide("café.—“señor—brö-") == ["cafe", "senor", "bro"]
  expect first_half("brö-") == "bro"
}

test "a dash divides a term, and each word loses the punctuation around it" {
  dash = each("—", "–", "--", "---", "----", "——", "-–-", ".—“", "—&—", "--£")
  expect divide(term("(FAIR{dash}On{dash}Mary’s)")) == ["fair", "on", "mary's"]
  expect divide(term("{dash}fair{dash}")) == ["fair"]
  expect divide(term(dash)) == [dash]
}

test "nothing but a dash divides a term" {
  word = each("well-known", "a-.-b", "2/6", "a‒b", "a―b", "a−b")
  expect divide(term(word)) == [word]
  expect divide(term("{word}—{word}")) == [word, word]
}

test "a term keeps a closing hyphen that's the only punctuation after its last word" {
  for (printed, kept) in [
    ("Har-", "har-"),
    ("“-har-", "har-"),
    ("FAIR.—Satur-", "fair.—satur-"),
    ("19-", "19-"),
    ("FE\u{302}-", "fê-"),
    ("हिं-", "हिं-"),
  ] {
    expect term(printed) == kept and is_broken(kept)
  }

  expect term("har{each("", "--", ".-", "-.", "-”", "—-", "—&-", "°-", "–")}") == "har"
  expect not is_broken(term(each("-", "--", "&-", "—-", "well-known", "\u{2adc}-", "\u{1d160}-")))
}

const hyphen_chars = ['¬', '\u{ad}', '\u{2010}']

test "another hyphen makes the term that \"-\" would, wherever that would be broken" (stem: Text) {
  hyphen = each(hyphen_chars)
  for word in unicode.words("{stem} a{stem} {stem}a a—{stem}") {
    usual = term("{word}-")
    if is_broken(usual) {
      expect term("{word}{hyphen}") == usual
    } else {
      expect not is_broken(term("{word}{hyphen}"))
    }
  }
}

test "no character breaks a word but those four" {
  for code in 0..0x110000 {
    c = Char.of(u32(code)) else continue
    expect is_broken(term("har{c}")) == (c == '-' or hyphen_chars.has(c))
  }
}

test "anywhere else, a soft hyphen counts, and the other two are punctuation" {
  for (printed, kept) in [
    ("har.¬", "har"),
    ("har¬.", "har"),
    ("har-¬", "har"),
    ("har¬-", "har"),
    ("har\u{2010}\u{2010}", "har"),
    ("¬", "¬"),
    ("&\u{2010}", "&\u{2010}"),
    ("har¬vest", "har¬vest"),
    ("har\u{ad}vest", "har\u{ad}vest"),
    ("har\u{ad}.", "har\u{ad}"),
    ("har.\u{ad}", "har.\u{ad}"),
    ("har-\u{ad}", "har-\u{ad}"),
    ("har\u{ad}-", "har\u{ad}-"),
    ("&\u{ad}", "\u{ad}"),
    ("\u{ad}", "\u{ad}"),
  ] {
    expect term(printed) == kept
  }
}

test "a closing hyphen changes none of the words before it" (ending: Text) {
  for word in unicode.words("a{ending}") {
    if not is_all_punctuation(word) { expect divide(term("{word}-")) == divide(term(word)) }
  }
}
