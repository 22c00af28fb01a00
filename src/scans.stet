// Reads what the text reader made of some pages, and inverts it into a list for each term.
//
//     page 1923-09 p2
//     line 1
//     path 80 0 harvest 8 fair 13
//     path 35 0 harv 5 est 8
import unicode
import ./postings { LineNumber, Posting, Span }
import ./word_paths
import ./words { Score, Word }

pub data Page { name: Text, line_count: Int }

// `lines` has the start and end of each line that has a guess. There and in a posting, `page` is an
// index into `pages`, until the store gives the pages their ids.
pub data Batch {
  pages: List<Page> = [],
  lines: List<Span> = [],
  lists: Map<Text, List<Posting>> = Map(),
}

pub table BadScan   | message: LogLine {
  not_utf8          | "the text isn't UTF-8"
  unknown_keyword   | "expected page, line or path"
  bad_page_name     | "a page needs a name, with no control characters"
  repeated_page     | "an earlier page has this name"
  line_outside_page | "a line has to come after a page"
  bad_line_number   | "expected a line number, from 1 up and above the one before it"
  path_outside_line | "a path has to come after a line"
  bad_score         | "expected a score, which is a whole number from 0 to 100"
}

pub BadScan is Shown {
  fn text(self) -> LogLine { @message }
}

// `guesses` are those of the latest line so far. Paths often share words, and a word that's on
// several is kept once, with the best of their scores.
pub type Parser { batch: Batch, names: Set<Text>, guesses: Map<Word, Score> }

pub fn Parser.new() -> Parser { Parser { batch: Batch {}, names: Set(), guesses: Map() } }

// Takes the next row of the input. Blank rows and those that begin with # are skipped.
pub fn Parser.feed(edit self, row: [u8]) {
  text = unicode.trim(row.utf8() else fail BadScan.not_utf8)
  if text.is_empty() or text.starts_with("#") { return }

  fields = unicode.words(text)
  match fields[0] {
    "page" => @begin_page(unicode.trim(text.trim_prefix("page")))
    "line" => @begin_line(fields[1..])
    "path" => @add_path(fields[1..])
    else => fail BadScan.unknown_keyword
  }
}

pub fn Parser.finish(take self) -> Batch {
  @end_line()
  @batch
}

fn Parser.begin_page(edit self, name: Str) {
  if name.is_empty() or word_paths.has_control_character(name) { fail BadScan.bad_page_name }
  if not @names.add(name) { fail BadScan.repeated_page }
  @end_line()
  @batch.pages.push(Page { name, line_count: 0 })
}

fn Parser.begin_line(edit self, fields: [Str]) {
  @end_line()
  edit page = @batch.pages.last() else fail BadScan.line_outside_page
  [field] = fields else fail BadScan.bad_line_number
  number = word_paths.whole_number(field) else fail BadScan.bad_line_number
  if number <= page.line_count { fail BadScan.bad_line_number }
  page.line_count = number
}

fn Parser.current_line(self) -> LineNumber? { LineNumber.of((try @batch.pages.last()).line_count) }

fn Parser.add_path(edit self, fields: [Str]) {
  if @current_line() is none { fail BadScan.path_outside_line }
  number =
    word_paths.whole_number(fields.first() else fail BadScan.bad_score) else fail BadScan.bad_score
  score = Score.of(number) else fail BadScan.bad_score
  for word in word_paths.parse_path(fields[1..]) {
    edit best = @guesses.get_or_insert(word, score)
    best = max(best, score)
  }
}

fn Parser.end_line(edit self) {
  line = @current_line() else return
  if @guesses.is_empty() { return }

  page = @batch.pages.size - 1
  var start = Int.max_value(), end = 0
  for word, score in @guesses {
    (start, end) = (min(start, word.start), max(end, word.end))
    posting = Posting { page, line, start: word.start, end: word.end, score }
    @batch.lists.get_or_insert(word.term, []).push(posting)
  }

  @batch.lines.push(Span { page, line, start, end })
  @guesses.clear()
}
