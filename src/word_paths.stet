// Reads a path of words with positions around them, as a scan file or a correction gives one.
import ./words { Position, Word }

pub type BadPath = wrong_shape | not_a_position(Text) | not_rising(Int, Int) | control_character

pub BadPath is Shown {
  fn text(self) -> LogLine {
    match self {
      :wrong_shape => "expected words with positions around them, as in: 0 harvest 8 fair 13"
      :not_a_position(field) => "expected a position, which is a whole number, but found {field}"
      :not_rising(start, end) => "positions have to rise, but {start} is followed by {end}"
      :control_character => "a word has a control character in it"
    }
  }
}

pub fn has_control_character(text: Str) -> Bool {
  text.chars.any(c => c is '\0'..='\u{1f}' | '\u{7f}'..='\u{9f}')
}

pub fn whole_number(field: Str) -> Int? { Int.of(try field.to_u64()) }

fn parse_position(field: Str) -> Position {
  whole_number(field) else fail BadPath.not_a_position(field)
}

// Reads the fields of a path such as "0 harvest 8 fair 13". Neighbors share the position between
// them, so a path can't have a gap or an overlap.
pub fn parse_path(fields: [Str]) -> List<Word> {
  if fields.size < 3 or fields.size % 2 == 0 { fail BadPath.wrong_shape }

  var path = List<Word>(), start = parse_position(fields[0])
  for at in 1..fields.size by 2 {
    end = parse_position(fields[at + 1])
    if end <= start { fail BadPath.not_rising(start, end) }
    if has_control_character(fields[at]) { fail BadPath.control_character }
    path.push(Word { term: words.term(fields[at]), start, end })
    start = end
  }

  path
}
