// What the tutor's files have in common: lines, comments, and how a mistake is reported.
import unicode

pub data Line { number: Int, text: Str }
pub data BadLine { number: Int, problem: Problem }

pub type Problem =
  | incomplete_pattern
  | reserved_name(Text)
  | colon_in_name(Text)
  | bad_spelling(Text)
  | misplaced_silent
  | ending_with_conditions
  | incomplete_condition
  | reserved_choice(Text)
  | bad_choice(Text)
  | incomplete_word
  | incomplete_lesson
  | unknown_pattern(Text)

pub fn Problem.message(self) -> Text {
  match self {
    :incomplete_pattern => "expected a name, a spelling and its sounds, as in: long-a a_e EY"
    :reserved_name(name) => "{name} is a built-in spelling change, so a pattern needs another name"
    :colon_in_name(name) => "the name {name} can't have a colon, "
      + "since a lesson would take all that comes before it for its title"
    :bad_spelling(spelling) => "{spelling} isn't a spelling such as sh, a_e or -ed"
    :misplaced_silent => "silent has to stand alone, and can't be an ending or a split pattern"
    :ending_with_conditions => "an ending can't have conditions"
    :incomplete_condition => "expected before, after, not before or not after, and then choices"
    :reserved_choice(word) => "{word} can't be a choice, and conditions are parted by commas"
    :bad_choice(choice) =>
      "{choice} isn't a choice, as in: before e [vowel]r s[end], after [start][consonant]"
    :incomplete_word => "expected a word and its sounds, as in: cake K EY K"
    :incomplete_lesson => "expected a title, a colon and patterns, as in: Magic e: long-a long-i"
    :unknown_pattern(name) => "no pattern is named {name}"
  }
}

pub fn Line.error(self, take problem: Problem) -> BadLine { BadLine { number: @number, problem } }

// Returns the lines that have something in them, without the comments, which begin with #.
pub fn lines(file: Str) -> List<Line> {
  var found = List<Line>()
  for index, line in all_lines(file) {
    text = unicode.trim(without_comment(line))
    if not text.is_empty() { found.push(Line { number: index + 1, text }) }
  }

  found
}

pub fn all_lines(text: Str) -> List<Str> {
  text.lines().flat_map(row => unicode.split_where(row, is_line_break))
}

pub fn without_comment(line: Str) -> Str { line.cut('#').0 }

// These are the ones that `Str.lines` leaves in a line.
fn is_line_break(c: Char) -> Bool {
  c is '\r' | '\u{b}' | '\u{c}' | '\u{85}' | '\u{2028}' | '\u{2029}'
}

test "comments and blank lines are skipped, and still numbered" {
  expect lines("\u{feff}a b\r\n\n# note\n  c # note")
    == [Line { number: 1, text: "a b" }, Line { number: 4, text: "c" }]
}

test "each line is found and numbered, whichever line break ends it" (rows: List<(Bool, u8)>) {
  breaks = ["\n", "\r\n", "\r", "\u{b}", "\u{c}", "\u{85}", "\u{2028}", "\u{2029}"]
  var file = "", expected = List<Line>()
  for at, (is_comment, choice) in rows {
    file.add(if is_comment { "# note" } else { "a b" })
    file.add(breaks[Int(choice) % breaks.size])
    if not is_comment { expected.push(Line { number: at + 1, text: "a b" }) }
  }

  expect lines(file) == expected
}
