import ./helpers { names }
import ./source { BadLine }

fn parsed(file: Str) -> List<Lesson> {
  parse(file, Patterns.parse("m m M\nt t T\nlong-a a_e EY\n-ed -ed T"))
}

test "lessons are kept in order, and may review or teach nothing" {
  expect parsed("# Term 1\nUnit 1: letters : m t\n\nReview:\nEndings: t -ed drop-e long-a") == [
    Lesson { title: "Unit 1: letters", teaches: names("m t") },
    Lesson { title: "Review", teaches: names("") },
    Lesson { title: "Endings", teaches: names("t -ed drop-e long-a") },
  ]
}

test "a misspelled pattern is refused" {
  expect parsed("One: m\nTwo: long_a") fails BadLine {
    number: 2,
    problem: :unknown_pattern("long_a"),
  }
}

test "a lesson needs a title" {
  expect parsed(each("m t", ": m t")) fails BadLine { number: 1, problem: :incomplete_lesson }
}

test "only the chosen lessons count as taught" {
  sequence = parsed("One: m\nTwo: t\nThree: -ed")
  expect taught(sequence, through: 0) == names("")
  expect taught(sequence, through: 2) == names("m t")
  expect taught(sequence, through: 1, also: [3]) == names("m -ed")
}

test "a lesson that isn't in the sequence is refused" {
  sequence = parsed("One: m")
  expect taught(sequence, through: each(-1, 2)) fails NoSuchLesson { lesson_count: 1, .. }
  expect taught(sequence, through: 1, also: [each(0, 2)]) fails NoSuchLesson { lesson_count: 1, .. }
}

test "lessons that end with a bare carriage return aren't run together" {
  expect taught(parsed("One: m\rTwo: long-a\r"), through: 1) == names("m")
}

// Tries the mark at each place in a pattern's name.
fn expect_names_are_taught(mark: Char, title: Str) {
  for name in ["{mark}", "{mark}c", "c{mark}", "c{mark}c"] {
    known = Patterns.parse("c c K\n{name} c S") catch _ { continue }
    for pattern in known.plain {
      expect taught(parse("{title}: {pattern.name}", known), through: 1)
        == Set.of<Text>([pattern.name])
    }
  }
}

test "a lesson teaches just the pattern that it names, whatever ASCII name was accepted" {
  title = each("Unit", "Unit c", "Unit: c", "Unit: c c: c")
  for code in 0..128 { expect_names_are_taught(Char(u8(code)), title) }
}

test "a lesson teaches just the pattern that it names, with any accepted name and any title" (
  mark: Char,
  colons: List<Bool>,
) {
  title = "Unit" + colons.map(has_colon => if has_colon { ": c" } else { " c" }).join("")
  expect_names_are_taught(mark, title)
}
