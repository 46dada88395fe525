// These tests call the library as another program would.

const cake_patterns = "c c K\nk k K\nlong-a a_e EY"

fn joined_sequence() -> List<Lesson> {
  known = Patterns.parse(cake_patterns)
  parse_lessons("Letters: c k", known) + parse_lessons("Magic e: long-a", known)
}

test "the lessons of a second file come after those of the first" {
  sequence = joined_sequence()
  expect taught(sequence, through: 0, also: [2]) == Set.of<Text>(["long-a"])
  expect taught(sequence, through: 3) fails NoSuchLesson { number: 3, lesson_count: 2 }
  expect taught(sequence, through: 0, also: [3]) fails NoSuchLesson { number: 3, lesson_count: 2 }
}

test "cake waits for Magic e, which is lesson 2 once two files are joined" {
  sequence = joined_sequence()
  cake = Passage.new("cake", Patterns.parse(cake_patterns), Lexicon.parse("cake K EY K"))
  text = describe(assess(cake, Student { taught: taught(sequence, through: 1) }, sequence))
  expect text.starts_with("Band: frustration (too hard for now)\nReadable: 0 of 1 word ")
  expect text.contains("\nBest next: lesson 2 (Magic e) ")
  expect text.contains("\nObstacle: long-a (lesson 2) ")
}

test "with no lessons, cake's obstacle is in no lesson, and none is named" {
  lexicon = Lexicon.parse("cake K EY K\nthe DH AH")
  cake = Passage.new("cake", Patterns.parse(cake_patterns), lexicon)
  text = describe(assess(cake, Student { taught: Set.of<Text>(["c", "k"]) }, []))
  expect text.starts_with("Band: frustration (too hard for now)\nReadable: 0 of 1 word ")
  expect text.contains("\nNo one lesson would unlock a word.\n")
  expect text.contains("\nObstacle: long-a (in no lesson) blocks 1 word\n")
}
