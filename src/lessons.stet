// The tutor's lesson sequence.
import unicode
import ./endings { SpellingChange }
import ./patterns { Patterns }
import ./source

// `teaches` has the names of patterns and spelling changes. A lesson's number is its place in a
// sequence, from 1, so it isn't kept here.
pub data Lesson { title: Text, teaches: Set<Text> }

pub data NoSuchLesson { number: Int, lesson_count: Int }

pub spec fn any_teaches(sequence: [Lesson], name: Str) -> Bool {
  any lesson in sequence { lesson.teaches.has(name) }
}

// Reads lines such as "Magic e: long-a long-i", in teaching order.
pub fn parse(file: Str, patterns: Patterns) -> List<Lesson> {
  var sequence = List<Lesson>()
  for line in source.lines(file) {
    (title, some(rest)) = line.text.cut_last(':') else fail line.error(:incomplete_lesson)
    if title.is_empty() { fail line.error(:incomplete_lesson) }

    var teaches = Set<Text>()
    for name in unicode.words(rest) {
      if not can_be_taught(name, patterns) { fail line.error(:unknown_pattern(name)) }
      teaches.add(name)
    }

    sequence.push(Lesson { title: unicode.trim(title), teaches })
  }

  sequence
}

fn can_be_taught(name: Str, patterns: Patterns) -> Bool {
  patterns.has_name(name) or SpellingChange.is_label(name)
}

// Returns what's taught by the lessons up to `through`, and by any that were taught out of order.
pub fn taught(sequence: [Lesson], through: Int, also: [Int] = []) -> Set<Text> {
  claim succeeds
    == (0 <= through <= sequence.size and every number in also { 1 <= number <= sequence.size })
  claim if succeeds {
    every name: Text {
      result.has(name) == any at, lesson in sequence {
        (at < through or also.has(at + 1)) and lesson.teaches.has(name)
      }
    }
  }

  lesson_count = sequence.size
  if not (0 <= through <= lesson_count) { fail NoSuchLesson { number: through, lesson_count } }
  for number in also {
    if not (1 <= number <= lesson_count) { fail NoSuchLesson { number, lesson_count } }
  }

  var names = Set<Text>()
  for at, lesson in sequence {
    if at < through or also.has(at + 1) { names.add_all(lesson.teaches) }
  }

  names
}

// Returns what a student has been taught now, and then after each lesson in turn.
pub fn stages(sequence: [Lesson], now: Set<Text>) -> List<Set<Text>> {
  claim are_stages_of(result, sequence, now) and are_growing(result)

  var found: List<Set<Text>> = [now]
  for at, lesson in sequence { found.push(found[at].union(lesson.teaches)) }

  found
}

pub spec fn are_stages_of(sets: [Set<Text>], sequence: [Lesson], now: Set<Text>) -> Bool {
  sets.size == sequence.size + 1 and every count, names in sets {
    every name: Text {
      names.has(name) == (now.has(name) or any_teaches(sequence[..count], name))
    }
  }
}

pub spec fn are_growing(sets: [Set<Text>]) -> Bool {
  every at, names in sets {
    every earlier in 0..at { names.has_all(sets[earlier]) }
  }
}
