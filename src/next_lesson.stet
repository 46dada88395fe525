// Chooses the lesson that would do the most for a passage.
import ./decoding { teaching_loses_no_word }
import ./lessons { Lesson }
import ./passage { Passage, readable_total }
import ./student { Student }

// `number` is the lesson's place in the sequence, from 1. `gain` counts running words, and `words`
// has each of them once.
pub data Suggestion { number: Int, lesson: Lesson, gain: Int, words: List<Text> }

// How many more words the student could read after this lesson, with no other in between.
pub spec fn gain_of(lesson: Lesson, passage: Passage, student: Student) -> Int {
  readable_total(passage.entries, student.after(lesson.teaches))
    - readable_total(passage.entries, student)
}

// The suggested lesson is the one at that place in the sequence. It unlocks as many words as it
// says, and no lesson unlocks more.
pub spec fn is_best(
  suggestion: Suggestion?,
  passage: Passage,
  student: Student,
  sequence: [Lesson],
) -> Bool {
  best = suggestion else return every lesson in sequence { gain_of(lesson, passage, student) <= 0 }

  sequence.get(best.number - 1) == best.lesson
    and best.gain > 0
    and best.gain == gain_of(best.lesson, passage, student)
    and every lesson in sequence { gain_of(lesson, passage, student) <= best.gain }
}

// Returns the lesson that unlocks the most words by itself, or none if no lesson unlocks any. The
// earliest wins a tie.
pub fn suggest(passage: Passage, student: Student, sequence: [Lesson]) -> Suggestion? {
  claim is_best(result, passage, student, sequence)

  var best: Suggestion? = none
  for at, lesson in sequence {
    trial = try_lesson(at + 1, lesson, passage, student)
    if trial.gain > (best?.gain else 0) { best = trial }
  }

  best
}

// Each word is judged afresh, since a lesson may open another reading than the one whose obstacles
// were listed.
fn try_lesson(number: Int, lesson: Lesson, passage: Passage, student: Student) -> Suggestion {
  claim result.number == number and identical(result.lesson, lesson)
  claim result.gain == gain_of(lesson, passage, student)

  later = student.after(lesson.teaches)
  var gain = 0, words = List<Text>()
  for at, entry in passage.entries {
    invariant gain
      == readable_total(passage.entries[..at], later)
        - readable_total(passage.entries[..at], student)

    proof teaching_loses_no_word(entry.word, student, later)

    if entry.word.can_be_read_by(later) and not entry.word.can_be_read_by(student) {
      gain += entry.count
      words.push(entry.word.spelling)
    }
  }

  Suggestion { number, lesson, gain, words }
}
