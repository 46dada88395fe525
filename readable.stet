// Judges whether a student can sound out a passage with the spelling patterns taught so far.
pub module

import ./src/assessment
import ./src/band
import ./src/chart
import ./src/conditions
import ./src/decoding
import ./src/endings
import ./src/explanation
import ./src/lessons
import ./src/lexicon
import ./src/next_lesson
import ./src/passage
import ./src/patterns
import ./src/piece
import ./src/preview
import ./src/reading
import ./src/report
import ./src/source
import ./src/student
import ./src/words

// The tutor's course. `Patterns.parse` and `Lexicon.parse` read her files' text.
pub type Patterns = patterns.Patterns
pub type Pattern = patterns.Pattern
pub type SplitPattern = patterns.SplitPattern
pub type Ending = patterns.Ending
pub type Condition = conditions.Condition
pub type Side = conditions.Side
pub type Choice = conditions.Choice
pub type Slot = conditions.Slot
pub type Name = patterns.Name
pub type Lexicon = lexicon.Lexicon
pub type Lesson = lessons.Lesson

// Who is reading, and what.
pub type Student = student.Student
pub type Passage = passage.Passage
pub type Entry = passage.Entry
pub type Word = decoding.Word

// What's found.
pub type Assessment = assessment.Assessment
pub type Band = band.Band
pub type Finding = assessment.Finding
pub type Verdict = decoding.Verdict
pub type Obstacle = assessment.Obstacle
pub type Suggestion = next_lesson.Suggestion
pub type Preview = preview.Preview
pub type PreviewLimit = preview.PreviewLimit

// How one word is read.
pub type Reading = reading.Reading
pub type Alignment = chart.Alignment
pub type Piece = piece.Piece
pub type Context = conditions.Context
pub type Breakdown = endings.Breakdown
pub type Suffix = endings.Suffix
pub type SpellingChange = endings.SpellingChange

// What a call can fail with.
pub type BadLine = source.BadLine
pub type Problem = source.Problem
pub type NoSuchLesson = lessons.NoSuchLesson
pub type NoWords = passage.NoWords

// Reads lines such as "Magic e: long-a long-i", in teaching order.
pub fn parse_lessons(file: Str, known: Patterns) -> List<Lesson> fails BadLine {
  lessons.parse(file, known)
}

// Reads the student's sight words, in any layout.
pub fn parse_sight_words(file: Str, listed: Lexicon) -> Set<Text> { words.parse_list(file, listed) }

// Returns what's taught by the lessons up to `through`, and by any that were taught out of order.
// A lesson's number is its place in the sequence, from 1.
pub fn taught(sequence: [Lesson], through: Int, also: [Int] = []) -> Set<Text> fails NoSuchLesson {
  lessons.taught(sequence, through, also)
}

// Bands the passage, lists its obstacles and names the lesson that would unlock the most words.
pub fn assess(text: Passage, student: Student, sequence: [Lesson]) -> Assessment {
  assessment.assess(text, student, sequence)
}

// Picks up to `limit` words that would gain the most running words, if they were known by sight.
pub fn words_to_preview(found: Assessment, limit: PreviewLimit) -> Preview {
  preview.choose(found, limit)
}

// Writes an assessment out for the tutor, with a section for any preview that was picked from it.
pub fn describe(found: Assessment, picked: Preview? = none) -> Text {
  report.of_passage(found, picked)
}

// Shows how each word's letters line up with its sounds.
pub fn explain(found: Assessment) -> Text { explanation.of_words(found.findings) }
