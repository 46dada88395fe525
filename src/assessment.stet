// Judges a whole passage for one student.
part proofs/assessment

import ./band { Band }
import ./decoding { Verdict, stages_stand_for_lessons }
import ./lessons { Lesson, any_teaches, are_growing, are_stages_of }
import ./lexicon { Lexicon }
import ./next_lesson { Suggestion, is_best, suggest }
import ./passage { Entry, Passage, readable_total }
import ./patterns { Patterns }
import ./reading { Reading }
import ./student { Student }

pub data Assessment {
  word_count: Size,
  readable_count: Size,
  band: Band,
  findings: List<Finding>,    // There's one for each different word, in the passage's order.
  obstacles: List<Obstacle>,  // The one that stands in the way of the most words is first.
  suggestion: Suggestion?,
}

// An ambiguous word is decodable, but has another pronunciation that isn't.
pub data Finding { spelling: Text, count: Int, verdict: Verdict, is_ambiguous: Bool }

// An untaught pattern, with the first lesson that teaches it and the words that wait for it.
pub data Obstacle { name: Text, lesson: Int?, count: Int, words: List<Finding> }

// A word is unknown exactly when it's unlisted, and decodable exactly when taught patterns account
// for all of its letters and sounds. It's irregular only if no patterns do, taught or not, and then
// it's out of place exactly when some would if their conditions were ignored.
pub spec fn Finding.is_honest(
  self,
  student: Student,
  patterns: Patterns,
  lexicon: Lexicon,
) -> Bool {
  (@verdict is :unknown) == (not lexicon.has(@spelling))
    and (@verdict is :decodable(_)) == student.can_decode(@spelling, patterns, lexicon)
    and @verdict.is_readable() == student.can_read(@spelling, patterns, lexicon)
    and match @verdict {
      :decodable(reading) =>
        reading.accounts_for(@spelling, patterns, lexicon) and reading.is_taught(student.taught)
      :sight => student.sight_words.has(@spelling)
      :blocked(reading, _) => reading.accounts_for(@spelling, patterns, lexicon)
      :out_of_place(shown) => shown.is_least_misplaced(@spelling, patterns, lexicon)
        and every reading: Reading { not reading.accounts_for(@spelling, patterns, lexicon) }
      :irregular => every reading: Reading { not reading.matches(@spelling, patterns, lexicon) }
      :unknown => true
    }
}

pub spec fn Finding.needs(self, name: Str) -> Bool {
  @verdict is :blocked(_, needs) and needs.has(name)
}

// The finding is of this entry's word. If that's blocked, each thing that it needs is untaught and
// is used by its reading, and teaching them all is enough, but teaching fewer isn't.
pub spec fn Finding.is_about(self, entry: Entry, student: Student) -> Bool {
  @spelling == entry.word.spelling
    and @count == entry.count
    and if @verdict is :blocked(reading, needs) {
      not needs.has_any(student.taught)
        and entry.word.needs_each_of(needs, student.taught)
        and every taught: Set<Text> {
          if reading.is_taught(taught) { taught.has_all(needs) }
        }
        and every later: Student {
          if later.knows_all_of(student) and later.taught.has_all(needs) {
            entry.word.is_readable(later)
          }
        }
    } else {
      true
    }
}

// There's one obstacle for each thing that some word needs, and the worst come first.
pub spec fn are_obstacles_of(
  obstacles: [Obstacle],
  findings: [Finding],
  sequence: [Lesson],
) -> Bool {
  every obstacle in obstacles { obstacle.is_true_of(findings, sequence) }
    and every name: Text {
      obstacles.any(obstacle => obstacle.name == name)
        == findings.any(finding => finding.needs(name))
    }
    and every at, obstacle in obstacles {
      every earlier in 0..at { obstacles[earlier].name != obstacle.name }
    }
    and every at in 1..obstacles.size { obstacles[at - 1].count >= obstacles[at].count }
}

spec fn Obstacle.is_true_of(self, findings: [Finding], sequence: [Lesson]) -> Bool {
  identical(@words, findings.filter(finding => finding.needs(@name)))
    and @count == @words.sum(finding => finding.count)
    and is_first_lesson_of(@lesson, @name, sequence)
}

// The number is the place of the first lesson that teaches the name, or none if no lesson does.
spec fn is_first_lesson_of(lesson: Int?, name: Str, sequence: [Lesson]) -> Bool {
  opaque
  number = lesson else return not any_teaches(sequence, name)
  1 <= number <= sequence.size
    and sequence[number - 1].teaches.has(name)
    and not any_teaches(sequence[..number - 1], name)
}

pub fn assess(passage: Passage, student: Student, sequence: [Lesson]) -> Assessment {
  claim result.word_count == passage.word_count
  claim result.word_count == result.findings.sum(finding => finding.count)
  claim result.readable_count == readable_total(passage.entries, student)
  claim result.readable_count
    == result.findings.sum(finding => if finding.verdict.is_readable() { finding.count } else { 0 })
  claim result.findings.size == passage.entries.size
    and every at, entry in passage.entries { result.findings[at].is_about(entry, student) }
  claim every at, entry in passage.entries {
    if result.findings[at].verdict is :blocked(_, needs) {
      entry.word.waits_for(needs, student.taught, sequence)
    }
  }

  claim are_obstacles_of(result.obstacles, result.findings, sequence)
  claim is_best(result.suggestion, passage, student, sequence)
  claim result.band == Band.of(result.readable_count, result.word_count)
  claim every patterns: Patterns, lexicon: Lexicon {
    if passage.is_from(patterns, lexicon) {
      every finding in result.findings { finding.is_honest(student, patterns, lexicon) }
    }
  }

  stages = lessons.stages(sequence, student.taught)
  findings = passage.entries.map(entry => Finding.of(entry, student, stages))
  readable_count = passage.readable_count(student)
  Assessment {
    word_count: passage.word_count,
    readable_count,
    band: Band.of(readable_count, passage.word_count),
    obstacles: obstacles_in(findings, sequence),
    suggestion: suggest(passage, student, sequence),
    findings,
  }
}

fn Finding.of(entry: Entry, student: Student, stages: [Set<Text>]) -> Finding {
  claim result.is_about(entry, student)
    and result.verdict.is_readable() == entry.word.is_readable(student)
  claim every patterns: Patterns, lexicon: Lexicon {
    if entry.word.is_from(patterns, lexicon) { result.is_honest(student, patterns, lexicon) }
  }

  claim every sequence: List<Lesson> {
    if result.verdict is :blocked(_, needs)
        and are_stages_of(stages, sequence, student.taught)
        and are_growing(stages) {
      entry.word.waits_for(needs, student.taught, sequence)
    }
  } by {
    if result.verdict is :blocked(_, needs) {
      stages_stand_for_lessons(entry.word, needs, student.taught, stages, sequence)
    }
  }

  Finding {
    spelling: entry.word.spelling,
    count: entry.count,
    verdict: entry.word.judge(student, stages),
    is_ambiguous: entry.word.is_ambiguous(student),
  }
}

fn obstacles_in(findings: [Finding], sequence: [Lesson]) -> List<Obstacle> {
  claim are_obstacles_of(result, findings, sequence)

  var obstacles = waiting_words(findings).map((name, words) => Obstacle {
    name,
    lesson: sequence.find_where(lesson => lesson.teaches.has(name)).map(at => at + 1),
    count: words.sum(finding => finding.count),
    words,
  })

  obstacles.sort_by(obstacle => -obstacle.count)
  obstacles
}

// Groups the blocked words under each name that they need.
fn waiting_words(findings: [Finding]) -> Map<Text, List<Finding>> {
  claim every name, words in result {
    not words.is_empty() and identical(words, findings.filter(finding => finding.needs(name)))
  }

  claim every name: Text {
    result.has(name) == any finding in findings { finding.needs(name) }
  }

  var waiting = Map<Text, List<Finding>>()
  for at, finding in findings {
    invariant every _, words in waiting { not words.is_empty() }
    invariant every key: Text {
      identical(waiting.get(key) else [], findings[..at].filter(each => each.needs(key)))
    }

    :blocked(_, needs) = finding.verdict else continue
    for name in needs {
      invariant every _, words in waiting { not words.is_empty() }
      invariant every key: Text {
        identical(
          waiting.get(key) else [],
          findings[..at].filter(each => each.needs(key))
            + if needs.has(key) and not _rest.has(key) { [finding] } else { [] },
        )
      }

      waiting.get_or_insert(name, []).push(finding)
    }
  }

  waiting
}
