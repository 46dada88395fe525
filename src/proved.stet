// The rules that span several of the library's calls, from a text to its assessment. They're stated
// of the text's running words and of `Student.can_read`, and not of the routes that the code kept.
import ./assessment { assess, obstacle_has_its_words }
import ./band { Band }
import ./decoding {
  new_conditions_gain_no_word, new_patterns_lose_no_word, routes_decide_readability,
  unlocking_takes_every_need,
}
import ./lessons { Lesson }
import ./lexicon { Lexicon }
import ./passage { Passage }
import ./patterns { Patterns }
import ./preview { PreviewLimit, choose, findings_tell_the_gain }
import ./student { Student }
import ./words

spec fn readable_in(
  spellings: [Text],
  student: Student,
  patterns: Patterns,
  lexicon: Lexicon,
) -> Int {
  spellings.count(spelling => student.can_read(spelling, patterns, lexicon))
}

pub proof fn every_word_is_counted_once(
  text: Str,
  student: Student,
  sequence: [Lesson],
  patterns: Patterns,
  lexicon: Lexicon,
) {
  spec spellings = words.split(text, lexicon)

  claim if Passage.new(text, patterns, lexicon) returns passage
      and assess(passage, student, sequence) returns found {
    found.word_count == spellings.size
      and found.readable_count == readable_in(spellings, student, patterns, lexicon)
  }
}

pub proof fn no_lesson_unlocks_more(
  text: Str,
  student: Student,
  sequence: [Lesson],
  at: Size,
  patterns: Patterns,
  lexicon: Lexicon,
) {
  spec spellings = words.split(text, lexicon)
  spec later = student.after(sequence[at].teaches)

  require at < sequence.size

  claim if Passage.new(text, patterns, lexicon) returns passage
      and assess(passage, student, sequence) returns found {
    readable_in(spellings, later, patterns, lexicon)
      <= found.readable_count + (found.suggestion?.gain else 0)
  }
}

pub proof fn the_named_lesson_unlocks_what_it_says(
  text: Str,
  student: Student,
  sequence: [Lesson],
  patterns: Patterns,
  lexicon: Lexicon,
) {
  spec spellings = words.split(text, lexicon)

  claim if Passage.new(text, patterns, lexicon) returns passage
      and assess(passage, student, sequence) returns found
      and found.suggestion is some(best) {
    readable_in(spellings, student.after(best.lesson.teaches), patterns, lexicon)
      == found.readable_count + best.gain
  }
}

pub proof fn the_preview_gains_what_it_says(
  text: Str,
  student: Student,
  later: Student,
  sequence: [Lesson],
  limit: PreviewLimit,
  patterns: Patterns,
  lexicon: Lexicon,
) {
  spec spellings = words.split(text, lexicon)

  claim if Passage.new(text, patterns, lexicon) returns passage
      and assess(passage, student, sequence) returns found
      and choose(found, limit) returns picked
      and later.has_previewed(picked.spellings(), student)
      and assess(passage, later, sequence) returns redone {
    readable_in(spellings, later, patterns, lexicon) == found.readable_count + picked.gain
      and redone.band == picked.band
  }

  if Passage.new(text, patterns, lexicon) returns passage
      and assess(passage, student, sequence) returns found
      and choose(found, limit) returns picked
      and later.has_previewed(picked.spellings(), student) {
    findings_tell_the_gain(
      picked.spellings(),
      found.findings,
      passage,
      spellings,
      student,
      later,
      patterns,
      lexicon,
    )
  }
}

// The choice may have any words, even ones that are unlisted or aren't in the text.
pub proof fn no_other_preview_gains_more(
  text: Str,
  student: Student,
  later: Student,
  sequence: [Lesson],
  limit: PreviewLimit,
  choice: List<Text>,
  patterns: Patterns,
  lexicon: Lexicon,
) {
  spec spellings = words.split(text, lexicon)

  require choice.size <= limit, later.has_previewed(choice, student)

  claim if Passage.new(text, patterns, lexicon) returns passage
      and assess(passage, student, sequence) returns found
      and choose(found, limit) returns picked {
    readable_in(spellings, later, patterns, lexicon) <= found.readable_count + picked.gain
  }

  if Passage.new(text, patterns, lexicon) returns passage
      and assess(passage, student, sequence) returns found {
    findings_tell_the_gain(
      choice, found.findings, passage, spellings, student, later, patterns, lexicon,
    )
  }
}

// The tutor may add patterns, in any order, and teach some or none of them. `more` may also be the
// same patterns, so teaching alone never hurts either.
pub proof fn new_patterns_never_hurt(
  text: Str,
  before: Student,
  after: Student,
  sequence: [Lesson],
  new_sequence: [Lesson],
  patterns: Patterns,
  more: Patterns,
  lexicon: Lexicon,
) {
  require after.knows_all_of(before), more.has_all_of(patterns)
  claim if Passage.new(text, patterns, lexicon) returns passage
      and assess(passage, before, sequence) returns earlier
      and Passage.new(text, more, lexicon) returns redone
      and assess(redone, after, new_sequence) returns later {
    earlier.readable_count <= later.readable_count
  }

  prove every spelling in words.split(text, lexicon) {
    if before.can_read(spelling, patterns, lexicon) { after.can_read(spelling, more, lexicon) }
  } by {
    new_patterns_lose_no_word(spelling, before, after, patterns, more, lexicon)
  }
}

// The tutor may add any conditions to any of her lines.
pub proof fn new_conditions_never_help(
  text: Str,
  student: Student,
  sequence: [Lesson],
  patterns: Patterns,
  tighter: Patterns,
  lexicon: Lexicon,
) {
  require patterns.is_as_loose_as(tighter)
  claim if Passage.new(text, patterns, lexicon) returns passage
      and assess(passage, student, sequence) returns earlier
      and Passage.new(text, tighter, lexicon) returns redone
      and assess(redone, student, sequence) returns later {
    later.readable_count <= earlier.readable_count
  }

  prove every spelling in words.split(text, lexicon) {
    if student.can_read(spelling, tighter, lexicon) {
      student.can_read(spelling, patterns, lexicon)
    }
  } by {
    new_conditions_gain_no_word(spelling, student, patterns, tighter, lexicon)
  }
}

pub proof fn teaching_the_listed_obstacles_is_enough(
  passage: Passage,
  student: Student,
  later: Student,
  sequence: [Lesson],
  at: Size,
  patterns: Patterns,
  lexicon: Lexicon,
) {
  require passage.is_from(patterns, lexicon), at < passage.entries.size, later.knows_all_of(student)
  claim if assess(passage, student, sequence) returns found
      and found.findings[at].verdict is :blocked(_, _)
      and every obstacle in found.obstacles {
        later.taught.has(obstacle.name)
          or every word in obstacle.words { word.spelling != found.findings[at].spelling }
      } {
    later.can_read(found.findings[at].spelling, patterns, lexicon)
  }

  routes_decide_readability(passage.entries[at].word, later, patterns, lexicon)
  if assess(passage, student, sequence) returns found
      and found.findings[at].verdict is :blocked(_, needs) {
    finding = found.findings[at]
    prove finding.is_about(passage.entries[at], student)
    prove every name in needs { finding.needs(name) }
    prove every name in needs {
      any obstacle in found.obstacles { obstacle.name == name }
    }

    prove every obstacle in found.obstacles {
      if needs.has(obstacle.name) {
        any word in obstacle.words { word.spelling == finding.spelling }
      }
    } by {
      obstacle_has_its_words(obstacle, found.findings, at, sequence)
    }
  }
}

pub proof fn obstacles_end_at_the_lesson_that_unlocks_a_word(
  passage: Passage,
  student: Student,
  later: Student,
  sequence: [Lesson],
  count: Size,
  at: Size,
  patterns: Patterns,
  lexicon: Lexicon,
) {
  require passage.is_from(patterns, lexicon), at < passage.entries.size, count <= sequence.size
  require later.is_after(sequence[..count], student)
  claim if assess(passage, student, sequence) returns found
      and found.findings[at].verdict is :blocked(_, needs) {
    later.taught.has_all(needs) == later.can_read(found.findings[at].spelling, patterns, lexicon)
  }

  if assess(passage, student, sequence) returns found
      and found.findings[at].verdict is :blocked(_, needs) {
    entry = passage.entries[at]
    routes_decide_readability(entry.word, student, patterns, lexicon)
    prove later.knows_all_of(student)
    unlocking_takes_every_need(entry.word, needs, student, later, sequence, count)
  }
}
