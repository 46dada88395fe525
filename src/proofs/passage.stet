// Why what's true of each word carries over to a passage's count.
part of passage

pub proof fn entries_count_the_running_words(
  passage: Passage,
  spellings: [Text],
  student: Student,
  patterns: Patterns,
  lexicon: Lexicon,
) {
  about passage.counts(spellings),
    passage.is_from(patterns, lexicon),
    readable_total(passage.entries, student)

  require passage.counts(spellings), passage.is_from(patterns, lexicon)

  claim readable_total(passage.entries, student)
    == spellings.count(spelling => student.can_read(spelling, patterns, lexicon))

  prove every entry in passage.entries {
    entry.word.is_readable(student) == student.can_read(entry.word.spelling, patterns, lexicon)
  } by {
    routes_decide_readability(entry.word, student, patterns, lexicon)
  }

  repeats_add_up(passage.entries, spellings, student, patterns, lexicon)
}

// What the entries' readable total would be, if their counts were taken from these spellings.
spec fn recount(
  entries: [Entry],
  spellings: [Text],
  student: Student,
  patterns: Patterns,
  lexicon: Lexicon,
) -> Int {
  entries.sum(entry => if student.can_read(entry.word.spelling, patterns, lexicon) {
    spellings.count_of(entry.word.spelling)
  } else {
    0
  })
}

proof fn repeats_add_up(
  entries: [Entry],
  spellings: [Text],
  student: Student,
  patterns: Patterns,
  lexicon: Lexicon,
) {
  require every spelling in spellings {
    entries.count(entry => entry.word.spelling == spelling) == 1
  }

  claim recount(entries, spellings, student, patterns, lexicon)
    == spellings.count(spelling => student.can_read(spelling, patterns, lexicon))

  if spellings.size > 0 {
    repeats_add_up(entries, spellings[1..], student, patterns, lexicon)
    first_word_is_recounted(entries, spellings, student, patterns, lexicon)
  }
}

proof fn first_word_is_recounted(
  entries: [Entry],
  spellings: [Text],
  student: Student,
  patterns: Patterns,
  lexicon: Lexicon,
) {
  spec matches = entries.count(entry => entry.word.spelling == spellings[0])

  require spellings.size > 0

  claim recount(entries, spellings, student, patterns, lexicon)
    == recount(entries, spellings[1..], student, patterns, lexicon)
      + if student.can_read(spellings[0], patterns, lexicon) { matches } else { 0 }

  if entries.size > 0 {
    first_word_is_recounted(entries[1..], spellings, student, patterns, lexicon)
  }
}
