// Why a word's routes stand for all of its possible readings.
part of decoding

pub proof fn routes_decide_readability(
  word: Word,
  student: Student,
  patterns: Patterns,
  lexicon: Lexicon,
) {
  require word.is_from(patterns, lexicon)
  claim word.is_readable(student) == student.can_read(word.spelling, patterns, lexicon)

  prove every reading: Reading {
    if reading.accounts_for(word.spelling, patterns, lexicon)
        and reading.is_taught(student.taught) {
      word.is_decodable(student.taught)
    }
  } by {
    every_reading_has_a_route(word, reading, student.taught, patterns, lexicon)
  }

  prove every route in word.routes {
    if route.is_open(student.taught) { student.can_decode(word.spelling, patterns, lexicon) }
  } by {
    open_route_has_a_reading(route, word.spelling, student, patterns, lexicon)
  }
}

proof fn every_reading_has_a_route(
  word: Word,
  reading: Reading,
  taught: Set<Text>,
  patterns: Patterns,
  lexicon: Lexicon,
) {
  require word.is_from(patterns, lexicon), reading.accounts_for(word.spelling, patterns, lexicon)
  claim not word.pronunciations.is_empty() and word.has_route_for(reading.alignment)
  claim if reading.is_taught(taught) { word.is_decodable(taught) }

  if word.routes.first_where(each => each.breakdown == reading.breakdown) is some(route) {
    taught_alignment_is_a_taught_path(route.chart, reading.alignment, taught)
  }
}

proof fn open_route_has_a_reading(
  route: Route,
  spelling: Str,
  student: Student,
  patterns: Patterns,
  lexicon: Lexicon,
) {
  require route.is_from(spelling, patterns, lexicon), route.is_open(student.taught)
  claim student.can_decode(spelling, patterns, lexicon)

  unfold route.is_from(spelling, patterns, lexicon)
  taught_path_is_a_taught_alignment(route.chart, student.taught, patterns)
  alignment = route.chart.taught_alignment(student.taught)
  reading = Reading { sounds: route.sounds, breakdown: route.breakdown, alignment }
  prove reading.accounts_for(spelling, patterns, lexicon) and reading.is_taught(student.taught)
}

pub proof fn teaching_loses_no_word(word: Word, before: Student, after: Student) {
  require after.knows_all_of(before)
  claim if word.is_readable(before) { word.is_readable(after) }

  teaching_keeps_a_word_decodable(word, before.taught, after.taught)
}

proof fn teaching_keeps_a_word_decodable(word: Word, taught: Set<Text>, more: Set<Text>) {
  require more.has_all(taught)
  claim if word.is_decodable(taught) { word.is_decodable(more) }

  prove every route in word.routes {
    if route.is_open(taught) { route.is_open(more) }
  } by {
    teaching_keeps_paths(route.chart, taught, more)
  }
}

pub proof fn stages_stand_for_lessons(
  word: Word,
  needs: Set<Text>,
  taught: Set<Text>,
  stages: [Set<Text>],
  sequence: [Lesson],
) {
  require are_stages_of(stages, sequence, taught), not needs.has_any(taught)
  require every stage in stages {
    if word.is_decodable(stage) { stage.has_all(needs) }
  }

  claim word.waits_for(needs, taught, sequence)

  prove every count: Size, known: Set<Text> {
    if count < stages.size and stages[count].has_all(known) and word.is_decodable(known) {
      stages[count].has_all(needs)
    }
  } by {
    teaching_keeps_a_word_decodable(word, known, stages[count])
  }
}

pub proof fn unlocking_takes_every_need(
  word: Word,
  needs: Set<Text>,
  student: Student,
  later: Student,
  sequence: [Lesson],
  count: Size,
) {
  require word.waits_for(needs, student.taught, sequence), not word.is_readable(student)
  require count <= sequence.size, later.is_after(sequence[..count], student)
  claim if word.is_readable(later) { later.taught.has_all(needs) }
}

pub proof fn new_patterns_lose_no_word(
  spelling: Str,
  before: Student,
  after: Student,
  patterns: Patterns,
  more: Patterns,
  lexicon: Lexicon,
) {
  require after.knows_all_of(before), more.has_all_of(patterns)
  claim if before.can_read(spelling, patterns, lexicon) { after.can_read(spelling, more, lexicon) }

  prove every reading: Reading {
    if reading.accounts_for(spelling, patterns, lexicon) and reading.is_taught(before.taught) {
      reading.accounts_for(spelling, more, lexicon) and reading.is_taught(after.taught)
    }
  }
}

pub proof fn new_conditions_gain_no_word(
  spelling: Str,
  student: Student,
  patterns: Patterns,
  tighter: Patterns,
  lexicon: Lexicon,
) {
  require patterns.is_as_loose_as(tighter)
  claim if student.can_read(spelling, tighter, lexicon) {
    student.can_read(spelling, patterns, lexicon)
  }

  prove every reading: Reading {
    if reading.accounts_for(spelling, tighter, lexicon) and reading.is_taught(student.taught) {
      student.can_decode(spelling, patterns, lexicon)
    }
  } by {
    context = Context.of(reading.breakdown.base, spelling)
    loosening_keeps_an_alignment(reading.alignment, tighter, patterns, context, student.taught)
    looser = Reading { ..reading, alignment: reading.alignment.loosened(patterns) }
    prove looser.accounts_for(spelling, patterns, lexicon) and looser.is_taught(student.taught)
  }
}
