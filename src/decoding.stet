// Decides whether a student can read one word.
part needs, proofs/decoding

import ./chart {
  Alignment, loosening_keeps_an_alignment, taught_alignment_is_a_taught_path,
  taught_path_is_a_taught_alignment, teaching_keeps_paths,
}
import ./conditions { Context }
import ./endings { Breakdown, breakdowns }
import ./lessons { Lesson, any_teaches, are_growing, are_stages_of }
import ./lexicon { Lexicon }
import ./patterns { Patterns }
import ./reading { Reading }
import ./route { Route }
import ./sound { Sound }
import ./student { Student }

pub type Verdict =
  | decodable(Reading)
  | sight  // It can't be sounded out yet, but the student knows it by sight.
  | blocked(Reading, needs: Set<Text>)  // This reading would work once `needs` were taught.
  | out_of_place(Reading)  // It's irregular, but this reading would do if conditions were ignored.
  | irregular  // The tutor's patterns don't match it, even with all taught and no conditions.
  | unknown  // It isn't in the pronunciation list.

pub fn Verdict.is_readable(self) -> Bool { self is :decodable(_) | :sight }

pub fn Verdict.is_irregular(self) -> Bool { self is :out_of_place(_) | :irregular }

// A word with all the ways that it might be read, whoever the student is.
pub type Word {
  pub readonly spelling: Text,
  pub readonly pronunciations: List<List<Sound>>,
  routes: List<Route>,
}

pub spec fn Word.is_from(self, patterns: Patterns, lexicon: Lexicon) -> Bool {
  @pronunciations == lexicon.pronunciations(@spelling)
    and every route in @routes { route.is_from(@spelling, patterns, lexicon) }
    and every sounds in @pronunciations {
      has_every_route(@routes, @spelling, sounds, patterns, lexicon)
    }
}

spec fn has_every_route(
  routes: [Route],
  spelling: Str,
  sounds: [Sound],
  patterns: Patterns,
  lexicon: Lexicon,
) -> Bool {
  every breakdown: Breakdown {
    if breakdown.explains(spelling, sounds, patterns.endings, lexicon) {
      any route in routes { route.sounds == sounds and route.breakdown == breakdown }
    }
  }
}

// The spelling has to be normalized, as `words.split` returns it.
pub fn Word.new(spelling: Str, patterns: Patterns, lexicon: Lexicon) -> Word {
  claim result.spelling == spelling and result.is_from(patterns, lexicon)

  pronunciations = lexicon.pronunciations(spelling)
  var routes = List<Route>()
  for sounds in pronunciations {
    for breakdown in breakdowns(spelling, sounds, patterns.endings, lexicon) {
      routes.push(Route.new(spelling, sounds, breakdown, patterns))
    }
  }

  Word { spelling, pronunciations, routes }
}

// `stages` has what the student will have been taught as the lessons go by. A blocked word is given
// a reading that opens at the earliest of them.
pub fn Word.judge(self, student: Student, stages: [Set<Text>] = []) -> Verdict {
  claim (result is :unknown) == @pronunciations.is_empty()
  claim result.is_readable() == @is_readable(student)
  claim if result is :sight { student.sight_words.has(@spelling) }
  claim if result is :decodable(reading) { reading.is_taught(student.taught) }
  claim every patterns: Patterns, lexicon: Lexicon {
    if result is :decodable(reading) | :blocked(reading, _) and @is_from(patterns, lexicon) {
      reading.accounts_for(@spelling, patterns, lexicon)
    }
  }

  // No reading is overlooked.
  claim every patterns: Patterns, lexicon: Lexicon, reading: Reading {
    if @is_from(patterns, lexicon) and reading.accounts_for(@spelling, patterns, lexicon) {
      not result.is_irregular()
        and (result is :decodable(_) or not reading.is_taught(student.taught))
    }
  } by {
    every_reading_has_a_route(self, reading, student.taught, patterns, lexicon)
  }

  // An irregular word is out of place exactly when it has a reading that ignores conditions.
  claim every patterns: Patterns, lexicon: Lexicon {
    if result is :out_of_place(reading) and @is_from(patterns, lexicon) {
      reading.is_least_misplaced(@spelling, patterns, lexicon)
    }
  }

  claim every patterns: Patterns, lexicon: Lexicon, reading: Reading {
    if result is :irregular and @is_from(patterns, lexicon) {
      not reading.matches(@spelling, patterns, lexicon)
    }
  }

  // None of a word's obstacles has been taught, and teaching them is enough.
  claim if result is :blocked(_, needs) { not needs.has_any(student.taught) }
  claim every later: Student {
    if result is :blocked(_, needs)
        and later.knows_all_of(student)
        and later.taught.has_all(needs) {
      @is_readable(later)
    }
  }

  // The reading that's shown can't do without any of them.
  claim every taught: Set<Text> {
    if result is :blocked(reading, needs) and reading.is_taught(taught) { taught.has_all(needs) }
  }

  // Nor can any other reading, unless it needs something else instead.
  claim if result is :blocked(_, needs) { @needs_each_of(needs, student.taught) }

  // And the lessons open no other reading sooner.
  claim if result is :blocked(_, needs) and are_growing(stages) {
    every stage in stages {
      if @is_decodable(stage) { stage.has_all(needs) }
    }
  }

  if @pronunciations.is_empty() { return :unknown }

  readings = @readings_in_place(student.taught)
  if readings.first_where(each => each.has_been_taught(student.taught)) is some(reading) {
    return :decodable(reading)
  }

  if student.sight_words.has(@spelling) { return :sight }

  if @reading_to_teach(readings, student.taught, stages) is some((reading, needs)) {
    return :blocked(reading, needs)
  }

  closest = @least_misplaced_reading(student.taught) else return :irregular
  :out_of_place(closest)
}

fn Word.least_misplaced_reading(self, taught: Set<Text>) -> Reading? {
  claim every patterns: Patterns, lexicon: Lexicon {
    if result is some(reading) and @is_from(patterns, lexicon) {
      reading.is_least_misplaced(@spelling, patterns, lexicon)
    }
  }

  claim every patterns: Patterns, lexicon: Lexicon, reading: Reading {
    if @is_from(patterns, lexicon) and reading.matches(@spelling, patterns, lexicon) {
      result is not none
    }
  }

  @routes
    .filter_map(route => route.least_misplaced_reading(taught))
    .min_by(reading => reading.alignment.misplaced.size)
}

// Agrees with `judge`, without the cost of saying why.
pub fn Word.can_be_read_by(self, student: Student) -> Bool {
  claim result == @is_readable(student)

  if @pronunciations.is_empty() { return false }
  student.sight_words.has(@spelling) or @can_be_decoded(student.taught)
}

fn Word.can_be_decoded(self, taught: Set<Text>) -> Bool {
  claim result == @is_decodable(taught)

  @routes.any(route => route.can_be_taken(taught))
}

// Returns true if the student can read some of the word's pronunciations and not others, as with
// "wind". Only the tutor can tell which one the passage means.
pub fn Word.is_ambiguous(self, student: Student) -> Bool {
  if student.sight_words.has(@spelling) { return false }

  decodable =
    @readings_in_place(student.taught).filter(each => each.has_been_taught(student.taught))
  covered = @pronunciations.count(sounds => decodable.any(reading => reading.sounds == sounds))
  0 < covered < @pronunciations.size
}

pub spec fn Word.is_readable(self, student: Student) -> Bool {
  not @pronunciations.is_empty()
    and (@is_decodable(student.taught) or student.sight_words.has(@spelling))
}

spec fn Word.is_decodable(self, taught: Set<Text>) -> Bool {
  any route in @routes { route.is_open(taught) }
}

// Teaching what this reading uses makes the word decodable.
spec fn Word.is_opened_by(self, reading: Reading) -> Bool {
  every taught: Set<Text> {
    if reading.is_taught(taught) { @is_decodable(taught) }
  }
}

spec fn Word.has_route_for(self, alignment: Alignment) -> Bool {
  any route in @routes { route.allows(alignment) }
}

// Returns the best reading by each route that has one in place.
fn Word.readings_in_place(self, taught: Set<Text>) -> List<Reading> {
  claim every alignment: Alignment {
    if @has_route_for(alignment) { not result.is_empty() }
  }

  claim if @is_decodable(taught) {
    any reading in result { reading.is_taught(taught) }
  }

  claim every reading in result { @is_opened_by(reading) }

  claim every patterns: Patterns, lexicon: Lexicon {
    if @is_from(patterns, lexicon) {
      every reading in result { reading.accounts_for(@spelling, patterns, lexicon) }
    }
  }

  @routes.filter_map(route => route.reading_in_place(taught))
}
