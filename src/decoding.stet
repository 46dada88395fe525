// Decides whether a student can read one word.
part proofs/decoding

import ./chart {
  Alignment, loosening_keeps_an_alignment, taught_alignment_is_a_taught_path,
  taught_path_is_a_taught_alignment, teaching_keeps_paths,
}
import ./conditions { Context }
import ./endings { Breakdown, breakdowns }
import ./lessons { Lesson, any_teaches, are_growing, are_stages_of }
import ./lexicon { Lexicon }
import ./patterns { Patterns }
import ./reading { Reading }
import ./route { Route }
import ./sound { Sound }
import ./student { Student }

pub type Verdict =
  | decodable(Reading)
  | sight  // It can't be sounded out yet, but the student knows it by sight.
  | blocked(Reading, needs: Set<Text>)  // This reading would work once `needs` were taught.
  | out_of_place(Reading)  // It's irregular, but this reading would do if conditions were ignored.
  | irregular  // The tutor's patterns don't match it, even with all taught and no conditions.
  | unknown  // It isn't in the pronunciation list.

pub fn Verdict.is_readable(self) -> Bool { self is :decodable(_) | :sight }

pub fn Verdict.is_irregular(self) -> Bool { self is :out_of_place(_) | :irregular }

// A word with all the ways that it might be read, whoever the student is.
pub type Word {
  pub readonly spelling: Text,
  pub readonly pronunciations: List<List<Sound>>,
  routes: List<Route>,
}

pub spec fn Word.is_from(self, patterns: Patterns, lexicon: Lexicon) -> Bool {
  @pronunciations == lexicon.pronunciations(@spelling)
    and every route in @routes { route.is_from(@spelling, patterns, lexicon) }
    and every sounds in @pronunciations {
      has_every_route(@routes, @spelling, sounds, patterns, lexicon)
    }
}

spec fn has_every_route(
  routes: [Route],
  spelling: Str,
  sounds: [Sound],
  patterns: Patterns,
  lexicon: Lexicon,
) -> Bool {
  every breakdown: Breakdown {
    if breakdown.explains(spelling, sounds, patterns.endings, lexicon) {
      any route in routes { route.sounds == sounds and route.breakdown == breakdown }
    }
  }
}

// The spelling has to be normalized, as `words.split` returns it.
pub fn Word.new(spelling: Str, patterns: Patterns, lexicon: Lexicon) -> Word {
  claim result.spelling == spelling and result.is_from(patterns, lexicon)

  pronunciations = lexicon.pronunciations(spelling)
  var routes = List<Route>()
  for sounds in pronunciations {
    for breakdown in breakdowns(spelling, sounds, patterns.endings, lexicon) {
      routes.push(Route.new(spelling, sounds, breakdown, patterns))
    }
  }

  Word { spelling, pronunciations, routes }
}

// `stages` has what the student will have been taught as the lessons go by. A blocked word is given
// a reading that opens at the earliest of them.
pub fn Word.judge(self, student: Student, stages: [Set<Text>] = []) -> Verdict {
  claim (result is :unknown) == @pronunciations.is_empty()
  claim result.is_readable() == @is_readable(student)
  claim if result is :sight { student.sight_words.has(@spelling) }
  claim if result is :decodable(reading) { reading.is_taught(student.taught) }
  claim every patterns: Patterns, lexicon: Lexicon {
    if result is :decodable(reading) | :blocked(reading, _) and @is_from(patterns, lexicon) {
      reading.accounts_for(@spelling, patterns, lexicon)
    }
  }

  // No reading is overlooked.
  claim every patterns: Patterns, lexicon: Lexicon, reading: Reading {
    if @is_from(patterns, lexicon) and reading.accounts_for(@spelling, patterns, lexicon) {
      not result.is_irregular()
        and (result is :decodable(_) or not reading.is_taught(student.taught))
    }
  } by {
    every_reading_has_a_route(self, reading, student.taught, patterns, lexicon)
  }

  // An irregular word is out of place exactly when it has a reading that ignores conditions.
  claim every patterns: Patterns, lexicon: Lexicon {
    if result is :out_of_place(reading) and @is_from(patterns, lexicon) {
      reading.is_least_misplaced(@spelling, patterns, lexicon)
    }
  }

  claim every patterns: Patterns, lexicon: Lexicon, reading: Reading {
    if result is :irregular and @is_from(patterns, lexicon) {
      not reading.matches(@spelling, patterns, lexicon)
    }
  }

  // None of a word's obstacles has been taught, and teaching them is enough.
  claim if result is :blocked(_, needs) { not needs.has_any(student.taught) }
  claim every later: Student {
    if result is :blocked(_, needs)
        and later.knows_all_of(student)
        and later.taught.has_all(needs) {
      @is_readable(later)
    }
  }

  // The reading that's shown can't do without any of them.
  claim every taught: Set<Text> {
    if result is :blocked(reading, needs) and reading.is_taught(taught) { taught.has_all(needs) }
  }

  // Nor can any other reading, unless it needs something else instead.
  claim if result is :blocked(_, needs) { @needs_each_of(needs, student.taught) }

  // And the lessons open no other reading sooner.
  claim if result is :blocked(_, needs) and are_growing(stages) {
    every stage in stages {
      if @is_decodable(stage) { stage.has_all(needs) }
    }
  }

  if @pronunciations.is_empty() { return :unknown }

  readings = @readings_in_place(student.taught)
  if readings.first_where(each => each.has_been_taught(student.taught)) is some(reading) {
    return :decodable(reading)
  }

  if student.sight_words.has(@spelling) { return :sight }

  nearest = readings.min_by(reading => reading.untaught(student.taught).size) else {
    closest = @least_misplaced_reading(student.taught) else return :irregular
    return :out_of_place(closest)
  }

  soonest = @soonest_reading(nearest, stages)
  (leanest, needs) = @leanest_reading(soonest, student.taught)
  :blocked(leanest, needs)
}

fn Word.least_misplaced_reading(self, taught: Set<Text>) -> Reading? {
  claim every patterns: Patterns, lexicon: Lexicon {
    if result is some(reading) and @is_from(patterns, lexicon) {
      reading.is_least_misplaced(@spelling, patterns, lexicon)
    }
  }

  claim every patterns: Patterns, lexicon: Lexicon, reading: Reading {
    if @is_from(patterns, lexicon) and reading.matches(@spelling, patterns, lexicon) {
      result is not none
    }
  }

  @routes
    .filter_map(route => route.least_misplaced_reading(taught))
    .min_by(reading => reading.alignment.misplaced.size)
}

// Returns a reading that opens at the earliest stage. `preferred` wins a tie, as it does if no
// stage opens any.
fn Word.soonest_reading(self, preferred: Reading, stages: [Set<Text>]) -> Reading {
  proved require @is_opened_by(preferred)
  claim @is_opened_by(result)
  claim if are_growing(stages) {
    every stage in stages {
      if @is_decodable(stage) { result.is_taught(stage) }
    }
  }

  first = stages.partition_point(stage => not @can_be_decoded(stage))
  prove every at in 0..first {
    if are_growing(stages) { not @is_decodable(stages[at]) }
  } by {
    teaching_keeps_a_word_decodable(self, stages[at], stages[first - 1])
  }

  taught = stages.get(first) else return preferred
  if preferred.has_been_taught(taught) { preferred } else { @taught_reading(taught) }
}

fn Word.taught_reading(self, taught: Set<Text>) -> Reading {
  proved require @is_decodable(taught)
  claim result.is_taught(taught) and @is_opened_by(result)
  claim every patterns: Patterns, lexicon: Lexicon {
    if @is_from(patterns, lexicon) { result.accounts_for(@spelling, patterns, lexicon) }
  }

  @readings_in_place(taught).first_where(each => each.has_been_taught(taught))
    else panic("a decodable word has a taught reading")
}

// Returns a reading that does without whatever this one can spare, and what it needs. If stops is
// read as st-o-p-s, then once the s is taught, the st needn't be.
fn Word.leanest_reading(self, reading: Reading, taught: Set<Text>) -> (Reading, Set<Text>) {
  proved require @is_opened_by(reading)
  claim result.1 == result.0.untaught(taught)
  claim every more: Set<Text> {
    if reading.is_taught(more) { more.has_all(result.1) }
  }

  claim @is_opened_by(result.0) and @needs_each_of(result.1, taught)
  claim every patterns: Patterns, lexicon: Lexicon {
    if @is_from(patterns, lexicon) { result.0.accounts_for(@spelling, patterns, lexicon) }
  }

  enough = @without_spares(reading, taught)
  leanest = @taught_reading(enough)
  needs = leanest.untaught(taught)
  prove enough.has_all(needs) and not needs.has_any(taught)
  prove every name in needs { @depends_on(name, enough) }
  prove @needs_each_of(needs, taught)
  (leanest, needs)
}

// Returns what's taught, with just those of the reading's needs that the word can't do without.
fn Word.without_spares(self, reading: Reading, taught: Set<Text>) -> Set<Text> {
  proved require @is_opened_by(reading)
  claim @is_decodable(result) and result.has_all(taught)
  claim every name in result { taught.has(name) or @depends_on(name, result) }
  claim every more: Set<Text> {
    if reading.is_taught(more) {
      every name in result { taught.has(name) or more.has(name) }
    }
  }

  needs = reading.untaught(taught)
  var enough = taught.union(needs)
  for name in needs {
    invariant @is_decodable(enough) and enough.has_all(taught)
    invariant every kept in enough {
      taught.has(kept) or _rest.has(kept) or @depends_on(kept, enough)
    }

    spec before = enough
    enough.swap_remove(name)
    if not @can_be_decoded(enough) {
      prove every fewer: Set<Text> {
        if enough.has_all(fewer) { not @is_decodable(fewer) }
      } by {
        teaching_keeps_a_word_decodable(self, fewer, enough)
      }

      enough.add(name)
      proof teaching_keeps_a_word_decodable(self, before, enough)
    }
  }

  enough
}

// No part of `taught` makes the word decodable unless it has this name.
spec fn Word.depends_on(self, name: Str, taught: Set<Text>) -> Bool {
  every fewer: Set<Text> {
    if taught.has_all(fewer) and @is_decodable(fewer) { fewer.has(name) }
  }
}

spec fn Word.is_opened_by(self, reading: Reading) -> Bool {
  every taught: Set<Text> {
    if reading.is_taught(taught) { @is_decodable(taught) }
  }
}

// Agrees with `judge`, without the cost of saying why.
pub fn Word.can_be_read_by(self, student: Student) -> Bool {
  claim result == @is_readable(student)

  if @pronunciations.is_empty() { return false }
  student.sight_words.has(@spelling) or @can_be_decoded(student.taught)
}

fn Word.can_be_decoded(self, taught: Set<Text>) -> Bool {
  claim result == @is_decodable(taught)

  @routes.any(route => route.can_be_taken(taught))
}

// Returns true if the student can read some of the word's pronunciations and not others, as with
// "wind". Only the tutor can tell which one the passage means.
pub fn Word.is_ambiguous(self, student: Student) -> Bool {
  if student.sight_words.has(@spelling) { return false }

  decodable =
    @readings_in_place(student.taught).filter(each => each.has_been_taught(student.taught))
  covered = @pronunciations.count(sounds => decodable.any(reading => reading.sounds == sounds))
  0 < covered < @pronunciations.size
}

pub spec fn Word.is_readable(self, student: Student) -> Bool {
  not @pronunciations.is_empty()
    and (@is_decodable(student.taught) or student.sight_words.has(@spelling))
}

spec fn Word.is_decodable(self, taught: Set<Text>) -> Bool {
  any route in @routes { route.is_open(taught) }
}

// Teaching only some of `needs` would leave the word undecodable.
pub spec fn Word.needs_each_of(self, needs: Set<Text>, taught: Set<Text>) -> Bool {
  every fewer: Set<Text> {
    if @is_decodable(fewer) and every name in fewer { taught.has(name) or needs.has(name) } {
      fewer.has_all(needs)
    }
  }
}

// If the lessons are taught in order, the word isn't decodable until they've covered `needs`.
pub spec fn Word.waits_for(self, needs: Set<Text>, taught: Set<Text>, sequence: [Lesson]) -> Bool {
  opaque
  every count in 0..=sequence.size {
    if @is_unlocked_by(sequence[..count], taught) {
      every name in needs { any_teaches(sequence[..count], name) }
    }
  }
}

spec fn Word.is_unlocked_by(self, sequence: [Lesson], taught: Set<Text>) -> Bool {
  any known: Set<Text> {
    @is_decodable(known) and every name in known { taught.has(name) or any_teaches(sequence, name) }
  }
}

spec fn Word.has_route_for(self, alignment: Alignment) -> Bool {
  any route in @routes { route.allows(alignment) }
}

// Returns the best reading by each route that has one in place.
fn Word.readings_in_place(self, taught: Set<Text>) -> List<Reading> {
  claim every alignment: Alignment {
    if @has_route_for(alignment) { not result.is_empty() }
  }

  claim if @is_decodable(taught) {
    any reading in result { reading.is_taught(taught) }
  }

  claim every reading in result { @is_opened_by(reading) }

  claim every patterns: Patterns, lexicon: Lexicon {
    if @is_from(patterns, lexicon) {
      every reading in result { reading.accounts_for(@spelling, patterns, lexicon) }
    }
  }

  @routes.filter_map(route => route.reading_in_place(taught))
}
