// Chooses what a blocked word needs, which the report lists as its obstacles.
part of decoding

// Teaching only some of `needs` would leave the word undecodable.
pub spec fn Word.needs_each_of(self, needs: Set<Text>, taught: Set<Text>) -> Bool {
  every fewer: Set<Text> {
    if @is_decodable(fewer) and every name in fewer { taught.has(name) or needs.has(name) } {
      fewer.has_all(needs)
    }
  }
}

// If the lessons are taught in order, the word isn't decodable until they've covered `needs`.
pub spec fn Word.waits_for(self, needs: Set<Text>, taught: Set<Text>, sequence: [Lesson]) -> Bool {
  opaque
  every count in 0..=sequence.size {
    if @is_unlocked_by(sequence[..count], taught) {
      every name in needs { any_teaches(sequence[..count], name) }
    }
  }
}

spec fn Word.is_unlocked_by(self, sequence: [Lesson], taught: Set<Text>) -> Bool {
  any known: Set<Text> {
    @is_decodable(known) and every name in known { taught.has(name) or any_teaches(sequence, name) }
  }
}

// Returns a reading and what it needs, or none if there are no readings. The tutor should finish
// those needs at the first lesson that can open the word, and be able to skip none of them.
fn Word.reading_to_teach(
  self,
  readings: [Reading],
  taught: Set<Text>,
  stages: [Set<Text>],
) -> (Reading, Set<Text>)? {
  proved require every reading in readings { @is_opened_by(reading) }

  // A reading that needs little is only the first choice, for when the lessons don't decide.
  nearest = try readings.min_by(reading => reading.untaught(taught).size)

  // What it needs may be in a late lesson or in none, while another reading opens sooner.
  soonest = @soonest_reading(nearest, stages)

  // Either may need something that the word can do without. This step comes last, since it
  // only takes needs away, and so can't undo the one above.
  @leanest_reading(soonest, taught)
}

// Returns a reading that opens at the earliest stage. `preferred` wins a tie, as it does if no
// stage opens any.
fn Word.soonest_reading(self, preferred: Reading, stages: [Set<Text>]) -> Reading {
  proved require @is_opened_by(preferred)
  claim @is_opened_by(result)
  claim if are_growing(stages) {
    every stage in stages {
      if @is_decodable(stage) { result.is_taught(stage) }
    }
  }

  first = stages.partition_point(stage => not @can_be_decoded(stage))
  prove every at in 0..first {
    if are_growing(stages) { not @is_decodable(stages[at]) }
  } by {
    teaching_keeps_a_word_decodable(self, stages[at], stages[first - 1])
  }

  taught = stages.get(first) else return preferred
  if preferred.has_been_taught(taught) { preferred } else { @taught_reading(taught) }
}

fn Word.taught_reading(self, taught: Set<Text>) -> Reading {
  proved require @is_decodable(taught)
  claim result.is_taught(taught) and @is_opened_by(result)
  claim every patterns: Patterns, lexicon: Lexicon {
    if @is_from(patterns, lexicon) { result.accounts_for(@spelling, patterns, lexicon) }
  }

  @readings_in_place(taught).first_where(each => each.has_been_taught(taught))
    else panic("a decodable word has a taught reading")
}

// Returns a reading that does without whatever this one can spare, and what it needs. If stops is
// read as st-o-p-s, then once the s is taught, the st needn't be.
fn Word.leanest_reading(self, reading: Reading, taught: Set<Text>) -> (Reading, Set<Text>) {
  proved require @is_opened_by(reading)
  claim result.1 == result.0.untaught(taught)
  claim every more: Set<Text> {
    if reading.is_taught(more) { more.has_all(result.1) }
  }

  claim @is_opened_by(result.0) and @needs_each_of(result.1, taught)
  claim every patterns: Patterns, lexicon: Lexicon {
    if @is_from(patterns, lexicon) { result.0.accounts_for(@spelling, patterns, lexicon) }
  }

  enough = @without_spares(reading, taught)
  leanest = @taught_reading(enough)
  needs = leanest.untaught(taught)
  prove enough.has_all(needs) and not needs.has_any(taught)
  prove every name in needs { @depends_on(name, enough) }
  prove @needs_each_of(needs, taught)
  (leanest, needs)
}

// Returns what's taught, with just those of the reading's needs that the word can't do without.
fn Word.without_spares(self, reading: Reading, taught: Set<Text>) -> Set<Text> {
  proved require @is_opened_by(reading)
  claim @is_decodable(result) and result.has_all(taught)
  claim every name in result { taught.has(name) or @depends_on(name, result) }
  claim every more: Set<Text> {
    if reading.is_taught(more) {
      every name in result { taught.has(name) or more.has(name) }
    }
  }

  needs = reading.untaught(taught)
  var enough = taught.union(needs)
  for name in needs {
    invariant @is_decodable(enough) and enough.has_all(taught)
    invariant every kept in enough {
      taught.has(kept) or _rest.has(kept) or @depends_on(kept, enough)
    }

    spec before = enough
    enough.swap_remove(name)
    if not @can_be_decoded(enough) {
      prove every fewer: Set<Text> {
        if enough.has_all(fewer) { not @is_decodable(fewer) }
      } by {
        teaching_keeps_a_word_decodable(self, fewer, enough)
      }

      enough.add(name)
      proof teaching_keeps_a_word_decodable(self, before, enough)
    }
  }

  enough
}

// No part of `taught` makes the word decodable unless it has this name.
spec fn Word.depends_on(self, name: Str, taught: Set<Text>) -> Bool {
  every fewer: Set<Text> {
    if taught.has_all(fewer) and @is_decodable(fewer) { fewer.has(name) }
  }
}
