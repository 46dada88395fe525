// Aligns a word's letters with its sounds.
//
// A word can have exponentially many alignments, so they're kept as a graph, in which each path
// from the word's start to its end is one. The graph is built from all of the patterns, and doesn't
// depend on what has been taught, so one chart serves for every lesson that's tried. A step whose
// conditions don't hold is kept, and marked, so that the tutor can be shown what they ruled out.
part proofs/chart

import ./conditions { Context }
import ./patterns { Patterns }
import ./piece { Piece, begins, first_pieces, is_made_from, letters_of, misplaced_in, sounds_of }
import ./sound { Sound }

// How many bytes of the spelling, and how many sounds, have been accounted for.
data Position { byte: Size, sound: Size }

data Step { from: Position, to: Position, piece: Frozen<Piece>, misplaced: List<Size> }

// The steps are in the order of the letters at which they begin.
pub type Chart {
  pub readonly letters: Text,
  pub readonly sounds: List<Sound>,
  pub readonly context: Context,
  steps: List<Step>,
}
  claim every step in @steps {
    covers(step, @letters.bytes, @sounds) and is_marked(step, @context)
  }

// `untaught_count` is how many times the pieces use a pattern that hasn't been taught. For
// each pattern whose conditions don't hold, `misplaced` has the byte at which it begins.
pub data Alignment { pieces: List<Frozen<Piece>>, untaught_count: Size, misplaced: List<Size> = [] }

spec fn is_marked(step: Step, context: Context) -> Bool {
  step.misplaced == misplaced_in(step.piece, context, step.from.byte)
}

spec fn covers(step: Step, letters: [u8], sounds: [Sound]) -> Bool {
  step.from.byte <= step.to.byte <= letters.size
    and step.from.sound <= step.to.sound <= sounds.size
    and letters[step.from.byte..step.to.byte] == letters_of(step.piece)
    and sounds[step.from.sound..step.to.sound] == sounds_of(step.piece)
}

// The pieces, in order, have exactly these letters and exactly these sounds.
pub spec fn Alignment.accounts_for(self, letters: [u8], sounds: [Sound]) -> Bool {
  @pieces.flat_map(piece => letters_of(piece)) == letters
    and @pieces.flat_map(piece => sounds_of(piece)) == sounds
}

// This is worked out from the pieces, whatever `misplaced` says.
pub spec fn Alignment.misplaced_in(self, context: Context) -> [Int] {
  misplaced_along(@pieces, context, 0)
}

spec fn misplaced_along(pieces: [Frozen<Piece>], context: Context, at: Int) -> [Int] {
  first = pieces.first() else return []
  misplaced_in(first, context, at)
    + misplaced_along(pieces[1..], context, at + letters_of(first).size)
}

pub spec fn Alignment.is_taught(self, taught: Set<Text>) -> Bool {
  every piece in @pieces { piece.is_taught(taught) }
}

pub spec fn Alignment.uses_only(self, patterns: Patterns) -> Bool {
  every piece in @pieces { is_made_from(piece, patterns) }
}

pub spec fn Chart.uses_only(self, patterns: Patterns) -> Bool {
  every step in @steps { is_made_from(step.piece, patterns) }
}

// No way to align the word with these patterns has been left out.
pub spec fn Chart.is_complete(self, patterns: Patterns) -> Bool {
  every alignment: Alignment {
    if alignment.accounts_for(@letters.bytes, @sounds) and alignment.uses_only(patterns) {
      @has_path(alignment)
    }
  }
}

pub spec fn Chart.has_path(self, alignment: Alignment) -> Bool {
  traces(@steps, start, @end(), alignment.pieces)
}

// Some of the steps, taken in order, lead from one position to the other by exactly these pieces.
spec fn traces(steps: [Step], from: Position, to: Position, pieces: [Frozen<Piece>]) -> Bool {
  first = steps.first() else return from == to and pieces.is_empty()
  can_take = first.from == from and pieces.size > 0 and first.piece == pieces[0]
  traces(steps[1..], from, to, pieces)
    or (can_take and traces(steps[1..], first.to, to, pieces[1..]))
}

pub spec fn Chart.has_taught_path(self, taught: Set<Text>) -> Bool {
  leads(@steps, start, @end(), taught)
}

// Some of the steps, all taught and in place, lead in order from one position to the other.
spec fn leads(steps: [Step], from: Position, to: Position, taught: Set<Text>) -> Bool {
  first = steps.first() else return from == to
  can_take = first.from == from and first.piece.is_taught(taught) and first.misplaced.is_empty()
  leads(steps[1..], from, to, taught) or (can_take and leads(steps[1..], first.to, to, taught))
}

const start = Position { byte: 0, sound: 0 }

fn Chart.end(self) -> Position { Position { byte: @letters.size, sound: @sounds.size } }

pub fn Chart.new(patterns: Patterns, letters: Str, sounds: [Sound], context: Context) -> Chart {
  claim result.letters == letters and result.sounds == sounds and result.context == context
  claim result.uses_only(patterns)
  claim result.is_complete(patterns) by { exploring_finds_every_path(result, patterns) }

  // For each place in the spelling, this has the positions there that some path has reached.
  var reached = List.filled(letters.size + 1, List<Position>())
  reached[0].push(start)

  var steps = List<Step>()
  for byte in 0..letters.size {
    invariant are_valid(steps, patterns, letters.bytes, sounds)
    invariant every step in steps { is_marked(step, context) }
    invariant are_in_order(steps) and every step in steps { step.from.byte < byte }
    invariant reached.size == letters.size + 1 and is_index_of(reached, steps)
    invariant every from: Position {
      if from.byte < byte and reached[from.byte].has(from) {
        has_all_from(steps, from, patterns, letters.bytes, sounds)
      }
    }

    next_steps =
      reached[byte].flat_map(from => steps_from(from, patterns, letters, sounds, context))
    prove every step in next_steps {
      step.from.byte == byte and byte < step.to.byte <= letters.size
    }

    spec before = reached
    for at, step in next_steps {
      invariant reached.size == before.size
        and every earlier in 0..=byte { reached[earlier] == before[earlier] }
      invariant is_index_of(reached, steps) and is_index_of(reached, next_steps[..at])

      reached[step.to.byte].push_unique(step.to)
    }

    steps.append(next_steps)
  }

  Chart { letters, sounds, context, steps }
}

spec fn are_valid(steps: [Step], patterns: Patterns, letters: [u8], sounds: [Sound]) -> Bool {
  every step in steps {
    covers(step, letters, sounds) and is_made_from(step.piece, patterns)
  }
}

// There's a step for each piece that could come next at this position.
spec fn has_all_from(
  steps: [Step],
  from: Position,
  patterns: Patterns,
  letters: [u8],
  sounds: [Sound],
) -> Bool {
  from.byte <= letters.size and from.sound <= sounds.size and every piece: Piece {
    if is_made_from(piece, patterns) and begins(piece, letters[from.byte..], sounds[from.sound..]) {
      any step in steps { step.from == from and step.piece == Frozen.of(piece) }
    }
  }
}

fn steps_from(
  from: Position,
  patterns: Patterns,
  letters: [u8],
  sounds: [Sound],
  context: Context,
) -> List<Step> {
  claim are_valid(result, patterns, letters, sounds)
  claim every step in result { step.from == from and from.byte < step.to.byte }
  claim every step in result { is_marked(step, context) }
  claim has_all_from(result, from, patterns, letters, sounds)

  first_pieces(patterns, letters[from.byte..], sounds[from.sound..]).map(piece => Step {
    from,
    to: Position { byte: from.byte + piece.byte_count(), sound: from.sound + piece.sound_count() },
    misplaced: piece.misplaced(context, from.byte),
    piece: Frozen.of(piece),
  })
}

// Returns true if some alignment has only taught patterns, all in place. It's much quicker than
// finding one.
pub fn Chart.can_align(self, taught: Set<Text>) -> Bool {
  claim result == @has_taught_path(taught)

  var can_finish = Set.of([@end()])
  for at, step in reverse @steps {
    invariant every from: Position {
      can_finish.has(from) == leads(@steps[at..], from, @end(), taught)
    }

    if can_finish.has(step.to)
        and step.misplaced.is_empty()
        and step.piece.untaught_count(taught) == 0 {
      can_finish.add(step.from)
    }
  }

  can_finish.has(start)
}

// Returns the alignment with the fewest misplaced patterns, and then the fewest untaught ones, or
// none if there's no alignment. Between two that tie, it prefers a split pattern, and then the
// pattern that's listed first.
pub fn Chart.align(self, taught: Set<Text>) -> Alignment? {
  claim @has_taught_path(taught)
    == (result is some(found) and found.untaught_count == 0 and found.misplaced.is_empty())
  claim if result is some(found) {
    found.accounts_for(@letters.bytes, @sounds)
      and (found.untaught_count == 0) == found.is_taught(taught)
      and found.misplaced == found.misplaced_in(@context)
  }

  claim every alignment: Alignment {
    if @has_path(alignment) {
      result is some(found) and found.misplaced.size <= alignment.misplaced_in(@context).size
    }
  }

  claim every more: Set<Text> {
    if result is some(found) and found.is_taught(more) and found.misplaced.is_empty() {
      @has_taught_path(more)
    }
  }

  claim every patterns: Patterns {
    if result is some(found) and @uses_only(patterns) { found.uses_only(patterns) }
  }

  // Working backward, this has the best alignment of the rest of the word from each position.
  var best = Map<Position, Alignment>()
  best[@end()] = Alignment { pieces: [], untaught_count: 0 }
  for at, step in reverse @steps {
    invariant every from: Position {
      leads(@steps[at..], from, @end(), taught)
        == (best.get(from) is some(rest) and rest.untaught_count == 0 and rest.misplaced.is_empty())
    }

    invariant every from: Position {
      if best.get(from) is some(rest) { @finishes(from, rest, taught) }
    }

    invariant every from: Position, more: Set<Text> {
      if best.get(from) is some(rest) and rest.is_taught(more) and rest.misplaced.is_empty() {
        leads(@steps[at..], from, @end(), more)
      }
    }

    invariant every from: Position, pieces: List<Frozen<Piece>> {
      if traces(@steps[at..], from, @end(), pieces) {
        best.get(from) is some(rest)
          and rest.misplaced.size <= misplaced_along(pieces, @context, from.byte).size
      }
    }

    rest = best.get(step.to) else continue
    untaught_count = step.piece.untaught_count(taught) + rest.untaught_count
    misplaced = step.misplaced + rest.misplaced
    if best.get(step.from) is some(rival)
        and (rival.misplaced.size, rival.untaught_count) < (misplaced.size, untaught_count) {
      continue
    }

    best[step.from] = Alignment { pieces: [step.piece] + rest.pieces, untaught_count, misplaced }
  }

  best.swap_remove(start)
}

spec fn Chart.finishes(self, from: Position, rest: Alignment, taught: Set<Text>) -> Bool {
  from.byte <= @letters.size
    and from.sound <= @sounds.size
    and rest.accounts_for(@letters.bytes[from.byte..], @sounds[from.sound..])
    and (rest.untaught_count == 0) == rest.is_taught(taught)
    and rest.misplaced == misplaced_along(rest.pieces, @context, from.byte)
    and every piece in rest.pieces {
      any step in @steps { step.piece == piece }
    }
}
