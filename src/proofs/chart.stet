// Why a chart has every alignment, and keeps its paths as more is taught.
part of chart

spec fn are_in_order(steps: [Step]) -> Bool {
  every later in 0..steps.size {
    every earlier in 0..later { steps[earlier].from.byte <= steps[later].from.byte }
  }
}

// Each position is filed under its own byte, and the start and every step's end are among them.
spec fn is_index_of(reached: [List<Position>], steps: [Step]) -> Bool {
  reached.size > 0
    and reached[0].has(start)
    and every byte, positions in reached {
      every position in positions { position.byte == byte }
    }
    and every step in steps {
      step.to.byte < reached.size and reached[step.to.byte].has(step.to)
    }
}

// Wherever a path can get to, the chart has every step onward.
spec fn Chart.is_explored(self, patterns: Patterns) -> Bool {
  @goes_on_from(start, patterns) and every step in @steps { @goes_on_from(step.to, patterns) }
}

spec fn Chart.goes_on_from(self, from: Position, patterns: Patterns) -> Bool {
  from.byte >= @letters.size or has_all_from(@steps, from, patterns, @letters.bytes, @sounds)
}

proof fn exploring_finds_every_path(chart: Chart, patterns: Patterns) {
  require are_in_order(chart.steps), chart.is_explored(patterns)
  claim chart.is_complete(patterns)

  prove every alignment: Alignment {
    if alignment.accounts_for(chart.letters.bytes, chart.sounds) and alignment.uses_only(patterns) {
      chart.has_path(alignment)
    }
  } by {
    the_rest_is_traced(chart, patterns, 0, start, alignment.pieces)
  }
}

proof fn the_rest_is_traced(
  chart: Chart,
  patterns: Patterns,
  at: Int,
  from: Position,
  pieces: [Frozen<Piece>],
) {
  require are_in_order(chart.steps), chart.is_explored(patterns), chart.goes_on_from(from, patterns)
  require 0 <= at <= chart.steps.size,
    every passed in 0..at { chart.steps[passed].from.byte < from.byte }
  require from.byte <= chart.letters.size, from.sound <= chart.sounds.size
  require pieces.flat_map(piece => letters_of(piece)) == chart.letters.bytes[from.byte..]
  require pieces.flat_map(piece => sounds_of(piece)) == chart.sounds[from.sound..]
  require every piece in pieces { is_made_from(piece, patterns) }
  decreases pieces.size
  claim traces(chart.steps[at..], from, chart.end(), pieces)

  if pieces.is_empty() {
    steps_can_be_skipped(chart.steps, at, chart.steps.size, from, chart.end(), pieces)
  } else {
    prove letters_of(pieces[0]) + pieces[1..].flat_map(piece => letters_of(piece))
      == chart.letters.bytes[from.byte..]
    prove sounds_of(pieces[0]) + pieces[1..].flat_map(piece => sounds_of(piece))
      == chart.sounds[from.sound..]
    if chart.steps.find_where(step => step.from == from and step.piece == pieces[0]) is some(next) {
      the_rest_is_traced(chart, patterns, next + 1, chart.steps[next].to, pieces[1..])
      steps_can_be_skipped(chart.steps, at, next, from, chart.end(), pieces)
    }
  }
}

proof fn steps_can_be_skipped(
  steps: [Step],
  at: Int,
  next: Int,
  from: Position,
  to: Position,
  pieces: [Frozen<Piece>],
) {
  require 0 <= at <= next <= steps.size, traces(steps[next..], from, to, pieces)
  decreases next - at
  claim traces(steps[at..], from, to, pieces)

  if at < next { steps_can_be_skipped(steps, at + 1, next, from, to, pieces) }
}

pub proof fn taught_alignment_is_a_taught_path(
  chart: Chart,
  alignment: Alignment,
  taught: Set<Text>,
) {
  claim if chart.has_path(alignment)
      and alignment.is_taught(taught)
      and alignment.misplaced_in(chart.context).is_empty() {
    chart.has_taught_path(taught)
  }

  taught_pieces_lead(chart, chart.steps, start, alignment.pieces, taught)
}

proof fn taught_pieces_lead(
  chart: Chart,
  steps: [Step],
  from: Position,
  pieces: [Frozen<Piece>],
  taught: Set<Text>,
) {
  require every step in steps {
    covers(step, chart.letters.bytes, chart.sounds) and is_marked(step, chart.context)
  }

  claim if traces(steps, from, chart.end(), pieces)
      and misplaced_along(pieces, chart.context, from.byte).is_empty()
      and every piece in pieces { piece.is_taught(taught) } {
    leads(steps, from, chart.end(), taught)
  }

  if steps.size > 0 {
    taught_pieces_lead(chart, steps[1..], from, pieces, taught)
    if pieces.size > 0 {
      taught_pieces_lead(chart, steps[1..], steps[0].to, pieces[1..], taught)
    }
  }
}

// Returns the alignment along one taught path, if the chart has any.
pub spec fn Chart.taught_alignment(self, taught: Set<Text>) -> Alignment {
  Alignment { pieces: pieces_along(@steps, start, @end(), taught), untaught_count: 0 }
}

spec fn pieces_along(
  steps: [Step],
  from: Position,
  to: Position,
  taught: Set<Text>,
) -> [Frozen<Piece>] {
  claim result.size <= steps.size
  claim every piece in result {
    any step in steps { step.piece == piece }
  }

  first = steps.first() else return []
  if leads(steps[1..], from, to, taught) { return pieces_along(steps[1..], from, to, taught) }
  [first.piece] + pieces_along(steps[1..], first.to, to, taught)
}

pub proof fn taught_path_is_a_taught_alignment(
  chart: Chart,
  taught: Set<Text>,
  patterns: Patterns,
) {
  spec alignment = chart.taught_alignment(taught)

  require chart.has_taught_path(taught), chart.uses_only(patterns)

  claim alignment.accounts_for(chart.letters.bytes, chart.sounds)
  claim alignment.is_taught(taught) and alignment.uses_only(patterns)
  claim alignment.misplaced_in(chart.context).is_empty()

  path_spells_the_rest(chart.steps, start, chart.end(), taught, chart.letters.bytes, chart.sounds)
  path_is_in_place(chart, chart.steps, start, taught)
}

proof fn path_is_in_place(chart: Chart, steps: [Step], from: Position, taught: Set<Text>) {
  spec pieces = pieces_along(steps, from, chart.end(), taught)

  require leads(steps, from, chart.end(), taught)
  require every step in steps {
    covers(step, chart.letters.bytes, chart.sounds) and is_marked(step, chart.context)
  }

  claim misplaced_along(pieces, chart.context, from.byte).is_empty()

  if steps.size > 0 {
    next = if leads(steps[1..], from, chart.end(), taught) { from } else { steps[0].to }
    path_is_in_place(chart, steps[1..], next, taught)
  }
}

proof fn path_spells_the_rest(
  steps: [Step],
  from: Position,
  to: Position,
  taught: Set<Text>,
  letters: [u8],
  sounds: [Sound],
) {
  spec pieces = pieces_along(steps, from, to, taught)

  require leads(steps, from, to, taught), to.byte == letters.size, to.sound == sounds.size
  require every step in steps { covers(step, letters, sounds) }
  require from.byte <= letters.size, from.sound <= sounds.size

  claim pieces.flat_map(piece => letters_of(piece)) == letters[from.byte..]
  claim pieces.flat_map(piece => sounds_of(piece)) == sounds[from.sound..]
  claim every piece in pieces { piece.is_taught(taught) }

  if steps.size > 0 {
    next = if leads(steps[1..], from, to, taught) { from } else { steps[0].to }
    path_spells_the_rest(steps[1..], next, to, taught, letters, sounds)
  }
}

pub proof fn teaching_keeps_paths(chart: Chart, taught: Set<Text>, more: Set<Text>) {
  require more.has_all(taught)
  claim if chart.has_taught_path(taught) { chart.has_taught_path(more) }

  teaching_keeps_steps(chart.steps, start, chart.end(), taught, more)
}

proof fn teaching_keeps_steps(
  steps: [Step],
  from: Position,
  to: Position,
  taught: Set<Text>,
  more: Set<Text>,
) {
  require more.has_all(taught)
  claim if leads(steps, from, to, taught) { leads(steps, from, to, more) }
}

// Returns the same alignment, made of these patterns where they're as loose as its own.
pub spec fn Alignment.loosened(self, patterns: Patterns) -> Alignment {
  Alignment { pieces: all_loosened(@pieces, patterns), untaught_count: 0 }
}

spec fn all_loosened(pieces: [Frozen<Piece>], patterns: Patterns) -> [Frozen<Piece>] {
  claim result.size == pieces.size

  first = pieces.first() else return []
  [Frozen.of(loosened(first, patterns))] + all_loosened(pieces[1..], patterns)
}

spec fn loosened(piece: Piece, patterns: Patterns) -> Piece {
  opaque
  match piece {
    :whole(pattern) =>
      :whole(patterns.plain.first_where(own => own.is_as_loose_as(pattern)) else pattern)
    :split(outer, inner) => :split(
      patterns.split.first_where(own => own.is_as_loose_as(outer)) else outer,
      patterns.plain.first_where(own => own.is_as_loose_as(inner)) else inner,
    )
  }
}

pub proof fn loosening_keeps_an_alignment(
  alignment: Alignment,
  tight: Patterns,
  loose: Patterns,
  context: Context,
  taught: Set<Text>,
) {
  spec looser = alignment.loosened(loose)

  require loose.is_as_loose_as(tight), alignment.uses_only(tight), alignment.is_taught(taught)
  require alignment.misplaced_in(context).is_empty()

  claim looser.uses_only(loose) and looser.is_taught(taught)
  claim looser.misplaced_in(context).is_empty()
  claim every letters: List<u8>, sounds: List<Sound> {
    looser.accounts_for(letters, sounds) == alignment.accounts_for(letters, sounds)
  }

  loosening_keeps_pieces(alignment.pieces, tight, loose, context, 0, taught)
}

proof fn loosening_keeps_pieces(
  pieces: [Frozen<Piece>],
  tight: Patterns,
  loose: Patterns,
  context: Context,
  at: Int,
  taught: Set<Text>,
) {
  spec looser = all_loosened(pieces, loose)

  require loose.is_as_loose_as(tight), misplaced_along(pieces, context, at).is_empty()
  require every piece in pieces { is_made_from(piece, tight) and piece.is_taught(taught) }

  claim every piece in looser { is_made_from(piece, loose) and piece.is_taught(taught) }
  claim misplaced_along(looser, context, at).is_empty()
  claim looser.flat_map(piece => letters_of(piece)) == pieces.flat_map(piece => letters_of(piece))
  claim looser.flat_map(piece => sounds_of(piece)) == pieces.flat_map(piece => sounds_of(piece))

  if pieces.first() is some(first) {
    loosening_keeps_a_piece(first, tight, loose, context, at, taught)
    loosening_keeps_pieces(pieces[1..], tight, loose, context, at + letters_of(first).size, taught)
  }
}

proof fn loosening_keeps_a_piece(
  piece: Piece,
  tight: Patterns,
  loose: Patterns,
  context: Context,
  at: Int,
  taught: Set<Text>,
) {
  spec looser = loosened(piece, loose)

  require loose.is_as_loose_as(tight), is_made_from(piece, tight), piece.is_taught(taught)
  require misplaced_in(piece, context, at).is_empty()

  claim is_made_from(looser, loose) and looser.is_taught(taught)
  claim misplaced_in(looser, context, at).is_empty()
  claim letters_of(looser) == letters_of(piece) and sounds_of(looser) == sounds_of(piece)
}
