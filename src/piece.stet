// A stretch of a word's letters, paired with the sounds that they make.
import ./conditions { Context, all_hold }
import ./patterns { Pattern, Patterns, SplitPattern }
import ./sound { Sound }

// A split piece includes the pattern in its gap, so the "ake" of cake is a_e around k.
pub type Piece = whole(Pattern) | split(SplitPattern, Pattern)

pub spec fn letters_of(piece: Piece) -> [u8] {
  match piece {
    :whole(pattern) => pattern.letters.bytes
    :split(outer, inner) => outer.before.bytes + inner.letters.bytes + outer.after.bytes
  }
}

pub spec fn sounds_of(piece: Piece) -> [Sound] {
  match piece {
    :whole(pattern) => pattern.sounds
    :split(outer, inner) => outer.sounds + inner.sounds
  }
}

pub spec fn is_made_from(piece: Piece, patterns: Patterns) -> Bool {
  match piece {
    :whole(pattern) => patterns.plain.has(pattern)
    :split(outer, inner) => patterns.split.has(outer) and patterns.plain.has(inner)
  }
}

pub spec fn Piece.is_taught(self, taught: Set<Text>) -> Bool {
  match self {
    :whole(pattern) => taught.has(pattern.name)
    :split(outer, inner) => taught.has(outer.name) and taught.has(inner.name)
  }
}

pub spec fn begins(piece: Piece, letters: [u8], sounds: [Sound]) -> Bool {
  letters_of(piece).is_prefix_of(letters) and sounds_of(piece).is_prefix_of(sounds)
}

// Where each pattern whose conditions don't hold begins, if the piece begins at this byte. A split
// pattern looks outward from the whole piece, and the one in its gap from its own letters.
pub spec fn misplaced_in(piece: Piece, context: Context, at: Int) -> [Int] {
  end = at + letters_of(piece).size
  match piece {
    :whole(pattern) => if context.allows(pattern.conditions, at, end) { [] } else { [at] }
    :split(outer, inner) => {
      gap = at + outer.before.size
      (if context.allows(outer.conditions, at, end) { [] } else { [at] })
        + if context.allows(inner.conditions, gap, end - outer.after.size) { [] } else { [gap] }
    }
  }
}

pub fn Piece.misplaced(self, context: Context, at: Size) -> List<Size> {
  claim result == misplaced_in(self, context, at)

  var found = List<Size>()
  end = at + @byte_count()
  match self {
    :whole(pattern) => if not all_hold(pattern.conditions, context, at, end) { found.push(at) }
    :split(outer, inner) => {
      gap = at + outer.before.size
      if not all_hold(outer.conditions, context, at, end) { found.push(at) }
      if not all_hold(inner.conditions, context, gap, gap + inner.letters.size) { found.push(gap) }
    }
  }

  found
}

// Returns the names of the patterns that a student needs for this piece.
pub fn Piece.names(self) -> List<Text> {
  claim every taught: Set<Text> {
    @is_taught(taught) == every name in result { taught.has(name) }
  }

  match self {
    :whole(pattern) => [pattern.name]
    :split(outer, inner) => [outer.name, inner.name]
  }
}

pub fn Piece.untaught_count(self, taught: Set<Text>) -> Int {
  claim 0 <= result <= 2
  claim (result == 0) == @is_taught(taught)

  match self {
    :whole(pattern) => Int(not taught.has(pattern.name))
    :split(outer, inner) => Int(not taught.has(outer.name)) + Int(not taught.has(inner.name))
  }
}

pub fn Piece.byte_count(self) -> Int {
  claim result == letters_of(self).size

  match self {
    :whole(pattern) => pattern.letters.size
    :split(outer, inner) => outer.before.size + inner.letters.size + outer.after.size
  }
}

pub fn Piece.sound_count(self) -> Int {
  claim result == sounds_of(self).size

  match self {
    :whole(pattern) => pattern.sounds.size
    :split(outer, inner) => outer.sounds.size + inner.sounds.size
  }
}

// Returns each piece that both the letters and the sounds begin with.
pub fn first_pieces(patterns: Patterns, letters: [u8], sounds: [Sound]) -> List<Piece> {
  claim every piece in result {
    is_made_from(piece, patterns) and begins(piece, letters, sounds)
  }

  claim every piece: Piece {
    if is_made_from(piece, patterns) and begins(piece, letters, sounds) { result.has(piece) }
  }

  var pieces = List<Piece>()
  for at, outer in patterns.split {
    invariant every tried in patterns.split[..at] {
      every inner in patterns.plain {
        if begins(:split(tried, inner), letters, sounds) { pieces.has(:split(tried, inner)) }
      }
    }

    if not (letters.starts_with(outer.before) and sounds.starts_with(outer.sounds)) { continue }
    gap_letters = letters[outer.before.size..]
    for inner in patterns.plain {
      if fits(inner, gap_letters, sounds[outer.sounds.size..])
          and gap_letters[inner.letters.size..].starts_with(outer.after) {
        pieces.push(:split(outer, inner))
      }
    }
  }

  for pattern in patterns.plain {
    if fits(pattern, letters, sounds) { pieces.push(:whole(pattern)) }
  }

  pieces
}

fn fits(pattern: Pattern, letters: [u8], sounds: [Sound]) -> Bool {
  letters.starts_with(pattern.letters) and sounds.starts_with(pattern.sounds)
}
