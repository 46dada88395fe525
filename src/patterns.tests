import ./source { BadLine }

test "each kind of pattern is read" {
  file = """
    x        X    K S
    final-e  e    silent  # have, give
    long-a   a_e  EY1
    not      -n’t AH0 N T
    """
  expect Patterns.parse(file) == Patterns {
    plain: [
      Pattern { name: "x", letters: "x", sounds: ["K", "S"] },
      Pattern { name: "final-e", letters: "e", sounds: [] },
    ],
    split: [SplitPattern { name: "long-a", before: "a", after: "e", sounds: ["EY"] }],
    endings: [Ending { name: "not", letters: "n't", sounds: ["AH", "N", "T"] }],
  }
}

test "a name may cover several patterns, and a repeated line adds nothing" {
  expect Patterns.parse("th th TH\nth th DH\nth th TH").plain.size == 2
}

test "a pattern whose sounds were forgotten isn't taken for a silent one" {
  expect Patterns.parse("m m M\nsh sh") fails BadLine { number: 2, problem: :incomplete_pattern }
}

test "a malformed spelling is refused" {
  spelling = each("_e", "a_", "a__e", "a-e", "-", "-a_e", "s,")
  expect Patterns.parse("name {spelling} S") fails BadLine { number: 1, problem: :bad_spelling(_) }
}

test "only a plain pattern can be silent" {
  line = each("x a_e silent", "x -e silent", "x e silent IY")
  expect Patterns.parse(line) fails BadLine { number: 1, problem: :misplaced_silent }
}

test "a pattern can't take a spelling change's name, since teaching it would teach that too" {
  expect Patterns.parse("m m M\ndoubling ll L") fails BadLine {
    number: 2,
    problem: :reserved_name("doubling"),
  }
}
