import ./source { BadLine }

test "each kind of pattern is read" {
  file = """
    x        X    K S
    final-e  e    silent  # have, give
    long-a   a_e  EY1
    not      -n’t AH0 N T
    """
  expect Patterns.parse(file) == Patterns {
    plain: [
      Pattern { name: "x", letters: "x", sounds: ["K", "S"] },
      Pattern { name: "final-e", letters: "e", sounds: [] },
    ],
    split: [SplitPattern { name: "long-a", before: "a", after: "e", sounds: ["EY"] }],
    endings: [Ending { name: "not", letters: "n't", sounds: ["AH", "N", "T"] }],
  }
}

test "a name may cover several patterns, and a repeated line adds nothing" {
  expect Patterns.parse("th th TH\nth th DH\nth th TH").plain.size == 2
}

test "a pattern whose sounds were forgotten isn't taken for a silent one" {
  expect Patterns.parse("m m M\nsh sh") fails BadLine { number: 2, problem: :incomplete_pattern }
}

test "a malformed spelling is refused" {
  spelling = each("_e", "a_", "a__e", "a-e", "-", "-a_e", "s,")
  expect Patterns.parse("name {spelling} S") fails BadLine { number: 1, problem: :bad_spelling(_) }
}

test "only a plain pattern can be silent" {
  line = each("x a_e silent", "x -e silent", "x e silent IY")
  expect Patterns.parse(line) fails BadLine { number: 1, problem: :misplaced_silent }
}

test "a pattern can't take a spelling change's name, since teaching it would teach that too" {
  expect Patterns.parse("m m M\ndoubling ll L") fails BadLine {
    number: 2,
    problem: :reserved_name("doubling"),
  }
}

test "a line's conditions come after its sounds" {
  found = Patterns.parse("b b silent when after m, before [end]\nu u_e Y UW1\twhen not after r l")
  expect found.plain[0].sounds.is_empty() and found.plain[0].conditions.size == 2
  expect found.split[0].sounds == ["Y", "UW"] and found.split[0].conditions[0].choices.size == 2
}

test "lines that differ only in their conditions are all kept" {
  expect Patterns.parse("o o OW when before l\no o OW\no o OW when before st").plain.size == 3
}

test "a pattern may be named or spelled when" {
  expect Patterns.parse("when when W EH N").plain
    == [Pattern { name: "when", letters: "when", sounds: ["W", "EH", "N"] }]
}

test "conditions need a sound before them, and a pattern that isn't an ending" {
  expect Patterns.parse("g g when before e") fails BadLine {
    number: 1,
    problem: :incomplete_pattern,
  }

  expect Patterns.parse(each("-ed -ed T when after k", "-ed -ed T when")) fails BadLine {
    number: 1,
    problem: :ending_with_conditions,
  }
}

test "a when that no condition follows isn't taken for a sound" {
  expect Patterns.parse(
    each("g g JH when", "g g JH when, before e", "g g JH when,before e")
  ) fails BadLine { number: 1, problem: :incomplete_condition }
}

test "a line with several mistakes is refused for the first" {
  (line, problem) = each<(Str, source.Problem)>(
    ("a:b _ silent S when", :colon_in_name("a:b")),
    ("drop-e _ silent S when", :reserved_name("drop-e")),
    ("x _ silent S when", :bad_spelling("_")),
    ("x -e silent S when", :misplaced_silent),
  )
  expect Patterns.parse(line) fails BadLine { number: 1, problem }
}
