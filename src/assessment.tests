import ./helpers { assessed }

fn Obstacle.summary(self) -> Text {
  "{@name} in {@lesson else 0}: {@count} of {@words.map(finding => finding.spelling).join(" ")}"
}

test "an unknown word counts against the band" {
  expect assessed("tap ".repeat(19) + "mat", through: 1).band == :ready
  expect assessed("tap ".repeat(19) + "Pam", through: 1).band == :independent
}

test "obstacles are ranked by running words, and name their first lesson" {
  found = assessed("tax tip ship mash ship the Pam", through: 1)
  expect found.obstacles.map(obstacle => obstacle.summary())
    == ["short-i in 2: 3 of tip ship", "sh in 3: 3 of ship mash", "x in 0: 1 of tax"]
}

test "a sight word is no obstacle" {
  expect assessed("tap the ship", through: 1, sight: "the ship").obstacles.is_empty()
}

test "a word is listed under everything that it needs, and ties keep the passage's order" {
  expect assessed("tapped", through: 0).obstacles.map(obstacle => obstacle.summary()) == [
    "t in 1: 1 of tapped",
    "short-a in 1: 1 of tapped",
    "p in 1: 1 of tapped",
    "doubling in 5: 1 of tapped",
    "-ed in 5: 1 of tapped",
  ]
}

test "a passage isn't ready while it has a symbol to read, or a damaged word" {
  // Text from a PDF may have a private character for the fl of flat, or any other ligature.
  text = each("tap & map", "tap + map", "tap the mat\u{fffd}", "\u{f002}tap")
  expect assessed(text, through: 1, sight: "the").band == :frustration
}
