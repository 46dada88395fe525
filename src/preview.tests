import ./helpers { assessed }

// The student has had the first lesson.
fn previewed(text: Str, limit: PreviewLimit, sight: Str = "") -> Text {
  picked = choose(assessed(text, through: 1, sight: sight), limit)
  "+{picked.gain} {picked.band.name}: {picked.words.map(word => word.spelling).join(" ")}"
}

test "the largest gain comes first, and a tie goes to the earlier word" {
  text = "tip the ship mash ship mash the ship"
  expect previewed(text, 1) == "+3 frustration: ship"
  expect previewed(text, 2) == "+5 frustration: ship the"
  expect previewed(text, 3) == "+7 frustration: ship the mash"
}

test "fewer words are picked if no more would help" {
  expect previewed("tap tip mat the", each(2, 3, Int.max_value())) == "+2 ready: tip the"
}

test "a word that's readable already isn't picked" {
  expect previewed("tap tap it it ship", 3, sight: "it") == "+1 ready: ship"
  expect previewed("tap it", 3, sight: "it") == "+0 ready: "
}

test "an unknown word isn't picked, since it would stay unknown" {
  expect previewed("Pam Pam ship", 2) == "+1 frustration: ship"
  expect previewed("Pam", 2) == "+0 frustration: "
}

test "a base gets no credit for its endings" {
  expect previewed("mashed mash mash", 1) == "+2 frustration: mash"
}

test "the band is the one that the picked words reach" {
  text = "tap ".repeat(17) + "tip ship mash"
  expect previewed(text, 1) == "+1 instructional: tip"
  expect previewed(text, 2) == "+2 independent: tip ship"
  expect previewed(text, 3) == "+3 ready: tip ship mash"
}
