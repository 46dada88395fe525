import ./helpers { TinyCourse }

// The student has had the first lesson. The last offers a second way to read tape.
fn suggested(text: Str, sight: Str = "") -> Text? {
  tiny = TinyCourse.new("open-a a EY\nfinal-e e silent", more_lessons: "Extras: open-a final-e x")
  best = try suggest(tiny.passage(text), tiny.student(through: 1, sight: sight), tiny.sequence)
  "{best.lesson.title} +{best.gain}: {best.words.join(" ")}"
}

test "repeats count, and the best lesson needn't be the next" {
  expect suggested("tip it mash mash mash") == "Digraphs +3: mash"
}

test "the earliest lesson wins a tie" { expect suggested("mash tip") == "Short i +1: tip" }

test "a lesson gets no credit for a word that needs another lesson too" {
  expect suggested("ship ship ship tapped") == "Endings +1: tapped"
}

test "a lesson gets no credit for a sight word" {
  expect suggested("it it mash", sight: "it") == "Digraphs +1: mash"
}

test "a lesson gets credit for a reading that isn't the word's nearest" {
  expect suggested("tape tax") == "Extras +2: tape tax"
}

test "no lesson is named unless it helps" {
  expect suggested(each("mat", "ship", "the", "Pam")) is none
}
