import ./helpers { names, tiny_lessons, tiny_patterns, tiny_words }
import ./lexicon { Lexicon }
import ./patterns { Patterns }

// The student has had the first lesson. The last offers a second way to read tape.
fn suggested(text: Str, sight: Str = "") -> Text? {
  all = Patterns.parse("{tiny_patterns}\nopen-a a EY\nfinal-e e silent")
  sequence = lessons.parse("{tiny_lessons}\nExtras: open-a final-e x", all)
  student = Student { taught: sequence[0].teaches, sight_words: names(sight) }
  best = try suggest(Passage.new(text, all, Lexicon.parse(tiny_words)), student, sequence)
  "{best.lesson.title} +{best.gain}: {best.words.join(" ")}"
}

test "repeats count, and the best lesson needn't be the next" {
  expect suggested("tip it mash mash mash") == "Digraphs +3: mash"
}

test "the earliest lesson wins a tie" { expect suggested("mash tip") == "Short i +1: tip" }

test "a lesson gets no credit for a word that needs another lesson too" {
  expect suggested("ship ship ship tapped") == "Endings +1: tapped"
}

test "a lesson gets no credit for a sight word" {
  expect suggested("it it mash", sight: "it") == "Digraphs +1: mash"
}

test "a lesson gets credit for a reading that isn't the word's nearest" {
  expect suggested("tape tax") == "Extras +2: tape tax"
}

test "no lesson is named unless it helps" {
  expect suggested(each("mat", "ship", "the", "Pam")) is none
}
