import ./helpers { TinyCourse, names, tiny_patterns, tiny_words }

test "a repeated word has one entry, and counts each time" {
  passage = TinyCourse.new().passage("Tap, tap the mat. TAP!")
  expect passage.word_count == 5
  expect passage.entries.map(entry => "{entry.word.spelling} {entry.count}")
    == ["tap 3", "the 1", "mat 1"]
}

test "decodable words and sight words are the readable ones" {
  student = Student { taught: names("m t p short-a"), sight_words: names("the") }
  expect TinyCourse.new().passage("Pam, tap the ship. Tap the mat.").readable_count(student) == 5
}

test "a text with no words is refused" {
  expect TinyCourse.new().passage(each("", " ... ")) fails NoWords {}
}

test "no pattern lowers the count, whatever was taught before it" {
  all = ["short-a", "short-i", "sh", "long-a", "-ed", "doubling"]
  before = "m t p " + all.filter(_ => each(false, true)).join(" ")
  passage = TinyCourse.new().passage("mat tapped tip mashed ship tape tax the Pam")
  count = passage.readable_count(Student { taught: names(before) })
  for name in all {
    expect passage.readable_count(Student { taught: names("{before} {name}") }) >= count
  }
}

test "a new line takes no word away, wherever it goes and whether or not it's taught" {
  // Each is a rival to a line that the passage needs: a longer match, or another use of its name
  // or its spelling.
  (name, rule) = each(
    ("new", "ap AE P"),
    ("new", "a EY"),
    ("new", "t silent"),
    ("new", "sh SH"),
    ("new", "a_e AE"),
    ("new", "-ed D"),
    ("new", "-ped T"),
    ("short-a", "a AA"),
    ("long-a", "a_e AA"),
    ("-ed", "-ed IH D"),
  )
  taught = names("m t p short-a short-i sh long-a x -ed doubling {each("", name)}")
  for at in 0..=tiny_patterns.lines().size {
    var lines = tiny_patterns.lines().map(line => "{line}")
    lines.insert(at, "{name} {rule}")
    more = Patterns.parse(lines.join("\n"))
    passage = Passage.new("mat tapped tip mashed ship tape tax", more, Lexicon.parse(tiny_words))
    expect passage.readable_count(Student { taught }) == 7
  }
}

table Mark   | written: Str {
  nothing    | ""
  apostrophe | "'"
  period     | "."
  hyphen     | "-"
}

test "a listed word is found however it's punctuated" (marks: List<Mark>) {
  start = each("", "'") + marks.map(mark => "a{mark.written}").join("")
  word = start + each("b", "b'", "b.")
  text = "{word} ({word}), ‘{word}’ {word}. {word}--{word}—{word}…{word}"
  passage = Passage.new(text, Patterns {}, Lexicon.parse("{word} B"))
  expect passage.entries.map(entry => "{entry.word.spelling} {entry.count}") == ["{word} 8"]
}
