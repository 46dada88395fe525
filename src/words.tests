import ./helpers { names }

fn listing(listed: Str) -> Lexicon {
  Lexicon.parse(listed.words().map(word => "{word} X").join("\n"))
}

fn words_in(text: Str, listed: Str = "") -> List<Text> { split(text, listing(listed)) }

test "punctuation and case are dropped" {
  expect words_in("The cat sat.\r\n\"Run, Sam!\"") == ["the", "cat", "sat", "run", "sam"]
}

test "hyphens and dashes part words" {
  expect words_in("hot-dog—yum…yes") == ["hot", "dog", "yum", "yes"]
}

test "an apostrophe is kept only inside a word" {
  expect words_in("‘Don’t,’ said Sam's 'pals'") == ["don't", "said", "sam's", "pals"]
}

test "a numeral is a word" {
  expect words_in("3 pigs, 2nd try") == ["3", "pigs", "2nd", "try"]
}

test "typesetting doesn't change a word" {
  expect words_in("\u{feff}ﬁsh rab\u{ad}bit\u{a0}CAFE\u{301}") == ["fish", "rabbit", "café"]
}

test "a text may have no words" { expect words_in(each("", " \n", "... '' --")).is_empty() }

test "words are never empty, and hold no spaces" (text: Text) {
  for word in words_in(text) { expect unicode.words(word) == [word[..]] }
}

table Sample  | written: Str | found: Str {
  letter      | "I"          | "i"
  plain       | "cat"        | "cat"
  contraction | "DON’T"      | "don't"
  quoted      | "‘pals’"     | "pals"
  numeral     | "42"         | "42"
  accented    | "Éa\u{301}"  | "éá"
  with_marks  | "हिंदी"       | "हिंदी"
}

const separators = " \t\r\n\u{a0}\u{2028}.,;:!?\"“”()[]/*_©®™℠-–—…"

test "no word is lost, joined or cut, whatever comes between" (parts: List<(Sample, u8)>) {
  marks = separators.char_list()
  text = parts.map(((word, mark)) => "{marks[Int(mark) % marks.size]}{word.written}").join("")
  expect words_in(text) == parts.map(((word, _)) => "{word.found}")
}

test "a list's words are found as a passage's are, apart from its comments" {
  expect parse_list("The, I\n# not yet: said\ndon’t", Lexicon.parse(""))
    == Set.of<Text>(["the", "i", "don't"])
}

test "the only visible characters that are passed over are those that nobody reads aloud" {
  latin_1 = List.filled_by(256, code => Char(u8(code))).filter(unicode.is_printable)
  others = "–—‘’“”•…‰€₹−≠≤√∞π\u{e000}\u{f002}\u{fffd}".char_list()
  passed_over = (latin_1 + others).filter(c => words_in("{c}").is_empty())
  expect passed_over.map(c => "{c}").join("") == " !\"#'()*,-./:;<>?[\\]^_`\{|}~¡¦©«®´¶·»¿–—‘’“”•…"
}

test "an accent that's typed for an apostrophe doesn't cut a word, nor does ™ add to one" {
  expect words_in("can´t he`ll Lego™") == ["can't", "he'll", "lego"]
}

test "a text has the same words however its apostrophes are typed" (parts: List<Sample>) {
  for mark in "'’‘‛ʼ´`′＇".chars {
    text = parts.map(word => word.found.replace("'", "{mark}")).join("{mark} {mark}")
    expect words_in(text) == parts.map(word => "{word.found}")
  }
}

test "a word keeps the marks at its ends only if it can't be looked up without them" {
  expect words_in("Hot\u{2011}dog, Mr. 'Cause.", listed: "hot-dog dog mr. 'cause")
    == ["hot-dog", "mr.", "'cause"]
  expect words_in("'Cause left-handed in.", listed: "'cause cause left-handed left handed in. in")
    == ["cause", "left-handed", "in"]
}

test "a joined word is found beside two marks, but not inside a longer one" {
  listed = "a m a.m. p.m. t-shirt u.s. u.s.-made"
  expect words_in("9 a.m.-5 p.m.", listed) == ["9", "a.m.", "5", "p.m."]
  expect words_in("U.S.-made U.S.-born", listed) == ["u.s.-made", "u.s.", "born"]
  expect words_in("big-T-shirt", listed) == ["big", "t", "shirt"]
  expect parse_list("U.S.-born big-T-shirt", listing(listed)).is_empty()
}

test "a listed word's marks are never supplied for it" {
  expect words_in("yoyo yo yo Mr cause", listed: "yo-yo mr. 'cause")
    == ["yoyo", "yo", "yo", "mr", "cause"]
}

test "every letter has to be accounted for, and so does an inner apostrophe" (parts: List<Sample>) {
  found = parts.map(word => word.found)
  expect letters("'{found.join(each("-", "."))}.") == found.join("")
}

// There are so few that a word often repeats one, and often has all of its parts listed.
type Part = a | hot | dog

data Joined { first: Part, rest: List<(Joiner, Part)> } where rest.size > 0

table Joiner | mark: Str {
  hyphen     | "-"
  period     | "."
}

fn Joined.spelling(self) -> Text {
  @first.name + @rest.map(((joiner, part)) => joiner.mark + part.name).join("")
}

fn Joined.parts(self) -> List<Text> { ["{@first.name}"] + @rest.map(((_, part)) => "{part.name}") }

fn parts_except(unlisted: [Part]) -> Text {
  Part.all.filter(part => not unlisted.has(part)).map(part => part.name).join(" ")
}

test "joined parts are one word exactly when they're listed so" (word: Joined, unlisted: [Part]) {
  whole = word.spelling() + each("", ".")
  text = each("_", "_.", "(_),", "‘_’", "--_--", "…_…").replace("_", whole.upper_ascii())
  expect words_in(text, listed: "{parts_except(unlisted)} {whole}") == [whole]
  expect words_in(text, listed: parts_except(unlisted)) == word.parts()
}

test "a joined sight word stands for no word but itself" (word: Joined, unlisted: [Part]) {
  whole = word.spelling() + each("", ".")
  file = "the {whole}, said"
  expect parse_list(file, listing("{parts_except(unlisted)} {whole}")) == names("the {whole} said")
  expect parse_list(file, listing(parts_except(unlisted))) == names("the said")
}
