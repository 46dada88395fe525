import ./helpers { names }

const pattern_file = """
  d        d     D
  h        h     HH
  l        l     L
  p        p     P
  s        s     S
  v        v     V
  ve       ve    V
  ee       ee    IY
  short-i  i     IH
  short-o  o     AA
  long-i   i_e   AY
  long-o   o_e   OW
  -s       -s    S
  -ed      -ed   T
  -ed      -ed   D
  """

const word_file = """
  hop     HH AA P
  hops    HH AA P S
  hopped  HH AA P T
  hope    HH OW P
  hoped   HH OW P T
  see     S IY
  seed    S IY D
  sip     S IH P
  live    L IH V
  live    L AY V
  said    S EH D
  """

fn word(spelling: Str) -> Word {
  Word.new(spelling, Patterns.parse(pattern_file), Lexicon.parse(word_file))
}

fn verdict(spelling: Str, taught: Str, sight: Str = "") -> Text {
  match word(spelling).judge(Student { taught: names(taught), sight_words: names(sight) }) {
    :decodable(reading) => "decodable by {reading.names().join(" ")}"
    :sight => "sight"
    :blocked(_, needs) => "needs {needs.keys().join(" ")}"
    :out_of_place(_) => "out of place"
    :irregular => "irregular"
    :unknown => "unknown"
  }
}

test "a word is decodable once all of its patterns are taught" {
  expect verdict("hop", "h") == "needs short-o p"
  expect verdict("hop", "h p long-o") == "needs short-o"
  expect verdict("hop", "h p short-o") == "decodable by h short-o p"
}

test "a base, its ending and its spelling change each have to be taught" {
  expect verdict("hopped", "h p short-o") == "needs doubling -ed"
  expect verdict("hopped", "h p short-o -ed") == "needs doubling"
  expect verdict("hoped", "h p short-o -ed drop-e") == "needs long-o"
  expect verdict("hoped", "h p long-o -ed drop-e") == "decodable by h long-o p drop-e -ed"
}

test "a word that can be spelled out needs no ending" {
  expect verdict("hops", "h p s short-o") == "decodable by h short-o p s"
  expect verdict("seed", "s ee d") == "decodable by s ee d"
}

test "either pronunciation will do" {
  expect verdict("live", "l v long-i") == "decodable by l long-i v"
  expect verdict("live", "l ve short-i") == "decodable by l short-i ve"
}

test "a word's last pronunciation is tried, however many come before it" {
  lexicon = Lexicon.parse(List.filled_by(50, count => "a A{" B".repeat(49 - count)}").join("\n"))
  student = Student { taught: names("a") }
  expect Word.new("a", Patterns.parse("a a A"), lexicon).judge(student) is :decodable(_)
}

test "a sight word counts as one only until it can be sounded out" {
  expect verdict("said", "s d") == "irregular"
  expect verdict("said", "s d", sight: "said") == "sight"
  expect verdict("see", "s", sight: "see") == "sight"
  expect verdict("see", "s ee", sight: "see") == "decodable by s ee"
}

test "a sight word doesn't make its other forms readable" {
  expect verdict("hops", "h p -s", sight: "hop") == "needs short-o"
}

test "an unlisted word is unknown, however easy it looks" {
  expect verdict("pop", "p short-o") == "unknown"
  expect verdict("sips", "s p short-i -s") == "unknown"
  expect verdict("pop", "", sight: "pop") == "unknown"
}

test "a word is ambiguous while only some of its pronunciations can be read" {
  expect word("live").is_ambiguous(Student { taught: names("l v long-i") })
  expect not word("live")
    .is_ambiguous(Student { taught: names(each("l", "l v ve long-i short-i")) })
  expect not word("live")
    .is_ambiguous(Student { taught: names("l v long-i"), sight_words: names("live") })
}

test "two sounds that the tutor tells apart by number stay apart" {
  patterns = Patterns.parse("b b b\nk k k\nmoon oo oo1\nfoot oo oo2")
  book = Word.new("book", patterns, Lexicon.parse("book b oo2 k"))
  expect book.judge(Student { taught: names("b k moon") }) is :blocked(_, needs)
    and needs == names("foot")
}

test "a blend isn't an obstacle if the word's other obstacles make up for it" {
  patterns = Patterns.parse("st st S T\n{pattern_file}\nt t T")
  stops = Word.new("stops", patterns, Lexicon.parse("stops S T AA P S"))
  expect stops.judge(Student { taught: names("t short-o p") }) is :blocked(_, needs)
    and needs == names("s")
}

// Hop is h-o-p, or else h-op, which needs less.
fn needs_of_hop(lesson_file: Str) -> Text {
  patterns = Patterns.parse("{pattern_file}\nop op AA P")
  hop = Word.new("hop", patterns, Lexicon.parse(word_file))
  stages = lessons.stages(lessons.parse(lesson_file, patterns), names("h"))
  found = hop.judge(Student { taught: names("h") }, stages)
  :blocked(_, needs) = found else panic("only h has been taught")
  needs.keys().join(" ")
}

test "a name counts at its first lesson, and one in no lesson comes last" {
  expect needs_of_hop("A: short-o\nB: p\nC: op\nD: p") == "short-o p"
  expect needs_of_hop("A: short-o\nB: op\nC: p\nD: op") == "op"
  expect needs_of_hop("A: p\nB:\nC: short-o") == "short-o p"
}

test "the reading that needs less is chosen if the lessons don't decide, or there are none" {
  expect needs_of_hop(each("", "A: short-o", "A: short-o p op")) == "op"
}

// Returns true if the word is decodable once this line is taught, beside those that it doesn't
// replace. The other word is listed too.
fn is_decoded_with(line: Str, spelling: Str, sounds: Str, other: Str = "") -> Bool {
  others = pattern_file.lines().filter(each => each.cut(' ').0 != line.cut(' ').0)
  patterns = Patterns.parse("{others.join("\n")}\n{line}")
  taught = names("h p s short-o long-o -s -ed doubling drop-e")
  lexicon = Lexicon.parse("{spelling} {sounds}\n{other}")
  Word.new(spelling, patterns, lexicon).judge(Student { taught }) is :decodable(_)
}

test "conditions see a base alone, and a word with no ending whole" {
  line = "p p P when before [end]"
  expect is_decoded_with(line, "hops", "HH AA P S", other: "hop HH AA P")
  expect is_decoded_with(line, "hopped", "HH AA P T", other: "hop HH AA P")
  expect not is_decoded_with(line, "hops", "HH AA P S")
  expect is_decoded_with("p p P when before s", "hops", "HH AA P S", other: "hop HH AA P")
  expect is_decoded_with("p p P when before e[end]", "hoped", "HH OW P T", other: "hope HH OW P")
}

test "a joined word's base has the word's breaks, however it's listed" {
  base = each("hop-hop HH AA P HH AA P", "hophop HH AA P HH AA P")
  sounds = "HH AA P HH AA P T"
  expect is_decoded_with("h h HH when after [start]", "hop-hopped", sounds, other: base)
  expect not is_decoded_with("h h HH when after [start]", "hophopped", sounds, other: base)
  expect not is_decoded_with("p p P when before h e", "hop-hopped", sounds, other: base)
}

test "a word is ambiguous if a condition rules out one of its pronunciations" {
  patterns = Patterns.parse("l l L\nv v V\nve ve V\ni i IH when before t\nlong-i i_e AY")
  live = Word.new("live", patterns, Lexicon.parse(word_file))
  expect live.is_ambiguous(Student { taught: names("l v ve i long-i") })
  expect not live.is_ambiguous(Student { taught: names("l v ve i") })
}
