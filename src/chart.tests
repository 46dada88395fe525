import ./helpers { names, said }

const file = """
  c        c    K
  k        k    K
  m        m    M
  p        p    P
  s        s    S
  h        h    HH
  sh       sh   SH
  short-a  a    AE
  short-i  i    IH
  open-a   a    EY
  final-e  e    silent
  long-a   a_e  EY
  """

fn charted(patterns: Patterns, word: Str, sounds: [Sound]) -> Chart {
  Chart.new(patterns, word, sounds, Context.of(word, word))
}

// Returns the names in the best alignment, and how many of them are untaught.
fn aligned(letters: Str, sounds: Str, taught: Str) -> (Text, Int)? {
  found = try charted(Patterns.parse(file), letters, said(sounds)).align(names(taught))
  (found.pieces.flat_map(piece => piece.names()).join(" "), found.untaught_count)
}

test "the a and e of cake are one pattern" {
  expect aligned("cake", "K EY K", "c k long-a") == ("c long-a k", 0)
  expect aligned("cake", "K EY K", "c k short-a") == ("c long-a k", 1)
}

test "an alignment that has been taught wins over one that hasn't" {
  expect aligned("cake", "K EY K", "c k open-a final-e") == ("c open-a k final-e", 0)
}

test "a split pattern wins a tie" {
  expect aligned("cake", "K EY K", "c k open-a") == ("c long-a k", 1)
}

test "the sounds decide whether two letters go together" {
  expect aligned("ship", "SH IH P", "s h short-i p") == ("sh short-i p", 1)
  expect aligned("mishap", "M IH S HH AE P", "sh") == ("m short-i s h short-a p", 6)
}

test "no letter or sound may be left over" {
  expect aligned("maps", "M AE P", "m short-a p s") is none
  expect aligned("map", "M AE P S", "m short-a p s") is none
}

test "an alignment that's in place wins over one that has been taught" {
  patterns = Patterns.parse("m m M\nb b silent when before [end]\nmb mb M")
  chart = charted(patterns, "mbm", said("M M"))
  expect chart.align(names("m b")) is some(found)
    and (found.untaught_count, found.misplaced.size) == (1, 0)
  expect chart.can_align(names("m mb")) and not chart.can_align(names("m b"))
}

// Returns the bytes at which the misplaced patterns of "mathem" begin.
fn misplaced(outer: Str, inner: Str) -> List<Size>? {
  patterns = Patterns.parse("m m M\nlong-a a_e EY when {outer}\nth th DH when {inner}")
  charted(patterns, "mathem", said("M EY DH M")).align(Set())?.misplaced
}

test "a split pattern looks outward, and the one in its gap sees its real neighbors" {
  expect misplaced("after [start]m, before m[end]", "after ma, before em") == []
  expect misplaced(each("before th", "after th", "before e"), "before e") == [1]
  expect misplaced("before m", each("before m", "after m")) == [2]
  expect misplaced("before [end]", "after [start]") == [1, 2]
}

test "a word with billions of alignments is quick" {
  patterns = Patterns.parse("one a A\ntwo aa A\nquiet a silent")
  chart = charted(patterns, "a".repeat(60), said("A ".repeat(30)))
  expect chart.align(names("two"))?.untaught_count == 0
  expect chart.align(names("one"))?.untaught_count == 30
}

// A small language, in which many words have several alignments.
table Toy | spelling: Str | sounds: Str {
  a       | "a"           | "A"
  open_a  | "a"           | "E"
  b       | "b"           | "B"
  bb      | "bb"          | "B"
  ab      | "ab"          | "A B"
  e       | "e"           | "E"
  quiet_e | "e"           | "silent"
  a_e     | "a_e"         | "E"
}

// Writes every word of up to four letters, and records its fewest untaught patterns.
fn write_words(
  edit fewest: Map<(Text, Text), Int>,
  so_far: (Text, Text),
  untaught: Int,
  taught: [Toy],
) {
  if so_far.0.size > 4 { return }
  fewest[so_far] = min(fewest.get(so_far) else untaught, untaught)
  for toy in Toy.all {
    has_gap = so_far.0.has('_')
    if has_gap and toy is :a_e { continue }
    letters = if has_gap { so_far.0.replace("_", toy.spelling) } else { so_far.0 + toy.spelling }
    sounds = so_far.1 + toy.sounds.replace("silent", "").replace(" ", "")
    write_words(edit fewest, (letters, sounds), untaught + Int(not taught.has(toy)), taught)
  }
}

fn strings(alphabet: Str, max_size: Int) -> List<Text> {
  if max_size == 0 { return [""] }
  var all: List<Text> = [""]
  for rest in strings(alphabet, max_size - 1) {
    for c in alphabet.chars { all.push("{c}{rest}") }
  }

  all
}

test "aligning agrees with writing out every short word" {
  taught = Toy.all.filter(toy => toy is :b or each(false, true))
  var fewest = Map<(Text, Text), Int>()
  write_words(edit fewest, ("", ""), 0, taught)

  patterns = Patterns.parse(Toy.all.map(toy => "{toy.name} {toy.spelling} {toy.sounds}").join("\n"))
  taught_names = names(taught.map(toy => toy.name).join(" "))
  for sounds in strings("ABE", 4) {
    for letters in strings("abe", 4) {
      chart = charted(patterns, letters, sounds.char_list().map(c => "{c}"))
      expect chart.align(taught_names)?.untaught_count == fewest.get((letters, sounds))
    }
  }
}
