import ./helpers { said }
import ./patterns { Patterns }
import ./source { BadLine }

const ending_file = """
  -s    -s    S
  -s    -s    Z
  -ed   -ed   T
  -ed   -ed   D
  -ed   -ed   IH D
  -ing  -ing  IH NG
  -er   -er   ER
  -y    -y    IY
  """

const word_file = """
  hop    HH AA P
  hope   HH OW P
  land   L AE N D
  cry    K R AY
  help   HH EH L P
  helper HH EH L P ER
  shine  SH AY N
  do     D UW
  """

// Leaves out the last breakdown, which is the word itself.
fn taken_apart(word: Str, sounds: Str) -> List<Text> {
  var all =
    breakdowns(word, said(sounds), Patterns.parse(ending_file).endings, Lexicon.parse(word_file))
  expect all.pop() == Breakdown { base: word, sounds: said(sounds), suffixes: [] }
  all.map(found => ([found.base] + found.suffixes.flat_map(suffix => suffix.names())).join(" "))
}

test "an ending comes off with any of its sounds" {
  expect taken_apart("helped", "HH EH L P T") == ["help -ed"]
  expect taken_apart("landed", "L AE N D IH D") == ["land -ed"]
  expect taken_apart("hopes", "HH OW P S") == ["hope -s"]
}

test "a spelling change is undone and named" {
  expect taken_apart("hopping", "HH AA P IH NG") == ["hop doubling -ing"]
  expect taken_apart("hoping", "HH OW P IH NG") == ["hope drop-e -ing"]
  expect taken_apart("shiny", "SH AY N IY") == ["shine drop-e -y"]
  expect taken_apart("cried", "K R AY D") == ["cry y-to-i -ed"]
}

test "a letter is doubled or dropped only before a vowel" {
  expect taken_apart("hopps", "HH AA P S").is_empty()
  expect taken_apart("hops", "HH OW P S").is_empty()
}

// Returns true if the word is seen as the base and the ending, supposing that their sounds fit.
fn can_form(base: Str, ending: Str, word: Str) -> Bool {
  endings = Patterns.parse("ending -{ending} E").endings
  breakdowns(word, said("B E"), endings, Lexicon.parse("{base} B")).size > 1
}

fn letters_where(holds: fn(Char) -> Bool fails BadLine) -> Text {
  var found = ""
  for letter in "abcdefghijklmnopqrstuvwxyzéñ2'".chars {
    if holds(letter) { found.push_char(letter) }
  }

  found
}

test "each spelling change applies to just these last letters of a base" {
  expect letters_where(c => can_form("ho{c}", "ed", "ho{c}{c}ed")) == "bcdfghjklmnpqrstvwxz"
  expect letters_where(c => can_form("ho{c}", "ed", "ho{c}ped")) == "p"
  expect letters_where(c => can_form("hop{c}", "ing", "hoping")) == "e"
  expect letters_where(c => can_form("cr{c}", "ed", "cried")) == "iy"  // An i needs no change.
}

test "each spelling change applies before just these first letters of an ending" {
  expect letters_where(c => can_form("hop", "{c}d", "hopp{c}d")) == "aeiouy"
  expect letters_where(c => can_form("hope", "{c}d", "hop{c}d")) == "aeiouy"
  expect letters_where(c => not can_form("cry", "{c}d", "cri{c}d")) == ""
}

test "a base is kept whole before any ending, unless an e would meet an e" {
  expect letters_where(c => not can_form("ho{c}", "ed", "ho{c}ed")) == "e"
  expect letters_where(c => not can_form("hoe", "{c}d", "hoe{c}d")) == "e"
}

test "a base that ends in ee may still drop one" { expect can_form("free", "ed", "freed") }

test "endings can be stacked" {
  expect taken_apart("helpers", "HH EH L P ER Z") == ["help -er -s", "helper -s"]
}

test "any number of endings can be stacked, while each step is a listed word" {
  endings = Patterns.parse("-er -er ER").endings
  lines = List.filled_by(30, count => "b{"er".repeat(count)} B{" ER".repeat(count)}")
  (word, sounds) = ("b" + "er".repeat(30), said("B" + " ER".repeat(30)))
  expect breakdowns(word, sounds, endings, Lexicon.parse(lines.join("\n")))[0].base == "b"

  with_gap = Lexicon.parse(lines.filter(line => line != "ber B ER").join("\n"))
  expect breakdowns(word, sounds, endings, with_gap)[0].base == "berer"
}

test "the base has to be a listed word" {
  expect taken_apart("bring", "B R IH NG").is_empty()
  expect taken_apart("ing", "IH NG").is_empty()
}

test "the base has to keep its sounds" { expect taken_apart("dos", "D AA S").is_empty() }

test "a joined word's base is listed with the same marks, or with none" {
  expect can_form(each("zig-zag", "zigzag"), "ed", "zig-zagged")
  expect not can_form(each("zig.zag", "zi-gzag", "zig-zag.", "zag"), "ed", "zig-zagged")
  expect not can_form("zig-zag", "ed", "zigzagged")
  expect not can_form("merry-goround", "s", "merry-go-rounds")
}

test "a joined word's base may have its last letter changed, or marks at its ends" {
  (base, ending, word) = each(
    ("ice-skate", "ing", "ice-skating"),
    ("deep-fry", "ed", "deep-fried"),
    ("café-bar", "s", "café-bars"),
    ("o.k.", "'d", "o.k.'d"),
    ("sq.yd.", "s", "sq.yds."),
    ("x-ray", "ed", "x-ray-ed"),
    ("'ot-dog", "s", "'ot-dogs"),
    ("jack-o'-lantern", "s", "jack-o'-lanterns"),
    ("zig-zag", "in", "zig-zaggin'"),
  )
  expect can_form(base, ending, word)
}
