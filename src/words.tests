import unicode
import ./helpers { names }

fn listing(listed: Str) -> Lexicon {
  Lexicon.parse(listed.words().map(word => "{word} X").join("\n"))
}

fn words_in(text: Str, listed: Str = "") -> List<Text> { split(text, listing(listed)) }

test "punctuation and case are dropped" {
  expect words_in("The cat sat.\r\n\"Run, Sam!\"") == ["the", "cat", "sat", "run", "sam"]
}

test "hyphens and dashes part words" {
  expect words_in("hot-dog—yum…yes") == ["hot", "dog", "yum", "yes"]
}

test "an apostrophe is kept only inside a word" {
  expect words_in("‘Don’t,’ said Sam's 'pals'") == ["don't", "said", "sam's", "pals"]
}

test "a numeral is a word" {
  expect words_in("3 pigs, 2nd try") == ["3", "pigs", "2nd", "try"]
}

test "typesetting doesn't change a word" {
  expect words_in("\u{feff}ﬁsh rab\u{ad}bit\u{a0}CAFE\u{301}") == ["fish", "rabbit", "café"]
}

test "a text may have no words" { expect words_in(each("", " \n", "... '' --")).is_empty() }

test "words are never empty, and hold no spaces" (text: Text) {
  for word in words_in(text) { expect unicode.words(word) == [word[..]] }
}

table Sample  | written: Str | found: Str {
  letter      | "I"          | "i"
  plain       | "cat"        | "cat"
  contraction | "DON’T"      | "don't"
  quoted      | "‘pals’"     | "pals"
  numeral     | "42"         | "42"
  accented    | "Éa\u{301}"  | "éá"
  with_marks  | "हिंदी"       | "हिंदी"
}

const separators = " \t\r\n\u{a0}\u{2028}.,;:!?\"“”()[]/*_©®™℠-–—…"

test "no word is lost, joined or cut, whatever comes between" (parts: List<(Sample, u8)>) {
  marks = separators.char_list()
  text = parts.map(((word, mark)) => "{marks[Int(mark) % marks.size]}{word.written}").join("")
  expect words_in(text) == parts.map(((word, _)) => "{word.found}")
}

test "a list's words are found as a passage's are, apart from its comments" {
  expect parse_list("The, I\n# not yet: said\ndon’t", Lexicon.parse(""))
    == Set.of<Text>(["the", "i", "don't"])
}

test "the only visible characters that are passed over are those that nobody reads aloud" {
  latin_1 = List.filled_by(256, code => Char(u8(code))).filter(unicode.is_printable)
  others = "–—‘’“”•…‰€₹−≠≤√∞π\u{e000}\u{f002}\u{fffd}".char_list()
  passed_over = (latin_1 + others).filter(c => words_in("{c}").is_empty())
  expect passed_over.map(c => "{c}").join("") == " !\"#'()*,-./:;<>?[\\]^_`\{|}~¡¦©«®´¶·»¿–—‘’“”•…"
}

test "an accent that's typed for an apostrophe doesn't cut a word, nor does ™ add to one" {
  expect words_in("can´t he`ll Lego™") == ["can't", "he'll", "lego"]
}

test "a text has the same words however its apostrophes are typed" (parts: List<Sample>) {
  for mark in "'’‘‛ʼ´`′＇".chars {
    text = parts.map(word => word.found.replace("'", "{mark}")).join("{mark} {mark}")
    expect words_in(text) == parts.map(word => "{word.found}")
  }
}

test "a word keeps the marks at its ends only if it can't be looked up without them" {
  expect words_in("Hot\u{2011}dog, Mr. 'Cause.", listed: "hot-dog dog mr. 'cause")
    == ["hot-dog", "mr.", "'cause"]
  expect words_in("'Cause left-handed in.", listed: "'cause cause left-handed left handed in. in")
    == ["cause", "left-handed", "in"]
}

test "a joined word is found beside two marks, but not inside a longer one" {
  listed = "a m a.m. p.m. t-shirt u.s. u.s.-made"
  expect words_in("9 a.m.-5 p.m.", listed) == ["9", "a.m.", "5", "p.m."]
  expect words_in("U.S.-made U.S.-born", listed) == ["u.s.-made", "u.s.", "born"]
  expect words_in("big-T-shirt", listed) == ["big", "t", "shirt"]
  expect parse_list("U.S.-born big-T-shirt", listing(listed)).is_empty()
}

test "a listed word's marks are never supplied for it" {
  expect words_in("yoyo yo yo Mr cause", listed: "yo-yo mr. 'cause")
    == ["yoyo", "yo", "yo", "mr", "cause"]
}

test "every letter has to be accounted for, and so does an inner apostrophe" (parts: List<Sample>) {
  found = parts.map(word => word.found)
  expect marks.to_sound_out("'{found.join(each("-", "."))}.") == found.join("")
}

// There are so few that a word often repeats one, and often has all of its parts listed.
type Part = a | hot | dog

data Joined { first: Part, rest: List<(Joiner, Part)> } where rest.size > 0

table Joiner | mark: Str {
  hyphen     | "-"
  period     | "."
}

fn Joined.spelling(self) -> Text {
  @first.name + @rest.map(((joiner, part)) => joiner.mark + part.name).join("")
}

fn Joined.parts(self) -> List<Text> { ["{@first.name}"] + @rest.map(((_, part)) => "{part.name}") }

fn parts_except(unlisted: [Part]) -> Text {
  Part.all.filter(part => not unlisted.has(part)).map(part => part.name).join(" ")
}

test "joined parts are one word exactly when they're listed so" (word: Joined, unlisted: [Part]) {
  whole = word.spelling() + each("", ".")
  text = each("_", "_.", "(_),", "‘_’", "--_--", "…_…").replace("_", whole.upper_ascii())
  expect words_in(text, listed: "{parts_except(unlisted)} {whole}") == [whole]
  expect words_in(text, listed: parts_except(unlisted)) == word.parts()
}

test "a joined sight word stands for no word but itself" (word: Joined, unlisted: [Part]) {
  whole = word.spelling() + each("", ".")
  file = "the {whole}, said"
  expect parse_list(file, listing("{parts_except(unlisted)} {whole}")) == names("the {whole} said")
  expect parse_list(file, listing(parts_except(unlisted))) == names("the said")
}

table Hyphen   | mark: Str {
  plain        | "-"
  soft         | "\u{ad}"
  typeset      | "\u{2010}"
  non_breaking | "\u{2011}"
  full_width   | "－"
}

table Padding | text: Str {
  nothing     | ""
  space       | " "
  several     | "\t\u{a0} "
  invisible   | "\u{200b} \u{feff}"
}

table LineBreak | text: Str {
  line_feed     | "\n"
  windows       | "\r\n"
  bare_return   | "\r"
  vertical_tab  | "\u{b}"
  page          | "\u{c}"
  next_line     | "\u{85}"
  line          | "\u{2028}"
  paragraph     | "\u{2029}"
}

data Wrap { hyphen: Hyphen, before: Padding, line_break: LineBreak, after: Padding }

fn Wrap.text(self) -> Text { @hyphen.mark + @before.text + @line_break.text + @after.text }

// Each is written with a | wherever a printer might wrap it.
table Wrappable | written: Str {
  plain         | "L|e|g|e|n|d"
  unlisted      | "h|o|t|l|e|g"
  joined        | "h|o|t-d|o|g"
  dotted        | "U.S.-m|a|d|e"
  shortened     | "M|r."
  contraction   | "D|O|N’|T"
  clipped       | "’c|a|u|s|e"
  accented      | "e\u{301}|t|é"
  ligature      | "ﬁ|s|h"
  soft_hyphen   | "l|e|g\u{ad}|e|n|d"
  greek         | "Σ|Ο|Σ|Ο|Σ"
  symbol        | "R|&|B"
  damaged       | "l|e|g|\u{fffd}|e|n|d"
}

test "wrapping words between their letters changes no word of a passage or a list" (
  parts: List<(Wrappable, u8, u8)>,
  wrap: Wrap,
) {
  marks = separators.char_list()
  var straight = "", wrapped = ""
  for (word, mark, places) in parts {
    for at, piece in word.written.split('|').list() {
      if at > 0 and (Int(places) >> (at - 1)) % 2 == 1 { wrapped.add(wrap.text()) }
      straight.add(piece)
      wrapped.add(piece)
    }

    straight.push_char(marks[Int(mark) % marks.size])
    wrapped.push_char(marks[Int(mark) % marks.size])
  }

  listed = listing("leg end legend hot dog hot-dog u.s. u.s.-made mr. don't 'cause")
  expect split(wrapped, listed) == split(straight, listed)
  expect parse_list(wrapped, listed) == parse_list(straight, listed)
}

// What stands between two parts of a word, in the pronunciation list and on the page.
table Joint      | listed: Str | is_wrapped: Bool {
  nothing        | ""          | false
  hyphen         | "-"         | false
  period         | "."         | false
  wrap           | ""          | true
  wrap_at_hyphen | "-"         | true
}

test "a wrapped word keeps just the hyphens that the whole word is listed with" (
  first: Part,
  rest: List<(Joint, Part)>,
  wrap: Wrap,
) {
  var whole = "{first.name}", wrapped = "{first.name}", dropped = "{first.name}"
  for (joint, part) in rest {
    whole.add(joint.listed + part.name)
    wrapped.add((if joint.is_wrapped { wrap.text() } else { "{joint.listed}" }) + part.name)
    dropped.add((if joint.is_wrapped { "" } else { joint.listed }) + part.name)
  }

  frame = each("_", "‘_.’", "--_--", "a.m.-_")
  for listed in ["", whole, "{dropped} {whole}"] {
    is_kept = not listed.is_empty() and wrap.hyphen is not :soft
    straight = frame.replace("_", if is_kept { whole } else { dropped })
    lexicon = listing("a hot dog a.m. {listed}")
    expect split(frame.replace("_", wrapped), lexicon) == split(straight, lexicon)
    expect parse_list(frame.replace("_", wrapped), lexicon) == parse_list(straight, lexicon)
  }
}

test "any other line break parts words as a space does" (wrap: Wrap) {
  (hyphen, gap) = (wrap.hyphen.mark, wrap.before.text + wrap.line_break.text + wrap.after.text)
  text = each<Text>(
    "leg_end",
    "leg--_end",
    "leg—_end",
    "leg {hyphen}_end",
    "leg.{hyphen}_end",
    "leg2{hyphen}_end",
    "leg{hyphen}_2end",
    "leg{hyphen}_-end",
    "leg{hyphen}_‘end’",
    "leg{hyphen}_ _end",
    "leg{hyphen}_",
    "{hyphen}_end",
  )
  listed = listing("leg end legend leg-end")
  expect split(text.replace("_", gap), listed) == split(text.replace("_", " "), listed)
  expect parse_list(text.replace("_", gap), listed) == parse_list(text.replace("_", " "), listed)
}

test "a wrap's hyphen stays only if the whole word is listed with it, in that place" {
  listed = "hot-dog jack-o'-lantern merry-go-round merry-goround"
  expect words_in("big-hot-\ndog hot-\ndog's ho-\ntdog", listed)
    == ["big", "hotdog", "hotdog's", "hotdog"]
  expect words_in("jack-o’-\nlantern", listed) == ["jack-o'-lantern"]
  expect words_in("mer-\nry-\ngo-\nround", listed) == ["merry-go-round"]
}

test "a list's comment wraps no word, and doesn't hide a wrap before it" {
  listed = listing("hot dog hot-dog")
  expect parse_list("# not hot-\ndog", listed) == names("dog")
  expect parse_list("hot- # wrapped\ndog", listed) == names("hot-dog")
  expect parse_list("hot-\n# a line between\ndog", listed) == names("hot dog")
}

test "a word with any control character for a letter is found damaged, and is no other word" {
  controls = List
    .filled_by(256, code => Char(u8(code)))
    .filter(c => c is '\u{0}'..='\u{1f}' | '\u{7f}'..='\u{9f}')
  listed = listing("a leg end legend")
  for (written, damaged, parted) in [
    ("_", "�", ""),
    ("_leg", "�leg", "leg"),
    ("Leg_", "leg�", "leg"),
    ("leg_end", "leg�end", "leg end"),
    ("a\n_end_\na", "a �end� a", "a end a"),
    ("leg_-\nend", "leg�end", "leg end"),
  ] {
    for control in controls {
      expected = if control is '\t'..='\r' | '\u{85}' { parted } else { damaged }
      text = written.replace("_", "{control}")
      expect split(text, listed).join(" ") == expected
      expect parse_list(text, listed) == names(expected)
    }
  }
}

test "a listed word that has a control character lends its sounds to no damaged word" {
  expect not listing("\u{1d}our").has(words_in("\u{0}our")[0])
}

test "a lost letter after a wrap stays in the wrapped word" {
  expect words_in("leg-\n{each("\u{0}", "\u{1d}", "\u{fffd}")}end", "leg end") == ["leg�end"]
}
