import ./source { BadLine }

fn parsed(text: Str) -> List<Frozen<Condition>> { parse_conditions(text, Line { number: 7, text }) }

// The pattern's letters are the ones in parentheses, as in "crum(b)".
fn holds(conditions: Str, place: Str) -> Bool {
  word = place.replace("(", "").replace(")", "")
  from = marks.to_sound_out(place.cut('(').0 + "x").size - 1
  to = marks.to_sound_out(place.cut(')').0 + "x").size - 2
  all_hold(parsed(conditions), Context.of(marks.to_sound_out(word), word), from, to)
}

test "a condition looks at the letters right next to the pattern" {
  expect holds("before r", "f(o)rk") and not holds("before k", "f(o)rk")
  expect holds("after um", "crum(b)") and not holds(each("after u", "after mu"), "crum(b)")
  expect not holds(each("before rks", "after ef", "before o", "after o"), "f(o)rk")
}

test "any choice will do, and with not, none may fit" {
  expect holds("before e i y", each("ra(c)e", "(c)ity", "i(c)y"))
  expect not holds("not before e i y", each("ra(c)e", "(c)ity", "i(c)y"))
  expect holds("not before e i y", each("(c)at", "ar(c)"))
  expect holds("not after s [start]", "a(c)t") and not holds("not after s [start]", "(c)at")
}

test "all of a line's conditions have to hold" {
  conditions = each("after m, before [end]", "before [end],after m", "after m , before [end]")
  expect holds(conditions, "crum(b)")
  expect not holds(conditions, each("num(b)er", "cra(b)"))
}

test "a choice may reach the word's end or start" {
  expect holds("before st[end]", "m(o)st") and not holds("before st[end]", "m(o)stly")
  expect holds("after [start]w", "w(a)sh") and not holds("after [start]w", "sw(a)n")
  expect holds("before [consonant][vowel]t[end], after [start][consonant]", "r(o)bot")
}

test "the vowels and consonants are just these, on either side" {
  letters = "abcdefghijklmnopqrstuvwxyzéñ2'".char_list()
  (class, expected) = each(("[vowel]", "aeiouy"), ("[consonant]", "bcdfghjklmnpqrstvwxz"))
  expect letters.filter(c => holds("before {class}", "(x){c}x")) == expected.char_list()
  expect letters.filter(c => holds("after {class}", "x{c}(x)")) == expected.char_list()
}

test "a choice's letters are normalized" {
  expect holds("before E\u{301}, after [start]ＣA", "ca(f)é")
  expect not holds("before e", "ca(f)é")
  expect holds("before ’T", "do(n)'t")
}

test "a hyphen or a period is an end and a start, and nothing is seen across it" {
  mark = each("-", ".", ".-")
  expect holds("after [start], before not[end]", "café{mark}(k)not{mark}s")
  expect holds("before [end], after [start]c", "x{mark}c(o){mark}star")
  expect not holds(each("before s", "before [consonant]"), "c(o){mark}star")
  expect not holds(each("after p", "after [start]slip"), "slip{mark}(k)not")
}

test "an apostrophe is a letter only inside a word" {
  expect holds("before [end]", "goi(n)'") and not holds("before '", "goi(n)'")
  expect holds("after [start]", "'(e)m") and not holds("after '", "'(e)m")
  expect holds("after [start], before t[end]", "'(o)t-dog")
  expect holds("before 't", "do(n)'t") and not holds(each("before t", "before [end]"), "do(n)'t")
  expect holds("before '[end], not before [end]", "jack-(o)'-lantern")
}

test "an apostrophe that ends a base is ignored too, even by its own pattern" {
  context = Context.of("goin'", "goin's")
  expect all_hold(parsed("before [end]"), context, 3, 4)
  expect all_hold(parsed("after n, before [end]"), context, 4, 5)
}

test "a condition needs a side and a choice" {
  text = each("", "before e,", ",before e", "before e,,after d", "not", "not before", "after")
  expect parsed(text) fails BadLine { number: 7, problem: :incomplete_condition }
  expect parsed(
    each("near e", "e", "Before e", "not not before e", "when before e")
  ) fails BadLine { number: 7, problem: :incomplete_condition }
}

test "a condition's own words aren't choices" {
  word = each("when", "not", "before", "after", "NOT")
  expect parsed("after d {word} e") fails BadLine { number: 7, problem: :reserved_choice(_) }
}

test "a malformed choice is refused" {
  text = each(
    "after [end]",
    "after e[start]",
    "after [start][start]",
    "after [start]a[end]",
    "before [start]",
    "before [end]e",
    "before [end][end]",
    "before [vowels]",
    "before [Vowel]",
    "before [vowel",
    "before vowel]",
    "before []",
    "before a_e",
    "before -ed",
    "before e.",
    "before \u{ad}",
  )
  expect parsed(text) fails BadLine { number: 7, problem: :bad_choice(_) }
}

const fragments = [
  "before ", "after ", "not ", ",", " ", "[", "]", "[start]", "[end]", "[vowel]", "é", "'", "-",
]

test "any conditions are refused, or can be tried anywhere in a word" (
  picks: List<u8>,
  text: Text,
) {
  drawn = picks.map(pick => fragments[Int(pick) % fragments.size]).join("")
  found = parsed(each("before ", "not after ") + each(drawn[..], text[..])) catch bad {
    expect bad.number == 7
    return
  }

  expect found.all(condition => condition.choices.size > 0)
  context = Context.of("ée'", "é-e's")
  for to in 1..=4 {
    for from in 0..to {
      opposite = found.map(each => Frozen.of(Condition { ..each, is_negated: not each.is_negated }))
      expect not (all_hold(found, context, from, to) and all_hold(opposite, context, from, to))
    }
  }
}
