// A slow, plain version of the rules, for made-up courses in a small language. It works on strings,
// with one character for each sound, and shares no code with the library.
import random

// One line of patterns.txt.
pub data Rule { name: Text, spelling: Text, sounds: Text, conditions: List<Text> = [] }

pub data Listing { spelling: Text, sounds: Text }

pub data Course { rules: List<Rule>, listings: List<Listing>, lessons: List<List<Text>> }

const changes: List<Text> = ["doubling", "drop-e", "y-to-i"]

// There are fewer names than spellings, so that some lines are taught together.
pub const all_names: List<Text> = List.filled_by(7, number => "p{number}") + changes

const plain = [
  ("a", "A"),
  ("a", "E"),
  ("b", "B"),
  ("bb", "B"),
  ("ab", "AB"),
  ("e", "E"),
  ("e", ""),
  ("y", "I"),
  ("i", "I"),
  ("s", "S"),
]

const split = [("a_e", "E"), ("i_e", "IA")]
const endings = [("-s", "S"), ("-ed", "D"), ("-ed", "ID"), ("-y", "I")]

pub fn Course.new(edit rng: random.Rng) -> Course {
  var course = Course { rules: [], listings: [], lessons: [] }
  for (spelling, sounds) in plain[..] + split[..] + endings[..] {
    if rng.below(8) > 0 {
      course.rules.push(Rule { name: "p{rng.below(7)}", spelling, sounds })
    }
  }

  for _ in 0..8 { course.list_family(edit rng, marks: [""]) }
  for _ in 0..4 { course.list_family(edit rng, marks: ["", "-", "-", "."]) }

  // A lesson that names a pattern which the course lacks is refused.
  names = Set.of(course.rules.map(rule => rule.name) + changes).keys()
  for _ in 0..4 { course.lessons.push(names.filter(_ => rng.below(4) == 0)) }

  rng.shuffle(edit course.rules)
  rng.shuffle(edit course.listings)
  course
}

// Lists a word and a stack of its endings. Some are misspelled, left out or said in two ways.
// One of the marks comes between each two parts of the word.
fn Course.list_family(edit self, edit rng: random.Rng, marks: [Str]) {
  parts = plain[..] + [("abe", "EB"), ("ibbe", "IAB")]
  var word = Listing { spelling: "", sounds: "" }
  while word.sounds.is_empty() or rng.below(2) == 0 {
    (spelling, sounds) = parts[rng.below(parts.size)]
    mark = if word.spelling.is_empty() { "" } else { marks[rng.below(marks.size)] }
    word = Listing { spelling: word.spelling + mark + spelling, sounds: word.sounds + sounds }
  }

  @list(word, edit rng)
  for _ in 0..rng.below(5) {
    (ending, sounds) = endings[rng.below(endings.size)]
    (most, last) = (word.spelling.first_bytes(word.spelling.size - 1), word.spelling.last_bytes(1))
    joints: List<Text> = [last, last, last, last + last, "", "i"]
    joint = joints[rng.below(joints.size)]
    word = Listing { spelling: most + joint + ending[1..], sounds: word.sounds + sounds }
    if rng.below(8) > 0 { @list(word, edit rng) }
    if rng.below(8) == 0 {
      @listings.push_unique(Listing { ..word, sounds: word.sounds.replace("A", "E") })
    }
  }
}

// A joined word is sometimes listed with fewer marks, or with others.
fn Course.list(edit self, word: Listing, edit rng: random.Rng) {
  spelling = match rng.below(8) {
    0 => word.spelling.replace("-", "")
    1 => word.spelling.replace("-", ".")
    else => word.spelling
  }

  @listings.push_unique(Listing { ..word, spelling })
}

// Gives one line another condition, or sometimes a copy of it, which is then an alternative.
pub fn Course.add_condition(edit self, edit rng: random.Rng, may_copy: Bool) {
  at = rng.below(@rules.size)
  if @rules[at].spelling.starts_with("-") { return }
  if may_copy and rng.below(4) == 0 {
    @rules.push(Rule { ..@rules[at], conditions: [drawn_condition(edit rng)] })
  } else {
    @rules[at].conditions.push(drawn_condition(edit rng))
  }
}

fn drawn_condition(edit rng: random.Rng) -> Text {
  side = ["before", "after"][rng.below(2)]
  parts = ["a", "b", "e", "i", "s", "y", "[vowel]", "[vowel]", "[consonant]", "[consonant]"]
  var condition = if rng.below(2) == 0 { "not {side}" } else { "{side}" }
  for _ in 0..=rng.below(3) {
    var choice = ""
    for _ in 0..rng.below(3) { choice.add(parts[rng.below(parts.size)]) }
    if choice.is_empty() or rng.below(4) == 0 {
      choice = if side == "before" { "{choice}[end]" } else { "[start]{choice}" }
    }

    condition.add(" {choice}")
  }

  condition
}

pub fn Course.pattern_file(self) -> Text { @rules.map(rule => rule.line()).join("\n") }

fn Rule.line(self) -> Text {
  clause = if @conditions.is_empty() { "" } else { " when {@conditions.join(", ")}" }
  "{@name} {@spelling} {written(@sounds)}{clause}"
}

pub fn Course.word_file(self) -> Text {
  @listings.map(word => "{word.spelling} {written(word.sounds)}").join("\n")
}

pub fn Course.lesson_file(self) -> Text {
  @lessons.map(names => "Lesson: {names.join(" ")}").join("\n")
}

fn written(sounds: Str) -> Text {
  if sounds.is_empty() { "silent" } else { sounds.char_list().map(sound => "{sound}").join(" ") }
}

// For each of the word's pronunciations, returns whether it can be sounded out.
pub fn Course.attempts(self, spelling: Str, taught: [Text]) -> List<Bool> {
  @listings
    .filter(word => word.spelling == spelling)
    .map(word => @fewest_misplaced(word, word.marks(), taught) == 0)
}

// Returns the fewest misplaced patterns of any reading, or none if there's no reading at all.
pub fn Course.least_misplaced(self, spelling: Str) -> Int? {
  @listings
    .filter(word => word.spelling == spelling)
    .filter_map(word => @fewest_misplaced(word, word.marks(), all_names))
    .min()
}

// The marks are those of the word on the page. Each of its bases has the same ones, or none.
fn Course.fewest_misplaced(self, word: Listing, marks: [(Int, Char)], taught: [Text]) -> Int? {
  var counts = List<Int>()
  rules = @rules.filter(rule => taught.has(rule.name))
  for rule in rules {
    ending = rule.spelling.strip_prefix("-") else continue
    for base in @listings {
      if word.sounds.strip_suffix(rule.sounds) == base.sounds
          and joinings(base.letters(), ending, taught).has(word.letters())
          and (base.marks().is_empty()
            or base.marks() == marks.filter(((at, _)) => at < base.letters().size))
          and @fewest_misplaced(base, marks, taught) is some(count) {
        counts.push(count)
      }
    }
  }

  // Conditions see the base alone, with a bar at its ends and wherever the page has a mark.
  var seen = "|"
  for at, letter in word.letters().char_list() {
    if marks.any(((place, _)) => place == at) { seen.push('|') }
    seen.push_char(letter)
  }

  if spell_out(word.letters(), word.sounds, rules, "{seen}|") is some(count) { counts.push(count) }
  counts.min()
}

fn Listing.letters(self) -> Text { @spelling.replace("-", "").replace(".", "") }

// Returns each hyphen or period, with the number of letters that come before it.
fn Listing.marks(self) -> List<(Int, Char)> {
  var found = List<(Int, Char)>()
  for at, c in @spelling.char_list() {
    if c is '-' | '.' { found.push((at - found.size, c)) }
  }

  found
}

fn joinings(base: Str, ending: Str, taught: [Text]) -> List<Text> {
  (most, last) = (base.first_bytes(base.size - 1), base.last_bytes(1))
  var found = List<Text>()
  if last + ending[..1] != "ee" { found.push(base + ending) }
  if "aeiouy".has(ending[0]) {
    if taught.has("doubling") and not "aeiouy".contains(last) { found.push(base + last + ending) }
    if taught.has("drop-e") and last == "e" { found.push(most + ending) }
  }

  if taught.has("y-to-i") and last == "y" { found.push("{most}i{ending}") }
  found
}

// Returns the fewest misplaced rules that spell out the letters, which are the last in `seen`.
fn spell_out(letters: Str, sounds: Str, rules: [Rule], seen: Str) -> Int? {
  if letters.is_empty() {
    return if sounds.is_empty() { 0 } else { none }
  }

  var counts = List<Int>()
  for rule in rules {
    var gaps: List<Rule> = [Rule { name: "", spelling: "", sounds: "" }]

    // Only a plain pattern fits the gap, since any other leaves a _ or a - that no word has.
    if rule.spelling.has('_') { gaps = copy rules }

    for gap in gaps {
      other_letters = letters.strip_prefix(rule.spelling.replace("_", gap.spelling)) else continue
      other_sounds = sounds.strip_prefix(rule.sounds + gap.sounds) else continue
      var count = spell_out(other_letters, other_sounds, rules, seen) else continue
      if not rule.may_stand(seen, letters.size, other_letters.size) { count += 1 }
      if not gap.may_stand(seen, letters.size - 1, other_letters.size + 1) { count += 1 }
      counts.push(count)
    }
  }

  counts.min()
}

// The rule's place is given by how many letters are left before it's read, and after.
fn Rule.may_stand(self, seen: Str, left_before: Int, left_after: Int) -> Bool {
  if @conditions.is_empty() { return true }

  places = List.filled_by(seen.size, at => at).filter(at => seen[at] != '|')
  earlier = seen[..places[places.size - left_before]]
  later = seen[places[places.size - left_after - 1] + 1..]
  @conditions.all(condition => {
    (side, choices) = condition.trim_prefix("not ").cut(' ')
    texts = (choices else "").words().list().flat_map(written_out)
    is_found = texts.any(text => if side == "before" {
      later.starts_with(text)
    } else {
      earlier.ends_with(text)
    })

    is_found != condition.starts_with("not ")
  })
}

// Returns every text that a choice stands for in the small language.
fn written_out(choice: Str) -> List<Text> {
  for (class, members) in [
    ("[vowel]", "aeiy"),
    ("[consonant]", "bds"),
    ("[end]", "|"),
    ("[start]", "|"),
  ] {
    if choice.contains(class) {
      return members.char_list().flat_map(c => written_out(choice.replace_first(class, "{c}")))
    }
  }

  [choice]
}
