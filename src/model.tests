// A slow, plain version of the rules, for made-up courses in a small language. It works on strings,
// with one character for each sound, and shares no code with the library.
import random

// One line of patterns.txt.
pub data Rule { name: Text, spelling: Text, sounds: Text }

pub data Listing { spelling: Text, sounds: Text }

pub data Course { rules: List<Rule>, listings: List<Listing>, lessons: List<List<Text>> }

const changes: List<Text> = ["doubling", "drop-e", "y-to-i"]

// There are fewer names than spellings, so that some lines are taught together.
pub const all_names: List<Text> = List.filled_by(7, number => "p{number}") + changes

const plain = [
  ("a", "A"),
  ("a", "E"),
  ("b", "B"),
  ("bb", "B"),
  ("ab", "AB"),
  ("e", "E"),
  ("e", ""),
  ("y", "I"),
  ("i", "I"),
  ("s", "S"),
]

const split = [("a_e", "E"), ("i_e", "IA")]
const endings = [("-s", "S"), ("-ed", "D"), ("-ed", "ID"), ("-y", "I")]

pub fn Course.new(edit rng: random.Rng) -> Course {
  var course = Course { rules: [], listings: [], lessons: [] }
  for (spelling, sounds) in plain[..] + split[..] + endings[..] {
    if rng.below(8) > 0 {
      course.rules.push(Rule { name: "p{rng.below(7)}", spelling, sounds })
    }
  }

  for _ in 0..8 { course.list_family(edit rng, marks: [""]) }
  for _ in 0..4 { course.list_family(edit rng, marks: ["", "-", "-", "."]) }

  // A lesson that names a pattern which the course lacks is refused.
  names = Set.of(course.rules.map(rule => rule.name) + changes).keys()
  for _ in 0..4 { course.lessons.push(names.filter(_ => rng.below(4) == 0)) }

  rng.shuffle(edit course.rules)
  rng.shuffle(edit course.listings)
  course
}

// Lists a word and a stack of its endings. Some are misspelled, left out or said in two ways.
// One of the marks comes between each two parts of the word.
fn Course.list_family(edit self, edit rng: random.Rng, marks: [Str]) {
  parts = plain[..] + [("abe", "EB"), ("ibbe", "IAB")]
  var word = Listing { spelling: "", sounds: "" }
  while word.sounds.is_empty() or rng.below(2) == 0 {
    (spelling, sounds) = parts[rng.below(parts.size)]
    mark = if word.spelling.is_empty() { "" } else { marks[rng.below(marks.size)] }
    word = Listing { spelling: word.spelling + mark + spelling, sounds: word.sounds + sounds }
  }

  @list(word, edit rng)
  for _ in 0..rng.below(5) {
    (ending, sounds) = endings[rng.below(endings.size)]
    (most, last) = (word.spelling.first_bytes(word.spelling.size - 1), word.spelling.last_bytes(1))
    joints: List<Text> = [last, last, last, last + last, "", "i"]
    joint = joints[rng.below(joints.size)]
    word = Listing { spelling: most + joint + ending[1..], sounds: word.sounds + sounds }
    if rng.below(8) > 0 { @list(word, edit rng) }
    if rng.below(8) == 0 {
      @listings.push_unique(Listing { ..word, sounds: word.sounds.replace("A", "E") })
    }
  }
}

// A joined word is sometimes listed with fewer marks, or with others.
fn Course.list(edit self, word: Listing, edit rng: random.Rng) {
  spelling = match rng.below(8) {
    0 => word.spelling.replace("-", "")
    1 => word.spelling.replace("-", ".")
    else => word.spelling
  }

  @listings.push_unique(Listing { ..word, spelling })
}

pub fn Course.pattern_file(self) -> Text {
  @rules.map(rule => "{rule.name} {rule.spelling} {written(rule.sounds)}").join("\n")
}

pub fn Course.word_file(self) -> Text {
  @listings.map(word => "{word.spelling} {written(word.sounds)}").join("\n")
}

pub fn Course.lesson_file(self) -> Text {
  @lessons.map(names => "Lesson: {names.join(" ")}").join("\n")
}

fn written(sounds: Str) -> Text {
  if sounds.is_empty() { "silent" } else { sounds.char_list().map(sound => "{sound}").join(" ") }
}

// For each of the word's pronunciations, returns whether it can be sounded out.
pub fn Course.attempts(self, spelling: Str, taught: [Text]) -> List<Bool> {
  @listings
    .filter(word => word.spelling == spelling)
    .map(word => @decodes(word, word.marks(), taught))
}

// The marks are those of the word on the page. Each of its bases has the same ones, or none.
fn Course.decodes(self, word: Listing, marks: [(Int, Char)], taught: [Text]) -> Bool {
  rules = @rules.filter(rule => taught.has(rule.name))
  for rule in rules {
    ending = rule.spelling.strip_prefix("-") else continue
    for base in @listings {
      if word.sounds.strip_suffix(rule.sounds) == base.sounds
          and joinings(base.letters(), ending, taught).has(word.letters())
          and (base.marks().is_empty()
            or base.marks() == marks.filter(((at, _)) => at < base.letters().size))
          and @decodes(base, marks, taught) {
        return true
      }
    }
  }

  spells_out(word.letters(), word.sounds, rules)
}

fn Listing.letters(self) -> Text { @spelling.replace("-", "").replace(".", "") }

// Returns each hyphen or period, with the number of letters that come before it.
fn Listing.marks(self) -> List<(Int, Char)> {
  var found = List<(Int, Char)>()
  for at, c in @spelling.char_list() {
    if c is '-' | '.' { found.push((at - found.size, c)) }
  }

  found
}

fn joinings(base: Str, ending: Str, taught: [Text]) -> List<Text> {
  (most, last) = (base.first_bytes(base.size - 1), base.last_bytes(1))
  var found: List<Text> = [base + ending]
  if "aeiouy".has(ending[0]) {
    if taught.has("doubling") and not "aeiouy".contains(last) { found.push(base + last + ending) }
    if taught.has("drop-e") and last == "e" { found.push(most + ending) }
  }

  if taught.has("y-to-i") and last == "y" { found.push("{most}i{ending}") }
  found
}

fn spells_out(letters: Str, sounds: Str, rules: [Rule]) -> Bool {
  if letters.is_empty() { return sounds.is_empty() }
  for rule in rules {
    var ways: List<(Text, Text)> = [(rule.spelling, rule.sounds)]
    if rule.spelling.has('_') {
      // Only a plain pattern fits the gap, since any other leaves a _ or a - that no word has.
      ways = rules.map(gap => (rule.spelling.replace("_", gap.spelling), rule.sounds + gap.sounds))
    }

    for (spelled, said) in ways {
      other_letters = letters.strip_prefix(spelled) else continue
      other_sounds = sounds.strip_prefix(said) else continue
      if spells_out(other_letters, other_sounds, rules) { return true }
    }
  }

  false
}
