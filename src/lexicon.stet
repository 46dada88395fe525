// The tutor's word list, with each word's pronunciations.
import unicode
import ./normal_form { normalize }
import ./sound { Sound }
import ./source

pub type Lexicon {
  by_spelling: Map<Text, List<List<Sound>>>,
  hyphenated: Map<Text, List<Text>>,  // The spellings with hyphens, by how they look without.
}

// Reads lines such as "cake K EY1 K". The CMU Pronouncing Dictionary's ";;;" comments, and its
// "read(2)" for a second pronunciation, are accepted too.
pub fn Lexicon.parse(file: Str) -> Lexicon fails source.BadLine {
  var by_spelling = Map<Text, List<List<Sound>>>(), hyphenated = Map<Text, List<Text>>()
  for line in source.lines(file) {
    if line.text.starts_with(";;;") { continue }
    fields = unicode.words(line.text)
    [headword, _, ..] = fields else fail line.error(:incomplete_word)

    spelling = normalize(without_number(headword))
    by_spelling.get_or_insert(spelling, []).push_unique(fields[1..].map(sound.parse))
    if spelling.has('-') {
      hyphenated.get_or_insert(spelling.replace("-", ""), []).push(spelling)
    }
  }

  Lexicon { by_spelling, hyphenated }
}

fn without_number(headword: Str) -> Str {
  (word, some(rest)) = headword.cut_last('(') else return headword
  is_number = rest.strip_suffix(")") is some(digits) and digits.parse_digits(10) is not none
  if is_number { word } else { headword }
}

// These take a spelling in the form that `normalize` gives it.
pub fn Lexicon.has(self, spelling: Str) -> Bool { not @pronunciations(spelling).is_empty() }

pub fn Lexicon.lists(self, spelling: Str, sounds: [Sound]) -> Bool {
  @pronunciations(spelling).any(listed => listed == sounds)
}

pub fn Lexicon.pronunciations(self, spelling: Str) -> [List<Sound>] {
  from self

  @by_spelling.get(spelling) else []
}

// Returns the listed spellings that have a hyphen, and that are this one apart from hyphens.
pub fn Lexicon.hyphenations(self, spelling: Str) -> [Text] {
  from self

  @hyphenated.get(spelling.replace("-", "")) else []
}
