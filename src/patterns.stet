// The tutor's letter-to-sound patterns, whether or not they've been taught yet.
import unicode
import ./characters { are_word_chars }
import ./conditions { Condition, parse_conditions }
import ./endings { SpellingChange }
import ./normal_form { normalize }
import ./sound { Sound }
import ./source { Line }

// Whatever shares a name is taught together, so a pattern can't have a spelling change's. Nor
// can it have a colon, which in a lesson ends the title.
pub type Name = Text where not SpellingChange.is_label(it) and not it.has(':')

// Letters that stand together, such as the sh in ship.
pub data Pattern {
  name: Name,
  letters: Text,
  sounds: List<Sound>,
  conditions: List<Frozen<Condition>> = [],
} where letters.size > 0

// Letters that stand on both sides of another pattern, such as the a and e in cake.
pub data SplitPattern {
  name: Name,
  before: Text,
  after: Text,
  sounds: List<Sound>,
  conditions: List<Frozen<Condition>> = [],
}

// Letters that are added to a whole word, such as the ed in jumped.
pub data Ending { name: Name, letters: Text, sounds: List<Sound> }
  where letters.size > 0 and sounds.size > 0

pub data Patterns {
  plain: List<Pattern> = [],
  split: List<SplitPattern> = [],
  endings: List<Ending> = [],
}

// Reads lines such as "sh sh SH", "long-a a_e EY", "-ed -ed IH D" and "mb b silent when after m".
pub fn Patterns.parse(file: Str) -> Patterns fails source.BadLine {
  var patterns = Patterns {}
  for line in source.lines(file) { patterns.add_line(line) }
  patterns
}

pub fn Patterns.has_name(self, name: Str) -> Bool {
  @plain.any(pattern => pattern.name == name)
    or @split.any(pattern => pattern.name == name)
    or @endings.any(ending => ending.name == name)
}

pub spec fn Patterns.has_all_of(self, other: Patterns) -> Bool {
  every pattern in other.plain { @plain.has(pattern) }
    and every pattern in other.split { @split.has(pattern) }
    and every ending in other.endings { @endings.has(ending) }
}

// Each of the other's lines is one of these, with perhaps more conditions.
pub spec fn Patterns.is_as_loose_as(self, other: Patterns) -> Bool {
  every pattern in other.plain {
    any own in @plain { own.is_as_loose_as(pattern) }
  }
    and every pattern in other.split {
      any own in @split { own.is_as_loose_as(pattern) }
    }
    and every ending in other.endings { @endings.has(ending) }
}

pub spec fn Pattern.is_as_loose_as(self, other: Pattern) -> Bool {
  @name == other.name
    and @letters == other.letters
    and @sounds == other.sounds
    and every condition in @conditions { other.conditions.has(condition) }
}

pub spec fn SplitPattern.is_as_loose_as(self, other: SplitPattern) -> Bool {
  @name == other.name
    and @before == other.before
    and @after == other.after
    and @sounds == other.sounds
    and every condition in @conditions { other.conditions.has(condition) }
}

fn Patterns.add_line(edit self, line: Line) {
  // A line never replaces an earlier one, even if they share a name or a spelling.
  claim @has_all_of(old self)

  (fields, clause) = cut_at_when(unicode.words(line.text))
  [label, written, _, ..] = fields else fail line.error(:incomplete_pattern)
  name = parse_name(label, line)
  spelling = Spelling.parse(normalize(written)) else fail line.error(:bad_spelling(written))
  sounds = parse_sounds(fields[2..], spelling, line)
  conditions = parse_clause(clause, spelling, line)

  match spelling {
    :plain(letters) => @plain.push_unique(Pattern { name, letters, sounds, conditions })
    :split(before, after) =>
      @split.push_unique(SplitPattern { name, before, after, sounds, conditions })
    :ending(letters) => @endings.push_unique(Ending { name, letters, sounds })
  }
}

// Returns the fields before a line's `when`, and the text after it. The name and the spelling are
// passed over, since either may be that word.
fn cut_at_when(fields: [Str]) -> ([Str], Text?) {
  for at in 2..fields.size {
    // With a comma stuck to it, it still mustn't pass for a sound.
    if fields[at].cut(',').0 == "when" {
      return (fields[..at], fields[at..].join(" ").trim_prefix("when"))
    }
  }

  (fields, none)
}

// Each of Name's rules has its own message, so one that's added there needs a line here.
fn parse_name(label: Str, line: Line) -> Name {
  claim never panics

  if label.has(':') { fail line.error(:colon_in_name(label)) }
  if SpellingChange.is_label(label) { fail line.error(:reserved_name(label)) }
  label
}

fn parse_sounds(symbols: [Str], spelling: Spelling, line: Line) -> List<Sound> {
  if not symbols.has("silent") { return symbols.map(sound.parse) }
  if symbols.size > 1 or spelling is not :plain(_) { fail line.error(:misplaced_silent) }
  []
}

fn parse_clause(clause: Text?, spelling: Spelling, line: Line) -> List<Frozen<Condition>> {
  text = clause else return []
  if spelling is :ending(_) { fail line.error(:ending_with_conditions) }
  parse_conditions(text, line)
}

type Spelling = plain(Text) | split(Text, Text) | ending(Text)

fn Spelling.parse(text: Str) -> Spelling? {
  if are_word_chars(text) { return :plain(text) }
  if text.strip_prefix("-") is some(letters) and are_word_chars(letters) { return :ending(letters) }

  (before, some(after)) = text.cut('_') else return none
  if are_word_chars(before) and are_word_chars(after) { :split(before, after) } else { none }
}
