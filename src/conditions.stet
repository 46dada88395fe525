// Says where in a word a pattern applies.
import unicode
import ./characters { are_word_chars, is_consonant, is_vowel }
import ./marks
import ./normal_form { normalize }
import ./source { Line }

// It holds if the letters on one side of a pattern fit any choice, or if it's negated, none.
pub data Condition { side: Side, is_negated: Bool, choices: List<Choice> }

// The pattern stands before the choice, or after it.
pub type Side = before | after

// `reaches_edge` stands for a `before` choice's [end], or an `after` choice's [start].
pub data Choice { slots: List<Slot>, reaches_edge: Bool }

// What one byte of the word has to be. A letter outside ASCII takes several.
pub type Slot = exactly(u8) | vowel | consonant

// What conditions see of a base: its letters, and the places among them that have a hyphen or a
// period. Each such break is an end and a start.
pub data Context { letters: Text, breaks: List<Size> }

// Reads what follows a line's `when`, such as "after m, not before e [vowel][end]".
pub fn parse_conditions(text: Str, line: Line) -> List<Frozen<Condition>> {
  var found = List<Frozen<Condition>>()
  for written in text.split(',') { found.push(Frozen.of(Condition.parse(written, line))) }
  found
}

fn Condition.parse(text: Str, line: Line) -> Condition {
  fields = unicode.words(text)
  is_negated = fields.first() == "not"
  rest = if is_negated { fields[1..] } else { fields[..] }
  [keyword, _, ..] = rest else fail line.error(:incomplete_condition)
  side = Side.from_name(keyword) else fail line.error(:incomplete_condition)

  var choices = List<Choice>()
  for written in rest[1..] {
    // This is how a forgotten comma shows.
    if normalize(written) is "when" | "not" | "before" | "after" {
      fail line.error(:reserved_choice(written))
    }

    choices.push(Choice.parse(written, side) else fail line.error(:bad_choice(written)))
  }

  Condition { side, is_negated, choices }
}

fn Choice.parse(text: Str, side: Side) -> Choice? {
  without_edge = match side {
    :before => text.strip_suffix("[end]")
    :after => text.strip_prefix("[start]")
  }

  var slots = List<Slot>(), rest = without_edge else text
  while not rest.is_empty() {
    if rest.strip_prefix("[vowel]") is some(others) {
      slots.push(:vowel)
      rest = others
    } else if rest.strip_prefix("[consonant]") is some(others) {
      slots.push(:consonant)
      rest = others
    } else {
      (written, others) = unicode.split_prefix_where(rest, c => c != '[')
      letters = normalize(written)
      if not are_word_chars(letters) { return none }
      for byte in letters.bytes { slots.push(:exactly(byte)) }
      rest = others
    }
  }

  Choice { slots, reaches_edge: without_edge is not none }
}

// The base has the word's breaks, however it's listed. With no endings, it's the word's letters.
pub fn Context.of(base: Str, word: Str) -> Context {
  claim never panics

  Context { letters: base.trim_end_chars("'"), breaks: marks.breaks(word) }
}

// What it means for a pattern to be in place, when its letters are at `from..to`.
pub spec fn Context.allows(self, conditions: [Frozen<Condition>], from: Int, to: Int) -> Bool {
  opaque
  every condition in conditions { @meets(condition, from, to) }
}

spec fn Context.meets(self, condition: Condition, from: Int, to: Int) -> Bool {
  // A pattern reaches past the letters if it has an apostrophe that ends the base.
  is_found = match condition.side {
    :before => any choice in condition.choices { @goes_on_with(choice, min(to, @letters.size)) }
    :after => any choice in condition.choices { @leads_up_with(choice, min(from, @letters.size)) }
  }

  is_found != condition.is_negated
}

spec fn Context.goes_on_with(self, choice: Choice, from: Int) -> Bool {
  to = from + choice.slots.size
  @has_at(choice.slots, from)
    and every at in @breaks { not (from <= at < to) }
    and (not choice.reaches_edge or to == @letters.size or @breaks.any(at => at == to))
}

spec fn Context.leads_up_with(self, choice: Choice, to: Int) -> Bool {
  from = to - choice.slots.size
  @has_at(choice.slots, from)
    and every at in @breaks { not (from < at <= to) }
    and (not choice.reaches_edge or from == 0 or @breaks.any(at => at == from))
}

spec fn Context.has_at(self, slots: [Slot], from: Int) -> Bool {
  0 <= from <= @letters.size - slots.size
    and every at, slot in slots { slot.stands_for(@letters[from + at]) }
}

// The letters are written out, and not taken from `is_vowel`, so that a slip there can't change
// this too.
spec fn Slot.stands_for(self, byte: u8) -> Bool {
  match self {
    :exactly(wanted) => byte == wanted
    :vowel => byte is 'a' | 'e' | 'i' | 'o' | 'u' | 'y'
    :consonant => byte is 'b'..='d' | 'f'..='h' | 'j'..='n' | 'p'..='t' | 'v'..='x' | 'z'
  }
}

// Returns true if all the conditions hold for a pattern whose letters are at `from..to`.
pub fn all_hold(conditions: [Frozen<Condition>], context: Context, from: Size, to: Size) -> Bool {
  claim result == context.allows(conditions, from, to)

  conditions.all(condition => condition.holds(context, from, to))
}

fn Condition.holds(self, context: Context, from: Size, to: Size) -> Bool {
  claim result == context.meets(self, from, to)

  size = context.letters.size
  is_found = match @side {
    :before => @choices.any(choice => choice.begins_at(min(to, size), context))
    :after => @choices.any(choice => choice.ends_at(min(from, size), context))
  }

  is_found != @is_negated
}

fn Choice.begins_at(self, from: Size, context: Context) -> Bool {
  claim result == context.goes_on_with(self, from)

  to = from + @slots.size
  end = context.end_from(from)
  to <= end and (to == end or not @reaches_edge) and @fits(context.letters.bytes[from..to])
}

fn Choice.ends_at(self, to: Size, context: Context) -> Bool {
  claim result == context.leads_up_with(self, to)

  from = to - @slots.size
  start = context.start_from(to)
  from >= start and (from == start or not @reaches_edge) and @fits(context.letters.bytes[from..to])
}

// Returns the nearest end that's here or further on.
fn Context.end_from(self, here: Size) -> Size {
  claim result <= @letters.size and every at in @breaks { not (here <= at < result) }
  claim result == @letters.size or (here <= result and @breaks.has(result))

  var end = @letters.size
  for at in @breaks {
    if here <= at < end { end = at }
  }

  end
}

// Returns the nearest start that's here or further back.
fn Context.start_from(self, here: Size) -> Size {
  claim result <= here and every at in @breaks { not (result < at <= here) }
  claim result == 0 or @breaks.has(result)

  var start = 0
  for at in @breaks {
    if start < at <= here { start = at }
  }

  start
}

fn Choice.fits(self, letters: [u8]) -> Bool {
  require letters.size == @slots.size

  for at, slot in @slots {
    is_match = match slot {
      :exactly(byte) => letters[at] == byte
      :vowel => is_vowel(letters[at])
      :consonant => is_consonant(letters[at])
    }

    if not is_match { return false }
  }

  true
}
