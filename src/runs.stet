// Cuts a text into runs, and puts back together the words that are wrapped at a line's end.
import unicode
import ./characters { is_accent, is_invisible, is_joiner, is_letter, is_word_char }
import ./lexicon { Lexicon }
import ./marks
import ./normal_form { plain_form }

const soft_hyphen = '\u{ad}'

// This stands for a hyphen at a wrap, until the whole word can be looked up. It can't be mistaken
// for any of the text's own characters, since normalizing leaves no soft hyphens.
const open_hyphen = soft_hyphen

// A piece of the normalized text that has only word characters, hyphens, periods and open hyphens.
// Other modules can only read it by `rejoined`, so they never meet an open hyphen.
pub type Run { text: Str }

pub fn for_each_run(lines: [Str], visit: fn(Run)) {
  // A dash or an ellipsis never joins two words.
  spaced = on_one_line(lines).replace("--", " ").replace("..", ". ")
  for text in unicode.split_where(spaced, c => not is_in_run(c)) { visit(Run { text }) }
}

fn is_in_run(c: Char) -> Bool { is_word_char(c) or is_joiner(c) or c == open_hyphen }

// Cuts the run wherever a period is beside a hyphen, as in a.m.-p.m.
pub fn Run.for_each_stretch(self, visit: fn(Run)) {
  spaced = @text.replace(".-", ". ").replace("-.", " ")
  for text in spaced.words() { visit(Run { text }) }
}

// Keeps the open hyphens that the whole run is listed with, and drops the others. If it's listed in
// several such ways, the one with the most parts wins, and then the one that's listed first.
pub fn Run.rejoined(self, lexicon: Lexicon) -> Text {
  if not @text.chars.any(c => c == open_hyphen) { return @text }

  hyphenated = marks.forms(@text).flat_map(form => {
    pieces = unicode.split_where(form, c => c == open_hyphen)
    lexicon.hyphenations(pieces.join("")).filter(listed => has_hyphens_between(listed, pieces))
  })

  hyphenated.max_by(listed => marks.bare_parts(listed).size)
    else unicode.split_where(@text, c => c == open_hyphen).join("")
}

// Returns true if the spelling is just these pieces, with a hyphen in one or more of the gaps.
fn has_hyphens_between(spelling: Str, pieces: [Str]) -> Bool {
  var rest = spelling
  for at, piece in pieces {
    if at > 0 { rest = rest.trim_prefix("-") }
    rest = rest.strip_prefix(piece) else return false
  }

  rest.is_empty() and spelling != pieces.join("")
}

type LineEnd = hyphen | soft_hyphen | other

// Returns the lines as one, normalized. The two steps of `normalize` are taken apart here. Each
// line needs its plain form first, to tell whether it ends in a hyphen. Case comes last, since a
// Greek sigma is written otherwise at a word's end, which a wrap isn't.
fn on_one_line(lines: [Str]) -> Text {
  var text = "", last_end = LineEnd.other
  for line in lines {
    plain = plain_form(mark_lost_letters(line))
    shown = unicode.trim(plain)
    if last_end is :other or not begins_with_letter(shown) {
      text.push(' ')
    } else if last_end is :hyphen {
      text.truncate(text.size - "-".size)
      text.push_char(open_hyphen)
    }

    text.add(shown)
    last_end = line_end(line, shown)
  }

  unicode.lower(text)
}

// A hyphen counts only if it comes right after a letter.
fn line_end(line: Str, shown: Str) -> LineEnd {
  if shown.strip_suffix("-") is some(start) {
    return if ends_with_letter(start) { :hyphen } else { :other }
  }

  (_, blank) = unicode.split_suffix_where(line, c => c.is_space() or is_invisible(c))
  (before_spaces, _) = unicode.split_prefix_where(blank, is_invisible)
  is_soft = before_spaces.chars.any(c => c == soft_hyphen) and ends_with_letter(shown)
  if is_soft { :soft_hyphen } else { :other }
}

fn begins_with_letter(take text: Str) -> Bool { text.next_char() is some(c) and is_letter(c) }

// The letter may have accents, or an apostrophe after it, as the o of jack-o'-lantern does.
fn ends_with_letter(text: Str) -> Bool {
  var bare = unicode.split_suffix_where(text.trim_suffix("'"), is_accent).0
  bare.next_back() is some(c) and is_letter(c)
}

// A control character stands where a letter was lost, unless it's one of those that lay text out.
fn mark_lost_letters(text: Str) -> Text {
  unicode
    .split_where(text, c => unicode.category(c) is :control and not c.is_space())
    .join("\u{fffd}")
}
