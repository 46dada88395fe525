// Finds the words in a text, and puts them in the one form in which spellings are compared.
part wraps

import unicode
import ./characters { is_accent, is_invisible, is_joiner, is_letter, is_mark, is_word_char }
import ./lexicon { Lexicon }
import ./source

// Returns the text in lower case, with plain apostrophes and hyphens, ligatures written out, and
// nothing invisible, such as the soft hyphens that come with text from a web page.
pub fn normalize(text: Str) -> Text { unicode.lower(plain_form(text)) }

fn plain_form(text: Str) -> Text {
  var visible = ""
  for c in text.chars {
    if c is '’' | '‘' | '‛' | 'ʼ' | '´' | '`' | '′' {
      visible.push('\'')
    } else if c is '\u{2010}' | '\u{2011}' {
      visible.push('-')
    } else if c is '™' | '℠' {
      visible.push(' ')  // NFKC would spell these out as letters.
    } else if not is_invisible(c) {
      visible.push_char(c)
    }
  }

  unicode.nfkc(visible)
}

// Returns the text's words in order, normalized. Parts that are joined by hyphens or periods are
// one word if they're listed that way, such as yo-yo or a.m., and otherwise each is a word.
pub fn split(text: Str, lexicon: Lexicon) -> List<Text> {
  var found = List<Text>()
  for_each_run(source.all_lines(text), run => {
    if one_word(run, lexicon) is some(word) {
      found.push(word)
    } else {
      found.append(separate_words(run, lexicon))
    }
  })

  found
}

// Reads a list such as the student's sight words, in any layout, with comments. An entry never
// stands for its parts, since knowing T-shirt isn't knowing shirt.
pub fn parse_list(file: Str, lexicon: Lexicon) -> Set<Text> {
  var found = Set<Text>()
  for_each_run(source.all_lines(file).map(source.without_comment), run => {
    if one_word(run, lexicon) is some(word) { found.add(word) }
  })

  found
}

// Returns what patterns have to account for in a word, which for yo-yo is yoyo.
pub fn letters(spelling: Str) -> Text {
  claim never panics

  spelling.trim_chars("'").replace("-", "").replace(".", "")
}

// Returns how many bytes of a word's letters come before each hyphen or period.
pub fn breaks(spelling: Str) -> List<Size> {
  claim never panics

  var found = List<Size>()
  for at, byte in spelling.trim_chars("'").bytes {
    if is_joiner(Char(byte)) { found.push(at - found.size) }
  }

  found
}

// The spelling is the base, apart from hyphens, periods and an apostrophe that opens it. The marks
// are written out, and not taken from `is_joiner`, so that a slip there can't change this too.
pub spec fn has_letters_of(spelling: [u8], base: [u8]) -> Bool {
  unjoined(spelling) == unjoined(base) or unjoined(spelling) == ['\''] + unjoined(base)
}

spec fn unjoined(spelling: [u8]) -> [u8] { spelling.filter(byte => byte != '-' and byte != '.') }

// Returns the spellings under which a base of this word may be listed: its bare letters, or a
// joined word's marks in the same places. So zig-zagged may come from zigzag or from zig-zag.
pub fn base_spellings(base: Str, word: Str) -> List<Text> {
  claim never panics
  claim result.has(base)
  claim every spelling in result { has_letters_of(spelling.bytes, base.bytes) }

  var spellings: List<Text> = [base]
  if not is_joined(word) { return spellings }

  // The letters are taken from the base, since an ending may have changed the last one.
  var marked = "", unwritten = base
  for c in word.chars {
    invariant has_letters_of(marked.bytes + unwritten.bytes, base.bytes)
    invariant if marked.is_empty() { unwritten == base }
    invariant every spelling in spellings { has_letters_of(spelling.bytes, base.bytes) }

    if is_joiner(c) or (c == '\'' and marked.is_empty()) {
      marked.push_char(c)
    } else if unwritten.next_char() is some(letter) {
      marked.push_char(letter)
    }

    // A mark after its last letter may be the base's, as in o.k.'d, or not, as in x-ray-ed.
    if unwritten.is_empty() { spellings.push_unique(marked) }
  }

  spellings
}

// A run is a stretch of the normalized text that has only letters and marks.
fn for_each_run(lines: [Str], visit: fn(Str)) {
  // A dash or an ellipsis never joins two words.
  spaced = on_one_line(lines).replace("--", " ").replace("..", ". ")
  for run in unicode.split_where(spaced, c => not is_in_run(c)) { visit(run) }
}

fn is_in_run(c: Char) -> Bool { is_word_char(c) or is_joiner(c) or c == open_hyphen }

// Returns none if the run has no word, or several. Marks at a word's ends are taken for punctuation
// unless it's only listed with them, as Mr. or goin' may be.
fn one_word(written: Str, lexicon: Lexicon) -> Text? {
  run = rejoined(written, lexicon)
  match bare_words(run) {
    [] => none
    [word] => if lexicon.has(word) { word } else { listed_form(run, lexicon) else word }
    else => listed_form(run, lexicon)
  }
}

// Parts a run that isn't listed. Two marks in a row may still end a word that is, as in a.m.-p.m.
fn separate_words(run: Str, lexicon: Lexicon) -> List<Text> {
  var found = List<Text>()
  spaced = run.replace(".-", ". ").replace("-.", " ")
  for written in spaced.words() {
    stretch = rejoined(written, lexicon)
    if is_joined(stretch) and listed_form(stretch, lexicon) is some(whole) {
      found.push(whole)
    } else {
      for word in bare_words(stretch) { found.push(word) }
    }
  }

  found
}

fn is_joined(run: Str) -> Bool { bare_words(run).size > 1 }

fn bare_words(run: Str) -> List<Str> {
  unicode.split_where(run, is_joiner)
    .map(word => word.trim_chars("'"))
    .filter(word => not word.is_empty())
}

fn listed_form(run: Str, lexicon: Lexicon) -> Text? {
  forms(run).first_where(form => lexicon.has(form))
}

// Returns the run without the marks around it, and then with the nearest on either side or both.
fn forms(run: Str) -> List<Text> {
  (before, rest) = unicode.split_prefix_where(run, is_mark)
  (core, after) = unicode.split_suffix_where(rest, is_mark)
  (opening, closing) = (before.last_bytes(1), after.first_bytes(1))
  [core, core + closing, opening + core, opening + core + closing]
}

// A control character stands where a letter was lost, unless it's one of those that lay text out.
fn mark_lost_letters(text: Str) -> Text {
  unicode
    .split_where(text, c => unicode.category(c) is :control and not c.is_space())
    .join("\u{fffd}")
}
