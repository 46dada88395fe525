// Finds the words in a text, and puts them in the one form in which spellings are compared.
import unicode
import ./lexicon { Lexicon }
import ./source

// Returns the text in lower case, with plain apostrophes and hyphens, ligatures written out, and
// nothing invisible, such as the soft hyphens that come with text from a web page.
pub fn normalize(text: Str) -> Text {
  var visible = ""
  for c in text.chars {
    if c is '’' | '‘' | '‛' | 'ʼ' | '´' | '`' | '′' {
      visible.push('\'')
    } else if c is '\u{2010}' | '\u{2011}' {
      visible.push('-')
    } else if c is '™' | '℠' {
      visible.push(' ')  // NFKC would spell these out as letters.
    } else if not unicode.is_default_ignorable(c) {
      visible.push_char(c)
    }
  }

  unicode.lower(unicode.nfkc(visible))
}

// Returns the text's words in order, normalized. A hyphen or a period parts two words, and an
// apostrophe at either end of one is taken for a quotation mark. But if that leaves an unlisted
// word, one that's listed with its marks is kept whole, such as yo-yo, Mr. or goin'.
pub fn split(text: Str, lexicon: Lexicon) -> List<Text> {
  // A dash or an ellipsis never joins two words.
  spaced = normalize(text).replace("--", " ").replace("..", ". ")

  var found = List<Text>()
  for run in unicode.split_where(spaced, c => not (is_word_char(c) or is_joiner(c))) {
    parts = bare_words(run)
    if not parts.all(word => lexicon.has(word)) and listed_form(run, lexicon) is some(whole) {
      found.push(whole)
    } else {
      for word in parts { found.push(word) }
    }
  }

  found
}

// Reads a list such as the student's sight words, in any layout, with comments.
pub fn parse_list(file: Str, lexicon: Lexicon) -> Set<Text> {
  Set.of(source.lines(file).flat_map(line => split(line.text, lexicon)))
}

// Returns what patterns have to account for in a word, which for yo-yo is yoyo.
pub fn letters(spelling: Str) -> Text {
  claim never panics

  spelling.trim_chars("'").replace("-", "").replace(".", "")
}

fn bare_words(run: Str) -> List<Str> {
  unicode.split_where(run, is_joiner)
    .map(word => word.trim_chars("'"))
    .filter(word => not word.is_empty())
}

// Tries the run without the marks around it, and then with the nearest on either side or both.
fn listed_form(run: Str, lexicon: Lexicon) -> Text? {
  (before, rest) = unicode.split_prefix_where(run, is_mark)
  (core, after) = unicode.split_suffix_where(rest, is_mark)
  for opening in ["", before.last_bytes(1)] {
    for closing in ["", after.first_bytes(1)] {
      form = "{opening}{core}{closing}"
      if lexicon.has(form) { return form }
    }
  }

  none
}

fn is_joiner(c: Char) -> Bool { c is '-' | '.' }

fn is_mark(c: Char) -> Bool { c == '\'' or is_joiner(c) }

// Digits and symbols are included, since a student has to read a numeral or an & too.
pub fn is_word_char(c: Char) -> Bool {
  c == '\''
    or unicode.is_letter(c)
    or unicode.is_digit(c)
    or unicode.category(c) is :nonspacing_mark | :spacing_mark
    or is_read_aloud(c)
    or is_lost_letter(c)
}

fn is_read_aloud(symbol: Char) -> Bool {
  match symbol {
    '&' | '@' | '%' | '‰' | '°' | '§' => true
    '<' | '>' | '|' | '~' => false  // In a story, these are layout and not mathematics.
    else => unicode.category(symbol) is :currency_symbol | :math_symbol
  }
}

// A wrong encoding, or a copy from a PDF, leaves one of these where a letter was.
fn is_lost_letter(c: Char) -> Bool { c == '\u{fffd}' or unicode.category(c) is :private_use }
