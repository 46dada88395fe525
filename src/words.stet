// Finds the words in a text, and puts them in the one form in which spellings are compared.
import unicode
import ./source

// Returns the text in lower case, with plain apostrophes, ligatures written out, and nothing
// invisible, such as the soft hyphens that come with text from a web page.
pub fn normalize(text: Str) -> Text {
  var visible = ""
  for c in text.chars {
    if c is '’' | '‘' | '‛' | 'ʼ' | '´' | '`' | '′' {
      visible.push('\'')
    } else if c is '™' | '℠' {
      visible.push(' ')  // NFKC would spell these out as letters.
    } else if not unicode.is_default_ignorable(c) {
      visible.push_char(c)
    }
  }

  unicode.lower(unicode.nfkc(visible))
}

// Returns the text's words in order, normalized. An apostrophe at either end of a word is taken for
// a quotation mark.
pub fn split(text: Str) -> List<Text> {
  normal = normalize(text)
  var found = List<Text>()
  for run in unicode.split_where(normal, c => not is_word_char(c)) {
    word = unicode.trim_where(run, c => c == '\'')
    if not word.is_empty() { found.push(word) }
  }

  found
}

// Reads a list such as the student's sight words, in any layout, with comments.
pub fn parse_list(file: Str) -> Set<Text> {
  Set.of(source.lines(file).flat_map(line => split(line.text)))
}

// Digits and symbols are included, since a student has to read a numeral or an & too.
pub fn is_word_char(c: Char) -> Bool {
  c == '\''
    or unicode.is_letter(c)
    or unicode.is_digit(c)
    or unicode.category(c) is :nonspacing_mark | :spacing_mark
    or is_read_aloud(c)
    or is_lost_letter(c)
}

fn is_read_aloud(symbol: Char) -> Bool {
  match symbol {
    '&' | '@' | '%' | '‰' | '°' | '§' => true
    '<' | '>' | '|' | '~' => false  // In a story, these are layout and not mathematics.
    else => unicode.category(symbol) is :currency_symbol | :math_symbol
  }
}

// A wrong encoding, or a copy from a PDF, leaves one of these where a letter was.
fn is_lost_letter(c: Char) -> Bool { c == '\u{fffd}' or unicode.category(c) is :private_use }
