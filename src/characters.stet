// Sorts characters by what they can be in a word.
import unicode

// The character can be part of a word, so a pattern may be spelled with it. Digits are included,
// since a student has to read a numeral too.
pub fn is_word_char(c: Char) -> Bool {
  c == '\'' or is_letter(c) or unicode.is_digit(c) or is_accent(c)
}

pub fn are_word_chars(text: Str) -> Bool { not text.is_empty() and text.chars.all(is_word_char) }

// A sign that's read aloud counts as a letter, and so does whatever stands for a lost one.
pub fn is_letter(c: Char) -> Bool {
  unicode.is_letter(c) or is_read_aloud(c) or is_lost_letter(c)
}

fn is_read_aloud(symbol: Char) -> Bool {
  match symbol {
    '&' | '@' | '%' | '‰' | '°' | '§' => true
    '<' | '>' | '|' | '~' => false  // In a story, these are layout and not mathematics.
    else => unicode.category(symbol) is :currency_symbol | :math_symbol
  }
}

// A wrong encoding, or a copy from a PDF, leaves one of these where a letter was.
fn is_lost_letter(c: Char) -> Bool { c == '\u{fffd}' or unicode.category(c) is :private_use }

pub fn is_accent(c: Char) -> Bool { unicode.category(c) is :nonspacing_mark | :spacing_mark }

pub fn is_invisible(c: Char) -> Bool { unicode.is_default_ignorable(c) }

// These join the parts of a word such as yo-yo or a.m.
pub fn is_joiner(c: Char) -> Bool { c is '-' | '.' }

pub fn is_mark(c: Char) -> Bool { c == '\'' or is_joiner(c) }

pub fn is_vowel(letter: u8) -> Bool { letter is 'a' | 'e' | 'i' | 'o' | 'u' | 'y' }

pub fn is_consonant(letter: u8) -> Bool { letter is 'a'..='z' and not is_vowel(letter) }
