// Puts text in the one form in which spellings are compared.
import unicode
import ./characters { is_invisible }

// Returns the text in lower case, with plain apostrophes and hyphens, ligatures written out, and
// nothing invisible, such as the soft hyphens that come with text from a web page.
pub fn normalize(text: Str) -> Text { unicode.lower(plain_form(text)) }

// This is all of `normalize` but the change of case.
pub fn plain_form(text: Str) -> Text {
  var visible = ""
  for c in text.chars {
    if c is '’' | '‘' | '‛' | 'ʼ' | '´' | '`' | '′' {
      visible.push('\'')
    } else if c is '\u{2010}' | '\u{2011}' {
      visible.push('-')
    } else if c is '™' | '℠' {
      visible.push(' ')  // NFKC would spell these out as letters.
    } else if not is_invisible(c) {
      visible.push_char(c)
    }
  }

  unicode.nfkc(visible)
}
