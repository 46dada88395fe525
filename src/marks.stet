// What a word's marks do. They're its hyphens, periods and apostrophes.
import unicode
import ./characters { is_joiner, is_mark }

pub fn is_joined(spelling: Str) -> Bool { bare_parts(spelling).size > 1 }

// Returns the parts that hyphens and periods join, without the apostrophes at their ends.
pub fn bare_parts(spelling: Str) -> List<Str> {
  unicode.split_where(spelling, is_joiner)
    .map(part => part.trim_chars("'"))
    .filter(part => not part.is_empty())
}

// Returns the spellings under which a word may be listed: without the marks around it, and then
// with the nearest on either side or both.
pub fn forms(written: Str) -> List<Text> {
  (before, rest) = unicode.split_prefix_where(written, is_mark)
  (core, after) = unicode.split_suffix_where(rest, is_mark)
  (opening, closing) = (before.last_bytes(1), after.first_bytes(1))
  [core, core + closing, opening + core, opening + core + closing]
}

// Returns what patterns have to account for in a word, which for yo-yo is yoyo. An apostrophe
// stays unless it's at an end.
pub fn to_sound_out(spelling: Str) -> Text {
  claim never panics

  spelling.trim_chars("'").replace("-", "").replace(".", "")
}

// Returns how many bytes of `to_sound_out` come before each hyphen or period.
pub fn breaks(spelling: Str) -> List<Size> {
  claim never panics

  var found = List<Size>()
  for at, byte in spelling.trim_chars("'").bytes {
    if is_joiner(Char(byte)) { found.push(at - found.size) }
  }

  found
}

// The spelling is the base, apart from hyphens, periods and an apostrophe that opens it. The marks
// are written out, and not taken from `is_joiner`, so that a slip there can't change this too.
pub spec fn has_letters_of(spelling: [u8], base: [u8]) -> Bool {
  unjoined(spelling) == unjoined(base) or unjoined(spelling) == ['\''] + unjoined(base)
}

spec fn unjoined(spelling: [u8]) -> [u8] { spelling.filter(byte => byte != '-' and byte != '.') }

// Returns the spellings under which a base of this word may be listed: its bare letters, or a
// joined word's marks in the same places. So zig-zagged may come from zigzag or from zig-zag.
pub fn base_spellings(base: Str, word: Str) -> List<Text> {
  claim never panics
  claim result.has(base)
  claim every spelling in result { has_letters_of(spelling.bytes, base.bytes) }

  var spellings: List<Text> = [base]
  if not is_joined(word) { return spellings }

  // The letters are taken from the base, since an ending may have changed the last one.
  var marked = "", unwritten = base
  for c in word.chars {
    invariant has_letters_of(marked.bytes + unwritten.bytes, base.bytes)
    invariant if marked.is_empty() { unwritten == base }
    invariant every spelling in spellings { has_letters_of(spelling.bytes, base.bytes) }

    if is_joiner(c) or (c == '\'' and marked.is_empty()) {
      marked.push_char(c)
    } else if unwritten.next_char() is some(letter) {
      marked.push_char(letter)
    }

    // A mark after its last letter may be the base's, as in o.k.'d, or not, as in x-ray-ed.
    if unwritten.is_empty() { spellings.push_unique(marked) }
  }

  spellings
}
