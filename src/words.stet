// Finds the words in a text.
part wraps

import unicode
import ./characters { is_accent, is_invisible, is_joiner, is_letter, is_word_char }
import ./lexicon { Lexicon }
import ./marks { bare_parts, forms, is_joined }
import ./normal_form { plain_form }
import ./source

// Returns the text's words in order, normalized. Parts that are joined by hyphens or periods are
// one word if they're listed that way, such as yo-yo or a.m., and otherwise each is a word.
pub fn split(text: Str, lexicon: Lexicon) -> List<Text> {
  var found = List<Text>()
  for_each_run(source.all_lines(text), run => {
    if one_word(run, lexicon) is some(word) {
      found.push(word)
    } else {
      found.append(separate_words(run, lexicon))
    }
  })

  found
}

// Reads a list such as the student's sight words, in any layout, with comments. An entry never
// stands for its parts, since knowing T-shirt isn't knowing shirt.
pub fn parse_list(file: Str, lexicon: Lexicon) -> Set<Text> {
  var found = Set<Text>()
  for_each_run(source.all_lines(file).map(source.without_comment), run => {
    if one_word(run, lexicon) is some(word) { found.add(word) }
  })

  found
}

// A run is a stretch of the normalized text that has only letters and marks.
fn for_each_run(lines: [Str], visit: fn(Str)) {
  // A dash or an ellipsis never joins two words.
  spaced = on_one_line(lines).replace("--", " ").replace("..", ". ")
  for run in unicode.split_where(spaced, c => not is_in_run(c)) { visit(run) }
}

fn is_in_run(c: Char) -> Bool { is_word_char(c) or is_joiner(c) or c == open_hyphen }

// Returns none if the run has no word, or several. Marks at a word's ends are taken for punctuation
// unless it's only listed with them, as Mr. or goin' may be.
fn one_word(written: Str, lexicon: Lexicon) -> Text? {
  run = rejoined(written, lexicon)
  match bare_parts(run) {
    [] => none
    [word] => if lexicon.has(word) { word } else { listed_form(run, lexicon) else word }
    else => listed_form(run, lexicon)
  }
}

// Parts a run that isn't listed. Two marks in a row may still end a word that is, as in a.m.-p.m.
fn separate_words(run: Str, lexicon: Lexicon) -> List<Text> {
  var found = List<Text>()
  spaced = run.replace(".-", ". ").replace("-.", " ")
  for written in spaced.words() {
    stretch = rejoined(written, lexicon)
    if is_joined(stretch) and listed_form(stretch, lexicon) is some(whole) {
      found.push(whole)
    } else {
      for word in bare_parts(stretch) { found.push(word) }
    }
  }

  found
}

fn listed_form(run: Str, lexicon: Lexicon) -> Text? {
  forms(run).first_where(form => lexicon.has(form))
}

// A control character stands where a letter was lost, unless it's one of those that lay text out.
fn mark_lost_letters(text: Str) -> Text {
  unicode
    .split_where(text, c => unicode.category(c) is :control and not c.is_space())
    .join("\u{fffd}")
}
