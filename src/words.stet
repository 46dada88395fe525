// Finds the words in a text.
import ./lexicon { Lexicon }
import ./marks { bare_parts, forms, is_joined }
import ./runs { for_each_run }
import ./source

// Returns the text's words in order, normalized. Parts that are joined by hyphens or periods are
// one word if they're listed that way, such as yo-yo or a.m., and otherwise each is a word.
pub fn split(text: Str, lexicon: Lexicon) -> List<Text> {
  var found = List<Text>()
  for_each_run(source.all_lines(text), run => {
    if one_word(run.rejoined(lexicon), lexicon) is some(word) {
      found.push(word)
    } else {
      run.for_each_stretch(
        stretch => found.append(separate_words(stretch.rejoined(lexicon), lexicon))
      )
    }
  })

  found
}

// Reads a list such as the student's sight words, in any layout, with comments. An entry never
// stands for its parts, since knowing T-shirt isn't knowing shirt.
pub fn parse_list(file: Str, lexicon: Lexicon) -> Set<Text> {
  var found = Set<Text>()
  for_each_run(source.all_lines(file).map(source.without_comment), run => {
    if one_word(run.rejoined(lexicon), lexicon) is some(word) { found.add(word) }
  })

  found
}

// Returns none if the run has no word, or several. Marks at a word's ends are taken for punctuation
// unless it's only listed with them, as Mr. or goin' may be.
fn one_word(run: Str, lexicon: Lexicon) -> Text? {
  match bare_parts(run) {
    [] => none
    [word] => if lexicon.has(word) { word } else { listed_form(run, lexicon) else word }
    else => listed_form(run, lexicon)
  }
}

// A run that isn't listed may still have a stretch that is, such as the a.m. of a.m.-p.m.
fn separate_words(stretch: Str, lexicon: Lexicon) -> List<Text> {
  if is_joined(stretch) and listed_form(stretch, lexicon) is some(whole) { return [whole] }
  bare_parts(stretch).map(part => "{part}")
}

fn listed_form(run: Str, lexicon: Lexicon) -> Text? {
  forms(run).first_where(form => lexicon.has(form))
}
