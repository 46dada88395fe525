// Chooses the words that would do the most for a passage, if the student knew them by sight.
import ./assessment { Assessment, Finding }
import ./band { Band }

// The most words that may be picked.
pub type PreviewLimit = Int where it >= 1

// `gain` counts running words, and `band` is the one that the passage would then get.
pub data Preview { words: List<Finding>, gain: Int, band: Band }

// The largest gain comes first, and a tie goes to the word that comes first in the passage.
pub fn choose(found: Assessment, limit: PreviewLimit) -> Preview {
  // A sight word counts only for itself, so its gain doesn't depend on the other words picked.
  var words = found.findings.filter(is_worth_previewing)
  words.sort_by_int(word => -word.count)
  words.truncate(limit)

  gain = words.sum(word => word.count)
  Preview { words, gain, band: Band.of(found.readable_count + gain, found.word_count) }
}

// An unknown word stays unknown, even if the student knows it by sight.
fn is_worth_previewing(word: Finding) -> Bool {
  word.verdict is :blocked(_, _) | :out_of_place(_) | :irregular
}
