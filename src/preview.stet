// Chooses the words that would do the most for a passage, if the student knew them by sight.
part proofs/preview

import ./assessment { Assessment, Finding }
import ./band { Band }
import ./decoding { routes_decide_readability }
import ./lexicon { Lexicon }
import ./passage { Entry, Passage, readable_total }
import ./patterns { Patterns }
import ./student { Student }

// The most words that may be picked.
pub type PreviewLimit = Int where it >= 1

// `gain` counts running words, and `band` is the one that the passage would then get.
pub data Preview { words: List<Finding>, gain: Int, band: Band }

pub spec fn Preview.spellings(self) -> [Text] { @words.map(word => word.spelling) }

// How many more running words the student could read, if they knew the chosen ones by sight.
pub spec fn gain_by_sight(choice: [Text], findings: [Finding]) -> Int {
  findings.sum(word => if choice.has(word.spelling) and would_gain(word) { word.count } else { 0 })
}

spec fn would_gain(word: Finding) -> Bool {
  not word.verdict.is_readable() and word.verdict is not :unknown
}

// Each word has one finding, and appears at least once. That's so of any passage's assessment.
pub spec fn is_tally(findings: [Finding]) -> Bool {
  findings.all_distinct(word => word.spelling) and every word in findings { word.count >= 1 }
}

// The largest gain comes first, and a tie goes to the word that comes first in the passage.
pub fn choose(found: Assessment, limit: PreviewLimit) -> Preview {
  claim result.words.size == min(limit, found.findings.count(word => would_gain(word)))
  claim every word in result.words {
    would_gain(word) and found.findings.any(each => identical(each, word))
  }

  claim result.words.sorted((a, b) => a.count > b.count)
  claim result.band == Band.of(found.readable_count + result.gain, found.word_count)
  claim if is_tally(found.findings) {
    result.words.all_distinct(word => word.spelling)
      and result.gain == gain_by_sight(result.spellings(), found.findings)
  }

  claim every choice: List<Text> {
    if is_tally(found.findings) and choice.size <= limit {
      gain_by_sight(choice, found.findings) <= result.gain
    }
  }

  // A sight word counts only for itself, so its gain doesn't depend on the other words picked.
  var words = found.findings.filter(is_worth_previewing)
  words.sort_by(word => -word.count)
  spec ranked = words
  prove ranked.sorted((a, b) => a.count > b.count)
  proof ranking_keeps_gains(found.findings, ranked)
  prove every choice: List<Text> {
    if is_tally(ranked) and choice.size <= limit {
      gain_by_sight(choice, ranked) <= ranked[..min(limit, ranked.size)].sum(word => word.count)
    }
  } by {
    no_choice_beats_the_first(choice, ranked, limit)
  }

  words.truncate(limit)
  prove if is_tally(found.findings) {
    gain_by_sight(words.map(word => word.spelling), ranked) == words.sum(word => word.count)
  } by {
    the_first_gain_their_counts(ranked, words.size)
  }

  gain = words.sum(word => word.count)
  Preview { words, gain, band: Band.of(found.readable_count + gain, found.word_count) }
}

// An unknown word stays unknown, even if the student knows it by sight.
fn is_worth_previewing(word: Finding) -> Bool {
  word.verdict is :blocked(_, _) | :out_of_place(_) | :irregular
}
