// Why the words that appear most often are the best to preview.
part of preview

proof fn ranking_keeps_gains(findings: [Finding], ranked: [Finding]) {
  spec helpful = findings.filter(word => would_gain(word))

  require is_permutation(ranked, helpful)

  claim every word in ranked {
    would_gain(word) and findings.any(each => identical(each, word))
  }

  claim if is_tally(findings) { is_tally(ranked) }
  claim every choice: List<Text> {
    gain_by_sight(choice, ranked) == gain_by_sight(choice, findings)
  }
}

proof fn the_first_gain_their_counts(ranked: [Finding], count: Int) {
  require is_tally(ranked), 0 <= count <= ranked.size, every word in ranked { would_gain(word) }
  claim gain_by_sight(ranked[..count].map(word => word.spelling), ranked)
    == ranked[..count].sum(word => word.count)
}

proof fn no_choice_beats_the_first(choice: [Text], ranked: [Finding], limit: Int) {
  require is_tally(ranked), choice.size <= limit
  require ranked.sorted((a, b) => a.count > b.count)
  claim gain_by_sight(choice, ranked) <= ranked[..min(limit, ranked.size)].sum(word => word.count)

  pigeonhole(ranked.filter(word => choice.has(word.spelling)), word => word.spelling, choice)
  the_first_are_worth_the_most(choice, ranked, limit)
}

proof fn the_first_are_worth_the_most(choice: [Text], ranked: [Finding], limit: Int) {
  require every word in ranked { word.count >= 1 }
  require ranked.sorted((a, b) => a.count > b.count)
  require ranked.count(word => choice.has(word.spelling)) <= limit
  claim gain_by_sight(choice, ranked) <= ranked[..min(limit, ranked.size)].sum(word => word.count)

  if ranked.size > limit {
    last = ranked.size - 1
    the_first_are_worth_the_most(
      choice,
      ranked[..last],
      if choice.has(ranked[last].spelling) { limit - 1 } else { limit },
    )
  }
}

// What the findings say of a choice is what the passage's words gain from it.
pub proof fn findings_tell_the_gain(
  choice: [Text],
  findings: [Finding],
  passage: Passage,
  spellings: [Text],
  student: Student,
  later: Student,
  patterns: Patterns,
  lexicon: Lexicon,
) {
  require passage.counts(spellings), passage.is_from(patterns, lexicon)
  require later.has_previewed(choice, student), findings.size == passage.entries.size
  require every at, entry in passage.entries { findings[at].is_about(entry, student) }
  require every finding in findings { finding.is_honest(student, patterns, lexicon) }

  claim is_tally(findings)
  claim readable_total(passage.entries, later)
    == readable_total(passage.entries, student) + gain_by_sight(choice, findings)

  prove every at, entry in passage.entries { stands_for(findings[at], entry, student) } by {
    routes_decide_readability(entry.word, student, patterns, lexicon)
  }
}

spec fn stands_for(finding: Finding, entry: Entry, student: Student) -> Bool {
  finding.spelling == entry.word.spelling
    and finding.count == entry.count
    and would_gain(finding)
      == (not entry.word.pronunciations.is_empty() and not entry.word.is_readable(student))
}
