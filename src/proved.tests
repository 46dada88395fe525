// Tries the rules on made-up courses, from the tutor's files to the printed report. That covers the
// code on both sides of the proofs, and the definitions that the claims are stated in.
import random
import ./assessment { Assessment }
import ./explanation
import ./model { Course, all_names }
import ./preview
import ./report

data Case { course: Course, taught: List<Text>, sight: List<Text>, story: List<Text> }

fn Case.new(seed: u64) -> Case {
  var rng = random.new(seed)
  var course = Course.new(edit rng)
  var story: List<Text> = ["bab"]  // It's easy to sound out, and seldom listed.
  for word in course.listings { story.grow_by(rng.below(3), word.spelling) }
  rng.shuffle(edit story)

  progress = rng.below(8)
  taught = all_names.filter(_ => rng.below(7) < progress)
  sight = story.filter(_ => rng.below(10) == 0)

  // A third of the courses have no conditions.
  for _ in 0..6 * rng.below(3) { course.add_condition(edit rng, may_copy: true) }
  Case { course, taught, sight, story }
}

fn Case.assessed(self) -> Assessment {
  rules = Patterns.parse(@course.pattern_file())
  lexicon = Lexicon.parse(@course.word_file())
  story = Passage.new(@story.join(" "), rules, lexicon)
  sight_words = words.parse_list(@sight.join("\n"), lexicon)
  student = Student { taught: Set.of(@taught), sight_words }
  assess(story, student, lessons.parse(@course.lesson_file(), rules))
}

fn Case.verdict(self, word: Str) -> Str {
  attempts = @course.attempts(word, @taught)
  if attempts.is_empty() { return "unknown" }
  if attempts.has(true) { return "decodable" }
  if @sight.has(word) { return "known by sight" }
  match @course.least_misplaced(word) {
    none => "irregular"
    some(0) => "not taught yet"
    some(_) => "out of place"
  }
}

const verdicts = ["decodable", "known by sight", "not taught yet", "irregular", "unknown"]

test "the made-up cases have every verdict, and the hard kinds of word" {
  cases = List.filled_by(100, seed => Case.new(u64(seed)))
  for verdict in verdicts[..] + ["out of place"] {
    expect cases.any(case => case.story.any(word => case.verdict(word) == verdict))
  }

  findings = cases.flat_map(case => case.assessed().findings)
  readings = findings.filter_map(found => if found.verdict is :decodable(how) { how } else { none })
  expect findings.any(finding => finding.is_ambiguous)
  expect findings.any(finding => finding.verdict is :blocked(_, needs) and needs.size >= 4)
  expect findings.any(
    found => found.verdict is :out_of_place(how) and how.alignment.misplaced.size >= 3
  )
  expect readings.any(how => how.breakdown.suffixes.size >= 3)
  expect findings.any(
    found => found.spelling.has('-')
      and found.verdict is :decodable(how) | :blocked(how, _)
      and how.breakdown.suffixes.size >= 2
  )
  expect readings.any(
    how => how.alignment.pieces.any(
      piece => piece is :split(outer, inner)
        and outer.conditions.size > 0
        and inner.conditions.size > 0
    )
  )
  for name in all_names { expect readings.any(how => how.names().has(name)) }
}

test "each verdict and printed count agrees with the model" (seed: u64) {
  case = Case.new(seed)
  found = case.assessed()
  expect found.findings.map(finding => finding.spelling) == Set.of(case.story).keys()
  for finding in found.findings {
    expect case.verdict(finding.spelling) == match finding.verdict {
      :decodable(_) => "decodable"
      :sight => "known by sight"
      :blocked(_, _) => "not taught yet"
      :out_of_place(_) => "out of place"
      :irregular => "irregular"
      :unknown => "unknown"
    }

    attempts = case.course.attempts(finding.spelling, case.taught)
    is_mixed = attempts.has(true) and attempts.has(false)
    expect finding.is_ambiguous == (is_mixed and not case.sight.has(finding.spelling))
  }

  text = report.of_passage(found)
  expected = case.story.map(word => case.verdict(word).replace("out of place", "irregular"))
  for verdict in verdicts {
    expect text.contains(" {expected.count(each => each == verdict)}  {verdict}\n")
  }

  readable = expected.count(verdict => verdict is "decodable" | "known by sight")
  expect text.contains("Readable: {readable} of {case.story.size} word")
}

test "a word that's out of place is shown with the model's fewest misplaced patterns" (seed: u64) {
  case = Case.new(seed)
  for row in explanation.of_words(case.assessed().findings).lines() {
    word = row.cut(' ').0
    is_out_of_place = case.verdict(word) == "out of place"
    expect row.contains("  out of place  ") == is_out_of_place
    expect row.count("!") == if is_out_of_place { case.course.least_misplaced(word) } else { 0 }
  }
}

test "the named lesson and its words agree with the model" (seed: u64) {
  case = Case.new(seed)
  blocked = case.story.filter(word => case.verdict(word) == "not taught yet")
  var expected: (Int, Int, List<Text>)? = none
  for at, names in case.course.lessons {
    unlocked = blocked.filter(word => case.course.attempts(word, case.taught + names).has(true))
    if unlocked.size > (expected?.1 else 0) {
      expected = (at + 1, unlocked.size, Set.of(unlocked).keys())
    }
  }

  expect case.assessed().suggestion.map(best => (best.number, best.gain, best.words)) == expected
}

// Reads a list such as "cake×3, jake", and leaves out the counts.
fn printed_words(list: Str) -> List<Text> {
  list.words().map(item => "{item.trim_suffix(",").cut_text("×").0}")
}

// Reads a report as the tutor would, and returns the obstacles that each word is printed under.
fn printed_obstacles(text: Str) -> Map<Text, List<Text>> {
  var found = Map<Text, List<Text>>(), obstacle: Str? = none
  for line in text.lines() {
    if not line.starts_with("  ") {
      obstacle = line.strip_prefix("Obstacle: ").map(rest => rest.cut(' ').0)
    } else if obstacle is some(name) {
      for word in printed_words(line) { found.get_or_insert(word, []).push(name) }
    }
  }

  found
}

test "teaching the obstacles that are printed for a word unlocks it" (seed: u64) {
  case = Case.new(seed)
  printed = printed_obstacles(report.of_passage(case.assessed()))
  for word in case.story {
    expect printed.has(word) == (case.verdict(word) == "not taught yet")
  }

  for word, names in printed {
    expect not names.any(name => case.taught.has(name))
    expect case.course.attempts(word, case.taught + names).has(true)
  }
}

test "a word stays blocked until the last of its printed obstacles is taught" (seed: u64) {
  case = Case.new(seed)
  for word, names in printed_obstacles(report.of_passage(case.assessed())) {
    for last in names {
      others = names.filter(name => name != last)
      expect not case.course.attempts(word, case.taught + others).has(true)
    }
  }
}

test "a word's printed obstacles end at the very lesson that unlocks it" (seed: u64) {
  case = Case.new(seed)
  for word, names in printed_obstacles(report.of_passage(case.assessed())) {
    var taught = copy case.taught
    for lesson in case.course.lessons {
      taught += lesson
      expect names.all(name => taught.has(name)) == case.course.attempts(word, taught).has(true)
    }
  }
}

fn Case.readable_words(self) -> Set<Text> {
  found = @assessed().findings.filter(finding => finding.verdict.is_readable())
  Set.of(found.map(finding => finding.spelling))
}

test "a new condition makes no word readable, and a new line makes none unreadable" (seed: u64) {
  case = Case.new(seed)
  readable = case.readable_words()
  var rng = random.new(~seed), tighter = copy case
  for _ in 0..3 { tighter.course.add_condition(edit rng, may_copy: false) }
  expect readable.has_all(tighter.readable_words())

  // The changed lines come first, and the old ones are alternatives to them.
  tighter.course.rules += case.course.rules
  expect tighter.readable_words() == readable
}

fn Case.can_read(self, word: Str) -> Bool { @verdict(word) is "decodable" | "known by sight" }

fn Case.gain_of(self, word: Str) -> Int {
  later = Case { ..self, sight: @sight + [word] }
  if later.can_read(word) and not @can_read(word) { @story.count(each => each == word) } else { 0 }
}

// Tries each word among the sight words, and then picks the best that's left, one at a time.
fn Case.previewed(self, limit: Int) -> List<Text> {
  var gains = Set.of(@story).map(word => (word, @gain_of(word))), picked = List<Text>()
  while picked.size < limit {
    most = gains.map(((_, gain)) => gain).max() else break
    at = gains.find_where(((_, gain)) => gain == most and gain > 0) else break
    picked.push(gains.remove(at).0)
  }

  picked
}

type SmallLimit = Int where 1 <= it <= 40

test "the words to preview agree with the model" (seed: u64, limit: SmallLimit) {
  case = Case.new(seed)
  expect preview.choose(case.assessed(), limit).words.map(word => word.spelling)
    == case.previewed(limit)
}

test "a preview adds one section, which tells what its words would do as sight words" (
  seed: u64,
  limit: SmallLimit,
) {
  // A made-up story always has a hard word, unless the student knows all of it by sight.
  drawn = Case.new(seed)
  case = Case { ..drawn, sight: if each(false, true) { drawn.story } else { drawn.sight } }
  found = case.assessed()
  var sections = report.of_passage(found, preview.choose(found, limit))
    .split_text("\n\n")
    .map(text => "{text.trim_end()}")
  added = sections.remove(if found.band is :ready { 1 } else { 2 })
  expect sections.join("\n\n") + "\n" == report.of_passage(found)

  (heading, some(items)) = added.cut('\n') else {
    expect added == "No word to preview."
    expect Case { ..case, sight: case.story }.assessed().readable_count == found.readable_count
    return
  }

  picked = printed_words(items)
  later = Case { ..case, sight: case.sight + picked }.assessed()
  gain = (later.readable_count - found.readable_count).with_noun("word")
  share = later.readable_count * 100 / later.word_count
  expect heading == "Preview these to gain {gain}, and reach {share}% ({later.band.name})"
}
