// Runs the command on a course whose patterns have more conditions.
import server/scenarios { run_command, write_file }
import ../main {
  add_lines, add_words, contents_of, frustration, irregular_heading, judged, obstacle_lines,
  out_of_place_heading, ready, refusal, sample_command, with_sample,
}

const words_for_conditions = """
  for         F AO1 R
  fork        F AO1 R K
  old         OW1 L D
  robot       R OW1 B AA2 T
  most        M OW1 S T
  rabbit      R AE1 B IH0 T
  name        N EY1 M
  named       N EY1 M D
  race        R EY1 S
  racing      R EY1 S IH0 NG
  knot        N AA1 T
  slip-knot   S L IH1 P N AA2 T
  slipknot    S L IH1 P N AA2 T
  costar      K OW1 S T AA2 R
  co-starred  K OW1 S T AA2 R D
  """

// The sample's own conditions are on short-o and quiet-b. This gives it four more, and a lesson.
fn add_conditions() {
  restrict("open-o o OW", to: "before [end] [consonant][vowel]")
  restrict("long-a a_e EY", to: "before [end]")
  add_lines("course/patterns.txt", "soft-c c S when before e i y")
  add_lines("course/patterns.txt", "quiet-k k silent when after [start], before n")
  add_lines("course/lessons.txt", "Soft c and kn: soft-c quiet-k")
  add_words(words_for_conditions)
}

// The sample has to have exactly one line for the pattern, however it's spaced.
fn restrict(pattern: Str, to: Str) {
  var lines = contents_of("course/patterns.txt").lines().map(line => line.words().list().join(" "))
  expect lines.count(line => line == pattern) == 1
  for edit line in lines {
    if line == pattern { line.add(" when {to}") }
  }

  write_file("course/patterns.txt", lines.join("\n") + "\n")
}

test "the added conditions leave the sample story's report as it was" with scenarios {
  with_sample(() => {
    before = run_command(sample_command)
    add_conditions()
    expect run_command(sample_command) == before
  })
}

test "a story with fork and for waits for Bossy r" with scenarios {
  with_sample(() => {
    add_conditions()
    text = judged("His dog got a fork for Jake.", "--through 7 --explain", sight: "a")
    expect text.starts_with(frustration(5, 7))
    expect obstacle_lines(text) == ["or (lesson 11) blocks 2 words"]
    expect text.contains("blocks 2 words\n  fork, for\n") and text.contains("Best next: lesson 11 ")
    expect judged("His dog got a fork for Jake.", "--through 11 --explain", sight: "a")
      .starts_with(ready(7))
  })
}

test "rabbit doesn't pass by the silent b of crumb, and has its own heading" with scenarios {
  with_sample(() => {
    add_conditions()
    text = judged("crumb crumbs rabbit said", "--through 12 --explain")
    expect text.starts_with(frustration(2, 4)) and text.contains(" 2  irregular\n")
    expect text.contains("{irregular_heading}\n  said\n\n{out_of_place_heading}\n  rabbit\n\n")
    expect text.contains("\nrabbit  out of place  r=R  a=AE  b=B  b=silent!  i=IH  t=T\n")

    known = judged("crumb crumbs rabbit said", "--through 12 --explain", sight: "rabbit")
    expect known.starts_with(frustration(3, 4)) and not known.contains("out of place")
  })
}

test "the words that are out of place come before the unknown ones" with scenarios {
  with_sample(() => {
    add_conditions()
    expect judged("Giles rabbit rabbit", "--through 0 --explain")
      .contains("{out_of_place_heading}\n  rabbit×2\n\nUnknown, since")
  })
}

test "another line for a pattern lets in the word that was out of place" with scenarios {
  with_sample(() => {
    add_conditions()
    text = judged("robot old most", "--through 8 --explain")
    expect text.starts_with(frustration(1, 3))
    expect obstacle_lines(text) == ["old (lesson 12) blocks 1 word"]
    expect text.lines().last_items(3) == [
      "robot  decodable     r=R  o=OW  b=B  o=AA  t=T",
      "old    needs old     old=OW+L+D",
      "most   out of place  m=M  o=OW!  s=S  t=T",
    ]

    add_lines("course/patterns.txt", "open-o o OW when before st[end]")
    later = judged("robot old most", "--through 8 --explain")
    expect later.starts_with(frustration(2, 3))
    expect later.contains("\nrobot  decodable") and later.contains("\nmost   decodable")
  })
}

test "conditions see the base of named and racing" with scenarios {
  with_sample(() => {
    add_conditions()
    early = judged("name named", "--through 7 --explain")
    expect early.contains("\nname   decodable") and early.contains("\nnamed  needs drop-e  ")
    expect obstacle_lines(early) == ["drop-e (lesson 9) blocks 1 word"]
    expect obstacle_lines(judged("race racing", "--through 12 --explain"))
      == ["soft-c (lesson 13) blocks 2 words"]
    expect judged("name named race racing", "--through 13 --explain").contains(" 4  decodable\n")
  })
}

test "a hyphen is an end and a start, even in a base that's listed without it" with scenarios {
  with_sample(() => {
    add_conditions()
    text = judged("knot slip-knot slipknot co-starred costar", "--through 13 --explain")
    expect text.contains("Readable: 3 of 5 words (60%)\n  3  decodable\n")
    expect text.contains("{out_of_place_heading}\n  slipknot, costar\n")
  })
}

test "a mistake in a condition is reported with its file and line" with scenarios {
  incomplete = "expected before, after, not before or not after, and then choices"
  no_choice = "isn't a choice, as in: before e [vowel]r s[end], after [start][consonant]"
  (line, message) = each<(Str, Text)>(
    ("-ed -ed T when after k", "an ending can't have conditions"),
    ("soft-g g when before e", "expected a name, a spelling and its sounds, as in: long-a a_e EY"),
    ("soft-g g JH when", incomplete),
    ("soft-g g JH when before e,", incomplete),
    ("soft-g g JH when not before", incomplete),
    ("soft-g g JH when near e", incomplete),
    (
      "soft-g g JH when after d before e",
      "before can't be a choice, and conditions are parted by commas",
    ),
    ("soft-g g JH when after [end]", "[end] {no_choice}"),
    ("soft-g g JH when before [end]e", "[end]e {no_choice}"),
    ("soft-g g JH when before [vowels]", "[vowels] {no_choice}"),
  )
  with_sample(() => {
    add_conditions()
    add_lines("course/patterns.txt", line)
    number = contents_of("course/patterns.txt").lines().size
    expect run_command("--course course --through 1 story.txt")
      == refusal(1, "patterns.txt, line {number}: {message}")
  })
}
