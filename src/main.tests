// Runs the real main on a simulated machine. This file has the helpers for that, and then the tests
// of reading the command's files. The tests of each other subject are in end_to_end/.
import server/scenarios { CommandResult, read_file, run_command, write_file }
import ./helpers { assessed, tiny_lessons, tiny_patterns, tiny_words }
import ./report

const story = "Tap the mat. Tip it, Pam. Mash it!"

table Input      | path: Str                   | contents: Str {
  patterns       | "course/patterns.txt"       | tiny_patterns
  lessons        | "course/lessons.txt"        | tiny_lessons
  pronunciations | "course/pronunciations.txt" | tiny_words
  sight          | "sight"                     | "The"
  story          | "story"                     | story
}

pub fn with_tiny_course(scene: fn()) {
  files = Input.all.map(input => (input.path, input.contents.bytes))
  scenarios.run(main, autostart: false, files: files, scene)
}

const sample: [(Str, [u8])] = embed "../sample/"

// This judges the sample story, as README.md's first example does.
pub const sample_command = "--course course --sight sight.txt --through 5 story.txt"

pub fn with_sample(scene: fn()) { scenarios.run(main, autostart: false, files: sample, scene) }

fn write_course(patterns: Str, lessons: Str, words: Str) {
  write_file("course/patterns.txt", patterns)
  write_file("course/lessons.txt", lessons)
  write_file("course/pronunciations.txt", words)
}

fn write_cat_course(soft_c: Str, title: Str) {
  write_course(
    patterns: "c c K\n{soft_c} c S\na a AE\nt t T",
    lessons: "{title}: {soft_c} a t\nHard c: c",
    words: "cat K AE T",
  )
}

pub fn contents_of(path: Str) -> Text { read_file(path) else panic("the course has this file") }

pub fn add_lines(path: Str, lines: Str) { write_file(path, "{contents_of(path)}{lines}\n") }

pub fn add_words(lines: Str) { add_lines("course/pronunciations.txt", lines) }

const more_words = """
  t           T IY1
  shirt       SH ER1 T
  t-shirt     T IY1 SH ER2 T
  m           EH1 M
  a.m.        EY2 EH1 M
  hot         HH AA1 T
  hot-dog     HH AA1 T D AO2 G
  zig-zag     Z IH1 G Z AE2 G
  zig-zagged  Z IH1 G Z AE2 G D
  old         OW1 L D
  dam         D AE1 M
  """

// Gives the sample more words, and a pattern that's in no lesson.
pub fn enlarge_sample() {
  add_lines("course/patterns.txt", "am am AE M")
  add_words(more_words)
}

// Returns what the command prints for the passage, which it mustn't refuse.
pub fn judged(passage: Str, options: Str, sight: Str = "") -> Text {
  write_file("sight", sight)
  outcome = run_command("--course course --sight sight {options}", input: passage)
  expect outcome.exit_code == 0 and outcome.stderr.is_empty()
  outcome.stdout
}

pub fn refusal(exit_code: u8, message: Str) -> CommandResult {
  CommandResult { exit_code, stderr: "readable: {message}\n" }
}

// These two return how a report in that band begins.
pub fn frustration(readable: Int, total: Int) -> Text {
  "Band: frustration (too hard for now)\nReadable: {readable} of {total.with_noun("word")} "
}

pub fn ready(total: Int) -> Text {
  "Band: ready (every word can be read)\nReadable: {total} of {total.with_noun("word")} "
}

pub const irregular_heading = "Irregular, since no patterns fit"
pub const out_of_place_heading = "Irregular, since a pattern is out of place"
pub const unknown_heading = "Unknown, since the pronunciation list lacks them"

pub fn obstacle_lines(text: Str) -> List<Str> {
  text.lines().filter_map(line => line.strip_prefix("Obstacle: "))
}

test "a passage is read from a file or from standard input" with scenarios {
  expected = CommandResult { stdout: report.of_passage(assessed(story, through: 1, sight: "the")) }
  with_tiny_course(() => {
    expect run_command("--course course --through 1 --sight sight story") == expected
    expect run_command("--course course --through 1 --sight sight", input: story) == expected
  })
}

test "the alignments follow the report when they're asked for" with scenarios {
  with_tiny_course(() => {
    outcome = run_command("--course course --through 1 --explain", input: "mat")
    expect outcome.stdout.ends_with("0  unknown\n\nmat  decodable  m=M  a=AE  t=T\n")
  })
}

test "a wrong lesson, file or passage is refused" with scenarios {
  with_tiny_course(() => {
    expect run_command("--course course --through 6 story")
      == refusal(2, "there's no lesson 6 in a sequence of 5")
    expect run_command("--course course --through 1 x")
      == refusal(2, "\"x\": no such file or folder")
    expect run_command("--course course --through 1", input: "...")
      == refusal(1, "the passage has no words")
    expect run_command("--course course story").exit_code == 2
  })
}

test "a mistake in the course is reported with its file and line" with scenarios {
  with_tiny_course(() => {
    write_file("course/lessons.txt", "One: m\nTwo: zh")
    expect run_command("--course course --through 1 story")
      == refusal(1, "lessons.txt, line 2: no pattern is named zh")
  })
}

test "a pattern with a colon in its name is refused, with its line and the reason" with scenarios {
  name = each("soft:c", "u:", ":")
  reason = "a lesson would take all that comes before it for its title"
  with_tiny_course(() => {
    write_cat_course(name, title: "Soft c")
    expect run_command("--course course --through 1", input: "cat")
      == refusal(1, "patterns.txt, line 2: the name {name} can't have a colon, since {reason}")
  })
}

test "a lesson's title may have a colon" with scenarios {
  with_tiny_course(() => {
    write_cat_course("soft-c", title: "Unit 1: Soft c")
    expect judged("cat", "--through 1 --explain").starts_with(frustration(0, 1))
    expect judged("cat", "--through 2 --explain").starts_with(ready(1))
  })
}

test "a control character in a name or a title is never printed" with scenarios {
  with_tiny_course(() => {
    write_course(
      patterns: "c c K\nk k K\nlong\u{7}a a_e EY",
      lessons: "Letters: c k\nMagic\u{1b}e: long\u{7}a",
      words: "cake K EY1 K",
    )
    text = judged("cake", "--through 1 --explain")
    expect not text.has('\u{7}') and not text.has('\u{1b}')
    expect text.contains("\nBest next: lesson 2 (Magic�e) ")
    expect obstacle_lines(text) == ["long�a (lesson 2) blocks 1 word"]
    expect text.contains("\ncake  needs long�a  ")
  })
}

test "a damaged file gets a report or a refusal, and never a crash" (
  input: Input,
  position: u16,
  new_byte: u8?,
) with scenarios {
  var damaged = copy input.contents.bytes
  at = Int(position) % damaged.size
  if new_byte is some(byte) { damaged[at] = byte } else { damaged.truncate(at) }
  with_tiny_course(() => {
    write_file(input.path, damaged)
    outcome = run_command("--course course --through 1 --sight sight story")
    if outcome.exit_code == 0 {
      expect outcome.stdout.starts_with("Band: ")
    } else {
      expect outcome.exit_code is 1 | 2
      expect outcome.stdout.is_empty() and outcome.stderr.starts_with("readable: ")
    }
  })
}
