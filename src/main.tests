// These tests run the real main on a simulated machine.
import server/scenarios { CommandResult, read_file, run_command, write_file }
import ./helpers { assessed, tiny_lessons, tiny_patterns, tiny_words }
import ./report

const story = "Tap the mat. Tip it, Pam. Mash it!"

table Input      | path: Str                   | contents: Str {
  patterns       | "course/patterns.txt"       | tiny_patterns
  lessons        | "course/lessons.txt"        | tiny_lessons
  pronunciations | "course/pronunciations.txt" | tiny_words
  sight          | "sight"                     | "The"
  story          | "story"                     | story
}

fn with_tiny_course(scene: fn()) {
  files = Input.all.map(input => (input.path, input.contents.bytes))
  scenarios.run(main, autostart: false, files: files, scene)
}

const sample: [(Str, [u8])] = embed "../sample/"

// This is README.md's example, as it's run from the sample's folder.
pub const sample_command = "--course course --sight sight.txt --through 5 story.txt"

pub fn with_sample(scene: fn()) { scenarios.run(main, autostart: false, files: sample, scene) }

fn write_course(patterns: Str, lessons: Str, words: Str) {
  write_file("course/patterns.txt", patterns)
  write_file("course/lessons.txt", lessons)
  write_file("course/pronunciations.txt", words)
}

pub fn contents_of(path: Str) -> Text { read_file(path) else panic("the course has this file") }

pub fn add_lines(path: Str, lines: Str) { write_file(path, "{contents_of(path)}{lines}\n") }

pub fn add_words(lines: Str) { add_lines("course/pronunciations.txt", lines) }

const more_words = """
  t           T IY1
  shirt       SH ER1 T
  t-shirt     T IY1 SH ER2 T
  m           EH1 M
  a.m.        EY2 EH1 M
  hot         HH AA1 T
  hot-dog     HH AA1 T D AO2 G
  zig-zag     Z IH1 G Z AE2 G
  zig-zagged  Z IH1 G Z AE2 G D
  old         OW1 L D
  dam         D AE1 M
  """

// Gives the sample more words, and a pattern that's in no lesson.
pub fn enlarge_sample() {
  add_lines("course/patterns.txt", "am am AE M")
  add_words(more_words)
}

// Returns what the command prints for the passage, which it mustn't refuse.
pub fn judged(passage: Str, options: Str, sight: Str = "") -> Text {
  write_file("sight", sight)
  outcome = run_command("--course course --sight sight {options}", input: passage)
  expect outcome.exit_code == 0 and outcome.stderr.is_empty()
  outcome.stdout
}

pub fn refusal(exit_code: u8, message: Str) -> CommandResult {
  CommandResult { exit_code, stderr: "readable: {message}\n" }
}

// These two return how a report in that band begins.
pub fn frustration(readable: Int, total: Int) -> Text {
  "Band: frustration (too hard for now)\nReadable: {readable} of {total.with_noun("word")} "
}

pub fn ready(total: Int) -> Text {
  "Band: ready (every word can be read)\nReadable: {total} of {total.with_noun("word")} "
}

pub const irregular_heading = "Irregular, since no patterns fit"
pub const out_of_place_heading = "Irregular, since a pattern is out of place"
const unknown_heading = "Unknown, since the pronunciation list lacks them"

pub fn obstacle_lines(text: Str) -> List<Str> {
  text.lines().filter_map(line => line.strip_prefix("Obstacle: "))
}

test "a passage is read from a file or from standard input" with scenarios {
  expected = CommandResult { stdout: report.of_passage(assessed(story, through: 1, sight: "the")) }
  with_tiny_course(() => {
    expect run_command("--course course --through 1 --sight sight story") == expected
    expect run_command("--course course --through 1 --sight sight", input: story) == expected
  })
}

test "the alignments follow the report when they're asked for" with scenarios {
  with_tiny_course(() => {
    outcome = run_command("--course course --through 1 --explain", input: "mat")
    expect outcome.stdout.ends_with("0  unknown\n\nmat  decodable  m=M  a=AE  t=T\n")
  })
}

test "teaching the suggested lesson gives what was promised" with scenarios {
  with_tiny_course(() => {
    before = run_command("--course course --through 1", input: "tap mash mash tip").stdout
    expect before.contains("lesson 3 (Digraphs) unlocks 2 words, to reach 75%")
    after = run_command("--course course --through 1 --also 3", input: "tap mash mash tip").stdout
    expect after.contains("3 of 4 words (75%)")
  })
}

test "a wrong lesson, file or passage is refused" with scenarios {
  with_tiny_course(() => {
    expect run_command("--course course --through 6 story")
      == refusal(2, "there's no lesson 6 in a sequence of 5")
    expect run_command("--course course --through 1 x")
      == refusal(2, "\"x\": no such file or folder")
    expect run_command("--course course --through 1", input: "...")
      == refusal(1, "the passage has no words")
    expect run_command("--course course story").exit_code == 2
  })
}

test "a mistake in the course is reported with its file and line" with scenarios {
  with_tiny_course(() => {
    write_file("course/lessons.txt", "One: m\nTwo: zh")
    expect run_command("--course course --through 1 story")
      == refusal(1, "lessons.txt, line 2: no pattern is named zh")
  })
}

test "a damaged file gets a report or a refusal, and never a crash" (
  input: Input,
  position: u16,
  new_byte: u8?,
) with scenarios {
  var damaged = copy input.contents.bytes
  at = Int(position) % damaged.size
  if new_byte is some(byte) { damaged[at] = byte } else { damaged.truncate(at) }
  with_tiny_course(() => {
    write_file(input.path, damaged)
    outcome = run_command("--course course --through 1 --sight sight story")
    if outcome.exit_code == 0 {
      expect outcome.stdout.starts_with("Band: ")
    } else {
      expect outcome.exit_code is 1 | 2
      expect outcome.stdout.is_empty() and outcome.stderr.starts_with("readable: ")
    }
  })
}

test "a word that's listed with its hyphen, period or apostrophe is found" with scenarios {
  with_tiny_course(() => {
    listed = "tip-tap T IH P T AE P\nMr. M IH S T ER\n'im IH M\nmat M AE T"
    write_file("course/pronunciations.txt", listed)
    write_file("sight", "Mr.")
    input = "Tip-tap ’im, Mr. Mat."
    outcome = run_command("--course course --through 2 --sight sight --explain", input: input)
    expect outcome.stdout.lines().last_items(4) == [
      "tip-tap  decodable       t=T  i=IH  p=P  t=T  a=AE  p=P",
      "'im      decodable       i=IH  m=M",
      "mr.      known by sight",
      "mat      decodable       m=M  a=AE  t=T",
    ]
  })
}

test "a joined sight word doesn't count for its parts" with scenarios {
  with_sample(() => {
    enlarge_sample()
    text = judged("His T-shirt. His shirt.", "--through 4 --explain", sight: "T-shirt")
    expect text.starts_with(frustration(3, 4))
    expect text.contains("2  decodable\n  1  known by sight\n")
    expect text.lines().last_items(3) == [
      "his      decodable       h=HH  i=IH  s=Z",
      "t-shirt  known by sight",
      "shirt    irregular",
    ]
  })
}

test "a joined sight word that isn't listed counts for nothing" with scenarios {
  with_sample(() => {
    enlarge_sample()
    text = judged("a.m. a big-dog", "--through 0 --explain", sight: "a.m. big-dog")
    expect text.starts_with(frustration(1, 4))
    expect text.lines().last_items(4) == [
      "a.m.  known by sight",
      "a     irregular",
      "big   needs b short-i g  b=B  i=IH  g=G",
      "dog   needs d short-o g  d=D  o=AO  g=G",
    ]
  })
}

test "a listed joined word counts once, though its parts are listed too" with scenarios {
  with_sample(() => {
    enlarge_sample()
    text = judged("Hot-dog, big-dog, hot--dog.", "--through 2 --explain")
    expect text.starts_with(ready(5))
    expect text.lines().last_items(4).map(row => row.cut(' ').0) == ["hot-dog", "big", "dog", "hot"]
  })
}

test "the student knows the words of both sight files" with scenarios {
  files = each("--sight class --sight own", "--sight own --sight class")
  with_sample(() => {
    enlarge_sample()
    write_file("class", "a the")
    write_file("own", "said")
    text = run_command("--course course --through 12 {files} story.txt").stdout
    expect text.starts_with("Band: independent")
    expect text.lines()[1..7] == [
      "Readable: 43 of 44 words (97%)",
      "  34  decodable",
      "   9  known by sight",
      "   0  not taught yet",
      "   0  irregular",
      "   1  unknown",
    ]
  })
}

test "there's no report if either sight file can't be read" with scenarios {
  files = each("--sight lost --sight sight.txt", "--sight sight.txt --sight lost")
  with_sample(() => {
    enlarge_sample()
    expect run_command("--course course --through 12 {files} story.txt")
      == refusal(2, "\"lost\": no such file or folder")
  })
}

type SightWord = the | tap | mat | ship
type SightFiles = List<List<SightWord>> where it.size <= 5

test "each sight file adds its words to those of the others" (files: SightFiles) with scenarios {
  with_tiny_course(() => {
    var command = "--course course --through 0", known = Set<SightWord>()
    for at, listed in files {
      // With no line break after it, this comment would swallow a file that was joined on.
      write_file("sight{at}", listed.map(word => word.name).join(" ") + " # so far")
      command.add(" --sight sight{at}")
      known.extend(listed)
      expect run_command(command, input: "the tap mat ship").stdout
        .contains("Readable: {known.size} of 4 words")
    }
  })
}

test "a word that lesson 1 unlocks has only that lesson's obstacles" with scenarios {
  with_sample(() => {
    enlarge_sample()
    text = judged("dam", "--through 0 --explain")
    expect obstacle_lines(text) == [
      "d (lesson 1) blocks 1 word",
      "short-a (lesson 1) blocks 1 word",
      "m (lesson 1) blocks 1 word",
    ]
    expect text.lines().last() == "dam  needs d short-a m  d=D  a=AE  m=M"
  })
}

test "obstacles follow the lessons' order, even if a later one is the best next" with scenarios {
  with_sample(() => {
    enlarge_sample()
    text = judged("old", "--through 1 --explain")
    expect obstacle_lines(text) == ["open-o (lesson 8) blocks 1 word", "l (lesson 2) blocks 1 word"]
    expect text.contains("Best next: lesson 12 ")
  })
}

const leg_and_end = "leg L EH1 G\nend EH1 N D"

test "a word that's wrapped at a line's end is judged whole, listed or not" with scenarios {
  passage = "His big leg{each("-\n", "\u{ad}\n", "- \r\n ")}end."
  with_sample(() => {
    add_words(leg_and_end)
    unlisted = judged(passage, "--through 4 --explain")
    expect unlisted.starts_with(frustration(2, 3))
    expect unlisted.contains("{unknown_heading}\n  legend\n")

    add_words("legend L EH1 JH AH0 N D")
    listed = judged(passage, "--through 4 --explain")
    expect listed.starts_with(frustration(2, 3))
    expect listed.contains("{irregular_heading}\n  legend\n")
  })
}

test "a dash, a loose hyphen or a blank line wraps no word" with scenarios {
  passage = each("leg--\nend", "leg -\nend", "leg-\n\nend")
  with_sample(() => {
    add_words("{leg_and_end}\nlegend L EH1 JH AH0 N D")
    expect judged(passage, "--through 4 --explain").starts_with(ready(2))
  })
}

test "a joined sight word that's wrapped at its hyphen doesn't count for its parts" with scenarios {
  with_sample(() => {
    add_words("hot HH AA1 T\nhot-dog HH AA1 T D AO1 G")
    text = judged("hot-\ndog dog", "--through 0 --explain", sight: "hot-\ndog")
    expect text.starts_with(frustration(1, 2))
    expect text.lines().last_items(2)
      == ["hot-dog  known by sight", "dog      needs d short-o g  d=D  o=AO  g=G"]
  })
}

test "a letter that's lost as a control character leaves its word unknown" with scenarios {
  with_sample(() => {
    add_words("pat P AE1 T")
    text = judged("His pat\u{1a} fell.", "--through 4 --explain")
    expect text.starts_with(frustration(2, 3)) and text.contains("{unknown_heading}\n  pat�\n")
    for space in ["\t", "\u{c}"] {
      expect judged("His pat{space} fell.", "--through 4 --explain").starts_with(ready(3))
    }
  })
}

test "a damaged flour isn't our, in a passage or among the sight words" with scenarios {
  damaged = "{each("\u{1d}", "\u{0}")}our"
  with_sample(() => {
    add_words("our AW1 ER0")
    text = judged("His {damaged}.", "--through 4 --explain", sight: "our")
    expect text.starts_with(frustration(1, 2)) and text.contains("{unknown_heading}\n  �our\n")

    whole = judged("His our.", "--through 4 --explain", sight: damaged)
    expect whole.starts_with(frustration(1, 2))
    expect whole.contains("{irregular_heading}\n  our\n")
  })
}

fn write_cat_course(soft_c: Str, title: Str) {
  write_course(
    patterns: "c c K\n{soft_c} c S\na a AE\nt t T",
    lessons: "{title}: {soft_c} a t\nHard c: c",
    words: "cat K AE T",
  )
}

test "a pattern with a colon in its name is refused, with its line and the reason" with scenarios {
  name = each("soft:c", "u:", ":")
  reason = "a lesson would take all that comes before it for its title"
  with_tiny_course(() => {
    write_cat_course(name, title: "Soft c")
    expect run_command("--course course --through 1", input: "cat")
      == refusal(1, "patterns.txt, line 2: the name {name} can't have a colon, since {reason}")
  })
}

test "a lesson's title may have a colon" with scenarios {
  with_tiny_course(() => {
    write_cat_course("soft-c", title: "Unit 1: Soft c")
    expect judged("cat", "--through 1 --explain").starts_with(frustration(0, 1))
    expect judged("cat", "--through 2 --explain").starts_with(ready(1))
  })
}

test "--also may be repeated, in any order, and may name a lesson again" with scenarios {
  with_sample(() => {
    expect judged("Jake jumped.", "--through 5 --also 7 --also 6").starts_with(ready(2))

    text = judged("Jake jumped.", "--through 5 --also 7 --also 7 --also 3")
    expect text.starts_with(frustration(1, 2))
    expect obstacle_lines(text) == ["-ed (lesson 6) blocks 1 word"]
  })
}

test "a word that's wrapped twice is the first listed of two with as many hyphens" with scenarios {
  (first, second) = each(("hot-dogpen", "hotdog-pen"), ("hotdog-pen", "hot-dogpen"))
  sounds = "HH AA1 T D AO1 G P EH1 N"
  with_sample(() => {
    unlisted = judged("hot-\ndog-\npen", "--through 4 --explain")
    expect unlisted.starts_with(frustration(0, 1))
    expect unlisted.contains("{unknown_heading}\n  hotdogpen\n")

    add_words("{first} {sounds}\n{second} {sounds}")
    listed = judged("hot-\ndog-\npen", "--through 4 --explain")
    expect listed.starts_with(ready(1)) and listed.contains("\n{first}  decodable  ")
  })
}

test "a page break wraps a word, unless it follows a line break" with scenarios {
  with_sample(() => {
    add_words("{leg_and_end}\nlegend L EH1 JH AH0 N D")
    expect judged("leg-\n\u{c}end", "--through 4 --explain").starts_with(ready(2))

    text = judged("leg-\u{c}end", "--through 4 --explain")
    expect text.starts_with(frustration(0, 1))
    expect text.contains("{irregular_heading}\n  legend\n")
  })
}

test "a control character in a name or a title is never printed" with scenarios {
  with_tiny_course(() => {
    write_course(
      patterns: "c c K\nk k K\nlong\u{7}a a_e EY",
      lessons: "Letters: c k\nMagic\u{1b}e: long\u{7}a",
      words: "cake K EY1 K",
    )
    text = judged("cake", "--through 1 --explain")
    expect not text.has('\u{7}') and not text.has('\u{1b}')
    expect text.contains("\nBest next: lesson 2 (Magic�e) ")
    expect obstacle_lines(text) == ["long�a (lesson 2) blocks 1 word"]
    expect text.contains("\ncake  needs long�a  ")
  })
}

test "a sight word that's pasted from a report with its count isn't known" with scenarios {
  with_sample(() => {
    text = judged("cake jake", "--through 5 --explain", sight: "cake×3, jake")
    expect text.starts_with(frustration(1, 2)) and text.contains(" 1  not taught yet\n")
    expect text.lines().last_items(2)
      == ["cake  needs long-a    c=K  a_e=EY  k=K", "jake  known by sight"]
  })
}
