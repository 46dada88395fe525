// The command that drives the library. It's the only module that reads files.
import cli
import io
import system
import ../readable {
  BadLine, Lexicon, NoSuchLesson, NoWords, Passage, Patterns, PreviewLimit, Student,
}

// Judges whether a student can sound out a passage with the patterns taught so far.
data Options {
  passage: cli.File?,     // the text to judge, or else standard input
  course: cli.File,       // the folder with patterns.txt, lessons.txt and pronunciations.txt
  through: Int,           // lessons 1 to N have been taught
  also: List<Int>,        // a later lesson that has been taught too
  sight: List<cli.File>,  // words that the student knows by sight
  preview: WordCount?,    // also pick up to N words to teach by sight before reading
  explain: Bool,          // also show how each word's letters and sounds line up
}

Options is cli.Cli {
  passage as "PASSAGE"
  course as "--course FOLDER"
  through as "--through N"
  also as "--also N"
  preview as "--preview N"
}

// A whole number from 1 up. One that's too large to hold is still more words than any passage has.
data WordCount { limit: PreviewLimit }

WordCount is Shown {
  fn text(self) -> Text { "{@limit}" }
}

WordCount is FromText {
  misfit = "has to be a whole number from 1 up"

  fn read(text: Str) -> WordCount? {
    number = try text.trim_prefix("+").bytes.parse_size_clamped()
    WordCount { limit: try PreviewLimit.of(number) }
  }
}

data BadFile { name: Text, line: BadLine }

fn read_course_file<T: Owned>(course: Path, name: Str, parse: fn(Str) -> T fails BadLine) -> T {
  file = io.read_text("{course}/{name}")
  parse(file) catch line { fail BadFile { name, line } }
}

fn read_passage(path: Path?) -> Text {
  if path is some(named) { return io.read_text(named) }
  io.read_stdin().into_text() else fail io.error("standard input", :not_utf8)
}

fn run(options: Options) -> Text {
  course = options.course.path()
  patterns = read_course_file(course, "patterns.txt", Patterns.parse)
  sequence = read_course_file(course, "lessons.txt", file => readable.parse_lessons(file, patterns))
  lexicon = read_course_file(course, "pronunciations.txt", Lexicon.parse)

  var student = Student { taught: readable.taught(sequence, options.through, options.also) }
  for file in options.sight {
    student.sight_words.add_all(readable.parse_sight_words(io.read_text(file.path()), lexicon))
  }

  passage = Passage.new(read_passage(options.passage?.path()), patterns, lexicon)
  assessment = readable.assess(passage, student, sequence)
  picked = options.preview.map(asked => readable.words_to_preview(assessment, asked.limit))
  summary = readable.describe(assessment, picked)
  if options.explain { "{summary}\n{readable.explain(assessment)}" } else { summary }
}

fn refuse(exit_code: u8, message: Str) -> u8 {
  io.report(exit_code, "readable: {system.unquoted_line(message)}")
}

fn main() -> u8 {
  options = cli.read<Options>("readable") catch e { return cli.report(e) }
  text = run(options) catch e {
    return match e {
      BadFile(bad) => refuse(1, "{bad.name}, line {bad.line.number}: {bad.line.problem.message()}")
      NoWords(_) => refuse(1, "the passage has no words")
      NoSuchLesson(asked) =>
        refuse(2, "there's no lesson {asked.number} in a sequence of {asked.lesson_count}")
      io.Error(reason) => refuse(2, "{reason}")
    }
  }

  io.with_stdout(add => add(text)) catch e { return refuse(3, "the output is incomplete: {e}") }
  0
}
