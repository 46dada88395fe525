// Runs the command as README.md shows it, and expects what README.md says that it prints.
import server/scenarios { CommandResult, run_command, write_file }
import ../main { sample_command, with_sample }

const readme: [u8] = embed "../../README.md"

// Returns the lines of each fenced block that comes after these words.
fn blocks_after(words: Str) -> List<Text> {
  rest = readme.utf8_lossy().cut_text(words).1 else panic("README.md has these words")
  var blocks = List<Text>()
  for at, piece in rest.split_text("```") {
    if at % 2 == 1 { blocks.push(piece.cut('\n').1 else "") }
  }

  blocks
}

// Returns the options of a block's last line, which runs the command.
fn options_in(block: Str) -> Text {
  (block.cut_text("tmp/main ").1 else panic("the block runs the command")).trim()
}

test "the sample story's report is the one in the README" with scenarios {
  shown = blocks_after("## Judge a story")
  expect options_in(shown[0]).replace("sample/", "") == sample_command
  with_sample(() => {
    expect run_command(sample_command) == CommandResult { stdout: shown[1] }
  })
}

test "the sample story's preview is the one in the README" with scenarios {
  shown = blocks_after("With `--preview 2`")[0]
  with_sample(() => {
    expect run_command("{sample_command} --preview 2").stdout.contains("\n\n{shown}\n")
  })
}

test "the README's first course gets the report that's shown" with scenarios {
  [patterns, lessons, words, sight, command, report, ..] = blocks_after(
    "## Write your first course"
  ) else panic("README.md shows four files, a command and its report")
  story = command.split('\'').get(1) else panic("the command quotes its story")
  with_sample(() => {
    write_file("my-course/patterns.txt", patterns)
    write_file("my-course/lessons.txt", lessons)
    write_file("my-course/pronunciations.txt", words)
    write_file("sight.txt", sight)
    expect run_command(options_in(command), input: story) == CommandResult { stdout: report }
  })
}
