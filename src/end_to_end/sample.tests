// Runs the command on the sample story.
import server/scenarios { run_command }
import ../main { enlarge_sample, sample_command, with_sample }

test "the sample story gets easier with each lesson that it uses" with scenarios {
  with_sample(() => {
    for (through, readable) in [(0, 8), (5, 31), (6, 32), (7, 39), (9, 41), (12, 42)] {
      outcome = run_command("--course course --sight sight.txt --through {through} story.txt")
      expect outcome.stdout.contains("Readable: {readable} of 44 words")
    }
  })
}

test "the tutor is asked to check wind until both ways to say it are taught" with scenarios {
  with_sample(() => {
    expect run_command("--course course --through 11 story.txt").stdout
      .ends_with("isn't decodable\n  wind\n")
    expect not run_command("--course course --through 12 story.txt").stdout.contains("wind")
  })
}

test "more words, and a pattern in no lesson, leave the sample story's report as it was"
    with scenarios {
  with_sample(() => {
    before = run_command(sample_command)
    enlarge_sample()
    expect run_command(sample_command) == before
  })
}
