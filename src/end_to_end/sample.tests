// Runs the command on the sample story.
import server/scenarios { run_command }
import ../main { enlarge_sample, sample_command, with_sample }

test "the sample story's report is the one in the README" with scenarios {
  with_sample(() => {
    expect run_command(sample_command).stdout == """
      Band: frustration (too hard for now)
      Readable: 31 of 44 words (70%)
        23  decodable
         8  known by sight
        11  not taught yet
         1  irregular
         1  unknown

      Best next: lesson 7 (Magic e) unlocks 7 words, to reach 86%
        jake, cake, came, ate

      Obstacle: long-a (lesson 7) blocks 8 words
        jake×2, baked, cake×3, came, ate
      Obstacle: -ed (lesson 6) blocks 3 words
        baked, jumped, hopped
      Obstacle: drop-e (lesson 9) blocks 1 word
        baked
      Obstacle: doubling (lesson 9) blocks 1 word
        hopped
      Obstacle: quiet-b (lesson 12) blocks 1 word
        crumbs

      Irregular, since no patterns fit
        said

      Unknown, since the pronunciation list lacks them
        giles

      Check these, since each has another pronunciation that isn't decodable
        wind

      """
  })
}

test "the sample story's preview is the one in the README" with scenarios {
  with_sample(() => {
    expect run_command("{sample_command} --preview 2").stdout.contains(
      "\nPreview these to gain 5 words, and reach 81% (frustration)\n  cake×3, jake×2\n\n"
    )
  })
}

test "the sample story gets easier with each lesson that it uses" with scenarios {
  with_sample(() => {
    for (through, readable) in [(0, 8), (5, 31), (6, 32), (7, 39), (9, 41), (12, 42)] {
      outcome = run_command("--course course --sight sight.txt --through {through} story.txt")
      expect outcome.stdout.contains("Readable: {readable} of 44 words")
    }
  })
}

test "the tutor is asked to check wind until both ways to say it are taught" with scenarios {
  with_sample(() => {
    expect run_command("--course course --through 11 story.txt").stdout
      .ends_with("isn't decodable\n  wind\n")
    expect not run_command("--course course --through 12 story.txt").stdout.contains("wind")
  })
}

test "more words, and a pattern in no lesson, leave the sample story's report as it was"
    with scenarios {
  with_sample(() => {
    before = run_command(sample_command)
    enlarge_sample()
    expect run_command(sample_command) == before
  })
}
