// Runs the command with --preview.
import server/scenarios { run_command }
import ../main { add_words, judged, ready, refusal, with_sample }

const cake_story = "Jake baked the cake. The dog ate the cake, and the ducks got the cake."

test "the preview comes between the best next lesson and the first obstacle" with scenarios {
  with_sample(() => {
    expect judged(cake_story, "--through 5 --preview 2", sight: "a the") == """
      Band: frustration (too hard for now)
      Readable: 9 of 15 words (60%)
        4  decodable
        5  known by sight
        6  not taught yet
        0  irregular
        0  unknown

      Best next: lesson 7 (Magic e) unlocks 5 words, to reach 93%
        jake, cake, ate

      Preview these to gain 4 words, and reach 86% (frustration)
        cake×3, jake

      Obstacle: long-a (lesson 7) blocks 6 words
        jake, baked, cake×3, ate
      Obstacle: drop-e (lesson 9) blocks 1 word
        baked
      Obstacle: -ed (lesson 6) blocks 1 word
        baked

      """
  })
}

test "the preview grows with N, until no more words would help" with scenarios {
  with_sample(() => {
    expect judged(cake_story, "--through 5 --preview 3", sight: "a the").contains(
      "\nPreview these to gain 5 words, and reach 93% (instructional)\n  cake×3, jake, baked\n\n"
    )
    for limit in ["9", "+9", "99999999999999999999"] {
      expect judged(cake_story, "--through 5 --preview {limit}", sight: "a the").contains(
        "\nPreview these to gain 6 words, and reach 100% (ready)\n  cake×3, jake, baked, ate\n\n"
      )
    }
  })
}

test "a lesson that was taught out of order leaves less to preview" with scenarios {
  with_sample(() => {
    expect judged(cake_story, "--through 5 --also 7 --preview 2", sight: "a the")
      .contains("\nPreview these to gain 1 word, and reach 100% (ready)\n  baked\n\n")
  })
}

test "previewing bake doesn't gain baked" with scenarios {
  with_sample(() => {
    expect judged("baked bake bake", "--through 5 --preview 1", sight: "a the")
      .contains("\nPreview these to gain 2 words, and reach 66% (frustration)\n  bake×2\n\n")
  })
}

test "words that are irregular or out of place can be previewed" with scenarios {
  with_sample(() => {
    add_words("rabbit R AE1 B IH0 T")
    expect judged(
      "Jake said stop, rabbit, stop, rabbit!",
      "--through 12 --preview 2",
      sight: "a the",
    )
      .contains("""
        No one lesson would unlock a word.

        Preview these to gain 3 words, and reach 100% (ready)
          rabbit×2, said

        Irregular, since no patterns fit
        """)
  })
}

test "a passage that's ready has no word to preview" with scenarios {
  with_sample(() => {
    plain = judged(cake_story, "--through 9", sight: "a the")
    expect plain.starts_with(ready(15)) and plain.ends_with("0  unknown\n")
    expect judged(cake_story, "--through 9 --preview 3", sight: "a the")
      == "{plain}\nNo word to preview.\n"
  })
}

test "a passage whose only hard word is unknown has no word to preview" with scenarios {
  with_sample(() => {
    plain = judged("Giles got up.", "--through 9 --explain", sight: "a the")
    expect plain.contains("unlock a word.\n\nUnknown, since")
    expect judged("Giles got up.", "--through 9 --explain --preview 3", sight: "a the")
      == plain.replace("\nUnknown, since", "\nNo word to preview.\n\nUnknown, since")
  })
}

test "there's no report unless N is a whole number from 1 up" with scenarios {
  limit = each("0", "-1", "two", "1.5", "00", "+", "++1", "-99999999999999999999")
  with_sample(() => {
    expect run_command("--course course --through 5 --preview {limit}", input: cake_story)
      == refusal(2, "--preview has to be a whole number from 1 up (see --help)")
  })
}
