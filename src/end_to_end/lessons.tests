// Runs the command to see which lessons count as taught, and which it names.
import server/scenarios { run_command }
import ../main {
  enlarge_sample, frustration, judged, obstacle_lines, ready, with_sample, with_tiny_course,
}

test "--also may be repeated, in any order, and may name a lesson again" with scenarios {
  with_sample(() => {
    expect judged("Jake jumped.", "--through 5 --also 7 --also 6").starts_with(ready(2))

    text = judged("Jake jumped.", "--through 5 --also 7 --also 7 --also 3")
    expect text.starts_with(frustration(1, 2))
    expect obstacle_lines(text) == ["-ed (lesson 6) blocks 1 word"]
  })
}

test "teaching the suggested lesson gives what was promised" with scenarios {
  with_tiny_course(() => {
    before = run_command("--course course --through 1", input: "tap mash mash tip").stdout
    expect before.contains("lesson 3 (Digraphs) unlocks 2 words, to reach 75%")
    after = run_command("--course course --through 1 --also 3", input: "tap mash mash tip").stdout
    expect after.contains("3 of 4 words (75%)")
  })
}

test "a word that lesson 1 unlocks has only that lesson's obstacles" with scenarios {
  with_sample(() => {
    enlarge_sample()
    text = judged("dam", "--through 0 --explain")
    expect obstacle_lines(text) == [
      "d (lesson 1) blocks 1 word",
      "short-a (lesson 1) blocks 1 word",
      "m (lesson 1) blocks 1 word",
    ]
    expect text.lines().last() == "dam  needs d short-a m  d=D  a=AE  m=M"
  })
}

test "obstacles follow the lessons' order, even if a later one is the best next" with scenarios {
  with_sample(() => {
    enlarge_sample()
    text = judged("old", "--through 1 --explain")
    expect obstacle_lines(text) == ["open-o (lesson 8) blocks 1 word", "l (lesson 2) blocks 1 word"]
    expect text.contains("Best next: lesson 12 ")
  })
}
