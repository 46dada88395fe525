// Runs the command on words that have an ending, or only seem to.
import server/scenarios
import ../main {
  add_words, enlarge_sample, frustration, judged, obstacle_lines, ready, with_sample,
}

const ee_words = "we W IY1\nbe B IY1\nbee B IY1\nweed W IY1 D\nbees B IY1 Z"

test "weed and bees wait for ee, though we and be are listed" with scenarios {
  with_sample(() => {
    add_words(ee_words)
    for through in [8, 9] {
      text = judged("His weed. His bees.", "--through {through} --explain")
      expect text.starts_with(frustration(2, 4))
      expect obstacle_lines(text) == ["ee (lesson 10) blocks 2 words"]
    }

    expect judged("His weed. His bees.", "--through 10 --explain").starts_with(ready(4))
  })
}

test "an ending that begins with e still follows another vowel, or a dropped e" with scenarios {
  with_sample(() => {
    add_words("go G OW1\ngoes G OW1 Z")
    expect judged("goes", "--through 8 --explain").starts_with(ready(1))
    expect judged("baked", "--through 9 --explain").starts_with(ready(1))
  })
}

test "wicked is wick with an ending, but only while wick is listed" with scenarios {
  with_sample(() => {
    add_words("wicked W IH1 K AH0 D")
    expect judged("wicked", "--through 12 --explain").lines().last() == "wicked  irregular"

    add_words("wick W IH1 K")
    expect obstacle_lines(judged("wicked", "--through 5 --explain"))
      == ["-ed (lesson 6) blocks 1 word"]
    expect judged("wicked", "--through 6 --explain").lines().last()
      == "wicked  decodable  w=W  i=IH  ck=K  -ed=AH+D"
  })
}

test "a joined word takes an ending" with scenarios {
  with_sample(() => {
    enlarge_sample()
    early = judged("zig-zagged", "--through 6 --explain")
    expect early.contains("1  not taught yet\n") and early.contains("Best next: lesson 9 ")
    expect obstacle_lines(early) == ["doubling (lesson 9) blocks 1 word"]
    expect judged("zig-zagged", "--through 9 --explain").lines().last()
      == "zig-zagged  decodable  z=Z  i=IH  g=G  z=Z  a=AE  g=G  (doubling)  -ed=D"
  })
}
