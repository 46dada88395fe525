// Runs the command on words that are joined, wrapped or damaged.
import server/scenarios { run_command, write_file }
import ../main {
  add_words, enlarge_sample, frustration, irregular_heading, judged, ready, unknown_heading,
  with_sample, with_tiny_course,
}

const leg_and_end = "leg L EH1 G\nend EH1 N D"

test "a word that's listed with its hyphen, period or apostrophe is found" with scenarios {
  with_tiny_course(() => {
    listed = "tip-tap T IH P T AE P\nMr. M IH S T ER\n'im IH M\nmat M AE T"
    write_file("course/pronunciations.txt", listed)
    write_file("sight", "Mr.")
    input = "Tip-tap ’im, Mr. Mat."
    outcome = run_command("--course course --through 2 --sight sight --explain", input: input)
    expect outcome.stdout.lines().last_items(4) == [
      "tip-tap  decodable       t=T  i=IH  p=P  t=T  a=AE  p=P",
      "'im      decodable       i=IH  m=M",
      "mr.      known by sight",
      "mat      decodable       m=M  a=AE  t=T",
    ]
  })
}

test "a listed joined word counts once, though its parts are listed too" with scenarios {
  with_sample(() => {
    enlarge_sample()
    text = judged("Hot-dog, big-dog, hot--dog.", "--through 2 --explain")
    expect text.starts_with(ready(5))
    expect text.lines().last_items(4).map(row => row.cut(' ').0) == ["hot-dog", "big", "dog", "hot"]
  })
}

test "a word that's wrapped at a line's end is judged whole, listed or not" with scenarios {
  passage = "His big leg{each("-\n", "\u{ad}\n", "- \r\n ")}end."
  with_sample(() => {
    add_words(leg_and_end)
    unlisted = judged(passage, "--through 4 --explain")
    expect unlisted.starts_with(frustration(2, 3))
    expect unlisted.contains("{unknown_heading}\n  legend\n")

    add_words("legend L EH1 JH AH0 N D")
    listed = judged(passage, "--through 4 --explain")
    expect listed.starts_with(frustration(2, 3))
    expect listed.contains("{irregular_heading}\n  legend\n")
  })
}

test "a dash, a loose hyphen or a blank line wraps no word" with scenarios {
  passage = each("leg--\nend", "leg -\nend", "leg-\n\nend")
  with_sample(() => {
    add_words("{leg_and_end}\nlegend L EH1 JH AH0 N D")
    expect judged(passage, "--through 4 --explain").starts_with(ready(2))
  })
}

test "a page break wraps a word, unless it follows a line break" with scenarios {
  with_sample(() => {
    add_words("{leg_and_end}\nlegend L EH1 JH AH0 N D")
    expect judged("leg-\n\u{c}end", "--through 4 --explain").starts_with(ready(2))

    text = judged("leg-\u{c}end", "--through 4 --explain")
    expect text.starts_with(frustration(0, 1))
    expect text.contains("{irregular_heading}\n  legend\n")
  })
}

test "a word that's wrapped twice is the first listed of two with as many hyphens" with scenarios {
  (first, second) = each(("hot-dogpen", "hotdog-pen"), ("hotdog-pen", "hot-dogpen"))
  sounds = "HH AA1 T D AO1 G P EH1 N"
  with_sample(() => {
    unlisted = judged("hot-\ndog-\npen", "--through 4 --explain")
    expect unlisted.starts_with(frustration(0, 1))
    expect unlisted.contains("{unknown_heading}\n  hotdogpen\n")

    add_words("{first} {sounds}\n{second} {sounds}")
    listed = judged("hot-\ndog-\npen", "--through 4 --explain")
    expect listed.starts_with(ready(1)) and listed.contains("\n{first}  decodable  ")
  })
}

test "a letter that's lost as a control character leaves its word unknown" with scenarios {
  with_sample(() => {
    add_words("pat P AE1 T")
    text = judged("His pat\u{1a} fell.", "--through 4 --explain")
    expect text.starts_with(frustration(2, 3)) and text.contains("{unknown_heading}\n  pat�\n")
    for space in ["\t", "\u{c}"] {
      expect judged("His pat{space} fell.", "--through 4 --explain").starts_with(ready(3))
    }
  })
}

test "a damaged flour isn't our, in a passage or among the sight words" with scenarios {
  damaged = "{each("\u{1d}", "\u{0}")}our"
  with_sample(() => {
    add_words("our AW1 ER0")
    text = judged("His {damaged}.", "--through 4 --explain", sight: "our")
    expect text.starts_with(frustration(1, 2)) and text.contains("{unknown_heading}\n  �our\n")

    whole = judged("His our.", "--through 4 --explain", sight: damaged)
    expect whole.starts_with(frustration(1, 2))
    expect whole.contains("{irregular_heading}\n  our\n")
  })
}
