// Runs the command with files of sight words.
import server/scenarios { run_command, write_file }
import ../main {
  add_words, enlarge_sample, frustration, judged, refusal, with_sample, with_tiny_course,
}

test "the student knows the words of both sight files" with scenarios {
  files = each("--sight class --sight own", "--sight own --sight class")
  with_sample(() => {
    enlarge_sample()
    write_file("class", "a the")
    write_file("own", "said")
    text = run_command("--course course --through 12 {files} story.txt").stdout
    expect text.starts_with("Band: independent")
    expect text.lines()[1..7] == [
      "Readable: 43 of 44 words (97%)",
      "  34  decodable",
      "   9  known by sight",
      "   0  not taught yet",
      "   0  irregular",
      "   1  unknown",
    ]
  })
}

test "there's no report if either sight file can't be read" with scenarios {
  files = each("--sight lost --sight sight.txt", "--sight sight.txt --sight lost")
  with_sample(() => {
    enlarge_sample()
    expect run_command("--course course --through 12 {files} story.txt")
      == refusal(2, "\"lost\": no such file or folder")
  })
}

type SightWord = the | tap | mat | ship
type SightFiles = List<List<SightWord>> where it.size <= 5

test "each sight file adds its words to those of the others" (files: SightFiles) with scenarios {
  with_tiny_course(() => {
    var command = "--course course --through 0", known = Set<SightWord>()
    for at, listed in files {
      // With no line break after it, this comment would swallow a file that was joined on.
      write_file("sight{at}", listed.map(word => word.name).join(" ") + " # so far")
      command.add(" --sight sight{at}")
      known.extend(listed)
      expect run_command(command, input: "the tap mat ship").stdout
        .contains("Readable: {known.size} of 4 words")
    }
  })
}

test "a joined sight word doesn't count for its parts" with scenarios {
  with_sample(() => {
    enlarge_sample()
    text = judged("His T-shirt. His shirt.", "--through 4 --explain", sight: "T-shirt")
    expect text.starts_with(frustration(3, 4))
    expect text.contains("2  decodable\n  1  known by sight\n")
    expect text.lines().last_items(3) == [
      "his      decodable       h=HH  i=IH  s=Z",
      "t-shirt  known by sight",
      "shirt    irregular",
    ]
  })
}

test "a joined sight word that isn't listed counts for nothing" with scenarios {
  with_sample(() => {
    enlarge_sample()
    text = judged("a.m. a big-dog", "--through 0 --explain", sight: "a.m. big-dog")
    expect text.starts_with(frustration(1, 4))
    expect text.lines().last_items(4) == [
      "a.m.  known by sight",
      "a     irregular",
      "big   needs b short-i g  b=B  i=IH  g=G",
      "dog   needs d short-o g  d=D  o=AO  g=G",
    ]
  })
}

test "a joined sight word that's wrapped at its hyphen doesn't count for its parts" with scenarios {
  with_sample(() => {
    add_words("hot HH AA1 T\nhot-dog HH AA1 T D AO1 G")
    text = judged("hot-\ndog dog", "--through 0 --explain", sight: "hot-\ndog")
    expect text.starts_with(frustration(1, 2))
    expect text.lines().last_items(2)
      == ["hot-dog  known by sight", "dog      needs d short-o g  d=D  o=AO  g=G"]
  })
}

test "a sight word that's pasted from a report with its count isn't known" with scenarios {
  with_sample(() => {
    text = judged("cake jake", "--through 5 --explain", sight: "cake×3, jake")
    expect text.starts_with(frustration(1, 2)) and text.contains(" 1  not taught yet\n")
    expect text.lines().last_items(2)
      == ["cake  needs long-a    c=K  a_e=EY  k=K", "jake  known by sight"]
  })
}
