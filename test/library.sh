#!/bin/sh
# Adds the library to another program, and runs the README's example there.
set -e

stet new caller tool empty
cd caller
stet add "$(dirname "$0")/.." tutor/readable

cat > src/main.stet <<'END'
import tutor/readable { Lexicon, Passage, Patterns, Student }

fn main() {
  patterns = Patterns.parse("c c K\nk k K\nlong-a a_e EY")
  sequence = readable.parse_lessons("Letters: c k\nMagic e: long-a", patterns)
  lexicon = Lexicon.parse("cake K EY K\nthe DH AH")
  taught = readable.taught(sequence, through: 1)
  student = Student { taught, sight_words: readable.parse_sight_words("the", lexicon) }

  found = readable.assess(Passage.new("The cake!", patterns, lexicon), student, sequence)
  Console.print("{found.readable_count} of {found.word_count}")  // 1 of 2
  if found.suggestion is some(best) { Console.print(best.lesson.title) }  // Magic e
}
END

stet run src/main.stet > out
printf '1 of 2\nMagic e\n' | diff - out
