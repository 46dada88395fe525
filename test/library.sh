#!/bin/sh
# Adds the library to another program, and runs the README's example there.
set -e

stet new caller tool empty
cd caller
stet add "$(dirname "$0")/.." tutor/readable

cat > src/main.stet <<'END'
import tutor/readable { Lexicon, Passage, Patterns, Student }

fn main() {
  patterns = Patterns.parse("c c K\nk k K\nlong-a a_e EY")
  sequence = readable.parse_lessons("Letters: c k\nMagic e: long-a", patterns)
  lexicon = Lexicon.parse("cake K EY K\nthe DH AH")
  taught = readable.taught(sequence, through: 1)
  student = Student { taught, sight_words: readable.parse_sight_words("the", lexicon) }

  found = readable.assess(Passage.new("The cake!", patterns, lexicon), student, sequence)
  Console.print("{found.readable_count} of {found.word_count}")  // 1 of 2
  if found.suggestion is some(best) { Console.print(best.lesson.title) }  // Magic e

  picked = readable.words_to_preview(found, limit: 3)
  for word in picked.words { Console.print(word.spelling) }  // cake
  Console.print("{picked.gain} more, {picked.band.name}")    // 1 more, ready
}
END

stet run src/main.stet > out
printf '1 of 2\nMagic e\ncake\n1 more, ready\n' | diff - out

# A caller can tell a word that only a condition rules out from one that nothing fits.
cat > src/main.stet <<'END'
import tutor/readable { Lexicon, Patterns, Student, Word }

fn main() {
  patterns = Patterns.parse("a a AE\nb b B\nquiet-b b silent when after m")
  lexicon = Lexicon.parse("abb AE B\nba B EY")
  for spelling in ["abb", "ba"] {
    verdict = Word.new(spelling, patterns, lexicon).judge(Student { taught: Set() })
    places = if verdict is :out_of_place(reading) { reading.alignment.misplaced.size } else { 0 }
    Console.print("{spelling} {verdict.is_irregular()} {places}")
  }
}
END

stet run src/main.stet > out
printf 'abb true 1\nba true 0\n' | diff - out
