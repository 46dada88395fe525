#!/bin/sh
# Judges a book of 400,000 words against a pronunciation list the size of the CMU dictionary.
set -e

mkdir course
awk 'BEGIN {
  split("b d f g l m n p s t", letters)
  print "a a AE\ni i IH" > "course/patterns.txt"
  print "Short a: a" > "course/lessons.txt"
  for (k = 1; k <= 10; k++) {
    print letters[k], letters[k], toupper(letters[k]) > "course/patterns.txt"
    print "Letter: " letters[k] > "course/lessons.txt"
  }
  print "Short i: i" > "course/lessons.txt"

  # Each number becomes a word, with a consonant for each digit. One in four ends with i.
  for (n = 0; n < 140000; n++) {
    word = ""; sounds = ""
    for (k = 1; k <= length(n); k++) {
      letter = letters[substr(n, k, 1) + 1]
      word = word letter; sounds = sounds " " toupper(letter)
    }
    word = word (n % 4 ? "a" : "i")
    print word sounds (n % 4 ? " AE1" : " IH1") > "course/pronunciations.txt"
    if (n % 7 == 0) for (k = 0; k < 20; k++) print word > "book"
  }
}'

"$PROGRAM" --course course --through 11 book > out
grep -F 'Readable: 300,000 of 400,000 words (75%)' out
grep -F 'lesson 12 (Short i) unlocks 100,000 words, to reach 100%' out

# Wrapping every word of the book changes nothing.
awk '{ print substr($0, 1, 1) "-"; print substr($0, 2) }' book > wrapped
"$PROGRAM" --course course --through 11 wrapped | diff - out

# All 5,000 hard words tie. Previewing them adds a section, and changes nothing else.
"$PROGRAM" --course course --through 11 --preview 400000 book > previewed
grep -F 'Preview these to gain 100,000 words, and reach 100% (ready)' previewed
sed '/^Preview/,/^$/d' previewed | diff - out
sed -n '/^Preview/,/^$/p' previewed | grep -o '[a-z]*×20' > picked
grep 'i$' book | uniq | sed 's/$/×20/' | diff - picked

# The same book, with conditions on every line. Those on i are too tight for any word.
awk '{
  print $0, "when not before x y z [vowel][vowel], after [start] [consonant]" \
    ($1 == "i" ? ", not before [end]" : "")
}' course/patterns.txt > patterns
mv patterns course/patterns.txt

"$PROGRAM" --course course --through 12 --explain book > out
grep -F 'Readable: 300,000 of 400,000 words (75%)' out
grep -F '100,000  irregular' out
[ "$(grep -c 'out of place .* i=IH!$' out)" = 5000 ]
