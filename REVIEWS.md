# Reviews
Bugs 1 and 2 of each review below are fixed, and so is the case of "weed" and "bees". Bugs 3 and 4 of each are still open.

## 2027-01-08, of a735991
Four bugs, all in how text and files are read. None was found in `--preview`.

### What was tried
- 3,000 made-up courses, with conditions, endings and joined words, against a model written for this review. Every verdict, count, best lesson and preview agreed, ties included, and the rest of each report was the same without `--preview`.
- 3,000 runs on odd marks, random Unicode and broken pattern lines. None panicked.
- Odd values of N, repeated options, links, pipes, UTF-16, a full disk, and the report fed back in as sight words.
- A caller of the library with 50,000 tied words, previewed at each band's cutoff and then assessed again.
- With a list of 140,000 words, a book of a million took 5 s. The whole list as one passage took 20 s and 2.5 GB.

### Bugs, worst first
Unless one says otherwise, it uses the sample course and no sight words.

**1. A word that's hyphenated at a line's end is judged as two, so the passage can be banded too easy.** Text that's copied from a book or a PDF has these. List `leg L EH1 G`, `end EH1 N D` and `legend L EH1 JH AH0 N D`, and judge this through lesson 4:

    His big leg-
    end.

- Right: frustration, 2 of 3, with "legend" irregular, as when it's on one line. By rule 5 of NOTES.md, each word is counted once, and a passage is never banded as easier than it is.
- Got: ready, 4 of 4, with no warning. It's the same with a soft hyphen (U+00AD), which can only mean one word, and the same if "legend" isn't listed, against rule 2. A listed "hot-dog" that wraps at its hyphen is two words too.

**2. A pattern with a colon in its name is accepted, and its lesson then teaches a different pattern.** The whole course is:

    patterns.txt    lessons.txt           pronunciations.txt
    c c K           Soft c: soft:c a t    cat K AE T
    soft:c c S      Hard c: c
    a a AE
    t t T

- Right: through lesson 1, "cat" is frustration, 0 of 1, as it is when the name is `soft-c`, since hard c is lesson 2 (rule 1). Refusing the name would do too.
- Got: ready, 1 of 1. Likewise, with the pattern `u: oo UW`, the lesson `Moon: u:` teaches nothing, and `u:` is reported as "in no lesson".

**3. A listed word is reported as unlisted when it's part of a joined word and has a mark at its end.** List `goin' G OW1 IH0 N`, and judge "a-goin'" through lesson 12, with the sight words "a the".

- Right: ready, 2 of 2. README.md says that the parts are then separate words, and "goin'" by itself is decodable.
- Got: frustration, 1 of 2, with "goin" under "Unknown, since the pronunciation list lacks them". In the same way, "Mr.Fox" has an unknown "mr", even with "Mr." listed and known by sight.

**4. An ending doesn't come off a base that's listed with an opening apostrophe.** List `'scape S K EY1 P` and `'scaped S K EY1 P T`, and judge "'scape 'scaped" through lesson 12.

- Right: ready, 2 of 2, as when both are listed without the apostrophe. The base is listed, drop-e and -ed are taught, and NOTES.md says that an apostrophe at a word's end needs no pattern (rule 1).
- Got: frustration, 1 of 2, with "'scaped" under "Irregular, since no patterns fit".

### For the owner to decide
Each was seen, and may be as you want it. These make a passage look harder than it is:
- **Pasting the preview into a sight file loses its best words.** With `cake×3, jake` there, only "jake" is known, and nothing says so. `1.the 2.said` counts for nothing too.
- **An ending comes off only at the very end of a joined word.** With "mix" and "mixed" listed, "mixed-up" is two decodable words through lesson 12. Listing "mixed-up" too makes it irregular.
- **Some pattern lines are accepted and can't match.** The ending `-in'` leaves a listed "hoppin'" irregular, though `-in` reads it. So does `When` in capitals, as in `soft-c c S When before e`, for "cent".
- **A few marks make unknown words.** A footnote's number gives "cake1", a zero-width space gives "bigdog", and the emoji ↔️ and ◼️ count as words.

These make it look easier:
- **Stress in a pattern is ignored.** Teaching `schwa a AH0` makes "was" (W AH1 Z) decodable.
- **An unlisted joined word passes by its parts.** "re-sent" is ready once "re" and "sent" are.
- **A word is judged by any of its pronunciations,** as you settled. "Wind it up." is ready through lesson 4, with only a line that says to check "wind".
- **A mark at a word's end is dropped first,** as you settled. With both listed, "'em" (AH M) is judged as "em" (EH M), and nothing says so.

## 2027-01-08, second review, of f4af1e9
Four more bugs: two in reading text and files, and two that only a caller of the library meets. The code hasn't changed since the review above, so its four are still open.

### What was tried
- The library, from another program: single words, a student made by hand, two lesson files joined, no lessons, and one passage for several students.
- 2,000 made-up courses with no conditions, against the builds from before conditions (b70bcce) and before `--preview` (2878c8c). Every report and explanation was the same. Repeating the patterns and the word list changed nothing, and shuffling them changed no count or best lesson.
- Control characters, stand-ins for hyphens and apostrophes, formatting inside a word, files joined end to end, and near misses of each file's format.
- Odd file and folder names, odd values of `--through` and `--also`, and a closed input or output.
- Megabytes of hyphens, periods, quotes or one word, and a letter with 400,000 accents. Each took under a second.
- A course of 940 pattern lines and 200 lessons, with a book of 20,000 different words, took 10 to 14 s, or about a tenth longer than before conditions. A story of 300 words took 0.3 s.

### Bugs, worst first
Unless one says otherwise, it uses the sample course and no sight words.

**1. A letter that's lost as a control character vanishes, and what's left passes for another word.** U+001A is the substitute character, which stands for a letter that couldn't be converted. List `pat P AE1 T` and `paté P AE0 T EY1`, and judge `printf 'His pat\032 fell.'` through lesson 4.

- Right: frustration, 2 of 3, with one unknown word, as with U+FFFD in that place. NOTES.md says that a character that stands for a lost letter stays in its word, which is then unknown.
- Got: ready, 3 of 3, with no warning. A ligature that a PDF gives as U+001D or U+0000 does the same. With `our AW1 ER0` listed and known by sight, `printf 'His \035our.'`, for "His flour.", is ready, 2 of 2.

**2. In the library, joining two lesson files credits the student with lessons that weren't taught.** With the patterns and the word list of README.md's example:

    sequence = readable.parse_lessons("Letters: c k", patterns)
      + readable.parse_lessons("Magic e: long-a", patterns)
    taught = readable.taught(sequence, through: 1)

- Right: "cake" is frustration, 0 of 1, as when the two lines are in one file, since one lesson has been taught (rule 1). Refusing the sequence would do too.
- Got: ready, 1 of 1, since `taught` has long-a. And `through: 0, also: [2]` neither teaches Magic e nor fails with `NoSuchLesson`. It returns nothing.

**3. In the library, `Word.new` calls a listed word unknown if it has a curly apostrophe.** Use the patterns `i i IH`, `t t T` and `-s -’s S`, all taught, and list `it IH T` and `it’s IH T S`. Judge `Word.new("it’s", patterns, lexicon)`.

- Right: decodable, as it is in a `Passage`. It's spelled just as it's listed, README.md asks only that it be in lower case, and NOTES.md says that curly apostrophes count as straight ones.
- Got: `:unknown`. So is a listed word with a combining accent or a non-breaking hyphen. Likewise, "I" and "it’s" count for nothing when a caller puts them in `Student.sight_words` by hand.

**4. A byte-order mark in the middle of patterns.txt becomes part of a name.** Joining two files leaves one there, if the second was saved with it. Run `printf '\357\273\277short-a a AA\n' >> patterns.txt`, list `was W AA1 Z`, and judge "was" through lesson 12.

- Right: ready, 1 of 1, as without the mark, since lesson 1 teaches short-a (rules 1 and 9). The mark is ignored at a file's start, and before a word in pronunciations.txt.
- Got: frustration, 0 of 1, with `Obstacle: short-a (in no lesson)`, where the mark can't be seen. If the name is a new one, such as soft-c, its lesson is refused with "no pattern is named soft-c".

### Two of the earlier bugs reach further
- **Bug 1 is in sight files too.** A listed "hot-dog" that wraps at its hyphen there makes "dog" known by sight, against rule 7.
- **Bug 4 happens with a mark at the base's end too.** With "fixin'" and "fixin's" listed, "fixin's" is irregular through lesson 12. It's decodable if the base is listed as "fixin".

### For the owner to decide
Each was seen, and may be as you want it. These make a passage look easier than it is:
- **An ending comes off any listed word that happens to fit.** With "we" and "be" listed, "His weed. His bees." is ready through lesson 8, as we + -ed and be + -es, two lessons before ee. With neither listed, both words wait for ee. So a full dictionary can make a story pass sooner.
- **Syllable dots or bold type inside a word part it.** With "leg", "end" and the irregular "legend" listed, `leg·end` and `**leg**end` are each two decodable words.
- **A condition with its brackets left off is accepted.** `when not before end` looks for the letters e, n and d, so it holds at a word's end.
- **A phrase in the pronunciation list lists its first word.** `ice cream AY1 S K R IY2 M` makes "ice" irregular, or readable if it's a sight word, and no longer unknown.

These make it look harder:
- **A heading in lessons.txt is a lesson.** After a line `Unit 1:`, `--through 2` stops short of the line that's titled "Lesson 2".
- **All of a split pattern's sounds come before its gap's.** So `long-a a_le EY AH L` is accepted, and leaves "table" irregular.
- **Bullets and rules can count as unknown words,** as `=======`, `+`, `→` and the private character U+F0B7 do.
