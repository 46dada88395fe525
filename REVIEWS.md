# Reviews

## 2027-01-08, of a735991
Four bugs, all in how text and files are read. None was found in `--preview`.

### What was tried
- 3,000 made-up courses, with conditions, endings and joined words, against a model written for this review. Every verdict, count, best lesson and preview agreed, ties included, and the rest of each report was the same without `--preview`.
- 3,000 runs on odd marks, random Unicode and broken pattern lines. None panicked.
- Odd values of N, repeated options, links, pipes, UTF-16, a full disk, and the report fed back in as sight words.
- A caller of the library with 50,000 tied words, previewed at each band's cutoff and then assessed again.
- With a list of 140,000 words, a book of a million took 5 s. The whole list as one passage took 20 s and 2.5 GB.

### Bugs, worst first
Unless one says otherwise, it uses the sample course and no sight words.

**1. A word that's hyphenated at a line's end is judged as two, so the passage can be banded too easy.** Text that's copied from a book or a PDF has these. List `leg L EH1 G`, `end EH1 N D` and `legend L EH1 JH AH0 N D`, and judge this through lesson 4:

    His big leg-
    end.

- Right: frustration, 2 of 3, with "legend" irregular, as when it's on one line. By rule 5 of NOTES.md, each word is counted once, and a passage is never banded as easier than it is.
- Got: ready, 4 of 4, with no warning. It's the same with a soft hyphen (U+00AD), which can only mean one word, and the same if "legend" isn't listed, against rule 2. A listed "hot-dog" that wraps at its hyphen is two words too.

**2. A pattern with a colon in its name is accepted, and its lesson then teaches a different pattern.** The whole course is:

    patterns.txt    lessons.txt           pronunciations.txt
    c c K           Soft c: soft:c a t    cat K AE T
    soft:c c S      Hard c: c
    a a AE
    t t T

- Right: through lesson 1, "cat" is frustration, 0 of 1, as it is when the name is `soft-c`, since hard c is lesson 2 (rule 1). Refusing the name would do too.
- Got: ready, 1 of 1. Likewise, with the pattern `u: oo UW`, the lesson `Moon: u:` teaches nothing, and `u:` is reported as "in no lesson".

**3. A listed word is reported as unlisted when it's part of a joined word and has a mark at its end.** List `goin' G OW1 IH0 N`, and judge "a-goin'" through lesson 12, with the sight words "a the".

- Right: ready, 2 of 2. README.md says that the parts are then separate words, and "goin'" by itself is decodable.
- Got: frustration, 1 of 2, with "goin" under "Unknown, since the pronunciation list lacks them". In the same way, "Mr.Fox" has an unknown "mr", even with "Mr." listed and known by sight.

**4. An ending doesn't come off a base that's listed with an opening apostrophe.** List `'scape S K EY1 P` and `'scaped S K EY1 P T`, and judge "'scape 'scaped" through lesson 12.

- Right: ready, 2 of 2, as when both are listed without the apostrophe. The base is listed, drop-e and -ed are taught, and NOTES.md says that an apostrophe at a word's end needs no pattern (rule 1).
- Got: frustration, 1 of 2, with "'scaped" under "Irregular, since no patterns fit".

### For the owner to decide
Each was seen, and may be as you want it. These make a passage look harder than it is:
- **Pasting the preview into a sight file loses its best words.** With `cake×3, jake` there, only "jake" is known, and nothing says so. `1.the 2.said` counts for nothing too.
- **An ending comes off only at the very end of a joined word.** With "mix" and "mixed" listed, "mixed-up" is two decodable words through lesson 12. Listing "mixed-up" too makes it irregular.
- **Some pattern lines are accepted and can't match.** The ending `-in'` leaves a listed "hoppin'" irregular, though `-in` reads it. So does `When` in capitals, as in `soft-c c S When before e`, for "cent".
- **A few marks make unknown words.** A footnote's number gives "cake1", a zero-width space gives "bigdog", and the emoji ↔️ and ◼️ count as words.

These make it look easier:
- **Stress in a pattern is ignored.** Teaching `schwa a AH0` makes "was" (W AH1 Z) decodable.
- **An unlisted joined word passes by its parts.** "re-sent" is ready once "re" and "sent" are.
- **A word is judged by any of its pronunciations,** as you settled. "Wind it up." is ready through lesson 4, with only a line that says to check "wind".
- **A mark at a word's end is dropped first,** as you settled. With both listed, "'em" (AH M) is judged as "em" (EH M), and nothing says so.
