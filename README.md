# Readable With Today's Lessons

Judges whether a passage can be sounded out using only the spelling patterns that a student has been taught. It bands the passage, lists the obstacles and names the lesson that would unlock the most words. It's a library in Stet, with a small command.

## The command
`stet build` writes it to tmp/main. This judges the sample story for a student who has had five lessons:

    tmp/main --course sample/course --sight sample/sight.txt --through 5 sample/story.txt

```text
Band: frustration (too hard for now)
Readable: 31 of 44 words (70%)
  23  decodable
   8  known by sight
  11  not taught yet
   1  irregular
   1  unknown

Best next: lesson 7 (Magic e) unlocks 7 words, to reach 86%
  jake, cake, came, ate

Obstacle: long-a (lesson 7) blocks 8 words
  jake×2, baked, cake×3, came, ate
Obstacle: -ed (lesson 6) blocks 3 words
  baked, jumped, hopped
Obstacle: drop-e (lesson 9) blocks 1 word
  baked
Obstacle: doubling (lesson 9) blocks 1 word
  hopped
Obstacle: quiet-b (lesson 12) blocks 1 word
  crumbs

Irregular, since no patterns fit
  said

Unknown, since the pronunciation list lacks them
  giles

Check these, since each has another pronunciation that isn't decodable
  wind
```

`--also 7` adds a lesson that was taught out of order. `--explain` shows each word's alignment, such as `b=B  a_e=EY  k=K  (drop-e)  -ed=T` for "baked". With no file, the passage is read from standard input.

`--preview N` picks up to N words to teach by sight before reading: those that would gain the most running words, with no further lesson. N is a whole number from 1 up. With `--preview 2`, the report above has one more section, after the best next lesson:

```text
Preview these to gain 5 words, and reach 81% (frustration)
  cake×3, jake×2
```

The percentage and the band are what the passage would then get. The largest gain comes first, and a tie goes to the word that comes first in the passage. It picks fewer than N if no more would help, and with none it says `No word to preview.` An unknown word is never picked, since it stays unknown until it's in the pronunciation list.

A blocked word's obstacles and alignment come from a reading that the lessons open soonest, when they're taught in order. The best next lesson is tried by itself, so it may be a later one.

| Band | Running words that are decodable or known by sight |
|-|-|
| ready | all |
| independent | at least 95% |
| instructional | at least 90% |
| frustration | fewer |

The exit code is 0 for a report in any band, 1 for a mistake in the course or a passage with no words, 2 for a wrong option or a file that can't be read, and 3 if output was lost. A closed pipe ends it quietly, with 141.

## The tutor's files
All are UTF-8. Except in the passage, `#` begins a comment. A course is a folder with the first three, like sample/course.

**patterns.txt** has a name, a spelling and its sounds on each line. Lines that share a name are taught together. A name can't have a colon, though a lesson's title can.

    sh       sh   SH
    quiet-b  b    silent
    long-a   a_e  EY      # a split pattern: one other pattern goes in the gap
    -ed      -ed  T       # an ending
    -ed      -ed  IH D

**Conditions** say where in a word a plain or split pattern applies. They follow `when` and are parted by commas, and all of them have to hold. A pattern with none applies anywhere, and an ending can't have any.

    short-o  o    AO      when not before r
    quiet-b  b    silent  when after m, before [end]
    open-o   o    OW      when before [end] [consonant][vowel]
    long-a   a_e  EY      when before [end]
    soft-c   c    S       when before e i y
    quiet-k  k    silent  when after [start], before n

- A condition is `before`, `after`, `not before` or `not after`, and one or more choices. `before` holds if the letters right after the pattern begin with any choice, and `after` if those right before it end with one. `not` means that none does.
- A choice is a run of letters, `[vowel]` (a, e, i, o, u or y) and `[consonant]` (the rest of a to z). `[end]` may finish a `before` choice, and `[start]` may begin an `after` choice, and either can stand alone. `when`, `not`, `before` and `after` can't be choices.
- A split pattern looks outward from its first and last letters. The pattern in its gap keeps its own conditions, and sees its real neighbors.
- Lines that differ only in their conditions are alternatives.
- When endings come off, conditions see the base alone, such as "crumb" in "crumbs" or "race" in "racing". A reading with no ending sees the whole word.
- In a joined word, each hyphen or period is an end and a start, and no condition looks across it. That holds in its base too, even one that's listed without marks.
- An apostrophe at a word's end or start is ignored. Inside, it's a letter, and is neither a vowel nor a consonant.

A word that only conditions rule out counts as irregular, but is listed under "Irregular, since a pattern is out of place". Look there for a condition that's too tight. `--explain` shows a reading with the fewest misplaced patterns, taught or not, and puts `!` after each:

    rabbit  out of place  r=R  a=AE  b=B  b=silent!  i=IH  t=T

**lessons.txt** has a title and pattern names on each line, in teaching order. The spelling changes `doubling` (hopped), `drop-e` (baked) and `y-to-i` (cried) are built in, and have to be taught too.

    Magic e: long-a
    Past tense: -ed doubling drop-e

**pronunciations.txt** has a word and its sounds on each line, in the CMU Pronouncing Dictionary's format. Any notation will do if the patterns use the same one. An ending comes off only if the base is listed too, so list "bake" as well as "baked". A joined word's base may be listed with the same marks or with none, so "zig-zag" or "zigzag" serves for "zig-zagged".

    bake   B EY1 K
    baked  B EY1 K T

**A base never keeps its final e** before an ending that begins with e, so "weed" isn't we + -ed, and "bees" isn't be + -es. It may drop that e, as in "baked" and "freed".

The list can't tell a true base from one that happens to fit, so this can still be wrong:
- Any other fit is accepted. With "wick" listed, "wicked" is wick + -ed, and with "corn" and an ending -er, "corner" is corn + -er. Such a word may be called decodable too soon.
- A true base that does keep its e, as in "tee-ed", isn't found, so that word may look harder than it is.

**The sight words** are in a file of their own, in any layout. Repeat `--sight` for several files, and the student knows the words of them all.

**A joined word,** such as "T-shirt" or "a.m.", is one word whenever pronunciations.txt has it with those hyphens or periods. Otherwise a passage has its parts as separate words, and among the sight words it counts for nothing. Marks at a word's ends are kept only if the list lacks the word without them. So where "in" and "cause" are listed, "in." and "'cause" are taken for those, in a passage and among the sight words.

**A wrapped word** is read as if it were on one line, in a passage and among the sight words. A word is wrapped where a line ends in a letter and one hyphen or soft hyphen, and the very next line begins with a letter. Spaces around the break don't matter. The hyphen stays if pronunciations.txt has the whole word with it, and is otherwise dropped, even if that leaves an unknown word. A soft hyphen is always dropped.

The text can't always tell which word was meant, so this can still be wrong:
- With both listed, a "resent" that's wrapped after "re" is taken for "re-sent", which may be easier.
- An unlisted "big-dog" that's wrapped at its hyphen is the unknown word "bigdog". If the closed-up word is listed, it's taken for that, even among the sight words. A single hyphen that's typed for a dash joins two words in the same way.
- A word is still judged as two if a blank line, a page break on a new line or a page number comes between its halves, or the second begins with an apostrophe or a digit, or the copy has lost the line break, as in "leg- end". The passage can then look too easy, and a sight file can count for the halves.

**A lost letter** stays in its word, which is then unknown. In a passage or a sight file, any control character but a tab or a line or page break (U+0009 to U+000D, and U+0085) counts as U+FFFD does, and the report shows it as U+FFFD, as in `pat�`.

This can still be wrong:
- A letter that left nothing behind, or became a tab, a break, a space or a `?`, can't be seen to be lost. Some PDFs give "fl" as U+000D, so "flour" is still "our", and the passage can look too easy.
- A control character that stood for no letter, such as a U+001A at a file's end, makes an unknown word.
- A spelling that's in pronunciations.txt with U+FFFD is found like any other, whichever letter was lost.

## The library
readable.stet has all that a caller can use, and the library reads no files. Add it to a program with `stet add DIR tutor/readable`, where DIR is this folder.

```stet
import tutor/readable { Lexicon, Passage, Patterns, Student }

fn main() {
  patterns = Patterns.parse("c c K\nk k K\nlong-a a_e EY")
  sequence = readable.parse_lessons("Letters: c k\nMagic e: long-a", patterns)
  lexicon = Lexicon.parse("cake K EY K\nthe DH AH")
  taught = readable.taught(sequence, through: 1)
  student = Student { taught, sight_words: readable.parse_sight_words("the", lexicon) }

  found = readable.assess(Passage.new("The cake!", patterns, lexicon), student, sequence)
  Console.print("{found.readable_count} of {found.word_count}")  // 1 of 2
  if found.suggestion is some(best) { Console.print(best.lesson.title) }  // Magic e

  picked = readable.words_to_preview(found, limit: 3)
  for word in picked.words { Console.print(word.spelling) }  // cake
  Console.print("{picked.gain} more, {picked.band.name}")    // 1 more, ready
}
```

`describe(found)` writes the report, and `describe(found, picked)` adds the preview to it. The limit has to be at least 1.

A lesson's number is its place in the sequence that's given, from 1, so sequences can be joined with `+`. The best next lesson's is `best.number`.

A `Passage` can be assessed for any number of students. For one word, use `Word.new` and `judge`. Unlike a passage, that word has to be in lower case already, and its obstacles are chosen without regard to the lessons.

An irregular word's verdict is `:out_of_place(reading)` if only conditions rule it out, and otherwise `:irregular`. `is_irregular()` is true of both. The reading's `alignment.misplaced` has the byte of its base at which each misplaced pattern begins.

## What's proved, and what's tested
These are proved of the library's answers, for every course, student and passage. A *reading* is one way to match all of a word's letters to all the sounds of one of its listed pronunciations, using the tutor's patterns, endings and spelling changes.

Of each word:
- It's decodable exactly when it has a reading in which everything has been taught, and each pattern stands where its conditions allow.
- It's irregular only if it would have no such reading with everything taught. It's then out of place exactly when conditions are all that's in the way. The reading that's given has the fewest misplaced patterns, and marks just those.
- An ending comes off only if the base is listed, with the base's own sounds and letters. Hyphens, periods and an opening apostrophe may differ.
- Before an ending, only a final consonant is doubled, only a final e is dropped, and only a final y becomes i. The first two need an ending that begins with a vowel or y. A base never keeps its final e before an ending that begins with e.
- It's unknown exactly when the pronunciation list lacks it. It's readable exactly when it's decodable, or is both listed and known by sight.

Of the passage:
- Each word is counted once, and the band follows its cutoffs with no rounding.
- Teaching more patterns or sight words never lowers the count of readable words. Nor does adding patterns to the course, taught or not. Adding conditions never makes a word readable.
- The best next lesson unlocks as many words as it says, and no other single lesson unlocks more. If none is named, no single lesson unlocks any.
- Once the words to preview are known by sight, the passage gains as many running words as the preview says, and gets the band that it says. No other choice of up to N words gains more.
- The words to preview are all different, each of them helps, and the largest gain comes first. There are fewer than N only if no other word would help.

Of the lessons:
- `taught` gives the names in just the lessons that are asked for, by their places in the sequence, and refuses a number that has no lesson.
- The best next lesson and each obstacle's lesson are numbered by those places too.

Of the obstacles:
- Teaching all of a blocked word's obstacles makes it readable, and teaching just some of them doesn't make it decodable. Each is untaught, and is used by the reading that's given for the word.
- As the lessons are taught in order, a blocked word becomes readable at the very lesson that finishes its obstacles. So an obstacle is in no lesson only if all the lessons together leave the word blocked.
- Each obstacle's count and first lesson are right, and the largest count comes first.

**The proofs take the course and the words as they were read.** If a file is misread, or the text is split into the wrong words, the band can be wrong, even too easy. "The tutor's files" above, and REVIEWS.md, have the known cases. These are only tested:
- Reading the files, and looking a word up in the pronunciation list.
- Finding the words in a passage or a sight file, wrapped or not, and that a joined sight word never counts for its parts.
- What a word's hyphens, periods and apostrophes do: which need no pattern, where they stop a condition, and whether a base that's listed with them is found. If it's missed, a decodable word may be called irregular.
- Which reading gives a word's obstacles, when the lessons open several equally soon. Another may have fewer.
- Breaking ties among lessons, obstacles or words to preview, listing the words that a lesson unlocks, and flagging second pronunciations.
- The printed report, its percentages, and that `--preview` leaves the rest of it as it was.
- The command, including a book of 400,000 words against a list of 140,000.

Besides examples, made-up courses, with conditions and without, are run from their files to the printed report, and compared with a plain model that shares no code with the library (src/model.tests). The aligner is also compared with a brute-force model on every short word of a small language.

The proofs are about calls that return, and say nothing of time or memory. Indexes and arithmetic that aren't proved safe are checked at run time. src/proved.stet has the rules that span several calls, and src/proofs/ has the lemmas.
