# Readable With Today's Lessons

This program is for a tutor who wants stories that her student can read without guessing. You give it your lessons, the spelling patterns that they teach and a list of words with their sounds. It tells you how much of a story the student can read today, what stands in the way of the rest, and which lesson would help the most. It's a library in Stet, with a small command.

## Judge a story
Run these from this folder. The first builds the command, and the second judges the sample story for a student who has had the first five lessons of the sample course.

```sh
stet build
tmp/main --course sample/course --sight sample/sight.txt --through 5 sample/story.txt
```

It prints this report:

```text
Band: frustration (too hard for now)
Readable: 31 of 44 words (70%)
  23  decodable
   8  known by sight
  11  not taught yet
   1  irregular
   1  unknown

Best next: lesson 7 (Magic e) unlocks 7 words, to reach 86%
  jake, cake, came, ate

Obstacle: long-a (lesson 7) blocks 8 words
  jake×2, baked, cake×3, came, ate
Obstacle: -ed (lesson 6) blocks 3 words
  baked, jumped, hopped
Obstacle: drop-e (lesson 9) blocks 1 word
  baked
Obstacle: doubling (lesson 9) blocks 1 word
  hopped
Obstacle: quiet-b (lesson 12) blocks 1 word
  crumbs

Irregular, since no patterns fit
  said

Unknown, since the pronunciation list lacks them
  giles

Check these, since each has another pronunciation that isn't decodable
  wind
```

### What the report means
Every count is of *running words*, so a word counts each time that it appears. Each word is one of five kinds.

| Kind | What it means |
|-|-|
| decodable | The student can sound it out, since patterns that have been taught account for all of its letters and sounds. |
| known by sight | The student can't sound it out, but it's one of their sight words. |
| not taught yet | Your patterns fit it, but it's blocked until more of them are taught. |
| irregular | Your patterns don't fit it, and wouldn't even if they were all taught. |
| unknown | It isn't in your pronunciation list, and the program never guesses. |

A word is *readable* if it's decodable or known by sight. The *band* says how hard the story is, and goes by the share of its words that are readable.

| Band | Readable words | What to do |
|-|-|-|
| ready | all | Give it to the student, who can read every word. |
| independent | at least 95% | Let them read it alone, after a look at the hard words. |
| instructional | at least 90% | Read it together. |
| frustration | fewer | Keep it for later, since it's too hard for now. |

The *best next* lesson is the one that would unlock the most words if you taught it now, without the lessons before it. The earliest wins a tie.

An *obstacle* is something that a blocked word needs and that hasn't been taught. A word is listed under each of its obstacles, so their counts overlap. If a word can be sounded out in several ways, its obstacles come from the way that your lessons reach soonest when they're taught in order, so the best next lesson may be a later one.

The last section asks you to check "wind", because the student can sound out only one of its two pronunciations. The band can be wrong in a few such ways, which are all under [Known limits](#known-limits).

## Write your first course
A course is a folder with three text files. This is a very small one, in a folder named my-course, and sample/course is a larger one to copy. Save each file as UTF-8. In any file but the story, `#` begins a comment.

**patterns.txt** has a pattern on each line: its name, its spelling and the sounds that it makes.

```text
b        b    B
c        c    K
k        k    K
t        t    T
short-a  a    AE
long-a   a_e  EY      # a split pattern, as in cake
-ed      -ed  T       # an ending
-ed      -ed  IH D
```

Lines that share a name are taught together. A name can't have a colon. For a letter that makes no sound, write `silent` in place of the sounds. A split pattern's gap holds exactly one plain pattern, so "paste" needs a pattern for st. A pattern applies anywhere in a word, unless you give it [conditions](#conditions).

**lessons.txt** has a lesson on each line, in teaching order: its title, a colon and the names that it teaches. A title may have a colon of its own.

```text
First sounds: b c k t short-a
Magic e: long-a
Past tense: -ed drop-e
```

Three spelling changes are built in: `doubling` (hopped), `drop-e` (baked) and `y-to-i` (cried). They have to be taught too, and no pattern can take one of their names.

**pronunciations.txt** has a word and its sounds on each line, in the format of the CMU Pronouncing Dictionary. Give a word a second line for a second pronunciation.

```text
bake   B EY1 K
baked  B EY1 K T
cake   K EY1 K
cat    K AE1 T
the    DH AH0
```

List every word of your stories, even the sight words, since a word that isn't listed is unknown. An ending comes off only if the base is listed too, so list "bake" as well as "baked". Any notation for sounds will do if the patterns use the same one. A final 0, 1 or 2 on one of that dictionary's vowels, as in EY1, marks stress and is ignored. Any other sound is taken as written, so oo1 and oo2 are two sounds.

**The sight words** belong to one student, so they go in a file of their own, in any layout. Knowing "want" by sight doesn't make "wants" readable. Here, sight.txt has just one word:

```text
the
```

With no file named, the story is read from standard input. So this judges one sentence for a student who has had two lessons:

```sh
echo 'The cat baked the cake.' | tmp/main --course my-course --sight sight.txt --through 2
```

```text
Band: frustration (too hard for now)
Readable: 4 of 5 words (80%)
  2  decodable
  2  known by sight
  1  not taught yet
  0  irregular
  0  unknown

Best next: lesson 3 (Past tense) unlocks 1 word, to reach 100%
  baked

Obstacle: drop-e (lesson 3) blocks 1 word
  baked
Obstacle: -ed (lesson 3) blocks 1 word
  baked
```

## More that the command can do
`--also 7` adds a lesson that was taught out of order, and you can repeat it. You can repeat `--sight` too, and the student then knows the words of all those files.

`--explain` shows how each word's letters line up with its sounds, such as `b=B  a_e=EY  k=K  (drop-e)  -ed=T` for "baked". Use it when a word's verdict surprises you.

`--preview N` picks up to N words to teach by sight before reading. They're those that would gain the most running words, with no further lesson. N is a whole number from 1 up. With `--preview 2`, the sample story's report has one more section, after the best next lesson:

```text
Preview these to gain 5 words, and reach 81% (frustration)
  cake×3, jake×2
```

The percentage and the band are what the passage would then get. The largest gain comes first, and a tie goes to the word that comes first in the passage. It picks fewer than N if no more would help, and with none it says `No word to preview.` An unknown word is never picked, since it stays unknown until it's in the pronunciation list.

The exit code is 0 for a report in any band, 1 for a mistake in the course or a passage with no words, 2 for a wrong option or a file that can't be read, and 3 if output was lost. A closed pipe ends it quietly, with 141.

## Finer points
You can write a first course without knowing these.

### Conditions
Conditions say where in a word a plain or split pattern applies. They follow `when` and are parted by commas, and all of them have to hold. A pattern with none applies anywhere, and an ending can't have any.

    short-o  o    AO      when not before r
    quiet-b  b    silent  when after m, before [end]
    open-o   o    OW      when before [end] [consonant][vowel]
    long-a   a_e  EY      when before [end]
    soft-c   c    S       when before e i y
    quiet-k  k    silent  when after [start], before n

- A condition is `before`, `after`, `not before` or `not after`, and one or more choices. `before` holds if the letters right after the pattern begin with any choice, and `after` if those right before it end with one. `not` means that none does.
- A choice is a run of letters, `[vowel]` (a, e, i, o, u or y) and `[consonant]` (the rest of a to z). `[end]` may finish a `before` choice, and `[start]` may begin an `after` choice, and either can stand alone. `when`, `not`, `before` and `after` can't be choices.
- A split pattern looks outward from its first and last letters. The pattern in its gap keeps its own conditions, and sees its real neighbors.
- Lines that differ only in their conditions are alternatives.
- When endings come off, conditions see the base alone, such as "crumb" in "crumbs" or "race" in "racing". A reading with no ending sees the whole word.
- In a joined word, each hyphen or period is an end and a start, and no condition looks across it. That holds in its base too, even one that's listed without marks.
- An apostrophe at a word's end or start is ignored. Inside, it's a letter, and is neither a vowel nor a consonant.

A word that only conditions rule out counts as irregular, but is listed under "Irregular, since a pattern is out of place". Look there for a condition that's too tight. `--explain` shows a reading with the fewest misplaced patterns, taught or not, and puts `!` after each:

    rabbit  out of place  r=R  a=AE  b=B  b=silent!  i=IH  t=T

### Endings
A base never keeps its final e before an ending that begins with e, so "weed" isn't we + -ed, and "bees" isn't be + -es. It may drop that e, as in "baked" and "freed".

### Joined words
A joined word, such as "T-shirt" or "a.m.", is one word whenever pronunciations.txt has it with those hyphens or periods. Otherwise a passage has its parts as separate words, and among the sight words it counts for nothing. Its base may be listed with the same marks or with none, so "zig-zag" or "zigzag" serves for "zig-zagged".

Marks at a word's ends are kept only if the list lacks the word without them. So where "in" and "cause" are listed, "in." and "'cause" are taken for those, in a passage and among the sight words.

### Wrapped words
A wrapped word is read as if it were on one line, in a passage and among the sight words. A word is wrapped where a line ends in a letter and one hyphen or soft hyphen, and the very next line begins with a letter. Spaces around the break don't matter. The hyphen stays if pronunciations.txt has the whole word with it, and is otherwise dropped, even if that leaves an unknown word. A soft hyphen is always dropped.

### Lost letters
A wrong encoding, or a copy from a PDF, can leave U+FFFD or a private character where a letter was. It stays in its word, which is then unknown. In a passage or a sight file, any control character but a tab or a line or page break (U+0009 to U+000D, and U+0085) counts as U+FFFD does, and the report shows it as U+FFFD, as in `pat�`.

## Known limits

### These can make a passage look too easy
Some come from how a word is judged.
- **A word is decodable if any of its pronunciations is.** "Wind it up." is ready after lesson 4 of the sample, with only a line that tells you to check "wind".
- **An ending comes off any listed word that happens to fit.** With "wick" listed, "wicked" is wick + -ed, and with "corn" and an ending -er, "corner" is corn + -er. So a full dictionary can make a story pass sooner.
- **Stress is ignored, even in a pattern.** Teaching `schwa a AH0` makes "was" (W AH1 Z) decodable.
- **An unlisted joined word passes by its parts.** "re-sent" is ready once "re" and "sent" are.
- **A mark at a word's end is dropped first.** With both listed, "'em" is judged as "em", and nothing says so.

Some come from text that's copied from a book or a PDF.
- **A wrapped word can still be judged as two,** and a sight file can count for the halves. That happens if a blank line, a page break on a new line or a page number comes between them, or the second begins with an apostrophe or a digit, or the copy has lost the line break, as in "leg- end".
- **A wrapped word can be taken for another.** With both listed, a "resent" that's wrapped after "re" is taken for "re-sent". An unlisted "big-dog" that's wrapped at its hyphen is taken for "bigdog" if that's listed, even among the sight words. A single hyphen that's typed for a dash at a line's end joins two words in the same way.
- **Syllable dots or bold type inside a word part it.** `leg·end` and `**leg**end` are each judged as "leg" and "end".
- **A lost letter can't always be seen.** It may have left nothing behind, or become a tab, a break, a space or a `?`. Some PDFs give "fl" as U+000D, so "flour" is judged as "our".
- **A spelling that you've listed with U+FFFD is found like any other,** whichever letter was lost.

Some come from slips in the course that aren't refused.
- **A condition with its brackets left off is accepted.** `when not before end` looks for the letters e, n and d, so it holds at a word's end.
- **A phrase in the pronunciation list lists its first word.** After `ice cream AY1 S K R IY2 M`, "ice" is no longer unknown. It's irregular, or readable if it's a sight word.

### These can make a passage look too hard
The first three are bugs.
- **A part of a joined word loses the mark at its end.** With "goin'" listed, "a-goin'" has the unknown word "goin". With "Mr." listed, "Mr.Fox" has the unknown word "mr".
- **An ending doesn't come off a base that's listed with an apostrophe at either end.** With "'scape" and "'scaped" listed, "'scaped" is irregular. So is "fixin's" with "fixin'" listed, though listing "fixin" mends that.
- **A byte-order mark in the middle of patterns.txt becomes part of a name.** Joining two files can leave one there. The pattern is then "in no lesson" under a name that looks right, or its lesson is refused with "no pattern is named".
- **An ending comes off only at the very end of a joined word.** "mixed-up" can pass as two words, but listing it whole makes it irregular.
- **A true base that keeps its e before an ending's e isn't found,** as in "tee-ed".
- **All of a split pattern's sounds come before its gap's.** So `long-a a_le EY AH L` is accepted, and leaves "table" irregular.
- **Some other pattern lines are accepted and can't match.** The ending `-in'` leaves "hoppin'" irregular, though `-in` reads it. With `When` in capitals, `soft-c c S When before e` doesn't read "cent".
- **A heading in lessons.txt is a lesson.** After a line `Unit 1:`, `--through 2` stops short of the line that's titled "Lesson 2".
- **A sight word with a count or a number stuck to it counts for nothing,** and nothing says so. If you paste `cake×3, jake` from a preview, only "jake" is known. With `1.the 2.said`, neither word is.
- **Some marks make unknown words.** A footnote's number gives "cake1", and a zero-width space gives "bigdog". Bullets and rules such as `=======`, `+`, `→` and the private character U+F0B7 count as words, and so do the emoji ↔️ and ◼️. A control character that stood for no letter, such as a U+001A at a file's end, makes one too.
- **An unlisted joined word that's wrapped at its hyphen is closed up.** So "big-dog" becomes the unknown word "bigdog".

### These affect a caller of the library, or a very large input
- **`Word.new` and `Student.sight_words` take each spelling as it's given,** which is a bug. A listed word is unknown to `Word.new` if it's given with a curly apostrophe, a combining accent or a non-breaking hyphen. "I" and "it’s" count for nothing if they're put in `sight_words` by hand. `Passage.new` and `parse_sight_words` have no such trouble.
- **Time and memory grow with the number of different words and patterns.** When they were measured, a story of 300 words took 0.3 s against 940 patterns and 200 lessons, but a book of 20,000 different words took 10 to 14 s. A whole list of 140,000 words, judged as one passage, took 20 s and 2.5 GB.

## The library
readable.stet has all that a caller can use, and the library reads no files. Add it to a program with `stet add DIR tutor/readable`, where DIR is this folder.

```stet
import tutor/readable { Lexicon, Passage, Patterns, Student }

fn main() {
  patterns = Patterns.parse("c c K\nk k K\nlong-a a_e EY")
  sequence = readable.parse_lessons("Letters: c k\nMagic e: long-a", patterns)
  lexicon = Lexicon.parse("cake K EY K\nthe DH AH")
  taught = readable.taught(sequence, through: 1)
  student = Student { taught, sight_words: readable.parse_sight_words("the", lexicon) }

  found = readable.assess(Passage.new("The cake!", patterns, lexicon), student, sequence)
  Console.print("{found.readable_count} of {found.word_count}")  // 1 of 2
  if found.suggestion is some(best) { Console.print(best.lesson.title) }  // Magic e

  picked = readable.words_to_preview(found, limit: 3)
  for word in picked.words { Console.print(word.spelling) }  // cake
  Console.print("{picked.gain} more, {picked.band.name}")    // 1 more, ready
}
```

`describe(found)` writes the report, and `describe(found, picked)` adds the preview to it. The limit has to be at least 1.

A lesson's number is its place in the sequence that's given, from 1, so sequences can be joined with `+`. The best next lesson's is `best.number`.

A `Passage` can be assessed for any number of students. For one word, use `Word.new` and `judge`. Unlike a passage, that word has to be in lower case already, with plain apostrophes and hyphens, and its obstacles are chosen without regard to the lessons.

An irregular word's verdict is `:out_of_place(reading)` if only conditions rule it out, and otherwise `:irregular`. `is_irregular()` is true of both. The reading's `alignment.misplaced` has the byte of its base at which each misplaced pattern begins.

## What's proved, and what's tested
The compiler proves the rules below of the library's answers, for every course, student and passage. A *reading* is one way to match all of a word's letters to all the sounds of one of its listed pronunciations, using the tutor's patterns, endings and spelling changes.

These are proved of each word:
- It's decodable exactly when it has a reading in which everything has been taught, and each pattern stands where its conditions allow.
- It's irregular only if it would have no such reading with everything taught. It's then out of place exactly when conditions are all that's in the way. The reading that's given has the fewest misplaced patterns, and marks just those.
- An ending comes off only if the base is listed, with the base's own sounds and letters. Hyphens, periods and an opening apostrophe may differ.
- Before an ending, only a final consonant is doubled, only a final e is dropped, and only a final y becomes i. The first two need an ending that begins with a vowel or y. A base never keeps its final e before an ending that begins with e.
- It's unknown exactly when the pronunciation list lacks it. It's readable exactly when it's decodable, or is both listed and known by sight.

These are proved of the passage:
- Each word is counted once, and the band follows its cutoffs with no rounding.
- Teaching more patterns or sight words never lowers the count of readable words. Nor does adding patterns to the course, taught or not. Adding conditions never makes a word readable.
- The best next lesson unlocks as many words as it says, and no other single lesson unlocks more. If none is named, no single lesson unlocks any.
- Once the words to preview are known by sight, the passage gains as many running words as the preview says, and gets the band that it says. No other choice of up to N words gains more.
- The words to preview are all different, each of them helps, and the largest gain comes first. There are fewer than N only if no other word would help.

These are proved of the lessons:
- `taught` gives the names in just the lessons that are asked for, by their places in the sequence, and refuses a number that has no lesson.
- The best next lesson and each obstacle's lesson are numbered by those places too.

These are proved of the obstacles:
- Teaching all of a blocked word's obstacles makes it readable, and teaching just some of them doesn't make it decodable. Each is untaught, and is used by the reading that's given for the word.
- As the lessons are taught in order, a blocked word becomes readable at the very lesson that finishes its obstacles. So an obstacle is in no lesson only if all the lessons together leave the word blocked.
- Each obstacle's count and first lesson are right, and the largest count comes first.

**The proofs take the course and the words as they were read.** If a file is misread, or the text is split into the wrong words, the band can be wrong, even too easy. [Known limits](#known-limits) has the cases that have been seen. These parts are only tested:
- Reading the files, and looking a word up in the pronunciation list.
- Finding the words in a passage or a sight file, wrapped or not, and that a joined sight word never counts for its parts.
- What a word's hyphens, periods and apostrophes do: which need no pattern, where they stop a condition, and whether a base that's listed with them is found. If it's missed, a decodable word may be called irregular.
- Which reading gives a word's obstacles, when the lessons open several equally soon. Another may have fewer.
- Breaking ties among lessons, obstacles or words to preview, listing the words that a lesson unlocks, and flagging second pronunciations.
- The printed report, its percentages, and that `--preview` leaves the rest of it as it was.
- The command, including a book of 400,000 words against a list of 140,000.

Besides examples, made-up courses, with conditions and without, are run from their files to the printed report, and compared with a plain model that shares no code with the library (src/model.tests). The aligner is also compared with a brute-force model on every short word of a small language.

The proofs are about calls that return, and say nothing of time or memory. Indexes and arithmetic that aren't proved safe are checked at run time.

## Finding your way in the code
src/main.stet is the command, and it only calls readable.stet. A passage goes through the modules in src/ in this order:
1. patterns, conditions, lessons and lexicon read the course.
2. runs and words find the passage's words, with help from normal_form, characters and marks.
3. endings takes a word's endings off, chart aligns the base that's left, and a route holds the two.
4. decoding judges the word for a student, and its part needs chooses a blocked word's obstacles.
5. assessment, next_lesson and preview sum up the passage, and report and explanation write it out.

A function's claims are at its top. src/proved.stet has the rules that span several calls, and src/proofs/ has the lemmas. A module's tests are beside it, src/end_to_end/ has more tests of the command, and the scripts in test/ try the built command and the library from outside. Check a change with `stet prove --thorough`, and then `stet test --thorough --scripts`.
