# Notes

## Rules that must always hold
1. A word is called decodable exactly when patterns that my student was taught account for every one of its letters and sounds, each standing where its conditions allow.
2. A word that's missing from my pronunciation list is reported as unknown, and is never guessed at or counted as readable.
3. Teaching another pattern, even one that I've just added, or giving one more sight file never lowers the count of readable words. Adding a line to my patterns never makes a word unreadable, and adding a condition to a line never makes one readable.
4. The lesson that's named unlocks as many words as it says, and no other lesson unlocks more.
5. Every word of the passage is counted once, and a passage is never banded as easier than it is.
6. If I teach the obstacles that are listed for a word, my student can read it, and none of them can be skipped. Teaching my lessons in order, I finish them at the very lesson that first makes it decodable, so one is in no lesson only if all my lessons together leave the word undecodable.
7. Knowing a joined word by sight never makes any other word readable.
8. An ending comes off only if I've listed a word with the base's own letters and sounds, and that base never keeps its final e before an ending that begins with e.
9. The words to preview gain as many running words as is said, and reach the band that's said. No other choice of up to N words gains more, and the rest of the report is the same with `--preview` as without it.
10. Wrapping a word between two of its letters changes no answer, unless I've also listed it with that hyphen.
11. A word with a lost letter is never taken for another word.
12. My student is credited only with the patterns of the lessons that I named.

## Other rules
- A word that taught patterns spell out in full needs no ending's lesson. So "cats" doesn't wait for -s, and "named" is decodable with Magic e, before drop-e is taught, unless a condition keeps a_e to a word's end.
- & @ % ‰ ° §, currency signs and mathematical signs count as letters, so "&" and "$5" are words, and are unknown unless they're listed. Emoji and # * / < > | ~ are passed over.
- A listed joined word isn't found inside a longer one. So an unlisted "big-T-shirt" is big, t and shirt, even if "t-shirt" is listed.
- At a wrap, a lost letter and a sign such as & are letters, and a digit isn't. Invisible characters are passed over, even a soft hyphen beside the hyphen. A page break ends a line, as a line break does.
- An apostrophe between a letter and a wrap's hyphen counts as a letter, so "jack-o'-" and "lantern" are wrapped. One that begins the next line doesn't, so "rock-" and "'n'-roll" aren't.
- In a sight file, comments come off before wraps are looked for, so a hyphen that ends a comment wraps nothing.
- If a word is wrapped twice or more, and is listed with several choices of those hyphens, the one with the most wins, and then the one that's listed first.
- The words of a condition, and those in brackets, are in lower case, as `silent` is, but a choice can't be `when`, `not`, `before` or `after` in capitals either. A line's conditions begin at the first `when` after its spelling, so a pattern may be named or spelled "when". Without that word, the rest of the line is sounds.
- An accented letter is neither a `[vowel]` nor a `[consonant]`.
- A pattern's own letters may still lie on both sides of a hyphen or a period. Only its conditions stop there.
- Conditions ignore an apostrophe at a base's end. One beside a hyphen is inside the joined word, where it needs a pattern too. So the o of "jack-o'-lantern" is before `'[end]`, and not before `[end]`.
- A base keeps the word's marks in the same places. So conditions see "rac-e" in a listed "rac-ing", and its c isn't before e.
- A word is out of place only if none of its pronunciations has a reading whose conditions hold, taught or not, and it isn't known by sight. A split pattern and the one in its gap count as two patterns.
- Case is ignored, and curly apostrophes and stand-ins such as ´ count as straight ones. A numeral is a word, so it's unknown unless it's listed, and a comma or a colon parts two, as in 1,000.
- An apostrophe inside a word is a letter that some pattern has to account for, such as the ending -'s. One at either end needs no pattern, and nor does a hyphen or a period.
- A dash or an ellipsis never joins words. In a passage, a period beside a hyphen parts them too, as in "a.m.-p.m.", unless the whole is listed. Among the sight words, that unlisted whole counts for nothing.
- Endings can be stacked, as in "helpers". In a joined word, some bases may be listed with the marks and others without.
- Any letter from a to z but a, e, i, o, u and y may be doubled. Any final y may become i, before any ending.
- A name counts at the first lesson that has it, and a name in no lesson comes after every lesson.
- A control character in the course stands for no lost letter. One in a pattern's name or a lesson's title is printed as U+FFFD.
- A course's file can't be a link to one outside its folder.
