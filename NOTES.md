# Notes

## Open questions about the spec
- **Is a sight word that's missing from the pronunciation list readable?** The spec says that missing words are unknown, with no exception, so it's unknown until it's added to the list.
- **Should "cats" wait for the lesson on -s?** It doesn't. Endings are a second way to read a word, and a word that taught patterns spell out in full needs none. Otherwise "seed" (see + ed) would wait for -ed.
- **What if a word has two pronunciations, like "live"?** It's decodable if either is, since lists give weak forms of words like "and" and "can". The report names such words, for the tutor to check.
- **Does "the most words" count repeats?** Yes. Every count is of running words, which is what the student meets on the page.

## Rules that must always hold
1. A word is called decodable only when patterns that my student was taught account for every one of its letters and sounds.
2. A word that's missing from my pronunciation list is reported as unknown, and is never guessed at or counted as readable.
3. Teaching another pattern never lowers the count of readable words.
4. The lesson that's named unlocks as many words as it says, and no other lesson unlocks more.
5. Every word of the passage is counted once, and a passage is never banded as easier than it is.
6. If I teach the obstacles that are listed for a word, my student can read it.
