import ./helpers { assessed }

test "a report has the band, the best lesson and each word that can't be read" {
  expect of_passage(assessed("Pam, tap it. Mash, mash the tax ship!", through: 1, sight: "it"))
    == """
      Band: frustration (too hard for now)
      Readable: 2 of 8 words (25%)
        1  decodable
        1  known by sight
        4  not taught yet
        1  irregular
        1  unknown

      Best next: lesson 3 (Digraphs) unlocks 2 words, to reach 50%
        mash

      Obstacle: sh (lesson 3) blocks 3 words
        mash×2, ship
      Obstacle: x (in no lesson) blocks 1 word
        tax
      Obstacle: short-i (lesson 2) blocks 1 word
        ship

      Irregular, since no patterns fit
        the

      Unknown, since the pronunciation list lacks them
        pam

      """
}

test "a passage that's ready needs no advice" {
  text = of_passage(assessed("Tap!", through: 1))
  expect text.starts_with("Band: ready (every word can be read)\nReadable: 1 of 1 word (100%)\n")
  expect text.ends_with("0  unknown\n")
}

test "one hard word in a thousand isn't rounded away" {
  text = of_passage(assessed("tap ".repeat(999) + "ship", through: 1))
  expect text.contains("999 of 1,000 words (99%)")
  expect text.contains("No one lesson would unlock a word.")
}

test "a long preview is wrapped and counted like any other list" {
  words = "tip it mash ship tape tax the tapped mashed "
  found = assessed(words.repeat(1000) + "Pam", through: 1)
  expect of_passage(found, preview.choose(found, 9)).contains("""

    Preview these to gain 9,000 words, and reach 99% (independent)
      tip×1000, it×1000, mash×1000, ship×1000, tape×1000, tax×1000, the×1000,
      tapped×1000, mashed×1000

    """)
}
