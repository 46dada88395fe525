import ./helpers { said }
import ./source { BadLine }

test "the CMU dictionary's format is read" {
  file = """
    ;;;
    ;;; a comment
    READ     R EH1 D
    READ(1)  R IY1 D
    don’t\tD OW1 N T  # a note
    (PAREN   P ER0 EH1 N
    """
  lexicon = Lexicon.parse(file)
  expect lexicon.by_spelling.keys() == ["read", "don't", "(paren"]
  expect lexicon.pronunciations("read") == [said("R EH D"), said("R IY D")]
  expect lexicon.lists("don't", said("D OW N T"))
  expect not lexicon.lists("don't", said("D OW N"))
  expect not lexicon.has("reads")
}

test "pronunciations that differ only in stress are one" {
  expect Lexicon.parse("the DH AH0\nthe DH AH1").pronunciations("the") == [said("DH AH")]
}

test "a clipped word doesn't lend its sounds to the whole one" {
  expect not Lexicon.parse("'cause K AH Z").has("cause")
}

test "a word with no sounds is refused" {
  expect Lexicon.parse("at AE T\ncat") fails BadLine { number: 2, problem: :incomplete_word }
}
