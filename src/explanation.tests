import ./decoding { Word }
import ./helpers { assessed, names }
import ./lexicon { Lexicon }
import ./patterns { Patterns }
import ./student { Student }

test "each word is shown with its verdict and its alignment" {
  found = assessed("tape tax tapped it the Pam", through: 1, sight: "it")
  expect of_words(found.findings).lines() == [
    "tape    needs long-a        t=T  a_e=EY  p=P",
    "tax     needs x             t=T  a=AE  x=K+S",
    "tapped  needs doubling -ed  t=T  a=AE  p=P  (doubling)  -ed=T",
    "it      known by sight",
    "the     irregular",
    "pam     unknown",
  ]
}

test "a silent letter is shown as one" { expect pair("b", []) == "b=silent" }

fn out_of_place(word: Str, taught: Str = "") -> Text {
  patterns = Patterns.parse("""
    m       m    M       when after [start]
    mm      mm   M       when before [end]
    quiet   m    silent  when before [end]
    é       é    EY
    short-a a    AE      when before x
    long-a  a_e  EY      when before [end]
    -s      -s   Z
    s       s    Z       when before x
    """)
  lexicon = Lexicon.parse("""
    mame    M EY M
    mamé    M AE M EY
    éameé   EY EY M EY
    émmé    EY M EY
    ma      M AE
    mas     M AE Z
    """)
  verdict = Word.new(word, patterns, lexicon).judge(Student { taught: names(taught) })
  :out_of_place(reading) = verdict else panic("conditions rule out each of these words")
  of_reading(reading)
}

test "each misplaced pattern is marked, and no other" {
  expect out_of_place("mame") == "m=M  a_e=EY  m=M!"
  expect out_of_place("éameé") == "é=EY  a_e=EY!  m=M!  é=EY"
  expect out_of_place("mamé") == "m=M  a=AE!  m=M!  é=EY"
}

test "the reading with the fewest misplaced patterns is shown, taught or not" {
  expect out_of_place("émmé", taught: "é m quiet") == "é=EY  mm=M!  é=EY"
  expect out_of_place("mas", taught: "m short-a s") == "m=M  a=AE!  -s=Z"
}
