import ./helpers { assessed }

test "each word is shown with its verdict and its alignment" {
  found = assessed("tape tax tapped it the Pam", through: 1, sight: "it")
  expect of_words(found.findings).lines() == [
    "tape    needs long-a        t=T  a_e=EY  p=P",
    "tax     needs x             t=T  a=AE  x=K+S",
    "tapped  needs doubling -ed  t=T  a=AE  p=P  (doubling)  -ed=T",
    "it      known by sight",
    "the     irregular",
    "pam     unknown",
  ]
}

test "a silent letter is shown as one" { expect pair("b", []) == "b=silent" }
