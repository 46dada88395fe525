import ./helpers { said }

const file = """
  short-a  a    AE
  open-a   a    EY
  long-a   a_e  EY
  k        k    K
  th       th   DH
  x        x    K S
  final-e  e    silent
  """

fn first_names(letters: Str, sounds: Str) -> List<Text> {
  first_pieces(Patterns.parse(file), letters, said(sounds)).map(piece => piece.names().join(" "))
}

test "a pattern has to match both the letters and the sounds" {
  expect first_names("at", "AE T") == ["short-a"]
  expect first_names("as", "AA Z").is_empty()
  expect first_names("cat", "K AE T").is_empty()
}

test "a pattern may make two sounds, or none" {
  expect first_names("x", "K S") == ["x"]
  expect first_names("x", "K").is_empty()
  expect first_names("e", "") == ["final-e"]
}

test "a split pattern goes around one other pattern" {
  expect first_names("ake", "EY K") == ["long-a k", "open-a"]
  expect first_names("athe", "EY DH") == ["long-a th", "open-a"]
}

test "a split pattern needs its gap filled and its last letter" {
  expect first_names(each("ae", "ak", "aki", "akke"), "EY K K") == ["open-a"]
}
