// Shows how each word's letters line up with its sounds, so that the tutor can check a verdict.
import unicode
import ./assessment { Finding }
import ./endings { Suffix }
import ./piece { Piece }
import ./reading { Reading }
import ./sound { Sound }

pub fn of_words(findings: [Finding]) -> Text { unicode.format_table(findings.map(row), []) }

fn row(finding: Finding) -> List<Text> {
  match finding.verdict {
    :decodable(reading) => [finding.spelling, "decodable", of_reading(reading)]
    :sight => [finding.spelling, "known by sight"]
    :blocked(reading, needs) => [
      finding.spelling,
      "needs {needs.keys().join(" ")}",
      of_reading(reading),
    ]
    :irregular => [finding.spelling, "irregular"]
    :unknown => [finding.spelling, "unknown"]
  }
}

pub fn of_reading(reading: Reading) -> Text {
  pieces = reading.alignment.pieces.map(piece => of_piece(piece))
  (pieces + reading.breakdown.suffixes.map(of_suffix)).join("  ")
}

fn of_piece(piece: Piece) -> Text {
  match piece {
    :whole(pattern) => pair(pattern.letters, pattern.sounds)
    :split(outer, inner) =>
      pair("{outer.before}_{outer.after}", outer.sounds) + "  " + pair(inner.letters, inner.sounds)
  }
}

fn of_suffix(suffix: Suffix) -> Text {
  ending = pair("-{suffix.ending.letters}", suffix.ending.sounds)
  if suffix.change is some(change) { "({change.label})  {ending}" } else { ending }
}

fn pair(letters: Str, sounds: [Sound]) -> Text {
  if sounds.is_empty() { "{letters}=silent" } else { "{letters}={sounds.join("+")}" }
}
