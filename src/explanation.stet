// Shows how each word's letters line up with its sounds, so that the tutor can check a verdict.
import unicode
import ./assessment { Finding }
import ./endings { Suffix }
import ./piece { Piece }
import ./reading { Reading }
import ./sound { Sound }

pub fn of_words(findings: [Finding]) -> Text { unicode.format_table(findings.map(row), []) }

fn row(finding: Finding) -> List<Text> {
  match finding.verdict {
    :decodable(reading) => [finding.spelling, "decodable", of_reading(reading)]
    :sight => [finding.spelling, "known by sight"]
    :blocked(reading, needs) => [
      finding.spelling,
      "needs {needs.keys().join(" ")}",
      of_reading(reading),
    ]
    :out_of_place(reading) => [finding.spelling, "out of place", of_reading(reading)]
    :irregular => [finding.spelling, "irregular"]
    :unknown => [finding.spelling, "unknown"]
  }
}

pub fn of_reading(reading: Reading) -> Text {
  var shown = List<Text>(), at = 0
  for piece in reading.alignment.pieces {
    for (offset, text) in patterns_of(piece) {
      shown.push(if reading.alignment.misplaced.has(Size(at + offset)) { "{text}!" } else { text })
    }

    at += piece.byte_count()
  }

  (shown + reading.breakdown.suffixes.map(of_suffix)).join("  ")
}

// Returns each of the piece's patterns, with the byte of the piece at which it begins.
fn patterns_of(piece: Piece) -> List<(Size, Text)> {
  match piece {
    :whole(pattern) => [(0, pair(pattern.letters, pattern.sounds))]
    :split(outer, inner) => [
      (0, pair("{outer.before}_{outer.after}", outer.sounds)),
      (outer.before.size, pair(inner.letters, inner.sounds)),
    ]
  }
}

fn of_suffix(suffix: Suffix) -> Text {
  ending = pair("-{suffix.ending.letters}", suffix.ending.sounds)
  if suffix.change is some(change) { "({change.label})  {ending}" } else { ending }
}

fn pair(letters: Str, sounds: [Sound]) -> Text {
  if sounds.is_empty() { "{letters}=silent" } else { "{letters}={sounds.join("+")}" }
}
