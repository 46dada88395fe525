// Writes an assessment out for the tutor.
import printf
import unicode
import unicode/wrapping
import ./assessment { Assessment, Finding, Obstacle }
import ./decoding { Verdict }
import ./preview { Preview }

const line_width = 80

pub fn of_passage(assessment: Assessment, picked: Preview? = none) -> Text {
  sections: List<Text> = [
    summary(assessment),
    advice(assessment),
    if picked is some(chosen) { preview_section(chosen, assessment) } else { "" },
    assessment.obstacles.map(obstacle_section).join(""),
    word_section(
      "Irregular, since no patterns fit",
      having(assessment, verdict => verdict is :irregular),
    ),
    word_section(
      "Irregular, since a pattern is out of place",
      having(assessment, verdict => verdict is :out_of_place(_)),
    ),
    word_section(
      "Unknown, since the pronunciation list lacks them",
      having(assessment, verdict => verdict is :unknown),
    ),
    word_section(
      "Check these, since each has another pronunciation that isn't decodable",
      assessment.findings.filter(finding => finding.is_ambiguous),
    ),
  ]
  sections.filter(text => not text.is_empty()).join("\n")
}

fn summary(assessment: Assessment) -> Text {
  rows = [
    count_row("decodable", having(assessment, verdict => verdict is :decodable(_))),
    count_row("known by sight", having(assessment, verdict => verdict is :sight)),
    count_row("not taught yet", having(assessment, verdict => verdict is :blocked(_, _))),
    count_row("irregular", having(assessment, verdict => verdict.is_irregular())),
    count_row("unknown", having(assessment, verdict => verdict is :unknown)),
  ]
  readable = assessment.readable_count
  total = assessment.word_count
  share = percent(readable, total)
  "Band: {assessment.band.name} ({assessment.band.advice})\n"
    + "Readable: {readable.with_commas()} of {total.with_noun("word")} ({share})\n"
    + unicode.format_table(rows, [:left, :right])
}

fn count_row(label: Str, findings: [Finding]) -> List<Text> {
  ["", findings.sum(finding => finding.count).with_commas(), label]
}

fn advice(assessment: Assessment) -> Text {
  best = assessment.suggestion else {
    return if assessment.band is :ready { "" } else { "No one lesson would unlock a word.\n" }
  }

  lesson = "lesson {best.number} ({printf.replace_control_chars(best.lesson.title)})"
  gain = best.gain.with_noun("word")
  reached = percent(assessment.readable_count + best.gain, assessment.word_count)
  section("Best next: {lesson} unlocks {gain}, to reach {reached}", best.words)
}

fn preview_section(picked: Preview, assessment: Assessment) -> Text {
  if picked.words.is_empty() { return "No word to preview.\n" }

  gain = picked.gain.with_noun("word")
  reached = percent(assessment.readable_count + picked.gain, assessment.word_count)
  word_section(
    "Preview these to gain {gain}, and reach {reached} ({picked.band.name})",
    picked.words,
  )
}

fn obstacle_section(obstacle: Obstacle) -> Text {
  name = printf.replace_control_chars(obstacle.name)
  lesson = if obstacle.lesson is some(number) { "lesson {number}" } else { "in no lesson" }
  word_section(
    "Obstacle: {name} ({lesson}) blocks {obstacle.count.with_noun("word")}",
    obstacle.words,
  )
}

fn having(assessment: Assessment, matches: fn(Verdict) -> Bool) -> List<Finding> {
  assessment.findings.filter(finding => matches(finding.verdict))
}

fn word_section(heading: Str, findings: [Finding]) -> Text {
  section(heading, findings.map(with_count))
}

fn with_count(finding: Finding) -> Text {
  if finding.count == 1 { finding.spelling } else { "{finding.spelling}×{finding.count}" }
}

// A section with no items is left out.
fn section(heading: Str, items: [Text]) -> Text {
  if items.is_empty() { return "" }
  rows = wrapping.at_spaces(items.join(", "), F64(line_width - 2), item => F64(item.char_count()))
  "{heading}\n  {rows.join("\n  ")}\n"
}

// This rounds down, so that it never shows a cutoff that the passage has missed.
fn percent(part: Int, whole: Int) -> Text { "{part * 100 / whole}%" }
