// Why a word is listed under each obstacle that it needs.
part of assessment

pub proof fn obstacle_has_its_words(
  obstacle: Obstacle,
  findings: [Finding],
  at: Size,
  sequence: [Lesson],
) {
  require obstacle.is_true_of(findings, sequence),
    at < findings.size,
    findings[at].needs(obstacle.name)
  claim any word in obstacle.words { word.spelling == findings[at].spelling }
}
