import ./assessment { Assessment, assess }
import ./lessons { Lesson }
import ./lexicon { Lexicon }
import ./passage { Passage }
import ./patterns { Patterns }
import ./sound { Sound }
import ./student { Student }

pub fn said(sounds: Str) -> List<Sound> { sounds.words().map(sound.parse) }

pub fn names(list: Str) -> Set<Text> { Set.of(list.words().map(name => "{name}")) }

// A small course, for the tests of whole passages.
pub const tiny_patterns = """
  m        m    M
  t        t    T
  p        p    P
  short-a  a    AE
  short-i  i    IH
  sh       sh   SH
  long-a   a_e  EY
  x        x    K S
  -ed      -ed  T
  """

pub const tiny_words = """
  mat     M AE T
  map     M AE P
  tap     T AE P
  tapped  T AE P T
  tip     T IH P
  it      IH T
  mash    M AE SH
  mashed  M AE SH T
  ship    SH IH P
  tape    T EY P
  tax     T AE K S
  the     DH AH
  """

pub const tiny_lessons = """
  Short a: m t p short-a
  Short i: short-i
  Digraphs: sh
  Magic e: long-a sh
  Endings: -ed doubling
  """

pub data TinyCourse { patterns: Patterns, sequence: List<Lesson>, lexicon: Lexicon }

pub fn TinyCourse.new(more_patterns: Str = "", more_lessons: Str = "") -> TinyCourse {
  patterns = Patterns.parse("{tiny_patterns}\n{more_patterns}")
  sequence = lessons.parse("{tiny_lessons}\n{more_lessons}", patterns)
  TinyCourse { patterns, sequence, lexicon: Lexicon.parse(tiny_words) }
}

pub fn TinyCourse.passage(self, text: Str) -> Passage { Passage.new(text, @patterns, @lexicon) }

pub fn TinyCourse.student(self, through: Int, sight: Str) -> Student {
  Student { taught: lessons.taught(@sequence, through), sight_words: names(sight) }
}

pub fn assessed(text: Str, through: Int, sight: Str = "") -> Assessment {
  tiny = TinyCourse.new()
  assess(tiny.passage(text), tiny.student(through, sight), tiny.sequence)
}
