// One way in which a word might be read, whoever the student is.
import ./chart { Alignment, Chart }
import ./conditions { Context }
import ./endings { Breakdown }
import ./lexicon { Lexicon }
import ./patterns { Patterns }
import ./reading { Reading }
import ./sound { Sound }

// One pronunciation, with one way to take endings off it, and the chart of the base that's left.
pub type Route {
  pub readonly sounds: List<Sound>,
  pub readonly breakdown: Breakdown,
  pub readonly chart: Chart,
}
  claim @chart.letters == @breakdown.base and @chart.sounds == @breakdown.sounds

pub spec fn Route.is_from(self, spelling: Str, patterns: Patterns, lexicon: Lexicon) -> Bool {
  opaque
  lexicon.lists(spelling, @sounds)
    and @breakdown.explains(spelling, @sounds, patterns.endings, lexicon)
    and @chart.context == Context.of(@breakdown.base, spelling)
    and @chart.uses_only(patterns)
    and @chart.is_complete(patterns)
}

pub fn Route.new(
  spelling: Str,
  sounds: [Sound],
  breakdown: Breakdown,
  patterns: Patterns,
) -> Route {
  claim result.sounds == sounds and result.breakdown == breakdown
  claim every lexicon: Lexicon {
    if lexicon.lists(spelling, sounds)
        and breakdown.explains(spelling, sounds, patterns.endings, lexicon) {
      result.is_from(spelling, patterns, lexicon)
    }
  }

  context = Context.of(breakdown.base, spelling)
  chart = Chart.new(patterns, breakdown.base, breakdown.sounds, context)
  Route { sounds, breakdown, chart }
}

pub spec fn Route.allows(self, alignment: Alignment) -> Bool {
  @chart.has_path(alignment) and alignment.misplaced_in(@chart.context).is_empty()
}

pub spec fn Route.is_open(self, taught: Set<Text>) -> Bool {
  @chart.has_taught_path(taught)
    and every suffix in @breakdown.suffixes { suffix.is_taught(taught) }
}

pub fn Route.can_be_taken(self, taught: Set<Text>) -> Bool {
  claim result == @is_open(taught)

  @chart.can_align(taught)
    and @breakdown.suffixes.all(suffix => suffix.names().all(name => taught.has(name)))
}

// Returns none unless every pattern can stand where its conditions allow.
pub fn Route.reading_in_place(self, taught: Set<Text>) -> Reading? {
  claim @is_open(taught) == (result is some(reading) and reading.is_taught(taught))
  claim every alignment: Alignment {
    if @allows(alignment) { result is not none }
  }

  claim every more: Set<Text> {
    if result is some(reading) and reading.is_taught(more) { @is_open(more) }
  }

  claim every spelling: Text, patterns: Patterns, lexicon: Lexicon {
    if result is some(reading) and @is_from(spelling, patterns, lexicon) {
      reading.accounts_for(spelling, patterns, lexicon)
    }
  }

  best = try @least_misplaced_reading(taught)
  if best.alignment.misplaced.is_empty() { best } else { none }
}

// It has misplaced patterns if the route has no reading without them.
pub fn Route.least_misplaced_reading(self, taught: Set<Text>) -> Reading? {
  Reading { sounds: @sounds, breakdown: @breakdown, alignment: try @chart.align(taught) }
}
