// Does the geometry on helper threads, building on what's cached and adding to it.
//
// An entry is only a starting point, which is compared with the current survey before any of it is
// used. So the claims hold whatever is cached: a stale entry can't give a wrong answer, and it
// doesn't matter which of two racing entries is kept.
//
// Each function returns none if its task is canceled or past its deadline, or if the server is
// overloaded.
import cores
import ./cache { Pair, Recent }
import ./comparison { Comparison }
import ./conversion { Conversion }
import ./counted { Counted }
import ./floor { Floor }
import ./measure { Measure }
import ./profile { Profile }
import ./scoring { scores_at_least }
import ./search { is_closest }
import ./survey { Survey }
import ./well_path { WellPath }

pub fn convert(name: Str, survey: Frozen<Survey>) -> Frozen<Conversion>? {
  claim if result is some(found) { found.survey.value == survey.value }

  // It builds on whatever is cached for this well.
  claim before Conversion.new(_, source) {
    any Recent.conversion(key) returned entry { key == name and identical(entry, source) }
  }

  earlier = Recent.conversion(name)
  if earlier is some(entry) and entry.survey == survey { return entry }

  current = try cores.compute(() => Frozen.of(Conversion(survey, earlier)))
  Recent.keep_conversion(name, current)
  current
}

// The neighbor is only converted if one of the two has changed.
pub fn floor_between(pair: Pair, proposal: Counted, neighbor: Frozen<Survey>) -> Int? {
  claim if result is some(least) {
    scores_at_least(proposal.measure, proposal.survey.value, neighbor.value, least)
  }

  earlier = Recent.floor(pair)
  current = if earlier is some(entry) and entry.renewed(proposal, neighbor) is some(same) {
    same
  } else {
    converted = try convert(pair.neighbor, neighbor)
    try cores.compute(() => Floor(proposal, converted.value, earlier))
  }

  Recent.keep_floor(pair, current)
  current.least
}

pub fn compare(pair: Pair, proposal: Frozen<WellPath>, neighbor: Frozen<WellPath>) -> Comparison? {
  claim if result is some(found) {
    is_closest(found.closest, pair.measure, proposal.value, neighbor.value)
  }

  earlier = Recent.comparison(pair)
  current = try cores.compute(() => Comparison(pair.measure, proposal, neighbor, earlier))
  Recent.keep_comparison(pair, current)
  current
}

pub fn profile(
  pair: Pair,
  proposal: Frozen<WellPath>,
  neighbor: Frozen<WellPath>,
  limit: Int,
) -> Frozen<Profile>? {
  claim if result is some(found) {
    found.is_about(pair.measure, proposal.value, neighbor.value, limit)
  }

  earlier = Recent.profile(pair, limit)
  current =
    try cores.compute(() => Frozen.of(Profile(pair.measure, proposal, neighbor, limit, earlier)))
  Recent.keep_profile(pair, current)
  current
}
