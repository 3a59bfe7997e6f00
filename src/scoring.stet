// The score of two surveys, as claims speak of it. Nothing here runs, so it has no shortcuts:
// it takes every pair of counted capsules, with no envelopes and no cache.
import ./conversion { capsules_of }

part proofs/scoring

import ./counted { counted_capsules }
import ./geometry
import ./measure { Measure }
import ./stretch { Stretch }
import ./survey { Survey }
import ./uncertainty
import ./units { Depth }
import ./well_path { Capsule, chord_error }

pub spec fn scores_at_least(
  measure: Measure,
  proposal: Survey,
  neighbor: Survey,
  least: Int,
) -> Bool {
  opaque

  every ours in counted_capsules(measure, proposal) {
    every theirs in capsules_of(neighbor) { measure.between(ours, theirs) >= least }
  }
}

pub spec fn is_least_score(
  measure: Measure,
  proposal: Survey,
  neighbor: Survey,
  score: Int,
) -> Bool {
  opaque

  scores_at_least(measure, proposal, neighbor, score)
    and any ours in counted_capsules(measure, proposal) {
      any theirs in capsules_of(neighbor) { measure.between(ours, theirs) == score }
    }
}

pub spec fn has_stretches(
  measure: Measure,
  proposal: Survey,
  neighbor: Survey,
  limit: Int,
  stretches: [Stretch],
) -> Bool {
  stretch.are_stretches(
    stretches,
    measure,
    counted_capsules(measure, proposal),
    capsules_of(neighbor),
    limit,
  )
}

// A clearance is really there. Any point of one well's chords is far enough from any point of the
// other's to fit it in, along with both uncertainties and both curves.
pub proof fn clearance_is_real(
  proposal: Survey,
  neighbor: Survey,
  least: Size,
  ours: Capsule,
  theirs: Capsule,
  on_ours: Int,
  on_theirs: Int,
  steps: Int,
) {
  require scores_at_least(:clearance, proposal, neighbor, least)
  require capsules_of(proposal).has(ours), capsules_of(neighbor).has(theirs)
  require 0 <= on_ours <= steps, 0 <= on_theirs <= steps

  spec (a, b) = (ours.chord.segment, theirs.chord.segment)
  spec gap = proposal.uncertainty.radius_at(ours.chord.bottom)
    + chord_error
    + least
    + chord_error
    + neighbor.uncertainty.radius_at(theirs.chord.bottom)

  claim geometry.are_apart(a, b, on_ours, on_theirs, steps, gap)

  measure.clearance_fits(ours, theirs)
  geometry.any_smaller_gap_is_real(a, b, on_ours, on_theirs, steps, gap)
}

// A factor is never more than the true one. Any point of one well's counted chords is far enough
// from any point of the other's to fit in both curves, and that many times both uncertainties.
pub proof fn factor_is_real(
  from: Depth,
  proposal: Survey,
  neighbor: Survey,
  factor: Int,
  ours: Capsule,
  theirs: Capsule,
  on_ours: Int,
  on_theirs: Int,
  steps: Int,
) {
  require scores_at_least(:factor(from), proposal, neighbor, factor), factor > 0
  require capsules_of(proposal).has(ours), ours.chord.bottom > from
  require capsules_of(neighbor).has(theirs)
  require 0 <= on_ours <= steps, 0 <= on_theirs <= steps

  spec (a, b) = (ours.chord.segment, theirs.chord.segment)
  spec doubt = proposal.uncertainty.radius_at(ours.chord.bottom)
    + neighbor.uncertainty.radius_at(theirs.chord.bottom)
  spec gap = chord_error + (factor * doubt).ceil_div(1000) + chord_error

  claim geometry.are_apart(a, b, on_ours, on_theirs, steps, gap)

  prove counted_capsules(:factor(from), proposal).has(ours)
  measure.factor_fits(from, ours, theirs, factor)
  geometry.any_smaller_gap_is_real(a, b, on_ours, on_theirs, steps, gap)
}

spec fn is_no_surer(more: Survey, less: Survey) -> Bool {
  more.wellhead == less.wellhead
    and more.rows == less.rows
    and less.uncertainty.is_within(more.uncertainty)
}

// Greater uncertainty, in either survey or both, never improves their clearance or factor.
pub proof fn less_sure_surveys_score_no_higher(
  measure: Measure,
  sure: (Survey, Survey),
  unsure: (Survey, Survey),
  sure_score: Int,
  unsure_score: Int,
) {
  require is_no_surer(unsure.0, sure.0), is_no_surer(unsure.1, sure.1)
  require is_least_score(measure, sure.0, sure.1, sure_score),
    is_least_score(measure, unsure.0, unsure.1, unsure_score)

  claim unsure_score <= sure_score

  scores_only_fall(measure, sure, unsure)
}

// Nor does it shorten a stretch.
pub proof fn less_sure_surveys_have_no_shorter_stretch(
  measure: Measure,
  sure: (Survey, Survey),
  unsure: (Survey, Survey),
  limit: Int,
  sure_stretches: [Stretch],
  unsure_stretches: [Stretch],
) {
  require is_no_surer(unsure.0, sure.0), is_no_surer(unsure.1, sure.1)
  require has_stretches(measure, sure.0, sure.1, limit, sure_stretches)
  require has_stretches(measure, unsure.0, unsure.1, limit, unsure_stretches)

  claim every inner in sure_stretches {
    any outer in unsure_stretches { outer.first <= inner.first and inner.last <= outer.last }
  }

  scores_only_fall(measure, sure, unsure)
  stretch.stretches_only_grow(
    measure,
    limit,
    sure_stretches,
    counted_capsules(measure, sure.0),
    capsules_of(sure.1),
    unsure_stretches,
    counted_capsules(measure, unsure.0),
    capsules_of(unsure.1),
  )
}
