// A lower bound on a score, together with the surveys that it's about, so that a recheck can
// build on it. A check has many more floors than comparisons, so a floor doesn't keep the paths.
import ./conversion { Conversion, capsules_of }
import ./counted { Counted, counted_capsules }
import ./measure { Measure }
import ./scoring { scores_at_least }
import ./search
import ./settled { Settled }
import ./survey { Survey }

pub type Floor {
  measure: Measure,
  proposal: Frozen<Survey>,
  neighbor: Frozen<Survey>,
  settled: Settled,
  pub readonly least: Int,
}
  claim scores_at_least(@measure, @proposal.value, @neighbor.value, @least)
  claim @settled.ours == counted_capsules(@measure, @proposal.value).size
  claim @settled.theirs == capsules_of(@neighbor.value).size

// If the surveys only add rows to those of `earlier`, it looks only at the new sections.
pub fn Floor.new(proposal: Counted, neighbor: Conversion, earlier: Floor? = none) -> Floor {
  claim scores_at_least(
    proposal.measure, proposal.survey.value, neighbor.survey.value, result.least,
  )

  (measure, ours, theirs) = (proposal.measure, proposal.path, neighbor.path)
  least = if earlier is some(source)
      and source.measure == measure
      and proposal.survey.continues(source.proposal.value)
      and neighbor.survey.continues(source.neighbor.value) {
    proof counted.upper_capsules_are_kept(measure, source.proposal.value, proposal.survey.value)
    proof conversion.upper_capsules_are_kept(source.neighbor.value, neighbor.survey.value)
    search.floor_below(measure, ours.value, theirs.value, source.settled, source.least)
  } else {
    search.section_floor(measure, ours.value, theirs.value)
  }

  settled = Settled { ours: ours.capsules.size, theirs: theirs.capsules.size }
  Floor { measure, proposal: proposal.survey, neighbor: neighbor.survey, settled, least }
}

// If this is about the same surveys, returns a floor that holds these copies of them. Its own may
// be equal ones that a REPLACE has retired, and the cache stops charging for those once the floor
// is kept again.
pub fn Floor.renewed(self, proposal: Counted, neighbor: Frozen<Survey>) -> Floor? {
  claim if result is some(same) {
    scores_at_least(proposal.measure, proposal.survey.value, neighbor.value, same.least)
  }

  if @measure != proposal.measure or @proposal != proposal.survey or @neighbor != neighbor {
    return none
  }

  Floor { ..self, proposal: proposal.survey, neighbor }
}
