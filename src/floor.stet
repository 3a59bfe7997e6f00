// A lower bound on a clearance, together with the surveys that it's about, so that a recheck can
// build on it. A check has many more floors than comparisons, so a floor doesn't keep the paths.
import ./search { Settled }
import ./conversion { Conversion, capsules_of }
import ./room { has_room }
import ./survey { Survey }

pub type Floor {
  proposal: Frozen<Survey>,
  neighbor: Frozen<Survey>,
  capsule_counts: Settled,
  pub readonly least: Int,
}
  claim has_room(@proposal.value, @neighbor.value, @least)
  claim @capsule_counts.ours == capsules_of(@proposal.value).size
  claim @capsule_counts.theirs == capsules_of(@neighbor.value).size

// If the surveys only add rows to those of `earlier`, it looks only at the new sections.
pub fn Floor.new(proposal: Conversion, neighbor: Conversion, earlier: Floor? = none) -> Floor {
  claim has_room(proposal.survey.value, neighbor.survey.value, result.least)

  (ours, theirs) = (proposal.path, neighbor.path)
  least = if earlier is some(source)
      and proposal.survey.continues(source.proposal.value)
      and neighbor.survey.continues(source.neighbor.value) {
    proof conversion.upper_capsules_are_kept(source.proposal.value, proposal.survey.value)
    proof conversion.upper_capsules_are_kept(source.neighbor.value, neighbor.survey.value)
    search.floor_below(:clearance, ours.value, theirs.value, source.capsule_counts, source.least)
  } else {
    search.section_floor(:clearance, ours.value, theirs.value)
  }

  capsule_counts = Settled { ours: ours.capsules.size, theirs: theirs.capsules.size }
  Floor { proposal: proposal.survey, neighbor: neighbor.survey, capsule_counts, least }
}

pub fn Floor.is_about(self, proposal: Frozen<Survey>, neighbor: Frozen<Survey>) -> Bool {
  claim if result { has_room(proposal.value, neighbor.value, @least) }

  @proposal == proposal and @neighbor == neighbor
}

pub fn Floor.row_count(self) -> Int { @proposal.rows.size + @neighbor.rows.size }
