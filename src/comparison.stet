// A closest approach together with the paths that it's about, so that a recheck can build on it.
import ./measure { Measure }
import ./search { Approach, is_closest }
import ./settled { Settled }
import ./well_path { WellPath }

// How much of an earlier comparison still held.
pub type Reused = nothing | upper | all

pub type Comparison {
  pub readonly measure: Measure,
  pub readonly proposal: Frozen<WellPath>,
  pub readonly neighbor: Frozen<WellPath>,
  pub readonly closest: Approach,
  pub readonly reused: Reused,
}
  claim is_closest(@closest, @measure, @proposal.value, @neighbor.value)

// Searches only where the paths differ from those of `earlier`, which may be about any two wells.
pub fn Comparison.new(
  measure: Measure,
  proposal: Frozen<WellPath>,
  neighbor: Frozen<WellPath>,
  earlier: Comparison? = none,
) -> Comparison {
  // Whatever is reused, the answer is that of a search from scratch.
  claim result.closest == search.find_closest(measure, proposal.value, neighbor.value)

  if earlier is some(source) and source.measure == measure {
    settled = source.settled_in(proposal.value, neighbor.value)

    // If the closest approach was in a part that has changed, the runner-up isn't known.
    if source.closest.ours < settled.ours and source.closest.theirs < settled.theirs {
      if settled.ours == proposal.capsules.size and settled.theirs == neighbor.capsules.size {
        return Comparison { measure, proposal, neighbor, closest: source.closest, reused: :all }
      }

      closest =
        search.search_below(measure, proposal.value, neighbor.value, settled, source.closest)
      return Comparison { measure, proposal, neighbor, closest, reused: :upper }
    }
  }

  closest = search.find_closest(measure, proposal.value, neighbor.value)
  Comparison { measure, proposal, neighbor, closest, reused: :nothing }
}

pub fn Comparison.capsule_count(self) -> Int { @proposal.capsules.size + @neighbor.capsules.size }

fn Comparison.settled_in(self, proposal: WellPath, neighbor: WellPath) -> Settled {
  Settled {
    ours: @proposal.capsules.common_prefix(proposal.capsules).size,
    theirs: @neighbor.capsules.common_prefix(neighbor.capsules).size,
  }
}
