// Finds where two paths come closest, by either measure.
part proofs/search

import ./measure { Measure }
import ./settled { Settled, nothing_settled }
import ./well_path { WellPath, section_size }

// Whether every part of one path has at least this score with every part of the other.
pub spec fn keeps_away(
  measure: Measure,
  proposal: WellPath,
  neighbor: WellPath,
  least: Int,
) -> Bool {
  every i in 0..proposal.capsules.size {
    every j in 0..neighbor.capsules.size {
      measure.between(proposal.capsules[i], neighbor.capsules[j]) >= least
    }
  }
}

// ## Floors

// This is tighter than the floor between the whole paths' envelopes.
pub fn section_floor(measure: Measure, proposal: WellPath, neighbor: WellPath) -> Int {
  claim keeps_away(measure, proposal, neighbor, result)

  floor_below(measure, proposal, neighbor, nothing_settled, Int.max_value())
}

// Lowers a floor of the settled parts, so that it holds for the whole paths.
pub fn floor_below(
  measure: Measure,
  proposal: WellPath,
  neighbor: WellPath,
  settled: Settled,
  so_far: Int,
) -> Int {
  proved require settled.ours <= proposal.capsules.size, settled.theirs <= neighbor.capsules.size
  proved require every i in 0..settled.ours {
    every j in 0..settled.theirs {
      measure.between(proposal.capsules[i], neighbor.capsules[j]) >= so_far
    }
  }

  claim keeps_away(measure, proposal, neighbor, result)

  var least = so_far
  for ours, a in proposal.sections {
    invariant least <= so_far
    invariant every done in 0..ours {
      every theirs in settled.first_new_section(proposal, done, neighbor)..neighbor.sections.size {
        measure.envelope_floor(proposal.sections[done], neighbor.sections[theirs]) >= least
      }
    }

    for theirs in settled.first_new_section(proposal, ours, neighbor)..neighbor.sections.size {
      least = min(least, measure.envelope_floor(a, neighbor.sections[theirs]))
    }
  }

  proof floor_holds_in_sections(measure, proposal, neighbor)
  least
}

fn nearest_sections(measure: Measure, proposal: WellPath, neighbor: WellPath) -> (Size, Size) {
  claim result.0 < proposal.sections.size and result.1 < neighbor.sections.size
  claim every a in proposal.sections {
    every b in neighbor.sections {
      measure.envelope_floor(a, b)
        >= measure.envelope_floor(proposal.sections[result.0], neighbor.sections[result.1])
    }
  }

  var nearest: (Size, Size) = (0, 0)
  var least = measure.envelope_floor(proposal.sections[0], neighbor.sections[0])
  for ours, a in proposal.sections {
    for theirs, b in neighbor.sections {
      invariant least
        == measure.envelope_floor(proposal.sections[nearest.0], neighbor.sections[nearest.1])
      invariant every done in proposal.sections[..ours] {
        every other in neighbor.sections { measure.envelope_floor(done, other) >= least }
      }

      invariant every done in neighbor.sections[..theirs] {
        measure.envelope_floor(a, done) >= least
      }

      floor = measure.envelope_floor(a, b)
      if floor < least {
        nearest = (ours, theirs)
        least = floor
      }
    }
  }

  nearest
}

// ## The closest approach

// A capsule of the proposal and one of the neighbor, by their indexes.
pub data Approach { score: Int, ours: Size, theirs: Size }

fn approach(
  measure: Measure,
  proposal: WellPath,
  neighbor: WellPath,
  ours: Size,
  theirs: Size,
) -> Approach {
  Approach {
    score: measure.between(proposal.capsules[ours], neighbor.capsules[theirs]),
    ours,
    theirs,
  }
}

// A tie goes to the shallower one, so that the order of a search doesn't affect its answer.
fn Approach.is_closer_than(self, other: Approach) -> Bool {
  (@score, @ours, @theirs) < (other.score, other.ours, other.theirs)
}

pub spec fn is_real(
  found: Approach,
  measure: Measure,
  proposal: WellPath,
  neighbor: WellPath,
) -> Bool {
  found.ours < proposal.capsules.size
    and found.theirs < neighbor.capsules.size
    and found.score
      == measure.between(proposal.capsules[found.ours], neighbor.capsules[found.theirs])
}

spec fn Approach.may_replace(
  self,
  earlier: Approach,
  measure: Measure,
  proposal: WellPath,
  neighbor: WellPath,
) -> Bool {
  self == earlier or (is_real(self, measure, proposal, neighbor) and @is_closer_than(earlier))
}

// Whether capsules `i` and `j` score higher than `found`, or the same and are no shallower.
pub spec fn is_unbeaten(
  found: Approach,
  measure: Measure,
  proposal: WellPath,
  neighbor: WellPath,
  i: Int,
  j: Int,
) -> Bool {
  if not (0 <= i < proposal.capsules.size and 0 <= j < neighbor.capsules.size) { return true }
  other = measure.between(proposal.capsules[i], neighbor.capsules[j])
  found.score < other
    or (found.score == other and (found.ours < i or (found.ours == i and found.theirs <= j)))
}

pub spec fn is_closest(
  found: Approach,
  measure: Measure,
  proposal: WellPath,
  neighbor: WellPath,
) -> Bool {
  is_real(found, measure, proposal, neighbor) and every i in 0..proposal.capsules.size {
    every j in 0..neighbor.capsules.size { is_unbeaten(found, measure, proposal, neighbor, i, j) }
  }
}

pub fn find_closest(measure: Measure, proposal: WellPath, neighbor: WellPath) -> Approach {
  claim is_closest(result, measure, proposal, neighbor)

  // Starting with a good guess lets the search skip most of the other sections.
  (ours, theirs) = nearest_sections(measure, proposal, neighbor)
  guess = search_sections(
    measure,
    proposal,
    neighbor,
    ours,
    theirs,
    approach(measure, proposal, neighbor, 0, 0),
  )
  search_below(measure, proposal, neighbor, nothing_settled, guess)
}

// Finds the closest approach, given one that nothing in the settled parts beats.
pub fn search_below(
  measure: Measure,
  proposal: WellPath,
  neighbor: WellPath,
  settled: Settled,
  so_far: Approach,
) -> Approach {
  proved require is_real(so_far, measure, proposal, neighbor)
  proved require every i in 0..settled.ours {
    every j in 0..settled.theirs { is_unbeaten(so_far, measure, proposal, neighbor, i, j) }
  }

  claim is_closest(result, measure, proposal, neighbor)

  var best = so_far
  for ours in 0..proposal.sections.size {
    invariant best.may_replace(so_far, measure, proposal, neighbor)

    for theirs in settled.first_new_section(proposal, ours, neighbor)..neighbor.sections.size {
      invariant every i in 0..(ours + 1) * section_size {
        every j in 0..neighbor.capsules.size {
          if i < ours * section_size or j < theirs * section_size {
            is_unbeaten(best, measure, proposal, neighbor, i, j)
          }
        }
      }

      best = search_sections(measure, proposal, neighbor, ours, theirs, best)
    }
  }

  best
}

// Returns the closest approach between two sections, if that's closer than `so_far`.
fn search_sections(
  measure: Measure,
  proposal: WellPath,
  neighbor: WellPath,
  ours: Size,
  theirs: Size,
  so_far: Approach,
) -> Approach {
  require ours < proposal.sections.size, theirs < neighbor.sections.size

  claim result.may_replace(so_far, measure, proposal, neighbor)
  claim every i in ours * section_size..(ours + 1) * section_size {
    every j in theirs * section_size..(theirs + 1) * section_size {
      is_unbeaten(result, measure, proposal, neighbor, i, j)
    }
  }

  if measure.envelope_floor(proposal.sections[ours], neighbor.sections[theirs]) > so_far.score {
    proof floor_holds_in_sections(measure, proposal, neighbor)
    return so_far
  }

  var best = so_far
  for i in ours * section_size..proposal.section_end(ours) {
    best = search_from_capsule(measure, proposal, neighbor, i, theirs, best)
  }

  best
}

// Does the same for the proposal's capsule `i` and a section of the neighbor.
fn search_from_capsule(
  measure: Measure,
  proposal: WellPath,
  neighbor: WellPath,
  i: Size,
  section: Size,
  so_far: Approach,
) -> Approach {
  require i < proposal.capsules.size, section < neighbor.sections.size

  claim result.may_replace(so_far, measure, proposal, neighbor)
  claim every j in section * section_size..(section + 1) * section_size {
    is_unbeaten(result, measure, proposal, neighbor, i, j)
  }

  envelope = proposal.capsules[i].envelope()
  var best = so_far
  for j in section * section_size..neighbor.section_end(section) {
    invariant every done in section * section_size..j {
      is_unbeaten(best, measure, proposal, neighbor, i, done)
    }

    if measure.envelope_floor(envelope, neighbor.capsules[j].envelope()) > best.score { continue }
    candidate = approach(measure, proposal, neighbor, i, j)
    if candidate.is_closer_than(best) { best = candidate }
  }

  best
}
