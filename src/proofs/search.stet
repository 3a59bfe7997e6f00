part of search

// Greater uncertainty, in either well or both, never improves their score.
pub proof fn uncertainty_never_helps(
  measure: Measure,
  ours: [Chord],
  theirs: [Chord],
  our_less: Uncertainty,
  our_more: Uncertainty,
  their_less: Uncertainty,
  their_more: Uncertainty,
) {
  require ours.size > 0, theirs.size > 0
  require our_less.is_within(our_more), their_less.is_within(their_more)

  claim find_closest(measure, WellPath(ours, our_more), WellPath(theirs, their_more)).score
    <= find_closest(measure, WellPath(ours, our_less), WellPath(theirs, their_less)).score

  closest = find_closest(measure, WellPath(ours, our_less), WellPath(theirs, their_less))
  measure.wider_is_no_better(
    WellPath(ours, our_less).capsules[closest.ours],
    WellPath(theirs, their_less).capsules[closest.theirs],
    WellPath(ours, our_more).capsules[closest.ours],
    WellPath(theirs, their_more).capsules[closest.theirs],
  )
  prove measure.between(
    WellPath(ours, our_more).capsules[closest.ours],
    WellPath(theirs, their_more).capsules[closest.theirs],
  ) <= closest.score
}

proof fn floor_holds_in_sections(measure: Measure, proposal: WellPath, neighbor: WellPath) {
  claim every i, a in proposal.capsules {
    every j, b in neighbor.capsules {
      measure.between(a, b) >= measure.envelope_floor(
        proposal.sections[i / section_size],
        neighbor.sections[j / section_size],
      )
    }
  } by {
    measure.floor_holds(
      proposal.sections[i / section_size],
      neighbor.sections[j / section_size],
      a,
      b,
    )
  }
}
