part of search

proof fn floor_holds_in_sections(measure: Measure, proposal: WellPath, neighbor: WellPath) {
  claim every i, a in proposal.capsules {
    every j, b in neighbor.capsules {
      measure.between(a, b) >= measure.envelope_floor(
        proposal.sections[i / section_size],
        neighbor.sections[j / section_size],
      )
    }
  } by {
    measure.floor_holds(
      proposal.sections[i / section_size],
      neighbor.sections[j / section_size],
      a,
      b,
    )
  }
}
