part of scan

// It's safe to rule a neighbor out by its envelope alone.
proof fn envelopes_leave_room(proposal: Well, neighbors: [Well]) {
  claim every neighbor in neighbors {
    if proposal.is_enclosed() and neighbor.is_enclosed() {
      has_room(
        proposal.survey.value,
        neighbor.survey.value,
        clearance.envelope_floor(proposal.envelope, neighbor.envelope),
      )
    }
  } by {
    envelope_leaves_room(proposal, neighbor)
  }
}

proof fn envelope_leaves_room(proposal: Well, neighbor: Well) {
  require proposal.is_enclosed(), neighbor.is_enclosed()

  spec floor = clearance.envelope_floor(proposal.envelope, neighbor.envelope)

  claim has_room(proposal.survey.value, neighbor.survey.value, floor)

  prove every a in conversion.capsules_of(proposal.survey.value) {
    every b in conversion.capsules_of(neighbor.survey.value) { clearance.between(a, b) >= floor }
  } by {
    clearance.floor_holds(proposal.envelope, neighbor.envelope, a, b)
  }
}
