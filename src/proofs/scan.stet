part of scan

// It's safe to rule a neighbor out by its envelope alone.
proof fn envelope_floors_hold(
  measure: Measure,
  proposal: Well,
  envelope: Envelope,
  neighbors: [Well],
) {
  claim every neighbor in neighbors {
    if encloses_counted(envelope, measure, proposal) and neighbor.is_enclosed() {
      scores_at_least(
        measure,
        proposal.survey.value,
        neighbor.survey.value,
        measure.envelope_floor(envelope, neighbor.envelope),
      )
    }
  } by {
    envelope_floor_holds(measure, proposal, envelope, neighbor)
  }
}

proof fn envelope_floor_holds(
  measure: Measure,
  proposal: Well,
  envelope: Envelope,
  neighbor: Well,
) {
  require encloses_counted(envelope, measure, proposal), neighbor.is_enclosed()

  spec floor = measure.envelope_floor(envelope, neighbor.envelope)

  claim scores_at_least(measure, proposal.survey.value, neighbor.survey.value, floor)

  prove every a in counted.counted_capsules(measure, proposal.survey.value) {
    every b in conversion.capsules_of(neighbor.survey.value) { measure.between(a, b) >= floor }
  } by {
    measure.floor_holds(envelope, neighbor.envelope, a, b)
  }
}

spec fn encloses_counted(envelope: Envelope, measure: Measure, proposal: Well) -> Bool {
  every capsule in counted.counted_capsules(measure, proposal.survey.value) {
    envelope.encloses(capsule)
  }
}

spec fn are_floors(findings: [Finding]) -> Bool {
  every finding in findings { finding is :at_least(_) }
}

// What `measure_suspects` began with.
spec data Scan {
  proposal: Well,
  neighbors: List<Well>,
  criteria: Criteria,
  findings: List<Finding>,
}

spec fn Scan.is_sound(self) -> Bool {
  are_true(@findings, @criteria.measure, @proposal, @neighbors)
}

// What's true all through `measure_suspects`, of its findings and the approaches that are waiting.
spec fn Scan.has_reached(self, findings: [Finding], waiting: [Encounter]) -> Bool {
  findings.size == @neighbors.size
    and is_heap(waiting, is_worse)
    and (every next in waiting {
      next.score < @criteria.report_below
        and any neighbor in @neighbors { next.is_with(@proposal, neighbor, @criteria) }
    })
    and (not are_floors(@findings) or are_reported(findings, @neighbors, @criteria, waiting))
    and (not @is_sound()
      or (are_true(findings, @criteria.measure, @proposal, @neighbors)
        and every next in waiting { follows_those_announced(next) }))
}

// Whether these suspects are in order, and each one's floor is true of its neighbor.
spec fn Scan.is_queue(self, queue: [Suspect]) -> Bool {
  is_heap(queue, is_likelier) and every suspect in queue {
    suspect.index < @neighbors.size
      and if @is_sound() {
        scores_at_least(
          @criteria.measure,
          @proposal.survey.value,
          @neighbors[suspect.index].survey.value,
          suspect.floor,
        )
      }
  }
}

// Whether all that has been announced is worse than these suspects could be.
spec fn Scan.may_go_on_to(self, queue: [Suspect]) -> Bool {
  if @is_sound() {
    every suspect in queue {
      every announce(earlier, _) returned _ { earlier.score < suspect.floor }
    }
  }
}
