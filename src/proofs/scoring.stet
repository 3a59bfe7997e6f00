part of scoring

proof fn scores_only_fall(measure: Measure, sure: (Survey, Survey), unsure: (Survey, Survey)) {
  require is_no_surer(unsure.0, sure.0), is_no_surer(unsure.1, sure.1)

  spec (ours, theirs) = (counted_capsules(measure, sure.0), capsules_of(sure.1))
  spec (our_wider, their_wider) = (counted_capsules(measure, unsure.0), capsules_of(unsure.1))

  claim our_wider.size == ours.size and their_wider.size == theirs.size
  claim every i, a in ours {
    every j, b in theirs {
      measure.between(our_wider[i], their_wider[j]) <= measure.between(a, b)
    }
  } by {
    measure.wider_is_no_better(a, b, our_wider[i], their_wider[j])
  }

  the_same_chords_count(measure, capsules_of(sure.0), capsules_of(unsure.0))
}

spec fn are_no_narrower(wider: [Capsule], capsules: [Capsule]) -> Bool {
  wider.size == capsules.size and every i, capsule in capsules {
    wider[i].chord == capsule.chord and wider[i].radius >= capsule.radius
  }
}

proof fn the_same_chords_count(measure: Measure, capsules: [Capsule], wider: [Capsule]) {
  require are_no_narrower(wider, capsules)

  claim are_no_narrower(
    wider.filter(capsule => measure.counts(capsule.chord)),
    capsules.filter(capsule => measure.counts(capsule.chord)),
  )

  if capsules.size > 0 {
    the_same_chords_count(measure, capsules[..capsules.size - 1], wider[..wider.size - 1])
  }
}
