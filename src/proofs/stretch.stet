part of stretch

// Whether this is a stretch of the first `count` scores.
spec fn Stretch.is_run_in(self, scores: [Int], ours: [Capsule], limit: Int, count: Int) -> Bool {
  @first <= @last < count <= scores.size
    and scores.size == ours.size
    and (every i in @first..@last + 1 { @score <= scores[i] < limit })
    and (@first == 0 or scores[@first - 1] >= limit)
    and (@last + 1 == count or scores[@last + 1] >= limit)
    and @top == ours[@first].chord.top
    and @bottom == ours[@last].chord.bottom
    and any i in @first..@last + 1 { scores[i] == @score }
}

proof fn runs_are_stretches(
  runs: [Stretch],
  scores: [Int],
  measure: Measure,
  ours: [Capsule],
  theirs: [Capsule],
  limit: Int,
) {
  require profile.is_profile(scores, measure, ours, theirs, limit)
  require every run in runs { run.is_run_in(scores, ours, limit, scores.size) }
  require every k in 1..runs.size { runs[k - 1].last < runs[k].first }
  require every i, score in scores {
    if score < limit {
      any run in runs { run.first <= i <= run.last }
    }
  }

  claim are_stretches(runs, measure, ours, theirs, limit)
}

// If whatever fell short still does, each stretch is within one of the new ones.
pub proof fn stretches_only_grow(
  measure: Measure,
  limit: Int,
  inner: [Stretch],
  ours: [Capsule],
  theirs: [Capsule],
  outer: [Stretch],
  our_wider: [Capsule],
  their_wider: [Capsule],
) {
  require are_stretches(inner, measure, ours, theirs, limit),
    are_stretches(outer, measure, our_wider, their_wider, limit)
  require our_wider.size == ours.size
  require every i, capsule in ours {
    if falls_short(measure, capsule, theirs, limit) {
      falls_short(measure, our_wider[i], their_wider, limit)
    }
  }

  claim every short in inner {
    any long in outer { long.first <= short.first and short.last <= long.last }
  } by {
    prove short.is_true_of(measure, ours, theirs, limit)
    prove every i in short.first..short.last + 1 {
      falls_short(measure, our_wider[i], their_wider, limit)
    }
  }
}
