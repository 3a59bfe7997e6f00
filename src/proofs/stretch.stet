part of stretch

// Whether this is a stretch of the first `count` scores.
spec fn Stretch.is_run_in(self, scores: [Int], ours: [Capsule], limit: Int, count: Int) -> Bool {
  @first <= @last < count <= scores.size
    and scores.size == ours.size
    and (every i in @first..@last + 1 { @score <= scores[i] < limit })
    and (@first == 0 or scores[@first - 1] >= limit)
    and (@last + 1 == count or scores[@last + 1] >= limit)
    and @top == ours[@first].chord.top
    and @bottom == ours[@last].chord.bottom
    and any i in @first..@last + 1 { scores[i] == @score }
}

proof fn runs_are_stretches(
  runs: [Stretch],
  scores: [Int],
  measure: Measure,
  ours: [Capsule],
  theirs: [Capsule],
  limit: Int,
) {
  require profile.is_profile(scores, measure, ours, theirs, limit)
  require every run in runs { run.is_run_in(scores, ours, limit, scores.size) }
  require every k in 1..runs.size { runs[k - 1].last < runs[k].first }
  require every i, score in scores {
    if score < limit {
      any run in runs { run.first <= i <= run.last }
    }
  }

  claim are_stretches(runs, measure, ours, theirs, limit)

  scores_tell_what_falls_short(scores, measure, ours, theirs, limit, limit)
  prove every run in runs { run.is_true_of(measure, ours, theirs, limit) } by {
    scores_tell_what_falls_short(scores, measure, ours, theirs, limit, run.score)
    scores_tell_what_falls_short(scores, measure, ours, theirs, limit, run.score + 1)
  }
}

proof fn scores_tell_what_falls_short(
  scores: [Int],
  measure: Measure,
  ours: [Capsule],
  theirs: [Capsule],
  limit: Int,
  bar: Int,
) {
  require profile.is_profile(scores, measure, ours, theirs, limit), bar <= limit

  claim every i, capsule in ours {
    falls_short(measure, capsule, theirs, bar) == (scores[i] < bar)
  }
}

// If whatever fell short still does, each stretch is within one of the new ones.
pub proof fn stretches_only_grow(
  measure: Measure,
  limit: Int,
  inner: [Stretch],
  ours: [Capsule],
  theirs: [Capsule],
  outer: [Stretch],
  our_wider: [Capsule],
  their_wider: [Capsule],
) {
  require are_stretches(inner, measure, ours, theirs, limit),
    are_stretches(outer, measure, our_wider, their_wider, limit)
  require our_wider.size == ours.size
  require every i, capsule in ours {
    if falls_short(measure, capsule, theirs, limit) {
      falls_short(measure, our_wider[i], their_wider, limit)
    }
  }

  claim every short in inner {
    any long in outer { long.first <= short.first and short.last <= long.last }
  } by {
    prove short.is_true_of(measure, ours, theirs, limit)
    prove every i in short.first..short.last + 1 {
      falls_short(measure, our_wider[i], their_wider, limit)
    }

    run_is_in_one_stretch(short.first, short.last, outer, measure, our_wider, their_wider, limit)
  }
}

proof fn run_is_in_one_stretch(
  first: Size,
  last: Size,
  stretches: [Stretch],
  measure: Measure,
  ours: [Capsule],
  theirs: [Capsule],
  limit: Int,
) {
  require are_stretches(stretches, measure, ours, theirs, limit), first <= last < ours.size
  require every i in first..last + 1 { falls_short(measure, ours[i], theirs, limit) }

  claim any stretch in stretches { stretch.first <= first and last <= stretch.last }

  prove falls_short(measure, ours[first], theirs, limit)
  prove any stretch in stretches { stretch.first <= first <= stretch.last }
  prove every stretch in stretches {
    if first <= stretch.last { last <= stretch.last }
  }
}
