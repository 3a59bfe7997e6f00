// The runs of a proposal's capsules that score below a limit with one neighbor.
part proofs/stretch

import ./measure { Measure }
import ./profile { Profile }
import ./units { Depth }
import ./well_path { Capsule }

// `first` and `last` are indexes among the counted capsules, and `score` is the least of the run.
pub data Stretch { first: Size, last: Size, top: Depth, bottom: Depth, score: Int }

pub fn find_all(profile: Profile) -> List<Stretch> {
  spec compared = profile.comparison

  claim are_stretches(
    result, compared.measure, compared.proposal.capsules, compared.neighbor.capsules, profile.limit,
  )

  var stretches = List<Stretch>()
  for i, score in profile.scores {
    invariant every run in stretches {
      run.is_run_in(profile.scores, compared.proposal.capsules, profile.limit, i)
    }

    invariant every k in 1..stretches.size { stretches[k - 1].last < stretches[k].first }
    invariant if i > 0 and profile.scores[i - 1] < profile.limit {
      stretches.size > 0 and stretches[stretches.size - 1].last + 1 == i
    }

    // No capsule that falls short has been left out so far.
    invariant every done in 0..i {
      if profile.scores[done] < profile.limit {
        any run in stretches { run.first <= done <= run.last }
      }
    }

    if score >= profile.limit { continue }
    chord = profile.comparison.proposal.capsules[i].chord
    if edit stretches.last() is some(run) and run.last + 1 == i {
      run = Stretch { ..run, last: i, bottom: chord.bottom, score: min(run.score, score) }
    } else {
      stretches.push(Stretch { first: i, last: i, top: chord.top, bottom: chord.bottom, score })
    }
  }

  proof runs_are_stretches(
    stretches, profile.scores, compared.measure, compared.proposal.capsules,
    compared.neighbor.capsules, profile.limit,
  )
  stretches
}

// ## What the claims mean

pub spec fn falls_short(measure: Measure, ours: Capsule, theirs: [Capsule], limit: Int) -> Bool {
  opaque

  any other in theirs { measure.between(ours, other) < limit }
}

// Each is a stretch, they're in order, and no capsule that falls short is left out.
pub spec fn are_stretches(
  stretches: [Stretch],
  measure: Measure,
  ours: [Capsule],
  theirs: [Capsule],
  limit: Int,
) -> Bool {
  opaque

  (every stretch in stretches { stretch.is_true_of(measure, ours, theirs, limit) })
    and (every k in 1..stretches.size { stretches[k - 1].last < stretches[k].first })
    and every i, capsule in ours {
      if falls_short(measure, capsule, theirs, limit) {
        any stretch in stretches { stretch.first <= i <= stretch.last }
      }
    }
}

// It's unbroken and as long as it can be, and it has its run's top, bottom and least score.
spec fn Stretch.is_true_of(
  self,
  measure: Measure,
  ours: [Capsule],
  theirs: [Capsule],
  limit: Int,
) -> Bool {
  @first <= @last < ours.size
    and (every i in @first..@last + 1 { falls_short(measure, ours[i], theirs, limit) })
    and (@first == 0 or not falls_short(measure, ours[@first - 1], theirs, limit))
    and (@last + 1 == ours.size or not falls_short(measure, ours[@last + 1], theirs, limit))
    and @top == ours[@first].chord.top
    and @bottom == ours[@last].chord.bottom
    and (every i in @first..@last + 1 { not falls_short(measure, ours[i], theirs, @score) })
    and any i in @first..@last + 1 { falls_short(measure, ours[i], theirs, @score + 1) }
}
