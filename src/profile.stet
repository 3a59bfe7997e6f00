// A proposal's profile has the least score of each of its capsules with one neighbor. Only scores
// below a limit are worked out, and the limit stands in for the rest.
part proofs/profile

import ./comparison { Comparison }
import ./measure { Measure }
import ./settled { Settled, nothing_settled }
import ./well_path { Capsule, Envelope, WellPath, section_size }

pub type Profile {
  pub readonly comparison: Comparison,
  pub readonly limit: Int,
  pub readonly scores: List<Int>,
}
  claim is_profile(
    @scores, @comparison.measure, @comparison.proposal.capsules, @comparison.neighbor.capsules,
    @limit,
  )

// Looks only at what `earlier` didn't, if that has the same numbers and the neighbor has only
// grown.
pub fn Profile.new(
  measure: Measure,
  proposal: Frozen<WellPath>,
  neighbor: Frozen<WellPath>,
  limit: Int,
  earlier: Frozen<Profile>? = none,
) -> Profile {
  claim result.is_about(measure, proposal.value, neighbor.value, limit)

  if earlier is some(source) and source.limit == limit and source.comparison.measure == measure {
    (ours, theirs) = (source.comparison.proposal.capsules, source.comparison.neighbor.capsules)
    if neighbor.capsules.first_items(theirs.size) == theirs {
      settled = Settled { ours: ours.common_prefix(proposal.capsules).size, theirs: theirs.size }
      return complete(
        Comparison(measure, proposal, neighbor, source.comparison),
        limit,
        settled,
        source.scores[..settled.ours],
      )
    }
  }

  complete(Comparison(measure, proposal, neighbor), limit, nothing_settled, [])
}

// `so_far` is the profile of the settled parts.
fn complete(take comparison: Comparison, limit: Int, settled: Settled, so_far: [Int]) -> Profile {
  proved require settled.ours <= comparison.proposal.capsules.size,
    settled.theirs <= comparison.neighbor.capsules.size
  proved require is_profile(
    so_far,
    comparison.measure,
    comparison.proposal.capsules[..settled.ours],
    comparison.neighbor.capsules[..settled.theirs],
    limit,
  )

  (measure, proposal, neighbor) = (comparison.measure, comparison.proposal, comparison.neighbor)
  scores = if comparison.closest.score >= limit {
    List.filled(proposal.capsules.size, limit)
  } else {
    least_scores(measure, proposal.value, neighbor.value, limit, settled, so_far)
  }

  Profile { comparison, limit, scores }
}

// A score, and the neighbor's capsule that last lowered one.
data Low { score: Int, theirs: Size }

fn least_scores(
  measure: Measure,
  proposal: WellPath,
  neighbor: WellPath,
  limit: Int,
  settled: Settled,
  so_far: [Int],
) -> List<Int> {
  proved require settled.ours <= proposal.capsules.size, settled.theirs <= neighbor.capsules.size
  proved require is_profile(
    so_far,
    measure,
    proposal.capsules[..settled.ours],
    neighbor.capsules[..settled.theirs],
    limit,
  )

  claim is_profile(result, measure, proposal.capsules, neighbor.capsules, limit)

  var scores = List<Int>(), low = Low { score: limit, theirs: 0 }
  for section, envelope in proposal.sections {
    invariant scores.size == min(section * section_size, proposal.capsules.size)
      and low.theirs < neighbor.capsules.size
    invariant every done, score in scores {
      is_least(score, measure, proposal.capsules[done], neighbor.capsules, limit)
    }

    is_settled = settled.covers(proposal, section)
    first = settled.first_new_section(proposal, section, neighbor)
    nearby = sections_near(measure, envelope, neighbor, first, limit)
    for i in section * section_size..proposal.section_end(section) {
      low.score = if is_settled { so_far[i] } else { limit }
      spec start = low.score
      if not nearby.is_empty() {
        low = lowest(measure, proposal.capsules[i], neighbor, nearby, low)
      }

      proof nothing_is_lower(
        measure,
        proposal.capsules[i],
        envelope,
        neighbor,
        if is_settled { settled.theirs } else { 0 },
        first,
        nearby,
        limit,
        start,
        low,
      )
      scores.push(low.score)
    }
  }

  scores
}

// The neighbor's sections, from `first` on, that could score below the limit.
fn sections_near(
  measure: Measure,
  envelope: Envelope,
  neighbor: WellPath,
  first: Size,
  limit: Int,
) -> List<Size> {
  claim every section in result { section < neighbor.sections.size }
  claim every section in first..neighbor.sections.size {
    result.has(section) or measure.envelope_floor(envelope, neighbor.sections[section]) >= limit
  }

  var nearby = List<Size>()
  for section in first..neighbor.sections.size {
    if measure.envelope_floor(envelope, neighbor.sections[section]) < limit { nearby.push(section) }
  }

  nearby
}

fn lowest(
  measure: Measure,
  ours: Capsule,
  neighbor: WellPath,
  sections: [Size],
  so_far: Low,
) -> Low {
  proved require so_far.theirs < neighbor.capsules.size
  proved require every section in sections { section < neighbor.sections.size }

  claim result.may_replace(so_far.score, measure, ours, neighbor)
  claim every section in sections {
    holds_in_section(result.score, measure, ours, neighbor, section)
  }

  // What was nearest to the capsule above is a good guess, which rules out most of the others.
  var low = so_far.lowered(measure, ours, neighbor, so_far.theirs)
  envelope = ours.envelope()
  for section in sections {
    if measure.envelope_floor(envelope, neighbor.sections[section]) >= low.score {
      proof floor_holds_in_section(measure, ours, envelope, neighbor, section)
      continue
    }

    spec start = low.score
    for j in section * section_size..neighbor.section_end(section) {
      invariant low.score <= start and low.may_replace(so_far.score, measure, ours, neighbor)
      invariant every done in section * section_size..j {
        measure.between(ours, neighbor.capsules[done]) >= low.score
      }

      low = low.lowered(measure, ours, neighbor, j)
    }
  }

  low
}

fn Low.lowered(self, measure: Measure, ours: Capsule, neighbor: WellPath, theirs: Size) -> Low {
  capsule = neighbor.capsules[theirs]
  if measure.envelope_floor(ours.envelope(), capsule.envelope()) >= @score { return self }
  score = measure.between(ours, capsule)
  if score < @score { Low { score, theirs } } else { self }
}

// ## What the claims mean

pub spec fn Profile.is_about(
  self,
  measure: Measure,
  proposal: WellPath,
  neighbor: WellPath,
  limit: Int,
) -> Bool {
  @comparison.measure == measure
    and @comparison.proposal.value == proposal
    and @comparison.neighbor.value == neighbor
    and @limit == limit
}

pub spec fn is_profile(
  scores: [Int],
  measure: Measure,
  ours: [Capsule],
  theirs: [Capsule],
  limit: Int,
) -> Bool {
  scores.size == ours.size
    and every i, capsule in ours { is_least(scores[i], measure, capsule, theirs, limit) }
}

pub spec fn is_least(
  score: Int,
  measure: Measure,
  ours: Capsule,
  theirs: [Capsule],
  limit: Int,
) -> Bool {
  opaque

  score <= limit
    and (every other in theirs { measure.between(ours, other) >= score })
    and (score == limit or any other in theirs { measure.between(ours, other) == score })
}
