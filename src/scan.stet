// Compares a proposal with its neighbors, and reports their closest approaches as it goes.
part proofs/scan

import tasks
import ./cache { Pair }
import ./comparison { Comparison, Reused }
import ./conversion
import ./counted { Counted }
import ./geometry
import ./measure { Measure }
import ./reuse
import ./scoring { scores_at_least, has_stretches, is_least_score }
import ./state { Well }
import ./stretch { Stretch }
import ./verdict { Criteria, Finding }
import ./well_path { Chord, Envelope }

// The number of neighbors that one scan works on at once.
pub const batch_size = 4

// Where the proposal comes closest to one neighbor. The distance is between their centerlines.
// Only a factor has stretches.
pub data Encounter {
  neighbor: Text,
  score: Int,
  distance: Int,
  depth: Int,
  neighbor_depth: Int,
  reused: Reused,
  stretches: List<Stretch>,
}

// Returns a finding for each neighbor. The conflicts and the near ones are passed to `report`,
// worst first, each as soon as no other neighbor could be worse. If time runs out, the rest keep
// only their floors.
pub fn run<E>(
  proposal: Well,
  neighbors: [Well],
  criteria: Criteria,
  time_limit: Duration,
  report: fn(Encounter) fails E,
) -> List<Finding> fails E {
  claim if succeeds { result.size == neighbors.size }

  // Each finding is true of its own neighbor, however little time there was.
  claim if succeeds and are_enclosed(proposal, neighbors) {
    are_true(result, criteria.measure, proposal, neighbors)
  }

  // No counted part of a clear proposal conflicts with any part of any neighbor.
  claim if succeeds and are_enclosed(proposal, neighbors) and criteria.verdict(result) is :clear {
    every neighbor in neighbors {
      scores_at_least(
        criteria.measure, proposal.survey.value, neighbor.survey.value, criteria.conflict_below,
      )
    }
  }

  // The approaches are reported worst first, and equal ones in order of name.
  claim before announce(next, _) {
    if are_enclosed(proposal, neighbors) { follows_those_announced(next) }
  }

  // Each one has its neighbor's own score and stretches, and no conflict or near neighbor that was
  // found is left out.
  claim before announce(next, _) {
    any neighbor in neighbors { next.is_with(proposal, neighbor, criteria) }
  }

  claim if succeeds { are_reported(result, neighbors, criteria, []) }

  deadline = Clock.monotonic() + time_limit
  measure = criteria.measure
  ours = before(deadline, () => {
    Counted(measure, (try reuse.convert(proposal.name, proposal.survey)).value)
  }) else return floors(measure, proposal, proposal.envelope, neighbors)

  var findings = floors(measure, proposal, ours.path.envelope, neighbors)
  measure_suspects(proposal, ours, neighbors, edit findings, criteria, deadline, report)
  findings
}

// `envelope` is around the counted part of the proposal, or more of it.
fn floors(
  measure: Measure,
  proposal: Well,
  envelope: Envelope,
  neighbors: [Well],
) -> List<Finding> {
  claim result.size == neighbors.size and are_floors(result)
  claim if encloses_counted(envelope, measure, proposal) and are_enclosed(proposal, neighbors) {
    are_true(result, measure, proposal, neighbors)
  }

  proof envelope_floors_hold(measure, proposal, envelope, neighbors)
  neighbors.map(neighbor => Finding.at_least(measure.envelope_floor(envelope, neighbor.envelope)))
}

// Always works on the lowest floors, so that a far neighbor doesn't hold up a near one.
fn measure_suspects<E>(
  proposal: Well,
  ours: Counted,
  neighbors: [Well],
  edit findings: List<Finding>,
  criteria: Criteria,
  deadline: MonotonicTime,
  report: fn(Encounter) fails E,
) fails E {
  proved require ours.measure == criteria.measure
  proved require ours.survey.value == proposal.survey.value, findings.size == neighbors.size

  claim findings.size == neighbors.size
  claim if are_true(old findings, criteria.measure, proposal, neighbors) {
    are_true(findings, criteria.measure, proposal, neighbors)
  }

  claim before announce(next, _) {
    if are_true(old findings, criteria.measure, proposal, neighbors) {
      follows_those_announced(next)
    }
  }

  claim before announce(next, _) {
    any neighbor in neighbors { next.is_with(proposal, neighbor, criteria) }
  }

  claim if succeeds and are_floors(old findings) { are_reported(findings, neighbors, criteria, []) }

  var queue = suspects(findings, criteria)
  var unreported = Heap<Encounter>()
  spec scan = Scan { proposal, neighbors, criteria, findings }
  while not queue.is_empty() {
    invariant scan.has_reached(findings, unreported.items())
    invariant scan.is_queue(queue.items())
    invariant scan.may_go_on_to(queue.items())
    invariant not queue.is_empty() or unreported.is_empty()

    batch = next_batch(edit queue)
    learned = examine_batch(proposal, ours, neighbors, criteria, batch, deadline)
    for at, suspect in batch {
      invariant scan.has_reached(findings, unreported.items())
      invariant scan.is_queue(queue.items())
      invariant scan.may_go_on_to(queue.items())

      progress = learned[at] else continue
      finding: Finding = match progress {
        :tightened(floor) => :at_least(max(floor, suspect.floor))
        :measured(encounter) => :measured(encounter.score)
      }

      prove if scan.is_sound() {
        finding.is_true_of(
          criteria.measure,
          proposal.survey.value,
          neighbors[suspect.index].survey.value,
        ) and finding.floor() >= suspect.floor
      }

      findings[suspect.index] = finding
      if criteria.standing(finding) is :distant { continue }
      if progress is :measured(encounter) {
        unreported.push(encounter, is_worse)
      } else {
        queue.push(Suspect { ..suspect, floor: finding.floor(), is_tight: true }, is_likelier)
      }
    }

    next_floor = queue.peek()?.floor else Int.max_value()
    while unreported.peek() is some(worst) and worst.score < next_floor {
      invariant scan.has_reached(findings, unreported.items())
      invariant scan.may_go_on_to(queue.items())

      announce(worst, report)
      unreported.pop(is_worse)
    }
  }
}

fn examine_batch(
  proposal: Well,
  ours: Counted,
  neighbors: [Well],
  criteria: Criteria,
  batch: [Suspect],
  deadline: MonotonicTime,
) -> List<Progress?> {
  proved require ours.survey.value == proposal.survey.value, ours.measure == criteria.measure
  proved require every suspect in batch { suspect.index < neighbors.size }

  claim result.size == batch.size
  claim every at, suspect in batch {
    if result[at] is some(progress) {
      progress.is_true_of(proposal, neighbors[suspect.index], criteria)
    }
  }

  tasks.map(batch, suspect => before(deadline, () => {
    examine(proposal, ours, neighbors[suspect.index], criteria, suspect.is_tight)
  }))
}

// Claims can name this function's calls, but not those of `report`.
fn announce<E>(encounter: Encounter, report: fn(Encounter) fails E) fails E { report(encounter) }

// A neighbor that hasn't been ruled out, and the least score that it could have. That comes
// from the whole envelopes at first, and is tight once it comes from their sections.
data Suspect { index: Size, floor: Int, is_tight: Bool = false }

fn suspects(findings: [Finding], criteria: Criteria) -> Heap<Suspect> {
  claim is_heap(result.items(), is_likelier)
  claim every suspect in result.items() {
    suspect.index < findings.size and suspect.floor == findings[suspect.index].floor()
  }

  unchecked = List
    .filled_by(findings.size, index => Suspect { index, floor: findings[index].floor() })
    .filter(suspect => criteria.standing(findings[suspect.index]) is :unchecked)
  Heap.of(unchecked, is_likelier)
}

fn next_batch(edit queue: Heap<Suspect>) -> List<Suspect> {
  claim if is_heap((old queue).items(), is_likelier) { is_heap(queue.items(), is_likelier) }
  claim every suspect in result { (old queue).items().has(suspect) }
  claim every suspect in queue.items() { (old queue).items().has(suspect) }

  var batch = List<Suspect>()
  for _ in 0..batch_size {
    if queue.pop(is_likelier) is some(suspect) { batch.push(suspect) }
  }

  batch
}

fn is_likelier(a: Suspect, b: Suspect) -> Bool { a.floor < b.floor }

fn is_worse(a: Encounter, b: Encounter) -> Bool {
  (a.score, a.neighbor[..]) < (b.score, b.neighbor[..])
}

// The deadline covers the work alone, so that what was found in time can still be sent.
fn before<T>(deadline: MonotonicTime, work: fn() -> T?) -> T? {
  time_left = deadline - Clock.monotonic()
  if time_left > 0s { tasks.limit_waits(time_left, work) } else { none }
}

type Progress = tightened(floor: Int) | measured(Encounter)

// Sections rule out more neighbors than whole envelopes do, and rank the rest better. So a neighbor
// is only measured once its floor is tight.
fn examine(
  proposal: Well,
  ours: Counted,
  neighbor: Well,
  criteria: Criteria,
  is_tight: Bool,
) -> Progress? {
  spec is_ours = ours.survey.value == proposal.survey.value and ours.measure == criteria.measure

  claim if is_ours and result is some(progress) {
    progress.is_true_of(proposal, neighbor, criteria)
  }

  pair = Pair { proposal: proposal.name, neighbor: neighbor.name, measure: ours.measure }
  if not is_tight {
    return Progress.tightened(try reuse.floor_between(pair, ours, neighbor.survey))
  }

  theirs = try reuse.convert(neighbor.name, neighbor.survey)
  (compared, stretches) = match ours.measure {
    :clearance => (try reuse.compare(pair, ours.path, theirs.path), List<Stretch>())
    :factor(_) => {
      profile = try reuse.profile(pair, ours.path, theirs.path, criteria.conflict_below)
      (profile.comparison, stretch.find_all(profile.value))
    }
  }

  prove is_least_score(ours.measure, ours.survey.value, theirs.survey.value, compared.closest.score)
  Progress.measured(describe(neighbor.name, compared, stretches))
}

fn describe(name: Str, compared: Comparison, take stretches: List<Stretch>) -> Encounter {
  closest = compared.closest
  ours = compared.proposal.capsules[closest.ours].chord
  theirs = compared.neighbor.capsules[closest.theirs].chord
  (along_ours, along_theirs) = geometry.closest_fractions(ours.segment, theirs.segment)
  Encounter {
    neighbor: name,
    score: closest.score,
    distance: geometry.distance(ours.segment, theirs.segment),
    depth: depth_along(ours, along_ours),
    neighbor_depth: depth_along(theirs, along_theirs),
    reused: compared.reused,
    stretches,
  }
}

fn depth_along(chord: Chord, fraction: F64) -> Int {
  along = (F64(chord.bottom - chord.top) * fraction).round()
  chord.top + (along.to_int() else panic("a fraction is between 0 and 1"))
}

// ## What the claims mean

spec fn Encounter.is_with(self, proposal: Well, neighbor: Well, criteria: Criteria) -> Bool {
  @neighbor == neighbor.name
    and is_least_score(criteria.measure, proposal.survey.value, neighbor.survey.value, @score)
    and if criteria.measure is :factor(_) {
      has_stretches(
        criteria.measure, proposal.survey.value, neighbor.survey.value, criteria.conflict_below,
        @stretches,
      )
    } else {
      @stretches.is_empty()
    }
}

spec fn Progress.is_true_of(self, proposal: Well, neighbor: Well, criteria: Criteria) -> Bool {
  match self {
    :tightened(floor) =>
      scores_at_least(criteria.measure, proposal.survey.value, neighbor.survey.value, floor)
    :measured(encounter) => encounter.is_with(proposal, neighbor, criteria)
  }
}

pub spec fn are_enclosed(proposal: Well, neighbors: [Well]) -> Bool {
  proposal.is_enclosed() and every neighbor in neighbors { neighbor.is_enclosed() }
}

spec fn are_true(findings: [Finding], measure: Measure, proposal: Well, neighbors: [Well]) -> Bool {
  findings.size == neighbors.size and every i, neighbor in neighbors {
    findings[i].is_true_of(measure, proposal.survey.value, neighbor.survey.value)
  }
}

spec fn follows_those_announced(next: Encounter) -> Bool {
  every announce(earlier, _) returned _ {
    earlier.score < next.score
      or (earlier.score == next.score and earlier.neighbor <= next.neighbor)
  }
}

// Whether each conflict and each near neighbor has been announced, or is still waiting.
spec fn are_reported(
  findings: [Finding],
  neighbors: [Well],
  criteria: Criteria,
  waiting: [Encounter],
) -> Bool {
  findings.size == neighbors.size and every i, finding in findings {
    if finding is :measured(score) and score < criteria.report_below {
      was_announced(neighbors[i].name, score)
        or any next in waiting { next.neighbor == neighbors[i].name and next.score == score }
    }
  }
}

spec fn was_announced(name: Str, score: Int) -> Bool {
  any announce(sent, _) returned _ { sent.neighbor == name and sent.score == score }
}
