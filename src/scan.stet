// Compares a proposal with its neighbors, and reports their closest approaches as it goes.
import tasks
import ./clearance
import ./comparison { Comparison, Reused }
import ./geometry
import ./reuse
import ./state { Well }
import ./verdict { Criteria, Finding }
import ./well_path { Chord, WellPath }

// The number of neighbors that one scan works on at once.
const batch_size = 4

// Where the proposal comes closest to one neighbor. The distance is between their centerlines.
pub data Encounter {
  neighbor: Text,
  clearance: Int,
  distance: Int,
  depth: Int,
  neighbor_depth: Int,
  reused: Reused,
}

// Returns a finding for each neighbor. Those within range are passed to `report`, worst first, each
// as soon as no other neighbor could be worse. If time runs out, the rest keep only their floors.
pub fn run<E>(
  proposal: Well,
  neighbors: [Well],
  criteria: Criteria,
  time_limit: Duration,
  report: fn(Encounter) fails E,
) -> List<Finding> fails E {
  claim if succeeds { result.size == neighbors.size }

  deadline = Clock.monotonic() + time_limit
  var findings = neighbors.map(
    neighbor => Finding.at_least(clearance.envelope_floor(proposal.envelope, neighbor.envelope))
  )
  path = before(deadline, () => path_of(proposal)) else return findings

  // Sections rule out more neighbors than whole envelopes do, and rank the rest better.
  nearby = suspects(findings, criteria)
  floors = tasks.map(
    nearby,
    max_tasks: batch_size,
    i => before(deadline, () => tighter_floor(proposal.name, path, neighbors[i])),
  )
  for at, i in nearby {
    if floors[at] is some(floor) { findings[i] = :at_least(floor) }
  }

  queue = suspects(findings, criteria)
  var unreported = Heap<Encounter>()
  for start in 0..queue.size by batch_size {
    batch = queue[start..].first_items(batch_size)
    measured =
      tasks.map(batch, i => before(deadline, () => measure(proposal.name, path, neighbors[i])))
    for at, i in batch {
      encounter = measured[at] else continue
      findings[i] = :measured(encounter.clearance)
      if criteria.standing(findings[i]) is not :distant { unreported.push(encounter, is_worse) }
    }

    next_floor = queue.get(start + batch_size).map(i => findings[i].floor()) else Int.max_value()
    while unreported.peek() is some(worst) and worst.clearance < next_floor {
      report(worst)
      unreported.pop(is_worse)
    }
  }

  findings
}

// The indexes of the neighbors that haven't been ruled out, with the likeliest problems first.
fn suspects(findings: [Finding], criteria: Criteria) -> List<Int> {
  List
    .filled_by(findings.size, i => Int(i))
    .filter(i => criteria.standing(findings[i]) is :unchecked)
    .sorted_by(i => findings[i].floor())
}

fn is_worse(a: Encounter, b: Encounter) -> Bool {
  (a.clearance, a.neighbor[..]) < (b.clearance, b.neighbor[..])
}

// The deadline covers the work alone, so that what was found in time can still be sent.
fn before<T>(deadline: MonotonicTime, work: fn() -> T?) -> T? {
  time_left = deadline - Clock.monotonic()
  if time_left > 0s { tasks.limit_waits(time_left, work) } else { none }
}

fn path_of(well: Well) -> Frozen<WellPath>? { reuse.path_of(well.name, well.survey) }

fn tighter_floor(name: Str, path: Frozen<WellPath>, neighbor: Well) -> Int? {
  reuse.floor((name, neighbor.name), path, try path_of(neighbor))
}

fn measure(name: Str, path: Frozen<WellPath>, neighbor: Well) -> Encounter? {
  neighbor_path = try path_of(neighbor)
  compared = try reuse.compare((name, neighbor.name), path, neighbor_path)
  describe(neighbor.name, compared, path.value, neighbor_path.value)
}

fn describe(name: Str, compared: Comparison, proposal: WellPath, neighbor: WellPath) -> Encounter {
  closest = compared.closest
  ours = proposal.capsules[closest.ours].chord
  theirs = neighbor.capsules[closest.theirs].chord
  (along_ours, along_theirs) = geometry.closest_fractions(ours.segment, theirs.segment)
  Encounter {
    neighbor: name,
    clearance: closest.clearance,
    distance: geometry.distance(ours.segment, theirs.segment),
    depth: depth_along(ours, along_ours),
    neighbor_depth: depth_along(theirs, along_theirs),
    reused: compared.reused,
  }
}

fn depth_along(chord: Chord, fraction: F64) -> Int {
  along = (F64(chord.bottom - chord.top) * fraction).round()
  chord.top + (along.to_int() else panic("a fraction is between 0 and 1"))
}
