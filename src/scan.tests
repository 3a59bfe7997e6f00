import ./budget
import ./cache { Allowance, Cache, Recent }
import ./samples { Sketch, Slot, convert, survey_at }
import ./survey { Survey }
import ./units { meter }

with Recent = Cache(budget.max_cache_bytes)

fn well(name: Str, survey: Survey) -> Well {
  Well { name, kind: :drilled, survey: Frozen.of(survey), envelope: convert(survey).envelope }
}

// Returns each reported clearance with its neighbor's name, and the verdict.
fn scan(
  proposal: Well,
  neighbors: [Well],
  criteria: Criteria,
  time_limit: Duration = 30s,
) -> (List<(Int, Text)>, verdict.Verdict) {
  var reported = List<(Int, Text)>()
  findings = run(
    proposal,
    neighbors,
    criteria,
    time_limit,
    found => reported.push((found.score, found.neighbor)),
  )
  (reported, criteria.verdict(findings))
}

fn least_by_every_pair(proposal: Well, neighbor: Well, measure: Measure = :clearance) -> Int {
  theirs = convert(neighbor.survey.value)
  var least = Int.max_value()
  for a in convert(proposal.survey.value).capsules {
    if measure is :factor(from) and a.chord.bottom <= from { continue }
    for b in theirs.capsules { least = min(least, measure.between(a, b)) }
  }

  least
}

type Field = List<Sketch> where it.size <= 14

test "a scan reports every neighbor in range, worst first" (
  plan: Sketch,
  field: Field,
  threshold: u8,
  beyond: u16,
  from: u16,
) {
  measure = each(Measure.clearance, Measure.factor(from % 60_000))
  proposal = well("plan", plan.survey())
  neighbors = List.filled_by(field.size, i => well("w{i}", field[i].survey()))
  conflict_below = Int(threshold) * 20
  criteria = Criteria { measure, conflict_below, report_below: conflict_below + beyond }
  expected =
    neighbors.map(neighbor => (least_by_every_pair(proposal, neighbor, measure), neighbor.name))

  (reported, verdict) = scan(proposal, neighbors, criteria)
  expect reported == expected.filter(each => each.0 < criteria.report_below).sorted()
  expect verdict
    == if expected.all(each => each.0 >= criteria.conflict_below) { :clear } else { :conflict }
}

test "the worst neighbor comes first even if many others looked likelier" {
  // The boxes of these slanting wells overlap the proposal's, and the short one's don't.
  slant: List<(Int, Int, Int)> = [(0, 45, 45), (500, 45, 45)]
  neighbors = List.filled_by(9, i => well("slant-{i}", survey_at(20 + i, 0, slant)))
    + [well("short", survey_at(-3, 0, [(10, 0, 0)]))]
  (reported, _) = scan(well("plan", survey_at(0, 0, slant)), neighbors, Criteria {
    conflict_below: 0,
    report_below: 99 * meter,
  })

  expect reported.size == 10 and reported.is_sorted()
  expect reported[0] == (2980, "short")
}

// Returns each reported clearance, with the wells that had been converted by then.
fn work_before_reports(proposal: Well, neighbors: [Well]) -> List<(Int, List<Text>)> {
  var reports = List<(Int, List<Text>)>()
  _ = run(
    proposal,
    neighbors,
    Criteria { conflict_below: 0, report_below: 9000 * meter },
    30s,
    found => {
      reports.push((found.score, Recent.keep_conversion.calls.map(call => "{call.args.name}")))
    },
  )

  reports
}

test "a collision is reported before the far end of the range is worked on" {
  neighbors = List.filled_by(50, i => well("w{i}", survey_at(100 * i, 0, [(10, 0, 0)])))
  (clearance, converted) =
    work_before_reports(well("plan", survey_at(0, 0, [(10, 0, 0)])), neighbors)[0]
  expect clearance < 0 and converted.has("w0")
  expect not converted.has("w49")
}

test "wells that are only near the uncounted part aren't worked on" {
  neighbors = List.filled_by(9, i => well("w{i}", survey_at(i, 0, [(100, 0, 0)])))
  criteria = Criteria { measure: :factor(500 * meter), conflict_below: 1500, report_below: 5000 }
  expect scan(well("plan", survey_at(0, 0, [(1000, 0, 0)])), neighbors, criteria) == ([], :clear)
  expect Recent.keep_conversion.calls.size == 1
}

fn long_slant(north: Int) -> Survey {
  survey_at(north, 0, List.filled_by(1000, i => (i + 1, 60, 45)))
}

test "a repeated check that reports nobody converts no neighbor again" {
  // A cache then holds two of these paths.
  Recent.keep_within(Allowance { total: 200_000, growth: 200_000 })
  proposal = well("plan", long_slant(0))
  neighbors = List.filled_by(20, i => well("w{i}", long_slant(100 + i)))
  for _ in 0..2 {
    expect scan(proposal, neighbors, Criteria { conflict_below: meter, report_below: meter })
      == ([], :clear)
    expect Recent.keep_conversion.calls.count(call => call.args.name != "plan") == 20
  }
}

test "floors are dropped once the retired surveys that they may hold fill the cache" {
  Recent.keep_within(Allowance { total: 200_000, growth: 200_000 })
  (proposal, neighbor) = (well("plan", long_slant(0)), well("w", long_slant(100)))
  criteria = Criteria { conflict_below: meter, report_below: meter }
  expect scan(proposal, [neighbor], criteria) == ([], :clear)

  (changes, is_kept) = each((7, true), (8, false))
  for _ in 0..changes { Recent.charge_for(neighbor.survey) }
  pair = Pair { proposal: "plan", neighbor: "w", measure: :clearance }
  expect (Recent.floor(pair) is not none) == is_kept
}

// Slanting wells, so that many have boxes that are much closer than their paths.
data Slant { north: Slot, east: Slot, heading: u8 }

fn Slant.survey(self) -> Survey {
  survey_at(40 * @north, 40 * @east, [(0, 60, @heading), (200, 60, @heading)])
}

test "an approach waits for few neighbors that couldn't be worse" (
  plan: Slant,
  field: [Slant; 30],
) {
  proposal = well("plan", plan.survey())
  neighbors = List.filled_by(field.size, i => well("w{i}", field[i].survey()))
  reports = work_before_reports(proposal, neighbors)
  expect reports.map(report => report.0)
    == neighbors.map(neighbor => least_by_every_pair(proposal, neighbor)).sorted()

  for (clearance, converted) in reports {
    needless = neighbors.count(neighbor => {
      converted.has(neighbor.name)
        and Measure.clearance.envelope_floor(proposal.envelope, neighbor.envelope) > clearance
    })

    expect needless < 8
  }
}

type RowCount = Int where 1 <= it <= 1000

test "however long the wells are, a repeat does no work on a neighbor that it rules out" (
  slants: [Slant; 13],
  row_count: RowCount,
) {
  Recent.keep_within(Allowance { total: 10_000, growth: 10_000 })
  wells = List.filled_by(slants.size, i => {
    rows = List.filled_by(row_count, row => (row + 1, 60, Int(slants[i].heading)))
    well("w{i}", survey_at(40 * slants[i].north, 40 * slants[i].east, rows))
  })

  criteria = Criteria {
    measure: each(Measure.clearance, Measure.factor(0)),
    conflict_below: 1000,
    report_below: 1000,
  }

  first = scan(wells[0], wells[1..], criteria)
  earlier = Recent.conversion.calls.size
  expect scan(wells[0], wells[1..], criteria) == first

  // It needs only its own path, and those of the neighbors that it measures.
  measured = (Recent.comparison.calls.size + Recent.profile.calls.size) / 2
  expect Recent.conversion.calls.size - earlier == 1 + measured
}

// Upright wells on a small grid often tie, and their floors are exactly their clearances.
type Step = Int where -2 <= it <= 2
type Pad = List<(Step, Step)> where it.size <= 20

fn expect_worst_first(slots: [(Step, Step)]) {
  proposal = well("plan", survey_at(0, 0, [(10, 0, 0)]))

  // The names run backward, so that the first to be measured isn't the first to be sent.
  neighbors = List.filled_by(slots.size, i => well("w{99 - i}", survey_at(slots[i].0, slots[i].1, [
    (10, 0, 0),
  ])))
  expected = neighbors.map(neighbor => (least_by_every_pair(proposal, neighbor), neighbor.name))
  (reported, _) = scan(proposal, neighbors, Criteria { conflict_below: 0, report_below: 9 * meter })
  expect reported == expected.sorted()
}

test "equal clearances go in order of name, even from different batches" {
  expect_worst_first(List.filled(2 * batch_size + 1, (1, 0)))
}

test "a pad full of ties is reported in one order" (slots: Pad) { expect_worst_first(slots) }

test "a scan that runs out of time isn't clear, though all that it measured was" {
  neighbors = List.filled_by(9, i => well("w{i}", survey_at(50 - i, 0, [(100, 0, 0)])))
  proposal = well("plan", survey_at(0, 0, [(100, 0, 0)]))
  criteria = Criteria { conflict_below: meter, report_below: 99 * meter }
  expect scan(proposal, neighbors, criteria, time_limit: 0s) == ([], :unfinished)

  // The first reports come before the other neighbors are measured, so a slow reader uses up the
  // time.
  var reported = List<Text>()
  findings = run(proposal, neighbors, criteria, 30s, found => {
    reported.push(found.neighbor)
    _ = tasks.sleep(20s)
  })

  expect reported == ["w8", "w7", "w6", "w5"]
  expect criteria.verdict(findings) == :unfinished
}
