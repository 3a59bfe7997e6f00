// Decides whether a proposal is clear, from what a check has learned about each neighbor.
import ./measure { Measure }
import ./scoring { scores_at_least, is_least_score }
import ./survey { Survey }

// For a CHECK, the two scores are its margin and its range. For a SEPARATION, they're its limit and
// its watch.
pub data Criteria { measure: Measure = :clearance, conflict_below: Int, report_below: Int }
  where conflict_below <= report_below

// What's known about a neighbor's score.
pub type Finding = at_least(Int) | measured(Int)

pub type Standing = conflict | near | distant | unchecked

pub fn Criteria.standing(self, finding: Finding) -> Standing {
  match finding {
    :measured(score) if score < @conflict_below => :conflict
    :measured(score) if score < @report_below => :near
    :at_least(floor) if floor < @report_below => :unchecked
    :measured(_) | :at_least(_) => :distant
  }
}

pub type Verdict = clear | conflict | unfinished

pub fn Criteria.verdict(self, findings: [Finding]) -> Verdict {
  // It's clear exactly when every neighbor was measured and passed, or was ruled out by distance.
  claim (result is :clear) == every finding in findings {
    match finding {
      :measured(score) => score >= @conflict_below
      :at_least(floor) => floor >= @report_below
    }
  }

  // A conflict that was found is reported, even if the check didn't finish.
  claim (result is :conflict)
    == any finding in findings { finding is :measured(score) and score < @conflict_below }

  if findings.any(finding => @standing(finding) is :conflict) { return :conflict }
  if findings.any(finding => @standing(finding) is :unchecked) { return :unfinished }
  :clear
}

pub fn Finding.floor(self) -> Int {
  match self {
    :at_least(least) | :measured(least) => least
  }
}

pub spec fn Finding.is_true_of(self, measure: Measure, proposal: Survey, neighbor: Survey) -> Bool {
  match self {
    :at_least(floor) => scores_at_least(measure, proposal, neighbor, floor)
    :measured(score) => is_least_score(measure, proposal, neighbor, score)
  }
}

test "a clearance right on the margin is enough, and so is a floor right on the range" {
  criteria = Criteria { conflict_below: 10, report_below: 50 }
  expect criteria.verdict([]) == :clear
  expect criteria.verdict([:measured(10), :at_least(50)]) == :clear
  expect criteria.verdict([:measured(10), :at_least(49)]) == :unfinished
  expect criteria.verdict([:at_least(0), :measured(9)]) == :conflict
}
