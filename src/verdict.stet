// Decides whether a proposal is clear, from what a check has learned about each neighbor.
import ./measure { Measure }
import ./room { has_room, is_least_score }
import ./survey { Survey }
import ./units { kilometer }

pub type Spacing = Int where 0 <= it <= 100 * kilometer

// A score below the margin is a conflict, and one below the range is reported. For a factor, those
// are its limit and its watch.
pub data Criteria { measure: Measure = :clearance, margin: Spacing, range: Spacing }
  where margin <= range

// What's known about a neighbor's score.
pub type Finding = at_least(Int) | measured(Int)

pub type Standing = conflict | near | distant | unchecked

pub fn Criteria.standing(self, finding: Finding) -> Standing {
  match finding {
    :measured(room) if room < @margin => :conflict
    :measured(room) if room < @range => :near
    :at_least(floor) if floor < @range => :unchecked
    :measured(_) | :at_least(_) => :distant
  }
}

pub type Verdict = clear | conflict | unfinished

pub fn Criteria.verdict(self, findings: [Finding]) -> Verdict {
  // It's clear exactly when every neighbor was measured and has room, or was ruled out by distance.
  claim (result is :clear) == every finding in findings {
    match finding {
      :measured(room) => room >= @margin
      :at_least(floor) => floor >= @range
    }
  }

  // A conflict that was found is reported, even if the check didn't finish.
  claim (result is :conflict)
    == any finding in findings { finding is :measured(room) and room < @margin }

  if findings.any(finding => @standing(finding) is :conflict) { return :conflict }
  if findings.any(finding => @standing(finding) is :unchecked) { return :unfinished }
  :clear
}

pub fn Finding.floor(self) -> Int {
  match self {
    :at_least(least) | :measured(least) => least
  }
}

pub spec fn Finding.is_true_of(self, measure: Measure, proposal: Survey, neighbor: Survey) -> Bool {
  match self {
    :at_least(floor) => has_room(measure, proposal, neighbor, floor)
    :measured(room) => is_least_score(measure, proposal, neighbor, room)
  }
}

test "a clearance right on the margin is enough, and so is a floor right on the range" {
  criteria = Criteria { margin: 10, range: 50 }
  expect criteria.verdict([]) == :clear
  expect criteria.verdict([:measured(10), :at_least(50)]) == :clear
  expect criteria.verdict([:measured(10), :at_least(49)]) == :unfinished
  expect criteria.verdict([:at_least(0), :measured(9)]) == :conflict
}
