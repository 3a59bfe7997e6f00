// Decides whether a proposal is clear, from what a check has learned about each neighbor.
import ./clearance { keeps_away }
import ./units { kilometer }
import ./well_path { WellPath }

pub type Spacing = Int where 0 <= it <= 100 * kilometer

// A clearance below the margin is a conflict, and one below the range is reported.
pub data Criteria { margin: Spacing, range: Spacing } where margin <= range

// What's known about a neighbor's clearance.
pub type Finding = at_least(Int) | measured(Int)

pub type Standing = conflict | near | distant | unchecked

pub fn Criteria.standing(self, finding: Finding) -> Standing {
  match finding {
    :measured(room) if room < @margin => :conflict
    :measured(room) if room < @range => :near
    :at_least(floor) if floor < @range => :unchecked
    :measured(_) | :at_least(_) => :distant
  }
}

pub type Verdict = clear | conflict | unfinished

pub fn Criteria.verdict(self, findings: [Finding]) -> Verdict {
  // It's clear exactly when every neighbor was measured and has room, or was ruled out by distance.
  claim (result is :clear) == every finding in findings {
    match finding {
      :measured(room) => room >= @margin
      :at_least(floor) => floor >= @range
    }
  }

  // A conflict that was found is reported, even if the check didn't finish.
  claim (result is :conflict)
    == any finding in findings { finding is :measured(room) and room < @margin }

  if findings.any(finding => @standing(finding) is :conflict) { return :conflict }
  if findings.any(finding => @standing(finding) is :unchecked) { return :unfinished }
  :clear
}

pub fn Finding.floor(self) -> Int {
  match self {
    :at_least(least) | :measured(least) => least
  }
}

// A finding comes from the floor between two envelopes, from a tighter floor, or from a search.
spec fn is_found(finding: Finding, proposal: WellPath, neighbor: WellPath) -> Bool {
  match finding {
    :at_least(floor) => floor == clearance.envelope_floor(proposal.envelope, neighbor.envelope)
      or keeps_away(proposal, neighbor, floor)
    :measured(room) => any closest: clearance.Approach {
      clearance.is_closest(closest, proposal, neighbor) and closest.clearance == room
    }
  }
}

// No part of a clear proposal comes within the margin of any part of any neighbor.
pub proof fn clear_means_room_everywhere(
  criteria: Criteria,
  findings: [Finding],
  proposal: WellPath,
  neighbors: [WellPath],
) {
  require findings.size == neighbors.size
  require every i, neighbor in neighbors { is_found(findings[i], proposal, neighbor) }
  require criteria.verdict(findings) is :clear

  claim every i, neighbor in neighbors { keeps_away(proposal, neighbor, criteria.margin) } by {
    clearance.whole_path_floor_holds(proposal, neighbor)
    prove keeps_away(proposal, neighbor, findings[i].floor())
  }
}

test "a clearance right on the margin is enough, and so is a floor right on the range" {
  criteria = Criteria { margin: 10, range: 50 }
  expect criteria.verdict([]) == :clear
  expect criteria.verdict([:measured(10), :at_least(50)]) == :clear
  expect criteria.verdict([:measured(10), :at_least(49)]) == :unfinished
  expect criteria.verdict([:at_least(0), :measured(9)]) == :conflict
}
