import ./samples { Sketch, convert, survey_at }
import ./survey { Survey }
import ./units { meter }
import ./well_path { chord_error }

test "parallel wells are closest at the bottom, where they're least certain" {
  uncertainty = Uncertainty { at_wellhead: 500, per_kilometer: 2 * meter }
  proposal = convert(survey_at(0, 0, [(1000, 0, 0)], uncertainty))
  neighbor = convert(survey_at(30, 40, [(1000, 0, 0)], uncertainty))
  expect find_closest(proposal, neighbor) == Approach { clearance: 44_980, ours: 199, theirs: 199 }
}

test "a collision is found far from any row" {
  proposal = convert(survey_at(0, 0, [(1000, 90, 90), (5000, 90, 90)]))
  neighbor = convert(survey_at(0, 2222, [(3000, 0, 0)]))
  expect find_closest(proposal, neighbor).clearance == -2 * chord_error
}

test "the search finds what trying every pair does" (ours: Sketch, theirs: Sketch) {
  (proposal, neighbor) = (convert(ours.survey()), convert(theirs.survey()))
  every_pair = proposal.capsules.flat_map(a => neighbor.capsules.map(b => between(a, b)))
  closest = find_closest(proposal, neighbor)
  expect closest.clearance == every_pair.min()
  expect section_floor(proposal, neighbor) <= closest.clearance
}

test "a less certain survey has no more clearance" (
  ours: Sketch,
  theirs: Sketch,
  radius: u8,
  growth: u16,
) {
  sure = ours.survey()
  more = Uncertainty {
    at_wellhead: sure.uncertainty.at_wellhead + radius,
    per_kilometer: sure.uncertainty.per_kilometer + growth,
  }

  unsure = Survey(sure.wellhead, more, sure.rows)
  neighbor = convert(theirs.survey())
  expect find_closest(convert(unsure), neighbor).clearance
    <= find_closest(convert(sure), neighbor).clearance - radius
}
