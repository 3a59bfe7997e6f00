import ./samples { Sketch, convert, survey_at }
import ./survey { Survey }
import ./uncertainty { Uncertainty }
import ./units { meter }
import ./well_path { chord_error }

test "parallel wells are closest at the bottom, where they're least certain" {
  uncertainty = Uncertainty { at_wellhead: 500, per_kilometer: 2 * meter }
  proposal = convert(survey_at(0, 0, [(1000, 0, 0)], uncertainty))
  neighbor = convert(survey_at(30, 40, [(1000, 0, 0)], uncertainty))
  expect find_closest(:clearance, proposal, neighbor)
    == Approach { score: 44_980, ours: 199, theirs: 199 }
}

test "a collision is found far from any row" {
  proposal = convert(survey_at(0, 0, [(1000, 90, 90), (5000, 90, 90)]))
  neighbor = convert(survey_at(0, 2222, [(3000, 0, 0)]))
  expect find_closest(:clearance, proposal, neighbor).score == -2 * chord_error
}

test "the search finds what trying every pair does" (ours: Sketch, theirs: Sketch) {
  measure = each(Measure.clearance, Measure.factor(0))
  (proposal, neighbor) = (convert(ours.survey()), convert(theirs.survey()))
  every_pair = proposal.capsules.flat_map(a => neighbor.capsules.map(b => measure.between(a, b)))
  closest = find_closest(measure, proposal, neighbor)
  expect closest.score == every_pair.min()
  expect closest.ours * neighbor.capsules.size + closest.theirs == every_pair.find(closest.score)
  expect section_floor(measure, proposal, neighbor) <= closest.score
}

test "a less certain survey has no more clearance, and no higher factor" (
  ours: Sketch,
  theirs: Sketch,
  radius: u8,
  growth: u16,
) {
  sure = ours.survey()
  more = Uncertainty {
    at_wellhead: sure.uncertainty.at_wellhead + radius,
    per_kilometer: sure.uncertainty.per_kilometer + growth,
  }

  unsure = Survey(sure.wellhead, more, sure.rows)
  neighbor = convert(theirs.survey())
  expect find_closest(:clearance, convert(unsure), neighbor).score
    <= find_closest(:clearance, convert(sure), neighbor).score - radius
  expect find_closest(:factor(0), convert(unsure), neighbor).score
    <= find_closest(:factor(0), convert(sure), neighbor).score
}
