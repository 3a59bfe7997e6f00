import ./samples { Revision, Sketch, convert, survey_at }

test "a recheck reuses what's unchanged, unless the closest approach has gone" {
  plan = Frozen.of(convert(survey_at(0, 300, [(1000, 0, 0)])))
  var latest: Comparison? = none
  surveys: List<(List<(Int, Int, Int)>, Reused)> = [
    ([(300, 20, 90)], :nothing),
    ([(300, 20, 90)], :all),
    ([(300, 20, 90), (330, 22, 90)], :upper),
    ([(300, 20, 90), (330, 22, 90), (360, 24, 90)], :upper),
    ([(300, 20, 90), (330, 18, 90)], :nothing),
  ]
  for (rows, reused) in surveys {
    latest = Comparison(:clearance, plan, Frozen.of(convert(survey_at(0, 0, rows))), latest)
    expect latest?.reused == reused
  }
}

test "a recheck agrees with a check from scratch" (
  first: [Sketch; 2],
  revisions: [(Bool, Revision); 4],
) {
  measure = each(Measure.clearance, Measure.factor(0))
  var sketches = first, latest: Comparison? = none
  for (is_proposal, revision) in revisions {
    which = if is_proposal { 0 } else { 1 }
    sketches[which] = sketches[which].revised(revision)
    paths = sketches.map(sketch => Frozen.of(convert(sketch.survey())))
    latest = Comparison(measure, paths[0], paths[1], latest)
    expect latest?.closest == Comparison(measure, paths[0], paths[1]).closest
  }
}

test "a comparison by one measure isn't reused for another" {
  paths = [0, 30].map(east => Frozen.of(convert(survey_at(0, east, [(100, 0, 0)]))))
  by_clearance = Comparison(:clearance, paths[0], paths[1])
  expect Comparison(:factor(0), paths[0], paths[1], by_clearance).reused == :nothing
}
