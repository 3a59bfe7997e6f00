import ./samples { Revision, Sketch }

fn floor_of(measure: Measure, sketches: [Sketch; 2], earlier: Floor? = none) -> Floor {
  wells = sketches.map(sketch => Conversion(Frozen.of(sketch.survey())))
  Floor(Counted(measure, wells[0]), wells[1], earlier)
}

test "a floor that builds on an earlier one is as tight as one from scratch" (
  first: [Sketch; 2],
  revisions: [(Bool, Revision); 4],
) {
  measure = each(Measure.clearance, Measure.factor(42_000))
  var sketches = first, latest = floor_of(measure, first)
  for (is_proposal, revision) in revisions {
    which = if is_proposal { 0 } else { 1 }
    sketches[which] = sketches[which].revised(revision)
    latest = floor_of(measure, sketches, latest)
    expect latest.least == floor_of(measure, sketches).least
  }
}
