import ./samples { Revision, Sketch, convert, survey_at }

fn by_every_pair(proposal: WellPath, neighbor: WellPath, limit: Int) -> List<Int> {
  proposal.capsules.map(a => {
    var least = limit
    for b in neighbor.capsules { least = min(least, Measure.factor(0).between(a, b)) }
    least
  })
}

test "a profile is what trying every pair gives, whatever it builds on" (
  first: [Sketch; 2],
  usual_limit: u16,
  steps: [(Bool, Revision, u16?); 4],
) {
  var sketches = first, latest: Frozen<Profile>? = none
  for (is_proposal, revision, other_limit) in steps {
    which = if is_proposal { 0 } else { 1 }
    sketches[which] = sketches[which].revised(revision)
    paths = sketches.map(sketch => Frozen.of(convert(sketch.survey())))
    limit = other_limit else usual_limit
    profile = Profile(:factor(0), paths[0], paths[1], limit, latest)
    expect profile.scores == by_every_pair(paths[0].value, paths[1].value, limit)
    expect profile.comparison.closest == Comparison(:factor(0), paths[0], paths[1]).closest
    latest = Frozen.of(profile)
  }
}

test "a neighbor that drills on lowers the scores of settled chords, and one cut back raises them" {
  plan = Frozen.of(convert(survey_at(0, 0, [(400, 0, 0)])))
  var latest: Frozen<Profile>? = none
  steps: List<(List<Int>, comparison.Reused)> = [
    ([100], :nothing),
    ([100], :all),
    ([100, 105], :upper),
    ([100, 105, 300], :upper),
    ([100], :nothing),
  ]
  for (depths, reused) in steps {
    rig = Frozen.of(convert(survey_at(0, 0, depths.map(depth => (depth, 0, 0)))))
    profile = Profile(:factor(0), plan, rig, 1500, latest)
    expect profile.scores == by_every_pair(plan.value, rig.value, 1500)
    expect profile.comparison.reused == reused
    latest = Frozen.of(profile)
  }
}
