import ./samples { survey_at }

fn tops(measure: Measure) -> List<Int> {
  whole = Conversion(Frozen.of(survey_at(0, 0, [(0, 0, 0), (15, 0, 0)])))
  Counted(measure, whole).path.capsules.map(capsule => capsule.chord.top)
}

test "a chord counts, whole, if its deeper end is below `from`" {
  expect tops(each(:clearance, :factor(0), :factor(4999))) == [0, 5000, 10_000]
  expect tops(:factor(5000)) == [5000, 10_000]
  expect tops(:factor(14_999)) == [10_000]
}
