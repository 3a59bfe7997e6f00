import ./samples { Revision, Sketch, convert, survey_at }

fn bottom_of(survey: Survey) -> (Int, Int, Int) {
  path = convert(survey)
  end = path.capsules[path.capsules.size - 1].chord.segment.to
  (end.north, end.east, end.down)
}

expect bottom_of(survey_at(5, -7, [(100, 0, 0)])) == (5000, -7000, 100_000)
expect bottom_of(survey_at(0, 0, [(0, 30, 270), (100, 30, 270)])) == (0, -50_000, 86_603)

// A quarter circle that's 1,000 m long has a radius of 636.620 m.
expect bottom_of(survey_at(0, 0, [(1000, 90, 90)])) == (0, 636_620, 636_620)

// A turn across north goes the short way around.
expect bottom_of(survey_at(0, 0, [(0, 90, 350), (100, 90, 10)])) == (99_493, 0, 0)

// The direction that's `fraction` of the way through an even turn, found by halving the turn.
fn direction_at(from: Vec3<F64>, to: Vec3<F64>, fraction: F64) -> Vec3<F64> {
  var low = from, high = to, rest = fraction
  for _ in 0..24 {
    middle = (low + high).normalize_or_zero()
    rest *= 2.0
    if rest < 1.0 {
      high = middle
    } else {
      low = middle
      rest -= 1.0
    }
  }

  low
}

test "a bit that follows the survey in small steps stays by the chords" (sketch: Sketch) {
  survey = sketch.survey()
  wellhead = place(survey.wellhead, Vec3<F64>.zero())
  steps = 16
  var bit = Vec3<F64>.zero(), reached = 0
  for capsule in convert(survey).capsules {
    Chord { segment, top, bottom } = capsule.chord
    expect top == reached and top < bottom
    reached = bottom

    index = survey.rows.find_where(row => row.depth >= bottom) else panic("it's past the last row")
    (upper, lower) = (row_above(survey.rows, index), survey.rows[index])
    stride = F64(bottom - top) / F64(steps)
    for step in 1..=steps {
      fraction =
        (F64(top - upper.depth) + stride * (F64(step) - 0.5)) / F64(lower.depth - upper.depth)
      bit += direction_at(upper.direction(), lower.direction(), fraction).scale(stride)
      on_chord = geometry.offset(wellhead, segment.from)
        .mix(geometry.offset(wellhead, segment.to), F64(step) / F64(steps))
      expect (bit - on_chord).length() <= F64(well_path.chord_error)
    }
  }

  expect reached == survey.total_depth()
}

test "an extension keeps every station, and a correction keeps those above it" {
  upper: List<(Int, Int, Int)> = [(100, 0, 0), (200, 10, 0), (300, 20, 5)]
  earlier = Conversion(Frozen.of(survey_at(0, 0, upper)))
  expect earlier.unchanged_stations(survey_at(0, 0, upper + [(400, 30, 5)])).size == 3
  expect earlier.unchanged_stations(survey_at(0, 0, [upper[0], (200, 11, 0), upper[2]])).size == 1
  expect earlier.unchanged_stations(survey_at(1, 0, upper)).size == 0
}

test "building on an earlier conversion gives the same path" (
  first: Sketch,
  revisions: [Revision; 4],
) {
  var sketch = first, latest = Conversion(Frozen.of(first.survey()))
  for revision in revisions {
    sketch = sketch.revised(revision)
    latest = Conversion(Frozen.of(sketch.survey()), Frozen.of(latest))
    expect latest.path.value == convert(sketch.survey())
  }
}
