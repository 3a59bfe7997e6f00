import ./samples { Revision, Sketch, convert, survey_at }
import ./uncertainty { Uncertainty }

fn bottom_of(survey: Survey) -> (Int, Int, Int) {
  path = convert(survey)
  end = path.capsules[path.capsules.size - 1].chord.segment.to
  (end.north, end.east, end.down)
}

expect bottom_of(survey_at(5, -7, [(100, 0, 0)])) == (5000, -7000, 100_000)
expect bottom_of(survey_at(0, 0, [(0, 30, 270), (100, 30, 270)])) == (0, -50_000, 86_603)

// A quarter circle that's 1,000 m long has a radius of 636.620 m.
expect bottom_of(survey_at(0, 0, [(1000, 90, 90)])) == (0, 636_620, 636_620)

// A turn across north goes the short way around.
expect bottom_of(survey_at(0, 0, [(0, 90, 350), (100, 90, 10)])) == (99_493, 0, 0)

// The direction that's `fraction` of the way through an even turn, found by halving the turn.
fn direction_at(from: Vec3<F64>, to: Vec3<F64>, fraction: F64) -> Vec3<F64> {
  var low = from, high = to, rest = fraction
  for _ in 0..24 {
    middle = (low + high).normalize_or_zero()
    rest *= 2.0
    if rest < 1.0 {
      high = middle
    } else {
      low = middle
      rest -= 1.0
    }
  }

  low
}

test "a bit that follows the survey in small steps stays by the chords" (sketch: Sketch) {
  survey = sketch.survey()
  wellhead = place(survey.wellhead, Vec3<F64>.zero())
  steps = 16
  var bit = Vec3<F64>.zero(), reached = 0
  for capsule in convert(survey).capsules {
    Chord { segment, top, bottom } = capsule.chord
    expect top == reached and top < bottom
    reached = bottom

    index = survey.rows.find_where(row => row.depth >= bottom) else panic("it's past the last row")
    (upper, lower) = (row_above(survey.rows, index), survey.rows[index])
    stride = F64(bottom - top) / F64(steps)
    for step in 1..=steps {
      fraction =
        (F64(top - upper.depth) + stride * (F64(step) - 0.5)) / F64(lower.depth - upper.depth)
      bit += direction_at(upper.direction(), lower.direction(), fraction).scale(stride)
      on_chord = geometry.offset(wellhead, segment.from)
        .mix(geometry.offset(wellhead, segment.to), F64(step) / F64(steps))
      expect (bit - on_chord).length() <= F64(well_path.chord_error)
    }
  }

  expect reached == survey.total_depth()
}

// Where the textbook's circle through two rows is, this far below the upper one.
fn along_circle(upper: Row, lower: Row, along: F64) -> Vec3<F64> {
  (from, to) = (upper.direction(), lower.direction())
  turn = from.cross(to).length().atan2(from.dot(to))
  if turn == 0.0 { return from.scale(along) }
  radius = F64(lower.depth - upper.depth) / turn
  inward = (to - from.scale(from.dot(to))).normalize_or_zero()
  angle = along / radius
  from.scale(radius * angle.sin()) + inward.scale(2.0 * radius * (angle / 2.0).sin().powi(2))
}

// The 5 m and the 1 cm are README.md's figures, and so aren't taken from the code.
fn expect_chords_follow_circles(survey: Survey) {
  wellhead = place(survey.wellhead, Vec3<F64>.zero())
  var upper = Row { depth: 0, inclination: 0, azimuth: 0 }, start = Vec3<F64>.zero()
  var index = 0, reached = 0
  for capsule in convert(survey).capsules {
    Chord { segment, top, bottom } = capsule.chord
    expect top == reached and 0 < bottom - top <= 5000
    reached = bottom

    while survey.rows[index].depth <= top {
      row = survey.rows[index]
      if row.depth > 0 {
        start += along_circle(upper, row, F64(row.depth - upper.depth))
      }

      upper = row
      index += 1
    }

    (from, to) = (geometry.offset(wellhead, segment.from), geometry.offset(wellhead, segment.to))
    for fraction in [0.0, 0.5, 1.0] {
      along = F64(top - upper.depth) + F64(bottom - top) * fraction
      on_curve = start + along_circle(upper, survey.rows[index], along)
      expect (on_curve - from.mix(to, fraction)).length() <= 10.0
    }
  }

  expect reached == survey.total_depth()
}

type FewRows = List<Row> where it.size <= 5

// Unlike a sketch, these can start anywhere, at any angle, and have legs of up to 20 km.
test "the chords of any survey stay by its curve" (wellhead: Wellhead, unsorted: FewRows) {
  var rows = unsorted.sorted_by(row => row.depth)
  rows.dedup_by(row => row.depth)
  survey = Survey(wellhead, samples.exact, rows) catch flaw {
    expect flaw is :no_depth | :reversal(_)
    return
  }

  expect_chords_follow_circles(survey)
}

test "the chords stay by the curve in the sharpest and gentlest turns, over any length" {
  edge = 100_000_000 * meter
  length = each(1, 7, 100, 5001, 30 * meter, 20_000 * meter)
  (from, to) = each(
    ((0, 0), (178_999, 45_000)),
    ((90_000, 0), (90_000, 181_001)),
    ((180_000, 0), (1001, 360_000)),
    ((90_000, 62_000), (90_000, 241_000)),
    ((60_000, 0), (60_001, 0)),
    ((1, 0), (1, 1)),
    ((1, 0), (1, 4)),
  )
  expect_chords_follow_circles(
    Survey(Wellhead { north: edge, east: -edge, down: edge }, samples.exact, [
      Row { depth: 0, inclination: from.0, azimuth: from.1 },
      Row { depth: length, inclination: to.0, azimuth: to.1 },
    ])
  )
}

test "rounding doesn't add up over the most rows" {
  rows = List.filled_by(survey.max_rows, i => Row {
    depth: 1999 * (i + 1),
    inclination: 33_333,
    azimuth: i * 7,
  })

  expect_chords_follow_circles(Survey(Wellhead { north: 0, east: 0, down: 0 }, samples.exact, rows))
}

type Turn = Int where 0 <= it <= 179 * degree
type LegLength = Int where 1 <= it <= 200 * meter

test "a path has no more chords than was reckoned" (sketch: Sketch, length: LegLength, turn: Turn) {
  // An even coil comes closest to the bound.
  rows = List.filled_by(100, i => Row {
    depth: i * length,
    inclination: 90 * degree,
    azimuth: i * turn % (360 * degree),
  })

  coil = Survey(Wellhead { north: 0, east: 0, down: 0 }, samples.exact, rows)
  for survey in [sketch.survey(), coil] {
    expect convert(survey).capsules.size <= most_chords(survey)
  }
}

// Wells that are already saved are ruled out by the envelopes that an earlier release gave them. So
// if this fails, don't just change the numbers: have the server work out the saved ones again.
test "an envelope is what earlier releases saved" {
  doubt = Uncertainty { at_wellhead: 300, per_kilometer: 2345 }
  rows: List<(Int, Int, Int)> = [(333, 20, 200), (900, 95, 310), (1500, 120, 60), (2001, 80, 170)]
  envelope = convert(survey_at(5, -7, rows, doubt)).envelope
  (low, high) = (envelope.bounds.low, envelope.bounds.high)
  expect (low.north, low.east, low.down) == (-75_341, -496_184, 0)
  expect (high.north, high.east, high.down) == (558_135, -7000, 661_391)
  expect envelope.radius == 4993
}

test "so is the envelope of a well that starts above the grid, and at an angle" {
  survey = Survey(Wellhead { north: 0, east: 0, down: -30 * meter }, samples.exact, [
    Row { depth: 0, inclination: 60_000, azimuth: 90_000 },
    Row { depth: 100 * meter, inclination: 60_000, azimuth: 90_000 },
  ])
  bounds = convert(survey).envelope.bounds
  expect bounds.low == Point { north: 0, east: 0, down: -30_000 }
  expect bounds.high == Point { north: 0, east: 86_603, down: 20_000 }
}

test "an extension keeps every station, and a correction keeps those above it" {
  upper: List<(Int, Int, Int)> = [(100, 0, 0), (200, 10, 0), (300, 20, 5)]
  earlier = Conversion(Frozen.of(survey_at(0, 0, upper)))
  expect earlier.unchanged_stations(survey_at(0, 0, upper + [(400, 30, 5)])).size == 3
  expect earlier.unchanged_stations(survey_at(0, 0, [upper[0], (200, 11, 0), upper[2]])).size == 1
  expect earlier.unchanged_stations(survey_at(1, 0, upper)).size == 0
}

test "building on an earlier conversion gives the same path" (
  first: Sketch,
  revisions: [Revision; 4],
) {
  var sketch = first, latest = Conversion(Frozen.of(first.survey()))
  for revision in revisions {
    sketch = sketch.revised(revision)
    latest = Conversion(Frozen.of(sketch.survey()), Frozen.of(latest))
    expect latest.path.value == convert(sketch.survey())
  }
}
