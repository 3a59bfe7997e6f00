// Converts a survey to a path by minimum curvature, which joins each row to the next by an arc.
part proofs/conversion

import vectors { Vec3 }
import ./geometry { Point, Segment }
import ./survey { Row, Survey, Wellhead, row_above, turn_between }
import ./units { degree, meter }
import ./well_path { Capsule, Chord, WellPath }

// A capsule has one radius, so a longer one would overstate the uncertainty at its top.
const max_chord_length = 5 * meter

// How far an arc may bow from its chord. The rest of the error is for rounding the chord's ends.
const max_sag = well_path.chord_error - 2

// Where the conversion had got to after a row, which is all that it needs to carry on from there.
type Station { position: Vec3<F64>, chord_count: Size }

pub type Conversion {
  pub readonly survey: Frozen<Survey>,
  pub readonly path: Frozen<WellPath>,
  stations: List<Station>,
}
  // Whatever was reused, the path is the one that its survey gives from scratch.
  claim is_path_of(@path.value, @survey.value)
  claim @stations.size == @survey.rows.size
  claim every i, station in @stations { station.ends(@survey.wellhead, @survey.rows[..i + 1]) }

// Keeps the chords of `earlier` down to the first row that differs, and works out only the rest.
pub fn Conversion.new(survey: Frozen<Survey>, earlier: Frozen<Conversion>? = none) -> Conversion {
  claim result.survey.value == survey.value

  var stations = List<Station>(), chords = List<Chord>()
  if earlier is some(source) {
    stations = source.unchanged_stations(survey.value)
    if stations.last() is some(last) {
      proof upper_course_is_kept(survey.wellhead, source.survey.rows, stations.size)
      chords = source.path.capsules[..last.chord_count].map(capsule => capsule.chord)
    }
  }

  var position = stations.last()?.position else Vec3<F64>.zero()
  for i in stations.size..survey.rows.size {
    invariant stations.size == i
    invariant chords == course(survey.wellhead, survey.rows[..i]).chords
    invariant identical(position, course(survey.wellhead, survey.rows[..i]).end)
    invariant every done, station in stations {
      station.ends(survey.wellhead, survey.rows[..done + 1])
    }

    upper = row_above(survey.rows, i)
    position = add_leg(edit chords, survey.wellhead, position, upper, survey.rows[i])
    stations.push(Station { position, chord_count: chords.size })
  }

  Conversion { survey, path: Frozen.of(WellPath(chords, survey.uncertainty)), stations }
}

fn Conversion.unchanged_stations(self, survey: Survey) -> List<Station> {
  if survey.wellhead != @survey.wellhead { return [] }
  @stations[..@survey.rows.common_prefix(survey.rows).size]
}

// An upper bound on the size of a survey's path, which is far quicker than converting it.
pub fn most_chords(survey: Survey) -> Size {
  // A leg turns by no more than its change of inclination plus its change of azimuth.
  var turn = 0
  for i, lower in survey.rows {
    upper = row_above(survey.rows, i)
    swing = (lower.azimuth - upper.azimuth).abs()
    turn += (lower.inclination - upper.inclination).abs() + min(swing, 360 * degree - swing)
  }

  // Turning takes the most chords if it's spread evenly. A radian is taken as less than it is,
  // since a chord's length is rounded down.
  depth = survey.total_depth()
  radian = 50 * degree
  survey.rows.size + depth / max_chord_length + (depth * turn / (8 * max_sag * radian)).isqrt()
}

// Adds the chords between two rows, and returns where they end. Positions are measured from the
// wellhead, and aren't rounded, so that rounding doesn't add up along the well.
fn add_leg(
  edit chords: List<Chord>,
  wellhead: Wellhead,
  start: Vec3<F64>,
  upper: Row,
  lower: Row,
) -> Vec3<F64> {
  claim (old chords).is_prefix_of(chords)

  length = lower.depth - upper.depth
  if length == 0 { return start }  // A row at depth 0 only sets the first direction.

  arc = Arc {
    from: upper.direction(),
    to: lower.direction(),
    turn: turn_between(upper, lower),
    length,
  }

  count = length.ceil_div(arc.chord_length())
  var position = start, top = upper.depth
  for number in 1..=count {
    along = length * number / count
    next = start + arc.offset_at(along)
    bottom = upper.depth + along
    chords.push(Chord {
      segment: Segment { from: place(wellhead, position), to: place(wellhead, next) },
      top,
      bottom,
    })

    position = next
    top = bottom
  }

  position
}

type Arc { from: Vec3<F64>, to: Vec3<F64>, turn: F64, length: Int }

// Over the longest leg, a turn this small moves the well by a hundredth of a millimeter.
fn Arc.is_straight(self) -> Bool { @turn < 1e-9 }

// A piece of an arc bows from its chord by at most its length squared, over eight times the radius.
fn Arc.chord_length(self) -> Int {
  if @is_straight() { return max_chord_length }
  radius = F64(@length) / @turn
  min(max_chord_length, rounded((8.0 * radius * F64(max_sag)).sqrt().floor()))
}

fn Arc.offset_at(self, along: Int) -> Vec3<F64> {
  if @is_straight() { return @from.scale(F64(along)) }

  // The line from the arc's start to a point is parallel to the arc halfway there.
  half_turn = @turn * F64(along) / F64(@length) / 2.0
  halfway =
    (@from.scale((@turn - half_turn).sin()) + @to.scale(half_turn.sin())).scale(1.0 / @turn.sin())
  halfway.scale(F64(along) * half_turn.sin() / half_turn)
}

fn place(wellhead: Wellhead, position: Vec3<F64>) -> Point {
  Point {
    north: wellhead.north + rounded(position.x),
    east: wellhead.east + rounded(position.y),
    down: wellhead.down + rounded(position.z),
  }
}

fn rounded(length: F64) -> Int {
  length.round().to_int() else panic("a well's lengths are finite")
}

// ## What a survey means
// Claims use these to speak of a survey's own path, whichever cache or conversion one came from.

pub spec fn is_path_of(path: WellPath, survey: Survey) -> Bool {
  path.capsules == capsules_of(survey)
}

// Only the radii depend on the uncertainty.
pub spec fn capsules_of(survey: Survey) -> [Capsule] {
  course(survey.wellhead, survey.rows).chords
    .map(chord => Capsule { chord, radius: survey.uncertainty.radius_at(chord.bottom) })
}

data Course { chords: List<Chord>, end: Vec3<F64> }

// The legs down to each row in turn, each starting where the last one ended.
spec fn course(wellhead: Wellhead, rows: [Row]) -> Course {
  lower = rows.last() else return Course { chords: [], end: Vec3<F64>.zero() }
  above = course(wellhead, rows[..rows.size - 1])
  upper = rows.get(rows.size - 2) else Row { depth: 0, inclination: 0, azimuth: 0 }

  // A leg that panics has no conversion, but a spec function needs a value for every input.
  if not (above.with_leg(wellhead, upper, lower) returns _) { return above }
  above.with_leg(wellhead, upper, lower)
}

fn Course.with_leg(self, wellhead: Wellhead, upper: Row, lower: Row) -> Course {
  var chords = copy @chords
  end = add_leg(edit chords, wellhead, @end, upper, lower)
  Course { chords, end }
}
