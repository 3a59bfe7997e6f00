// Distances between segments and between boxes, in whole millimeters. None is ever overstated.
part proofs/geometry

import vectors { Vec3, vec3 }
import ./units { kilometer }

// A wellhead's range, with room for a well to reach beyond it.
pub type Coordinate = Int where -100_100 * kilometer <= it <= 100_100 * kilometer

pub data Point { north: Coordinate, east: Coordinate, down: Coordinate }
pub data Segment { from: Point, to: Point }

// ## Boxes

pub data Bounds { low: Point, high: Point }

pub fn Segment.bounds(self) -> Bounds {
  Bounds { low: @from, high: @from }.joined(Bounds { low: @to, high: @to })
}

pub fn Bounds.joined(self, other: Bounds) -> Bounds {
  Bounds {
    low: Point {
      north: min(@low.north, other.low.north),
      east: min(@low.east, other.low.east),
      down: min(@low.down, other.low.down),
    },
    high: Point {
      north: max(@high.north, other.high.north),
      east: max(@high.east, other.high.east),
      down: max(@high.down, other.high.down),
    },
  }
}

pub spec fn Bounds.contains(self, inner: Bounds) -> Bool {
  is_at_most(@low, inner.low) and is_at_most(inner.high, @high)
}

spec fn is_at_most(a: Point, b: Point) -> Bool {
  a.north <= b.north and a.east <= b.east and a.down <= b.down
}

// A wider gap on one axis counts as this much, so that its square fits in an Int. That's far beyond
// any distance that a check asks about.
const far = 1000 * kilometer

pub fn gap_between(a: Bounds, b: Bounds) -> Size {
  north = axis_gap(a.low.north, a.high.north, b.low.north, b.high.north)
  east = axis_gap(a.low.east, a.high.east, b.low.east, b.high.east)
  down = axis_gap(a.low.down, a.high.down, b.low.down, b.high.down)
  (north * north + east * east + down * down).isqrt()
}

fn axis_gap(a_low: Coordinate, a_high: Coordinate, b_low: Coordinate, b_high: Coordinate) -> Size {
  max(b_low - a_high, a_low - b_high).clamp(0, far)
}

// ## Segments

// No two points of the grid are this far apart.
const max_distance = 1_000_000 * kilometer

// A lower bound on the distance between two segments, which is short by at most a millimeter and
// one part in a million.
//
// Floats only propose the direction to measure in. The gap along any direction is a lower bound, so
// their rounding can't make two segments seem further apart than they are.
pub fn distance(a: Segment, b: Segment) -> Int {
  claim gap_between(a.bounds(), b.bounds()) <= result <= max_distance
  claim never panics

  max(gap_between(a.bounds(), b.bounds()), gap_along(separating_direction(a, b), a, b))
}

// Returns how far along each segment, from 0 to 1, the two come closest. If they run side by side,
// it's as far along as possible.
pub fn closest_fractions(a: Segment, b: Segment) -> (F64, F64) {
  along_a = offset(a.from, a.to)
  along_b = offset(b.from, b.to)
  between = offset(a.from, b.from)
  normal = along_a.cross(along_b)
  guess = if normal.length_squared() == 0.0 {
    1.0
  } else {
    (between.cross(along_b).dot(normal) / normal.length_squared()).clamp(0.0, 1.0)
  }

  on_b = nearest_fraction(along_b, along_a.scale(guess) - between)
  (nearest_fraction(along_a, between + along_b.scale(on_b)), on_b)
}

fn nearest_fraction(along: Vec3<F64>, target: Vec3<F64>) -> F64 {
  if along.length_squared() == 0.0 { return 1.0 }
  (target.dot(along) / along.length_squared()).clamp(0.0, 1.0)
}

pub fn offset(from: Point, to: Point) -> Vec3<F64> {
  vec3(F64(to.north - from.north), F64(to.east - from.east), F64(to.down - from.down))
}

const direction_length = 1 << 22

type Component = Int where -direction_length <= it <= direction_length
data Direction { north: Component, east: Component, down: Component }

fn separating_direction(a: Segment, b: Segment) -> Direction {
  (on_a, on_b) = closest_fractions(a, b)
  across =
    offset(a.from, b.from) + offset(b.from, b.to).scale(on_b) - offset(a.from, a.to).scale(on_a)
  unit = across.normalize_or_zero()
  Direction { north: component(unit.x), east: component(unit.y), down: component(unit.z) }
}

// Clamping can't hide a wrong answer here, since any direction gives a safe one.
fn component(fraction: F64) -> Component {
  (fraction * F64(direction_length)).round().to_int_clamped(-direction_length, direction_length)
}

// The width of the empty slab, square to `direction`, that has `a` behind it and `b` ahead.
fn gap_along(direction: Direction, a: Segment, b: Segment) -> Int {
  claim result <= max_distance

  scaled_gap = min(direction.dot(b.from), direction.dot(b.to))
    - max(direction.dot(a.from), direction.dot(a.to))
  proof shadow_is_bounded(direction, a.from, b.from)
  if scaled_gap <= 0 { 0 } else { scaled_gap / direction.length_bound() }
}

fn Direction.dot(self, point: Point) -> Int {
  @north * point.north + @east * point.east + @down * point.down
}

fn Direction.length_bound(self) -> Int {
  claim result > 0 and result * result >= @north * @north + @east * @east + @down * @down

  (@north * @north + @east * @east + @down * @down).isqrt() + 1
}
