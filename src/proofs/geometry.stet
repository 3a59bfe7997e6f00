part of geometry

// The coordinate that's `step` of `steps` along the way, multiplied by `steps` to keep it whole.
spec fn partway(from: Int, to: Int, step: Int, steps: Int) -> Int {
  from * (steps - step) + to * step
}

spec fn squared_length(x: Int, y: Int, z: Int) -> Int { x * x + y * y + z * z }

// Whether the points `on_a / steps` along `a` and `on_b / steps` along `b` are `gap` or more apart.
pub spec fn are_apart(a: Segment, b: Segment, on_a: Int, on_b: Int, steps: Int, gap: Int) -> Bool {
  (gap * steps) * (gap * steps) <= squared_length(
    partway(b.from.north, b.to.north, on_b, steps) - partway(a.from.north, a.to.north, on_a, steps),
    partway(b.from.east, b.to.east, on_b, steps) - partway(a.from.east, a.to.east, on_a, steps),
    partway(b.from.down, b.to.down, on_b, steps) - partway(a.from.down, a.to.down, on_a, steps),
  )
}

// No two points of the segments, however finely they're divided, are closer than `distance` says.
pub proof fn distance_is_never_overstated(
  a: Segment,
  b: Segment,
  on_a: Int,
  on_b: Int,
  steps: Int,
) {
  require 0 <= on_a <= steps, 0 <= on_b <= steps

  claim are_apart(a, b, on_a, on_b, steps, distance(a, b))

  box_gap_is_real(a, b, on_a, on_b, steps)
  slab_gap_is_real(separating_direction(a, b), a, b, on_a, on_b, steps)
}

pub proof fn any_smaller_gap_is_real(
  a: Segment,
  b: Segment,
  on_a: Int,
  on_b: Int,
  steps: Int,
  gap: Int,
) {
  require 0 <= on_a <= steps, 0 <= on_b <= steps, 0 <= gap <= distance(a, b)

  claim are_apart(a, b, on_a, on_b, steps, gap)

  distance_is_never_overstated(a, b, on_a, on_b, steps)
}

pub proof fn larger_boxes_are_no_further_apart(
  outer_a: Bounds,
  outer_b: Bounds,
  a: Bounds,
  b: Bounds,
) {
  require outer_a.contains(a), outer_b.contains(b)

  claim gap_between(outer_a, outer_b) <= gap_between(a, b)

  // The gap is no wider to the north.
  squares_keep_order(
    axis_gap(outer_a.low.north, outer_a.high.north, outer_b.low.north, outer_b.high.north),
    axis_gap(a.low.north, a.high.north, b.low.north, b.high.north),
  )

  // Nor to the east.
  squares_keep_order(
    axis_gap(outer_a.low.east, outer_a.high.east, outer_b.low.east, outer_b.high.east),
    axis_gap(a.low.east, a.high.east, b.low.east, b.high.east),
  )

  // Nor downward.
  squares_keep_order(
    axis_gap(outer_a.low.down, outer_a.high.down, outer_b.low.down, outer_b.high.down),
    axis_gap(a.low.down, a.high.down, b.low.down, b.high.down),
  )
}

proof fn squares_keep_order(small: Int, large: Int) {
  require 0 <= small, small <= large or small <= -large

  claim small * small <= large * large
}

proof fn partway_is_between(from: Int, to: Int, step: Int, steps: Int) {
  require 0 <= step <= steps

  claim min(from, to) * steps <= partway(from, to, step, steps) <= max(from, to) * steps
}

proof fn axis_gap_is_real(
  a_from: Coordinate,
  a_to: Coordinate,
  b_from: Coordinate,
  b_to: Coordinate,
  on_a: Int,
  on_b: Int,
  steps: Int,
) {
  require 0 <= on_a <= steps, 0 <= on_b <= steps

  spec gap = axis_gap(min(a_from, a_to), max(a_from, a_to), min(b_from, b_to), max(b_from, b_to))
  spec across = partway(b_from, b_to, on_b, steps) - partway(a_from, a_to, on_a, steps)

  claim (gap * steps) * (gap * steps) <= across * across

  squares_keep_order(gap * steps, across)
}

proof fn box_gap_is_real(a: Segment, b: Segment, on_a: Int, on_b: Int, steps: Int) {
  require 0 <= on_a <= steps, 0 <= on_b <= steps

  claim are_apart(a, b, on_a, on_b, steps, gap_between(a.bounds(), b.bounds()))

  axis_gap_is_real(a.from.north, a.to.north, b.from.north, b.to.north, on_a, on_b, steps)
  axis_gap_is_real(a.from.east, a.to.east, b.from.east, b.to.east, on_a, on_b, steps)
  axis_gap_is_real(a.from.down, a.to.down, b.from.down, b.to.down, on_a, on_b, steps)
  (box_a, box_b) = (a.bounds(), b.bounds())
  lengths_scale(
    gap_between(box_a, box_b),
    axis_gap(box_a.low.north, box_a.high.north, box_b.low.north, box_b.high.north),
    axis_gap(box_a.low.east, box_a.high.east, box_b.low.east, box_b.high.east),
    axis_gap(box_a.low.down, box_a.high.down, box_b.low.down, box_b.high.down),
    steps,
  )
}

proof fn lengths_scale(gap: Int, x: Int, y: Int, z: Int, factor: Int) {
  require gap * gap <= squared_length(x, y, z)

  claim (gap * factor) * (gap * factor) <= squared_length(x * factor, y * factor, z * factor)
}

proof fn slab_gap_is_real(
  direction: Direction,
  a: Segment,
  b: Segment,
  on_a: Int,
  on_b: Int,
  steps: Int,
) {
  require 0 <= on_a <= steps, 0 <= on_b <= steps

  claim are_apart(a, b, on_a, on_b, steps, gap_along(direction, a, b))

  gap = gap_along(direction, a, b)
  x = partway(b.from.north, b.to.north, on_b, steps)
    - partway(a.from.north, a.to.north, on_a, steps)
  y = partway(b.from.east, b.to.east, on_b, steps) - partway(a.from.east, a.to.east, on_a, steps)
  z = partway(b.from.down, b.to.down, on_b, steps) - partway(a.from.down, a.to.down, on_a, steps)
  if gap > 0 {
    behind = max(direction.dot(a.from), direction.dot(a.to))
    ahead = min(direction.dot(b.from), direction.dot(b.to))
    partway_is_between(direction.dot(a.from), direction.dot(a.to), on_a, steps)
    partway_is_between(direction.dot(b.from), direction.dot(b.to), on_b, steps)
    mul_monotonic(gap * direction.length_bound(), ahead - behind, steps)
    shadow_is_no_longer(
      direction.north,
      direction.east,
      direction.down,
      direction.length_bound(),
      x,
      y,
      z,
      gap * steps,
    )
  }
}

proof fn length_is_not_negative(x: Int, y: Int, z: Int) { claim squared_length(x, y, z) >= 0 }

// The vector (x, y, z) is at least as long as its shadow on the direction (u, v, w).
proof fn shadow_is_no_longer(
  u: Int,
  v: Int,
  w: Int,
  length: Int,
  x: Int,
  y: Int,
  z: Int,
  shadow: Int,
) {
  require length > 0, length * length >= squared_length(u, v, w)
  require 0 <= shadow, shadow * length <= u * x + v * y + w * z

  claim shadow * shadow <= squared_length(x, y, z)

  cauchy_schwarz(u, v, w, x, y, z)
  squares_keep_order(shadow * length, u * x + v * y + w * z)
  mul_monotonic(squared_length(u, v, w), length * length, squared_length(x, y, z))
}

proof fn cauchy_schwarz(u: Int, v: Int, w: Int, x: Int, y: Int, z: Int) {
  spec dot = u * x + v * y + w * z

  claim dot * dot <= squared_length(u, v, w) * squared_length(x, y, z)

  // The two sides differ by the squared length of the cross product.
  length_is_not_negative(v * z - w * y, w * x - u * z, u * y - v * x)
}

proof fn shadow_is_bounded(direction: Direction, from: Point, to: Point) {
  claim direction.dot(to) - direction.dot(from) <= max_distance * direction.length_bound()

  length = direction.length_bound()
  term_is_bounded(direction.north, to.north - from.north, length)
  term_is_bounded(direction.east, to.east - from.east, length)
  term_is_bounded(direction.down, to.down - from.down, length)
}

proof fn term_is_bounded(component: Int, span: Int, length: Int) {
  require length > 0, component * component <= length * length, 3 * span.abs() <= max_distance

  claim 3 * component * span <= max_distance * length

  prove -length <= component <= length
}
