type Near = Int where -3000 <= it <= 3000

fn point(at: (Coordinate, Coordinate, Coordinate)) -> Point {
  Point { north: at.0, east: at.1, down: at.2 }
}

fn segment(
  from: (Coordinate, Coordinate, Coordinate),
  to: (Coordinate, Coordinate, Coordinate),
) -> Segment {
  Segment { from: point(from), to: point(to) }
}

test "segments that cross are closest between their ends" {
  a = segment((-1000, 0, 0), (3000, 0, 0))
  b = segment((0, -1000, 70), (0, 1000, 70))
  expect distance(a, b) == 70
  expect closest_fractions(a, b) == (0.25, 0.5)
}

test "parallel segments are apart even if their boxes overlap" {
  expect distance(segment((0, 0, 0), (900, 900, 0)), segment((100, 0, 0), (1000, 900, 0))) == 70
}

test "opposite corners of the grid don't overflow" {
  edge = 100_100 * kilometer
  low = segment((-edge, -edge, -edge), (-edge, -edge, 5000 - edge))
  high = segment((edge, edge, edge), (edge - 5000, edge, edge))
  expect distance(low, high) / kilometer == 346_756
}

// The distance from a point of one segment to a point of the other is convex, so this finds its
// least.
fn minimize(f: fn(F64) -> F64) -> F64 {
  var low = 0.0, high = 1.0
  for _ in 0..45 {
    third = (high - low) / 3.0
    if f(low + third) < f(high - third) { high -= third } else { low += third }
  }

  f(low)
}

test "a distance is within about a millimeter of a plain search's" (ends: [Near; 12]) {
  a = segment((ends[0], ends[1], ends[2]), (ends[3], ends[4], ends[5]))
  b = segment((ends[6], ends[7], ends[8]), (ends[9], ends[10], ends[11]))
  searched = minimize(s => minimize(t => {
    (offset(a.from, b.from).mix(offset(a.from, b.to), t) - offset(a.from, a.to).scale(s)).length()
  }))

  expect -0.001 <= searched - F64(distance(a, b)) <= 1.01
}
