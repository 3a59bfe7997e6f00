import ./geometry { Point, Segment }
import ./uncertainty { Radius }
import ./well_path { Chord }

fn upright(north: Int, radius: Radius) -> Capsule {
  segment = Segment {
    from: Point { north, east: 0, down: 0 },
    to: Point { north, east: 0, down: 5000 },
  }

  Capsule { chord: Chord { segment, top: 0, bottom: 5000 }, radius }
}

fn factor(distance: Int, ours: Radius, theirs: Radius) -> Int {
  Measure.factor(0).between(upright(0, ours), upright(distance, theirs))
}

test "a factor allows for the curves, and is rounded down" {
  expect factor(15_000, 10_520, 920) == 1309
  expect factor(3020, 1000, 1000) == 1500
  expect factor(3019, 1000, 1000) == 1499
}

test "a factor is never negative, and never divides by less than a millimeter" {
  expect factor(each(0, 19, 20), each(0, 1000), 0) == 0
  expect factor(1000, each(0, 1), 0) == 980_000
}

test "the widest uncertainties don't hide that wells are beyond the highest watch" {
  widest = 21_000_000
  (a, b) = (upright(0, widest), upright(100_000_000_000, widest))
  expect Measure.factor(0).envelope_floor(a.envelope(), b.envelope()) > 20 * whole_factor
}
