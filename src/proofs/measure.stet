part of measure

// The score of two chords this far apart, whose uncertainties add up to `radii`. It's opaque so
// that the proofs of searches, which only compare scores, don't get into its arithmetic.
pub spec fn Measure.score_at(self, distance: Int, radii: Int) -> Int {
  opaque

  match self {
    :clearance => distance - 20 - radii
    :factor(_) => max(distance - 20, 0) * 1000 / max(radii, 1)
  }
}

// Both uncertainties, both curves and the clearance all fit between the chords.
pub proof fn clearance_fits(a: Capsule, b: Capsule) {
  claim a.radius + chord_error + Measure.clearance.between(a, b) + chord_error + b.radius
    <= geometry.distance(a.chord.segment, b.chord.segment)
}

// So do both curves and any multiple of the uncertainties, up to the factor.
pub proof fn factor_fits(from: Depth, a: Capsule, b: Capsule, factor: Int) {
  require 0 < factor <= Measure.factor(from).between(a, b)

  claim chord_error + (factor * (a.radius + b.radius)).ceil_div(whole_factor) + chord_error
    <= geometry.distance(a.chord.segment, b.chord.segment)
}

// Being nearer or less certain never raises a score.
pub proof fn Measure.score_keeps_order(self, near: Int, more: Int, far: Int, less: Int) {
  require near <= far, less <= more

  claim @score_at(near, more) <= @score_at(far, less)
}

pub proof fn Measure.wider_is_no_better(
  self,
  a: Capsule,
  b: Capsule,
  wider_a: Capsule,
  wider_b: Capsule,
) {
  require wider_a.chord == a.chord, wider_a.radius >= a.radius
  require wider_b.chord == b.chord, wider_b.radius >= b.radius

  claim @between(wider_a, wider_b) <= @between(a, b)

  distance = geometry.distance(a.chord.segment, b.chord.segment)
  @score_keeps_order(distance, wider_a.radius + wider_b.radius, distance, a.radius + b.radius)
}

pub proof fn Measure.floor_holds(
  self,
  around_a: Envelope,
  around_b: Envelope,
  a: Capsule,
  b: Capsule,
) {
  require around_a.encloses(a), around_b.encloses(b)

  claim @envelope_floor(around_a, around_b) <= @between(a, b)

  geometry.larger_boxes_are_no_further_apart(
    around_a.bounds,
    around_b.bounds,
    a.chord.segment.bounds(),
    b.chord.segment.bounds(),
  )
  @score_keeps_order(
    geometry.gap_between(around_a.bounds, around_b.bounds),
    around_a.radius + around_b.radius,
    geometry.distance(a.chord.segment, b.chord.segment),
    a.radius + b.radius,
  )
}
