// How the space between two capsules is scored.
import ./geometry
import ./well_path { Capsule, Envelope, chord_error }

// The room between two capsules. It's negative if they overlap.
pub fn between(a: Capsule, b: Capsule) -> Int {
  // Both uncertainties, both curves and the clearance all fit between the chords.
  claim a.radius + chord_error + result + chord_error + b.radius
    <= geometry.distance(a.chord.segment, b.chord.segment)

  claim result >= envelope_floor(a.envelope(), b.envelope())
  claim never panics

  geometry.distance(a.chord.segment, b.chord.segment) - a.radius - b.radius - 2 * chord_error
}

// A floor is a quick lower bound on a clearance.
pub fn envelope_floor(a: Envelope, b: Envelope) -> Int {
  geometry.gap_between(a.bounds, b.bounds) - a.radius - b.radius - 2 * chord_error
}

pub proof fn floor_holds(around_a: Envelope, around_b: Envelope, a: Capsule, b: Capsule) {
  require around_a.encloses(a), around_b.encloses(b)

  claim envelope_floor(around_a, around_b) <= between(a, b)

  geometry.larger_boxes_are_no_further_apart(
    around_a.bounds,
    around_b.bounds,
    a.chord.segment.bounds(),
    b.chord.segment.bounds(),
  )
}
