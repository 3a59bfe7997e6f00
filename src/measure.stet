// The ways to score the space between two capsules. A lower score is worse.
import ./geometry
import ./units { Depth }
import ./well_path { Capsule, Chord, Envelope, chord_error }

// A clearance is in millimeters, and is negative if the capsules overlap. A separation factor is in
// thousandths, and is only taken of the proposal's chords that end below `from`.
pub type Measure = clearance | factor(from: Depth)

pub const whole_factor = 1000

// Whether this chord of a proposal is scored. A neighbor's always are.
pub fn Measure.counts(self, chord: Chord) -> Bool {
  match self {
    :clearance => true
    :factor(from) => chord.bottom > from
  }
}

pub fn Measure.between(self, a: Capsule, b: Capsule) -> Int {
  spec distance = geometry.distance(a.chord.segment, b.chord.segment)

  // Both uncertainties, both curves and the clearance all fit between the chords.
  claim if self is :clearance {
    a.radius + chord_error + result + chord_error + b.radius <= distance
  }

  // A factor is the distance less 2 cm, over the sum of the uncertainties, rounded down.
  claim if self is :factor(_) {
    spec (room, doubt) = (max(distance - 20, 0), max(a.radius + b.radius, 1))
    result * doubt <= room * 1000 < (result + 1) * doubt
  }

  claim result >= @envelope_floor(a.envelope(), b.envelope())
  claim never panics

  @score(geometry.distance(a.chord.segment, b.chord.segment), a.radius + b.radius)
}

// A floor is a quick lower bound on a score.
pub fn Measure.envelope_floor(self, a: Envelope, b: Envelope) -> Int {
  @score(geometry.gap_between(a.bounds, b.bounds), a.radius + b.radius)
}

fn Measure.score(self, distance: Int, radii: Int) -> Int {
  room = distance - 2 * chord_error
  match self {
    :clearance => room - radii
    :factor(_) => max(room, 0) * whole_factor / max(radii, 1)
  }
}

pub proof fn Measure.floor_holds(
  self,
  around_a: Envelope,
  around_b: Envelope,
  a: Capsule,
  b: Capsule,
) {
  require around_a.encloses(a), around_b.encloses(b)

  claim @envelope_floor(around_a, around_b) <= @between(a, b)

  geometry.larger_boxes_are_no_further_apart(
    around_a.bounds,
    around_b.bounds,
    a.chord.segment.bounds(),
    b.chord.segment.bounds(),
  )
}
