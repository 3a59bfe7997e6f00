// The ways to score the space between two capsules. A lower score is worse.
part proofs/measure

import ./geometry
import ./units { Depth }
import ./well_path { Capsule, Chord, Envelope, chord_error }

// A clearance is in millimeters, and is negative if the capsules overlap. A separation factor is in
// thousandths, and is only taken of the proposal's chords that end below `from`.
pub type Measure = clearance | factor(from: Depth)

pub const whole_factor = 1000

// Whether this chord of a proposal is scored. A neighbor's always are.
pub fn Measure.counts(self, chord: Chord) -> Bool {
  match self {
    :clearance => true
    :factor(from) => chord.bottom > from
  }
}

pub fn Measure.between(self, a: Capsule, b: Capsule) -> Int {
  spec distance = geometry.distance(a.chord.segment, b.chord.segment)

  claim result == @score_at(distance, a.radius + b.radius)
  claim result >= @envelope_floor(a.envelope(), b.envelope())
  claim never panics

  proof @score_keeps_order(
    geometry.gap_between(a.envelope().bounds, b.envelope().bounds),
    a.radius + b.radius,
    distance,
    a.radius + b.radius,
  )
  @score(geometry.distance(a.chord.segment, b.chord.segment), a.radius + b.radius)
}

// A floor is a quick lower bound on a score.
pub fn Measure.envelope_floor(self, a: Envelope, b: Envelope) -> Int {
  claim result == @score_at(geometry.gap_between(a.bounds, b.bounds), a.radius + b.radius)
  claim never panics

  @score(geometry.gap_between(a.bounds, b.bounds), a.radius + b.radius)
}

fn Measure.score(self, distance: Int, radii: Int) -> Int {
  claim result == @score_at(distance, radii)

  gap = distance - 2 * chord_error
  match self {
    :clearance => gap - radii
    :factor(_) => max(gap, 0) * whole_factor / max(radii, 1)
  }
}
