// How far a well may be from where its survey puts it.
import ./units { Depth, kilometer, meter }

pub type Amount = Int where 0 <= it <= 1000 * meter
pub type Radius = Int where 0 <= it <= 21 * kilometer

pub data Uncertainty { at_wellhead: Amount, per_kilometer: Amount }

pub fn Uncertainty.radius_at(self, depth: Depth) -> Radius {
  // It's rounded up, to the next millimeter.
  claim 0 <= (result - @at_wellhead) * kilometer - @per_kilometer * depth < kilometer

  @at_wellhead + (@per_kilometer * depth).ceil_div(kilometer)
}

pub spec fn Uncertainty.is_within(self, other: Uncertainty) -> Bool {
  @at_wellhead <= other.at_wellhead and @per_kilometer <= other.per_kilometer
}

// The radius never shrinks with depth, or with greater uncertainty.
pub proof fn radius_never_shrinks(
  less: Uncertainty,
  more: Uncertainty,
  upper: Depth,
  lower: Depth,
) {
  require less.is_within(more), upper <= lower

  claim less.radius_at(upper) <= more.radius_at(lower)
}

expect Uncertainty { at_wellhead: 500, per_kilometer: 2000 }.radius_at(1500 * meter) == 3500
