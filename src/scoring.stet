// Says how well each target explains a tap. Nothing here can override a protected center or select
// a disabled target, since choice.stet has the last word.

import ./geometry { Point }
import ./layout { Place }

// What it costs to be a whole target away from a target's drawn edge.
const edge_steepness = 16.0

// Returns a cost for each place, which is its negative log likelihood, give or take a constant.
pub fn costs(nearby: [Place], point: Point) -> List<F64> {
  // All the targets are measured in one unit, so that a gap is split down its middle.
  unit = nearby.map(place => place.target.bounds.shorter_side()).min() else return []
  nearby.map(place => edge_steepness * place.target.bounds.area().distance_to(point) / unit)
}
