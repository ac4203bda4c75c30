// Says how well each target explains a tap. Nothing here can override a protected center or select
// a disabled target, since choice.stet has the last word.

import ./estimate { Estimate, estimate }
import ./geometry { Point, Rect }
import ./layout { Layout, Place }
import ./profile { Hand, Profile }

// What it costs to be a whole target away from a target's drawn edge. It matches how fast the
// learned costs of two untaught keys part at their boundary, so neither kind swamps the other.
const edge_steepness = 16.0

// Returns a cost for each nearby place, which is its negative log likelihood, give or take a
// constant.
//
// Bell curves alone would round off the corners of targets before anything was known of the person.
// So a cost starts from the drawn shape, and moves over to the bell curve as evidence builds up.
pub fn costs(
  profile: Profile,
  layout: Layout,
  nearby: [Place],
  point: Point,
  hand: Hand,
) -> List<F64> {
  claim result.size == nearby.size
  claim if profile.knows_nothing_of(hand) {
    every at, place in nearby {
      if place.target.bounds.is_drawn_at(point) { result[at] == 0.0 } else { result[at] > 0.0 }
    }
  }

  estimates = nearby.map(place => estimate(profile, layout, place.target, hand))

  // All the targets share one unit and one trust, or their costs couldn't be compared.
  unit = nearby.map(place => place.target.bounds.shorter_side()).min() else return []
  trust = estimates.map(learned => learned.trust).max() else return []
  List.filled_by(nearby.size, at => {
    bounds = nearby[at].target.bounds
    drawn = drawn_cost(bounds, point, unit)
    if trust == 0.0 { return drawn }
    (1.0 - trust) * drawn + trust * bell_curve_cost(bounds, estimates[at], point)
  })
}

fn drawn_cost(bounds: Rect, point: Point, unit: F64) -> F64 {
  claim if bounds.is_drawn_at(point) { result == 0.0 } else { result > 0.0 }

  area = bounds.area()
  if area.contains(point) { return 0.0 }

  // A tiny distance can round to 0, which would tie with the target that the tap is really on.
  cost = edge_steepness * area.distance_to(point) / unit
  if cost > 0.0 { cost } else { F64.smallest_normal() }
}

fn bell_curve_cost(bounds: Rect, learned: Estimate, point: Point) -> F64 {
  miss = bounds.relative(point)
  across = (miss.x - learned.offset.x) / learned.spread.x
  down = (miss.y - learned.offset.y) / learned.spread.y

  // A wider curve is lower everywhere near its peak.
  footprint = learned.spread.x * bounds.width * learned.spread.y * bounds.height
  (across * across + down * down) / 2.0 + footprint.ln()
}
