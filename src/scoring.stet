// Says how well each target explains a tap. Nothing here can override a protected center or select
// a disabled target, since choice.stet has the last word.
//
// Each contender gets a cost, which is its negative log likelihood, give or take a constant. So
// only the differences between costs matter, and the lowest is the likeliest. `costs` takes the
// first five of these steps:
//
// 1. Each contender gets an estimate of where its taps land, from its own taps, its neighbors' and
//    the zones' (estimate.stet), and a tally of its taps and corrections (winning_back.stet).
// 2. Its drawn cost goes by how far the tap is from it, and by nothing that's learned.
// 3. In each pair of contenders, the estimates and tallies give one a lead (boundary.stet).
// 4. Its learned cost is the greatest lead that any rival has over it.
// 5. Its cost is a blend of those two, which moves from the drawn to the learned as the estimates
//    come to be trusted.
// 6. `with_hint` lowers the cost of each contender that's expected.
// 7. choice.stet picks the winner, and turns the costs into likelihoods.

part scoring_rules

import ./boundary { Contender, blend, lead }
import ./estimate { assumed, estimate }
import ./geometry { Point }
import ./layout { Layout, Place, are_distinct, is_on_top }
import ./profile { Hand, Profile }
import ./screen { Screen }
import ./winning_back { Tally }

// What it costs to be a whole target away from a target's drawn edge. It's what
// `Boundary.steepness` comes to for two untaught targets, so neither kind of cost swamps the other.
const edge_steepness = 1.0 / assumed.variance

// How many times as likely a target is for being expected.
const expected_odds = 5.0

// Returns a cost for each contender, before any hint.
pub fn costs(
  profile: Profile,
  layout: Layout,
  screen: Screen?,
  contenders: [Place],
  point: Point,
  hand: Hand,
) -> List<F64> {
  claim result.size == contenders.size
  claim if not profile.has_learned_of(hand) {
    every at, cost in result {
      if is_on_top(contenders, at, point) { cost == 0.0 } else { cost > 0.0 }
    }
  }

  estimates = contenders.map(place => estimate(profile, layout, screen, place.target, hand))

  // All the contenders share one trust, and measure distances by one side, or their costs couldn't
  // be compared.
  trust = estimates.max_by(each => each.trust)?.trust else return []
  smallest = contenders.min_by(place => place.target.bounds.shorter_side()) else return []
  smallest_side = smallest.target.bounds.shorter_side()
  drawn = drawn_costs(contenders, point, smallest_side)
  if trust == 0.0 { return drawn }
  informed = List.filled_by(contenders.size, at => {
    tally = Tally(profile, screen, contenders[at].target, hand)
    Contender(contenders[at], estimates[at], tally, point)
  })

  learned = learned_costs(informed, point, smallest_side)
  List.filled_by(contenders.size, at => blend(drawn[at], learned[at], trust))
}

// Each contender costs as much as it trails the rival that leads it most, or 0 if none does.
fn learned_costs(contenders: [Contender], point: Point, smallest_side: F64) -> List<F64> {
  var learned = List.filled(contenders.size, 0.0)
  for second in 0..contenders.size {
    for first in 0..second {
      ahead = lead(contenders[first], contenders[second], point, smallest_side)
      learned[first] = max(learned[first], -ahead)
      learned[second] = max(learned[second], ahead)
    }
  }

  learned
}

// Lowers the cost of each place whose id is in the hint.
pub fn with_hint(take plain: List<F64>, contenders: [Place], hint: [Text]) -> List<F64> {
  require plain.size == contenders.size

  claim result.size == contenders.size
  claim every at, cost in old plain {
    identical(result[at], if is_favored(contenders, hint, at) { cost - (5.0).ln() } else { cost })
  }

  // Favoring all of them favors none, and lowering every cost would only add rounding.
  if hint.is_empty() or contenders.all(place => hint.has(place.target.id)) { return plain }
  List.filled_by(contenders.size, at => {
    if hint.has(contenders[at].target.id) { plain[at] - expected_odds.ln() } else { plain[at] }
  })
}

fn drawn_costs(contenders: [Place], point: Point, smallest_side: F64) -> List<F64> {
  claim result.size == contenders.size
  claim every at, cost in result {
    if is_on_top(contenders, at, point) { cost == 0.0 } else { cost > 0.0 }
  }

  var drawn = contenders.map(place => cost_of_missing(place, point, smallest_side))
  if topmost(contenders, point) is some(top) { drawn[top] = 0.0 }
  drawn
}

pub fn topmost(places: [Place], point: Point) -> Size? {
  claim every at: Int { is_on_top(places, at, point) == (result == at) }

  for at, place in places {
    invariant every earlier in 0..at { not places[earlier].target.bounds.is_drawn_at(point) }

    if place.target.bounds.area().contains(point) { return at }
  }

  none
}

fn cost_of_missing(place: Place, point: Point, smallest_side: F64) -> F64 {
  claim result > 0.0

  // A tiny distance can round to 0, which would tie with the target that the tap is really on.
  cost = edge_steepness * place.distance_to(point) / smallest_side
  if cost > 0.0 { cost } else { F64.smallest_normal() }
}
