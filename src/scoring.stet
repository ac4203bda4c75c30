// Says how well each target explains a tap. Nothing here can override a protected center or select
// a disabled target, since choice.stet has the last word.

part scoring_rules

import ./boundary { Contender, lead }
import ./estimate { estimate }
import ./geometry { Point }
import ./layout { Layout, Place, are_distinct, is_on_top }
import ./profile { Hand, Profile }
import ./screen { Screen }
import ./winning_back { Tally }

// What it costs to be a whole target away from a target's drawn edge. It matches how fast the
// learned costs of two untaught keys part at their boundary, so neither kind swamps the other.
const edge_steepness = 16.0

// How many times as likely a target is for being expected.
const expected_odds = 5.0

// Returns a cost for each contender, which is its negative log likelihood, give or take a
// constant.
//
// A cost starts from the drawn shape, and moves over to the learned boundaries as evidence builds
// up.
pub fn costs(
  profile: Profile,
  layout: Layout,
  screen: Screen?,
  contenders: [Place],
  point: Point,
  hand: Hand,
) -> List<F64> {
  claim result.size == contenders.size
  claim if not profile.has_learned_of(hand) {
    every at, cost in result {
      if is_on_top(contenders, at, point) { cost == 0.0 } else { cost > 0.0 }
    }
  }

  estimates = contenders.map(place => estimate(profile, layout, screen, place.target, hand))

  // All the targets share one trust and one unit, or their costs couldn't be compared.
  trust = estimates.map(learned => learned.trust).max() else return []
  unit = contenders.map(place => place.target.bounds.shorter_side()).min() else return []
  drawn = drawn_costs(contenders, point, unit)
  if trust == 0.0 { return drawn }
  informed = List.filled_by(contenders.size, at => {
    tally = Tally(profile, screen, contenders[at].target, hand)
    Contender(contenders[at], estimates[at], tally, point)
  })

  learned = learned_costs(informed, point, unit)
  List.filled_by(contenders.size, at => (1.0 - trust) * drawn[at] + trust * learned[at])
}

// Each contender costs as much as it trails the rival that leads it most, or 0 if none does.
fn learned_costs(contenders: [Contender], point: Point, unit: F64) -> List<F64> {
  var learned = List.filled(contenders.size, 0.0)
  for second in 0..contenders.size {
    for first in 0..second {
      ahead = lead(contenders[first], contenders[second], point, unit)
      learned[first] = max(learned[first], -ahead)
      learned[second] = max(learned[second], ahead)
    }
  }

  learned
}

// Lowers the cost of each place whose id is in the hint.
pub fn with_hint(take plain: List<F64>, contenders: [Place], hint: [Text]) -> List<F64> {
  require plain.size == contenders.size

  claim result.size == contenders.size
  claim every at, cost in old plain {
    identical(result[at], if is_favored(contenders, hint, at) { cost - (5.0).ln() } else { cost })
  }

  // Favoring all of them favors none, and lowering every cost would only add rounding.
  if hint.is_empty() or contenders.all(place => hint.has(place.target.id)) { return plain }
  List.filled_by(contenders.size, at => {
    if hint.has(contenders[at].target.id) { plain[at] - expected_odds.ln() } else { plain[at] }
  })
}

fn drawn_costs(contenders: [Place], point: Point, unit: F64) -> List<F64> {
  claim result.size == contenders.size
  claim every at, cost in result {
    if is_on_top(contenders, at, point) { cost == 0.0 } else { cost > 0.0 }
  }

  var drawn = contenders.map(place => cost_of_missing(place, point, unit))
  if topmost(contenders, point) is some(top) { drawn[top] = 0.0 }
  drawn
}

pub fn topmost(places: [Place], point: Point) -> Size? {
  claim every at: Int { is_on_top(places, at, point) == (result == at) }

  for at, place in places {
    invariant every earlier in 0..at { not places[earlier].target.bounds.is_drawn_at(point) }

    if place.target.bounds.area().contains(point) { return at }
  }

  none
}

fn cost_of_missing(place: Place, point: Point, unit: F64) -> F64 {
  claim result > 0.0

  // A tiny distance can round to 0, which would tie with the target that the tap is really on.
  cost = edge_steepness * place.distance_to(point) / unit
  if cost > 0.0 { cost } else { F64.smallest_normal() }
}
