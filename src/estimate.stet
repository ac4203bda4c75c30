// Works out where a person's taps land when they aim at a target. Distances here are fractions of
// that target's width or height, measured from its middle.

import ./geometry { Point }
import ./layout { Target }
import ./moments { Moments }
import ./profile { Hand, Key, Profile }

// What's assumed of a stranger, which counts for as much as four taps: they aim true, and a
// target's edges are two standard deviations from its middle.
const assumed = Moments { weight: 4.0, mean: 0.0, variance: 0.25 * 0.25 }

// Without a floor, a run of very precise taps would give most of a target away to its neighbors.
const min_spread = 0.125

pub data Estimate {
  offset: Point,
  spread: Point,
  // How much of this comes from taps and not from what's assumed, from 0 to nearly 1.
  trust: F64,
}

pub fn estimate(profile: Profile, target: Target, hand: Hand) -> Estimate {
  own = profile.evidence_for(Key { target: target.id, hand })
  x = assumed.merged(own.x)
  y = assumed.merged(own.y)
  Estimate {
    offset: Point { x: x.mean, y: y.mean },
    spread: Point { x: max(x.variance.sqrt(), min_spread), y: max(y.variance.sqrt(), min_spread) },
    trust: 1.0 - assumed.weight / min(x.weight, y.weight),
  }
}
