// Works out where a person's taps land when they aim at a target. Distances here are fractions of
// that target's width or height, measured from its middle.

import ./geometry { Axis, PerAxis, Point, Rect }
import ./layout { Layout, Target }
import ./moments { Moments }
import ./profile { Evidence, Hand, Key, Profile, ZoneKey }
import ./screen { Screen }

// What's assumed of a stranger, which counts for as much as four taps: they aim true, and a
// target's edges are two standard deviations from its middle.
pub const assumed = Moments { weight: 4.0, mean: 0.0, variance: 0.25 * 0.25 }

// Without a floor, a run of very precise taps would give most of a target away to its neighbors.
const min_spread = 0.125

// Aim varies across a screen, so a target only consults others that are less than this many of its
// shorter sides away.
const neighborhood = 3.0

// What a tap on a touching neighbor counts for, where one on the target itself counts for 1.
const touching_share = 0.5

// All the neighbors together count for no more than this many taps, so that a target's own taps
// outweigh them in the end. So do all the zones together.
const max_borrowed = 16.0

// Where taps that are meant for one target land.
pub data Estimate {
  offset: PerAxis<F64>,
  spread: PerAxis<F64>,
  // How much of this comes from taps and not from what's assumed, from 0 to nearly 1.
  trust: F64,
}

// The offset and the spread in the layout's units, for a target with these bounds.
pub fn Estimate.scaled_to(self, bounds: Rect) -> (Point, Point) {
  offset = Point.from_axes(axis => @offset.on(axis) * bounds.side(axis))
  spread = Point.from_axes(axis => @spread.on(axis) * bounds.side(axis))
  (offset, spread)
}

pub fn estimate(
  profile: Profile,
  layout: Layout,
  screen: Screen?,
  target: Target,
  hand: Hand,
) -> Estimate {
  claim if not profile.has_learned_of(hand) { result.trust == 0.0 }

  own = profile.evidence_for(Key { target: target.id, hand })
  borrowed = borrow(profile, layout, target, hand)
  zones = consult_zones(profile, screen, target.bounds, hand)
  local = PerAxis(axis => assumed.merged(borrowed.on(axis)).merged(own.on(axis)))
  pooled = PerAxis(axis => local.on(axis).merged(zones.on(axis)))

  // A feed's rows teach their zones in just one direction, and that has to be enough to act on.
  weight = min(local.across.weight, local.down.weight) + max(zones.across.weight, zones.down.weight)
  Estimate {
    offset: PerAxis(axis => pooled.on(axis).mean),
    spread: PerAxis(axis => max(pooled.on(axis).variance.sqrt(), min_spread)),
    trust: 1.0 - assumed.weight / weight,
  }
}

// Pools the evidence of a target's neighbors, for each axis. Nothing that's borrowed is stored, so
// evidence can't be counted twice by being passed around.
fn borrow(profile: Profile, layout: Layout, target: Target, hand: Hand) -> PerAxis<Moments> {
  claim if not profile.has_learned_of(hand) {
    result.across.weight == 0.0 and result.down.weight == 0.0
  }

  area = target.bounds.area()
  radius = neighborhood * target.bounds.shorter_side()
  var pooled = PerAxis(_ => Moments {})
  for place in layout.places {
    other = place.target
    gap = area.gap(other.bounds.area())
    if gap >= radius or other.id == target.id { continue }

    evidence = profile.evidence_for(Key { target: other.id, hand })
    if evidence.taps == 0 { continue }

    share = touching_share * (1.0 - gap / radius).powi(2)
    pooled = PerAxis(axis => {
      pooled.on(axis).merged(lent(evidence.on(axis), share, other.bounds, target.bounds, axis))
    })
  }

  PerAxis(axis => pooled.on(axis).capped(max_borrowed))
}

// A neighbor's evidence on one axis, as it applies to the borrower.
fn lent(evidence: Moments, share: F64, lender: Rect, borrower: Rect, axis: Axis) -> Moments {
  // A press on a row's label would look like a miss, so taps along a row are lent as a stranger's.
  moments = if lender.is_long(axis) {
    Moments { ..assumed, weight: evidence.weight }
  } else {
    evidence
  }

  size_ratio = lender.side(axis) / borrower.side(axis)
  if size_ratio > 1.0 {
    // Where someone likes to press a large tile says little about how they miss a small button.
    Moments { ..moments, weight: moments.weight * share / (size_ratio * size_ratio) }
  } else {
    // The same miss is a smaller fraction of a larger target.
    Moments { ..moments, weight: moments.weight * share, mean: moments.mean * size_ratio }
  }
}

// Pools the evidence of the zones around a target, for each axis. None of this is stored either.
fn consult_zones(profile: Profile, screen: Screen?, bounds: Rect, hand: Hand) -> PerAxis<Moments> {
  claim if not profile.has_learned_of(hand) {
    result.across.weight == 0.0 and result.down.weight == 0.0
  }

  var pooled = PerAxis(_ => Moments {})
  current = screen else return pooled
  for (zone, nearness) in current.zones_around(bounds.midpoint()) {
    evidence = profile.zone_evidence(ZoneKey { zone, hand })
    if evidence.taps == 0 { continue }

    share = nearness * nearness
    pooled = PerAxis(axis => {
      pooled.on(axis).merged(lent_by_zone(evidence.on(axis), share, current, bounds, axis))
    })
  }

  PerAxis(axis => pooled.on(axis).capped(max_borrowed))
}

// A zone's evidence on one axis, as it applies to a target with these bounds.
fn lent_by_zone(moments: Moments, share: F64, screen: Screen, bounds: Rect, axis: Axis) -> Moments {
  scale = screen.unit() / bounds.side(axis)

  // People press anywhere along a wide row, however tightly their taps cluster on a button.
  variance = if screen.is_too_long(bounds, axis) {
    assumed.variance
  } else {
    moments.variance * scale * scale
  }

  Moments { weight: moments.weight * share, mean: moments.mean * scale, variance }
}

// A zone's own offset, in the layout's units. It's 0 in a direction that no tap has taught.
pub fn zone_offset(evidence: Evidence, screen: Screen) -> Point {
  Point.from_axes(axis => {
    // A loaded profile may have a mean with no weight behind it.
    Moments { weight, mean, .. } = evidence.on(axis)
    if weight > 0.0 { mean * screen.unit() } else { 0.0 }
  })
}
