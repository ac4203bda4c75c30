// Weighs a tap between two targets, by what has been learned of the boundary between them. Each
// pair is weighed apart, since a direction that tells two targets apart may say nothing about
// another two. This is step 3 of those in scoring.stet.
//
// There are three ways to weigh a pair, and `Boundary.lead` blends them:
// - By the moved edge. That's the drawn edge, moved by the shift that the two offsets show. It's
//   all that counts at first.
// - By the targets' bell curves, which take over as both get taps of their own.
// - By the drawn edge, which takes over from both of those as corrections win it back.

import ./estimate { Estimate, assumed }
import ./geometry { Axis, PerAxis, Point, Rect }
import ./layout { Place }
import ./winning_back { Tally }

// Targets are lined up if they share more than this of the shorter one's side. Staggered keys share
// less.
const lined_up = 0.8

// Shares of a side that are closer than this differ only by rounding.
const rounding = 1e-6

// One target, and the tap's costs for it that don't depend on its rival.
pub type Contender {
  place: read Place,
  estimate: Estimate,
  tally: Tally,
  // How far the tap is from what shows of the target.
  distance: F64,
  // The cost of the tap under the estimate's bell curve.
  curve_cost: PerAxis<F64>,
  // The cost of spreading taps evenly along each side, and so more thinly along a longer one.
  even_cost: PerAxis<F64>,
}

pub fn Contender.new(
  place: read Place,
  estimate: Estimate,
  tally: Tally,
  point: Point,
) -> Contender {
  bounds = place.target.bounds
  miss = bounds.relative(point)
  Contender {
    place,
    estimate,
    tally,
    distance: place.distance_to(point),
    curve_cost: PerAxis(axis => {
      from_peak = miss.on(axis) - estimate.offset.on(axis)
      bell_curve_cost(from_peak, estimate.spread.on(axis), bounds.side(axis))
    }),
    even_cost: PerAxis(axis => bounds.side(axis).ln()),
  }
}

// `from_peak` and `spread` are fractions of the side.
fn bell_curve_cost(from_peak: F64, spread: F64, side: F64) -> F64 {
  // A wider curve is lower everywhere near its peak.
  (from_peak / spread).powi(2) / 2.0 + (spread * side).ln()
}

// How much more `second` costs than `first`, so it's negative if the tap was likelier meant for
// `second`. Distances are measured by `smallest_side`, which is the shortest side of any of the
// tap's contenders.
pub fn lead(first: Contender, second: Contender, point: Point, smallest_side: F64) -> F64 {
  if second.distance < first.distance {
    -Boundary(second, first).lead(point, smallest_side)
  } else {
    Boundary(first, second).lead(point, smallest_side)
  }
}

type Boundary {
  // The one that the tap is drawn on, or nearer to.
  near: read Contender,
  far: read Contender,
  // How much of the shorter one's side they share in each direction, or 0 if there's a gap.
  overlap: PerAxis<F64>,
}

fn Boundary.new(near: read Contender, far: read Contender) -> Boundary {
  Boundary { near, far, overlap: PerAxis(axis => overlap(near.bounds(), far.bounds(), axis)) }
}

fn overlap(a: Rect, b: Rect, axis: Axis) -> F64 {
  shared = min(a.end(axis), b.end(axis)) - max(a.start(axis), b.start(axis))
  max(shared, 0.0) / min(a.side(axis), b.side(axis))
}

// The boundary between two rows runs across. One between targets that meet at a corner, or where
// one lies inside the other, runs neither way.
fn Boundary.runs_along(self, axis: Axis) -> Bool {
  @overlap.on(axis) > @overlap.on(axis.other()) + rounding
}

// How much more `far` costs than `near`.
fn Boundary.lead(self, point: Point, smallest_side: F64) -> F64 {
  steepness = @steepness(smallest_side)
  aimed_at = Point.from_axes(axis => point.on(axis) - @shift(axis))
  by_moved_edge = steepness * (@far.place.distance_to(aimed_at) - @near.place.distance_to(aimed_at))
  by_curves = @lead_by_curves(point, :across, steepness) + @lead_by_curves(point, :down, steepness)
  by_drawn_edge = steepness * (@far.distance - @near.distance)
  by_taps = blend(by_moved_edge, by_curves, @trust_in_curves())
  blend(by_taps, by_drawn_edge, @near.tally.won_back_from(@far.tally))
}

// This is `from` at a share of 0, and `to` at 1.
pub fn blend(from: F64, to: F64, share: F64) -> F64 { (1.0 - share) * from + share * to }

// What distance costs. It matches how fast two keys' curves part at their boundary.
fn Boundary.steepness(self, smallest_side: F64) -> F64 {
  (a, b) = (@near.estimate.spread, @far.estimate.spread)
  variance = PerAxis(axis => if @runs_along(axis) { 0.0 } else { a.on(axis) * b.on(axis) })
  1.0 / (max(variance.across, variance.down) * smallest_side)
}

// How far this person's taps land from where they're aimed, going by both targets' offsets. It's in
// the layout's units. A larger target leaves room for aiming off its middle, so within that room it
// goes by the smaller one's offset.
fn Boundary.shift(self, axis: Axis) -> F64 {
  if @runs_along(axis) { return 0.0 }
  span = min(@near.bounds().side(axis), @far.bounds().side(axis))
  near = @near.possible_shifts(axis, span)
  far = @far.possible_shifts(axis, span)

  // Start from no shift, and move just far enough to suit one target and then the other. If some
  // shifts suit both, either order ends at the smallest of those. If none does, the target that
  // goes last gets its way, so the mean of the two orders splits the difference.
  near_last = near.nearest_to(far.nearest_to(0.0))
  far_last = far.nearest_to(near.nearest_to(0.0))
  (near_last + far_last) / 2.0
}

// Where someone presses along a row doesn't tell it from the row below, though it does help to tell
// staggered keys apart.
fn Boundary.lead_by_curves(self, point: Point, axis: Axis, steepness: F64) -> F64 {
  is_like_rows =
    @overlap.on(axis) > lined_up or @near.bounds().is_long(axis) or @far.bounds().is_long(axis)

  if @runs_along(axis) and is_like_rows {
    @far.flat_cost(point, axis, steepness) - @near.flat_cost(point, axis, steepness)
  } else {
    @far.curve_cost.on(axis) - @near.curve_cost.on(axis)
  }
}

// Bell curves round off corners, and don't meet at the drawn edge of unequal targets. So they only
// count once both targets have taps of their own.
fn Boundary.trust_in_curves(self) -> F64 {
  // A row doesn't lose an end for being pressed somewhere else.
  if Axis.all.any(axis => @near.bounds().is_long(axis) and not @runs_along(axis)) { return 0.0 }
  min(@near.trust_in_curve(), @far.trust_in_curve())
}

fn Contender.bounds(self) -> Rect { @place.target.bounds }

// How far the target's own taps have shown the shape of its curve, from 0 to nearly 1.
fn Contender.trust_in_curve(self) -> F64 {
  @tally.remembered_taps / (assumed.weight + @tally.remembered_taps)
}

data Shifts { lowest: F64, highest: F64 }

fn Shifts.nearest_to(self, shift: F64) -> F64 { shift.clamp(@lowest, @highest) }

// The shifts that would explain the target's offset, if the person aims at the middle of some part
// of it that's `span` long. Along a row, that can be any square of it.
fn Contender.possible_shifts(self, axis: Axis, span: F64) -> Shifts {
  side = @bounds().side(axis)
  offset = @estimate.offset.on(axis) * side
  aimed_part = if @bounds().is_long(axis) { min(span, @bounds().shorter_side()) } else { span }
  room = (side - aimed_part) / 2.0
  Shifts { lowest: offset - room, highest: offset + room }
}

// The cost on one axis, wherever the target has been pressed along it.
fn Contender.flat_cost(self, point: Point, axis: Axis, steepness: F64) -> F64 {
  past_edge = max(@bounds().start(axis) - point.on(axis), point.on(axis) - @bounds().end(axis))
  steepness * max(past_edge, 0.0) + @even_cost.on(axis)
}
