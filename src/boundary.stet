// Weighs a tap between two targets, by what has been learned of the boundary between them. Each
// pair is weighed apart, since a direction that tells two targets apart may say nothing about
// another two.

import ./estimate { Estimate }
import ./geometry { Axis, Point, Rect }
import ./layout { Place }

// Targets are lined up if they share this much of the shorter one's side. Staggered keys share
// less.
const lined_up = 0.8

// Shares of a side that are closer than this differ only by rounding.
const rounding = 1e-6

// Every target gets some corrections, and a busy one gets more. So each of a rival's cancels this
// many, or a busy key would take back what a rare one needs from someone who misses steadily.
const rival_correction = 5.0

// It takes this many corrections to win a whole edge back, plus one for each of the rival's taps.
const corrections_to_win_back = 10.0

pub data Contender { place: read Place, learned: Estimate }

// `near` is the one that the tap is drawn on, or nearer to. `unit` is the length that distances are
// measured in.
pub data Boundary { near: Contender, far: Contender, unit: F64 }

// How much more `far` costs than `near`, so it's negative if the tap was likelier meant for `far`.
//
// Bell curves round off corners, and don't meet at the drawn edge of unequal targets. So they only
// count once both targets have taps of their own. Until then, the drawn edge moves with the miss.
pub fn Boundary.lead(self, point: Point) -> F64 {
  steepness = @steepness()
  aimed_at = Point { x: point.x - @miss(:across), y: point.y - @miss(:down) }
  by_edge = steepness * @nearer_by(aimed_at)
  learned = blend(by_edge, @lead_by_curves(point, steepness), @trust_in_curves())
  blend(learned, steepness * @nearer_by(point), @won_back())
}

// How far corrections have put the boundary back where it's drawn, from 0 to 1. A rival's taps may
// all be misses that weren't undone, and since a correction can't unteach it those, it has to
// outvote them here.
fn Boundary.won_back(self) -> F64 {
  (ours, theirs) = (@near.learned, @far.learned)

  // A zone's corrections can't take sides between two rows of a feed.
  from_zone = if theirs.own_weight > 0.0 { ours.zone_corrections } else { 0 }
  votes = F64(ours.corrections + from_zone) - rival_correction * F64(theirs.corrections)
  (votes / (corrections_to_win_back + theirs.own_weight)).clamp(0.0, 1.0)
}

fn blend(from: F64, to: F64, share: F64) -> F64 { (1.0 - share) * from + share * to }

fn Boundary.nearer_by(self, point: Point) -> F64 {
  @far.place.distance_to(point) - @near.place.distance_to(point)
}

// How far taps land from where they're aimed, in the layout's units. A larger target leaves room
// for aiming off its middle, so within that room it goes by the smaller one's offset.
fn Boundary.miss(self, axis: Axis) -> F64 {
  if @runs_along(axis) { return 0.0 }
  span = min(@near.bounds().side(axis), @far.bounds().side(axis))
  at_near = @near.miss_nearest(@far.miss_nearest(0.0, axis, span), axis, span)
  at_far = @far.miss_nearest(@near.miss_nearest(0.0, axis, span), axis, span)
  (at_near + at_far) / 2.0
}

// A row doesn't lose its far end for being pressed somewhere else.
fn Boundary.trust_in_curves(self) -> F64 {
  if Axis.all.any(axis => @near.bounds().is_long(axis) and not @runs_along(axis)) { return 0.0 }
  min(@near.learned.own_trust(), @far.learned.own_trust())
}

fn Boundary.lead_by_curves(self, point: Point, steepness: F64) -> F64 {
  Axis.all.sum(axis => {
    if @ignores_curves(axis) {
      @far.flat_cost(point, axis, steepness) - @near.flat_cost(point, axis, steepness)
    } else {
      @far.curve_cost(point, axis) - @near.curve_cost(point, axis)
    }
  })
}

// How much of the shorter one's side the targets share. It's negative if there's a gap.
fn Boundary.overlap(self, axis: Axis) -> F64 {
  (a, b) = (@near.bounds(), @far.bounds())
  shared = min(a.end(axis), b.end(axis)) - max(a.start(axis), b.start(axis))
  shared / min(a.side(axis), b.side(axis))
}

// The boundary between two rows runs across. One between targets that meet at a corner, or where
// one lies inside the other, runs neither way.
fn Boundary.runs_along(self, axis: Axis) -> Bool {
  @overlap(axis) > max(@overlap(axis.other()), 0.0) + rounding
}

// Where someone presses along a row doesn't tell it from the row below, though it does help to tell
// staggered keys apart.
fn Boundary.ignores_curves(self, axis: Axis) -> Bool {
  @runs_along(axis)
    and (@overlap(axis) > lined_up or @near.bounds().is_long(axis) or @far.bounds().is_long(axis))
}

// What each unit of distance costs. It matches how fast two keys' curves part at their boundary.
fn Boundary.steepness(self) -> F64 {
  var variance = 0.0
  for axis in Axis.all {
    if @runs_along(axis) { continue }
    variance = max(variance, @near.learned.spread.on(axis) * @far.learned.spread.on(axis))
  }

  1.0 / (variance * @unit)
}

fn Contender.bounds(self) -> Rect { @place.target.bounds }

// The miss nearest to a guess that would explain the target's offset, if the person aims at the
// middle of some part of it that's `span` long. Along a row, that can be any square of it.
fn Contender.miss_nearest(self, guess: F64, axis: Axis, span: F64) -> F64 {
  side = @bounds().side(axis)
  offset = @learned.offset.on(axis) * side
  aimed_part = if @bounds().is_long(axis) { min(span, @bounds().shorter_side()) } else { span }
  room = (side - aimed_part) / 2.0
  guess.clamp(offset - room, offset + room)
}

// The cost if taps are spread evenly along the side, and so more thinly along a longer one.
fn Contender.flat_cost(self, point: Point, axis: Axis, steepness: F64) -> F64 {
  past_edge = max(@bounds().start(axis) - point.on(axis), point.on(axis) - @bounds().end(axis))
  steepness * max(past_edge, 0.0) + @bounds().side(axis).ln()
}

// The negative log of the target's bell curve.
fn Contender.curve_cost(self, point: Point, axis: Axis) -> F64 {
  spread = @learned.spread.on(axis)
  deviations = (@bounds().relative(point).on(axis) - @learned.offset.on(axis)) / spread

  // A wider curve is lower everywhere near its peak.
  deviations * deviations / 2.0 + (spread * @bounds().side(axis)).ln()
}
