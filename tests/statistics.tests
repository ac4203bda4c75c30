// Generated layouts, settings and taps, compared with a plain model of the statistics. The model
// keeps every tap with its weight, and adds them all up whenever it's asked.

import aim { Choice, Fraction, Hand, Learner, Memory, Point, Reach, Rect, Settings, Target }
import random { Rng }
import ./helpers { middle_of, scattered, somewhere_near }

type Axis = across | down

fn coordinate(point: Point, axis: Axis) -> F64 {
  if axis is :across { point.x } else { point.y }
}

fn start(rect: Rect, axis: Axis) -> F64 {
  if axis is :across { rect.x } else { rect.y }
}

fn length(rect: Rect, axis: Axis) -> F64 {
  if axis is :across { rect.width } else { rect.height }
}

fn shorter_side(rect: Rect) -> F64 { min(rect.width, rect.height) }

fn is_long(rect: Rect, axis: Axis) -> Bool { length(rect, axis) > 3.0 * shorter_side(rect) }

// How far a point is from a target's middle, in the layout's units.
fn miss(rect: Rect, point: Point, axis: Axis) -> F64 {
  coordinate(point, axis) - start(rect, axis) - length(rect, axis) / 2.0
}

fn space_between(a: Rect, b: Rect) -> F64 {
  squares = Axis.all.sum(axis => {
    later_start = max(start(a, axis), start(b, axis))
    earlier_end = min(start(a, axis) + length(a, axis), start(b, axis) + length(b, axis))
    max(later_start - earlier_end, 0.0).powi(2)
  })

  squares.sqrt()
}

data Sample { weight: F64, value: F64 }

fn weight_of(samples: [Sample]) -> F64 { samples.sum(sample => sample.weight) }

fn mean_of(samples: [Sample]) -> F64 {
  samples.sum(sample => sample.weight * sample.value) / weight_of(samples)
}

// The same samples, which together weigh no more than this.
fn limited(samples: [Sample], limit: F64) -> List<Sample> {
  total = weight_of(samples)
  scale = if total > limit { limit / total } else { 1.0 }
  samples.map(sample => Sample { ..sample, weight: sample.weight * scale })
}

data Curve { offset: F64, spread: F64, own_weight: F64, local_weight: F64, zone_weight: F64 }

data Accepted { target: Text, hand: Hand, point: Point, is_correction: Bool = false }

data Model {
  targets: List<Target>,
  settings: Settings,
  screen: Rect?,
  accepted: List<Accepted> = [],
}

fn Model.own_samples(self, target: Target, hand: Hand, axis: Axis) -> List<Sample> {
  if target.is_one_off { return [] }

  var samples = List<Sample>()
  for tap in @accepted {
    if tap.target != target.id or tap.hand != hand { continue }
    samples = limited(samples, F64(@settings.memory - 1))
    samples.push(Sample { weight: 1.0, value: miss(target.bounds, tap.point, axis) })
  }

  samples
}

// A neighbor's taps scatter in proportion to the borrower's size. A smaller neighbor's offset is
// kept as a distance, while a larger one's shrinks to fit, and counts for less. Along a row,
// they're a stranger's.
fn Model.lent_samples(self, from: Target, to: Target, hand: Hand, axis: Axis) -> List<Sample> {
  nearness = 1.0 - space_between(from.bounds, to.bounds) / (3.0 * shorter_side(to.bounds))
  if from.id == to.id or nearness <= 0.0 { return [] }

  var samples = @own_samples(from, hand, axis)
  if is_long(from.bounds, axis) and not samples.is_empty() {
    samples = scattered_around(0.0, weight_of(samples), length(from.bounds, axis))
  }

  mean = mean_of(samples)
  scale = length(to.bounds, axis) / length(from.bounds, axis)
  shrink = min(scale, 1.0)
  samples.map(sample => Sample {
    weight: sample.weight * 0.5 * (nearness * shrink).powi(2),
    value: mean * shrink + (sample.value - mean) * scale,
  })
}

// How many zones a target's middle is from the screen's left or top edge.
fn in_zones(screen: Rect, rect: Rect, axis: Axis) -> F64 {
  (start(rect, axis) + length(rect, axis) / 2.0 - start(screen, axis)) / length(screen, axis) * 3.0
}

fn is_too_long(screen: Rect, rect: Rect, axis: Axis) -> Bool {
  4.0 * length(rect, axis) > shorter_side(screen) or is_long(rect, axis)
}

// A zone is given by its middle, measured in zones.
fn zone_of(screen: Rect, rect: Rect) -> Point {
  [x, y] = Axis.all.map(axis => in_zones(screen, rect, axis).floor().clamp(0.0, 2.0) + 0.5)
    else panic("there are two axes")

  Point { x, y }
}

fn Model.bounds_for(self, tap: Accepted) -> Rect {
  @targets.first_where(target => target.id == tap.target)?.bounds
    else panic("a tap selects one of the targets")
}

// A one-off target has just its zone's.
fn Model.corrections_for(self, target: Target, hand: Hand) -> Int {
  corrections = @accepted.filter(tap => tap.is_correction and tap.hand == hand)
  if not target.is_one_off { return corrections.count(tap => tap.target == target.id) }
  screen = @screen else return 0
  corrections.count(tap => {
    zone_of(screen, @bounds_for(tap)) == zone_of(screen, target.bounds)
      and Axis.all.any(axis => not is_too_long(screen, @bounds_for(tap), axis))
  })
}

fn Model.zone_samples(self, screen: Rect, zone: Point, hand: Hand, axis: Axis) -> List<Sample> {
  var samples = List<Sample>()
  for tap in @accepted {
    bounds = @bounds_for(tap)
    is_in_zone = zone_of(screen, bounds) == zone
    if not is_in_zone or tap.hand != hand or is_too_long(screen, bounds, axis) { continue }
    samples = limited(samples, F64(@settings.memory - 1))
    samples.push(Sample { weight: 1.0, value: miss(bounds, tap.point, axis) })
  }

  samples
}

// A zone's taps keep their distances. Along a long side, they scatter as a stranger's would.
fn Model.consulted_samples(self, target: Target, hand: Hand, axis: Axis) -> List<Sample> {
  screen = @screen else return []
  var consulted = List<Sample>()
  for x in [0.5, 1.5, 2.5] {
    for y in [0.5, 1.5, 2.5] {
      zone = Point { x, y }
      var share = 1.0
      for way in Axis.all {
        apart = in_zones(screen, target.bounds, way).clamp(0.5, 2.5) - coordinate(zone, way)
        share *= max(1.0 - apart.abs() / 1.5, 0.0).powi(2)
      }

      samples = @zone_samples(screen, zone, hand, axis)
      if samples.is_empty() { continue }
      lent = if is_too_long(screen, target.bounds, axis) {
        scattered_around(mean_of(samples), weight_of(samples), length(target.bounds, axis))
      } else {
        samples
      }

      consulted += lent.map(sample => Sample { ..sample, weight: sample.weight * share })
    }
  }

  limited(consulted, 16.0)
}

fn scattered_around(mean: F64, weight: F64, size: F64) -> List<Sample> {
  [mean - size / 4.0, mean + size / 4.0].map(value => Sample { weight: weight / 2.0, value })
}

fn Model.curve(self, target: Target, hand: Hand, axis: Axis) -> Curve {
  size = length(target.bounds, axis)
  assumed = scattered_around(0.0, 4.0, size)
  borrowed = limited(@targets.flat_map(other => @lent_samples(other, target, hand, axis)), 16.0)
  own = @own_samples(target, hand, axis)
  local = assumed + borrowed + own
  consulted = @consulted_samples(target, hand, axis)
  samples = local + consulted
  offset = mean_of(samples)
  variance = mean_of(samples.map(each => Sample { ..each, value: (each.value - offset).powi(2) }))
  Curve {
    offset,
    spread: max(variance.sqrt(), size / 8.0),
    own_weight: weight_of(own),
    local_weight: weight_of(local),
    zone_weight: weight_of(consulted),
  }
}

// Whether a point is within this far of a target's middle, on each axis.
fn is_within(rect: Rect, point: Point, sides: F64, margin: F64) -> Bool {
  Axis.all.all(axis => miss(rect, point, axis).abs() <= sides * length(rect, axis) / 2.0 + margin)
}

// How far a point is from what shows of a target. Scattered targets are made of squares of 10.
fn Model.distance_to_showing(self, target: Target, point: Point) -> F64 {
  above = @targets[..@targets.find(target) else panic("it's one of the targets")]
  dot = Rect { x: point.x, y: point.y, width: 0.0, height: 0.0 }
  Rect { x, y, width, height } = target.bounds
  var distances = List<F64>()
  for across in 0..width.to_int_clamped(0, 90) by 10 {
    for down in 0..height.to_int_clamped(0, 90) by 10 {
      square = Rect { x: x + F64(across), y: y + F64(down), width: 10.0, height: 10.0 }
      middle = Point { x: square.x + 5.0, y: square.y + 5.0 }
      if above.any(other => is_within(other.bounds, middle, 1.0, 0.0)) { continue }
      distances.push(space_between(square, dot))
    }
  }

  distances.min() else (space_between(target.bounds, dot) + shorter_side(target.bounds))
}

data Rival { target: Target, across: Curve, down: Curve, corrections: Int }

fn Rival.curve(self, axis: Axis) -> Curve {
  if axis is :across { @across } else { @down }
}

// How much of the shorter of two sides lies alongside the other.
fn alongside(a: Rect, b: Rect, axis: Axis) -> F64 {
  (p, q) = (length(a, axis), length(b, axis))
  apart = (start(a, axis) + p / 2.0 - start(b, axis) - q / 2.0).abs()
  (((p + q) / 2.0 - apart) / min(p, q)).clamp(0.0, 1.0)
}

// The directions in which a tap can cross from one target to the other.
fn crossings(a: Rect, b: Rect) -> List<Axis> {
  least = min(alongside(a, b, :across), alongside(a, b, :down))
  Axis.all.filter(axis => alongside(a, b, axis) == least)
}

// The least and the greatest shift that would give a target its offset, beside this rival.
fn possible_shifts(ours: Rival, theirs: Rival, axis: Axis) -> (F64, F64) {
  bounds = ours.target.bounds
  var parts: List<F64> = [length(bounds, axis), length(theirs.target.bounds, axis)]
  if is_long(bounds, axis) { parts.push(shorter_side(bounds)) }
  room = (length(bounds, axis) - (parts.min() else panic("there are two or three"))) / 2.0
  (ours.curve(axis).offset - room, ours.curve(axis).offset + room)
}

// The smallest shift that suits both targets, or else the one that's midway between them.
fn shared_shift(ours: Rival, theirs: Rival, axis: Axis) -> F64 {
  (a, b) = (possible_shifts(ours, theirs, axis), possible_shifts(theirs, ours, axis))
  (low, high) = (max(a.0, b.0), min(a.1, b.1))
  if low <= high { (0.0).clamp(low, high) } else { (low + high) / 2.0 }
}

// How much more the target that a tap is nearer to costs than the other, by what has been learned.
fn Model.trail(self, ours: Rival, theirs: Rival, point: Point, smallest_side: F64) -> F64 {
  (a, b) = (ours.target.bounds, theirs.target.bounds)
  ways = crossings(a, b)
  slopes = ways.map(axis => {
    length(a, axis) / ours.curve(axis).spread * length(b, axis) / theirs.curve(axis).spread
      / smallest_side
  })

  slope = slopes.min() else panic("there's a way across")
  [x, y] = Axis.all.map(axis => {
    coordinate(point, axis) - if ways.has(axis) { shared_shift(ours, theirs, axis) } else { 0.0 }
  }) else panic("there are two axes")

  farther = @distance_to_showing(ours.target, Point { x, y })
    - @distance_to_showing(theirs.target, Point { x, y })
  is_on_a_row = ways.any(axis => is_long(a, axis))
  fewer_taps = if is_on_a_row { 0.0 } else { min(ours.across.own_weight, theirs.across.own_weight) }
  by_curves = trail_by_curves(ours, theirs, point, slope)
  learned = (4.0 * slope * farther + fewer_taps * by_curves) / (4.0 + fewer_taps)
  drawn =
    slope * (@distance_to_showing(ours.target, point) - @distance_to_showing(theirs.target, point))
  needed = 10.0 + theirs.across.own_weight
  in_favor = if ours.target.is_one_off and theirs.across.own_weight == 0.0 {
    0
  } else {
    ours.corrections
  }

  against = if theirs.target.is_one_off { 0 } else { theirs.corrections }
  made = min(F64(max(in_favor - 5 * against, 0)), needed)
  (made * drawn + (needed - made) * learned) / needed
}

fn trail_by_curves(ours: Rival, theirs: Rival, point: Point, slope: F64) -> F64 {
  (a, b) = (ours.target.bounds, theirs.target.bounds)
  ways = crossings(a, b)
  Axis.all.sum(axis => {
    is_flat =
      not ways.has(axis) and (alongside(a, b, axis) > 0.8 or is_long(a, axis) or is_long(b, axis))
    costs = [ours, theirs].map(rival => {
      Curve { offset, spread, .. } = rival.curve(axis)
      from_middle = miss(rival.target.bounds, point, axis)
      if is_flat {
        size = length(rival.target.bounds, axis)
        slope * max(from_middle.abs() - size / 2.0, 0.0) + size.ln()
      } else {
        ((from_middle - offset) / spread).powi(2) / 2.0 + spread.ln()
      }
    })

    costs[0] - costs[1]
  })
}

data Rated { target: Target, likelihood: F64, cost: F64 }

// The targets within the shortest reach that a tap is in, with the likeliest first.
fn Model.rate(self, point: Point, hand: Hand, hint: [Text]) -> List<Rated> {
  in_reach = @targets.filter(
    target => is_within(target.bounds, point, 1.0, @settings.reach * shorter_side(target.bounds))
  )

  smallest_side = in_reach.map(target => shorter_side(target.bounds)).min() else return []
  contenders =
    in_reach.filter(target => is_within(target.bounds, point, 1.0, @settings.reach * smallest_side))
  var trust = 0.0
  for target in contenders {
    across = @curve(target, hand, :across)
    down = @curve(target, hand, :down)
    weight = min(across.local_weight, down.local_weight) + max(across.zone_weight, down.zone_weight)
    trust = max(trust, (weight - 4.0) / weight)
  }

  rivals = contenders.map(target => Rival {
    target,
    across: @curve(target, hand, :across),
    down: @curve(target, hand, :down),
    corrections: @corrections_for(target, hand),
  })

  nearest_first = rivals.sorted_by(rival => @distance_to_showing(rival.target, point))
  costs = contenders.map(target => {
    var learned = 0.0
    for at, nearer in nearest_first {
      for farther in nearest_first[at + 1..] {
        if nearer.target.id == target.id {
          learned = max(learned, @trail(nearer, farther, point, smallest_side))
        }

        if farther.target.id == target.id {
          learned = max(learned, -@trail(nearer, farther, point, smallest_side))
        }
      }
    }

    trust * learned + (1.0 - trust) * 16.0 * @distance_to_showing(target, point) / smallest_side
  })

  odds = contenders.map(target => if hint.has(target.id) { 5.0 } else { 1.0 })
  weights = List.filled_by(contenders.size, at => {
    odds[at] / costs.sum(cost => (costs[at] - cost).exp())
  })

  rated = List.filled_by(contenders.size, at => Rated {
    target: contenders[at],
    likelihood: weights[at] / weights.sum(),
    cost: costs[at] - odds[at].ln(),
  })

  rated.sorted_by(each => each.cost)
}

// A tap on a one-off target teaches nothing if the target is too large for its zone.
fn Model.has_learned_of(self, hand: Hand) -> Bool {
  @targets.any(target => {
    teaches_zone =
      @screen is some(screen) and Axis.all.any(axis => not is_too_long(screen, target.bounds, axis))

    (teaches_zone or not target.is_one_off)
      and @accepted.any(tap => tap.target == target.id and tap.hand == hand)
  })
}

fn expect_same_choice(learner: Learner, model: Model, point: Point, hand: Hand, hint: [Text]) {
  choice = learner.choose(point, hand, hint)
  rated = model.rate(point, hand, hint)
  protected = rated.first_where(
    each => is_within(each.target.bounds, point, model.settings.protected_fraction, 0.0)
  )

  top = model.targets.first_where(target => is_within(target.bounds, point, 1.0, 0.0))
  drawn = rated.first_where(each => each.target.id == top?.id and not model.has_learned_of(hand))
  winner = protected else drawn else rated.first() else {
    expect choice.selected is none and choice.runners_up.is_empty() and not choice.is_close
    return
  }

  expect (choice.selected is not none) == winner.target.is_enabled
  if choice.selected is some(selected) {
    expect selected.id == winner.target.id and selected.likelihood.is_near(winner.likelihood, 1e-9)
  }

  rivals = rated.filter(each => each.target.is_enabled and each.target.id != winner.target.id)
  expect choice.runners_up.size == rivals.size
  for at, rival in rivals {
    // Likelihoods that round to 0 may come in either order.
    expect choice.runners_up[at].id == rival.target.id or rival.likelihood < 1e-300
    expect choice.runners_up[at].likelihood.is_near(rival.likelihood, 1e-9)
  }

  threshold = model.settings.close_ratio * winner.likelihood
  expect choice.is_close == (protected is none and rivals.any(each => each.likelihood >= threshold))
}

// The first runner-up, unless the tap was squarely on the target that it selected.
fn Model.could_be_meant(self, point: Point, choice: Choice) -> Target? {
  is_protected =
    @targets.any(target => is_within(target.bounds, point, @settings.protected_fraction, 0.0))
  if is_protected or choice.selected is none { return none }
  rival = try choice.runners_up.first()
  @targets.first_where(target => target.id == rival.id)
}

fn expect_same_habit(learner: Learner, model: Model, target: Target, hand: Hand) {
  habit = learner.habit(target.id, hand)
  for axis in Axis.all {
    curve = model.curve(target, hand, axis)
    expect coordinate(habit.offset, axis).is_near(curve.offset, 1e-9)
    expect coordinate(habit.spread, axis).is_near(curve.spread, 1e-9)
  }
}

fn any_settings(edit rng: Rng) -> Settings {
  Settings {
    protected_fraction: Fraction.of(0.1 + 0.6 * rng.float()) else panic("it's under 1"),
    reach: Reach.of(2.0 * rng.float()) else panic("it's under 4"),
    close_ratio: Fraction.of(0.01 + 0.9 * rng.float()) else panic("it's under 1"),
    memory: Memory.of([1, 3, 12, 100][rng.below(4)]) else panic("it's at least 1"),
  }
}

// Scattered targets may lie off it, and some of their sides are over a quarter of its shorter one.
fn any_screen(edit rng: Rng) -> Rect {
  Rect {
    x: -120.0 + 80.0 * rng.float(),
    y: -120.0 + 80.0 * rng.float(),
    width: 120.0 + 280.0 * rng.float(),
    height: 120.0 + 280.0 * rng.float(),
  }
}

// It may be empty, repeat an id, or have one that the layout lacks.
fn any_hint(edit rng: Rng) -> List<Text> { List.filled_by(rng.below(7), _ => "{rng.below(10)}") }

test "habits and choices are what the plain model says" (seed: u64) {
  set_time_limit(120s)
  var rng = random.new(seed)
  settings = any_settings(edit rng)
  var targets = scattered(edit rng, settings), screen: Rect? = none
  if each(false, true) {
    screen = any_screen(edit rng)
    for edit target in targets { target.is_one_off = rng.chance(0.4) }
  }

  var learner = Learner(targets, settings), model = Model { targets, settings, screen }
  if screen is some(bounds) { learner.set_screen(bounds) }
  for step in 0..120 {
    // One hand does most of the tapping, so that it reaches the limit on what's borrowed.
    hand = if rng.chance(0.8) { Hand.right } else { Hand.all[rng.below(3)] }
    point = somewhere_near(edit rng, targets)
    hint = any_hint(edit rng)
    if step % 8 == 0 {
      expect_same_choice(learner, model, point, hand, [])
      expect_same_choice(learner, model, point, hand, hint)
    }

    foreseen = learner.choose(point, hand, hint)
    tap = learner.tap(point, 10s * step, hand, hint)
    expect tap.choice == foreseen
    if rng.chance(0.3) and model.could_be_meant(point, foreseen) is some(meant) {
      expect learner.undo(tap.id, 10s * step + 1s)
      _ = learner.tap(middle_of(meant), 10s * step + 2s, hand)
      model.accepted.push(Accepted { target: meant.id, hand, point, is_correction: true })
      model.accepted.push(Accepted { target: meant.id, hand, point: middle_of(meant) })
    } else if foreseen.selected is some(selected) {
      model.accepted.push(Accepted { target: selected.id, hand, point })
    }

    learner.settle(10s * step + 6s)
  }

  var restored = Learner(targets, settings)
  restored.load(learner.save())
  if screen is some(bounds) { restored.set_screen(bounds) }
  for target in targets {
    for hand in Hand.all {
      expect_same_habit(learner, model, target, hand)
      expect restored.habit(target.id, hand) == learner.habit(target.id, hand)
    }
  }
}
