import aim { Choice, Hand, Learner, Point, Rect, Settings, TapId, Target }
import random { Rng }

pub const phone = Rect { x: 0.0, y: 0.0, width: 360.0, height: 720.0 }

pub fn key(id: Str, x: F64, y: F64 = 0.0, width: F64 = 40.0) -> Target {
  Target { id, bounds: Rect { x, y, width, height: 40.0 } }
}

// Keys of 40 by 40 in a row, whose middles are at x = 20, 60, 100 and so on.
pub fn row(letters: Str) -> List<Target> {
  List.filled_by(letters.size, at => key(letters[at..at + 1], 40.0 * F64(at)))
}

// A point halfway down the row.
pub fn on_row(x: F64) -> Point { Point { x, y: 20.0 } }

pub fn along_row(xs: [F64]) -> List<Point> { xs.map(x => on_row(x)) }

// Three staggered rows of letters, and a space bar.
pub fn keyboard() -> List<Target> {
  var keys = List<Target>()
  for line, (letters, indent) in [("qwertyuiop", 0.0), ("asdfghjkl", 20.0), ("zxcvbnm", 60.0)] {
    for letter in row(letters) {
      keys.push(key(letter.id, letter.bounds.x + indent, 40.0 * F64(line)))
    }
  }

  keys + [key("space", 100.0, 120.0, 200.0)]
}

pub fn selected_at(learner: Learner, point: Point, hand: Hand = :unknown) -> Text? {
  learner.choose(point, hand).selected?.id
}

// How many taps have taught each target in a row.
pub fn taught(learner: Learner, letters: Str) -> List<Int> {
  row(letters).map(target => learner.habit(target.id).taps)
}

// Taps these points by turns, this many times in all, and lets all the taps be accepted. If they're
// 0s apart, none is learned from until they've all been made.
pub fn tap_by_turns(
  edit learner: Learner,
  points: [Point],
  times: Int,
  hand: Hand = :unknown,
  apart: Duration = 5s,
) {
  for number in 0..times {
    _ = learner.tap(points[number % points.size], apart * number, hand)
  }

  learner.settle(apart * times + 5s)
}

// Up to eight targets of many shapes, which may touch or overlap. Some of them are disabled.
pub fn scattered(edit rng: Rng, settings: Settings) -> List<Target> {
  var targets = List<Target>()
  for number in 0..8 {
    bounds = Rect {
      x: 10.0 * F64(rng.between(-8, 8)),
      y: 10.0 * F64(rng.between(-8, 8)),
      width: 10.0 * F64(rng.between(1, 9)),
      height: 10.0 * F64(rng.between(1, 9)),
    }

    more = targets + [Target { id: "{number}", bounds, is_enabled: rng.chance(0.85) }]
    _ = Learner(more, settings) catch :centers_overlap(_, _) { continue }
    targets = more
  }

  targets
}

// A point on one of the targets, or up to a quarter of its size outside it.
pub fn somewhere_near(edit rng: Rng, targets: [Target]) -> Point {
  Rect { x, y, width, height } = targets[rng.below(targets.size)].bounds
  Point { x: x + width * (1.5 * rng.float() - 0.25), y: y + height * (1.5 * rng.float() - 0.25) }
}

pub fn on_phone(targets: [Target], settings: Settings = Settings {}) -> Learner {
  var learner = Learner(targets, settings)
  learner.set_screen(phone)
  learner
}

// Runs the test once with no screen, and again on the phone.
pub fn off_and_on_phone(targets: [Target]) -> Learner {
  if each(false, true) { on_phone(targets) } else { Learner(targets) }
}

// How many taps have taught each zone of the phone, in reading order.
pub fn zone_taps(learner: Learner, hand: Hand = :right) -> List<Int> {
  List.filled_by(9, at => {
    learner.zone_habit(
      Point { x: 60.0 + 120.0 * F64(at % 3), y: 120.0 + 240.0 * F64(at / 3) },
      hand,
    ).taps
  })
}

pub fn expect_zone(learner: Learner, x: F64, y: F64, taps: Int, offset: (F64, F64)) {
  habit = learner.zone_habit(Point { x, y }, :right)
  expect habit.taps == taps
  expect habit.offset.x.is_near(offset.0, 1e-9) and habit.offset.y.is_near(offset.1, 1e-9)
}

pub fn box(id: Str, x: F64, y: F64, width: F64, height: F64) -> Target {
  Target { id, bounds: Rect { x, y, width, height } }
}

// The middle of reply is in the top left zone of the phone, and that of delete is in the next.
pub const reply_and_delete: List<Target> = [key("reply", 80.0), key("delete", 120.0)]

// Slips onto delete, undoes that and taps reply. Both taps are still held afterward.
pub fn correct_a_slip(edit learner: Learner) {
  slip = learner.tap(on_row(121.0), 0s, :right)
  expect slip.choice.selected?.id == "delete"
  expect learner.undo(slip.id, 1s)
  expect learner.tap(on_row(115.0), 2s, :right).choice.selected?.id == "reply"
}

pub fn one_off(target: Target) -> Target { Target { ..target, is_one_off: true } }

pub fn spot(x: F64, y: F64) -> Point { Point { x, y } }

pub fn between(edit rng: Rng, low: F64, high: F64) -> F64 { low + (high - low) * rng.float() }

// One of the four ways that a layout can face, so that a test of rows covers columns too.
pub data Facing { is_mirrored: Bool, is_transposed: Bool }

pub fn any_facing(edit rng: Rng) -> Facing {
  Facing { is_mirrored: rng.chance(0.5), is_transposed: rng.chance(0.5) }
}

// Mirroring keeps a point on the phone.
pub fn Facing.spot(self, x: F64, y: F64) -> Point {
  across = if @is_mirrored { 360.0 - x } else { x }
  if @is_transposed { spot(y, across) } else { spot(across, y) }
}

pub fn Facing.box(self, id: Str, x: F64, y: F64, width: F64, height: F64) -> Target {
  left = if @is_mirrored { 360.0 - x - width } else { x }
  if @is_transposed { box(id, y, left, height, width) } else { box(id, left, y, width, height) }
}

pub fn middle_of(target: Target) -> Point {
  Rect { x, y, width, height } = target.bounds
  spot(x + width / 2.0, y + height / 2.0)
}

// The selection and then the runners-up, with their likelihoods to three places.
pub fn summary(choice: Choice) -> Text {
  selected = choice.selected.map(winner => "{winner.id} {winner.likelihood.to_fixed(3)}")
  rivals = choice.runners_up.map(rival => ", {rival.id} {rival.likelihood.to_fixed(3)}")
  (selected else "nothing") + rivals.join("") + if choice.is_close { ", close" } else { "" }
}

// Whether a point is on a target, less this fraction of it at each edge.
pub fn is_on(target: Target, point: Point, inset: F64 = 0.0) -> Bool {
  Rect { x, y, width, height } = target.bounds
  x + inset * width <= point.x <= x + (1.0 - inset) * width
    and y + inset * height <= point.y <= y + (1.0 - inset) * height
}

// The right hand taps here.
pub fn press(edit learner: Learner, x: F64, y: F64, now: Duration) -> TapId {
  learner.tap(Point { x, y }, now, :right).id
}
