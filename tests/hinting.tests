// Hints, which say which targets are expected.

import aim { Learner, Point, Settings, Target }
import random { Rng }
import ./helpers { key, on_phone, on_row, one_off, row, scattered, somewhere_near, summary }

// There's a gap from 40 to 50.
const apart: List<Target> = [key("a", 0.0), key("b", 50.0)]

// The keys a and b touch at 40, and the right hand has tapped the middle of each.
fn after_true_taps() -> Learner {
  var learner = Learner(row("ab"))
  _ = learner.tap(on_row(20.0), 0s, :right)
  _ = learner.tap(on_row(60.0), 1s, :right)
  learner.settle(10s)
  learner
}

test "an expected target counts as five times as likely" {
  learner = Learner(apart)
  expect summary(learner.choose(on_row(46.0), :right)) == "b 0.690, a 0.310, close"
  expect summary(learner.choose(on_row(46.0), :right, ["a"])) == "a 0.692, b 0.308, close"
  expect summary(learner.choose(on_row(46.0), :right, ["b"])) == "b 0.918, a 0.082"
}

test "repeated and unknown ids count for nothing, and so does expecting every target" {
  learner = Learner(apart)
  point = on_row(46.0)
  expect learner.choose(point, :right, ["a", "a", "z"]) == learner.choose(point, :right, ["a"])
  expect learner.choose(point, :right, ["a", "b"]) == learner.choose(point, :right)
  expect learner.choose(point, :right, ["z"]) == learner.choose(point, :right)
  expect learner.choose(point, :right, []) == learner.choose(point, :right)
}

test "a hint doesn't win a tap that's far likelier to be another target's" {
  expect summary(Learner(apart).choose(on_row(49.0), :right, ["a"])) == "b 0.831, a 0.169"
}

test "the runners-up are in order of their hinted likelihoods" {
  learner = Learner(apart + [key("c", 0.0, 50.0)])
  point = Point { x: 44.0, y: 43.0 }
  expect summary(learner.choose(point, :right)) == "a 0.556, b 0.281, c 0.163, close"
  expect summary(learner.choose(point, :right, ["c"])) == "c 0.494, a 0.336, b 0.170, close"
  expect summary(learner.choose(point, :right, ["b", "c"])) == "b 0.506, c 0.294, a 0.200, close"
  expect learner.choose(point, :right, ["c", "b"]) == learner.choose(point, :right, ["b", "c"])
}

test "a tap just over the edge of an expected target would select it, for that call alone" {
  learner = after_true_taps()
  saved = learner.save()
  first = learner.choose(on_row(41.0), :right)
  expect summary(first) == "b 0.608, a 0.392, close"
  expect summary(learner.choose(on_row(41.0), :right, ["a"])) == "a 0.763, b 0.237"
  expect learner.choose(on_row(41.0), :right) == first
  expect learner.save() == saved
}

test "until a hand has taught something, a hint changes the likelihoods but not the drawn edges" {
  learner = each(Learner(row("ab")), after_true_taps())
  expect summary(learner.choose(on_row(41.0), :left, ["a"])) == "b 0.230, a 0.770, close"
}

test "until then, a hint doesn't take a tap from a disabled target, or from one that's on top" {
  var learner = Learner(row("ab"))
  learner.set_enabled("b", false)
  expect summary(learner.choose(on_row(41.0), hint: ["a"])) == "nothing, a 0.770, close"

  learner.set_layout([key("b", 30.0), key("a", 0.0)])
  expect summary(learner.choose(on_row(31.0), hint: ["a"])) == "b 0.230, a 0.770, close"
}

test "one tap on a far target, or in a far zone, lets a hint move the drawn edges" {
  far = key("far", 300.0, 660.0)
  var learner = each(Learner(row("ab") + [far]), on_phone(row("ab") + [one_off(far)]))
  _ = learner.tap(Point { x: 320.0, y: 680.0 }, 0s, :right)
  expect learner.choose(on_row(41.0), :right, ["a"]).selected?.id == "b"
  learner.settle(10s)
  expect summary(learner.choose(on_row(41.0), :right, ["a"])) == "a 0.770, b 0.230"
}

test "a hint doesn't take a tap from a protected center" {
  var learner = after_true_taps()
  learner.set_layout([key("a", 0.0), key("b", 21.0)])
  choice = learner.choose(on_row(31.0), :right, ["a"])
  expect choice.selected?.id == "b" and not choice.is_close
  expect choice.runners_up[0].likelihood > 0.5
}

test "a hint doesn't lengthen a target's reach" {
  learner = after_true_taps()
  expect summary(learner.choose(on_row(70.1), :right, ["a"])) == "b 1.000"
  expect summary(learner.choose(on_row(each(-30.1, F64.nan())), :right, ["a"])) == "nothing"
}

test "a disabled target is weighed like any other, but is never returned" {
  var learner = after_true_taps()
  learner.set_enabled("a", false)
  expect summary(learner.choose(on_row(41.0), :right, ["a"])) == "nothing, b 0.237"
  expect summary(learner.choose(on_row(39.0), :right, ["b"])) == "b 0.763"
}

// How many taps have taught a target for the right hand, and how many of them were corrections.
fn counts(learner: Learner, id: Str) -> (Int, Int) {
  habit = learner.habit(id, :right)
  (habit.taps, habit.corrections)
}

test "a tap with a hint teaches the target that it selected" {
  var learner = after_true_taps()
  expect learner.tap(on_row(41.0), 10s, :right, ["a"]).choice.selected?.id == "a"
  learner.settle(20s)
  expect counts(learner, "a") == (2, 0) and counts(learner, "b") == (1, 0)
}

test "a tap that a hint led astray is undone and corrected like any other" {
  var learner = after_true_taps()
  slip = learner.tap(on_row(41.0), 10s, :right, ["a"])
  expect learner.undo(slip.id, 11s)
  expect learner.tap(on_row(55.0), 12s, :right).choice.selected?.id == "b"
  learner.settle(20s)
  expect counts(learner, "a") == (1, 0) and counts(learner, "b") == (3, 1)
}

test "a tap's hint isn't kept for the next tap, or saved" {
  var hinted = after_true_taps(), plain = after_true_taps()
  _ = hinted.tap(on_row(39.0), 10s, :right, ["a", "z"])
  _ = plain.tap(on_row(39.0), 10s, :right)
  expect hinted.tap(on_row(41.0), 11s, :right) == plain.tap(on_row(41.0), 11s, :right)
  hinted.settle(20s)
  plain.settle(20s)
  expect hinted.save() == plain.save()
}

test "a hint moves the drawn edges once a hand's first tap can no longer be undone" {
  var learner = Learner(row("ab"))
  _ = learner.tap(on_row(20.0), 0s, :right)
  (now, id) = each((3s, "b"), (3001ms, "a"))
  expect learner.tap(on_row(41.0), now, :right, ["a"]).choice.selected?.id == id
}

// Scattered targets have their edges at multiples of 10, so these points are often on an edge or
// midway between two, where targets tie.
fn on_grid(edit rng: Rng, targets: [Target]) -> Point {
  point = somewhere_near(edit rng, targets)
  Point { x: 5.0 * (point.x / 5.0).round(), y: 5.0 * (point.y / 5.0).round() }
}

test "expecting a target never takes a tap from it, and only the set of known ids matters" (
  seed: u64,
) {
  set_time_limit(120s)
  var rng = random.new(seed)
  settings = Settings { protected_fraction: 0.1, reach: 2.0 }
  targets = scattered(edit rng, settings)
  ids = targets.map(target => target.id)
  var learner = on_phone(targets, settings)
  for step in 0..each(0, 1, 30) {
    _ = learner.tap(somewhere_near(edit rng, targets), 1s * step)
  }

  learner.settle(1h)
  for _ in 0..20 {
    point = on_grid(edit rng, targets)
    hint = ids.filter(_ => rng.chance(0.4))
    choice = learner.choose(point, hint: hint)
    expect learner.choose(point, hint: hint.reversed() + ["absent"] + hint) == choice
    expect learner.choose(point, hint: ids) == learner.choose(point)
    expect learner.choose(point, hint: ["absent"]) == learner.choose(point)
    if choice.selected is some(selected) {
      expect learner.choose(point, hint: hint + [selected.id]).selected?.id == selected.id
    }
  }
}
