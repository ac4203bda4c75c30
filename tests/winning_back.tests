// Corrections win back what misses gave to a neighbor.

import aim { Learner, Point, Settings, Target }
import random { Rng }
import ./helpers {
  is_on, key, middle_of, off_and_on_phone, on_phone, on_row, one_off, phone, row, scattered,
  selected_at, somewhere_near, spot, summary, tap_by_turns,
}

// Taps a point, and returns whether that selected some other target than the one that's wanted. If
// so, it's undone 1s later, and `redo` is tapped 1s after that.
fn needs_correcting(
  edit learner: Learner,
  point: Point,
  wanted: Str,
  redo: Point,
  now: Duration,
) -> Bool {
  tap = learner.tap(point, now, :right)
  if tap.choice.selected?.id == wanted { return false }
  expect learner.undo(tap.id, now + 1s)
  _ = learner.tap(redo, now + 2s, :right)
  true
}

test "corrections win back the part of a button that misses gave to its neighbor" {
  expect_a_to_come_back(off_and_on_phone(row("ab")))
}

test "they do for a one-off button too, if there's a zone to count them" {
  expect_a_to_come_back(on_phone([one_off(key("a", 0.0)), key("b", 40.0)]))
}

// One tap in 20 lands just over the edge. At first none is undone, and then they all are.
fn expect_a_to_come_back(take learner: Learner) {
  var now = 0s, wrong = 0
  round = List.filled_by(20, at => on_row(3.0 + 2.0 * F64(at)))
  for _ in 0..20 {
    for point in round {
      _ = learner.tap(point, now, :right)
      now += 5s
    }
  }

  for _ in 0..100 {
    wrong = 0
    for point in round {
      if needs_correcting(edit learner, point, "a", on_row(20.0), now) { wrong += 1 }
      now += 10s
    }
  }

  learner.settle(now)
  expect wrong <= 2
  expect selected_at(learner, on_row(35.0), :right) == "a"
}

fn aim_at_middle(edit rng: Rng) -> Point {
  spot(160.0 + 8.0 * rng.normal(), 320.0 + 8.0 * rng.normal())
}

// The buttons as they're drawn would miss about 1.3%.
test "someone who aims true at one button, and corrects four misses in five, misses under 3%" {
  set_time_limit(120s)
  buttons = [key("left", 100.0, 300.0), key("middle", 140.0, 300.0), key("right", 180.0, 300.0)]
  var learner = off_and_on_phone(buttons), rng = random.new(each(0..5)), wrong = 0
  for number in 1..=10_000 {
    now = 5s * number
    tap = learner.tap(aim_at_middle(edit rng), now, :right)
    if tap.choice.selected is some(selected) and selected.id != "middle" {
      if number > 5000 { wrong += 1 }
      if rng.chance(0.8) {
        _ = learner.undo(tap.id, now + 1s)
        _ = learner.tap(aim_at_middle(edit rng), now + 2s, :right)
      }
    }
  }

  expect F64(wrong) / 5000.0 < 0.03
}

test "corrections still win a spot that's drawn on a neighbor, even one that's used" {
  var learner = Learner(row("ab"))
  for time in 0..50 {
    _ = learner.tap(on_row(60.0), 20s * time, :right)
    is_wrong = needs_correcting(edit learner, on_row(45.0), "a", on_row(35.0), 20s * time + 5s)
    expect time < 10 or not is_wrong
  }
}

test "six corrections win a spot back, but none do for a one-off button with no screen" {
  (is_one_off, losses) = each((false, 6), (true, 50))
  var learner = Learner([Target { ..key("a", 0.0), is_one_off }, key("b", 40.0)]), wrong = 0
  tap_by_turns(edit learner, [on_row(41.0)], 20, :right)
  for time in 0..50 {
    if needs_correcting(edit learner, on_row(35.0), "a", on_row(20.0), 200s + 10s * time) {
      wrong += 1
    }
  }

  expect wrong == losses
}

// One entry of a saved profile, for a target whose taps are spread as a stranger's are.
fn saved_entry(id: Str, taps: Int, corrections: Int, mean_across: F64) -> Text {
  x = "\{\"weight\":{taps},\"mean\":{mean_across},\"variance\":0.0625}"
  y = "\{\"weight\":{taps},\"mean\":0,\"variance\":0.0625}"
  evidence = "\{\"taps\":{taps},\"corrections\":{corrections},\"x\":{x},\"y\":{y}}"
  "[\{\"target\":\"{id}\",\"hand\":\"right\"},{evidence}]"
}

test "an edge is all back at ten corrections more than its rival's taps, and each of theirs cancels five" {
  (ours, theirs, answer) = each(
    (0, 0, "b 0.732, a 0.268"),
    (30, 6, "b 0.732, a 0.268"),
    (29, 0, "a 0.561, b 0.439, close"),
    (30, 0, "a 0.572, b 0.428, close"),
    (35, 1, "a 0.572, b 0.428, close"),
    (100, 0, "a 0.572, b 0.428, close"),
  )

  entries = [saved_entry("a", 100, ours, 0.0), saved_entry("b", 20, theirs, -0.4)]
  var learner = Learner(row("ab"))
  learner.load("\{\"evidence\":[{entries.join(",")}]}")
  expect summary(learner.choose(on_row(39.0), :right)) == answer
}

test "in any layout, a spot that I keep correcting to the target it's drawn on comes back" (
  seed: u64,
) {
  set_time_limit(120s)
  var rng = random.new(seed), targets = scattered(edit rng, Settings {})
  has_screen = rng.chance(0.5)
  for edit target in targets {
    target.is_enabled = true
    target.is_one_off = has_screen and rng.chance(0.4)
  }

  fresh = Learner(targets)
  var learner = copy fresh, losses = 0
  if has_screen { learner.set_screen(phone) }
  habits = List.filled_by(6, _ => somewhere_near(edit rng, targets))
  tap_by_turns(edit learner, habits, rng.below(300), :right)

  // This is a spot that learning has taken from its target, if there's one to be found.
  tries = List.filled_by(40, _ => somewhere_near(edit rng, targets))
  lost = tries.first_where(point => {
    targets.any(target => is_on(target, point))
      and selected_at(learner, point, :right) != selected_at(fresh, point)
  }) else return

  wanted = targets.first_where(target => is_on(target, lost)) else panic("it's on a target")

  // Most taps are elsewhere on the target, so the corrections hardly move its curve.
  for round in 0..150 {
    now = 1h + 1m * round
    for at in 0..5 { _ = learner.tap(middle_of(wanted), now + 5s * at, :right) }
    learner.settle(now + 30s)
    taker = selected_at(learner, lost, :right) else panic("every target is enabled")

    // Between a one-off target and one with no taps, there's only the zones' aim to go by.
    counts = not wanted.is_one_off or learner.habit(taker, :right).taps > 0
    if needs_correcting(edit learner, lost, wanted.id, middle_of(wanted), now + 30s) and counts {
      losses += 1
    }
  }

  // It may take a correction for each tap that the neighbor remembers, and ten more.
  expect losses <= 110
}
