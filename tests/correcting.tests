import aim { Learner, Point, Settings, Target }
import ./helpers { key, on_row, row, taught }

// This lands on b, just past the edge of a.
const slip = 43.0

test "a miss that's undone and redone teaches the intended target, once the redo is accepted" {
  var learner = Learner(row("abcd"))
  expect learner.undo(learner.tap(on_row(slip), 0s).id, 1s)
  _ = learner.tap(on_row(20.0), 4s)
  learner.settle(7s)
  expect taught(learner, "abcd") == [0, 0, 0, 0]

  learner.settle(7s + 1us)
  expect taught(learner, "abcd") == [2, 0, 0, 0]
  expect learner.habit("a").corrections == 1
  expect learner.habit("a").offset.x.is_near(23.0 / 6.0, 1e-12)
}

// The taps that have taught each key, after one tap is undone at 1s and followed by another.
fn taught_after_redo(first: F64, second: F64, redo_at: Duration = 2s) -> List<Int> {
  var learner = Learner(row("abcd"), Settings { redo_window: 2s })
  _ = learner.undo(learner.tap(on_row(first), 0s).id, 1s)
  _ = learner.tap(on_row(second), redo_at)
  learner.settle(1h)
  taught(learner, "abcd")
}

test "a slow redo isn't a correction" {
  expect taught_after_redo(slip, 20.0, 3s) == [2, 0, 0, 0]
  expect taught_after_redo(slip, 20.0, 3s + 1us) == [1, 0, 0, 0]
}

test "a redo on a distant target isn't a correction" {
  expect taught_after_redo(slip, 100.0) == [0, 0, 1, 0]
}

test "a tap that was squarely on its target isn't a miss" {
  expect taught_after_redo(52.0, 20.0) == [1, 0, 0, 0]
}

test "a redo on the same target teaches it once" {
  expect taught_after_redo(slip, 60.0) == [0, 1, 0, 0]
}

test "a redo that's undone too corrects nothing" {
  var learner = Learner(row("abcd"))
  _ = learner.undo(learner.tap(on_row(slip), 0s).id, 1s)
  _ = learner.undo(learner.tap(on_row(20.0), 2s).id, 5s)
  learner.settle(1h)
  expect taught(learner, "abcd") == [0, 0, 0, 0]
}

test "of two misses in a row, only the second is corrected" {
  var learner = Learner(row("ab"))
  expect learner.undo(learner.tap(on_row(41.0), 0s, :right).id, 1s)
  expect learner.undo(learner.tap(on_row(42.0), 2s, :right).id, 3s)
  _ = learner.tap(on_row(34.0), 4s, :right)
  learner.settle(10s)
  habit = learner.habit("a", :right)
  expect habit.taps == 2 and habit.corrections == 1
  expect habit.offset.x.is_near(6.0, 1e-12) and habit.offset.y == 0.0
  expect learner.habit("b", :right).taps == 0
}

test "a correction is measured from the target that was meant, on both axes" {
  var learner = Learner([key("bar", 0.0, 0.0, 200.0), key("below", 100.0, 40.0)])
  _ = learner.undo(learner.tap(Point { x: 112.0, y: 44.0 }, 0s).id, 1s)
  _ = learner.tap(Point { x: 100.0, y: 20.0 }, 2s)
  learner.settle(1h)
  offset = learner.habit("bar").offset
  expect offset.x.is_near(12.0 / 6.0, 1e-12) and offset.y.is_near(24.0 / 6.0, 1e-12)
}

test "a slip onto the undo key can be corrected like any other" {
  var learner = Learner([key("a", 0.0), Target { ..key("b", 40.0), is_undo_key: true }])
  _ = learner.undo(learner.tap(on_row(slip), 0s).id, 1s)
  _ = learner.tap(on_row(20.0), 2s)
  learner.settle(1h)
  expect taught(learner, "ab") == [2, 0]
}

test "an undo that's reported twice neither ends the pairing nor extends it" {
  (redo_at, lessons) = each((4s, 2), (4s + 1us, 1))
  var learner = Learner(row("ab"))
  tap = learner.tap(on_row(slip), 0s)
  expect learner.undo(tap.id, 1s)
  expect not learner.undo(tap.id, 2s)
  _ = learner.tap(on_row(20.0), redo_at)
  learner.settle(1h)
  expect taught(learner, "ab") == [lessons, 0]
}

test "a correction waits out its own undo window, even if its redo has an earlier timestamp" {
  var learner = Learner(row("ab"))
  _ = learner.undo(learner.tap(on_row(slip), 10s).id, 1s)
  _ = learner.tap(on_row(20.0), 2s)
  learner.settle(13s)
  expect taught(learner, "ab") == [1, 0]

  learner.settle(13s + 1us)
  expect taught(learner, "ab") == [2, 0]
}

test "a correction teaches the hand that missed" {
  var learner = Learner(row("ab"))
  _ = learner.undo(learner.tap(on_row(slip), 0s, :left).id, 1s)
  _ = learner.tap(on_row(20.0), 2s, :right)
  learner.settle(1h)
  expect learner.habit("a", :left).corrections == 1 and learner.habit("a", :right).corrections == 0
}

test "a tap that selects nothing doesn't use up the redo" {
  var learner = Learner(row("ab"))
  _ = learner.undo(learner.tap(on_row(slip), 0s).id, 1s)
  _ = learner.tap(on_row(500.0), 1.5s)
  _ = learner.tap(on_row(20.0), 2s)
  learner.settle(1h)
  expect taught(learner, "ab") == [2, 0]
}

// "adc" comes out as "bdd", with the first and last letters each a little too far right.
const mistyped = [slip, 140.0, 123.0]
const retyped = [20.0, 140.0, 100.0]

test "backspacing over several letters pairs each with the one that replaces it" {
  var learner = Learner(row("abcd") + [Target { ..key("back", 160.0), is_undo_key: true }])
  var now = 0s
  for tap in mistyped.map(x => learner.tap(on_row(x), 0s)).reversed() {
    now += 200ms
    _ = learner.tap(on_row(180.0), now)
    expect learner.undo(tap.id, now)
  }

  for x in retyped { _ = learner.tap(on_row(x), 1s) }
  learner.settle(1h)
  expect taught(learner, "abcd") == [2, 0, 2, 1]
  expect learner.habit("back").taps == 3
}

test "taps that are undone all at once are paired in the order that they were made" {
  var learner = Learner(row("abcd"))
  taps = mistyped.map(x => learner.tap(on_row(x), 0s))
  for tap in if each(true, false) { taps } else { taps.reversed() } { _ = learner.undo(tap.id, 1s) }
  for x in retyped { _ = learner.tap(on_row(x), 2s) }
  learner.settle(1h)
  expect taught(learner, "abcd") == [2, 0, 2, 1]
}

test "after a change of mind, the other undone taps aren't paired" {
  var learner = Learner(row("abcd"))
  for tap in [140.0, slip].map(x => learner.tap(on_row(x), 0s)) { _ = learner.undo(tap.id, 1s) }
  for _ in 0..2 { _ = learner.tap(on_row(20.0), 2s) }
  learner.settle(1h)
  expect taught(learner, "abcd") == [2, 0, 0, 0]
}

test "after deleting back to a tap that's too old, the next tap corrects nothing" {
  var learner = Learner(row("abcd"))
  early = learner.tap(on_row(140.0), 0s)
  expect learner.undo(learner.tap(on_row(slip), 4s).id, 5s)
  expect not learner.undo(early.id, 5.2s)
  _ = learner.tap(on_row(20.0), 6s)
  learner.settle(1h)
  expect taught(learner, "abcd") == [1, 0, 0, 1]
}

test "a word that's deleted at once corrects nothing if its first letter is too old" {
  var learner = Learner(row("ab"))
  word = [(20.0, 0s), (48.0, 2s)].map(((x, at)) => learner.tap(on_row(x), at))
  for tap in if each(true, false) { word } else { word.reversed() } { _ = learner.undo(tap.id, 4s) }
  for x in [20.0, 60.0] { _ = learner.tap(on_row(x), 5s) }
  learner.settle(1h)
  expect learner.habit("a").corrections == 0
  expect taught(learner, "ab") == [2, 1]
}

test "a slip that's made after a late undo can be corrected, even at the same timestamp" {
  var learner = Learner(row("ab"))
  expect not learner.undo(learner.tap(on_row(60.0), 0s).id, 4s)
  expect learner.undo(learner.tap(on_row(slip), 4s).id, 4s)
  _ = learner.tap(on_row(20.0), 5s)
  learner.settle(1h)
  expect learner.habit("a").corrections == 1
}

test "one correction is enough to move a boundary a little, as in the README" {
  var learner = Learner([key("reply", 0.0), key("delete", 40.0)])
  tap = learner.tap(on_row(41.0), 0s, :right)
  expect tap.choice.selected?.id == "delete"
  _ = learner.undo(tap.id, 1s)
  _ = learner.tap(on_row(35.0), 2s, :right)
  y = each(0.0, 100.0)
  if y != 0.0 {
    learner.set_layout([key("reply", 0.0, y), key("delete", 40.0, y)])
  }

  expect learner.tap(Point { x: 41.0, y: y + 20.0 }, 10s, :right).choice.selected?.id == "reply"
}
