import aim { Learner, Point, Settings, UnknownTarget }
import ./helpers { on_row, row, taught }

test "a tap teaches its own target once, just after its undo window ends" {
  var learner = Learner(row("ab"))
  _ = learner.tap(on_row(35.0), 10s)
  learner.settle(13s)
  expect taught(learner, "ab") == [0, 0]

  learner.settle(13s + 1us)
  expect taught(learner, "ab") == [1, 0]
  expect learner.habit("a").offset.x.is_near(3.0, 1e-12)

  learner.settle(1h)
  expect taught(learner, "ab") == [1, 0]
}

test "a later tap settles the earlier ones" {
  var learner = Learner(row("ab"), Settings { undo_window: 1s })
  _ = learner.tap(on_row(20.0), 0s)
  _ = learner.tap(on_row(60.0), 2s)
  expect taught(learner, "ab") == [1, 0]
}

test "an undone tap teaches nothing" {
  var learner = Learner(row("ab"))
  tap = learner.tap(on_row(35.0), 0s)
  expect learner.undo(tap.id, 3s)
  expect not learner.undo(tap.id, 3s)
  learner.settle(1h)
  expect taught(learner, "ab") == [0, 0]
}

test "an undo that comes too late says so, and the tap stays accepted" {
  var learner = Learner(row("ab"))
  tap = learner.tap(on_row(35.0), 0s)
  expect not learner.undo(tap.id, 3s + 1us)
  expect taught(learner, "ab") == [1, 0]
}

test "a tap that selects nothing teaches nothing" {
  var learner = Learner(row("ab"))
  learner.set_enabled("a", false)
  _ = learner.tap(on_row(each(35.0, 500.0, F64.nan())), 0s)
  learner.settle(1h)
  expect taught(learner, "ab") == [0, 0]
}

test "a tap teaches the hand that made it" {
  var learner = Learner(row("a"))
  _ = learner.tap(on_row(35.0), 0s, :left)
  learner.settle(1h)
  expect learner.habit("a", :left).taps == 1
  expect learner.habit("a", :right).offset == Point { x: 0.0, y: 0.0 }
  expect learner.habit("a", :right).spread == Point { x: 10.0, y: 10.0 }
  expect learner.habit("z") fails UnknownTarget { id: "z" }
}

test "a timestamp far in the future doesn't stop later taps from being held and then learned" {
  var learner = Learner(row("ab"))
  _ = learner.tap(on_row(20.0), Duration.from_seconds(Int.max_value()))
  _ = learner.tap(on_row(60.0), 1s)
  learner.settle(2s)
  expect taught(learner, "ab") == [0, 0]

  learner.settle(5s)
  expect taught(learner, "ab") == [0, 1]
}

test "a timestamp far in the future makes the taps before it final" {
  var learner = Learner(row("ab"))
  first = learner.tap(on_row(41.0), 0s, :right)
  _ = learner.tap(on_row(20.0), 1000h, :right)
  expect not learner.undo(first.id, 1s)
  expect learner.habit("a", :right).taps == 0 and learner.habit("b", :right).taps == 1
}
