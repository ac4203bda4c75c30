// The screen, and what taps teach its zones.

import aim { BadScreen, Learner, Rect, Target }
import ./helpers { key, on_row, phone }

const layout_a: List<Target> = [key("reply", 80.0), key("delete", 120.0)]

test "a screen is refused just if a target with its bounds would be" {
  position = each(0.0, -1e9, 1.1e9, F64.infinity(), 0.0 / 0.0)
  side = each(360.0, 1e-6, 1e9, 0.0, -1.0, 9e-7, 1.1e9, 0.0 / 0.0)
  bounds =
    each(Rect { ..phone, x: position, width: side }, Rect { ..phone, y: position, height: side })

  var learner = Learner(layout_a)
  learner.set_layout([Target { id: "whole", bounds }]) catch :bad_bounds(_) {
    expect learner.set_screen(bounds) fails BadScreen {}
    return
  }

  expect learner.set_screen(bounds) succeeds
}

test "a new screen teaches nothing, and leaves windows and pairings alone" {
  (redo_at, corrections) = each((4s, 1), (4s + 1us, 0))
  var learner = Learner(layout_a)
  miss = learner.tap(on_row(121.0), 0s, :right)
  learner.set_screen(phone)
  expect learner.undo(miss.id, 1s)
  learner.set_screen(Rect { ..phone, width: 1000.0 })
  _ = learner.tap(on_row(115.0), redo_at, :right)
  learner.set_screen(phone)
  expect learner.save() == Learner(layout_a).save()

  learner.settle(10s)
  expect learner.habit("reply", :right).corrections == corrections
}
