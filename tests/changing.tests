// The layout changes while taps are still held.

import aim { Learner, Point, Rect, Settings, Target, UnknownTarget }
import ./helpers { along_row, key, on_row, press, row, selected_at, tap_by_turns, taught }

const upper: List<Target> = [key("reply", 0.0), key("delete", 40.0)]
const lower: List<Target> = [key("reply", 0.0, 100.0), key("delete", 40.0, 100.0)]

fn taps_on(learner: Learner, id: Str) -> Int { learner.habit(id, :right).taps }

fn expect_reply(learner: Learner, taps: Int, corrections: Int, offset_x: F64) {
  habit = learner.habit("reply", :right)
  expect habit.taps == taps and habit.corrections == corrections
  expect (habit.offset.x - offset_x).abs() < 1e-12 and habit.offset.y.abs() < 1e-12
}

test "taps go to the new targets, and a held tap teaches when its window ends" {
  var learner = Learner(upper)
  _ = press(edit learner, 30.0, 20.0, 0s)
  learner.set_layout(lower)
  expect selected_at(learner, Point { x: 20.0, y: 20.0 }, :right) is none
  expect selected_at(learner, Point { x: 20.0, y: 120.0 }, :right) == "reply"

  learner.settle(3s)
  expect taps_on(learner, "reply") == 0

  learner.settle(each(3s + 1us, 4s))
  expect_reply(learner, taps: 1, corrections: 0, offset_x: 2.0)
}

test "an id from before a change undoes its own tap, and no other" {
  var learner = Learner(upper)
  first = press(edit learner, 30.0, 20.0, 0s)
  learner.set_layout(lower)
  expect press(edit learner, 60.0, 120.0, 1s) != first
  expect learner.undo(first, 2s)
  learner.settle(10s)
  expect taps_on(learner, "reply") == 0 and taps_on(learner, "delete") == 1
}

test "a held tap is measured by the size that its target had" {
  var learner = Learner(upper)
  _ = press(edit learner, 30.0, 20.0, 0s)
  learner.set_layout([
    Target { id: "reply", bounds: Rect { x: 0.0, y: 0.0, width: 80.0, height: 80.0 } },
    Target { id: "delete", bounds: Rect { x: 80.0, y: 0.0, width: 80.0, height: 80.0 } },
  ])

  learner.settle(4s)
  expect_reply(learner, taps: 1, corrections: 0, offset_x: 4.0)
}

test "a held tap teaches a target that has left the layout" {
  var learner = Learner(upper)
  _ = press(edit learner, 30.0, 20.0, 0s)
  learner.set_layout([])
  learner.settle(4s)
  expect selected_at(learner, on_row(20.0), :right) is none
  expect learner.habit("reply", :right) fails UnknownTarget { id: "reply" }

  learner.set_layout(lower)
  expect_reply(learner, taps: 1, corrections: 0, offset_x: 2.0)
}

test "a list is refused as a new learner's is, and that changes nothing" {
  var learner = Learner(upper)
  _ = press(edit learner, 30.0, 20.0, 0s)
  reply = lower[0]
  expect learner.set_layout([reply, Target { ..lower[1], id: "reply" }]) fails :duplicate_id(
    "reply"
  )
  expect learner.set_layout([reply, key("flat", 40.0, 100.0, 0.0)]) fails :bad_bounds("flat")
  expect learner.set_layout([reply, key("b", 20.0, 100.0)]) fails :centers_overlap("reply", "b")
  expect selected_at(learner, on_row(60.0), :right) == "delete"

  learner.settle(4s)
  expect_reply(learner, taps: 1, corrections: 0, offset_x: 2.0)
}

test "the new targets are enabled as the list says" {
  var learner = Learner(upper)
  learner.set_enabled("reply", false)
  learner.set_layout([upper[0], Target { ..upper[1], is_enabled: false }])
  expect selected_at(learner, on_row(20.0)) == "reply"
  expect selected_at(learner, on_row(60.0)) is none
}

test "the settings apply to the new targets" {
  var learner = Learner([], Settings { protected_fraction: 0.9, reach: 0.0 })
  expect learner.set_layout([key("a", 0.0), key("b", 30.0)]) fails :centers_overlap("a", "b")

  learner.set_layout(row("a"))
  expect selected_at(learner, on_row(40.0)) == "a"
  expect selected_at(learner, on_row(40.1)) is none
}

test "what was learned stays, even for ids that the list lacks" {
  var learner = Learner(row("ab"))
  tap_by_turns(edit learner, along_row([28.0, 68.0]), 60)
  saved = learner.save()
  learner.set_layout(upper)
  expect learner.save() == saved

  learner.set_layout(row("ab"))
  expect taught(learner, "ab") == [30, 30]
  expect selected_at(learner, on_row(46.0)) == "a"
}

test "a miss is corrected after its target has moved, and is measured from where that was" {
  var learner = Learner(upper)
  miss = learner.tap(on_row(41.0), 0s, :right)
  expect miss.choice.selected?.id == "delete"
  expect learner.undo(miss.id, 1s)
  learner.set_layout(lower)
  _ = press(edit learner, 35.0, 120.0, 2s)
  learner.settle(10s)
  expect_reply(learner, taps: 2, corrections: 1, offset_x: 6.0)
  expect taps_on(learner, "delete") == 0
}

test "a miss that opens the wrong screen is corrected after coming back" {
  back = [Target { ..key("back", 0.0), is_undo_key: true }]
  var learner = Learner(upper)
  miss = press(edit learner, 41.0, 20.0, 0s)
  learner.set_layout(back)
  _ = press(edit learner, 20.0, 20.0, 1s)
  expect learner.undo(miss, 1s)
  learner.set_layout(upper)
  _ = press(edit learner, 35.0, 20.0, 2s)
  learner.settle(10s)
  expect_reply(learner, taps: 2, corrections: 1, offset_x: 6.0)
  expect taps_on(learner, "delete") == 0

  var reloaded = Learner(back)
  reloaded.load(learner.save())
  expect taps_on(reloaded, "back") == 1
}

// A tap on the edge of delete is undone at 1s, and followed by one on reply in the upper layout.
fn after_change_and_redo(first_layout: [Target], redo_at: Duration = 2s) -> Learner {
  var learner = Learner(first_layout)
  expect learner.undo(press(edit learner, 41.0, 20.0, 0s), 1s)
  learner.set_layout(upper)
  _ = press(edit learner, 35.0, 20.0, redo_at)
  learner.settle(10s)
  learner
}

test "a redo on a target that was far from the miss, or not there, is a change of mind" {
  learner = after_change_and_redo(
    if each(true, false) { [key("reply", 200.0), upper[1]] } else { [upper[1]] }
  )
  expect_reply(learner, taps: 1, corrections: 0, offset_x: 3.0)
  expect taps_on(learner, "delete") == 0
}

test "a correction is measured by the size that its target had" {
  // The miss was 41 from the middle of a target that was 80 wide.
  learner = after_change_and_redo([key("reply", -40.0, 0.0, 80.0), upper[1]])
  expect_reply(learner, taps: 2, corrections: 1, offset_x: (41.0 / 2.0 + 15.0) / 6.0)
}

test "a miss can have been meant for a target that was disabled then" {
  learner = after_change_and_redo([Target { ..upper[0], is_enabled: false }, upper[1]])
  expect_reply(learner, taps: 2, corrections: 1, offset_x: 6.0)
}

test "a change of layout neither ends the redo window nor extends it" {
  expect after_change_and_redo(upper, 4s).habit("reply", :right).corrections == 1
  expect after_change_and_redo(upper, 4s + 1us).habit("reply", :right).corrections == 0
}
