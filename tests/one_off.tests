// Targets that won't be seen again, and have nothing stored under their ids.

import aim { Learner, NoScreen, Target }
import ./helpers {
  along_row, correct_a_slip, expect_zone, on_phone, on_row, one_off, phone, reply_and_delete, row,
  tap_by_turns, taught,
}

const reply = reply_and_delete[0]
const delete = reply_and_delete[1]

fn expect_corrected_slip(learner: Learner) {
  expect_zone(learner, 10.0, 10.0, taps: 2, offset: (18.0, 0.0))
  expect_zone(learner, 121.0, 20.0, taps: 0, offset: (0.0, 0.0))
}

test "taps on a one-off target teach just its zone, even if it has lost its mark since" {
  var learner = on_phone([one_off(reply), delete])
  correct_a_slip(edit learner)
  learner.set_layout(reply_and_delete)
  learner.settle(10s)
  expect_corrected_slip(learner)
  expect learner.habit("reply", :right).taps == 0
  expect not learner.save().contains("reply")

  var restored = Learner(reply_and_delete)
  restored.load(learner.save())
  expect restored.zone_habit(on_row(10.0), :right) fails NoScreen {}
  restored.set_screen(phone)
  expect_corrected_slip(restored)
}

test "a slip onto a one-off target is stored for the one that was meant, even if that's marked since" {
  var learner = on_phone([reply, one_off(delete)])
  correct_a_slip(edit learner)
  learner.set_layout([one_off(reply)])
  learner.settle(10s)
  expect_corrected_slip(learner)
  habit = learner.habit("reply", :right)
  expect habit.taps == 2 and habit.corrections == 1
  expect not learner.save().contains("delete")
}

test "a miss and its redo each go by the mark at their own time" {
  was_marked = each(true, false)
  var learner = on_phone([Target { ..reply, is_one_off: was_marked }, delete])
  expect learner.undo(learner.tap(on_row(121.0), 0s, :right).id, 1s)
  learner.set_layout([Target { ..reply, is_one_off: not was_marked }, delete])
  _ = learner.tap(on_row(115.0), 2s, :right)
  learner.settle(10s)
  expect_corrected_slip(learner)
  habit = learner.habit("reply", :right)
  expect habit.taps == 1 and habit.corrections == if was_marked { 0 } else { 1 }
}

test "what was stored under an id stays when it's marked, and is still used" {
  var learner = Learner(row("ab"))
  tap_by_turns(edit learner, [on_row(28.0)], 30)
  before = copy learner

  // With no screen, these taps have nothing to teach.
  learner.set_layout(row("ab").map(target => one_off(target)))
  tap_by_turns(edit learner, along_row([12.0, 52.0]), 60)
  expect learner.save() == before.save()
  expect taught(learner, "ab") == [30, 0]
  expect learner.habit("b") == before.habit("b")
  expect learner.choose(on_row(44.0)) == before.choose(on_row(44.0))
}
