// What targets take from the zones around them. A stranger's aim counts for four taps, with no
// offset and a spread of a quarter of each side.

import aim { Habit, Learner, Point, Rect }
import ./helpers {
  box, correct_a_slip, key, on_phone, one_off, phone, reply_and_delete, selected_at, spot,
  tap_by_turns,
}

// Shows just a one-off button with its middle at (x, y), and taps it this far right and down.
fn teach_zone(edit learner: Learner, x: F64, y: F64, times: Int, miss: F64) {
  learner.set_layout([one_off(key("teacher", x - 20.0, y - 20.0))])
  tap_by_turns(edit learner, [spot(x + miss, y + miss)], times, :right, apart: 0s)
}

// The habit of a new target that's alone on the screen, with its middle at (x, y).
fn habit_at(learner: Learner, x: F64, y: F64, width: F64 = 40.0) -> Habit {
  var alone = copy learner
  alone.set_layout([box("new", x - width / 2.0, y - 20.0, width, 40.0)])
  alone.habit("new", :right)
}

test "a new target starts from its zone's aim, for that hand, and its counts don't include it" {
  var learner = on_phone(reply_and_delete)
  correct_a_slip(edit learner)
  learner.settle(10s)
  saved = learner.save()
  learner.set_layout([key("ok", 40.0, 100.0)])
  habit = learner.habit("ok", :right)
  expect habit.taps == 0 and habit.corrections == 0
  expect habit.offset.x.is_near(18.0 * 2.0 / 6.0, 1e-9) and habit.offset.y == 0.0
  expect learner.habit("ok", :left).offset == Point { x: 0.0, y: 0.0 }
  expect learner.save() == saved
}

test "a target consults its own zone and those that touch it, and nearer ones count for more" {
  var learner = on_phone([])
  teach_zone(edit learner, 60.0, 120.0, times: 8, miss: 10.0)
  (across, down) = each((60.0, 0.0), (0.0, 120.0), (60.0, 120.0))
  offsets = List.filled_by(4, step => {
    habit_at(learner, 60.0 + across * F64(step), 120.0 + down * F64(step)).offset.x
  })

  expect offsets[0] > offsets[1] > offsets[2] > offsets[3] and offsets[3] == 0.0
}

test "a target whose middle is off the screen consults the nearest zones" {
  var learner = on_phone([])
  teach_zone(edit learner, 60.0, 120.0, times: 8, miss: 10.0)
  expect habit_at(learner, -500.0, -500.0) == habit_at(learner, 60.0, 120.0)
}

test "all the zones together count for 16 taps, so a target's own outweigh them in the end" {
  var learner = on_phone([])
  for x in [60.0, 180.0, 300.0] {
    for y in [120.0, 360.0, 600.0] { teach_zone(edit learner, x, y, times: 200, miss: 10.0) }
  }

  expect habit_at(learner, 180.0, 360.0).offset.y.is_near(10.0 * 16.0 / 20.0, 1e-9)

  // It's tapped while the screen is turned, so that these zones stay as they are.
  learner.set_screen(Rect { ..phone, width: 1000.0 })
  learner.set_layout([key("new", 160.0, 340.0)])
  tap_by_turns(edit learner, [spot(180.0, 350.0)], 100, :right, apart: 0s)
  learner.set_screen(phone)
  expect habit_at(learner, 180.0, 360.0).offset.y.is_near((160.0 - 1000.0) / 120.0, 1e-9)
}

test "a target takes the zones' offset as a distance, and their spread unless its side is long" {
  var learner = on_phone([])
  teach_zone(edit learner, 180.0, 360.0, times: 8, miss: 17.0)
  teach_zone(edit learner, 180.0, 360.0, times: 8, miss: -7.0)

  // The zone's 16 taps are 5 from the four that are assumed, and have a spread of 12.
  (width, lent_spread) = each((20.0, 12.0), (90.0, 12.0), (92.0, 23.0), (360.0, 90.0))
  habit = habit_at(learner, 180.0, 360.0, width)
  variance = 0.2 * (width / 4.0).powi(2) + 0.8 * lent_spread * lent_spread + 0.2 * 0.8 * 25.0
  expect habit.offset.x.is_near(4.0, 1e-9) and habit.spread.x.is_near(variance.sqrt(), 1e-9)
}

test "zones that know just one direction move a boundary, but not into a protected center" {
  var learner = on_phone([one_off(box("teacher", 0.0, 340.0, 360.0, 40.0))])
  tap_by_turns(edit learner, [spot(30.0, 395.0)], 100, :right, apart: 0s)
  learner.set_layout([box("upper", 0.0, 320.0, 360.0, 40.0), box("lower", 0.0, 360.0, 360.0, 40.0)])
  expect selected_at(learner, Point { x: 180.0, y: 369.9 }, :right) == "upper"
  expect selected_at(learner, Point { x: 180.0, y: 370.0 }, :right) == "lower"
  expect selected_at(learner, Point { x: 180.0, y: 361.0 }, :left) == "lower"
}

test "zones make no difference with no screen, or with one that lies the other way" {
  var taught = on_phone([])
  teach_zone(edit taught, 100.0, 20.0, times: 50, miss: 10.0)
  var learner = Learner(reply_and_delete)
  learner.load(taught.save())
  if each(true, false) { learner.set_screen(Rect { ..phone, width: 1000.0 }) }
  point = Point { x: 121.0, y: 20.0 }
  expect learner.choose(point, :right) == Learner(reply_and_delete).choose(point, :right)
}
