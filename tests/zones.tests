// The screen, and what taps teach its zones.

import aim { BadScreen, Hand, Learner, NoScreen, Point, Rect, Settings, Target }
import random
import ./helpers {
  any_facing, between, box, correct_a_slip, expect_zone, key, on_phone, on_row, phone, press,
  reply_and_delete, selected_at, spot, tap_by_turns, zone_taps,
}

test "a screen is refused just if a target with its bounds would be" {
  position = each(0.0, -1e9, 1.1e9, F64.infinity(), 0.0 / 0.0)
  side = each(360.0, 1e-6, 1e9, 0.0, -1.0, 9e-7, 1.1e9, 0.0 / 0.0)
  bounds =
    each(Rect { ..phone, x: position, width: side }, Rect { ..phone, y: position, height: side })

  var learner = Learner(reply_and_delete)
  learner.set_layout([Target { id: "whole", bounds }]) catch :bad_bounds(_) {
    expect learner.set_screen(bounds) fails BadScreen {}
    return
  }

  expect learner.set_screen(bounds) succeeds
}

test "a new screen teaches nothing, and leaves windows and pairings alone" {
  (redo_at, corrections) = each((4s, 1), (4s + 1us, 0))
  var learner = Learner(reply_and_delete)
  miss = learner.tap(on_row(121.0), 0s, :right)
  learner.set_screen(phone)
  expect learner.undo(miss.id, 1s)
  learner.set_screen(Rect { ..phone, width: 1000.0 })
  _ = learner.tap(on_row(115.0), redo_at, :right)
  learner.set_screen(phone)
  expect learner.save() == Learner(reply_and_delete).save()

  learner.settle(10s)
  expect learner.habit("reply", :right).corrections == corrections
}

test "a tap teaches its hand's zone once its window has passed" {
  var learner = on_phone(reply_and_delete)
  _ = press(edit learner, 110.0, 20.0, 0s)
  learner.settle(3s)
  expect_zone(learner, 10.0, 10.0, taps: 0, offset: (0.0, 0.0))

  learner.settle(4s)
  expect_zone(learner, 10.0, 10.0, taps: 1, offset: (10.0, 0.0))
  expect_zone(learner, -5.0, -5.0, taps: 1, offset: (10.0, 0.0))
  expect_zone(learner, 120.0, 10.0, taps: 0, offset: (0.0, 0.0))
  expect_zone(learner, 0.0 / 0.0, 10.0, taps: 0, offset: (0.0, 0.0))
  expect zone_taps(learner, each(Hand.left, Hand.unknown)).sum() == 0
}

test "a correction teaches the zone of the target that was meant, and not the one it landed in" {
  var learner = on_phone(reply_and_delete)
  correct_a_slip(edit learner)
  learner.settle(10s)
  expect_zone(learner, 10.0, 10.0, taps: 2, offset: (18.0, 0.0))
  expect_zone(learner, 121.0, 20.0, taps: 0, offset: (0.0, 0.0))
  habit = learner.habit("reply", :right)
  expect habit.taps == 2 and habit.corrections == 1
}

test "an undone tap that isn't corrected teaches no zone" {
  var learner = on_phone(reply_and_delete)
  expect learner.undo(learner.tap(on_row(121.0), 0s, :right).id, 3s)
  learner.settle(1h)
  expect zone_taps(learner).sum() == 0
}

test "a long side teaches a zone nothing in its direction" {
  var learner = on_phone([
    box("row", 0.0, 300.0, 360.0, 44.0),
    box("tile", 135.0, 360.0, 90.0, 100.0),
    box("card", 0.0, 500.0, 360.0, 200.0),
  ])

  _ = press(edit learner, 40.0, 334.0, 0s)
  _ = press(edit learner, 186.0, 440.0, 1s)
  _ = press(edit learner, 40.0, 520.0, 2s)
  learner.settle(3500ms)
  expect_zone(learner, 180.0, 360.0, taps: 1, offset: (0.0, 12.0))

  learner.settle(10s)
  expect ["row", "tile", "card"].all(id => learner.habit(id, :right).taps == 1)
  expect_zone(learner, 180.0, 360.0, taps: 2, offset: (6.0, 12.0))
  expect zone_taps(learner) == [0, 0, 0, 0, 2, 0, 0, 0, 0]
}

fn on_desktop(target: Target) -> Learner {
  var learner = Learner([target])
  learner.set_screen(Rect { x: 0.0, y: 0.0, width: 1920.0, height: 1080.0 })
  learner
}

test "pressing a sidebar's label on a large screen doesn't give part of Reply to Delete" {
  var learner = on_desktop(box("row", 0.0, 100.0, 260.0, 32.0))
  tap_by_turns(edit learner, [spot(80.0, 116.0), spot(100.0, 116.0)], 20, :right)
  expect_zone(learner, 130.0, 116.0, taps: 20, offset: (0.0, 0.0))

  learner.set_layout([key("reply", 400.0, 100.0), key("delete", 440.0, 100.0)])
  expect learner.habit("reply", :right).offset == spot(0.0, 0.0)
  expect selected_at(learner, each(spot(424.0, 109.0), spot(433.0, 120.0)), :right) == "reply"
}

test "a side teaches a zone until it's more than three times the other side" {
  (length, along) = each((96.0, 10.0), (97.0, 0.0))
  (target, point, offset) = each(
    (box("row", 0.0, 100.0, length, 32.0), spot(58.0, 120.0), (along, 4.0)),
    (box("column", 100.0, 0.0, 32.0, length), spot(120.0, 58.0), (4.0, along)),
  )

  var learner = on_desktop(target)
  tap_by_turns(edit learner, [point], 1, :right)
  expect_zone(learner, point.x, point.y, taps: 1, offset: offset)
}

test "on any screen, where I press along a long side gives a new button no offset" (seed: u64) {
  var rng = random.new(seed)
  facing = any_facing(edit rng)
  height = F64(rng.between(8, 60))
  width = height * between(edit rng, 3.01, 12.0)
  var learner = Learner([facing.box("row", 0.0, 100.0, width, height)])
  learner.set_screen(Rect {
    ..phone,
    width: between(edit rng, 200.0, 4000.0),
    height: between(edit rng, 200.0, 4000.0),
  })

  tap_by_turns(edit learner, [facing.spot(width * rng.float(), 100.0 + height / 2.0)], 20, :right)
  learner.set_layout([facing.box("button", width / 2.0, 100.0, 40.0, 40.0)])
  expect learner.habit("button", :right).offset == spot(0.0, 0.0)
}

test "a wide screen has its own zones, and distances scale with the shorter side" {
  var learner = on_phone(reply_and_delete)
  _ = press(edit learner, 110.0, 20.0, 0s)
  learner.set_screen(Rect { x: 0.0, y: 0.0, width: 720.0, height: 360.0 })
  learner.settle(4s)
  expect_zone(learner, 10.0, 10.0, taps: 0, offset: (0.0, 0.0))

  learner.set_screen(Rect { x: 0.0, y: 1000.0, width: 720.0, height: 1440.0 })
  expect_zone(learner, 10.0, 1010.0, taps: 1, offset: (20.0, 0.0))
  expect learner.set_screen(Rect { ..phone, width: 0.0 }) fails BadScreen {}
  expect_zone(learner, 10.0, 1010.0, taps: 1, offset: (20.0, 0.0))
}

test "a tap from before there was a screen teaches no zone, even as a correction" {
  var learner = Learner(reply_and_delete)
  expect learner.zone_habit(on_row(10.0), :right) fails NoScreen {}
  expect learner.undo(learner.tap(on_row(121.0), 0s, :right).id, 1s)
  learner.set_screen(phone)
  _ = press(edit learner, 115.0, 20.0, 2s)
  learner.settle(10s)
  expect learner.habit("reply", :right).taps == 2
  expect_zone(learner, 10.0, 10.0, taps: 1, offset: (15.0, 0.0))
}

test "a change of layout keeps the screen, and each tap teaches the zone that its target was in" {
  var learner = on_phone(reply_and_delete)
  expect learner.undo(learner.tap(on_row(121.0), 0s, :right).id, 1s)
  learner.set_layout([key("reply", 280.0, 600.0)])
  _ = press(edit learner, 303.0, 616.0, 2s)
  learner.set_layout([])
  learner.settle(10s)
  expect_zone(learner, 10.0, 10.0, taps: 1, offset: (21.0, 0.0))
  expect_zone(learner, 300.0, 600.0, taps: 1, offset: (3.0, -4.0))
}

test "a zone's older taps fade, but only in a direction that new ones teach" {
  targets = [key("key", 160.0), box("row", 0.0, 100.0, 360.0, 40.0)]
  var learner = on_phone(targets, Settings { memory: 2 })
  for _ in 0..50 { _ = press(edit learner, 188.0, 28.0, 0s) }
  for _ in 0..2 { _ = press(edit learner, 10.0, 112.0, 0s) }
  learner.settle(10s)
  expect_zone(learner, 180.0, 10.0, taps: 52, offset: (8.0, -4.0))

  _ = press(edit learner, 176.0, 20.0, 10s)
  learner.settle(20s)
  expect_zone(learner, 180.0, 10.0, taps: 53, offset: (2.0, -2.0))
}
