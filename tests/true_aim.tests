// Someone whose aim is perfect is best served by the targets as they're drawn.

import aim { Learner, Settings, Target }
import random
import ./helpers {
  any_facing, between, box, key, middle_of, on_phone, one_off, scattered, selected_at,
  somewhere_near, spot, tap_by_turns,
}

fn photo_and_tiles() -> List<Target> {
  tiles = List.filled_by(3, at => box("tile{at}", 120.0 * F64(at), 600.0, 120.0, 120.0))
  ([box("photo", 0.0, 300.0, 360.0, 300.0)] + tiles).map(target => one_off(target))
}

test "perfect aim at one button doesn't cost a feed's photo its edge" {
  var learner = on_phone([key("ok", 40.0, 580.0)])
  tap_by_turns(edit learner, [spot(60.0, 600.0)], 20, :right)
  learner.set_layout(photo_and_tiles())
  expect selected_at(learner, spot(40.0, each(585.0, 599.0)), :right) == "photo"
  expect selected_at(learner, spot(each(1.0, 40.0), 601.0), :right) == "tile0"
}

test "perfect aim at one target, and at any one-off ones, moves no boundary in any layout" (
  seed: u64,
) {
  set_time_limit(120s)
  var rng = random.new(seed), targets = scattered(edit rng, Settings {})
  for edit target in targets { target.is_one_off = rng.chance(0.5) }
  fresh = Learner(targets)
  var learner = on_phone(targets)
  favorite = targets[rng.below(targets.size)]
  tapped = targets.filter(target => target.is_one_off) + [favorite]
  tap_by_turns(edit learner, tapped.map(target => middle_of(target)), rng.between(1, 100), :right)
  for _ in 0..40 {
    point = somewhere_near(edit rng, targets)
    expect selected_at(learner, point, :right) == selected_at(fresh, point, :right)
  }
}

test "a steady miss moves the edge between new targets of any sizes that way, and no farther" (
  seed: u64,
) {
  var rng = random.new(seed)
  facing = any_facing(edit rng)
  miss = between(edit rng, 2.0, 12.0)

  // A large target's middle may be in another zone than its edge, so all those around are taught.
  corners = [40.0, 160.0, 280.0].flat_map(x => [40.0, 160.0, 280.0].map(y => spot(x, y)))
  var learner = on_phone(corners.map(at => facing.box("{at}", at.x, at.y, 40.0, 40.0)))
  tap_by_turns(
    edit learner,
    corners.map(at => facing.spot(at.x + 20.0 + miss, at.y + 20.0)),
    180,
    :right,
  )

  // These meet at x = 180, and both cover the span from y = 160 to 220.
  [left, right, left_height, right_height] =
    List.filled_by(4, _ => between(edit rng, 60.0, 160.0)) else panic("there are four")

  learner.set_layout([
    facing.box("left", 180.0 - left, 160.0, left, left_height),
    facing.box("right", 180.0, 160.0, right, right_height),
  ])

  y = between(edit rng, 160.0, 220.0)
  expect selected_at(learner, facing.spot(180.0 + miss / 2.0, y), :right) == "left"
  expect selected_at(learner, facing.spot(180.0 + miss, y), :right) == "right"
}
