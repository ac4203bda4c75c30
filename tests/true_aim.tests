// Someone whose aim is perfect is best served by the targets as they're drawn.

import aim { Learner, Target }
import ./helpers { box, key, on_phone, one_off, selected_at, spot, tap_by_turns }

fn photo_and_tiles() -> List<Target> {
  tiles = List.filled_by(3, at => box("tile{at}", 120.0 * F64(at), 600.0, 120.0, 120.0))
  ([box("photo", 0.0, 300.0, 360.0, 300.0)] + tiles).map(target => one_off(target))
}

test "perfect aim at one button doesn't cost a feed's photo its edge" {
  var learner = on_phone([key("ok", 40.0, 580.0)])
  tap_by_turns(edit learner, [spot(60.0, 600.0)], 20)
  learner.set_layout(photo_and_tiles())
  expect selected_at(learner, spot(40.0, each(585.0, 599.0)), :right) == "photo"
  expect selected_at(learner, spot(each(1.0, 40.0), 601.0), :right) == "tile0"
}
