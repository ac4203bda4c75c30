// Where someone presses along a row, or down a column, says nothing about their aim.

import aim { Learner, Target }
import ./helpers { Facing, phone, selected_at, tap_by_turns }

fn three_rows(facing: Facing) -> List<Target> {
  List.filled_by(3, at => facing.box("row{at}", 0.0, 44.0 * F64(at), 360.0, 44.0))
}

fn each_facing() -> Facing {
  Facing { is_mirrored: false, is_transposed: each(false, true) }
}

// With no screen, and then on the phone.
fn each_learner(targets: [Target]) -> Learner {
  var learner = Learner(targets)
  if each(false, true) { learner.set_screen(phone) }
  learner
}

test "pressing a row at one end doesn't give its other end to the rows above and below" {
  facing = each_facing()
  var learner = each_learner(three_rows(facing))
  tap_by_turns(edit learner, [facing.spot(330.0, 74.0), facing.spot(330.0, 58.0)], 100)
  for y in [60.0, 66.0, 72.0] {
    choice = learner.choose(facing.spot(30.0, y), :right)
    expect choice.selected?.id == "row1" and not choice.is_close
  }
}

test "someone who lands low at one end of a row is helped all along it" {
  facing = each_facing()
  var learner = each_learner(three_rows(facing))
  tap_by_turns(edit learner, [facing.spot(330.0, 82.0), facing.spot(330.0, 74.0)], 100)
  for x in [330.0, 30.0] {
    expect selected_at(learner, facing.spot(x, 90.0), :right) == "row1"
  }
}
