// A large target reaches a long way, but not for a tap that's near a smaller one.

import aim { Learner, Target }
import ./helpers { box, key, selected_at, spot, summary, tap_by_turns }

fn button_and_photo(photo_y: F64 = 140.0) -> List<Target> {
  [box("button", 160.0, 0.0, 40.0, 40.0), box("photo", 0.0, photo_y, 360.0, 360.0)]
}

test "a tap at a small button never goes to a far photo, even if that's expected" {
  var learner = Learner(button_and_photo())
  tap_by_turns(edit learner, [spot(174.0, 14.0), spot(166.0, 6.0)], 100, :right)
  hint: List<Text> = if each(false, true) { ["photo"] } else { [] }
  choice = learner.choose(spot(each(195.0, 201.0), 35.0), :right, hint)
  expect choice.selected?.id == "button" and choice.runners_up.is_empty()
  expect choice.selected?.likelihood == 1.0

  // Out of the button's reach, the photo has all of its own.
  expect selected_at(learner, spot(195.0, 71.0), :right) == "photo"
}

test "a photo is a runner-up only as far away as the button reaches, even if that's disabled" {
  (photo_y, is_listed) = each((65.0, true), (66.0, false))
  var learner = Learner(button_and_photo(photo_y))
  learner.set_enabled("button", each(true, false))
  choice = learner.choose(spot(195.0, 35.0), :right)
  expect choice.runners_up.any(rival => rival.id == "photo") == is_listed
  expect choice.selected?.id != "photo"
}

test "a miss can still be corrected to a target that it couldn't have selected" {
  var learner = Learner(button_and_photo())
  expect learner.undo(learner.tap(spot(195.0, 35.0), 0s, :right).id, 1s)
  _ = learner.tap(spot(180.0, 320.0), 2s, :right)
  learner.settle(10s)
  expect learner.habit("photo", :right).corrections == 1
}

test "a card alone has all of its reach, and a disabled button cuts that short" {
  card = box("card", 0.0, 0.0, 360.0, 360.0)
  var learner = Learner([card])
  expect summary(learner.choose(spot(180.0, 630.0), :right)) == "card 1.000"
  expect summary(learner.choose(spot(180.0, 631.0), :right)) == "nothing"

  learner.set_layout([card, Target { ..key("button", 160.0, 640.0), is_enabled: false }])
  expect summary(learner.choose(spot(180.0, 609.0), :right)) == "card 1.000"
  expect summary(learner.choose(spot(180.0, 610.0), :right)) == "nothing"
}
