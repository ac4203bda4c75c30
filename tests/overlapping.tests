// Targets that are drawn over each other, with the topmost listed first.

import aim { Learner, Point, Rect, Settings, Target }
import random { Rng }
import ./helpers { scattered, selected_at, spot, tap_by_turns }

// A row has scrolled partly under a toolbar, which hides it from 40 to 56.
const toolbar = Target {
  id: "toolbar",
  bounds: Rect { x: 0.0, y: 0.0, width: 400.0, height: 56.0 },
}

const row = Target { id: "row", bounds: Rect { x: 0.0, y: 40.0, width: 400.0, height: 72.0 } }

test "one well-aimed tap doesn't give the edge of a toolbar to the row that's under it" {
  var learner = Learner([toolbar, row])
  _ = learner.tap(Point { x: 200.0, y: each(28.0, 84.0) }, 0s)
  learner.settle(1h)
  expect selected_at(learner, Point { x: 200.0, y: 53.0 }) == "toolbar"
}

test "a call on a target that hides another is close only near where the other shows" {
  learner = Learner([toolbar, row])
  expect learner.choose(Point { x: 200.0, y: 55.0 }).is_close
  expect not learner.choose(Point { x: 200.0, y: 45.0 }).is_close
}

test "someone who keeps falling short of the row still moves its boundary under the toolbar" {
  var learner = Learner([toolbar, row])
  tap_by_turns(edit learner, [spot(200.0, 14.0), spot(200.0, 60.0)], 40, apart: 0s)
  expect selected_at(learner, Point { x: 200.0, y: 50.0 }) == "row"
}

test "a target that's wholly hidden keeps its center, and one tap gains it no more" {
  hidden = Target { id: "hidden", bounds: Rect { x: 10.0, y: 8.0, width: 40.0, height: 40.0 } }
  var learner = Learner([toolbar, hidden])
  _ = learner.tap(Point { x: 200.0, y: 28.0 }, 0s)
  learner.settle(1h)
  expect selected_at(learner, Point { x: 40.0, y: 28.0 }) == "hidden"
  expect selected_at(learner, Point { x: 41.0, y: 28.0 }) == "toolbar"
}

// A saved profile in which each target has a ten-thousandth of a tap, somewhere on it.
fn faint_profile(targets: [Target], edit rng: Rng) -> Text {
  entries = targets.map(target => {
    axis = "\{\"weight\":1e-4,\"mean\":{rng.float() - 0.5},\"variance\":0}"
    evidence = "\{\"taps\":1,\"corrections\":0,\"x\":{axis},\"y\":{axis}}"
    "[\{\"target\":\"{target.id}\",\"hand\":\"unknown\"},{evidence}]"
  })

  "\{\"evidence\":[{entries.join(",")}]}"
}

test "faint evidence moves no drawn boundary far, in any layout" (seed: u64) {
  set_time_limit(120s)
  var rng = random.new(seed)
  settings = Settings { protected_fraction: 0.1, reach: if rng.chance(0.5) { 0.0 } else { 0.75 } }
  targets = scattered(edit rng, settings)
  fresh = Learner(targets, settings)
  var learner = Learner(targets, settings)
  learner.load(faint_profile(targets, edit rng))
  for target in targets {
    Rect { x, y, width, height } = target.bounds
    for _ in 0..20 {
      point = Point {
        x: x + off_the_edges(width, edit rng),
        y: y + off_the_edges(height, edit rng),
      }

      expect selected_at(learner, point) == selected_at(fresh, point)
    }
  }
}

// A distance along a side. Scattered targets have their edges at multiples of 10, and this keeps
// half a unit away from those.
fn off_the_edges(length: F64, edit rng: Rng) -> F64 {
  10.0 * (rng.float() * length / 10.0).floor() + 0.5 + 9.0 * rng.float()
}
