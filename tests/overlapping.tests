// Targets that are drawn over each other, with the topmost listed first.

import aim { Learner, Point, Rect, Target }
import ./helpers { selected_at }

// A row has scrolled partly under a toolbar, which hides it from 40 to 56.
const toolbar = Target {
  id: "toolbar",
  bounds: Rect { x: 0.0, y: 0.0, width: 400.0, height: 56.0 },
}

const row = Target { id: "row", bounds: Rect { x: 0.0, y: 40.0, width: 400.0, height: 72.0 } }

test "one well-aimed tap doesn't give the edge of a toolbar to the row that's under it" {
  var learner = Learner([toolbar, row])
  _ = learner.tap(Point { x: 200.0, y: each(28.0, 84.0) }, 0s)
  learner.settle(1h)
  expect selected_at(learner, Point { x: 200.0, y: 53.0 }) == "toolbar"
}
