// Habits whose numbers can be worked out by hand. A stranger's counts for four taps, with no offset
// and a spread of a quarter of each side.

import aim { Learner, Point, Settings }
import ./helpers { box, selected_at, spot, tap_by_turns }

fn is_at(point: Point, x: F64, y: F64) -> Bool {
  point.x.is_near(x, 1e-9) and point.y.is_near(y, 1e-9)
}

test "a habit is in the layout's units on each axis, on a target that isn't square" {
  var learner = Learner([box("bar", 0.0, 0.0, 200.0, 40.0)])
  expect is_at(learner.habit("bar").spread, 50.0, 10.0)

  // The assumed taps and these are two groups of four, 60 apart across and 8 apart down.
  tap_by_turns(edit learner, [spot(160.0, 12.0)], 4, apart: 0s)
  expect is_at(learner.habit("bar").offset, 30.0, -4.0)
  expect is_at(learner.habit("bar").spread, (1250.0 + 900.0).sqrt(), (50.0 + 16.0).sqrt())
}

test "the default settings are the ones in the README" {
  expect Settings {} == Settings {
    protected_fraction: 0.5,
    reach: 0.75,
    close_ratio: 0.4,
    undo_window: 3s,
    redo_window: 3s,
    memory: 100,
  }
}

test "the memory setting says how soon a habit fades, on both axes" {
  // With a memory of 2, each new tap halves what's left of all the older ones.
  (memory, offset) = each((1, -8.0 / 5.0), (2, -4.0 * 2.0 / 6.0), (1000, 8.0 * 192.0 / 200.0))
  var learner = Learner([box("a", 0.0, 0.0, 40.0, 40.0)], Settings { memory })
  tap_by_turns(edit learner, [spot(28.0, 12.0)], 194, apart: 0s)
  tap_by_turns(edit learner, [spot(12.0, 28.0)], 2, apart: 0s)
  expect is_at(learner.habit("a").offset, offset, -offset)
  expect learner.habit("a").taps == 196
}

test "a key that's tapped loosely up and down takes room from the one below, and not beside" {
  var learner = Learner([
    box("a", 0.0, 0.0, 40.0, 40.0),
    box("beside", 40.0, 0.0, 40.0, 40.0),
    box("below", 0.0, 40.0, 40.0, 40.0),
  ])

  points = [spot(20.0, 5.0), spot(20.0, 35.0), spot(60.0, 20.0), spot(20.0, 60.0)]
  tap_by_turns(edit learner, points, 160, apart: 0s)
  expect learner.habit("a").taps == 80
  expect selected_at(learner, Point { x: 20.0, y: 43.0 }) == "a"
  expect selected_at(learner, Point { x: 41.0, y: 20.0 }) == "beside"
}

test "a long target consults neighbors within three of its shorter sides, whichever way it lies" {
  (width, height) = each((200.0, 40.0), (40.0, 200.0))
  (gap, is_consulted) = each((119.0, true), (120.0, false))
  (x, y) = each((width + gap, 0.0), (0.0, height + gap))
  var learner = Learner([box("long", 0.0, 0.0, width, height), box("key", x, y, 40.0, 40.0)])
  tap_by_turns(edit learner, [spot(x + 28.0, y + 28.0)], 50, apart: 0s)
  offset = learner.habit("long").offset
  expect (offset.x > 0.0) == is_consulted and (offset.y > 0.0) == is_consulted
}
