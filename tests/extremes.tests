import aim { Learner, Point, Rect, Settings, Target }
import ./helpers { box, key }

test "the smallest and largest targets give sound likelihoods, and a profile that loads" {
  corner = each(0.0, 1e9, -1e9)
  (width, height) = each((1e-6, 1e-6), (1e-6, 1e9), (1e9, 1e9))
  odd = Target { id: "odd", bounds: Rect { x: corner, y: corner, width, height } }
  settings = Settings { reach: 4.0, undo_window: 0s, memory: each(1, Int.max_value()) }
  var learner = Learner([odd, key("plain", corner / 2.0 - 50.0)], settings)

  margin = 4.0 * min(width, height)
  for step in 0..50 {
    x = if step % 2 == 0 { corner - margin } else { corner + width + margin }
    choice = learner.tap(Point { x, y: corner - margin }, 1s * step).choice
    selected = choice.selected else panic("the tap is within reach")
    total = selected.likelihood + choice.runners_up.sum(rival => rival.likelihood)
    expect total.is_near(1.0, 1e-12)
  }

  expect learner.habit("odd").taps == 49
  expect learner.load(learner.save()) succeeds
}

test "the farthest miss that a zone can learn gives a profile that loads" {
  corner = each(0.0, 1e9, -1e9)
  side = each(1e-6, 2.5e8)
  var learner = Learner([box("odd", corner, corner, side, side)], Settings { reach: 4.0 })
  learner.set_screen(Rect { x: corner, y: corner, width: 4.0 * side, height: 4.0 * side })
  _ = learner.tap(Point { x: corner - 4.0 * side, y: corner + side + 4.0 * side }, 0s)
  learner.settle(1h)
  expect learner.zone_habit(Point { x: corner, y: corner }).taps == 1
  expect learner.load(learner.save()) succeeds
}

test "zones at their limits give sound likelihoods, and leave centers and reaches alone" {
  (mean, variance) = each((0.0, 0.0), (2.5, 0.0), (-2.5, 0.0), (0.0, 6.25))
  axis = "\{\"weight\":{each(1e-300, 1e-9, 1e15)},\"mean\":{mean},\"variance\":{variance}}"
  zone = `{"zone":{"is_landscape":false,"across":0,"down":0},"hand":"unknown"}`
  evidence = "\{\"taps\":1000000000000000,\"x\":{axis},\"y\":{axis}}"
  side = each(1e-6, 40.0, 1e9)
  var learner = Learner([box("a", -side, -side, side, side), box("b", 0.0, -side, side, side)])
  learner.load("\{\"evidence\":[],\"zones\":[[{zone},{evidence}]]}")
  screen_side = each(1e-6, 360.0, 1e9)
  learner.set_screen(Rect { x: 0.0, y: 0.0, width: screen_side, height: screen_side })

  (x, id) = each((-0.3, "a"), (0.3, "b"))
  choice = learner.choose(Point { x: x * side, y: -side / 2.0 })
  selected = choice.selected else panic("the tap is within reach")
  expect selected.id == id
  expect (selected.likelihood + choice.runners_up[0].likelihood).is_near(1.0, 1e-12)
  expect learner.choose(Point { x: 0.0, y: side }).selected is none
}

test "a boundary between very unequal targets gives sound likelihoods, whatever has been learned" {
  (mean, variance) = each((0.0, 0.0), (10.0, 0.0), (-10.0, 0.0), (0.0, 100.0))
  axis = "\{\"weight\":{each(1e-300, 1e15)},\"mean\":{mean},\"variance\":{variance}}"
  entries = [("small", 0), ("large", each(0, 1 << 53))].map(((id, corrections)) => {
    counts = "\"taps\":{1 << 53},\"corrections\":{corrections}"
    "[\{\"target\":\"{id}\",\"hand\":\"unknown\"},\{{counts},\"x\":{axis},\"y\":{axis}}]"
  })

  (width, height) = each((1e9, 1e9), (1e9, 1e-6), (1e-6, 1e9))
  var learner =
    Learner([box("small", -1e-6, 0.0, 1e-6, 1e-6), box("large", 0.0, 0.0, width, height)])
  learner.load("\{\"evidence\":[{entries.join(",")}]}")
  choice = learner.choose(Point { x: each(-1e-7, 1e-7), y: 1e-7 })
  selected = choice.selected else panic("the tap is within reach")
  expect (selected.likelihood + choice.runners_up[0].likelihood).is_near(1.0, 1e-12)
}
