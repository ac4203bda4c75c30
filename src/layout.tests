fn square(id: Str, x: F64) -> Target {
  Target { id, bounds: Rect { x, y: 0.0, width: 40.0, height: 40.0 } }
}

test "a target's center and reach follow from its size" {
  bar = Target { id: "bar", bounds: Rect { x: 100.0, y: 10.0, width: 200.0, height: 40.0 } }
  layout = Layout([bar], 0.5, 0.75)
  expect layout.places[0].center == Area { left: 150.0, top: 20.0, right: 250.0, bottom: 40.0 }
  expect layout.places[0].reach == Area { left: 70.0, top: -20.0, right: 330.0, bottom: 80.0 }
}

test "rounding doesn't leave a tiny center empty" {
  (start, length, fraction) = each((1e9, 1.12e-6, 0.01), (0.1 * 3.0, 40.1, 1e-17))
  speck = Target { id: "speck", bounds: Rect { x: start, y: start, width: length, height: length } }
  layout = Layout([speck], Fraction.of(fraction) else panic("it's a fraction"), 0.75)
  midpoint = start + length / 2.0
  expect layout.places[0].center.contains(Point { x: midpoint, y: midpoint })
}

test "two targets can't have one id" {
  expect Layout([square("a", 0.0), square("a", 40.0)], 0.5, 0.75) fails :duplicate_id("a")
}

test "targets may overlap, but their centers may not even touch" {
  expect Layout([square("a", 0.0), square("b", 20.5)], 0.5, 0.75) succeeds
  expect Layout([square("a", 0.0), square("b", 20.0)], 0.5, 0.75) fails :centers_overlap("a", "b")
}

test "centers may not touch on any side" {
  (x, y) = each((20.0, 0.0), (-20.0, 0.0), (0.0, 20.0), (0.0, -20.0))
  (scale, is_apart) = each((1.0, false), (1.01, true))
  bounds = Rect { x: x * scale, y: y * scale, width: 40.0, height: 40.0 }
  targets = [square("a", 0.0), Target { id: "b", bounds }]
  if is_apart {
    expect Layout(targets, 0.5, 0.75) succeeds
  } else {
    expect Layout(targets, 0.5, 0.75) fails :centers_overlap("a", "b")
  }
}

test "settings are held to their ranges" {
  expect Reach.of(each(0.0, 4.0)) is not none
  expect Reach.of(each(-0.01, 4.01, F64.nan())) is none
  expect Fraction.of(each(0.0, 1.0, F64.nan())) is none
}

test "bounds that can't be worked with are refused" {
  var target = square("a", 0.0)
  huge = each(F64.nan(), F64.infinity(), 1.001e9, -1.001e9, 2e9, -2e9)
  match each(0..8) {
    0 => target.bounds.x = huge
    1 => target.bounds.y = huge
    2 => target.bounds.width = huge
    3 => target.bounds.height = huge
    4 => target.bounds.width = 0.0
    5 => target.bounds.width = 0.999e-6
    6 => target.bounds.height = 0.999e-6
    else => target.bounds.height = -1.0
  }

  expect Layout([target], 0.5, 0.75) fails :bad_bounds("a")
}

test "a target is disabled by its id" {
  var layout = Layout([square("a", 0.0), square("b", 40.0)], 0.5, 0.75)
  layout.set_enabled("b", false)
  expect layout.places.map(place => place.target.is_enabled) == [true, false]
  expect layout.set_enabled("c", false) fails UnknownTarget { id: "c" }
}
