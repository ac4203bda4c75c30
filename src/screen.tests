fn zone_on(width: F64, height: F64, x: F64, y: F64) -> Zone {
  Screen(Rect { x: -30.0, y: 1000.0, width, height }).zone_at(Point { x: x - 30.0, y: y + 1000.0 })
}

test "a point on a line belongs to the right or lower zone" {
  (x, across) = each((0.0, 0), (119.99, 0), (120.0, 1), (239.99, 1), (240.0, 2), (360.0, 2))
  (y, down) = each((0.0, 0), (239.99, 0), (240.0, 1), (479.99, 1), (480.0, 2), (720.0, 2))
  expect zone_on(360.0, 720.0, x, y) == Zone { is_landscape: false, across, down }
}

test "a point off the screen belongs to the nearest zone" {
  far = each(0.01, 1e300, F64.infinity())
  (x, across) = each((-far, 0), (180.0, 1), (360.0 + far, 2))
  (y, down) = each((-far, 0), (360.0, 1), (720.0 + far, 2))
  expect zone_on(360.0, 720.0, x, y) == Zone { is_landscape: false, across, down }
}

test "only a screen that's wider than tall has the second set of zones" {
  (width, is_landscape) = each((359.0, false), (360.0, false), (361.0, true))
  expect zone_on(width, 360.0, 0.0, 0.0).is_landscape == is_landscape
}
