// The terms and lemmas for the claims about shapes. None of this is compiled, and it shares nothing
// with the code in geometry.stet, so that one slip can't change both.

part of geometry

// The edges count as part of it.
internal spec fn Rect.is_drawn_at(self, point: Point) -> Bool {
  @x <= point.x <= @x + @width and @y <= point.y <= @y + @height
}

// Whether a point is no farther than this past any edge.
internal spec fn Rect.is_within(self, point: Point, margin: F64) -> Bool {
  @x - margin <= point.x <= @x + @width + margin and @y - margin <= point.y <= @y + @height + margin
}

// Rounding never makes a wider margin take in less.
internal proof fn wider_margin_holds(rect: Rect, point: Point, narrow: F64, wide: F64) {
  require rect.is_in_range() and 0.0 <= narrow <= wide <= 4e9
  claim if rect.is_within(point, narrow) { rect.is_within(point, wide) }
  claim if rect.is_drawn_at(point) { rect.is_within(point, wide) }
}

internal spec fn Rect.lies_between(self, inner: Area, outer: Area) -> Bool {
  outer.left <= @x <= inner.left <= inner.right <= @x + @width <= outer.right
    and outer.top <= @y <= inner.top <= inner.bottom <= @y + @height <= outer.bottom
}

// A center lies inside its rectangle, has the midpoint in it, and covers this fraction of each
// side.
internal spec fn Area.is_center_of(self, rect: Rect, fraction: F64) -> Bool {
  is_centered(@left, @right, rect.x, rect.width, fraction)
    and is_centered(@top, @bottom, rect.y, rect.height, fraction)
}

spec fn is_span(start: F64, length: F64) -> Bool { start.abs() <= 1e9 and 1e-6 <= length <= 1e9 }

spec fn is_centered(low: F64, high: F64, start: F64, length: F64, fraction: F64) -> Bool {
  start <= low <= start + length / 2.0 <= high <= start + length
    and is_about(low, start + length * (0.5 - fraction / 2.0), start, length)
    and is_about(high, start + length * (0.5 + fraction / 2.0), start, length)
}

// A reach takes in its whole rectangle, and goes this many shorter sides past each edge.
internal spec fn Area.is_reach_of(self, rect: Rect, multiple: F64) -> Bool {
  margin = multiple * min(rect.width, rect.height)
  is_around(@left, @right, rect.x, rect.width, margin)
    and is_around(@top, @bottom, rect.y, rect.height, margin)
}

spec fn is_around(low: F64, high: F64, start: F64, length: F64, margin: F64) -> Bool {
  low == start - margin
    and high == start + length + margin
    and low <= start
    and start + length <= high
}

// This allows for rounding, and no more.
spec fn is_about(edge: F64, exact: F64, start: F64, length: F64) -> Bool {
  (edge - exact).abs() <= 1e-14 * (start.abs() + length)
}
