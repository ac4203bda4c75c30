// Points and rectangles, in whatever unit the caller's screen uses.

part geometry_rules

pub data Point { x: F64, y: F64 }

// x and y are the corner that has the lowest coordinates, which is usually the top left.
pub data Rect { x: F64, y: F64, width: F64, height: F64 }

internal type Axis = across | down

internal fn Axis.other(self) -> Axis {
  if self is :across { :down } else { :across }
}

// A value for each axis, where the two together aren't a position or a distance on the screen.
internal data PerAxis<T: Plain> { across: T, down: T }

internal fn PerAxis.new(value_on: fn(Axis) -> T) -> PerAxis<T> {
  PerAxis { across: value_on(:across), down: value_on(:down) }
}

internal fn PerAxis.on(self, axis: Axis) -> T {
  if axis is :across { @across } else { @down }
}

internal fn Point.from_axes(value_on: fn(Axis) -> F64) -> Point {
  Point { x: value_on(:across), y: value_on(:down) }
}

internal fn Point.on(self, axis: Axis) -> F64 {
  if axis is :across { @x } else { @y }
}

// Every distance is squared, and divided by a size. These limits keep that from overflowing.
const max_coordinate = 1e9
const min_size = 1e-6

// This is false for a NaN too.
internal fn Rect.is_in_range(self) -> Bool {
  @x.abs() <= max_coordinate
    and @y.abs() <= max_coordinate
    and min_size <= @width <= max_coordinate
    and min_size <= @height <= max_coordinate
}

internal fn Rect.shorter_side(self) -> F64 { min(@width, @height) }

internal fn Rect.start(self, axis: Axis) -> F64 {
  if axis is :across { @x } else { @y }
}

internal fn Rect.end(self, axis: Axis) -> F64 { @start(axis) + @side(axis) }

internal fn Rect.side(self, axis: Axis) -> F64 {
  if axis is :across { @width } else { @height }
}

// A row is long across, and a column is long down.
internal fn Rect.is_long(self, axis: Axis) -> Bool { @side(axis) > 3.0 * @side(axis.other()) }

internal fn Rect.midpoint(self) -> Point { Point { x: @x + @width / 2.0, y: @y + @height / 2.0 } }

// Where a point is, from the rectangle's middle, in fractions of its width and height.
internal fn Rect.relative(self, point: Point) -> Point {
  Point { x: (point.x - @x) / @width - 0.5, y: (point.y - @y) / @height - 0.5 }
}

internal fn Rect.area(self) -> Area { @grown(0.0) }

// The middle part, which has this fraction of the width and of the height.
internal fn Rect.middle(self, fraction: F64) -> Area {
  claim if @is_in_range() and 0.0 < fraction < 1.0 { result.is_center_of(self, fraction) }

  (left, right) = middle_part(@x, @width, fraction)
  (top, bottom) = middle_part(@y, @height, fraction)
  Area { left, top, right, bottom }
}

fn middle_part(start: F64, length: F64, fraction: F64) -> (F64, F64) {
  claim if is_span(start, length) and 0.0 < fraction < 1.0 {
    is_centered(result.0, result.1, start, length, fraction)
  }

  inset = (1.0 - fraction) / 2.0 * length

  // Rounding could make the ends of a tiny part pass each other, and leave it empty.
  midpoint = start + length / 2.0
  (min(start + inset, midpoint), max(start + length - inset, midpoint))
}

// The rectangle and a margin around it.
internal fn Rect.grown(self, margin: F64) -> Area {
  Area {
    left: @x - margin,
    top: @y - margin,
    right: @x + @width + margin,
    bottom: @y + @height + margin,
  }
}

// A rectangle that's given by its edges, so that testing it involves no rounding. The edges are
// part of it.
internal data Area { left: F64, top: F64, right: F64, bottom: F64 }

internal fn Area.contains(self, point: Point) -> Bool {
  @left <= point.x <= @right and @top <= point.y <= @bottom
}

internal fn Area.overlaps(self, other: Area) -> Bool {
  @left <= other.right and other.left <= @right and @top <= other.bottom and other.top <= @bottom
}

// Whether they have more than an edge in common.
internal fn Area.cuts_into(self, other: Area) -> Bool {
  @left < other.right and other.left < @right and @top < other.bottom and other.top < @bottom
}

// What's left showing around a cover, in up to four strips.
internal fn Area.without(self, cover: Area) -> List<Area> {
  if not cover.cuts_into(self) { return [self] }

  beside = Area { ..self, top: max(@top, cover.top), bottom: min(@bottom, cover.bottom) }
  strips = [
    Area { ..self, bottom: cover.top },
    Area { ..self, top: cover.bottom },
    Area { ..beside, right: cover.left },
    Area { ..beside, left: cover.right },
  ]

  strips.filter(strip => strip.left < strip.right and strip.top < strip.bottom)
}

// This is 0 for a point inside.
internal fn Area.distance_to(self, point: Point) -> F64 {
  @gap(Area { left: point.x, top: point.y, right: point.x, bottom: point.y })
}

// The distance between the nearest points of two areas.
internal fn Area.gap(self, other: Area) -> F64 {
  dx = max(max(other.left - @right, @left - other.right), 0.0)
  dy = max(max(other.top - @bottom, @top - other.bottom), 0.0)
  (dx * dx + dy * dy).sqrt()
}
