// The screen, and the zones that it's cut into.

import ./geometry { Axis, Point, Rect }

// Counted from the left, or from the top.
pub type Third = Int where 0 <= it <= 2

// Screens that are wider than tall have their own set of zones.
pub data Zone { is_landscape: Bool, across: Third, down: Third }

pub type Screen { pub readonly bounds: Rect }

pub data BadScreen {}

BadScreen is Shown {
  fn text(self) -> Text {
    "a screen needs a position within 1e9 of 0, and sides from 1e-6 to 1e9"
  }
}

pub data NoScreen {}

NoScreen is Shown {
  fn text(self) -> Text { "there are no zones until set_screen has been called" }
}

pub fn Screen.new(bounds: Rect) -> Screen {
  if not bounds.is_in_range() { fail BadScreen {} }
  Screen { bounds }
}

// The limits are the same as a target's.
pub spec fn can_be_screen(bounds: Rect) -> Bool { bounds.is_in_range() }

// A zone's distances are fractions of this length.
pub fn Screen.unit(self) -> F64 { @bounds.shorter_side() }

// Where someone presses along a side that's this long says nothing about their aim.
pub fn Screen.is_too_long(self, target: Rect, axis: Axis) -> Bool {
  target.side(axis) > @unit() / 4.0 or target.is_long(axis)
}

fn Screen.is_landscape(self) -> Bool { @bounds.width > @bounds.height }

// A point on a line belongs to the right or lower zone, and one off the screen to the nearest.
pub fn Screen.zone_at(self, point: Point) -> Zone {
  Zone {
    is_landscape: @is_landscape(),
    across: third_at(point.x, @bounds.x, @bounds.width),
    down: third_at(point.y, @bounds.y, @bounds.height),
  }
}

fn third_at(position: F64, start: F64, length: F64) -> Third {
  third = length / 3.0
  if position < start + third { 0 } else if position < start + 2.0 * third { 1 } else { 2 }
}

// The zone that holds a point and those that touch that one, each with a nearness of up to 1. It
// changes smoothly, so a target's aim doesn't jump as it scrolls from one zone to the next.
pub fn Screen.zones_around(self, point: Point) -> List<(Zone, F64)> {
  claim every each in result { 0.0 < each.1 <= 1.0 }

  var zones = List<(Zone, F64)>()
  for across in 0..3 {
    for down in 0..3 {
      nearness = nearness_to(across, point.x, @bounds.x, @bounds.width)
        * nearness_to(down, point.y, @bounds.y, @bounds.height)

      if nearness > 0.0 {
        zones.push((Zone { is_landscape: @is_landscape(), across, down }, nearness))
      }
    }
  }

  zones
}

// This is 1 in the middle of a third, and falls to 0 at the far side of the next. No zone lies
// beyond an outer third, so a position that's past its middle counts as being there.
fn nearness_to(third: Third, position: F64, start: F64, length: F64) -> F64 {
  in_thirds = (3.0 * (position - start) / length).clamp(0.5, 2.5)
  max(1.0 - (in_thirds - (F64(third) + 0.5)).abs() / 1.5, 0.0)
}
