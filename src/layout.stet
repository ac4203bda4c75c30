// The targets on a screen, and the parts of it that learning can't take from them or give to them.

part layout_rules

import ./geometry { Area, Point, Rect, wider_margin_holds }

pub data Target {
  id: Text,
  bounds: Rect,
  is_enabled: Bool = true,
  // Set this on a backspace key or an Undo button, so that a tap on it isn't taken for a redo.
  is_undo_key: Bool = false,
  // Set this on a target that won't be seen again, such as a row of a feed. Its taps still teach
  // its zone, but nothing is stored under its id.
  is_one_off: Bool = false,
}

pub type LayoutError =
  | bad_bounds(id: Text)
  | duplicate_id(id: Text)
  | centers_overlap(first: Text, second: Text)

LayoutError is Shown {
  fn text(self) -> Text {
    match self {
      :bad_bounds(id) => "target {id} needs a position within 1e9 of 0, and sides from 1e-6 to 1e9"
      :duplicate_id(id) => "two targets have the id {id}"
      :centers_overlap(first, second) => "the protected centers of {first} and {second} overlap"
    }
  }
}

// A tap in `center` always goes to this target, and one outside `reach` never does. `showing` has
// the parts of it that no earlier target is drawn over.
pub data Place { target: Target, center: Area, reach: Area, showing: List<Area> }

// Only what shows of a target counts. Otherwise it would tie with one that's drawn over it, and the
// faintest evidence would decide their whole overlap.
pub fn Place.distance_to(self, point: Point) -> F64 {
  // A target that's wholly hidden counts as a whole target farther away.
  bounds = @target.bounds
  if @showing.is_empty() {
    return bounds.area().distance_to(point) + bounds.shorter_side()
  }

  var nearest = F64.infinity()
  for piece in @showing { nearest = min(nearest, piece.distance_to(point)) }
  nearest
}

pub type Fraction = F64 where 0.0 < it < 1.0
pub type Reach = F64 where 0.0 <= it <= 4.0

// How far a target's reach goes past each of its edges, in the layout's units.
fn margin_for(target: Target, reach: Reach) -> F64 { reach * target.bounds.shorter_side() }

pub type Layout { pub readonly places: List<Place>, reach: Reach }
  claim are_distinct(@places)
  claim every place in @places { place.target.bounds.is_in_range() }
  claim every place in @places { place.reach.is_reach_of(place.target.bounds, @reach) }
  claim every place in @places { place.target.bounds.lies_between(place.center, place.reach) }

pub fn Layout.new(targets: [Target], protected_fraction: Fraction, reach: Reach) -> Layout {
  claim succeeds == is_usable(targets, protected_fraction)
  claim if succeeds { result.is_made_of(targets, protected_fraction, reach) }

  var places = List<Place>()
  for done, target in targets {
    invariant places.size == done
    invariant every at, place in places { place.is_made_of(targets[at], protected_fraction, reach) }
    invariant is_usable(targets[..done], protected_fraction)

    if not target.bounds.is_in_range() { fail LayoutError.bad_bounds(target.id) }
    center = target.bounds.middle(protected_fraction)
    for earlier in places {
      if earlier.target.id == target.id { fail LayoutError.duplicate_id(target.id) }

      // A tap in both centers would have to select both targets.
      if earlier.center.overlaps(center) {
        fail LayoutError.centers_overlap(earlier.target.id, target.id)
      }
    }

    showing = uncovered(target.bounds.area(), places)
    margin = margin_for(target, reach)
    places.push(Place { target, center, reach: target.bounds.grown(margin), showing })
  }

  Layout { places, reach }
}

fn uncovered(area: Area, above: [Place]) -> List<Area> {
  var parts: List<Area> = [area]
  for place in above {
    cover = place.target.bounds.area()
    if cover.cuts_into(area) { parts = parts.flat_map(piece => piece.without(cover)) }
  }

  parts
}

pub fn Layout.place(self, id: Str) -> read Place? {
  @places.first_where(place => place.target.id == id)
}

// The places that have a point within their reach, enabled or not.
pub fn Layout.in_reach(self, point: Point) -> List<Place> {
  claim are_distinct(result)
  claim identical(result, @places.filter(place => place.reach.contains(point)))

  @places.filter(place => place.reach.contains(point))
}

// The places that a tap may go to. Each has to have it within the shortest reach that it's in, so
// that a large target can't take it from far away.
pub fn Layout.contenders(self, point: Point) -> List<Place> {
  claim are_distinct(result)
  claim identical(result, @places.filter(place => @is_contender(place, point)))
  claim result.is_empty() == @places.all(place => not place.reach.contains(point))

  in_reach = @in_reach(point)
  smallest = in_reach.min_by(place => margin_for(place.target, @reach)) else return []
  shortest = margin_for(smallest.target, @reach)
  proof shortest_reach_decides(self, point, smallest)

  var contenders = take in_reach
  contenders.retain(place => place.target.bounds.grown(shortest).contains(point))
  contenders
}

pub data UnknownTarget { id: Text }

UnknownTarget is Shown {
  fn text(self) -> Text { "the layout has no target with the id {@id}" }
}

pub fn Layout.set_enabled(edit self, id: Str, is_enabled: Bool) {
  claim fails == (old @places).all(place => place.target.id != id)
  claim @differs_only_in_enabling(old self, id, is_enabled)

  at = @places.find_where(place => place.target.id == id) else fail UnknownTarget { id }
  @places[at].target.is_enabled = is_enabled
}
