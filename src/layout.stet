// The targets on a screen, and the parts of it that learning can't take from them or give to them.

import ./geometry { Area, Point, Rect, wider_margin_holds }

pub data Target {
  id: Text,
  bounds: Rect,
  is_enabled: Bool = true,
  // Set this on a backspace key or an Undo button, so that a tap on it isn't taken for a redo.
  is_undo_key: Bool = false,
  // Set this on a target that won't be seen again, such as a row of a feed. Its taps still teach
  // its zone, but nothing is stored under its id.
  is_one_off: Bool = false,
}

pub type LayoutError =
  | bad_bounds(id: Text)
  | duplicate_id(id: Text)
  | centers_overlap(first: Text, second: Text)

LayoutError is Shown {
  fn text(self) -> Text {
    match self {
      :bad_bounds(id) => "target {id} needs a position within 1e9 of 0, and sides from 1e-6 to 1e9"
      :duplicate_id(id) => "two targets have the id {id}"
      :centers_overlap(first, second) => "the protected centers of {first} and {second} overlap"
    }
  }
}

// A tap in `center` always goes to this target, and one outside `reach` never does. `showing` has
// the parts of it that no earlier target is drawn over.
pub data Place { target: Target, center: Area, reach: Area, showing: List<Area> }

// Only what shows of a target counts. Otherwise it would tie with one that's drawn over it, and the
// faintest evidence would decide their whole overlap.
pub fn Place.distance_to(self, point: Point) -> F64 {
  // A target that's wholly hidden counts as a whole target farther away.
  bounds = @target.bounds
  @showing.map(piece => piece.distance_to(point)).min()
    else (bounds.area().distance_to(point) + bounds.shorter_side())
}

pub type Fraction = F64 where 0.0 < it < 1.0
pub type Reach = F64 where 0.0 <= it <= 4.0

// How far a target's reach goes past each of its edges, in the layout's units.
fn margin_for(target: Target, reach: Reach) -> F64 { reach * target.bounds.shorter_side() }

pub type Layout { pub readonly places: List<Place>, reach: Reach }
  claim are_distinct(@places)
  claim every place in @places { place.target.bounds.is_in_range() }
  claim every place in @places { place.reach.is_reach_of(place.target.bounds, @reach) }
  claim every place in @places { place.target.bounds.lies_between(place.center, place.reach) }

// No two places share an id, or any point of their centers.
pub spec fn are_distinct(places: [Place]) -> Bool {
  every i, a in places {
    every j, b in places {
      i == j or (a.target.id != b.target.id and not a.center.overlaps(b.center))
    }
  }
}

// Whether this is the first of the places that's drawn at a point.
pub spec fn is_on_top(places: [Place], at: Int, point: Point) -> Bool {
  0 <= at < places.size
    and places[at].target.bounds.is_drawn_at(point)
    and every earlier in 0..at { not places[earlier].target.bounds.is_drawn_at(point) }
}

pub fn Layout.new(targets: [Target], protected_fraction: Fraction, reach: Reach) -> Layout {
  claim succeeds == is_usable(targets, protected_fraction)
  claim if succeeds { result.is_made_of(targets, protected_fraction, reach) }

  var places = List<Place>()
  for done, target in targets {
    invariant places.size == done
    invariant every at, place in places { place.is_made_of(targets[at], protected_fraction, reach) }
    invariant is_usable(targets[..done], protected_fraction)

    if not target.bounds.is_in_range() { fail LayoutError.bad_bounds(target.id) }
    center = target.bounds.middle(protected_fraction)
    for earlier in places {
      if earlier.target.id == target.id { fail LayoutError.duplicate_id(target.id) }

      // A tap in both centers would have to select both targets.
      if earlier.center.overlaps(center) {
        fail LayoutError.centers_overlap(earlier.target.id, target.id)
      }
    }

    showing = uncovered(target.bounds.area(), places)
    margin = margin_for(target, reach)
    places.push(Place { target, center, reach: target.bounds.grown(margin), showing })
  }

  Layout { places, reach }
}

fn uncovered(area: Area, above: [Place]) -> List<Area> {
  var parts: List<Area> = [area]
  for place in above {
    cover = place.target.bounds.area()
    if cover.cuts_into(area) { parts = parts.flat_map(piece => piece.without(cover)) }
  }

  parts
}

pub spec fn is_usable(targets: [Target], fraction: F64) -> Bool {
  every i, later in targets {
    later.bounds.is_in_range() and every j in 0..i {
      targets[j].id != later.id
        and not targets[j].bounds.middle(fraction).overlaps(later.bounds.middle(fraction))
    }
  }
}

pub spec fn Layout.is_made_of(self, targets: [Target], fraction: F64, reach: F64) -> Bool {
  identical(@reach, reach)
    and @places.size == targets.size
    and every at, place in @places { place.is_made_of(targets[at], fraction, reach) }
}

spec fn Place.is_made_of(self, target: Target, fraction: F64, reach: F64) -> Bool {
  identical(@target, target)
    and identical(@center, target.bounds.middle(fraction))
    and @center.is_center_of(target.bounds, fraction)
    and @reach.is_reach_of(target.bounds, reach)
}

pub fn Layout.place(self, id: Str) -> read Place? {
  @places.first_where(place => place.target.id == id)
}

// The places that have a point within their reach, enabled or not.
pub fn Layout.in_reach(self, point: Point) -> List<Place> {
  claim are_distinct(result)
  claim identical(result, @places.filter(place => place.reach.contains(point)))

  @places.filter(place => place.reach.contains(point))
}

// The places that a tap may go to. Each has to have it within the shortest reach that it's in, so
// that a large target can't take it from far away.
pub fn Layout.contenders(self, point: Point) -> List<Place> {
  claim are_distinct(result)
  claim identical(result, @places.filter(place => @is_contender(place, point)))
  claim result.is_empty() == @places.all(place => not place.reach.contains(point))

  in_reach = @in_reach(point)
  smallest = in_reach.min_by(place => margin_for(place.target, @reach)) else return []
  shortest = margin_for(smallest.target, @reach)
  proof shortest_reach_decides(self, point, smallest)

  var contenders = take in_reach
  contenders.retain(place => place.target.bounds.grown(shortest).contains(point))
  contenders
}

pub spec fn Layout.is_contender(self, place: Place, point: Point) -> Bool {
  place.reach.contains(point) and every other in @places {
    if other.reach.contains(point) { place.target.bounds.is_within(point, @margin_of(other)) }
  }
}

pub spec fn Layout.margin_of(self, place: Place) -> F64 {
  @reach * min(place.target.bounds.width, place.target.bounds.height)
}

// To be within the shortest reach is to be within them all, and the place that has it always is.
proof fn shortest_reach_decides(layout: Layout, point: Point, smallest: Place) {
  spec in_reach = layout.places.filter(place => place.reach.contains(point))
  spec shortest = layout.margin_of(smallest)

  require any place in in_reach { identical(place, smallest) }
  require every place in in_reach { shortest <= layout.margin_of(place) }

  claim smallest.target.bounds.grown(shortest).contains(point)
  claim identical(
    in_reach.filter(place => place.target.bounds.grown(shortest).contains(point)),
    layout.places.filter(place => layout.is_contender(place, point)),
  )

  prove smallest.reach.contains(point)
    and smallest.reach.is_reach_of(smallest.target.bounds, layout.reach)
  prove every place in layout.places {
    every other in layout.places {
      if other.reach.contains(point) and place.target.bounds.is_within(point, shortest) {
        place.target.bounds.is_within(point, layout.margin_of(other))
      }
    }
  } by {
    if other.reach.contains(point) {
      wider_margin_holds(place.target.bounds, point, shortest, layout.margin_of(other))
    }
  }

  prove every place in layout.places {
    layout.is_contender(place, point)
      == (place.reach.contains(point) and place.target.bounds.grown(shortest).contains(point))
  }

  filter_twice(
    layout.places,
    place => place.reach.contains(point),
    place => place.target.bounds.grown(shortest).contains(point),
    place => layout.is_contender(place, point),
  )
}

pub proof fn filter_twice(
  places: [Place],
  first: fn(Place) -> Bool,
  second: fn(Place) -> Bool,
  both: fn(Place) -> Bool,
) {
  require every place in places { both(place) == (first(place) and second(place)) }
  claim identical(places.filter(first).filter(second), places.filter(both))
}

pub data UnknownTarget { id: Text }

UnknownTarget is Shown {
  fn text(self) -> Text { "the layout has no target with the id {@id}" }
}

pub fn Layout.set_enabled(edit self, id: Str, is_enabled: Bool) {
  claim fails == (old @places).all(place => place.target.id != id)
  claim @differs_only_in_enabling(old self, id, is_enabled)

  at = @places.find_where(place => place.target.id == id) else fail UnknownTarget { id }
  @places[at].target.is_enabled = is_enabled
}

pub spec fn Layout.differs_only_in_enabling(
  self,
  before: Layout,
  id: Str,
  is_enabled: Bool,
) -> Bool {
  identical(@reach, before.reach)
    and @places.size == before.places.size
    and every at, was in before.places {
      identical(
        @places[at],
        if was.target.id == id {
          Place { ..was, target: Target { ..was.target, is_enabled } }
        } else {
          was
        },
      )
    }
}
