// The terms and lemmas for the claims about layouts. None of this is compiled.

part of layout

// No two places share an id, or any point of their centers.
pub spec fn are_distinct(places: [Place]) -> Bool {
  every i, a in places {
    every j, b in places {
      i == j or (a.target.id != b.target.id and not a.center.overlaps(b.center))
    }
  }
}

// Whether this is the first of the places that's drawn at a point.
pub spec fn is_on_top(places: [Place], at: Int, point: Point) -> Bool {
  0 <= at < places.size
    and places[at].target.bounds.is_drawn_at(point)
    and every earlier in 0..at { not places[earlier].target.bounds.is_drawn_at(point) }
}

pub spec fn is_usable(targets: [Target], fraction: F64) -> Bool {
  every i, later in targets {
    later.bounds.is_in_range() and every j in 0..i {
      targets[j].id != later.id
        and not targets[j].bounds.middle(fraction).overlaps(later.bounds.middle(fraction))
    }
  }
}

pub spec fn Layout.is_made_of(self, targets: [Target], fraction: F64, reach: F64) -> Bool {
  identical(@reach, reach)
    and @places.size == targets.size
    and every at, place in @places { place.is_made_of(targets[at], fraction, reach) }
}

spec fn Place.is_made_of(self, target: Target, fraction: F64, reach: F64) -> Bool {
  identical(@target, target)
    and identical(@center, target.bounds.middle(fraction))
    and @center.is_center_of(target.bounds, fraction)
    and @reach.is_reach_of(target.bounds, reach)
}

pub spec fn Layout.differs_only_in_enabling(
  self,
  before: Layout,
  id: Str,
  is_enabled: Bool,
) -> Bool {
  identical(@reach, before.reach)
    and @places.size == before.places.size
    and every at, was in before.places {
      identical(
        @places[at],
        if was.target.id == id {
          Place { ..was, target: Target { ..was.target, is_enabled } }
        } else {
          was
        },
      )
    }
}

pub spec fn Layout.is_contender(self, place: Place, point: Point) -> Bool {
  place.reach.contains(point) and every other in @places {
    if other.reach.contains(point) { place.target.bounds.is_within(point, @margin_of(other)) }
  }
}

pub spec fn Layout.margin_of(self, place: Place) -> F64 {
  @reach * min(place.target.bounds.width, place.target.bounds.height)
}

// To be within the shortest reach is to be within them all, and the place that has it always is.
proof fn shortest_reach_decides(layout: Layout, point: Point, smallest: Place) {
  spec in_reach = layout.places.filter(place => place.reach.contains(point))
  spec shortest = layout.margin_of(smallest)

  require any place in in_reach { identical(place, smallest) }
  require every place in in_reach { shortest <= layout.margin_of(place) }

  claim smallest.target.bounds.grown(shortest).contains(point)
  claim identical(
    in_reach.filter(place => place.target.bounds.grown(shortest).contains(point)),
    layout.places.filter(place => layout.is_contender(place, point)),
  )

  prove smallest.reach.contains(point)
    and smallest.reach.is_reach_of(smallest.target.bounds, layout.reach)
  prove every place in layout.places {
    every other in layout.places {
      if other.reach.contains(point) and place.target.bounds.is_within(point, shortest) {
        place.target.bounds.is_within(point, layout.margin_of(other))
      }
    }
  } by {
    if other.reach.contains(point) {
      wider_margin_holds(place.target.bounds, point, shortest, layout.margin_of(other))
    }
  }

  prove every place in layout.places {
    layout.is_contender(place, point)
      == (place.reach.contains(point) and place.target.bounds.grown(shortest).contains(point))
  }

  filter_twice(
    layout.places,
    place => place.reach.contains(point),
    place => place.target.bounds.grown(shortest).contains(point),
    place => layout.is_contender(place, point),
  )
}

// A place always contends for a tap that it's drawn under.
pub proof fn drawn_places_contend(layout: Layout, point: Point) {
  claim every place in layout.places {
    if place.target.bounds.is_drawn_at(point) { layout.is_contender(place, point) }
  }

  claim identical(
    layout.places
      .filter(place => layout.is_contender(place, point))
      .filter(place => place.target.bounds.is_drawn_at(point)),
    layout.places.filter(place => place.target.bounds.is_drawn_at(point)),
  )

  prove every place in layout.places {
    every other in layout.places {
      if place.target.bounds.is_drawn_at(point) {
        place.target.bounds.is_within(point, layout.margin_of(other))
      }
    }
  } by {
    wider_margin_holds(place.target.bounds, point, 0.0, layout.margin_of(other))
  }

  filter_twice(
    layout.places,
    place => layout.is_contender(place, point),
    place => place.target.bounds.is_drawn_at(point),
    place => place.target.bounds.is_drawn_at(point),
  )
}

proof fn filter_twice(
  places: [Place],
  first: fn(Place) -> Bool,
  second: fn(Place) -> Bool,
  both: fn(Place) -> Bool,
) {
  require every place in places { both(place) == (first(place) and second(place)) }
  claim identical(places.filter(first).filter(second), places.filter(both))
}
