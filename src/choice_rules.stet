// The terms and lemmas for the claims about choosing. None of this is compiled.

part of choice

// What a choice guarantees, whatever has been learned.
pub spec fn is_safe(choice: Choice, layout: Layout, point: Point) -> Bool {
  choice.honors_centers(layout.places, point)
    and choice.names_only_enabled(layout.places)
    and choice.names_none_twice()
    and choice.is_in_order()
    and choice.selects_if_it_can(layout.places, point)
    and every place in layout.places {
      choice.names(place.target.id)
        == (place.target.is_enabled and layout.is_contender(place, point))
    }
}

// A tap is never given a target that's farther away than any reach that the tap is within.
pub spec fn names_nothing_far(choice: Choice, layout: Layout, point: Point) -> Bool {
  every named in layout.places {
    every other in layout.places {
      if choice.names(named.target.id) and other.reach.contains(point) {
        named.target.bounds.is_within(point, layout.margin_of(other))
      }
    }
  }
}

// A tap that's on any target goes to one that it's on. Outside the centers, that's the earliest.
pub spec fn goes_by_drawing(choice: Choice, places: [Place], point: Point) -> Bool {
  top = first_drawn_at(places, point) else return true
  if any place in places { place.center.contains(point) } {
    any place in places {
      place.target.bounds.is_drawn_at(point) and choice.goes_to(place)
    }
  } else {
    choice.goes_to(top)
  }
}

spec fn first_drawn_at(places: [Place], point: Point) -> Place? {
  places.filter(place => place.target.bounds.is_drawn_at(point)).first()
}

// If a tap is pinned to the top target under it, or only that one costs nothing, then going by cost
// is going by the drawing.
pub proof fn free_places_win(
  choice: Choice,
  layout: Layout,
  costs: [F64],
  pinned: Size?,
  point: Point,
) {
  spec contenders = layout.places.filter(place => layout.is_contender(place, point))

  require choice.honors_centers(layout.places, point)
  require favors_lowest_cost(choice, contenders, costs, pinned, point)
  require (every at: Int { is_on_top(contenders, at, point) == (pinned == at) })
    or (pinned is none and every at, cost in costs {
      if is_on_top(contenders, at, point) { cost == 0.0 } else { cost > 0.0 }
    })

  claim goes_by_drawing(choice, layout.places, point)

  drawn_places_contend(layout, point)
  if contenders.find_where(place => place.target.bounds.is_drawn_at(point)) is some(at) {
    prove is_on_top(contenders, at, point)
    prove pinned == at or (pinned is none and is_first_lowest(costs, at))
    prove identical(first_drawn_at(contenders, point), some(contenders[at]))
  }
}

// Outside the centers, the lowest cost wins unless the tap is pinned, and a tie goes to the earlier
// place.
pub spec fn favors_lowest_cost(
  choice: Choice,
  places: [Place],
  costs: [F64],
  pinned: Size?,
  point: Point,
) -> Bool {
  costs.size == places.size
    and if every place in places { not place.center.contains(point) } {
      every at, place in places {
        if pinned == at or (pinned is none and is_first_lowest(costs, at)) { choice.goes_to(place) }
      }
    }
}

// A NaN counts as higher than any number, so that some cost is always the first lowest.
pub spec fn is_first_lowest(costs: [F64], at: Int) -> Bool {
  opaque

  0 <= at < costs.size and every other, cost in costs {
    if cost.is_nan() {
      not costs[at].is_nan() or at <= other
    } else if other < at {
      costs[at] < cost
    } else {
      costs[at] <= cost
    }
  }
}

// A place that costs least still does if its own cost falls, or if the others' rise.
pub proof fn lowest_stays_lowest(before: [F64], after: [F64], at: Size) {
  require before.size == after.size and is_first_lowest(before, at)
  require every other, cost in before {
    (cost.is_nan() and after[other].is_nan())
      or if other == at { after[other] <= cost } else { after[other] >= cost }
  }

  claim is_first_lowest(after, at)
}

// A change of costs can only take a tap from a target that had the lowest cost and no longer does.
pub proof fn winner_stays(
  first: Choice,
  second: Choice,
  layout: Layout,
  before: [F64],
  after: [F64],
  pinned: Size?,
  point: Point,
  id: Text,
) {
  spec contenders = layout.places.filter(place => layout.is_contender(place, point))

  require is_safe(first, layout, point)
    and favors_lowest_cost(first, contenders, before, pinned, point)
  require is_safe(second, layout, point)
    and favors_lowest_cost(second, contenders, after, pinned, point)
  require if pinned is some(at) { at < contenders.size }
  require if cheapest(before) is some(at) and contenders[at].target.id == id {
    is_first_lowest(after, at)
  }

  claim if first.selects(id) { second.selects(id) }

  if not first.selects(id) { return }
  if contenders.find_where(place => place.center.contains(point)) is some(at) {
    prove first.goes_to(contenders[at]) and second.goes_to(contenders[at])
  } else if pinned is some(at) {
    prove first.goes_to(contenders[at]) and second.goes_to(contenders[at])
  } else if cheapest(before) is some(at) {
    // The first went by cost, so this is the target, and it costs least in the second too.
    prove first.goes_to(contenders[at]) and second.goes_to(contenders[at])
  }
}

spec fn Choice.goes_to(self, place: Place) -> Bool {
  if place.target.is_enabled { @selects(place.target.id) } else { @selected is none }
}

spec fn Choice.selects(self, id: Str) -> Bool { @selected is some(winner) and winner.id == id }

spec fn Choice.names(self, id: Str) -> Bool {
  @selects(id) or any rival in @runners_up { rival.id == id }
}

spec fn Choice.honors_centers(self, places: [Place], point: Point) -> Bool {
  every place in places {
    if place.center.contains(point) { @goes_to(place) and not @is_close }
  }
}

// Only a disabled target can keep a tap that's within reach from selecting anything.
spec fn Choice.selects_if_it_can(self, places: [Place], point: Point) -> Bool {
  @selected is not none
    or (every place in places { not place.reach.contains(point) })
    or any place in places { place.reach.contains(point) and not place.target.is_enabled }
}

spec fn Choice.is_in_order(self) -> Bool {
  every i, later in @runners_up {
    every j in 0..i { not @runners_up[j].likelihood < later.likelihood }
  }
}

spec fn Choice.names_none_twice(self) -> Bool {
  every i, a in @runners_up {
    not @selects(a.id) and every j, b in @runners_up { i == j or a.id != b.id }
  }
}

spec fn Choice.names_only_enabled(self, places: [Place]) -> Bool {
  (if @selected is some(winner) { is_enabled_in(places, winner.id) })
    and every rival in @runners_up { is_enabled_in(places, rival.id) }
}

spec fn is_enabled_in(places: [Place], id: Str) -> Bool {
  any place in places { place.target.id == id and place.target.is_enabled }
}
