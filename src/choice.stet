// Decides what a tap selects, given the targets near it and what each of them costs.

import ./geometry { Point }
import ./layout { Layout, Place, are_distinct }

// The likelihoods of all the targets within reach of a tap, enabled or not, add up to 1.
pub data Candidate { id: Text, likelihood: F64 }

pub data Choice {
  // This is none if no target is within reach, or if the tap was meant for a disabled one.
  selected: Candidate?,
  // The other enabled targets within reach, with the likeliest first.
  runners_up: List<Candidate>,
  // Whether the first runner-up is nearly as likely. A tap in a protected center is never close.
  is_close: Bool,
}

pub fn decide(nearby: [Place], costs: [F64], point: Point, close_ratio: F64) -> Choice {
  require costs.size == nearby.size
  proved require are_distinct(nearby)

  claim result.honors_centers(nearby, point)
  claim result.names_only_enabled(nearby)
  claim favors_lowest_cost(result, nearby, costs, point)
  claim result.names_none_twice()
  claim result.is_in_order()
  claim every place in nearby {
    if place.target.is_enabled { result.names(place.target.id) }
  }

  claim if not nearby.is_empty() and nearby.all(place => place.target.is_enabled) {
    result.selected is not none
  }

  protected = nearby.find_where(place => place.center.contains(point))
  winner = protected
    else costs.find_min_by(cost => cost)
    else return Choice { selected: none, runners_up: [], is_close: false }

  likelihoods = likelihoods_of(costs)
  var selected: Candidate? = none, runners_up = List<Candidate>()
  for at, place in nearby {
    invariant (selected is not none) == (winner < at and nearby[winner].target.is_enabled)
    invariant if selected is some(found) { found.id == nearby[winner].target.id }
    invariant every rival in runners_up {
      any seen in 0..at { seen != winner and nearby[seen].target.id == rival.id }
    }

    invariant every i, a in runners_up {
      every j, b in runners_up { i == j or a.id != b.id }
    }

    invariant every seen in 0..at {
      if seen != winner and nearby[seen].target.is_enabled {
        any rival in runners_up { rival.id == nearby[seen].target.id }
      }
    }

    if not place.target.is_enabled { continue }
    candidate = Candidate { id: place.target.id, likelihood: likelihoods[at] }
    if at == winner { selected = candidate } else { runners_up.push(candidate) }
  }

  runners_up.sort_by(candidate => -candidate.likelihood)
  is_close = protected is none
    and runners_up.any(rival => rival.likelihood >= close_ratio * likelihoods[winner])

  Choice { selected, runners_up, is_close }
}

fn likelihoods_of(costs: [F64]) -> List<F64> {
  // Measuring from the lowest cost makes one weight 1, so they can't all round to 0.
  lowest = costs.min() else return []
  weights = costs.map(cost => (lowest - cost).exp())
  total = weights.sum()
  weights.map(weight => weight / total)
}

// The claims are written in terms of these definitions, which are never compiled.

// What a choice guarantees, whatever has been learned.
pub spec fn is_safe(choice: Choice, layout: Layout, point: Point) -> Bool {
  choice.honors_centers(layout.places, point)
    and choice.names_only_enabled(layout.places)
    and choice.names_none_twice()
    and choice.is_in_order()
    and choice.selects_if_it_can(layout.places, point)
    and every place in layout.places {
      choice.names(place.target.id) == (place.target.is_enabled and place.reach.contains(point))
    }
}

// A tap that's on any target goes to one that it's on. Outside the centers, that's the earliest.
pub spec fn goes_by_drawing(choice: Choice, places: [Place], point: Point) -> Bool {
  top = first_drawn_at(places, point) else return true
  if any place in places { place.center.contains(point) } {
    any place in places {
      place.target.bounds.is_drawn_at(point) and choice.goes_to(place)
    }
  } else {
    choice.goes_to(top)
  }
}

spec fn first_drawn_at(places: [Place], point: Point) -> Place? {
  places.filter(place => place.target.bounds.is_drawn_at(point)).first()
}

// If only the targets that a tap is on cost nothing, then going by cost is going by the drawing.
pub proof fn free_places_win(choice: Choice, layout: Layout, costs: [F64], point: Point) {
  spec nearby = layout.places.filter(place => place.reach.contains(point))

  require choice.honors_centers(layout.places, point)
  require favors_lowest_cost(choice, nearby, costs, point)
  require every at, place in nearby {
    if place.target.bounds.is_drawn_at(point) { costs[at] == 0.0 } else { costs[at] > 0.0 }
  }

  claim goes_by_drawing(choice, layout.places, point)

  reach_keeps_first_drawn(layout.places, point)
  if nearby.find_where(place => place.target.bounds.is_drawn_at(point)) is some(at) {
    prove is_first_lowest(costs, at)
    prove identical(first_drawn_at(nearby, point), some(nearby[at]))
  }
}

proof fn reach_keeps_first_drawn(places: [Place], point: Point) {
  require every place in places { place.target.bounds.lies_between(place.center, place.reach) }
  claim identical(
    places
      .filter(place => place.reach.contains(point))
      .filter(place => place.target.bounds.is_drawn_at(point)),
    places.filter(place => place.target.bounds.is_drawn_at(point)),
  )
}

// Outside the centers, the lowest cost wins, and a tie goes to the earlier place.
pub spec fn favors_lowest_cost(
  choice: Choice,
  places: [Place],
  costs: [F64],
  point: Point,
) -> Bool {
  costs.size == places.size
    and if every place in places { not place.center.contains(point) } {
      every at, place in places {
        if is_first_lowest(costs, at) { choice.goes_to(place) }
      }
    }
}

spec fn is_first_lowest(costs: [F64], at: Int) -> Bool {
  0 <= at < costs.size and every other, cost in costs {
    if other < at { costs[at] < cost } else { costs[at] <= cost }
  }
}

spec fn Choice.goes_to(self, place: Place) -> Bool {
  if place.target.is_enabled { @selects(place.target.id) } else { @selected is none }
}

spec fn Choice.selects(self, id: Str) -> Bool { @selected is some(winner) and winner.id == id }

spec fn Choice.names(self, id: Str) -> Bool {
  @selects(id) or any rival in @runners_up { rival.id == id }
}

spec fn Choice.honors_centers(self, places: [Place], point: Point) -> Bool {
  every place in places {
    if place.center.contains(point) { @goes_to(place) and not @is_close }
  }
}

// Only a disabled target can keep a tap that's within reach from selecting anything.
spec fn Choice.selects_if_it_can(self, places: [Place], point: Point) -> Bool {
  @selected is not none
    or (every place in places { not place.reach.contains(point) })
    or any place in places { place.reach.contains(point) and not place.target.is_enabled }
}

spec fn Choice.is_in_order(self) -> Bool {
  every i, later in @runners_up {
    every j in 0..i { not @runners_up[j].likelihood < later.likelihood }
  }
}

spec fn Choice.names_none_twice(self) -> Bool {
  every i, a in @runners_up {
    not @selects(a.id) and every j, b in @runners_up { i == j or a.id != b.id }
  }
}

spec fn Choice.names_only_enabled(self, places: [Place]) -> Bool {
  (if @selected is some(winner) { is_enabled_in(places, winner.id) })
    and every rival in @runners_up { is_enabled_in(places, rival.id) }
}

spec fn is_enabled_in(places: [Place], id: Str) -> Bool {
  any place in places { place.target.id == id and place.target.is_enabled }
}
