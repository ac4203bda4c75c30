// Decides what a tap selects, given its contenders and what each of them costs.

part choice_rules

import ./geometry { Point }
import ./layout { Layout, Place, are_distinct, drawn_places_contend, is_on_top }

// The likelihoods of all a tap's contenders, enabled or not, add up to 1.
pub data Candidate { id: Text, likelihood: F64 }

pub data Choice {
  // This is none if no target is within reach, or if the tap was meant for a disabled one.
  selected: Candidate?,
  // The other enabled contenders, with the likeliest first.
  runners_up: List<Candidate>,
  // Whether the first runner-up is nearly as likely, or likelier. A tap in a protected center is
  // never close.
  is_close: Bool,
}

// A protected center wins first, then the place that the tap is `pinned` to, then the lowest cost.
pub fn decide(
  contenders: [Place],
  costs: [F64],
  pinned: Size?,
  point: Point,
  close_ratio: F64,
) -> Choice {
  require costs.size == contenders.size
  require if pinned is some(at) { at < contenders.size }
  proved require are_distinct(contenders)

  claim result.honors_centers(contenders, point)
  claim result.names_only_enabled(contenders)
  claim favors_lowest_cost(result, contenders, costs, pinned, point)
  claim result.names_none_twice()
  claim result.is_in_order()
  claim every place in contenders {
    if place.target.is_enabled { result.names(place.target.id) }
  }

  claim if not contenders.is_empty() and contenders.all(place => place.target.is_enabled) {
    result.selected is not none
  }

  protected = contenders.find_where(place => place.center.contains(point))
  winner = protected
    else pinned
    else cheapest(costs)
    else return Choice { selected: none, runners_up: [], is_close: false }

  likelihoods = likelihoods_of(costs)
  var selected: Candidate? = none, runners_up = List<Candidate>()
  for at, place in contenders {
    invariant (selected is not none) == (winner < at and contenders[winner].target.is_enabled)
    invariant if selected is some(found) { found.id == contenders[winner].target.id }
    invariant every rival in runners_up {
      any seen in 0..at { seen != winner and contenders[seen].target.id == rival.id }
    }

    invariant every i, a in runners_up {
      every j, b in runners_up { i == j or a.id != b.id }
    }

    invariant every seen in 0..at {
      if seen != winner and contenders[seen].target.is_enabled {
        any rival in runners_up { rival.id == contenders[seen].target.id }
      }
    }

    if not place.target.is_enabled { continue }
    candidate = Candidate { id: place.target.id, likelihood: likelihoods[at] }
    if at == winner { selected = candidate } else { runners_up.push(candidate) }
  }

  runners_up.sort_by(candidate => -candidate.likelihood)
  is_close = protected is none
    and runners_up.any(rival => rival.likelihood >= close_ratio * likelihoods[winner])

  Choice { selected, runners_up, is_close }
}

pub fn cheapest(costs: [F64]) -> Size? {
  claim (result is none) == costs.is_empty()
  claim if result is some(at) { at < costs.size and is_first_lowest(costs, at) }
  claim every at: Int {
    if is_first_lowest(costs, at) { result == at }
  }

  costs.find_min_by(cost => cost)
}

fn likelihoods_of(costs: [F64]) -> List<F64> {
  // Measuring from the lowest cost makes one weight 1, so they can't all round to 0.
  lowest = costs.min() else return []
  weights = costs.map(cost => (lowest - cost).exp())
  total = weights.sum()
  weights.map(weight => weight / total)
}
