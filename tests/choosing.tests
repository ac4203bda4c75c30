import aim { Learner, Point, Rect, Settings, Target }
import random
import ./helpers { is_on, key, keyboard, on_row, row, scattered, selected_at }

test "a new learner selects the key that a tap is drawn on, even in its corners" {
  keys = keyboard()
  learner = Learner(keys)
  for target in keys {
    Rect { x, y, width, height } = target.bounds
    for across in [0.001, 0.1, 0.5, 0.9, 0.999] {
      for down in [0.001, 0.1, 0.5, 0.9, 0.999] {
        point = Point { x: x + across * width, y: y + down * height }
        expect selected_at(learner, point) == target.id
      }
    }
  }
}

test "a new learner goes by the drawn edges of any layout, on them and a hair to each side" (
  seed: u64,
) {
  var rng = random.new(seed)
  targets = scattered(edit rng, Settings { protected_fraction: 0.01 })
  learner = Learner(targets, Settings { protected_fraction: 0.01 })
  for target in targets {
    Rect { x, y, width, height } = target.bounds
    for across in around([x, x + width, x + 1.0]) {
      for down in around([y, y + height, y + 1.0]) {
        point = Point { x: across, y: down }
        if targets.any(other => is_on(other, point, inset: 0.49)) { continue }
        top = targets.first_where(other => is_on(other, point)) else continue
        expect selected_at(learner, point) == if top.is_enabled { top.id } else { none }
      }
    }
  }
}

// Each of these numbers, and the floats that are next to it.
fn around(edges: [F64]) -> List<F64> {
  edges.flat_map(edge => [edge.nextafter(-1e9), edge, edge.nextafter(1e9)])
}

test "a tap that's too near an edge for its distance to be squared is still on its own side" {
  learner = Learner([key("a", -40.0), key("b", 0.0)])
  expect selected_at(learner, on_row(each(1e-200, 5e-324))) == "b"
}

test "a gap is split down its middle, whatever the sizes on each side" {
  card = Target { id: "card", bounds: Rect { x: 50.0, y: 0.0, width: 300.0, height: 200.0 } }
  learner = Learner([key("a", 0.0), card])
  expect selected_at(learner, on_row(44.9)) == "a"
  expect selected_at(learner, on_row(45.1)) == "card"
}

test "where targets overlap, the earlier one wins" {
  expect selected_at(Learner([key("a", 0.0), key("b", 30.0)]), on_row(38.0)) == "a"
  expect selected_at(Learner([key("b", 30.0), key("a", 0.0)]), on_row(32.0)) == "b"
}

test "a protected center wins over an earlier target that overlaps it" {
  expect selected_at(Learner([key("a", 0.0), key("b", 25.0)]), on_row(38.0)) == "b"
}

test "a tap out of reach selects nothing" {
  expect selected_at(Learner(row("a")), on_row(70.0)) == "a"
  expect selected_at(Learner(row("a")), on_row(70.1)) is none
  expect selected_at(Learner(row("a"), Settings { reach: 0.0 }), on_row(40.1)) is none
  expect selected_at(Learner(row("a")), on_row(each(F64.nan(), F64.infinity(), -1e300))) is none
  expect selected_at(Learner([]), on_row(20.0)) is none
}

test "runners-up come likeliest first, and the likelihoods add up to 1" {
  choice = Learner(keyboard()).choose(Point { x: 72.0, y: 36.0 })
  selected = choice.selected else panic("nothing was selected")
  expect selected.id == "w"
  expect choice.runners_up.map(candidate => candidate.id) == ["s", "e", "a", "d"]
  total = selected.likelihood + choice.runners_up.sum(candidate => candidate.likelihood)
  expect total.is_near(1.0, 1e-12)
}

test "a call is close only near a boundary" {
  learner = Learner(row("ab"))
  expect learner.choose(on_row(each(38.0, 40.0, 42.0))).is_close
  expect not learner.choose(on_row(each(0.0, 20.0, 37.0, 43.0))).is_close
  expect Learner(row("ab"), Settings { close_ratio: 0.1 }).choose(on_row(37.0)).is_close
}

test "a tap in a protected center is never close" {
  learner = Learner(row("ab"), Settings { protected_fraction: 0.99 })
  expect not learner.choose(on_row(39.5)).is_close
}

test "a tap on a disabled target selects nothing, until it's enabled again" {
  var learner = Learner(row("ab"))
  learner.set_enabled("a", false)
  expect selected_at(learner, on_row(each(20.0, 39.0))) is none
  expect learner.choose(on_row(39.0)).runners_up.map(candidate => candidate.id) == ["b"]
  expect learner.choose(on_row(41.0)).runners_up.is_empty()
  expect not learner.choose(on_row(41.0)).is_close

  learner.set_enabled("a", true)
  expect selected_at(learner, on_row(39.0)) == "a"
}
