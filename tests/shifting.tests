import aim { Learner, Point }
import ./helpers { along_row, key, on_row, row, selected_at, tap_by_turns }

test "a boundary moves the way that a hand misses, for that hand alone" {
  var learner = Learner(row("ab"))
  tap_by_turns(edit learner, along_row([28.0, 68.0]), 60, :right)
  expect selected_at(learner, on_row(46.0), :right) == "a"
  expect selected_at(learner, on_row(49.0), :right) == "b"
  expect selected_at(learner, on_row(40.1), :left) == "b"
}

test "close calls move with the boundary" {
  var learner = Learner(row("ab"))
  tap_by_turns(edit learner, along_row([28.0, 68.0]), 60)
  expect learner.choose(on_row(47.5)).is_close
  expect not learner.choose(on_row(40.0)).is_close
}

test "boundaries in different parts of the screen move in different directions" {
  var learner = Learner(row("abcdefghij"))
  tap_by_turns(edit learner, along_row([28.0, 68.0, 332.0, 372.0]), 120)
  expect selected_at(learner, on_row(44.0)) == "a"
  expect selected_at(learner, on_row(356.0)) == "j"
}

test "a boundary between two keys that were never tapped follows their neighbors" {
  var learner = Learner(row("abcd"))
  tap_by_turns(edit learner, along_row([28.0, 148.0]), 60)
  expect selected_at(learner, on_row(84.0)) == "b"
}

test "a key that's tapped loosely takes room from one that's tapped precisely" {
  var learner = Learner(row("ab"))
  tap_by_turns(edit learner, along_row([5.0, 35.0, 60.0, 60.0]), 200)
  expect selected_at(learner, on_row(43.0)) == "a"
}

test "far from anything that was learned, boundaries stay where they're drawn" {
  var learner = Learner(row("ab") + [key("c", 400.0), key("d", 420.0, 40.0)])
  tap_by_turns(edit learner, along_row([28.0, 68.0]), 60)
  expect selected_at(learner, Point { x: 439.0, y: 39.0 }) == "c"
}

test "a protected center holds even where a neighbor has become likelier" {
  var learner = Learner(row("ab"))
  tap_by_turns(edit learner, along_row([39.0, 90.0]), 400)
  expect selected_at(learner, on_row(49.9)) == "a"

  choice = learner.choose(on_row(50.0))
  expect choice.selected?.id == "b" and not choice.is_close
  expect choice.runners_up[0].likelihood > 0.99
}

test "a disabled target's boundary is learned like any other" {
  var learner = Learner(row("ab"))
  tap_by_turns(edit learner, along_row([28.0, 68.0]), 60)
  learner.set_enabled("b", false)
  expect selected_at(learner, on_row(46.0)) == "a"
  expect selected_at(learner, on_row(49.0)) is none
}

test "a key that's used far more than its neighbor is no likelier for it" {
  var learner = Learner(row("ab"))

  // Both are tapped as loosely as a stranger would.
  tap_by_turns(edit learner, along_row([10.0, 30.0]), 1000)
  tap_by_turns(edit learner, along_row([50.0, 70.0]), each(0, 2, 20, 1000))
  choice = learner.choose(on_row(40.0))
  expect (choice.selected?.likelihood else 0.0).is_near(0.5, 0.01)
}
