// Simulated people on screens whose targets are all new at each tap. They undo nothing.

import aim { Learner, Point, Target }
import random { Rng }
import ./helpers { between, box, on_phone, one_off }

// One screen, the target that the person wants there, and where their tap lands.
data Trial { targets: List<Target>, wanted: Size, point: Point }

// The percentage of taps 501 to 1,000 that select the wrong target.
fn percent_wrong(edit learner: Learner, next_trial: fn(Int) -> Trial) -> F64 {
  var wrong = 0
  for number in 1..=1000 {
    Trial { targets, wanted, point } = next_trial(number)
    learner.set_layout(targets)
    tap = learner.tap(point, 4s * number, :right)
    if number > 500 and tap.choice.selected?.id != targets[wanted].id { wrong += 1 }
  }

  learner.settle(24h)
  F64(wrong) / 5.0
}

// Ten touching one-off targets, which are 44 high.
fn column(name: Str, x: F64, top: F64, width: F64) -> List<Target> {
  List.filled_by(10, at => one_off(box("{name}.{at}", x, top + 44.0 * F64(at), width, 44.0)))
}

fn landing_low(edit rng: Rng, number: Int) -> Trial {
  rows = column("row {number}", 0.0, between(edit rng, 100.0, 140.0), 360.0)
  wanted = 1 + rng.below(8)
  y = rows[wanted].bounds.y + 22.0 + 12.0 + 8.0 * rng.normal()
  Trial { targets: rows, wanted, point: Point { x: between(edit rng, 20.0, 340.0), y } }
}

// The rows as they're drawn would miss about 11%.
test "someone who lands low on a feed comes to miss under 4%, and their profile stays small" {
  set_time_limit(120s)
  var rng = random.new(each(0..5)), learner = on_phone([])
  expect percent_wrong(edit learner, number => landing_low(edit rng, number)) < 4.0
  expect not learner.save().contains("row") and learner.save().size < 1000
}

fn landing_inward(edit rng: Rng, number: Int) -> Trial {
  (third_top, offset) = if rng.chance(0.5) { (0.0, 10.0) } else { (480.0, -10.0) }
  left = between(edit rng, 0.0, 240.0)
  top = third_top + between(edit rng, 0.0, 120.0)
  buttons = List.filled_by(9, at => {
    one_off(box("{number}.{at}", left + 40.0 * F64(at % 3), top + 40.0 * F64(at / 3), 40.0, 40.0))
  })

  point = Point {
    x: left + 60.0 + offset + 7.0 * rng.normal(),
    y: top + 60.0 + offset + 7.0 * rng.normal(),
  }

  Trial { targets: buttons, wanted: 4, point }
}

// The buttons as they're drawn would miss about 15%.
test "someone who misses in opposite ways at the top and the bottom comes to miss under 5%" {
  set_time_limit(120s)
  var rng = random.new(each(0..5)), learner = on_phone([])
  expect percent_wrong(edit learner, number => landing_inward(edit rng, number)) < 5.0
}

fn aiming_true(edit rng: Rng, number: Int) -> Trial {
  top = between(edit rng, 100.0, 140.0)
  targets = column("row {number}", 0.0, top, 316.0) + column("star {number}", 316.0, top, 44.0)
  line = 1 + rng.below(8)
  y = targets[line].bounds.y + 22.0 + 7.0 * rng.normal()
  if rng.chance(0.25) {
    Trial { targets, wanted: 10 + line, point: Point { x: 338.0 + 7.0 * rng.normal(), y } }
  } else {
    Trial { targets, wanted: line, point: Point { x: between(edit rng, 10.0, 300.0), y } }
  }
}

test "someone who aims true at rows and the stars beside them misses under 2%" {
  set_time_limit(120s)
  var rng = random.new(each(0..5)), learner = on_phone([])
  expect percent_wrong(edit learner, number => aiming_true(edit rng, number)) < 2.0
}
