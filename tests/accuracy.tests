// Long runs with simulated people, to see that learning helps and doesn't run away with itself.

import aim { Learner, Point, Rect, Target }
import random { Rng }
import ./helpers { key, keyboard, off_and_on_phone, selected_at }

// `correcting` is the chance that they undo and redo a miss.
data Person { offset: Point, spread: F64, correcting: F64 }

fn Person.aim_at(self, target: Target, edit rng: Rng) -> Point {
  Rect { x, y, width, height } = target.bounds

  // On a large target they aim anywhere in the middle part.
  slack_x = (width - 40.0) * (rng.float() - 0.5) * 0.7
  slack_y = (height - 40.0) * (rng.float() - 0.5) * 0.7
  Point {
    x: x + width / 2.0 + slack_x + @offset.x + @spread * rng.normal(),
    y: y + height / 2.0 + slack_y + @offset.y + @spread * rng.normal(),
  }
}

// The earlier targets are far more popular, so that the rare ones could be squeezed out.
fn Person.practice(self, edit learner: Learner, targets: [Target], edit rng: Rng) {
  popularity = List.filled_by(targets.size, at => 1.0 / F64(at + 1))
  for step in 0..4000 {
    now = 1s * step
    wanted = targets[rng.weighted(popularity) else panic("there are targets")]
    tap = learner.tap(@aim_at(wanted, edit rng), now)
    if tap.choice.selected?.id != wanted.id and rng.chance(@correcting) {
      _ = learner.undo(tap.id, now + 400ms)
      _ = learner.tap(@aim_at(wanted, edit rng), now + 800ms)
    }
  }
}

// Percentages of taps that miss, over all targets alike.
data Misses { before: F64, after: F64, ideal: F64 }

// The ideal is what the drawn keys would give if the person had no offset. Each test runs with
// zones and without.
fn misses(person: Person, targets: [Target]) -> Misses {
  fresh = Learner(targets)
  var rng = random.new(7), learner = off_and_on_phone(targets), before = 0, after = 0, ideal = 0
  person.practice(edit learner, targets, edit rng)
  for trial in 0..4000 {
    wanted = targets[trial % targets.size]
    point = person.aim_at(wanted, edit rng)
    centered = Point { x: point.x - person.offset.x, y: point.y - person.offset.y }
    if selected_at(fresh, point) != wanted.id { before += 1 }
    if selected_at(learner, point) != wanted.id { after += 1 }
    if selected_at(fresh, centered) != wanted.id { ideal += 1 }
  }

  Misses { before: F64(before) / 40.0, after: F64(after) / 40.0, ideal: F64(ideal) / 40.0 }
}

fn card_with_buttons() -> List<Target> {
  card = Target { id: "card", bounds: Rect { x: 0.0, y: 40.0, width: 300.0, height: 200.0 } }
  [card, key("back", 0.0), key("title", 40.0, 0.0, 180.0), key("share", 220.0), key("more", 260.0)]
}

test "someone who misses in one direction ends up nearly as accurate as if they didn't" {
  set_time_limit(120s)
  (x, y, spread) = each((8.0, 11.0, 8.0), (-16.0, 5.0, 6.0))
  person = Person { offset: Point { x, y }, spread, correcting: each(0.0, 0.9) }
  result = misses(person, each(keyboard(), card_with_buttons()))
  expect result.before > 10.0 and result.after < result.ideal + 1.0
}

// Accepted taps alone would teach this person's misses to the wrong keys.
test "corrections rescue someone who misses more often than they hit" {
  set_time_limit(120s)
  person = Person { offset: Point { x: 22.0, y: 0.0 }, spread: 4.0, correcting: 0.9 }
  result = misses(person, keyboard())
  expect result.before > 50.0 and result.after < 3.0
}

test "someone who aims true, and corrects most of their misses, is no worse off" {
  set_time_limit(120s)
  person = Person {
    offset: Point { x: 0.0, y: 0.0 },
    spread: each(4.0, 9.0, 14.0),
    correcting: 0.9,
  }

  result = misses(person, each(keyboard(), card_with_buttons()))
  expect result.after <= result.before
}

test "a sloppy typist who corrects nothing doesn't send the boundaries drifting" {
  set_time_limit(120s)
  person = Person { offset: Point { x: 0.0, y: 0.0 }, spread: 14.0, correcting: 0.0 }
  result = misses(person, keyboard())
  expect result.after < result.before * 1.1
}

// Ten touching rows, which have scrolled up by this much.
fn scrolled_list(scroll: F64) -> List<Target> {
  List.filled_by(10, at => {
    bounds = Rect { x: 0.0, y: 44.0 * F64(at) - scroll, width: 360.0, height: 44.0 }
    Target { id: "row {at}", bounds }
  })
}

// The rows as they're drawn would miss about 11%.
test "someone who lands low on a list that scrolls after each tap comes to miss under 3%" {
  set_time_limit(120s)
  var rng = random.new(each(0..5)), rows = scrolled_list(0.0), learner = Learner(rows), wrong = 0
  for number in 1..=1000 {
    wanted = rows[rng.between(1, 8)]
    point = Point {
      x: 20.0 + 320.0 * rng.float(),
      y: wanted.bounds.y + 22.0 + 12.0 + 8.0 * rng.normal(),
    }

    tap = learner.tap(point, 4s * number, :right)
    if number > 500 and tap.choice.selected?.id != wanted.id { wrong += 1 }
    rows = scrolled_list(40.0 * rng.float())
    learner.set_layout(rows)
  }

  expect F64(wrong) / 500.0 < 0.03
}
