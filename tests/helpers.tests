import aim { Hand, Learner, Point, Rect, Target }

pub fn key(id: Str, x: F64, y: F64 = 0.0, width: F64 = 40.0) -> Target {
  Target { id, bounds: Rect { x, y, width, height: 40.0 } }
}

// Keys of 40 by 40 in a row, whose middles are at x = 20, 60, 100 and so on.
pub fn row(letters: Str) -> List<Target> {
  List.filled_by(letters.size, at => key(letters[at..at + 1], 40.0 * F64(at)))
}

// A point halfway down the row.
pub fn on_row(x: F64) -> Point { Point { x, y: 20.0 } }

// Three staggered rows of letters, and a space bar.
pub fn keyboard() -> List<Target> {
  var keys = List<Target>()
  for line, (letters, indent) in [("qwertyuiop", 0.0), ("asdfghjkl", 20.0), ("zxcvbnm", 60.0)] {
    for letter in row(letters) {
      keys.push(key(letter.id, letter.bounds.x + indent, 40.0 * F64(line)))
    }
  }

  keys + [key("space", 100.0, 120.0, 200.0)]
}

pub fn selected_at(learner: Learner, point: Point, hand: Hand = :unknown) -> Text? {
  learner.choose(point, hand).selected?.id
}

// How many taps have taught each target in a row.
pub fn taught(learner: Learner, letters: Str) -> List<Int> {
  row(letters).map(target => learner.habit(target.id).taps)
}

// Taps each of these places on the row in turn, and lets all the taps be accepted.
pub fn practice(edit learner: Learner, xs: [F64], rounds: Int, hand: Hand = :unknown) {
  var now = 0s
  for _ in 0..rounds {
    for x in xs {
      _ = learner.tap(on_row(x), now, hand)
      now += 10s
    }
  }

  learner.settle(now)
}
