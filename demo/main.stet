// A simulated typist, whose right thumb falls short of the keys on the left and overshoots the ones
// on the right. They notice most of their typos, and delete and retype them.

import aim { Learner, Point, Rect, Target }
import random { Rng }

const sentence = "the quick brown fox jumps over the lazy dog "
const key_size = 40.0

fn keyboard() -> List<Target> {
  var keys = List<Target>()
  for row, (letters, indent) in [("qwertyuiop", 0.0), ("asdfghjkl", 0.5), ("zxcvbnm", 1.5)] {
    for column, letter in letters.char_list() {
      keys.push(key("{letter}", indent + F64(column), row, 1.0))
    }
  }

  keys + [key(" ", 2.5, 3, 5.0)]
}

fn key(id: Str, column: F64, row: Int, width: F64) -> Target {
  x = column * key_size
  Target {
    id,
    bounds: Rect { x, y: F64(row) * key_size, width: width * key_size, height: key_size },
  }
}

type Typist { rng: Rng, now: Duration = 0s }

fn Typist.aim_at(edit self, bounds: Rect) -> Point {
  x = bounds.x + bounds.width / 2.0
  y = bounds.y + bounds.height / 2.0
  Point { x: x + (x - 160.0) * 0.06 + 7.0 * @rng.normal(), y: y + 11.0 + 7.0 * @rng.normal() }
}

// Returns whether the first try selected the key.
fn Typist.press(edit self, edit learner: Learner, wanted: Target) -> Bool {
  @now += 300ms
  tap = learner.tap(@aim_at(wanted.bounds), @now, :right)
  if tap.choice.selected?.id == wanted.id { return true }

  if @rng.chance(0.8) {
    @now += 700ms
    _ = learner.undo(tap.id, @now)
    @now += 400ms
    _ = learner.tap(@aim_at(wanted.bounds), @now, :right)
  }

  false
}

fn main() {
  keys = keyboard()
  presses = sentence.char_list().filter_map(letter => keys.first_where(key => key.id == "{letter}"))
  var learner = Learner(keys), typist = Typist { rng: random.new(1) }

  Console.print("Typos in each {presses.size * 5} letters:")
  Console.print("round  fixed keys  learning keys")
  for round in 1..=6 {
    var fixed_typos = 0, learning_typos = 0
    for _ in 0..5 {
      for wanted in presses {
        // A learner that has never been taught goes by the keys as they're drawn.
        var fixed = Learner(keys)
        if not typist.press(edit fixed, wanted) { fixed_typos += 1 }
        if not typist.press(edit learner, wanted) { learning_typos += 1 }
      }
    }

    Console.print("{column(round, 5)}{column(fixed_typos, 12)}{column(learning_typos, 15)}")
  }

  Console.print("\nWhat it learned, in pixels right of and below each key's middle:")
  for id in ["q", "e", "t", "u", "o"] {
    habit = learner.habit(id, :right)
    offset = "{habit.offset.x.to_fixed(1)}, {habit.offset.y.to_fixed(1)}"
    Console.print(
      "{id}: {offset.pad_start(10)}  from {habit.taps} taps ({habit.corrections} corrected)"
    )
  }
}

fn column(number: Int, width: Size) -> Text { "{number}".pad_start(width) }
