// Someone types a word, deletes all of it at once and types it again. What each tap meant is known
// here, so these tests need no model of the pairing.

import aim { Learner, TapId }
import random { Rng }
import ./helpers { on_row, row }

const letters = "abcd"

// `meant` counts from the left of the row. A tap may land on the key beside it.
data Stroke { meant: Int, x: F64, pause: Duration }

fn middle_x(key: Int) -> F64 { 20.0 + 40.0 * F64(key) }

// A word of up to six letters, whose earlier ones are often too old to undo.
fn any_word(edit rng: Rng) -> List<Stroke> {
  List.filled_by(rng.between(1, 6), _ => {
    meant = rng.below(letters.size)
    x = middle_x(meant) + F64(rng.between(-28, 28))
    Stroke { meant, x, pause: 400ms * rng.below(5) }
  })
}

// `rng` decides the order in which the undos are reported.
fn after_retyping(word: [Stroke], edit rng: Rng) -> Learner {
  var learner = Learner(row(letters)), ids = List<TapId>(), now = 0s
  for stroke in word {
    ids.push(learner.tap(on_row(stroke.x), now).id)
    now += stroke.pause
  }

  rng.shuffle(edit ids)
  for id in ids { _ = learner.undo(id, now) }
  for stroke in word {
    now += 200ms
    _ = learner.tap(on_row(middle_x(stroke.meant)), now)
  }

  learner.settle(1h)
  learner
}

test "a deleted tap is only ever put down to the key that it missed" (seed: u64) {
  var rng = random.new(seed)
  word = any_word(edit rng)
  learner = after_retyping(word, edit rng)
  for at, target in row(letters) {
    // Boundaries shift a little while the word is typed, so a tap near an edge may have missed too.
    misses = word.count(stroke => stroke.meant == at and (stroke.x - middle_x(at)).abs() > 10.0)
    expect learner.habit(target.id).corrections <= misses
  }
}

test "what a deletion teaches doesn't depend on the order that its undos are reported in" (
  seed: u64,
) {
  var rng = random.new(seed)
  word = any_word(edit rng)
  expect after_retyping(word, edit rng).save() == after_retyping(word, edit rng).save()
}
