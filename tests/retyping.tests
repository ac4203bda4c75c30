// Someone types a word, deletes all of it at once and types it again. What each tap meant is known
// here, so these tests need no model of the pairing.

import aim { Learner, TapId }
import random { Rng }
import ./helpers { on_row, row }

const letters = "abcd"

// `meant` counts from the left of the row. A tap may land on the key beside it.
data Press { meant: Int, x: F64, pause: Duration }

fn middle_of(key: Int) -> F64 { 20.0 + 40.0 * F64(key) }

// A word of up to six letters, whose earlier ones are often too old to undo.
fn any_word(edit rng: Rng) -> List<Press> {
  List.filled_by(rng.between(1, 6), _ => {
    meant = rng.below(letters.size)
    x = middle_of(meant) + F64(rng.between(-28, 28))
    Press { meant, x, pause: 400ms * rng.below(5) }
  })
}

// `rng` decides the order in which the undos are reported.
fn after_retyping(word: [Press], edit rng: Rng) -> Learner {
  var learner = Learner(row(letters)), ids = List<TapId>(), now = 0s
  for press in word {
    ids.push(learner.tap(on_row(press.x), now).id)
    now += press.pause
  }

  rng.shuffle(edit ids)
  for id in ids { _ = learner.undo(id, now) }
  for press in word {
    now += 200ms
    _ = learner.tap(on_row(middle_of(press.meant)), now)
  }

  learner.settle(1h)
  learner
}

test "a deleted tap is only ever put down to the key that it missed" (seed: u64) {
  var rng = random.new(seed)
  word = any_word(edit rng)
  learner = after_retyping(word, edit rng)
  for at, target in row(letters) {
    // Boundaries shift a little while the word is typed, so a tap near an edge may have missed too.
    misses = word.count(press => press.meant == at and (press.x - middle_of(at)).abs() > 10.0)
    expect learner.habit(target.id).corrections <= misses
  }
}

test "what a deletion teaches doesn't depend on the order that its undos are reported in" (
  seed: u64,
) {
  var rng = random.new(seed)
  word = any_word(edit rng)
  expect after_retyping(word, edit rng).save() == after_retyping(word, edit rng).save()
}
