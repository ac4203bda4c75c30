# aim
Shifts the invisible boundaries between on-screen targets to suit one person's aim. Give it a layout, and report taps and undos. It works out which undone taps were misses, learns an offset and a spread for each target and hand, and says which target each new tap most likely meant. Until it has learned something, taps go to the targets as they're drawn.

## Using it
Add this folder to your project with `stet add FOLDER me/aim`.

```stet
import me/aim { Learner, Point, Rect, Target }

fn main() {
  var learner = Learner([
    Target { id: "reply", bounds: Rect { x: 0.0, y: 0.0, width: 40.0, height: 40.0 } },
    Target { id: "delete", bounds: Rect { x: 40.0, y: 0.0, width: 40.0, height: 40.0 } },
  ])

  // Someone aims at Reply, lands on Delete, undoes it and tries again.
  slip = Point { x: 41.0, y: 20.0 }
  tap = learner.tap(slip, 0s, :right)
  Console.print(tap.choice.selected?.id else "nothing")  // delete
  _ = learner.undo(tap.id, 1s)
  _ = learner.tap(Point { x: 35.0, y: 20.0 }, 2s, :right)

  // Once the second try can't be undone, both taps teach Reply.
  later = learner.tap(slip, 10s, :right)
  Console.print(later.choice.selected?.id else "nothing")  // reply
}
```

| Call | What it does |
|-|-|
| `Learner(targets, settings)` | Starts learning one person's aim at one layout. It fails if ids repeat, bounds are out of range or two protected centers overlap. |
| `tap(point, now, hand)` | Reports a tap. Returns its `id` and a `choice`, which has the `selected` target, the `runners_up` and `is_close`. Each target comes with a `likelihood`. |
| `undo(id, now)` | Reports that a tap was undone, and returns whether that was in time. |
| `choose(point, hand)` | Says what a tap would select, without learning from it. |
| `set_enabled(id, is_enabled)` | Enables or disables a target. |
| `settle(now)` | Learns from the taps that can no longer be undone. `tap` and `undo` do this too. |
| `habit(id, hand)` | Returns a target's learned `offset` and `spread`, and how many `taps` and `corrections` taught it. |
| `save()`, `load(saved)` | Turn what has been learned into JSON and back. Call `settle` before you save. |

- `now` is the time since any fixed moment, such as an input event's timestamp. The package reads no clock and no files.
- `hand` is `:left`, `:right` or, if you leave it out, `:unknown`.
- **Report every undo.** A miss that's left standing is taken to be what the person meant. If backspace or Undo is one of your targets, give it `is_undo_key: true`.
- Nothing is selected if a tap is out of reach of every target, or was meant for a disabled one.
- Keep a learner for each screen. When a layout moves or changes size, make a new learner and `load` the old one's `save()`.

| Setting | Default | Meaning |
|-|-|-|
| `protected_fraction` | 0.5 | How much of a target's width and height its protected center covers |
| `reach` | 0.75 | How far past its edges a target can be selected, as a multiple of its shorter side |
| `close_ratio` | 0.4 | A call is close if a runner-up is at least this fraction as likely as the winner |
| `undo_window` | 3s | How long a tap is held back in case it's undone |
| `redo_window` | 3s | How soon after an undo the next tap can be its correction |
| `memory` | 100 | How many taps a target remembers for each hand before older ones fade |

A tap takes about 4 µs among 36 targets, and 0.3 ms among 10,000. Checking a layout compares every pair of targets, which takes 0.1 s for 10,000.

demo/main.stet puts a simulated typist at a keyboard, and their typos fall from about 8% to under 1%. Build it with `stet build demo/main.stet -o tmp/demo`, and run `tmp/demo`.

## What's proved
- A tap in an enabled target's protected center selects that target, whatever has been learned or loaded.
- A disabled target is never returned, as the selection or as a runner-up. Nor is a target that the tap is out of reach of.
- A tap is recorded for at most one target, at most once, and only after its undo window has passed.
- A tap that's undone in time is never recorded for the target that it selected.

The proofs take each target's center and reach as the package computes them. That those have the sizes in the table above is only tested.

## What's only tested
- Which undone taps count as corrections, and that each waits until its redo is accepted, by examples and against a plain model.
- The offsets, spreads and likelihoods, the sharing among neighbors, the order of runners-up and the flag for close calls.
- That a new learner goes by the drawn edges, and that learning helps simulated people. It hasn't been tried on recordings of real ones.
- Saving and loading.

Layouts, settings and loaded profiles are checked at run time as they come in.
