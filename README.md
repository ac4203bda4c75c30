# aim
People tend to miss buttons and keys in the same direction each time. This Stet package learns how one person misses, and shifts the invisible boundaries between on-screen targets so that their taps select what they meant. It suits keyboards, toolbars, lists and feeds.

You give it your targets, and report each tap and each undo. It tells you which target a tap most likely meant. It learns from the taps that are left standing, and from those that are quickly undone and redone on another target, which are called *corrections*. Until it has learned something, taps go to the targets as they're drawn.

## Getting started
In your own Stet project, run `stet add FOLDER me/aim`, where FOLDER is the path of this folder. Then save this program as src/main.stet, and run it with `stet run src/main.stet`.

```stet
import me/aim { Learner, Point, Rect, Target }

fn main() {
  var learner = Learner([
    Target { id: "reply", bounds: Rect { x: 0.0, y: 0.0, width: 40.0, height: 40.0 } },
    Target { id: "delete", bounds: Rect { x: 40.0, y: 0.0, width: 40.0, height: 40.0 } },
  ])

  // Someone aims at Reply, lands on Delete, undoes it and tries again.
  slip = Point { x: 41.0, y: 20.0 }
  tap = learner.tap(slip, 0s, :right)
  Console.print(tap.choice.selected?.id else "nothing")  // delete
  _ = learner.undo(tap.id, 1s)
  _ = learner.tap(Point { x: 35.0, y: 20.0 }, 2s, :right)

  // The screen scrolls, and both targets move down.
  learner.set_layout([
    Target { id: "reply", bounds: Rect { x: 0.0, y: 100.0, width: 40.0, height: 40.0 } },
    Target { id: "delete", bounds: Rect { x: 40.0, y: 100.0, width: 40.0, height: 40.0 } },
  ])

  // Once the second try can't be undone, both taps teach Reply, so the same slip now selects it.
  later = learner.tap(Point { x: 41.0, y: 120.0 }, 10s, :right)
  Console.print(later.choice.selected?.id else "nothing")  // reply
}
```

It prints `delete` and then `reply`, since one correction was enough to move the boundary a little.

Your own program needs to do four things:
1. Keep one `Learner` for each person, and call `set_layout` whenever targets move, change size, come or go.
2. Pass each tap to `tap`, and act on the target that it selects.
3. **Report every undo**, since a miss that's left standing is taken to be what the person meant. If backspace or Undo is one of your targets, give it `is_undo_key: true`.
4. To keep what has been learned, call `settle` and then `save`. Give that text to `load` the next time.

For a longer example, demo/main.stet puts a simulated typist at a keyboard, and their typos fall from about 8% to under 1%. In this folder, build it with `stet build demo/main.stet -o tmp/demo`, and run `tmp/demo`.

The next sections explain [how it works](#how-it-works), [the calls and settings](#calls-and-settings), [hints](#hints) and [feeds](#feeds-and-new-targets). Read [the limits](#limits) before you ship. The last two say [what's proved](#whats-proved) and [what's only tested](#whats-only-tested).

## How it works
Each target has a *protected center*, where a tap always goes to that target. It also has a *reach*, which goes some way past its edges, and it can't be selected from beyond that.

A tap may be within the reach of several targets, enabled or not. Its *contenders* are those that would still have it within reach if theirs were as short as the shortest of those reaches. It can only select or list its contenders, so a large target can't take a tap that's at a small one from far away. Nothing is selected if a tap is out of reach of every target, or was meant for a disabled one.

For each target and hand, the learner keeps an *offset*, which is where taps land on average, and a *spread*, which is how widely they scatter. Targets also borrow from their neighbors. A boundary starts where it's drawn, and then moves in these ways:
- It moves the way that the person misses. Once the targets on both sides have taps of their own, it also goes by how tightly each is tapped, and how large it is.
- Where someone presses along a row doesn't move its top and bottom edges, and the same goes for a column's sides. Someone who lands low is helped all along the row.
- Corrections to a target put its edges back where they're drawn. They can also win it a spot that's drawn on a neighbor.

## Calls and settings
| Call | What it does |
|-|-|
| `Learner(targets, settings)` | It starts learning one person's aim at a layout. It fails if ids repeat, bounds are out of range or two protected centers overlap. |
| `tap(point, now, hand, hint)` | It reports a tap, and returns its `id` and a `choice`. That has the `selected` target, the `runners_up` and `is_close`, which flags a close call. Each target comes with a `likelihood`. |
| `undo(id, now)` | It reports that a tap was undone, and returns whether that was in time. |
| `choose(point, hand, hint)` | It says what a tap would select, without learning from it. |
| `set_layout(targets)` | It replaces the targets, which are enabled as the list says. It fails as `Learner` does, and then changes nothing. |
| `set_screen(bounds)` | It gives the screen's bounds, in the layout's units, so that its [zones](#feeds-and-new-targets) can learn. It refuses bounds that a target couldn't have, and then changes nothing. |
| `set_enabled(id, is_enabled)` | It enables or disables a target. |
| `settle(now)` | It learns from the taps that can no longer be undone. `tap` and `undo` do this too. |
| `habit(id, hand)` | It returns a target's learned `offset` and `spread`, and how many `taps` and `corrections` taught it. The offset and spread include its neighbors and zones, and the counts don't. |
| `zone_habit(point, hand)` | It returns how many `taps` have taught the zone at a point, and their mean `offset`, which is 0 in a direction that none has taught. It fails if there's no screen. |
| `save()` | It returns the *profile*, which is all that has been learned, as JSON. That has the zones, but not the screen or the taps that haven't been settled. |
| `load(saved)` | It replaces the profile with a saved one. That's matched by target id, and scales with each target's size. Ids that the layout lacks are kept for the next save. |

- `now` is the time since any fixed moment, such as an input event's timestamp. The package reads no clock and no files.
- `hand` is `:left`, `:right` or, if you leave it out, `:unknown`.
- `hint` is optional, and lists the ids of the targets that you [expect](#hints).
- Targets are the same if their ids are, so give different targets different ids, even on different screens. A tap's `id` only means something to the learner that gave it out.
- Where targets overlap, list the topmost first.
- `set_layout` keeps all that has been learned, even for ids that the list lacks, and earlier taps can still be undone. A tap teaches where it landed on its target as that was at the time.
- If one action undoes several taps, as deleting a word does, report them all with the same `now`, in any order. Otherwise the next tap is taken to replace the one that you reported last.

The settings are optional, and you can give just those that you change, as in `Settings { undo_window: 5s }`.

| Setting | Default | Meaning |
|-|-|-|
| `protected_fraction` | 0.5 | How much of a target's width and height its protected center covers |
| `reach` | 0.75 | How far past its edges a target can be selected, as a multiple of its shorter side |
| `close_ratio` | 0.4 | A call is close if a runner-up is at least this fraction as likely as the winner |
| `undo_window` | 3s | How long a tap is held back in case it's undone |
| `redo_window` | 3s | How soon after an undo the next tap can be its correction |
| `memory` | 100 | How many taps a target or a zone remembers for each hand before older ones fade |

## Hints
If you know which targets are likely to come next, give their ids to `tap` or `choose`. Each then counts as five times as likely, so a tap just over its edge selects it.

```stet
import me/aim { Learner, Point, Rect, Target }

fn key(id: Str, x: F64) -> Target {
  Target { id, bounds: Rect { x, y: 0.0, width: 40.0, height: 40.0 } }
}

fn main() {
  var learner = Learner([key("u", 0.0), key("i", 40.0)])

  // A hint can move a tap off the key that it's drawn on once this hand has taught something.
  _ = learner.tap(Point { x: 20.0, y: 20.0 }, 0s, :right)
  _ = learner.tap(Point { x: 60.0, y: 20.0 }, 1s, :right)
  learner.settle(10s)

  // This is just over the edge of U.
  point = Point { x: 41.0, y: 20.0 }
  Console.print(learner.choose(point, :right).selected?.id else "nothing")  // i

  // They've just typed Q, so the keyboard expects U.
  tap = learner.tap(point, 10s, :right, hint: ["u"])
  Console.print(tap.choice.selected?.id else "nothing")  // u
}
```

- The likelihoods are scaled to add up to what they did before. The selection, the order of the runners-up and `is_close` go by them.
- A hint never overrides a protected center, lengthens a reach or enables a target.
- **Until something has been learned or loaded for a hand, its tap still selects the target that it's drawn on.** A hint then changes the likelihoods and `is_close`, but only decides a tap that's on no target.
- Order and repeats make no difference, and ids that the layout lacks are ignored.
- A hint is for that call alone, and is never saved. Its tap is undone, corrected and learned from like any other.

## Feeds and new targets
Give the learner the screen's bounds, and it also learns a person's aim in each part of the screen, so a new target doesn't start from nothing. Mark the targets that won't come back with `is_one_off`, to keep their ids out of the saved profile.

```stet
import me/aim { Learner, Point, Rect, Target }

// Ten rows of a feed, starting at this post.
fn rows(first_post: Int) -> List<Target> {
  List.filled_by(10, at => Target {
    id: "post {first_post + at}",
    bounds: Rect { x: 0.0, y: 100.0 + 44.0 * F64(at), width: 360.0, height: 44.0 },
    is_one_off: true,
  })
}

fn main() {
  var learner = Learner([])
  learner.set_screen(Rect { x: 0.0, y: 0.0, width: 360.0, height: 720.0 })

  // On each page, someone lands 12 below the middle of the sixth row.
  for page in 0..20 {
    learner.set_layout(rows(10 * page))
    _ = learner.tap(Point { x: 90.0, y: 354.0 }, 5s * page, :right)
  }

  // These rows have never been tapped, but a tap just over the edge of one still selects it.
  learner.set_layout(rows(200))
  tap = learner.tap(Point { x: 90.0, y: 367.0 }, 100s, :right)
  Console.print(tap.choice.selected?.id else "nothing")  // post 205
  Console.print("{learner.save().contains("post")}")  // false
}
```

- The screen is cut into equal *zones*, three by three. A point on a line belongs to the right or lower one, and a point off the screen to the nearest. Each hand has its own zones, and a second set for screens that are wider than tall.
- Call `set_screen` when the screen turns or changes size. A change of layout keeps it. A tap made before there was a screen teaches no zone.
- A tap that teaches a target also teaches the zone that held that target's middle at the time. The zone learns how far the tap landed from that middle, and its distances scale with the screen's shorter side.
- A side that's more than three times the target's other side, or longer than a quarter of the screen's shorter side, teaches the zone nothing in that direction. If both sides are too long, the tap teaches no zone.
- Each target consults the zones at and around its middle, and nearer ones count for more. Together they count for at most 16 taps.
- A one-off target is selected, undone and corrected like any other. The mark at the time of the tap decides whether the tap is stored under its id. Whatever was already stored there stays, and is still used.

## Limits
It has only been tried on simulated people, and not on recordings of real ones.

### Misses that aren't undone in time
- **A miss that's left standing teaches the target that it selected**, since it can't be told from a tap that was meant. If a neighbor is seldom wanted, misses are most of what it learns from, and it can take a busy button's edge as far in as the protected center. That's a quarter of the button on each such side. A simulated person who aims true at the middle one of three buttons, and never undoes anything, goes from 1.3% wrong to about 15%, or 12% with a screen. If they correct even half of their misses, they stay at about 1.3%.
- An undo after the undo window takes nothing back, so someone who's slow to undo teaches their misses to the wrong targets. `undo` then returns false.
- An edge that has been lost takes up to 110 corrections to come back in full, with the default `memory`, and five more for each correction that the neighbor has ever had.
- A one-off target's corrections are counted in its zone, so it can't win an edge back if there's no screen, or if it's too large to teach a zone.

### Labels and layouts
- A press on a label that's off a target's middle looks like a miss. So a label at one end of a target that's 3 to 1 or squarer can cost it its other end.
- A label on such a target can also mislead a zone. That moves the boundaries of new targets in that part of the screen, until other taps outweigh it.
- A tap in a protected center goes to its target even if another is drawn over it, so leave out a target whose center is covered.
- A position has to be within 1e9 of 0, and a side from 1e-6 to 1e9. `reach` can be at most 4.

### Time and saved profiles
- Timestamps are used as given, even out of order. So one timestamp far in the future makes the taps before it final, and they can no longer be undone.
- A `load` keeps the taps that are still held in case they're undone, so they teach the loaded profile. To start afresh, make a new learner.
- A saved profile has no checksum. One that's cut short or has impossible numbers is refused, but other damage isn't noticed, and a missing number counts as 0.
- A profile from a version without zones loads, and leaves them empty. Such a version can't load a profile that has any.

### Speed
- A tap takes about 6 µs among 36 targets, and 0.5 ms among 10,000. Zones add about 0.5 µs.
- A tap weighs each pair of its contenders, so one on a pile of 2,500 overlapping targets takes 0.2 s.
- `Learner` and `set_layout` check a layout by comparing every pair of its targets. That takes 0.2 s for 10,000, but only if they don't overlap. With one map listed under 10,000 pins it takes over 10 s, against 0.08 s for 1,024 pins.

## What's proved
The rules below say which targets a tap can select, and which target and zone it can teach. `stet prove` shows that they hold for every layout, screen, setting, hint and sequence of calls, whatever has been learned or loaded. They're about calls that return, since it isn't proved that none panics.

Each of a tap's contenders gets a score, from its drawn shape and what has been learned. The scores, and the arithmetic that learns from a tap, are only tested. **So once a hand has taught something, a target is only sure of its protected center.** A tap anywhere else on it may go to any contender.

**Choosing**
- A tap in an enabled target's protected center selects that target, and is never a close call.
- A center lies inside its target and includes the target's midpoint. Centers and reaches have the sizes in the table of settings, give or take rounding.
- A tap never selects or lists a target that's farther away, across or down, than any reach that the tap is within.
- The selection and the runners-up are just the enabled contenders in the current layout, each once. The runners-up are in order of their `likelihood`.
- A tap within reach of a target selects something, unless a disabled target is within reach too.
- Until something has been learned or loaded for a hand, its tap on a target goes to a target that it's drawn on, whatever the hint says. Outside the centers, that's the first one listed.
- Any other tap outside the centers goes to the contender that scores best for that hand and hint. A tie goes to the one listed first.
- Under those last two rules, a tap that goes to a disabled target selects nothing.
- `tap` gives the same answer as `settle` and then `choose` would.
- With no hint, or an empty one, the scores are used as they are.
- If a tap would select a target, it still does once that target's id is added to the hint.

**Learning**

These rules go by the layout, the screen and the one-off marks as they were at the time of the tap.
- A tap is recorded for at most one target and one zone, once for each, and only after its undo window has passed. Other targets consult those records, so it affects their offsets and spreads too.
- A tap that selects nothing is never recorded.
- A tap that isn't undone in time is recorded for the target that it selected, unless that's one-off. The first `tap`, `undo` or `settle` after its window does this.
- An undo is in time if it returns true. It can't be once it, or any call since the tap, has had a `now` past the tap's window.
- A tap that's undone in time is never recorded for the target that it selected. It can only be recorded as a correction, for another target that had it within reach, and only if it was outside the selected one's center. That corrections do get recorded is only tested.
- What's recorded is where the tap landed, measured from the target, for the hand that was reported and under the `memory` that was set.
- If there's a screen, a tap that's recorded for a target, or would be if that weren't one-off, is also recorded for the zone that holds the target's middle. That leaves out each direction in which the target is too long. No other tap is recorded for a zone. Which zone holds a point is only tested.
- A tap only adds an id to the profile if it's recorded for that target, so it never adds a one-off target's id. Writing the profile as JSON is only tested.
- A learner never gives out a tap id twice, and an undo never takes back a tap that has another id.
- A `load` that fails changes nothing.

**Changing the layout or the screen**
- `set_layout` accepts just the lists that a new learner with the same settings would. The targets are then exactly those in the list, enabled as it says. A refusal changes nothing. Which error it gives is only tested.
- `set_screen` accepts just the bounds that a target could have, and a refusal changes nothing.
- `set_layout` changes only the layout, and `set_screen` only the screen. Neither affects what has been learned, or the taps that can still be undone or corrected.

## What's only tested
`stet test` checks the rest.
- Examples and a plain model check which tap is paired with an undone one as its redo, and that a correction waits until that redo is accepted. The model is tried with and without hints and changes of layout, screen and one-off marks, and also checks what `zone_habit` returns (tests/sessions.tests). Generated words are deleted and retyped too (tests/retyping.tests).
- Examples and a second plain model check the offsets, spreads, scores and likelihoods, the sharing among neighbors, what targets take from zones, the flag for close calls and what `habit` returns. That model runs on generated layouts and settings (tests/statistics.tests).
- The same model checks that a hint makes a target five times as likely in what's reported. Other tests check that order, repeats and unknown ids make no difference to a hint (tests/hinting.tests).
- Generated layouts check that where someone presses along a row changes no choice between rows, and loses the row neither end (tests/rows.tests). They also check that perfect aim at one target or at one-off ones moves no boundary (tests/true_aim.tests), and that a spot that keeps being corrected comes back (tests/winning_back.tests).
- Tests check that a new learner splits a gap between targets down its middle, and that faint evidence moves no boundary far, even where targets overlap.
- Simulations check that learning helps, even on a list that scrolls after each tap (tests/accuracy.tests), and on feeds whose targets are always new (tests/feeds.tests).
- Examples check that a saved profile loads as it was, and that one that's cut short or has impossible numbers is refused (tests/saving.tests).
- Examples check the limits on a target's position and size, and just when two centers count as touching (src/layout.tests).

Layouts, screens, settings and loaded profiles are checked at run time as they come in.
