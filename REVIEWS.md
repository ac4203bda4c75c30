# Reviews

## 2027-01-09, at ab60450
Bounds are x, y, width, height. Every case uses a new learner, the default settings and the right
hand, and has no screen unless it says so.

### Bugs, worst first

**1. Pressing a wide row at one end gives its other end to the rows above and below.**
- Input: row0, row1 and row2 are 360 by 44, at y = 0, 44 and 88. Tap row1 100 times, 5s apart, at
  (330, 74) and (330, 58) by turns, and settle. Each of those selects row1. Then choose at (30, 60)
  and (30, 72), which are 6 from row1's middle line and 16 inside its edges.
- Right answer: row1 for both. The person's aim up and down is true, they've never missed or undone a
  tap, and the other rows have never been tapped. The ticket on zones says that where someone presses
  along a wide row says nothing about their aim.
- What it did: it selected row0 and row2, each at 0.984, and neither was a close call. Even (30, 66),
  on the middle line, selected row0. With the screen (0, 0, 360, 720), the two were wrong at 0.972.
- How much: of 10,000 choices around (30, 66), with a standard deviation of 8, 99% got the wrong row,
  against 0.7% for the rows as they're drawn. It was 0.8% if the 100 taps were at x = 180, and 67% to
  93% after 200 random taps around (330, 66). Two corrected taps gave (30, 60) back to row1.

**2. A tap on a small button can select a large target that's far away.**
- Input: button is at (160, 0, 40, 40) and photo at (0, 140, 360, 360). Tap the button 100 times, 5s
  apart, at (174, 14) and (166, 6) by turns, and settle. Then choose at (195, 35).
- Right answer: button. The tap is 5 inside it, and 105 from the photo, which has never been tapped.
  Rule 6 in NOTES.md says that a tap never selects a target that it's far from. The proof allows
  this, since it takes "far" to mean out of reach, and the photo's reach is 270.
- What it did: it selected photo at 0.964, and that wasn't a close call. 6% of the button's area had
  gone to the photo, or 15% with the photo at y = 100. With the photo there, someone who aimed at the
  button's middle lost only 0.02% of it.

### For the owner to decide
I saw each of these. All but the first follow from what README.md or NOTES.md says.
- **Is it all right that a background makes a large layout 20 to 100 times slower to check?** README.md
  gives 0.2 s for 10,000 targets. Pins of 24 by 24, on a slightly uneven grid 60 apart, took 0.14 s.
  With one map listed under them, 10,000 pins took 3 s, on each `set_layout` too. It was 13 s with
  9,861 pins in a ring around the map's center, and a tap then took 2 ms. 1,000 pins took 30 to 50 ms.
- **Should a reach have an upper limit?** With only a card at (0, 0, 360, 360), a tap on the blank at
  (180, 625) selects it at 1.000, from 265 away.

The rest have a at (0, 0, 40, 40) and b at (40, 0, 40, 40).
- **Should a hint outrank rule 7?** This is the open question in NOTES.md. On a new learner, (41, 20)
  expecting a selects b at 0.230, with a as the runner-up at 0.770. The ticket says that the selection
  goes by the likelihoods.
- **Should expecting a disabled target be able to swallow a tap?** After the taps of the ticket's case
  5, disable a. With no hint, (41, 20) selects b. Expecting a, it selects nothing, and isn't close.
- **Should a late undo take back what a tap taught?** Tap (41, 20) at 0s, undo it at 3.5s and tap
  (35, 20) at 4s. The miss stays as a tap on b, so someone who's slow to notice teaches their misses
  to the wrong targets. `undo` does return false.
- **Should a `load` drop the taps that are still held?** Tap b, load an empty profile as a "reset"
  would, and settle. The reset profile has 1 tap for b.
- **Should a jump of the clock end undos and pairings?** One tap stamped 1000h makes every held tap
  final, so an undo at 1s returns false. And after a tap at (41, 20) is undone at 1001s, a tap on a
  that's stamped 60s is taken as its correction.

### What else I tried, and found nothing wrong with
- README.md's three examples and the demo, which print what it says.
- 20,000 random sessions with hints, undos, changes of layout and screen, out-of-order times, and sizes,
  positions and settings at their limits. None panicked, the likelihoods added up to 1, and every saved
  profile loaded as it was. Taps at a NaN, an infinity and 1e300 selected nothing.
- Saving and loading ids that are empty, 2 MB long, or have quotes, NULs or emoji, and a profile of a
  million ids, which took under a second each way.
- A profile cut short at every byte, with an id twice, with a NaN, or nested a million deep. Each was
  refused.
- Simulated people who aim true on a list and a keyboard, and 20,000 taps with one timestamp.

I didn't try calling it from another language.
