# Reviews

## 2027-01-09, at ab60450
Bounds are x, y, width, height. Every case uses a new learner, the default settings and the right
hand, and has no screen unless it says so.

### Bugs, worst first

**1. Pressing a wide row at one end gives its other end to the rows above and below.**
- Input: row0, row1 and row2 are 360 by 44, at y = 0, 44 and 88. Tap row1 100 times, 5s apart, at
  (330, 74) and (330, 58) by turns, and settle. Each of those selects row1. Then choose at (30, 60)
  and (30, 72), which are 6 from row1's middle line and 16 inside its edges.
- Right answer: row1 for both. The person's aim up and down is true, they've never missed or undone a
  tap, and the other rows have never been tapped. The ticket on zones says that where someone presses
  along a wide row says nothing about their aim.
- What it did: it selected row0 and row2, each at 0.984, and neither was a close call. Even (30, 66),
  on the middle line, selected row0. With the screen (0, 0, 360, 720), the two were wrong at 0.972.
- How much: of 10,000 choices around (30, 66), with a standard deviation of 8, 99% got the wrong row,
  against 0.7% for the rows as they're drawn. It was 0.8% if the 100 taps were at x = 180, and 67% to
  93% after 200 random taps around (330, 66). Two corrected taps gave (30, 60) back to row1.

**2. A tap on a small button can select a large target that's far away.**
- Input: button is at (160, 0, 40, 40) and photo at (0, 140, 360, 360). Tap the button 100 times, 5s
  apart, at (174, 14) and (166, 6) by turns, and settle. Then choose at (195, 35).
- Right answer: button. The tap is 5 inside it, and 105 from the photo, which has never been tapped.
  Rule 6 in NOTES.md says that a tap never selects a target that it's far from. The proof allows
  this, since it takes "far" to mean out of reach, and the photo's reach is 270.
- What it did: it selected photo at 0.964, and that wasn't a close call. 6% of the button's area had
  gone to the photo, or 15% with the photo at y = 100. With the photo there, someone who aimed at the
  button's middle lost only 0.02% of it.

### For the owner to decide
I saw each of these. All but the first follow from what README.md or NOTES.md says.
- **Is it all right that a background makes a large layout 20 to 100 times slower to check?** README.md
  gives 0.2 s for 10,000 targets. Pins of 24 by 24, on a slightly uneven grid 60 apart, took 0.14 s.
  With one map listed under them, 10,000 pins took 3 s, on each `set_layout` too. It was 13 s with
  9,861 pins in a ring around the map's center, and a tap then took 2 ms. 1,000 pins took 30 to 50 ms.
- **Should a reach have an upper limit?** With only a card at (0, 0, 360, 360), a tap on the blank at
  (180, 625) selects it at 1.000, from 265 away.

The rest have a at (0, 0, 40, 40) and b at (40, 0, 40, 40).
- **Should a hint outrank rule 7?** This is the open question in NOTES.md. On a new learner, (41, 20)
  expecting a selects b at 0.230, with a as the runner-up at 0.770. The ticket says that the selection
  goes by the likelihoods.
- **Should expecting a disabled target be able to swallow a tap?** After the taps of the ticket's case
  5, disable a. With no hint, (41, 20) selects b. Expecting a, it selects nothing, and isn't close.
- **Should a late undo take back what a tap taught?** Tap (41, 20) at 0s, undo it at 3.5s and tap
  (35, 20) at 4s. The miss stays as a tap on b, so someone who's slow to notice teaches their misses
  to the wrong targets. `undo` does return false.
- **Should a `load` drop the taps that are still held?** Tap b, load an empty profile as a "reset"
  would, and settle. The reset profile has 1 tap for b.
- **Should a jump of the clock end undos and pairings?** One tap stamped 1000h makes every held tap
  final, so an undo at 1s returns false. And after a tap at (41, 20) is undone at 1001s, a tap on a
  that's stamped 60s is taken as its correction.

### What else I tried, and found nothing wrong with
- README.md's three examples and the demo, which print what it says.
- 20,000 random sessions with hints, undos, changes of layout and screen, out-of-order times, and sizes,
  positions and settings at their limits. None panicked, the likelihoods added up to 1, and every saved
  profile loaded as it was. Taps at a NaN, an infinity and 1e300 selected nothing.
- Saving and loading ids that are empty, 2 MB long, or have quotes, NULs or emoji, and a profile of a
  million ids, which took under a second each way.
- A profile cut short at every byte, with an id twice, with a NaN, or nested a million deep. Each was
  refused.
- Simulated people who aim true on a list and a keyboard, and 20,000 taps with one timestamp.

I didn't try calling it from another language.

## 2027-01-09, a second review, at 4b742c2
This one looked at long use, uneven use and zones. Its cases are set up as the first review's are. I
didn't retry that review's findings, and the code hasn't changed since.

### Bugs, worst first

**1. A few misses let an unused neighbor take a quarter of a busy button, and corrections don't win
it back.**
- Input: a is at (0, 0, 40, 40) and b at (40, 0, 40, 40). A round is 20 taps that are meant for a, at
  y = 20 and x = 3, 5, 7 and so on up to 41, so only the last is off it. Make 20 rounds, with taps 5s
  apart and no undo. Then make 100 more, with taps 10s apart. In those, undo each tap that selects b
  1s later, and tap (20, 20) 1s after that. Settle, and choose at (35, 20).
- Right answer: a. That tap is 5 inside it, and has been corrected to it 100 times in a row. SPEC.md
  says that the boundaries shift to suit the person's aim, and learn from taps that are undone and
  redone. README.md does say that a miss that's left standing is taken as meant, but the only taps
  that were ever drawn on b were at x = 41.
- What it did: it selected b at 0.659, as a close call. The wrong taps in a round grew from 1 to 6 by
  round 15, which is every tap outside a's center on that side. There were still 6 in the last round,
  when `habit` gave a 600 corrections.
- How much: I simulated someone who aims true at the middle one of three such buttons, with a standard
  deviation of 8, and never wants the others. As drawn, 1.3% of their taps miss. These are means of ten
  runs, for taps 5,001 to 10,000:

  | Misses that they correct | Wrong, with no screen | With the screen (0, 0, 360, 720) |
  |-|-|-|
  | None | 16.4% | 12.8% |
  | 80%, as in the demo | 9.9% | 5.3% |
  | 80%, and they want each neighbor 1% of the time | 3.3% | 2.8% |
  | All | 1.4% | 1.3% |

  Someone who corrected nothing for 2,000 taps, and then every miss for 8,000, still ended at 13%. On
  a keyboard of 36 by 48 keys with English letter frequencies, a true typist with a deviation of 10
  and no undos went from 6.4% wrong to 9.3%.

**2. Perfect aim at one button makes a feed's photo lose its edge, and no correction mends it.**
- Input: the screen is (0, 0, 360, 720), and ok is at (40, 580, 40, 40). Tap its middle 20 times, 5s
  apart, and settle. Change to four one-off targets: photo at (0, 300, 360, 300), and three tiles of
  120 by 120 under it, at y = 600 and x = 0, 120 and 240. Tap (40, 585), undo it 1s later, and tap
  the photo's middle 1s after that. Do this 100 times, 10s apart.
- Right answer: photo, from the first tap. It's 15 inside the photo, the person has never been off by
  even 1, and no tile has been tapped. A new learner selects the photo, as rule 7 says.
- What it did: it selected the first tile all 100 times, at 0.690, as a close call. The saved profile
  was the same afterward. Without the one-off marks it went wrong twice, and then selected the photo.
- How much: after 1,000 true taps on a keyboard in that part of the screen, about 5% of the photo's
  area went to the tiles, up to 22 inside its edge.

### For the owner to decide
I saw each of these, and each follows from what README.md or NOTES.md says.
- **Should a side that's long on a phone teach a zone on a large screen?** On (0, 0, 1920, 1080), press
  a sidebar's row at (0, 100, 260, 32) on its label 20 times, at (80, 116) and (100, 116) by turns. Then
  show reply at (400, 100, 40, 40) and delete at (440, 100, 40, 40). Reply's offset is 32 to the left,
  and 31% of its area selects delete, including (424, 109).
- **Should a tap on a wide row's middle line count as a miss?** With rows of 360 by 44 at y = 0, 44 and
  88, tap (60, 22), undo it and tap (60, 66), as someone who's trying the options would. That's
  recorded as a correction, since the row's center only starts at x = 90. After ten of those, the
  first two rows have offsets of 16 and 18 upward.
- **Should a shared edge go to the target that starts there?** With whole-number positions, the first
  column of each target goes to the one before it. On a new learner with a and b as in bug 1 and a
  disabled, (40, 20) selects nothing, where most toolkits would select b.

### What else I tried, and found nothing wrong with
- Adding the package to another project with `stet add`, and making every call above from there.
- 300 random sessions of 300 taps, with overlaps, hints, undos, undo keys, and disabled and one-off
  targets. No selection changed when I transposed, mirrored, scaled or moved everything, saved and
  loaded into a new learner along the way, or added taps of the other hand.
- A button between two disabled ones, whose boundaries didn't drift in 4,000 taps.
- Profiles passed both ways between this version and the one before zones (229b998), which refuses one
  that has zones, as README.md says. Added white space or a byte order mark loads. A count that's
  written as `2.0` is refused.
- 2,000 to 10,000 overlapping targets with every id in the hint, which took under 0.3 s to check and
  20 ms a tap, and 50,000 taps held by an undo window of a day, which took 7 s in all.

The package has no `export fn`, so there was nothing to call from another language.
