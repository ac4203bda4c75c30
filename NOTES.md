# Notes

## Rules that must always hold
These hold across any changes of layout or screen, whatever the zones have learned, and whatever a
tap's hint says.

1. A tap in an enabled target's protected center selects that target, whatever has been learned.
   A center lies inside its target, and is never empty.
2. Only an enabled target that's in the layout now is ever returned, even as a runner-up.
3. No tap teaches more than one target and one zone, or teaches either of them twice.
4. A tap teaches nothing while it can still be undone.
5. A tap that I undid in time never teaches the target that it wrongly selected, and teaches a zone
   only as a correction.
6. A tap never selects a target that's farther away than the shortest reach that it's within.
7. Until something has been learned of a hand, its tap selects the target that it's drawn on.
8. Expecting a target never takes a tap away from it: if a tap would select it, it still does once
   I add its id to the hint.
9. What a tap teaches doesn't depend on where its target went afterwards.
10. A tap's id never undoes another tap.
11. Taps on one-off targets never add an id to my saved profile.

## Other rules that a user would notice
These are the ones that neither SPEC.md nor README.md gives.

### Layouts and choices
- A reach is a rectangle, so "farther away" is measured across and down, and not on the diagonal.
- A protected center includes its edges, so two centers may not even touch, whether or not their
  targets are enabled. A tap in one still gets the learned likelihoods, weighed by any hint, so a
  runner-up's may be the highest.
- Where targets overlap, the boundary starts at the edge of the one on top, and learning may give the
  covered one more of the overlap.
- A disabled target is weighed like any other. It can be on top, its boundary is learned, and a hint
  can favor it. So a tap on its edge can come to select its neighbor, and expecting it can make a tap
  just over its edge select nothing.
- A tap at a NaN or an infinity selects nothing. A point with a NaN is in no zone, and reports no taps.

### Undos and corrections
- Both windows include their last instant.
- The next tap after an undo is the redo of the tap that was undone last. Of several undone at the
  same time, the earliest goes first. A tap that selects nothing is never taken for a redo, and nor
  is one on a target that's an undo key at that time. A slip onto an undo key can itself be undone and
  corrected.
- An undone tap is a correction if its redo selects another target and isn't undone too, and it was
  within that target's reach and outside its own target's protected center. That goes by the layout
  at the time of the miss, where the redo's target needn't have been enabled or a contender. Other
  undone taps teach nothing, so a miss that's out of reach is never learned from.
- A correction counts as a tap on the target that it was meant for, by the hand that missed. The
  one-off mark on the target that it wrongly selected makes no difference.
- A redo that's neither a correction nor on the same target ends the pairing for all the taps that
  have been undone so far. So does an undo of a tap that's too old, or that selected nothing, and
  that also ends it for the taps that are undone at the same time, in whatever order.

### What's learned and shared
- Hands share nothing, and `:unknown` is a third hand.
- A spread is never less than an eighth of its target's size.
- How often a target is tapped doesn't make it likelier.
- A target consults the neighbors in the current layout that are within three of its shorter sides,
  and nearer ones count for more. It never stores their evidence or passes it on. Together they count
  for at most 16 taps, apart from the zones' 16. With a `memory` of 16 or less, a target's own taps
  may never outweigh either.
- A target that's over three times as long one way as the other lends its neighbors no offset or
  spread in that direction. Where it's pressed that way loses it neither end, unless the presses are
  within half its shorter side of the other end. `habit` still reports where they land.
- A target consults no zones beyond those that touch its own. Nearness is measured in zones, across
  and down. Along a side that's too long to teach a zone, it takes their offset but not their spread.
- A zone's taps fade in each direction separately, and only when a new tap teaches that direction.
- A square screen shares its zones with those that are taller than wide.

### Boundaries
- Each pair of targets is weighed apart. Where someone presses along the edge that two targets share
  doesn't move it, if either is over three times as long that way as the other way, or if they share
  over 80% of the shorter one's side. Between other staggered targets, such as keys, it does.
- Until both of two targets have taps of their own, a larger one's offset moves their boundary only
  where it's farther from the smaller one's than half the difference in their sizes.
- Corrections to a target win back what's drawn on it, or nearer to it, from each neighbor. Each of
  the neighbor's own corrections cancels five of them. It's all back once those that are left number
  ten more than the taps that the neighbor remembers. Corrections never fade in this. A one-off
  target counts all those of its zone, but only against a neighbor that has taps of its own.
