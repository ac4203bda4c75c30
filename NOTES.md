# Notes

## Open questions
- Should every one-off target be able to win back a spot? The ticket on good aim says that a spot
  that keeps being corrected comes back, but rule 11 keeps corrections from being stored under a
  one-off id, and a target that's too large for a zone teaches none. So rule 11 stands: such a
  target, or any one-off with no screen, can't win back what a neighbor's misses took.

## Rules that must always hold
These hold across any changes of layout or screen, whatever the zones have learned, and whatever a
tap's hint says.

1. A tap in an enabled target's protected center selects that target, whatever has been learned.
   A center lies inside its target, and is never empty.
2. A disabled target is never returned, not even as a runner-up.
3. No tap teaches more than one target and one zone, or teaches either of them twice.
4. A tap teaches nothing while it can still be undone.
5. A tap that I undid in time never teaches the target that it wrongly selected, and teaches a zone
   only as a correction.
6. A tap never selects a target that's farther away than the shortest reach that it's within.
7. Until something has been learned of a hand, its tap selects the target that it's drawn on,
   whatever the hint says.
8. A tap only ever selects a target that's in the layout now.
9. What a tap teaches doesn't depend on where its target went afterwards.
10. A tap's id never undoes another tap.
11. Taps on one-off targets never add an id to my saved profile.
12. With no hint, or an empty one, every answer is what it would be if there were no hints.
13. Expecting a target never takes a tap away from it: if a tap would select it, it still does once
    I add its id to the hint.

## Other rules that a user would notice
- A tap after an undo is paired with the tap that was undone last. Of several undone at the same
  time, the earliest goes first. A tap on an undo key, or one that selects nothing, is never taken
  for a redo. A slip onto an undo key can itself be undone and corrected.
- An undone tap is a correction if its redo selects another target, and it was within that target's
  reach and outside its own target's protected center. Other undone taps teach nothing. So a miss
  that's out of reach is never learned from, however often it's corrected.
- A target's own reach decides whether a miss can be corrected to it, even if a smaller target kept
  the tap from selecting it.
- A miss is judged by the layout at the time of the miss. The redo's target must have been in that
  layout, enabled or not, and the correction teaches where the miss landed from it as it then was.
  Whether the redo is on an undo key goes by the layout at the time of the redo.
- A correction counts as a tap on the target that it was meant for. That target's middle, size and
  one-off mark, and the screen, are taken as they were at the time of the miss. The mark on the
  target that it wrongly selected makes no difference.
- A change of layout teaches nothing, and neither ends nor extends a window or a pairing. It
  replaces whatever `set_enabled` had set.
- If the redo is undone too, the tap that it corrected teaches nothing.
- A redo that's neither a correction nor on the same target ends the pairing for all the taps that
  have been undone so far. So does an undo of a tap that's too old, or that selected nothing, and
  that also ends it for the taps that are undone at the same time, in whatever order.
- An undo after the undo window doesn't take back what the tap taught.
- Both windows include their last instant. Timestamps are used as given, even out of order.
- A correction teaches the hand that missed. Hands share nothing, and `:unknown` is a third hand.
- A target consults neighbors within three of its shorter sides, and nearer ones count for more.
  Together they count for at most 16 taps. It never stores their evidence or passes it on, and only
  consults those that are in the layout now.
- A square screen shares its zones with those that are taller than wide. A point with a NaN is in no
  zone, and reports no taps.
- A zone's taps fade in each direction separately, and only when a new tap teaches that direction.
- A target consults the zone that holds its middle, and those that touch that one. Nearness is
  measured in zones, across and down. The zones' limit of 16 taps is apart from the neighbors'.
  With a `memory` of 16 or less, a target's own taps may never outweigh either.
- Along a side that's too long to teach a zone, a target takes the zones' offset but not their spread.
- A disabled target's boundary is learned like any other, so a tap on its edge can come to select its
  neighbor. A tap that was meant for it still lists the enabled neighbors as runners-up.
- Each pair of targets is weighed apart. Where someone presses along the edge that two targets share
  doesn't move it, if either is over three times as long that way as the other way, or if they share
  over 80% of the shorter one's side. Between other staggered targets, such as keys, it does.
- Until both of two targets have taps of their own, the boundary between them is the drawn one, moved
  by their offsets, and their spreads alone don't move it. A larger target's offset counts only
  where it's farther from the smaller one's than half the difference in their sizes.
- A target that's over three times as long one way as the other lends its neighbors no offset or
  spread in that direction. Where it's pressed that way loses it neither end, unless the presses are
  within half its shorter side of the other end. `habit` still reports where they land.
- Corrections to a target win back what's drawn on it, or nearer to it, from each neighbor. Each of
  the neighbor's own corrections cancels five of them. It's all back once those that are left number
  ten more than the taps that the neighbor remembers. Corrections never fade in this. A one-off
  target counts all those of its zone, but only against a neighbor that has taps of its own.
- A spread is never less than an eighth of its target's size.
- How often a target is tapped doesn't make it likelier.
- A protected center includes its edges, and a tap there is never a close call. Its likelihoods are
  still the learned ones, weighed by any hint, so a runner-up's may be the highest.
- A reach is a rectangle, so "farther away" is measured across and down, and not on the diagonal.
- A hint makes each expected target that a tap may go to five times as likely, and the likelihoods
  are scaled to add up to 1 again. Disabled targets count in that, so expecting one can make a tap
  just over its edge select nothing.
- Where rule 7 keeps a tap from an expected target, only the selection is held. The likelihoods, the
  runners-up and the flag still go by the hint, so the call is close if a runner-up is likelier.
- Targets may overlap, and the one listed first is on top, even if it's disabled. The boundary starts
  at its edge, and learning may give the covered one more of the overlap. Their protected centers may
  not touch, even if one of them is disabled.
- A position is within 1e9 of 0, and a side is from 1e-6 to 1e9. `reach` is at most 4. A tap at a NaN
  or an infinity selects nothing.
- A loaded profile is matched by target id, and scales with each target's size. Ids that the layout
  lacks are kept for the next save.
