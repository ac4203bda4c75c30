# Notes

## Open questions
- **Does a tap that was aimed at a disabled target go to its neighbor?** The spec only says that a
  disabled target is never returned. Here the tap selects nothing, since pressing a grayed-out Save
  shouldn't trigger the Delete beside it. The enabled neighbors are still listed as runners-up. But
  boundaries are still learned, so if someone tends to miss Delete on that side, a tap on Save's edge
  does select Delete. The alternative is to protect the whole of a disabled target.
- **Does a tap far from every target select the likeliest one?** Here it selects nothing. The
  `reach` setting says how far is too far. So a miss that's out of reach is never learned from,
  however often it's corrected.
- **How can a tap teach at most one target, if neighbors share evidence?** Here a tap is recorded
  for one target. Its neighbors consult that record when they estimate their own offset and spread,
  but never add it to theirs or pass it on. So a corrected tap also shifts the estimate of the target
  that it wrongly selected.
- **Should a target that's under another be selectable there?** Here its protected center always is,
  and learning can give it more of the overlap. After 100 taps in its very middle, a floating button
  had lost 16% of its area to the row under it. The alternative is that the top target always wins,
  which would break the spec's rule for a hidden center.
- **Should held taps survive a change of layout?** Here a new layout takes a new learner, which loses
  the taps that can still be undone. A list that scrolls just after each tap learns nothing. The new
  learner also gives out the same tap ids again, so an old id can undo the wrong tap. The alternative
  is a call that changes a learner's layout.
- **Should a saved profile that lacks a number be refused?** Here the number counts as 0, as it should
  if a JSON tool left out the zeros. Refusing it would take a new version of the format.

## Rules that must always hold
1. A tap in an enabled target's protected center selects that target, whatever has been learned.
   A center lies inside its target, and is never empty.
2. A disabled target is never returned, not even as a runner-up.
3. No tap teaches more than one target, or teaches twice.
4. A tap teaches nothing while it can still be undone.
5. A tap that I undid in time never teaches the target that it wrongly selected.
6. A tap never selects a target that it's far from.
7. Until something has been learned of a hand, its tap selects the target that it's drawn on.

## Other rules that a user would notice
- A tap after an undo is paired with the tap that was undone last. Of several undone at the same
  time, the earliest goes first. A tap on an undo key, or one that selects nothing, is never taken
  for a redo. A slip onto an undo key can itself be undone and corrected.
- An undone tap is a correction if its redo selects another target, and it was within that target's
  reach and outside its own target's protected center. Other undone taps teach nothing.
- If the redo is undone too, the tap that it corrected teaches nothing.
- A redo that's neither a correction nor on the same target ends the pairing for all the taps that
  have been undone so far. So does an undo of a tap that's too old, or that selected nothing, and
  that also ends it for the taps that are undone at the same time, in whatever order.
- An undo after the undo window doesn't take back what the tap taught.
- Both windows include their last instant. Timestamps are used as given, even out of order.
- A correction teaches the hand that missed. Hands share nothing, and `:unknown` is a third hand.
- A target consults neighbors within three of its shorter sides, and nearer ones count for more.
  Together they count for at most 16 taps.
- A spread is never less than an eighth of its target's size.
- How often a target is tapped doesn't make it likelier.
- A protected center includes its edges, and a tap there is never a close call. Its likelihoods are
  still the learned ones, so a runner-up's may be the highest.
- Targets may overlap, and the one listed first is on top, even if it's disabled. The boundary starts
  at its edge, and moves as evidence builds up. Their protected centers may not touch, even if one of
  them is disabled.
- A position is within 1e9 of 0, and a side is from 1e-6 to 1e9. `reach` is at most 4. A tap at a NaN
  or an infinity selects nothing.
- A loaded profile is matched by target id, and scales with each target's size. Ids that the layout
  lacks are kept for the next save.
