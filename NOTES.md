# Notes

## Open questions
- **Does a tap that was aimed at a disabled target go to its neighbor?** The spec only says that a
  disabled target is never returned. Here the tap selects nothing, since pressing a grayed-out Save
  shouldn't trigger the Delete beside it. The enabled neighbors are still listed as runners-up.
- **Does a tap far from every target select the likeliest one?** Here it selects nothing. The
  `reach` setting says how far is too far.
- **How can a tap teach at most one target, if neighbors share evidence?** Here a tap is recorded
  for one target. Its neighbors consult that record when they estimate their own offset and spread,
  but never add it to theirs or pass it on.

## Rules that must always hold
1. A tap in an enabled target's protected center selects that target, whatever has been learned.
2. A disabled target is never returned, not even as a runner-up.
3. No tap teaches more than one target, or teaches twice.
4. A tap teaches nothing while it can still be undone.
5. A tap that I undid in time never teaches the target that it wrongly selected.
6. A tap never selects a target that it's far from.
7. Until something has been learned, a tap selects the target that it's drawn on.
