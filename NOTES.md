# Notes

## Open questions
- **May a dusty room draw air from a dirtier one?** SPEC.md makes a dusty room the exception to "clean toward dirty", but also says to keep dirt out. By default the exception wins, and the door gets a warning. A switch in the rules makes it a conflict, which an airlock settles.
- **May two dusty rooms share a door?** Taken as no. Each has to hold its own powder in, so that's a conflict.
- **Which grades are there?** Taken as U (unclassified), D, C, B and A, from dirtiest to cleanest. The outside is U.
- **Is it a skip on the way out, too?** Taken as yes. A route from B to D is flagged, like one from D to B.

## Rules that must always hold
1. The pressures I'm given are whole numbers that meet the required difference at every door and hatch.
2. Air never leaves a dusty room, and never flows into a cleaner room unless that one is dusty.
3. I'm told that no pressures work only when none do, and the highlighted doors are enough to cause that.
4. A route that skips a grade is always flagged, at the door where it happens.
5. If I build the airlocks that I'm shown, the conflict is gone, and none of them could have been left out.
6. My drawing is never lost without a word, and a file that isn't my plan is never overwritten.
