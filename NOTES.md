# Notes

## Open questions
- **May a dusty room draw air from a dirtier one?** SPEC.md makes a dusty room the exception to "clean toward dirty", but also says to keep dirt out. By default the exception wins, and the door gets a warning. A switch in the rules makes it a conflict, which an airlock settles.
- **May two dusty rooms share a door?** Taken as no. Each has to hold its own powder in, so that's a conflict.
- **Which grades are there?** Taken as U (unclassified), D, C, B and A, from dirtiest to cleanest. The outside is U.
- **Should advice outlast the run?** Taken as no, since it isn't saved. If I build only some of the airlocks and then reopen the file, the rest may be advised differently, and one that I've built may turn out needless. The alternative is to save it in the file, which older versions would then refuse.
- **Should two airlocks in a row be advised at one door?** Taken as no. A room fixed at 60 Pa has its door to the outside marked to be removed, though two would work. The advice only hints at trying them.
- **Does a flow that I set have to pass right through an airlock?** Taken as no. It stays on the door by which its air leaves the airlock, so the airlock may blow into both rooms. Otherwise no airlock could settle a flow that's set against the grades.
- **Is it a skip on the way out, too?** Taken as yes. A route from B to D is flagged, like one from D to B.

## Rules that must always hold
1. The pressures I'm given are whole numbers that meet the required difference at every door and hatch.
2. Air never leaves a dusty room, and never flows into a cleaner room unless that one is dusty.
3. I'm told that no pressures work only when none do, and the highlighted doors are enough to cause that.
4. A route that skips a grade is always flagged, at the door where it happens.
5. If I build the airlocks that I'm shown, the conflict is gone, and none of them could have been left out.
6. My drawing is never lost without a word, and a file that isn't my plan is never overwritten.

## Other rules
- The drop toward a dirtier room is the same however many grades apart the rooms are. Between rooms of one grade none is required, unless one is dusty or a flow is set.
- A flow that's set by hand adds to the other rules, and never overrides them.
- A fixed pressure replaces the rules' range for that room.
- A room's usual pressure is one grade drop for each grade above U, less the dust drop if it's dusty. It goes lower only as far as it must, and then higher only as far as it must.
- One chain is highlighted at a time, but airlocks are shown for all conflicts. While there's any conflict, no pressures or airflow are shown.
- An airlock follows the same rules as any room that isn't dusty, and its grade counts for routes. One that doesn't have exactly two doors or hatches gets a warning.
- The advised airlocks may not be the fewest. Fresh advice marks a door to be removed only if no airlocks, one to a door, could keep it beside the doors that stay. Rule 5 counts on its removal.
- Advice stays as it is while I follow it or redraw, for as long as it's enough and each part is needed. It's worked out afresh when a rule or a room's settings change, and when the file is opened.
- Building an airlock takes one tile from either side of the door. It's refused if that would take a whole room, cut one in two, or take another door. In a small room, one airlock can use up the place for the next.
- A route can't be traced through a wall, or for staff through a hatch. If a later change puts one in its way, it's flagged there.
- A new room is grade D, and covers whatever was there. A room that's cut in two becomes two rooms, a door goes when its wall does, and any tile with no room is outside.
- If a save finds that something else has changed the file, or that it can't be written, the screen says "Not saved". A plan that I've changed is saved once more at the end. If that fails, the plan is printed, and the exit code is 1, unless a signal stopped the program, which then ends by that signal.
- A room's label stays in the part of its floor that's in view. A pressure that doesn't fit ends in an ellipsis.
- Pressures are within 100,000 Pa of the outside, and the sheet reaches a million tiles each way.
