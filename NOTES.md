# Notes

## Open questions
None.

## Rules that must always hold
1. The pressures I'm given are whole numbers that meet the required difference at every door and hatch.
2. Air never leaves a dusty room, and never flows into a cleaner room unless that one is dusty.
3. I'm told that no pressures work only when none do, and the highlighted doors are enough to cause that.
4. A route that skips a grade is always flagged, at the door where it happens.
5. If, within one run, I build the airlocks that I'm shown, with their kinds, and remove the doors that are marked, the conflict is gone, and none of that could have been left out.
6. My drawing is never lost without a word, and a file that isn't my plan is never overwritten, except that `w` replaces one that it could have written, byte for byte. In each row of that, the grades are their letters, the numbers are whole and in its own form, the pressures are within 100,000 Pa, and the drop is From's pressure less To's, and isn't negative.
7. In any pressures I'm given, air leaves a bubble and enters a sink at every door, by at least the airlock drop. Unless I'm warned, it passes through each cascade, and each door of any airlock has that drop.
8. A schedule lists every door and hatch once, with the pressures that the screen gave when I pressed `w`.
9. Erasing an airlock that has rooms on all sides never leaves a piece of the outside in its place.
10. A room's name never changes the pressures, the chain or the advice.

## Other rules
**Pressures**
- A dusty room may draw air from a dirtier one, and the door gets a warning. A switch in the rules makes that a conflict, which an airlock settles. Two dusty rooms that share a door are always a conflict.
- The drop toward a dirtier room is the same however many grades apart the rooms are. Between rooms of one grade none is required, unless one is dusty or a flow is set.
- A set flow and an airlock's kind add to the other rules, and never override them. Of several drops the same way, the largest counts. Where that's a kind's drop, even in a tie, the chain names the airlock and its kind.
- A room's usual pressure is one grade drop for each grade above U, less the dust drop if it's dusty, or the airlock drop if it's a sink. It goes lower only as far as it must, and then higher only as far as it must.
- One chain is highlighted at a time, but airlocks are shown for all conflicts. While there's any conflict, no pressures or airflow are shown.
- Pressures are within 100,000 Pa of the outside.

**Airlocks**
- Besides its kind, an airlock follows the same rules as any room that isn't dusty, and its grade counts for routes. One that doesn't have exactly two doors or hatches gets a warning.
- Only an airlock has a kind, and it starts plain when `k` makes it. The airlock drop starts at 5 Pa.
- Where no grade, dust or set flow requires a way, a cascade asks nothing at a door to another airlock.
- A cascade gets a warning unless the rules make air enter it by one door and leave by another. Grades, dust, set flows, its own kind, and a bubble or a sink next door all count for that, but fixed pressures don't.
- While pressures work, an airlock's door with less than the airlock drop gets just one warning, even between two airlocks.
- Building an airlock takes one tile from either side of the door. It's refused if that would take a whole room, cut one in two, or take another door. A flow that was set there stays on the door by which its air leaves, so the airlock may blow into both rooms.

**Advice**
- A new airlock has the first of cascade, bubble and sink that works at its grade, and is plain if none does. A cascade works only if it wouldn't get the cascade's warning. In fresh advice, a kind has to work with the rest of the advice. Where `a` builds one that isn't advised, it has to keep the pressures working, so it's plain while there's a conflict.
- Advice never changes the kind of an airlock that's drawn, and may not have the fewest airlocks. Two in a row are never advised at one door, only hinted at.
- Fresh advice from a full search marks a door to be removed only if no airlocks, one to a door, could keep it beside the doors that stay.
- Advice stays as it is, kinds and all, while I follow it, redraw or rename, for as long as it's enough and each part is needed. If its search was cut short, the notice stays too, and the search isn't taken up again. It's worked out afresh when a rule or a room's grade, purpose, kind or fixed pressure changes, and when the file is opened.

**Drawing and routes**
- A new room is grade D, and covers whatever was there. A door goes when its wall does. The sheet reaches a million tiles each way.
- A room that's cut in two becomes two rooms, and the largest piece keeps its name. Each other takes the lowest number from 2 that gives a name no other room has, as in "Hall (3)". Names that I type may repeat.
- An erased airlock's floor goes to the neighbor that shares the most wall with it, counting the outside as one neighbor. In a tie a room beats the outside, and among rooms the one whose shared wall comes first wins, top to bottom and then left to right.
- A room's label stays in the part of its floor that's in view. A pressure that doesn't fit ends in an ellipsis. In an airlock one tile wide, a kind's tag takes the place of the name, and the grade is left out only from 1,000 Pa up or down.
- A skip counts both ways, so a route from B to D is flagged like one from D to B.
- A route can't be traced through a wall, or for staff through a hatch. If a later change puts one in its way, it's flagged there.

**Files**
- If a save finds that something else has changed the file, or that it can't be written, the screen says "Not saved". A program that a signal stops makes its last save, and then ends by that signal.
- A plan that gives a kind to a room that isn't an airlock is refused. Plans from before there were kinds open with plain airlocks, but versions from then refuse a plan that this one has saved.
- A plan whose own name ends in `.csv` gets no schedule. A dot that begins the plan's name doesn't start an ending.
- In a schedule, doors are level if they're on the same row of the screen, so a door in a side wall comes before one in the wall below it. A name is quoted if it has a comma, a double quote or a line break.
