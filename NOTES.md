# Notes

## Open questions
None.

## Rules that must always hold
1. The pressures I'm given are whole numbers that meet the required difference at every door and hatch.
2. Air never leaves a dusty room, and never flows into a cleaner room unless that one is dusty.
3. I'm told that no pressures work only when none do, and the highlighted doors are enough to cause that.
4. A route that skips a grade is always flagged, at the door where it happens.
5. If I build the airlocks that I'm shown, with their kinds, the conflict is gone, and none of them could have been left out. This holds within one run, since advice isn't saved. If I build some and reopen the file, the rest may be advised differently, and one that I've built may turn out needless.
6. My drawing is never lost without a word, and a file that isn't my plan is never overwritten, except an earlier schedule by a new one.
7. In any pressures I'm given, air leaves a bubble and enters a sink at every door, by at least the airlock drop, and passes through a cascade unless I'm warned.
8. No airlock's door is left with less than the airlock drop without a warning.
9. A schedule lists every door and hatch once, with the pressures that the screen gave when I pressed `w`.
10. Erasing an airlock that has rooms on all sides never leaves a piece of the outside in its place.
11. `w` never replaces a file with a row that it couldn't have written: the grades are their letters, the numbers are whole and in its own form, and the drop is From's pressure less To's, and isn't negative.
12. A room's name never changes the pressures, the chain or the advice.

## Other rules
- The grades are U (unclassified), D, C, B and A, from dirtiest to cleanest. The outside is U.
- A dusty room may draw air from a dirtier one, and the door gets a warning. A switch in the rules makes that a conflict, which an airlock settles. Two dusty rooms that share a door are always a conflict.
- The drop toward a dirtier room is the same however many grades apart the rooms are. Between rooms of one grade none is required, unless one is dusty or a flow is set.
- A flow that's set by hand adds to the other rules, and never overrides them. When an airlock is built at its door, it stays on the door by which its air leaves the airlock, so the airlock may blow into both rooms.
- A fixed pressure replaces the rules' range for that room.
- A room's usual pressure is one grade drop for each grade above U, less the dust drop if it's dusty, or the airlock drop if it's a sink. It goes lower only as far as it must, and then higher only as far as it must.
- One chain is highlighted at a time, but airlocks are shown for all conflicts. While there's any conflict, no pressures or airflow are shown.
- Besides its kind, an airlock follows the same rules as any room that isn't dusty, and its grade counts for routes. One that doesn't have exactly two doors or hatches gets a warning.
- Only an airlock has a kind. It starts plain when `k` makes it, and a file that gives a kind to another room is refused. Older plans open with plain airlocks, but older versions refuse a plan that this one has saved.
- The airlock drop starts at 5 Pa. At each of its doors and hatches, a plain airlock asks nothing, a bubble is that much above the room beyond, and a sink is that much below it.
- A cascade needs the airlock drop in whichever way the grades, dust or a set flow require at a door. Where none does, air flows into it, unless the room beyond is an airlock too: then it asks nothing there.
- A kind adds to the other rules, and never overrides them. Of several drops the same way, the largest counts. Where that's a kind's drop, even in a tie, the chain names the airlock and its kind.
- A cascade gets a warning unless the rules make air enter it by one door and leave by another. Grades, dust, set flows, its own kind, and a bubble or a sink next door all count for that, but fixed pressures don't. While pressures work, an airlock's door with less than the airlock drop across it gets one warning, even between two airlocks.
- In fresh advice, each airlock has the first of cascade, bubble and sink that works at its grade with the rest of the advice, and is plain only if none does. A cascade works only if it wouldn't get the cascade's warning. Advice never changes the kind of an airlock that's drawn.
- Where no airlock is advised, `a` takes the first of those kinds that keeps the pressures working, and passes over a cascade that would get the cascade's warning. If none does, or there's a conflict, it builds a plain one.
- The advised airlocks may not be the fewest. Fresh advice from a full search marks a door to be removed only if no airlocks, one to a door, could keep it beside the doors that stay. Rule 5 counts on its removal. Two airlocks in a row are never advised at one door, only hinted at.
- Advice from a search that was cut short stands like any other, with its notice. The search isn't taken up again until the advice is worked out afresh.
- Advice stays as it is, kinds and all, while I follow it, redraw or rename, for as long as it's enough and each part is needed. It's worked out afresh when a rule or a room's grade, purpose, kind or fixed pressure changes, and when the file is opened.
- Building an airlock takes one tile from either side of the door. It's refused if that would take a whole room, cut one in two, or take another door. In a small room, one airlock can use up the place for the next.
- A skip counts both ways, so a route from B to D is flagged like one from D to B.
- A route can't be traced through a wall, or for staff through a hatch. If a later change puts one in its way, it's flagged there.
- A new room is grade D, and covers whatever was there. A room that's cut in two becomes two rooms, and a door goes when its wall does.
- The largest piece of a cut room keeps its name. Each other takes the lowest number from 2 that gives a name no other room has, as in "Hall (3)". I may still type the same name twice.
- If a save finds that something else has changed the file, or that it can't be written, the screen says "Not saved". A plan that I've changed is saved once more at the end. If that fails, the plan is printed, and the exit code is 1, unless a signal stopped the program, which then ends by that signal.
- A file counts as an earlier schedule only if `w` could have written it byte for byte. So one with added notes, columns or blank lines stays, as does one with other quoting or line endings, or a pressure beyond 100,000 Pa. A plan whose own name ends in `.csv` gets no schedule.
- In a schedule, doors are level if they're on the same row of the screen, so a door in a side wall comes before one in the wall below it. A name with a line break is quoted too, and one that a spreadsheet might take for a formula is written as it is. A dot that begins the plan's name doesn't start an ending.
- A room's label stays in the part of its floor that's in view. A pressure that doesn't fit ends in an ellipsis. In an airlock one tile wide, a kind's tag takes the place of the name, and the grade is left out only from 1,000 Pa up or down.
- Pressures are within 100,000 Pa of the outside, and the sheet reaches a million tiles each way.
