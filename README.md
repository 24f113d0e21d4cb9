# Clean Room Door Plan
This terminal program is for an engineer who lays out a medicine plant. You draw the rooms and doors, and it gives you air pressures that keep dirt out and powder in. If no pressures can, it shows which doors conflict and where an airlock would settle that.

Each room has a grade of cleanliness. From dirtiest to cleanest, the grades are U (unclassified), D, C, B and A. The outside is U, and pressures are measured from it in pascals (Pa). Air has to flow from cleaner rooms toward dirtier ones, except that it always flows into a dusty room, to hold the powder in.

An airlock is a small room with two doors that takes the place of one door. Air passes through a cascade airlock (`CAS` on the drawing), leaves a bubble (`BUB`) at every door, and enters a sink (`SNK`) at every door. A plain airlock asks for nothing of its own.

## An example
Build the program, and open a small tablet factory in a new file.

    stet build
    tmp/main factory.json --example

The screen says "No pressures work", and shows why.

    ┌──■────────┬───────────┬───────────┬───────────┐
    │ Warehouse ! Test lab  │ Lab prep  │  Packing  │    1 2 3 4  a chain of conflicting doors
    │     U     4◆    B     │     C     │     D     │    ◆        an airlock is needed here
    │           │           │           │           │    !        a route skips a grade here
    │           │           │           │           │    ░        a dusty room
    │           │           1           │           │    ■        a door
    │           ├───────────┴────────2──┴────────■──┤
    │           │             Corridor              │
    │           3                 D                 │
    ├───────────┼────────■──┬──■────────┬────────■──┤
    │   Lobby   │  Gowning  │░░Milling░░│░░░Press░░░│
    │     U     │     D     │░░░░░D░░░░░│░░░░░D░░░░░│
    │           │           │░░░░░░░░░░░│░░░░░░░░░░░│
    │           │           │░░░░░░░░░░░│░░░░░░░░░░░│
    │           ■           │░░░░░░░░░░░■◆░░░░░░░░░░│
    └──■────────┴───────────┴───────────┴───────────┘

Doors 1 to 3 each need a drop of 10 Pa, but hatch 4 won't open against more than 25. Milling and Press conflict too, since each has to draw air from the other.

1. Press Tab five times to reach the advice for the hatch, and `a` to build a grade C cascade there.
2. Press Tab once to reach Milling's door to Press, and `a` to build a grade D bubble. The screen now says "Pressures work". Each room shows its pressure, and each door its airflow. One `!` stays, because a route still goes from U straight to C.
3. Press `w` to write the door schedule, and `q` to quit.

The schedule goes beside the plan, in `factory.csv`. It has a row for each door and hatch, and air goes from From to To. It begins like this:

    Opening,From,From grade,From Pa,To,To grade,To Pa,Drop Pa
    door,Outside,U,0,Warehouse,U,0,0
    hatch,Airlock 1,C,20,Warehouse,U,0,20
    hatch,Test lab,B,30,Airlock 1,C,20,10
    door,Test lab,B,30,Lab prep,C,20,10

## Your own plan
Run `tmp/main plan.json` to start a plan or to reopen one. Each change is saved as you go. Press `?` for all the keys and symbols. NOTES.md has the finer rules.

| To | Press |
|-|-|
| draw a room | `r`, arrows, Enter, then its name and Enter |
| set its grade, make it dusty or an airlock, fix its pressure | `g`, `k`, `p` |
| make an airlock plain, a cascade, a bubble or a sink | `t` |
| add a door or a hatch, set which way its air flows | `d` or `h` on a wall, `f` |
| trace a route for staff or materials | `s` or `m`, arrows, Enter |
| change the rules, such as the least drop at an airlock's door (the airlock drop) | `o` |
| cut floor away, erase, undo | `c`, `x`, `u` |

## Limits
**Drawing and saving**
- A tile with no room counts as outside, at 0 Pa, even when it's walled in. Cutting leaves such tiles, and so does erasing a room that isn't an airlock.
- Doors have no numbers, so the advice and the schedule name two doors between the same rooms alike.
- The box of rules can cover part of a label, even a pressure's minus sign.
- After "Not saved", you can't save under another name. The plan is printed when you quit, so closing the terminal loses your changes.

**Advice**
- Advice isn't saved. If you build part of it and reopen the plan, the rest may differ, and an airlock that you built may turn out needless.
- Advice counts an airlock as a room with a door to each side, and doesn't ask whether there's space to build it. In small rooms one airlock can take the place of the next, so the order can matter.
- Beside cascades, bubbles and sinks that you've drawn, the search stops trying other airlocks after 2,000,000 checks of a door, or about a second. Each door then gets only an even share of 500,000 more. A row of 50 rooms and cascades under tight rules can reach that limit, and the screen says "The search for airlocks was cut short".
- Advice that's cut short may have more airlocks than a full search would give, or remove a door that airlocks could have kept. Rarely, two or more parts are needed only for each other.
- The rest of the work has no limit. Such a row of 120 rooms opens in under 2 seconds, and one of 400 in about 15.

**The schedule**
- `w` replaces only a file that it could have written. One with a reading typed over a drop stays, and the screen says to move or delete it.
- That also stops `w` at an empty file, or at one that a spreadsheet has saved again with CR LF or a byte-order mark.
- A schedule with a changed name, or a row that still adds up, is replaced without warning, so keep your own changes in a copy.
- Plans named `site.v1` and `site.v2` both write `site.csv`, each over the other's.
- If a plan is open twice, the run with the older drawing can write its old numbers over a newer schedule.
- A room named `=1+1` is written as it is, so a spreadsheet may run it as a formula.

**Access**
- The program can't use the network or start other programs, but package.stet lets it read and edit any file that you can. The schedule goes beside a plan that may be in a folder of any depth, and no narrower limit can name that place. Only the two modules that save the plan and the schedule may use files.
- A save can miss a change that another program makes in the instant before the file is replaced.

## What's proved
These hold for any drawing and any rules, whenever the program gives an answer. They're about what it works out, and not how that's painted or written. The proofs and the program look up a tile's room by the same line of code, so a mistake in that line could go unnoticed.

**Pressures**
- They're whole numbers that meet the required difference at every door and hatch, and keep within its maximum. A flow that you set goes your way. The outside is at 0, and each room is at its fixed pressure, or else within the rules' range.
- No air leaves a dusty room, and none flows into a cleaner room unless that one is dusty.
- Air leaves a bubble and enters a sink at every door and hatch, by at least the airlock drop. A cascade has that drop in the way that the grades, dust or a set flow require, and where none does, inward from any room that isn't an airlock.
- Air enters each cascade by one door and leaves by another, and each door and hatch of any airlock has at least that drop. Otherwise there's a warning (`?`) in the cascade or at the door.

**Conflicts and advice**
- If the program says that no pressures work, none do, and the doors and room limits in its chain are impossible even by themselves. If pressures work, it reports no chain and gives no advice.
- The advice is a list of airlocks to build and doors to remove. With all of it followed, some pressures work, and with any one part left out, none do. The program checks this each time that it gives advice, even if the search is cut short.
- Each part of the advice is reported at its own door, and no other advice is.
- If `a` builds an airlock where one is advised, it has the advised grade and kind. It takes one tile beside the door or hatch, and gets a second one like it. A flow that you set there goes on the one by which its air leaves the airlock. No other door or room changes.

**Routes**
- Every step of a route that skips a grade is flagged, at the door, hatch or wall that it crosses. A skip is flagged nowhere else.

**The schedule**
- It's worked out when you ask for one and pressures work, and never otherwise. It comes from the current drawing and its pressures, and changes neither the drawing nor what `u` would undo.
- It has one row for each door and hatch, top to bottom and then left to right, with the names, grades and pressures of the rooms on its two sides. From is the room at the higher pressure, or in still air the one on the left or above.

**The drawing and its files**
- The pressures and findings are those of the current drawing, after any change, undo or redo. Each door is always in a wall.
- Erasing an airlock that has rooms on all sides leaves none of its tiles outside.
- Renaming a room changes nothing that the pressures, the chain and the advice are worked out from.
- The program writes files only to save a plan or a schedule. A plan replaces only a file that holds what this run read as a plan, or tried to save.
- A schedule replaces only a file with a schedule's heading and rows of eight cells for a door or a hatch. Their grades are letters, and their numbers are whole, in the program's own form, and add up to a drop that isn't negative.
- When the screen closes after a change, there's one last save. If that fails, the plan is printed and the exit code is 1, unless a signal stopped the program.

## What's only tested
**Pressures and conflicts**
- The solver and the search finish without a panic, and rows of up to 120 rooms and airlocks open within five seconds.
- The preferred pressures are chosen. Tests compare the solver with trying every set of pressures on small plants.
- A chain is a loop that passes each room only once, with the right shortfall and the right kinds named.
- The warnings about a cascade and an airlock's door are given only where they're due. The other warnings, and the flags for a route that meets a wall or a hatch, are right.

**Advice**
- Unless the search was cut short, no two or more parts could be left out together, and fresh advice removes a door only if no airlocks, one to a door, could keep it. The proofs alone would allow advice that only removes doors. Tests compare the search with trying every set of airlocks on small plants.
- An airlock gets the right grade and kind, and `a` finds a place for it where there is one.
- Building the advised airlocks in any order ends the conflict, if there's space. The rest of the advice stays as it was while you build, redraw or rename, and names don't matter to later steps.

**The screen and the keys**
- Everything is painted in the right place with the right words, including the notice that a search was cut short. Tests read generated factories back off the screen.
- The keys, the box of rules and undo work. Each room stays in one piece, and pieces that are cut off get the right names. The right room gets an erased airlock's floor, and the right doors go.

**Files**
- Your latest drawing is saved as you go, and reads back as the same plan. Tests cover a failing disk, a kill, a power loss, and two runs that save at once.
- The plan and the schedule are written under the right names. The schedule's text is right, including its Drop Pa column, and it's written before the next key.
- `w` does replace its own last schedule, and spares a plan named `.csv`, and a schedule with other quoting or line endings.
