# Clean Room Door Plan
Draw a medicine plant's rooms and doors in the terminal, and get the air pressures that keep dirt out and powder in, or the reason that none can.

    stet build
    tmp/main factory.json --example    # a small tablet factory, in a new file
    tmp/main plan.json                 # your own plan, new or saved

Each change is saved as you go. Press `?` for all the keys and symbols.

    ┌──■────────┬───────────┬───────────┬───────────┐
    │ Warehouse ! Test lab  │ Lab prep  │  Packing  │    1 2 3 4  a chain of conflicting doors
    │     U     4◆    B     │     C     │     D     │    ◆        an airlock is needed here
    │           │           │           │           │    !        a route skips a grade here
    │           │           │           │           │    ░        a dusty room
    │           │           1           │           │
    │           ├───────────┴────────2──┴────────■──┤
    │           │             Corridor              │
    │           3                 D                 │
    ├───────────┼────────■──┬──■────────┬────────■──┤
    │   Lobby   │  Gowning  │░░Milling░░│░░░Press░░░│
    │     U     │     D     │░░░░░D░░░░░│░░░░░D░░░░░│
    │           │           │░░░░░░░░░░░│░░░░░░░░░░░│
    │           │           │░░░░░░░░░░░│░░░░░░░░░░░│
    │           ■           │░░░░░░░░░░░■◆░░░░░░░░░░│
    └──■────────┴───────────┴───────────┴───────────┘

In the example, doors 1 to 3 each need 10 Pa, and hatch 4 won't open against more than 25. Press Tab until the cursor is at a ◆, and `a` to build the airlock. Once both are built, each room shows its pressure and each door its airflow.

| To | Press |
|-|-|
| draw a room | `r`, arrows, Enter, then its name and Enter |
| set its grade, make it dusty or an airlock, fix its pressure | `g`, `k`, `p` |
| make an airlock plain, a cascade, a bubble or a sink | `t` |
| add a door or a hatch | `d` or `h`, on a wall |
| trace a route for staff or materials | `s` or `m`, arrows, Enter |
| change the required differences and limits | `o` |
| write the door schedule, for a spreadsheet | `w` |
| erase, undo, quit | `x`, `u`, `q` |

A tile with no room counts as outside, at 0 Pa, even when it's walled in. Cutting with `c` leaves such tiles, and so does erasing a room that isn't an airlock. An erased airlock's floor goes to the neighbor that shares the most wall with it, counting the outside as one neighbor. In a tie a room beats the outside, and among rooms the one whose shared wall comes first wins, top to bottom and then left to right.

Air passes through a cascade (`CAS` on the drawing), leaves a bubble (`BUB`) at every door, and enters a sink (`SNK`) at every door, each by at least the airlock drop in the rules. A plain airlock asks for nothing. A `?` marks any airlock's door that has less than that drop, and a cascade that the rules don't send air through. Advice names a kind as well as a grade. It isn't saved, so what's promised of it holds within one run.

Beside cascades, bubbles and sinks that you've drawn, there can be too many sets of airlocks to try. So the search stops trying others after 2,000,000 checks of a door, which is about a second's work, and from then on each door gets only an even share of 500,000 more. A row of 50 rooms and cascades under tight rules can reach that limit, and the screen then says "The search for airlocks was cut short". The advice is still enough, and no part of it can be left out. But it may have more airlocks than a full search would give, or remove a door that airlocks could have kept, and rarely two or more parts are needed only for each other. The rest of the work has no limit, and grows with the plan: such a row of 120 rooms opens in under 2 seconds, and one of 400 in about 15.

While pressures work, `w` writes the door schedule beside the plan, so `factory.json` gives `factory.csv`. It has a line for each door and hatch, top to bottom and then left to right:

    Opening,From,From grade,From Pa,To,To grade,To Pa,Drop Pa
    door,Gowning,D,10,Lobby,U,0,10
    door,Corridor,D,15,Gowning,D,10,5

Air goes from From to To, and in still air From is the room on the left or above. `w` replaces the last schedule only if each row is one that it could have written: the grades are their letters, the numbers are whole and in its own form, and the drop is From's pressure less To's, and isn't negative. Any other file stays, such as one with a reading typed over a drop, and the screen says to move or delete it. A changed name, a row that still adds up, or another plan's schedule can't be told from your last one, and is replaced. So keep your own changes in a copy.

## What it may touch
Its limits in package.stet let it read and edit any file that you can, though it can't use the network or start other programs. That's because the schedule goes beside the plan, in any folder, and a limit can't name a file beside an argument. A pattern such as `*.csv` covers only the working folder, and none covers folders of every depth, so a narrower limit would stop `w` for some plans.

So nothing outside the program confines it to the plan and its schedule. Only the two modules that save those may use files, and what they may replace is proved below. That they pick the right names is only tested.

## What's proved
These hold for any drawing and any rules, if the program gives an answer. How soon it answers isn't proved.

The proofs are about what the program works out from the drawing and the rules. Reading your keys and your file, painting the screen, and the text that goes into a file are only tested.

**Pressures**
- They're whole numbers that meet the required difference at every door and hatch of the drawing, between the rooms on its two sides, and keep within its maximum. A flow that you set goes the way that you set it. The outside is at 0, and each room is at its fixed pressure, or else within the rules' range.
- No air leaves a dusty room, and none flows into a cleaner room unless that one is dusty.
- Air leaves a bubble and enters a sink at every door and hatch, by at least the airlock drop. A cascade has that drop in the way that the grades, dust or a set flow require, and where none does, inward from any room that isn't an airlock.
- Air enters each cascade by one door and leaves by another, by at least that drop, or there's a warning in it.
- Each door and hatch of an airlock has at least that drop across it, or a warning at it.

**Conflicts**
- If it says that no pressures work, none do. The doors and room limits in the chain that it reports are impossible even by themselves.
- If pressures work, it reports no chain and gives no advice.

**Airlocks**
- The advice is a list of airlocks to build and doors to remove. With all of it followed, some pressures work. With any one part left out, none do. The program checks this each time that it gives advice, even if the search is cut short. It counts an airlock as a room of the advised grade and kind, with a door to each side, and doesn't ask whether there's space to build it.
- Each part of that advice is reported at its own door, and no other advice is.
- If `a` builds an airlock where one is advised, it has the advised grade and kind. It takes one tile beside the door or hatch, and gets a second one like it. A flow that you set there goes on the one by which its air leaves the airlock. No other door or room changes.
- Erasing an airlock that has rooms on all sides leaves none of its tiles outside. Which room gets them, and which doors go, are only tested.

**Routes**
- Every step of every route that skips a grade is flagged, at the door, hatch or wall that it crosses. A skip is flagged nowhere else.

**The door schedule**
- A schedule is worked out when you ask for one and pressures work, and never otherwise. It comes from the current drawing and its pressures, and changes neither the drawing nor what `u` would undo.
- It has one line for each door and hatch, top to bottom and then left to right, with the names, grades and pressures of the rooms on its two sides. From is the room at the higher pressure, or in still air the one on the left or above.
- Working out the Drop Pa column, and getting those lines into the file, are only tested.

**The drawing and its file**
- The pressures and findings are those of the current drawing, after any change, undo or redo. Each door is always in a wall.
- Renaming a room changes none of what the pressures, the chain and the advice are worked out from. That the screen then shows the same ones, and that names don't matter to later steps, are only tested.
- The program writes files only to save a plan or a schedule. A plan replaces only a file that holds what this run read as a plan, or tried to save. A schedule replaces only a file that has a schedule's heading, and then only rows of eight cells for a door or a hatch, whose grades are letters and whose numbers are whole, in its own form, and add up to a drop that isn't negative. Either can miss a change that another program makes in the instant before the file is replaced.
- When the screen closes after a change, there's one last save. If that fails, the plan is printed and the exit code is 1, unless a signal stopped the program. That a save writes your latest drawing is only tested.

The proofs and the program look up a tile's room by the same line of code, so a mistake in that line could go unnoticed.

## What's only tested
- Painting the pressures, kinds, arrows, chain, advice and flags in the right places, and their words. Tests read generated factories back off the screen, and labels wherever the screen cuts them.
- That the solver and the search for airlocks finish without a panic, and which pressures are preferred. The solver is compared with trying every set of pressures on small plants.
- That no two or more parts of the advice could be left out together, unless the search was cut short.
- That the screen says when the search is cut short, and that rows of up to 120 rooms and airlocks open within five seconds.
- That fresh advice from a full search removes a door only if no airlocks, one to a door, could keep it, and which grade and kind an airlock is given, by advice or by `a`. The proofs alone would allow advice that only removes doors. The search is compared with trying every set of airlocks on small plants.
- That building the advised airlocks one at a time, in any order, ends the conflict if there's space for them, and that `a` finds a place where there is one. That the rest of the advice stays as it was, with its kinds, while you build or redraw.
- That a chain is a loop that passes each room only once, how many pascals it conflicts by, the kinds that it names, that those two warnings about airlocks are given only where they're due, the other warnings, and the flags for a route that meets a wall or a hatch.
- The schedule's text, its file's name, that it's written before the next key, and what the screen says of it. That `w` does replace its own last schedule, and spares a plan named `.csv`, and a schedule with other quoting or line endings. Tests compare the schedules of generated factories with what's on the screen.
- The keys, the dialog that shows and changes the rules, undo, that each room stays in one piece, and the names of pieces that are cut off.
- That what's saved reads back as the same plan, and that it's saved as you go. Tests cover a failing disk, a kill, a power loss, and two runs that save at once.
