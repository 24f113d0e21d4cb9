# Clean Room Door Plan
Draw a medicine plant's rooms and doors in the terminal, and get the air pressures that keep dirt out and powder in, or the reason that none can.

    stet build
    tmp/main factory.json --example    # a small tablet factory, in a new file
    tmp/main plan.json                 # your own plan, new or saved

Each change is saved as you go. Press `?` for all the keys and symbols.

    ┌──■────────┬───────────┬───────────┬───────────┐
    │ Warehouse ! Test lab  │ Lab prep  │  Packing  │    1 2 3 4  a chain of conflicting doors
    │     U     4◆    B     │     C     │     D     │    ◆        an airlock is needed here
    │           │           │           │           │    !        a route skips a grade here
    │           │           │           │           │    ░        a dusty room
    │           │           1           │           │
    │           ├───────────┴────────2──┴────────■──┤
    │           │             Corridor              │
    │           3                 D                 │
    ├───────────┼────────■──┬──■────────┬────────■──┤
    │   Lobby   │  Gowning  │░░Milling░░│░░░Press░░░│
    │     U     │     D     │░░░░░D░░░░░│░░░░░D░░░░░│
    │           │           │░░░░░░░░░░░│░░░░░░░░░░░│
    │           │           │░░░░░░░░░░░│░░░░░░░░░░░│
    │           ■           │░░░░░░░░░░░■◆░░░░░░░░░░│
    └──■────────┴───────────┴───────────┴───────────┘

In the example, doors 1 to 3 each need 10 Pa, and hatch 4 won't open against more than 25. Press Tab until the cursor is at a ◆, and `a` to build the airlock. Once both are built, each room shows its pressure and each door its airflow.

| To | Press |
|-|-|
| draw a room | `r`, arrows, Enter, then its name and Enter |
| set its grade, make it dusty or an airlock, fix its pressure | `g`, `k`, `p` |
| make an airlock plain, a cascade, a bubble or a sink | `t` |
| add a door or a hatch | `d` or `h`, on a wall |
| trace a route for staff or materials | `s` or `m`, arrows, Enter |
| change the required differences and limits | `o` |
| write the door schedule, for a spreadsheet | `w` |
| erase, undo, quit | `x`, `u`, `q` |

Air passes through a cascade (`CAS` on the drawing), leaves a bubble (`BUB`) at every door, and enters a sink (`SNK`) at every door, each by at least the airlock drop in the rules. A plain airlock asks for nothing. A `?` marks any airlock's door that has less than that drop, and a cascade that the rules don't send air through. Advice names a kind as well as a grade. It isn't saved, so what's promised of it holds within one run.

While pressures work, `w` writes the door schedule beside the plan, so `factory.json` gives `factory.csv`. It has a line for each door and hatch, top to bottom and then left to right:

    Opening,From,From grade,From Pa,To,To grade,To Pa,Drop Pa
    door,Gowning,D,10,Lobby,U,0,10
    door,Corridor,D,15,Gowning,D,10,5

Air goes from From to To, and in still air From is the room on the left or above. Each `w` replaces the last schedule, so keep your own changes in a copy. If any other file has that name, it's left alone and the screen says so.

## What's proved
These hold for any drawing and any rules, if the program gives an answer.

**Pressures**
- They're whole numbers that meet the required difference at every door and hatch of the drawing, between the rooms on its two sides, and keep within its maximum. A flow that you set goes the way that you set it. The outside is at 0, and each room is at its fixed pressure, or else within the rules' range.
- No air leaves a dusty room, and none flows into a cleaner room unless that one is dusty.
- Air leaves a bubble and enters a sink at every door and hatch, by at least the airlock drop. A cascade has that drop in the way that the grades, dust or a set flow require, and where none does, inward from any room that isn't an airlock.
- Air enters each cascade by one door and leaves by another, by at least that drop, or there's a warning in it.
- Each door and hatch of an airlock has at least that drop across it, or a warning at it.

**Conflicts**
- If it says that no pressures work, none do. The doors and room limits in the chain that it reports are impossible even by themselves.
- If pressures work, it reports no chain and gives no advice.

**Airlocks**
- With all of the advice followed, some pressures work. With any one part left out, none do. Here an airlock is a room of the advised grade and kind, with a door to each side. The proof rests on the search running the solver on its own advice, so this is checked on every call.
- Each part of that advice is reported at its own door, and no other advice is.
- If `a` builds an airlock where one is advised, it has the advised grade and kind. It takes one tile beside the door, gets a second door of the same kind, keeps a flow that you set on the door by which its air leaves, and changes no other door or room.

**Routes**
- Every step of every route that skips a grade is flagged, at the edge that it crosses. A skip is flagged nowhere else.

**The door schedule**
- `w` makes one exactly when pressures work, from the current drawing and its pressures. It changes neither the drawing nor what `u` would undo.
- It has one line for each door and hatch, top to bottom and then left to right, with the names, grades and pressures of the rooms on its two sides. From is the room at the higher pressure, or in still air the one on the left or above. Turning those lines into text, with the drop, is only tested.

**The drawing and its file**
- The pressures and findings are those of the current drawing, after any change, undo or redo. Each door is always in a wall.
- Only two functions write files. The plan's agrees to replace one only if that holds what this run read as a plan, or tried to save. The schedule's agrees only if it begins with a schedule's heading. The library can still miss a change that another program makes in the instant before the new file takes its place.
- When the screen closes after a change, the last save succeeds, or else the plan is printed. The exit code is then 1, unless a signal stopped the program.

The proofs stop at the list of pressures and findings, before the screen, at the schedule's lines, before their text, and at the call that saves, before the disk. They share with the code the one line that looks up a tile's room.

## What's only tested
- Painting the pressures, kinds, arrows, chain, advice and flags in the right places, and their words. Tests read generated factories back off the screen, and labels wherever the screen cuts them.
- That the solver and the search for airlocks finish without a panic, and which pressures are preferred. The solver is compared with trying every set of pressures on small plants.
- That no two or more parts of the advice could be left out together.
- That fresh advice removes a door only if no airlocks, one to a door, could keep it, and which grade and kind an airlock is given, by advice or by `a`. The proofs alone would allow advice that only removes doors. The search is compared with trying every set of airlocks on small plants.
- That building the advised airlocks one at a time, in any order, ends the conflict if there's space for them, and that `a` finds a place where there is one. That the rest of the advice stays as it was, with its kinds, while you build or redraw.
- That a chain is a loop that passes each room only once, how many pascals it conflicts by, the kinds that it names, that those two warnings about airlocks are given only where they're due, the other warnings, and the flags for a route that meets a wall or a hatch.
- The schedule's text, its file's name, that it's written before the next key, and what the screen says of it. That `w` spares a schedule with notes added, and a plan named `.csv`. Tests compare the schedules of generated factories with what's on the screen.
- The keys, undo, and that each room stays in one piece.
- That what's saved reads back as the same plan, and that it's saved as you go. Tests cover a failing disk, a kill, a power loss, and two runs that save at once.
