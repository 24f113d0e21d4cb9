# Clean Room Door Plan
Draw a medicine plant's rooms and doors in the terminal, and get the air pressures that keep dirt out and powder in, or the reason that none can.

    stet build
    tmp/main factory.json --example    # a small tablet factory, in a new file
    tmp/main plan.json                 # your own plan, new or saved

Each change is saved as you go. Press `?` for all the keys and symbols.

    ┌──■────────┬───────────┬───────────┬───────────┐
    │ Warehouse ! Test lab  │ Lab prep  │  Packing  │    1 2 3 4  a chain of conflicting doors
    │     U     4◆    B     │     C     │     D     │    ◆        an airlock is needed here
    │           │           │           │           │    !        a route skips a grade here
    │           │           │           │           │    ░        a dusty room
    │           │           1           │           │
    │           ├───────────┴────────2──┴────────■──┤
    │           │             Corridor              │
    │           3                 D                 │
    ├───────────┼────────■──┬──■────────┬────────■──┤
    │   Lobby   │  Gowning  │░░Milling░░│░░░Press░░░│
    │     U     │     D     │░░░░░D░░░░░│░░░░░D░░░░░│
    │           │           │░░░░░░░░░░░│░░░░░░░░░░░│
    │           │           │░░░░░░░░░░░│░░░░░░░░░░░│
    │           ■           │░░░░░░░░░░░■◆░░░░░░░░░░│
    └──■────────┴───────────┴───────────┴───────────┘

In the example, doors 1 to 3 each need 10 Pa, and hatch 4 won't open against more than 25. Press Tab until the cursor is at a ◆, and `a` to build the airlock. Once both are built, each room shows its pressure and each door its airflow.

| To | Press |
|-|-|
| draw a room | `r`, arrows, Enter, then its name and Enter |
| set its grade, make it dusty, fix its pressure | `g`, `k`, `p` |
| add a door or a hatch | `d` or `h`, on a wall |
| trace a route for staff or materials | `s` or `m`, arrows, Enter |
| change the required differences and limits | `o` |
| erase, undo, quit | `x`, `u`, `q` |

## What's proved
For any list of rooms and doors, and any rules, if the program gives an answer:
- Assigned pressures are whole numbers that meet the required difference at every door and hatch, and keep within its maximum. The outside is at 0, and each room is at its fixed pressure, or else within the rules' range.
- At those pressures no air leaves a dusty room, and none flows into a cleaner room unless that one is dusty.
- If it says that no pressures work, none do. The solver's chain of doors and room limits is impossible even by itself.
- Every step of a route that skips a grade is flagged, and no other step is called a skip.
- The pressures and flags are those of the current drawing, after any change, undo or redo.

## What's checked at run time
Advice about airlocks, and doors to remove, is given only after the solver has found pressures for the plant with all of it followed.

## What's only tested
- Turning the drawing into that list of rooms and doors, finding which room a route is in, and putting the chain, arrows and flags in the right places on the screen.
- That the solver finishes, and which pressures it prefers. It's compared with trying every set of pressures on small plants.
- That each advised airlock is needed, and that the one `a` builds works like the one advised.
- The keys, loading and saving, including a failing disk and two runs that save at once.
