# Reviews

## 2027-01-08, after the door schedule
One bug was found: a freeze, on an unusual plan. No wrong pressure, advice or schedule was found.

### Bug: a row of rooms and cascades freezes the program for minutes
**Input.** 54 rooms in a row, grade C rooms alternating with grade D cascades. There's a door between each pair, and one from the first room to the outside. Each cascade has a flow set into the room on its right, against the grades. The set flow's drop, the airlock drop and the most across a door are all 15 Pa. This writes it as `row.json`:

```python
import json
n = 54
tile = lambda x: {"x": x, "y": 0}
lock = {"grade": "d", "purpose": "airlock", "kind": "cascade"}
rooms = [{"room": {"name": f"R{x}", **(lock if x % 2 else {"grade": "c"})}, "tiles": [tile(x)]} for x in range(n)]
doors = [{"edge": {"tile": tile(x), "side": "right"}, "door": {"flow": "forward"} if x > 0 and x % 2 else {}} for x in [*range(n - 1), -1]]
rules = {"set_flow_drop": 15, "airlock_drop": 15, "max_across_door": 15}
json.dump({"rules": rules, "rooms": rooms, "doors": doors, "routes": []}, open("row.json", "w"))
```

**Right answer.** The conflict and its advice within a few seconds. Random plans of 400 rooms take 2 s at most, and so should a smaller one.

**What it did.** `tmp/main row.json` took 165 s to show the plan, and 17 s with `n = 46`. With 16 Pa across a door it opened in 37 s, and lowering that to 15 in the rules then froze the screen for 148 s. Ctrl-C did nothing meanwhile. With grades A and U in place of C and D, rooms of 3 tiles by 3 and a lowest pressure of -10, opening took 8 s for 32 rooms, 65 s for 36 and 171 s for 38.

The keys can draw this plan, but it takes a long row and tight rules. With the default rules, no such row of 120 rooms took over 4 s.

### For the owner to decide
Each of these was seen, and each is as README.md, NOTES.md or the ticket says.
1. **`w` replaces a schedule that someone has filled in, with no warning.** A last cell changed to `measured 7 FAIL` and a row added by hand were both lost. Only extra columns, or lines that aren't door rows, protect it. Should `w` ask first, or keep the old file?
2. **Two plans can share a schedule.** `site.v1` and `site.v2` both write `site.csv`, each over the other's, and the file doesn't say which plan it's from.
3. **A schedule that's saved again with CR LF or a byte-order mark blocks `w`,** as does an empty file. Spreadsheets often save that way. The screen says "something else is in site.csv", and the old numbers stay until that file is moved or deleted.
4. **A room named `=1+1` is written as it is,** so a spreadsheet may run it as a formula.
5. **Advice can't always be built in the order that you choose.** Take four dusty D rooms of 3 by 3 in a square, with a door in the middle of each inner wall. After `a` at the top door and the bottom one, `a` at the left one says "Neither side has a tile to spare". In the order left, top, right, bottom, all four are built.
6. **After "Not saved", there's no way to save under another name.** With a plan open twice, the second run's changes are only printed when it ends. Closing its terminal lost them.

### What was tried
- **Pressures and advice:** 115,000 random plans of 4 to 20 rooms, through an uncommitted caller, against a model written from NOTES.md. It compared the verdict, the preferred pressures and each advised kind, and on the small ones tried lesser sets of advice and other ways to keep a removed door. Following the advice in a random order ended the conflict, unless `a` had no space. In 803 tries at building one airlock and reopening, the built one never turned out needless, though NOTES.md allows that.
- **Time:** random plans of up to 400 rooms, a search for slow plans, repeating rows, and a room of 501 by 501 tiles.
- **Files,** in the built program: 25 odd file names, links, a pipe or a folder in the schedule's place, a plan that's empty, cut short, replaced or removed, two runs at once, and a hangup just after a change. A folder that can't be written to wasn't tried, since the review ran as root.
- **The screen:** the example, `w` in each mode and just before `q`, undo and redo, pastes, names with quotes, line breaks, escapes and wide letters, and terminals down to 1 by 1.

## 2027-01-08, a second look
One small bug was found, in the advice. No wrong pressure, lost drawing or panic was found. The freeze above isn't fixed, and wasn't tried again.

### Bug: renaming an airlock changes the advice, so one that's built turns out needless
**Input.** Four rooms with the default rules. This writes them as `four.json`:

```python
import json
tile = lambda x, y: {"x": x, "y": y}
square = lambda x, y: [tile(x + i, y + j) for j in range(3) for i in range(3)]
rooms = [
    {"room": {"name": "Fill", "grade": "b", "fixed": 45}, "tiles": square(0, 0)},
    {"room": {"name": "Store", "grade": "d"}, "tiles": square(3, 0)},
    {"room": {"name": "Entry", "grade": "a", "purpose": "airlock", "kind": "bubble"}, "tiles": square(0, 3)},
    {"room": {"name": "Mill", "grade": "c", "purpose": "dusty"}, "tiles": square(3, 3)},
]
edges = [(2, 1, "right"), (1, 2, "bottom"), (2, 4, "right"), (1, 5, "bottom"), (5, 4, "right"), (4, 5, "bottom")]
doors = [{"edge": {"tile": tile(x, y), "side": side}, "door": {}} for x, y, side in edges]
json.dump({"rules": {}, "rooms": rooms, "doors": doors, "routes": []}, open("four.json", "w"))
```

1. Run `tmp/main four.json`. Four airlocks are advised.
2. Press `a` at Mill's right door, and at Entry's bottom door. Two are left: a B sink between Fill and Entry, and a D bubble at Mill's bottom door.
3. Move into Entry, press `n`, and name it `Gowning`.
4. Build the airlocks that are shown.

**Right answer.** A name changes nothing about the air, so the two that were left stay advised, as they do if Mill is renamed. Rule 5 in NOTES.md promises that within one run, none of the airlocks that I'm shown and build could have been left out. NOTES.md does allow fresh advice when "a room's settings change", but it makes no such exception to rule 5.

**What it did.** At step 3, with no word, the bubble at Mill's bottom door was replaced by a B cascade between Gowning and Mill. After step 4, the airlock at Mill's right door is needless: extend Mill over it with `e`, and pressures still work. `u` just after step 3 brings the earlier advice back.

It's rare. On 3.8 million random plans of 4 to 12 rooms, the drawn airlocks were renamed before each piece of advice was followed. The advice changed in about 21,700, and in 982 of those a built airlock or a removed door turned out needless. Renaming the other rooms in those 982 changed nothing.

### For the owner to decide
Each of these was seen, and neither README.md nor NOTES.md rules it out. The numbers go on from the list above.

7. **A run that has an old plan open writes old numbers over a newer schedule.** With a plan open twice, one run changed Lab from D to C, pressed `w` and quit. `w` in the other said "Wrote two.csv", and put Lab back to D and 10 Pa in the schedule. Nothing said that the plan's file had changed. Should `w` warn of that?
8. **Erasing an airlock leaves a hole that counts as the outside.** Build the airlock of the ticket's case 4, and press `x` in it. Its tile, walled in on all sides, is now at 0 Pa with both doors. The screen says "Pressures work", with two warnings of dirtier air, and the schedule has Mill and Press drawing air from `Outside`. Should the tile go back to its room, or a walled-in outside be flagged?
9. **Cutting can give two rooms one name.** Cut a piece off Hall with `c`, and then another. Both are `Hall (2)`, and their doors had identical lines in the schedule. Two doors between the same rooms can't be told apart either, in the schedule or in the words of the advice. Should names be unique, and doors numbered?
10. **The rules' box can hide a pressure's sign.** At 120 columns, its edge left `10` showing of a room's `U -10`, just when the rules are being changed to see their effect.

### What was tried
- **Drawing:** 884 random runs of keys in the built program, typed in bursts while the terminal was resized. Each saved plan matched a separate model of rooms, cuts, doors, flows, names, rules, routes, undo and redo. The model leaves out `a`, Tab, and cuts into equal pieces.
- **Following advice:** 28,000 plants of corridors or grids, of up to 108 rooms, with usual rules, through an uncommitted caller. Up to 12 steps were followed in each, and the rest of the advice always stayed. A search for a slow step among 60 rooms found none over 31 ms.
- **Files:** a folder and a plan that can't be written to, which the last review left out. Both say why, and the plan is printed at the end. Also 16 hand-edited plans, such as a repeated or misspelt key, two plans in one file, and a name of a million letters. Each opened, or was refused and left alone.
- **The terminal:** saving while a key is held on 900 rooms, then a hangup. Ctrl-Z, SIGTERM, SIGINT, SIGQUIT or a closed terminal just after a change, and each kept it. Also odd answers for a fixed pressure, odd values of `TERM`, and a terminal with no size.
