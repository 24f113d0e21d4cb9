# Reviews

## 2027-01-08, after the door schedule
One bug was found: a freeze, on an unusual plan. No wrong pressure, advice or schedule was found.

### Bug: a row of rooms and cascades freezes the program for minutes
**Input.** 54 rooms in a row, grade C rooms alternating with grade D cascades. There's a door between each pair, and one from the first room to the outside. Each cascade has a flow set into the room on its right, against the grades. The set flow's drop, the airlock drop and the most across a door are all 15 Pa. This writes it as `row.json`:

```python
import json
n = 54
tile = lambda x: {"x": x, "y": 0}
lock = {"grade": "d", "purpose": "airlock", "kind": "cascade"}
rooms = [{"room": {"name": f"R{x}", **(lock if x % 2 else {"grade": "c"})}, "tiles": [tile(x)]} for x in range(n)]
doors = [{"edge": {"tile": tile(x), "side": "right"}, "door": {"flow": "forward"} if x > 0 and x % 2 else {}} for x in [*range(n - 1), -1]]
rules = {"set_flow_drop": 15, "airlock_drop": 15, "max_across_door": 15}
json.dump({"rules": rules, "rooms": rooms, "doors": doors, "routes": []}, open("row.json", "w"))
```

**Right answer.** The conflict and its advice within a few seconds. Random plans of 400 rooms take 2 s at most, and so should a smaller one.

**What it did.** `tmp/main row.json` took 165 s to show the plan, and 17 s with `n = 46`. With 16 Pa across a door it opened in 37 s, and lowering that to 15 in the rules then froze the screen for 148 s. Ctrl-C did nothing meanwhile. With grades A and U in place of C and D, rooms of 3 tiles by 3 and a lowest pressure of -10, opening took 8 s for 32 rooms, 65 s for 36 and 171 s for 38.

The keys can draw this plan, but it takes a long row and tight rules. With the default rules, no such row of 120 rooms took over 4 s.

### For the owner to decide
Each of these was seen, and each is as README.md, NOTES.md or the ticket says.
1. **`w` replaces a schedule that someone has filled in, with no warning.** A last cell changed to `measured 7 FAIL` and a row added by hand were both lost. Only extra columns, or lines that aren't door rows, protect it. Should `w` ask first, or keep the old file?
2. **Two plans can share a schedule.** `site.v1` and `site.v2` both write `site.csv`, each over the other's, and the file doesn't say which plan it's from.
3. **A schedule that's saved again with CR LF or a byte-order mark blocks `w`,** as does an empty file. Spreadsheets often save that way. The screen says "something else is in site.csv", and the old numbers stay until that file is moved or deleted.
4. **A room named `=1+1` is written as it is,** so a spreadsheet may run it as a formula.
5. **Advice can't always be built in the order that you choose.** Take four dusty D rooms of 3 by 3 in a square, with a door in the middle of each inner wall. After `a` at the top door and the bottom one, `a` at the left one says "Neither side has a tile to spare". In the order left, top, right, bottom, all four are built.
6. **After "Not saved", there's no way to save under another name.** With a plan open twice, the second run's changes are only printed when it ends. Closing its terminal lost them.

### What was tried
- **Pressures and advice:** 115,000 random plans of 4 to 20 rooms, through an uncommitted caller, against a model written from NOTES.md. It compared the verdict, the preferred pressures and each advised kind, and on the small ones tried lesser sets of advice and other ways to keep a removed door. Following the advice in a random order ended the conflict, unless `a` had no space. In 803 tries at building one airlock and reopening, the built one never turned out needless, though NOTES.md allows that.
- **Time:** random plans of up to 400 rooms, a search for slow plans, repeating rows, and a room of 501 by 501 tiles.
- **Files,** in the built program: 25 odd file names, links, a pipe or a folder in the schedule's place, a plan that's empty, cut short, replaced or removed, two runs at once, and a hangup just after a change. A folder that can't be written to wasn't tried, since the review ran as root.
- **The screen:** the example, `w` in each mode and just before `q`, undo and redo, pastes, names with quotes, line breaks, escapes and wide letters, and terminals down to 1 by 1.
