#!/usr/bin/env python3
# Opens rows of cascades, which are the hardest plans to advise, in the built program. Each has to
# show its conflict and advice within five seconds, and so does a change to its rules.
# Then does the same with rows that repeat a few random rooms and doors.
import random
from harness import Run, door, room, tile, write_plan


# Each room comes with the door on its right, and the first also has one to the outside.
def write_row(count, pattern, rules):
    rooms = [room([tile(x, 0)], name=f"R{x}", **pattern[x % len(pattern)][0]) for x in range(count)]
    doors = [door(x, 0, "right", **pattern[x % len(pattern)][1]) for x in range(count - 1)]
    write_plan("row.json", rooms, doors + [door(-1, 0, "right")], rules)


def tight_rules(drop, most_across_door):
    return {"set_flow_drop": drop, "airlock_drop": drop, "max_across_door": most_across_door}


def any_room_and_door(dice, is_airlock):
    settings = {"grade": dice.choice(["unclassified", "d", "c", "b", "a"])}
    if is_airlock:
        settings.update(purpose="airlock", kind=dice.choice(["cascade", "cascade", "bubble", "sink"]))
    elif dice.random() < 0.2:
        settings.update(purpose="dusty")
    return settings, dice.choice([{}, {"flow": "forward"}, {"flow": "backward"}])


def open_row(title):
    return Run(title, "row.json", seconds=5)


conflict_and_advice = ("No pressures work", "must be 15 Pa above", "Put a grade")
cascades = [({"grade": "c"}, {}), ({"grade": "d", "purpose": "airlock", "kind": "cascade"}, {"flow": "forward"})]
for count in (54, 56, 120):
    write_row(count, cascades, tight_rules(15, 15))
    with open_row(f"{count} rooms") as run:
        run.wait_for(*conflict_and_advice)

    write_row(count, cascades, tight_rules(15, 16))
    with open_row(f"{count} rooms at 16 Pa") as run:
        run.wait_for(*conflict_and_advice)
        # The fifth rule is the most across a door, and the help can't open until that has been changed.
        run.press("o" + "\x1b[B" * 4 + "\x1b[D\r?")
        run.wait_for("undo / redo")

for seed in range(150):
    dice = random.Random(seed)
    pattern = [any_room_and_door(dice, at % 2 or dice.random() < 0.3) for at in range(dice.randint(2, 4))]
    drop = dice.choice([10, 15])
    limits = {"lowest": dice.choice([-10, -30, -1000]), "highest": dice.choice([30, 60, 1000])}
    write_row(100, pattern, {**tight_rules(drop, drop + dice.choice([0, 0, 1, 5])), **limits})
    with open_row(f"seed {seed}") as run:
        run.wait_for("ressures work")
