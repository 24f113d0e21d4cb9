#!/usr/bin/env python3
# Opens a plant of 400 rooms with many conflicts in the built program, changes it, kills the
# program, and checks that the change was saved. An argument sets the number of rooms on a side.
# Then does the same with a plant that's mostly airlocks, under rules that few of them can meet.
import json, random, sys
from harness import Run, door, room, tile, write_plan

side = int(sys.argv[1]) if len(sys.argv) > 1 else 20


def write_square(side, rules, airlock_share):
    dice = random.Random(1)
    rooms, doors = [], []
    for y in range(0, 2 * side, 2):
        for x in range(0, 2 * side, 2):
            settings = {
                "name": f"Room{len(rooms)}",
                "grade": dice.choice(["unclassified", "d", "c", "b"]),
                "purpose": "dusty" if dice.random() < 0.2 else "ordinary",
            }
            if airlock_share and dice.random() < airlock_share:
                settings.update(purpose="airlock", kind=dice.choice(["cascade", "bubble", "sink"]))
            rooms.append(room([tile(x + dx, y + dy) for dy in (0, 1) for dx in (0, 1)], **settings))
            doors += [door(x + 1, y + 1, wall) for wall in ("right", "bottom")]
    route = {"traffic": "staff", "path": [tile(x, 1) for x in range(2 * side)]}
    write_plan("large.json", rooms, doors, rules, [route])


def saved_room_count():
    with open("large.json") as file:
        return len(json.load(file)["rooms"])


def open_and_erase(side, rules, airlock_share):
    write_square(side, rules, airlock_share)
    with Run(f"{side * side} rooms", "large.json", seconds=60) as run:
        run.wait_for("No pressures work")
        run.press("x")
        run.wait_for("Outside: grade")
        run.wait_until("saved", lambda _: saved_room_count() == side * side - 1)


open_and_erase(side, {}, airlock_share=0)
open_and_erase(12, {"airlock_drop": 10, "max_across_door": 10}, airlock_share=0.9)
