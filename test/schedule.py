#!/usr/bin/env python3
# Has the built program write the schedule of 2,500 rooms, beside a plan that's outside the working
# folder, and then replace it. Only a real run meets the limits in package.stet. An argument sets
# the number of rooms on a side.
import csv, os, sys
from harness import Run, door, room, tile, write_plan

side = int(sys.argv[1]) if len(sys.argv) > 1 else 50
squares = [(x, y) for y in range(side) for x in range(side)]


def name(x, y):
    return f'Room {x}, "{y}"'


# Each room has a door to the one on its right, and they're drawn last to first.
rooms = [room([tile(x, y)], name=name(x, y), grade="d") for x, y in squares]
doors = [door(x, y, "right") for x, y in reversed(squares)]
for folder in ("plans", "elsewhere"):
    os.makedirs(folder, exist_ok=True)
write_plan("plans/site.json", rooms, doors)


def check_schedule(pa):
    expected = ["Opening,From,From grade,From Pa,To,To grade,To Pa,Drop Pa".split(",")]
    for x, y in squares:
        to = [name(x + 1, y), "D", pa, "0"] if x + 1 < side else ["Outside", "U", "0", pa]
        expected.append(["door", name(x, y), "D", pa] + to)
    with open("plans/site.csv", newline="") as file:
        assert list(csv.reader(file)) == expected


with Run(f"{len(rooms)} rooms", "../plans/site.json", seconds=60, columns=80, rows=24, cwd="elsewhere") as run:
    run.wait_for("Pressures work")
    run.press("w")
    run.wait_for("site.csv")
    check_schedule("10")
    run.press("o\x1b[C")
    run.wait_for("Rules")
    run.press("\rw")
    run.wait_for("site.csv")
    check_schedule("11")
    assert not os.listdir("elsewhere")
