#!/usr/bin/env python3
# Opens rows of cascades, which are the hardest plans to advise, in the built program. Each has to
# show its conflict and advice within five seconds, and so does a change to its rules.
# Then does the same with rows that repeat a few random rooms and doors.
import fcntl, json, os, pty, random, select, struct, subprocess, termios, time


# Each room comes with the door on its right, and the first also has one to the outside.
def write_row(count, pattern, rules):
    tile = lambda x: {"x": x, "y": 0}
    rooms = [{"room": {"name": f"R{x}", **pattern[x % len(pattern)][0]}, "tiles": [tile(x)]} for x in range(count)]
    doors = [{"edge": {"tile": tile(x), "side": "right"}, "door": pattern[x % len(pattern)][1]} for x in range(count - 1)]
    doors.append({"edge": {"tile": tile(-1), "side": "right"}, "door": {}})
    with open("row.json", "w") as file:
        json.dump({"rules": rules, "rooms": rooms, "doors": doors, "routes": []}, file)


def tight_rules(drop, most_across_door):
    return {"set_flow_drop": drop, "airlock_drop": drop, "max_across_door": most_across_door}


def any_room_and_door(dice, is_airlock):
    room = {"grade": dice.choice(["unclassified", "d", "c", "b", "a"])}
    if is_airlock:
        room.update(purpose="airlock", kind=dice.choice(["cascade", "cascade", "bubble", "sink"]))
    elif dice.random() < 0.2:
        room.update(purpose="dusty")
    return room, dice.choice([{}, {"flow": "forward"}, {"flow": "backward"}])


# Each step has keys to press, and the words that have to appear.
def check(what, steps):
    terminal, child_end = pty.openpty()
    fcntl.ioctl(terminal, termios.TIOCSWINSZ, struct.pack("HHHH", 50, 160, 0, 0))
    program = subprocess.Popen(
        [os.environ["PROGRAM"], "row.json"],
        stdin=child_end, stdout=child_end, start_new_session=True, env={**os.environ, "TERM": "xterm"},
    )
    try:
        for keys, words in steps:
            os.write(terminal, keys)
            start, output = time.monotonic(), b""
            while not all(each in output for each in words):
                assert program.poll() is None and time.monotonic() - start < 5, f"{what} never showed {words}"
                if select.select([terminal], [], [], 0.02)[0]:
                    output += os.read(terminal, 1 << 16)
            print(f"{what} showed {words[0].decode()} in {time.monotonic() - start:.2f} s")
    finally:
        program.kill()
        program.wait()
        os.close(terminal)
        os.close(child_end)


opening = (b"", [b"No pressures work", b"must be 15 Pa above", b"Put a grade"])
# The fifth rule is the most across a door, and the help can't open until that has been changed.
lowering = (b"o" + b"\x1b[B" * 4 + b"\x1b[D\r?", [b"undo / redo"])
cascades = [({"grade": "c"}, {}), ({"grade": "d", "purpose": "airlock", "kind": "cascade"}, {"flow": "forward"})]
for count in (54, 56, 120):
    write_row(count, cascades, tight_rules(15, 15))
    check(f"{count} rooms", [opening])
    write_row(count, cascades, tight_rules(15, 16))
    check(f"{count} rooms at 16 Pa", [opening, lowering])

for seed in range(150):
    dice = random.Random(seed)
    pattern = [any_room_and_door(dice, at % 2 or dice.random() < 0.3) for at in range(dice.randint(2, 4))]
    drop = dice.choice([10, 15])
    limits = {"lowest": dice.choice([-10, -30, -1000]), "highest": dice.choice([30, 60, 1000])}
    write_row(100, pattern, {**tight_rules(drop, drop + dice.choice([0, 0, 1, 5])), **limits})
    check(f"seed {seed}", [(b"", [b"ressures work"])])
