#!/usr/bin/env python3
# Opens a plant of 400 rooms with many conflicts in the built program, changes it, kills the
# program, and checks that the change was saved. An argument sets the number of rooms on a side.
# Then does the same with a plant that's mostly airlocks, under rules that few of them can meet.
import fcntl, json, os, pty, random, select, struct, subprocess, sys, termios, time

side = int(sys.argv[1]) if len(sys.argv) > 1 else 20


def write_plan(side, rules, airlock_share):
    dice = random.Random(1)
    rooms, doors = [], []
    for y in range(0, 2 * side, 2):
        for x in range(0, 2 * side, 2):
            room = {
                "name": f"Room{len(rooms)}",
                "grade": dice.choice(["unclassified", "d", "c", "b"]),
                "purpose": "dusty" if dice.random() < 0.2 else "ordinary",
            }
            if airlock_share and dice.random() < airlock_share:
                room.update(purpose="airlock", kind=dice.choice(["cascade", "bubble", "sink"]))
            tiles = [{"x": x + dx, "y": y + dy} for dy in (0, 1) for dx in (0, 1)]
            rooms.append({"room": room, "tiles": tiles})
            doors += [{"edge": {"tile": tiles[3], "side": s}, "door": {}} for s in ("right", "bottom")]
    route = {"traffic": "staff", "path": [{"x": x, "y": 1} for x in range(2 * side)]}
    with open("large.json", "w") as file:
        json.dump({"rules": rules, "rooms": rooms, "doors": doors, "routes": [route]}, file)


def saved_room_count():
    with open("large.json") as file:
        return len(json.load(file)["rooms"])


def open_and_erase(side, rules, airlock_share):
    write_plan(side, rules, airlock_share)
    terminal, child_end = pty.openpty()
    fcntl.ioctl(terminal, termios.TIOCSWINSZ, struct.pack("HHHH", 50, 160, 0, 0))
    program = subprocess.Popen(
        [os.environ["PROGRAM"], "large.json"],
        stdin=child_end, stdout=child_end, start_new_session=True, env={**os.environ, "TERM": "xterm"},
    )

    def wait_until(what, is_done):
        start, output = time.monotonic(), b""
        while not is_done(output):
            assert program.poll() is None and time.monotonic() - start < 60, f"never {what}"
            if select.select([terminal], [], [], 0.02)[0]:
                output += os.read(terminal, 1 << 16)
        print(f"{what} in {time.monotonic() - start:.2f} s")

    try:
        wait_until("opened", lambda output: b"No pressures work" in output)
        os.write(terminal, b"x")
        wait_until("erased", lambda output: b"Outside: grade" in output)
        wait_until("saved", lambda _: saved_room_count() == side * side - 1)
    finally:
        program.kill()
        program.wait()


open_and_erase(side, {}, airlock_share=0)
open_and_erase(12, {"airlock_drop": 10, "max_across_door": 10}, airlock_share=0.9)
