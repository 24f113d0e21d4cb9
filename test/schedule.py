#!/usr/bin/env python3
# Has the built program write the schedule of 2,500 rooms, beside a plan that's outside the working
# folder, and then replace it. Only a real run meets the limits in package.stet. An argument sets
# the number of rooms on a side.
import csv, fcntl, json, os, pty, select, struct, subprocess, sys, termios, time

side = int(sys.argv[1]) if len(sys.argv) > 1 else 50
squares = [(x, y) for y in range(side) for x in range(side)]


def name(x, y):
    return f'Room {x}, "{y}"'


# Each room has a door to the one on its right, and they're drawn last to first.
rooms = [{"room": {"name": name(x, y), "grade": "d"}, "tiles": [{"x": x, "y": y}]} for x, y in squares]
doors = [{"edge": {"tile": {"x": x, "y": y}, "side": "right"}, "door": {}} for x, y in reversed(squares)]
for folder in ("plans", "elsewhere"):
    os.makedirs(folder, exist_ok=True)
with open("plans/site.json", "w") as file:
    json.dump({"rules": {}, "rooms": rooms, "doors": doors, "routes": []}, file)


def check_schedule(pa):
    expected = ["Opening,From,From grade,From Pa,To,To grade,To Pa,Drop Pa".split(",")]
    for x, y in squares:
        to = [name(x + 1, y), "D", pa, "0"] if x + 1 < side else ["Outside", "U", "0", pa]
        expected.append(["door", name(x, y), "D", pa] + to)
    with open("plans/site.csv", newline="") as file:
        assert list(csv.reader(file)) == expected


terminal, child_end = pty.openpty()
fcntl.ioctl(terminal, termios.TIOCSWINSZ, struct.pack("HHHH", 24, 80, 0, 0))
program = subprocess.Popen(
    [os.path.abspath(os.environ["PROGRAM"]), "../plans/site.json"], cwd="elsewhere",
    stdin=child_end, stdout=child_end, start_new_session=True, env={**os.environ, "TERM": "xterm"},
)


def press(keys, until):
    os.write(terminal, keys)
    start, output = time.monotonic(), b""
    while until not in output:
        assert program.poll() is None and time.monotonic() - start < 60, f"never showed {until}"
        if select.select([terminal], [], [], 0.02)[0]:
            output += os.read(terminal, 1 << 16)
    print(f"showed {until.decode()} in {time.monotonic() - start:.2f} s")


try:
    press(b"", until=b"Pressures work")
    press(b"w", until=b"site.csv")
    check_schedule("10")
    press(b"o\x1b[C", until=b"Rules")
    press(b"\rw", until=b"site.csv")
    check_schedule("11")
    assert not os.listdir("elsewhere")
finally:
    program.kill()
    program.wait()
