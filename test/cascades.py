#!/usr/bin/env python3
# Opens rows of cascades, which are the hardest plans to advise, in the built program. Each has to
# show its conflict and advice within five seconds, and so does a change to its rules.
import fcntl, json, os, pty, select, struct, subprocess, termios, time


def write_row(count, most_across_door):
    lock = {"grade": "d", "purpose": "airlock", "kind": "cascade"}
    rooms = [
        {"room": {"name": f"R{x}", **(lock if x % 2 else {"grade": "c"})}, "tiles": [{"x": x, "y": 0}]}
        for x in range(count)
    ]
    doors = [
        {"edge": {"tile": {"x": x, "y": 0}, "side": "right"}, "door": {"flow": "forward"} if x > 0 and x % 2 else {}}
        for x in [*range(count - 1), -1]
    ]
    rules = {"set_flow_drop": 15, "airlock_drop": 15, "max_across_door": most_across_door}
    with open("row.json", "w") as file:
        json.dump({"rules": rules, "rooms": rooms, "doors": doors, "routes": []}, file)


# Each step has keys to press, and the words that have to appear.
def check_row(count, most_across_door, steps):
    write_row(count, most_across_door)
    terminal, child_end = pty.openpty()
    fcntl.ioctl(terminal, termios.TIOCSWINSZ, struct.pack("HHHH", 50, 160, 0, 0))
    program = subprocess.Popen(
        [os.environ["PROGRAM"], "row.json"],
        stdin=child_end, stdout=child_end, start_new_session=True, env={**os.environ, "TERM": "xterm"},
    )
    try:
        for keys, words in steps:
            os.write(terminal, keys)
            start, output = time.monotonic(), b""
            while not all(each in output for each in words):
                assert program.poll() is None and time.monotonic() - start < 5, f"{count} rooms never showed {words}"
                if select.select([terminal], [], [], 0.02)[0]:
                    output += os.read(terminal, 1 << 16)
            print(f"{count} rooms showed {words[0].decode()} in {time.monotonic() - start:.2f} s")
    finally:
        program.kill()
        program.wait()


opening = (b"", [b"No pressures work", b"must be 15 Pa above", b"Put a grade"])
# The fifth rule is the most across a door, and the help can't open until that has been changed.
lowering = (b"o" + b"\x1b[B" * 4 + b"\x1b[D\r?", [b"undo / redo"])
for count in (54, 56, 120):
    check_row(count, 15, [opening])
    check_row(count, 16, [opening, lowering])
