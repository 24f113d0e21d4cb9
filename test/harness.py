# What the Python scripts share: writing a plan, and running the built program on a terminal.
import fcntl, json, os, pty, select, struct, subprocess, termios, time


def tile(x, y):
    return {"x": x, "y": y}


def room(tiles, **settings):
    return {"room": settings, "tiles": tiles}


# The door is in the tile's right or bottom wall.
def door(x, y, side, **settings):
    return {"edge": {"tile": tile(x, y), "side": side}, "door": settings}


def write_plan(path, rooms, doors, rules={}, routes=[]):
    with open(path, "w") as file:
        json.dump({"rules": rules, "rooms": rooms, "doors": doors, "routes": routes}, file)


# Opens a plan in the program, and kills that at the end of a `with`. Each wait may take up to
# `seconds`, and prints how long it took after `title`.
class Run:
    def __init__(self, title, plan, seconds, columns=160, rows=50, cwd=None):
        self.title, self.seconds = title, seconds
        self.terminal, self.child_end = pty.openpty()
        fcntl.ioctl(self.terminal, termios.TIOCSWINSZ, struct.pack("HHHH", rows, columns, 0, 0))
        self.program = subprocess.Popen(
            [os.path.abspath(os.environ["PROGRAM"]), plan], cwd=cwd,
            stdin=self.child_end, stdout=self.child_end, start_new_session=True,
            env={**os.environ, "TERM": "xterm"},
        )

    def __enter__(self):
        return self

    def __exit__(self, *_):
        self.program.kill()
        self.program.wait()
        os.close(self.terminal)
        os.close(self.child_end)

    def press(self, keys):
        os.write(self.terminal, keys.encode())

    # `is_done` is given all that the program has written during this wait.
    def wait_until(self, what, is_done):
        start, output = time.monotonic(), b""
        while not is_done(output):
            is_in_time = time.monotonic() - start < self.seconds
            assert self.program.poll() is None and is_in_time, f"{self.title}: never {what}"
            if select.select([self.terminal], [], [], 0.02)[0]:
                output += os.read(self.terminal, 1 << 16)
        print(f"{self.title}: {what} in {time.monotonic() - start:.2f} s")

    def wait_for(self, *words):
        self.wait_until(f"showed {words}", lambda output: all(each.encode() in output for each in words))
