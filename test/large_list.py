#!/usr/bin/env python3
"""Plays a list of 11,000 entries through the built program, claims the longest series at once,
takes hints, and drills what's left.
"""
import fcntl, os, pty, select, struct, subprocess, termios, time

with open("large.txt", "w") as out:
    out.write("Large\n  Numbered\n    Item {0-9999}\n")
    for group in range(100):
        out.write(f"  Shelf {group}\n")
        for letter in "abcdefghjk":
            out.write(f"    Book {letter * 5}\n")

terminal, child_side = pty.openpty()
fcntl.ioctl(terminal, termios.TIOCSWINSZ, struct.pack("HHHH", 24, 80, 0, 0))


def launch(*options):
    return subprocess.Popen(
        [os.environ["PROGRAM"], *options, "large.txt"],
        stdin=child_side, stdout=child_side, stderr=child_side,
        env={**os.environ, "TERM": "xterm", "XDG_STATE_HOME": os.getcwd()},
    )


def press(keys, expected):
    start, seen = time.monotonic(), b""
    os.write(terminal, keys.encode())
    while expected.encode() not in seen:
        assert select.select([terminal], [], [], 120)[0], f"it didn't show {expected}"
        seen += os.read(terminal, 65536)
    print(f"{keys[:20]!r}: {time.monotonic() - start:.2f} s")


child = launch()
try:
    press("", "0/11000")
    press("bok ccccc shelf 42\r", "though you typed")
    press("500 books\r", "count isn't enough")
    press("item\r", "10000 still to name")
    press("numbered\r", "numbered”?")
    press("0-4999\r", "5000 more")
    press("\t", "Ite…")
    press("itemm 0-9999\r", "10001/11000")
    press("\x1b", "Give up and")
    press("y", "999 forgotten")
    press("d", "0/999")
    press("\t" * 1000, "more hints.")  # The N is on the screen already, so it isn't sent again.
    press("item 0-9999\r", "this drill")
    press("\x1b", "Give up and")
    press("y", "999 forgotten")
    press("a", "0/11000")
    press("item 0\r", "✓ Item 0")
    press("\t", "Ite…")
    press("\x1b", "Give up and")
    press("y", "10999 are weak")
    press("q", "\x1b[?1049l")
    assert child.wait(10) == 0

    child = launch("--weak", "--only", "numbered")
    press("", "0/9999")
    press("item\r", "9999 still to name")
    press("0-9999\r", "You named all 9999!")
    press("q", "\x1b[?1049l")
    assert child.wait(10) == 0
finally:
    child.kill()
