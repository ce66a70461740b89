#!/usr/bin/env python3
# Works the longest shift that the rules allow, with the most sesame and the most orders, in the
# built program, PROGRAM. Then it follows one of the last plates backward, and tries the habits.
import fcntl, os, pty, select, struct, subprocess, tempfile, termios, time

# One trip around the kitchen, from beside the red tray and back. It takes over two minutes.
ROUND = (
    " wwwaaa sssssssddddddddddsd waaas aaaa wwwwa wwwwcdddcssaasssaaaaa wd ssssdd aa "
    "wwwwwwwwdddddd sddddwd saaasaaaasa "
)
END, UP, ESCAPE, REDRAW = "\x1b[F", "\x1b[A", "\x1b", "\x0c"

# Cleaning barely works, so the chains reach far back and the search for a fix runs to its end.
rules = ["shift 480 minutes", "orders every 1 second", "order sesame Halva", "order allergy Soup"]
rules += [f"source {kind} 1000000000" for kind in ("pan", "plate", "counter")]
rules += [f"clean {kind} with soap 1%" for kind in ("hands", "tray", "counter", "handle")]
for kind in ("pan", "plate", "tray", "cloth", "handle"):
    rules += [f"touch hands -> {kind} 50%", f"touch {kind} -> hands 50%"]
file = tempfile.NamedTemporaryFile("w", suffix=".rules")
print("\n".join(rules), file=file, flush=True)

terminal, inner = pty.openpty()
fcntl.ioctl(inner, termios.TIOCSWINSZ, struct.pack("HHHH", 24, 80, 0, 0))
child = subprocess.Popen(
    [os.environ["PROGRAM"], "--rules", file.name],
    stdin=inner, stdout=inner, env={**os.environ, "TERM": "xterm-256color"}, start_new_session=True,
)


def press(keys, expected):
    os.write(terminal, (keys + REDRAW).encode())
    seen, deadline = b"", time.monotonic() + 180
    while expected.encode() not in seen:
        assert time.monotonic() < deadline, f"it didn't show {expected!r}: {seen[-2000:]!r}"
        if select.select([terminal], [], [], 1)[0]:
            seen += os.read(terminal, 1 << 16)


try:
    started = time.monotonic()
    press("", "new dishwasher")
    press("\rss?", "new dishwasher")
    for _ in range(240):
        # The help shows when a round's keys have all been read.
        press("\r", "quit")
        press(ROUND + "?", "new dishwasher")
    press("\r" + END, "18:59")
    print(f"the shift took {time.monotonic() - started:.1f} s")

    started = time.monotonic()
    press("\r" + UP + "\r", "No wash or change of cloth")  # One of the last two dishes is the soup.
    print(f"the search took {time.monotonic() - started:.1f} s")

    started = time.monotonic()
    press(ESCAPE, "THE SHIFT IS OVER")
    press("h1234", "HABITS FOR THE WHOLE SHIFT")
    press("1" + END, "18:59")
    press("\r", "THE SAME SHIFT, WITH HABIT")
    press(ESCAPE, "HABITS FOR THE WHOLE SHIFT")
    press("py", "take the RED tray")
    print(f"the habits took {time.monotonic() - started:.1f} s")
    press("qy", "\x1b[?1049l")  # This leaves the full screen.
    assert child.wait(10) == 0
finally:
    child.kill()
