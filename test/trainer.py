# Runs the built program, PROGRAM, on a terminal of 80 by 24, for the scripts beside this file.
import fcntl, os, pty, select, struct, subprocess, tempfile, termios, time

END, UP, ESCAPE, REDRAW = "\x1b[F", "\x1b[A", "\x1b", "\x0c"


class Trainer:
    def __init__(self, rules):
        self.file = tempfile.NamedTemporaryFile("w", suffix=".rules")
        print(rules, file=self.file, flush=True)
        self.terminal, inner = pty.openpty()
        fcntl.ioctl(inner, termios.TIOCSWINSZ, struct.pack("HHHH", 24, 80, 0, 0))
        self.child = subprocess.Popen(
            [os.environ["PROGRAM"], "--rules", self.file.name],
            stdin=inner, stdout=inner, env={**os.environ, "TERM": "xterm-256color"},
            start_new_session=True,
        )

    def __enter__(self):
        return self

    def __exit__(self, *_):
        self.child.kill()

    def press(self, keys, expected, seconds=180):
        os.write(self.terminal, (keys + REDRAW).encode())
        seen, deadline = b"", time.monotonic() + seconds
        while expected.encode() not in seen:
            assert time.monotonic() < deadline, (
                f"it didn't show {expected!r} within {seconds} s: {seen[-2000:]!r}"
            )
            if select.select([self.terminal], [], [], 0.1)[0]:
                seen += os.read(self.terminal, 1 << 16)
