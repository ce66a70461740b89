#!/usr/bin/env python3
# Works the longest shift that the rules allow, with the most sesame and the most orders, in the
# built program, PROGRAM. Then it follows one of the last plates backward, and tries the habits.
import time
from trainer import END, ESCAPE, UP, Trainer

# One trip around the kitchen, from beside the red tray and back. It takes over two minutes.
ROUND = (
    " wwwaaa sssssssddddddddddsd waaas aaaa wwwwa wwwwcdddcssaasssaaaaa wd ssssdd aa "
    "wwwwwwwwdddddd sddddwd saaasaaaasa "
)

# Cleaning barely works, so the chains reach far back and the search for a fix runs to its end.
rules = ["shift 480 minutes", "orders every 1 second", "order sesame Halva", "order allergy Soup"]
rules += [f"source {kind} 1000000000" for kind in ("pan", "plate", "counter")]
rules += [f"clean {kind} with soap 1%" for kind in ("hands", "tray", "counter", "handle")]
for kind in ("pan", "plate", "tray", "cloth", "handle"):
    rules += [f"touch hands -> {kind} 50%", f"touch {kind} -> hands 50%"]

with Trainer("\n".join(rules)) as trainer:
    press = trainer.press
    started = time.monotonic()
    press("", "new dishwasher")
    press("\rss?", "new dishwasher")
    for _ in range(240):
        # The help shows when a round's keys have all been read.
        press("\r", "quit")
        press(ROUND + "?", "new dishwasher")
    press("\r" + END, "18:59")
    print(f"the shift took {time.monotonic() - started:.1f} s")

    started = time.monotonic()
    press("\r" + UP + "\r", "No fix was found")  # One of the last two dishes is the soup.
    print(f"the search took {time.monotonic() - started:.1f} s")

    started = time.monotonic()
    press(ESCAPE, "THE SHIFT IS OVER")
    press("h1234", "HABITS FOR THE WHOLE SHIFT")
    press("1" + END, "18:59")
    press("\r", "THE SAME SHIFT, WITH HABIT")
    press(ESCAPE, "HABITS FOR THE WHOLE SHIFT")
    press("py", "take the RED tray")
    print(f"the habits took {time.monotonic() - started:.1f} s")
    press("qy", "\x1b[?1049l")  # This leaves the full screen.
    assert trainer.child.wait(10) == 0
