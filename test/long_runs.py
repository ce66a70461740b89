#!/usr/bin/env python3
# Repeats a chore for most of the longest shift, in the built program, PROGRAM. The sesame goes back
# and forth each time, so the risotto's route has thousands of legs. Its rewind still has to open.
import os, subprocess, time
from trainer import END, Trainer

SECONDS_TO_OPEN = 10

printed = subprocess.check_output([os.environ["PROGRAM"], "--print-rules"], text=True)
RULES = printed.replace("shift 10 minutes", "shift 480 minutes")

# In these keys, `_` is Space. The run comes between stacking the dirty dishes and serving them.
STACK = "waaa_ssssssssdddddd_wwwaawwwwwaaaa_ssssssssdddddd_"
SERVE = "_aaaa_wwwwwwwddddddddddwd_saaasssssssaaaaaaaa_wwwwwwwddddddddddwd_zzzz"
WIPES = STACK + "aa_wwwwwwwwcdd" + "c" * 9500 + "ssaassssss" + SERVE
TRAY = STACK + "wwwwaaaa" + "_" * 28500 + "ddddssssaa_zzzzzz" + SERVE


def check(name, keys, expected, rules=RULES):
    with Trainer(rules) as trainer:
        trainer.press("", "new dishwasher")
        for start in range(0, len(keys), 1000):
            # The help shows when these keys have all been read.
            trainer.press("\r", "quit")
            trainer.press(keys[start : start + 1000].replace("_", " ") + "?", "new dishwasher")
        trainer.press("\rfy" + END, "THE SHIFT IS OVER")

        started = time.monotonic()
        trainer.press("\r", "REWIND", SECONDS_TO_OPEN)
        print(f"after {name}, the rewind opened in {time.monotonic() - started:.1f} s")
        for text in expected:
            trainer.press("", text, SECONDS_TO_OPEN)

        # Once it's open, it has to keep up with the keys.
        started = time.monotonic()
        for _ in range(10):
            trainer.press(" ", " play ", SECONDS_TO_OPEN)
            trainer.press(" ", " pause ", SECONDS_TO_OPEN)
        assert time.monotonic() - started < SECONDS_TO_OPEN, "twenty keys were slow to show"


# The search can find a few fixes, none, or one for each turn of the run.
check("wiping the pass", WIPES, ["259 specks in Pea risotto", "ROUTE 1 OF 2", "FIX 1 OF 2 "])
check("wiping, with weak cleaning", WIPES, ["262 specks", "No fix"], RULES.replace("100%", "99%"))

# No chore is quicker than taking a tray or putting it back, so no route can have more chances.
check("taking and returning a tray", TRAY, ["101 specks in Pea risotto", "FIX 1 OF 14242 "])
