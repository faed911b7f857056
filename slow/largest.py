#!/usr/bin/env python3
"""Times the built program on its largest inputs. Run it as slow/largest.py PROGRAM."""
import os
import subprocess
import sys
import tempfile
import time

sys.dont_write_bytecode = True
sys.path.insert(0, os.path.join(os.path.dirname(__file__), "..", "test"))
from made_up_study import Truth, write_study

BOTH = ["--fit-bonus", "--fit-lean"]


def run(title, folder, trials, *options, exit_code=0, out=None):
    out = out or folder
    start = time.time()
    files = [f"{folder}/trials.csv", f"{folder}/glances.csv"]
    done = subprocess.run([sys.argv[1], *files, "--out", out, *options], capture_output=True)
    assert done.returncode == exit_code, done.stderr
    with open(f"{out}/listing.csv") as listing:
        assert sum(1 for _ in listing) == trials + 1
    print(f"{title}: {time.time() - start:.1f} s")


with tempfile.TemporaryDirectory() as folder:
    write_study(folder, 200, 250, Truth(discount=0.3))
    run("200 participants with 250 trials each", folder, 50_000)
    run("the same, with both options", folder, 50_000, *BOTH)
    run("the same, saving what was used", folder, 50_000, "--save-used", out=f"{folder}/used")
    run("the same, only read and listed", folder, 50_000, "--min-trials", "999", exit_code=1)

    write_study(folder, 1, 100, Truth(discount=0.3))
    run("a million simulations a trial", folder, 100, "--simulations", "1000000")
    run("the same, with both options", folder, 100, "--simulations", "1000000", *BOTH)

    with open(f"{folder}/trials.csv", "a") as trials, open(f"{folder}/glances.csv", "a") as glances:
        for trial in range(101, 301):
            print(f"p01,{trial},{trial % 7},3,left,{300_100 - trial}", file=trials)
            print(f"p01,{trial},left,0,300000", file=glances)
    run("responses at the longest time limit", folder, 300, "--time-limit", "5m")
    run("the same, with both options", folder, 300, "--time-limit", "5m", *BOTH)
