#!/usr/bin/env python3
"""Times programs on a whole study of the usual kind, and checks that they all give the same results.

Run it as slow/usual.py PROGRAM [PROGRAM...]. It needs GNU time, for the memory. The last program
is also timed with --fit-bonus and --fit-lean, which may take five times as long.

The study has 60 participants with 300 trials each, ratings from 0 to 10, three or four glances in a
trial, and a median response time of about 1.6 seconds.
"""
import os
import pathlib
import subprocess
import sys
import tempfile
import time

sys.dont_write_bytecode = True
sys.path.insert(0, os.path.join(os.path.dirname(__file__), "..", "test"))
from made_up_study import Truth, rated_from, write_study

TRUTH = Truth(discount=0.3, drift=0.13, noise=0.72, glance_ms=550, ratings=rated_from(0, 10))

with tempfile.TemporaryDirectory() as folder:
    write_study(folder, 60, 300, TRUTH)
    results = set()
    for program in sys.argv[1:]:
        timer = ["/usr/bin/time", "-f", f"{program}: %e s, %U s of CPU, %M KB"]
        files = [f"{folder}/trials.csv", f"{folder}/glances.csv"]
        start = time.time()
        report = subprocess.check_output([*timer, program, *files, "--out", folder])
        seconds = time.time() - start
        saved = [pathlib.Path(folder, name).read_bytes() for name in ("listing.csv", "fits.csv")]
        results.add((report, *saved))
    assert len(results) == 1, "the programs' results differ"

    timer[-1] = "with both options, " + timer[-1]
    start = time.time()
    subprocess.check_output([*timer, program, *files, "--out", folder, "--fit-bonus", "--fit-lean"])
    assert time.time() - start <= 5 * seconds, "both options take over five times as long"
