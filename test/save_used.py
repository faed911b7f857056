#!/usr/bin/env python3
"""Checks the files of --save-used against the recordings, for a made-up study of a real one's size."""
import pathlib
import sys

sys.dont_write_bytecode = True
from made_up_study import Truth, write_study
from program import read, run, trial_id


def fits_bytes(out):
    return pathlib.Path(out, "fits.csv").read_bytes()


write_study("study", 40, 100, Truth(discount=0.3))
report, listing, fits = run("study", "usual")
assert run("study", "used", "--save-used") == (report, listing, fits)
assert fits_bytes("used") == fits_bytes("usual")

# These recordings need no rounding or cutting, so the saved rows are theirs, less the excluded.
used = [row for row in listing if row["status"] != "excluded"]
assert 0 < len(used) < len(listing)
statuses = {trial_id(row): row["status"] for row in used}
kept = lambda path: [row for row in read(path) if trial_id(row) in statuses]
trials = [{**row, "status": statuses[trial_id(row)]} for row in kept("study/trials.csv")]
assert read("used/trials.csv") == trials
assert read("used/glances.csv") == kept("study/glances.csv")

assert run("used", "again")[1:] == (used, fits)
assert fits_bytes("again") == fits_bytes("usual")
