#!/usr/bin/env python3
"""Checks the files of --save-used against the recordings, for a made-up study of a real one's size."""
import csv
import os
import pathlib
import subprocess
import sys

sys.dont_write_bytecode = True
import made_up_study


def read(path):
    with open(path) as file:
        return list(csv.DictReader(file))


def run(study, out, *options):
    """Returns the report, the listing and the fits."""
    command = [os.environ["PROGRAM"], f"{study}/trials.csv", f"{study}/glances.csv", "--out", out]
    report = subprocess.check_output(command + list(options), text=True)
    return report, read(f"{out}/listing.csv"), pathlib.Path(out, "fits.csv").read_bytes()


def name(row):
    return row["participant"], row["trial"]


made_up_study.write("study", 40, 100, 0.3)
report, listing, fits = run("study", "usual")
assert run("study", "used", "--save-used") == (report, listing, fits)

# These recordings need no rounding or cutting, so the saved rows are theirs, less the excluded.
used = [row for row in listing if row["status"] != "excluded"]
assert 0 < len(used) < len(listing)
statuses = {name(row): row["status"] for row in used}
kept = lambda path: [row for row in read(path) if name(row) in statuses]
trials = [{**row, "status": statuses[name(row)]} for row in kept("study/trials.csv")]
assert read("used/trials.csv") == trials
assert read("used/glances.csv") == kept("study/glances.csv")

assert run("used", "again")[1:] == (used, fits)
