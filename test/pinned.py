#!/usr/bin/env python3
"""Runs the built program on the studies in pinned/, and expects the same fits, to the last digit.

The other scripts allow for chance, so they'd miss a small change to the search.
"""
import pathlib
import sys

sys.dont_write_bytecode = True
from program import run

PINNED = pathlib.Path(__file__).parent / "pinned"

for study, name, options in [
    ("two_people", "plain", "--time-limit 4s"),
    ("two_people", "both_options", "--time-limit 4s --fit-bonus --fit-lean --seed 7"),
    ("three_warned", "plain", ""),
]:
    report = run(PINNED / study, "out", "--simulations", "1024", *options.split())[0]
    assert report == (PINNED / study / f"{name}.report.txt").read_text(), report
    fits = pathlib.Path("out/fits.csv").read_bytes()
    assert fits == (PINNED / study / f"{name}.fits.csv").read_bytes(), fits
