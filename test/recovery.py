#!/usr/bin/env python3
"""Runs the built program on made-up studies of a real one's size, and checks that it finds the truth.

This takes about 20 seconds with an optimized build. A development build has no vector code, and is
some twenty times slower.
"""
import os
import sys

sys.dont_write_bytecode = True
from made_up_study import Truth, rated_from, true_sway, write_study
from program import expect_mean, read, run, trial_id, write


def expect_settings(fits, truth):
    """The tolerances are about three standard errors for the smallest study here."""
    expect_mean(fits, "drift", truth.drift, 0.025)
    expect_mean(fits, "discount", truth.discount, 0.07)
    expect_mean(fits, "noise", truth.noise, 0.035)
    expect_mean(fits, "delay_ms", truth.delay_ms, 40)


def ids(rows):
    return [trial_id(row) for row in rows]


swayed, unmoved = Truth(discount=0.3), Truth(discount=1.0)

# Krajbich, Armel and Rangel had 39 participants, with 100 trials each.
write_study("swayed", 40, 100, swayed)
report, listing, fits = run("swayed", "swayed-out")
assert ids(listing) == ids(read("swayed/trials.csv"))
assert all((row["status"] == "held_out") == (row["gaze_log_likelihood"] != "") for row in listing)
assert "the gaze model predicts better" in report, report
expect_settings(fits, swayed)
expect_mean(fits, "sway_points", true_sway(swayed, 20_000), 2.0)

# Gaze does nothing here, and nothing should be found.
write_study("unmoved", 12, 200, unmoved)
report, listing, fits = run("unmoved", "unmoved-out")
assert "the gaze model predicts better" not in report, report
expect_settings(fits, unmoved)
expect_mean(fits, "sway_points", 0.0, 2.0)

# A limit that cuts off about a third of the trials doesn't bend the settings.
report, listing, fits = run("unmoved", "hurried-out", "--time-limit", "2s")
expect_settings(fits, unmoved)
for row in fits:
    counts = [int(row[f"even_{ending}"]) for ending in ("chosen", "passed_over", "undecided")]
    assert sum(counts) == int(row["fitted"]) * 4096 and counts[2] > sum(counts) / 5, row

# One core gives the same results as all of them, and another seed holds out other trials.
write_study("small", 2, 40, swayed)
usual = run("small", "small-out")
if hasattr(os, "sched_setaffinity"):
    assert run("small", "small-out", cores={min(os.sched_getaffinity(0))}) == usual
reseeded = run("small", "small-out", "--seed", "2")
assert [row["status"] for row in reseeded[1]] != [row["status"] for row in usual[1]]

# In three trials of ten, the camera loses the eyes after 50 ms. That's like leaving them out.
trials, glances = read("small/trials.csv"), read("small/glances.csv")
lost = {trial for trial in ids(glances) if int(trial[1]) % 10 < 3}
kept = lambda rows: [row for row, trial in zip(rows, ids(rows)) if trial not in lost]
glimpses = [{**glances[0], "participant": p, "trial": t, "end_ms": 50} for p, t in sorted(lost)]
write("patchy/trials.csv", trials)
write("patchy/glances.csv", glimpses + kept(glances))
write("trimmed/trials.csv", kept(trials))
write("trimmed/glances.csv", kept(glances))
patchy, trimmed = run("patchy", "patchy-out"), run("trimmed", "trimmed-out")
assert ids(patchy[1]) == ids(trials)
assert set(ids([row for row in patchy[1] if row["reason"] == "too_little_looking"])) == lost
scores = lambda listing: [{**row, "line": None} for row in listing]  # the lines have moved
assert scores(kept(patchy[1])) == scores(trimmed[1]) and patchy[2] == trimmed[2]
assert len(patchy[2]) == 2 and patchy[0].split("\n\n")[1:] == trimmed[0].split("\n\n")[1:]

# README.md's demo study, on other scales. Only the bonuses change.
write_study("demo", 4, 200, swayed)
trials, glances = read("demo/trials.csv"), read("demo/glances.csv")
write("moved/glances.csv", glances)


def run_shifted(shift, *options):
    moved = lambda row: {f"{side}_rating": int(row[f"{side}_rating"]) + shift for side in ("left", "right")}
    write("moved/trials.csv", [{**row, **moved(row)} for row in trials])
    return run("moved", "moved-out", *options)


def without_bonuses(report, listing, fits):
    sections = report.split("\n\n")
    sections[1] = [line.split()[:3] + line.split()[4:] for line in sections[1].splitlines()]
    sections[-1] = sections[-1].splitlines()[1:]
    return sections, listing, [{**row, "bonus": None} for row in fits]


assert "Warning: ratings below 0 can hide the sway" in run_shifted(-5)[0]
for options in (["--fit-bonus"], ["--fit-bonus", "--fit-lean"]):
    usual = run_shifted(0, *options)
    expect_mean(usual[2], "sway_points", 20.7, 1.0)
    for shift in (-5, 10**9 - 8, -(10**9) - 1):
        assert without_bonuses(*run_shifted(shift, *options)) == without_bonuses(*usual), shift
    for before, after in zip(usual[2], run_shifted(-2.7, *options)[2]):
        gap = float(before["drift"]) - float(before["unlooked_drift"])
        expect_mean([after], "sway_points", float(before["sway_points"]), 0.01)
        expect_mean([after], "bonus", float(before["bonus"]) + 2.7 * gap, 0.001)

# These people start toward left and look left for longer, but gaze does nothing.
leaning = Truth(discount=1.0, lean=0.25, left_glances=1.5)
write_study("leaning", 30, 200, leaning)
report, listing, fits = run("leaning", "leaning-out", "--fit-bonus", "--fit-lean")
assert "the gaze model predicts better" not in report, report
expect_settings(fits, leaning)
expect_mean(fits, "sway_points", 0.0, 0.9)
expect_mean(fits, "bonus", 0.0, 0.12)
expect_mean(fits, "lean", 0.25, 0.025)
expect_mean(fits, "no_gaze_lean", 0.25, 0.025)

# A bonus, a lean and a discount are told apart, on a scale from -5 to 5.
centered = Truth(discount=0.5, bonus=0.5, lean=-0.3, ratings=rated_from(-5, 5))
write_study("centered", 20, 200, centered)
report, listing, fits = run("centered", "centered-out", "--fit-bonus", "--fit-lean")
assert "the gaze model predicts better" in report, report
expect_settings(fits, centered)
expect_mean(fits, "sway_points", true_sway(centered, 20_000), 1.5)
expect_mean(fits, "bonus", 0.5, 0.06)
expect_mean(fits, "lean", -0.3, 0.03)
