#!/usr/bin/env python3
"""Runs the built program on made-up studies that could mislead it, and expects the truth or a warning."""
import sys

sys.dont_write_bytecode = True
from made_up_study import Truth, write_study
from program import expect_mean, read, run, trial_id, write


def run_with_gaps(study, *options):
    """Runs on the study with neither snack looked at for the first 100 ms of each glance."""
    late = [{**row, "start_ms": int(row["start_ms"]) + 100} for row in read(f"{study}/glances.csv")]
    write("gaps/glances.csv", [row for row in late if row["start_ms"] < int(row["end_ms"])])
    write("gaps/trials.csv", read(f"{study}/trials.csv"))
    return run("gaps", "gaps-out", *options)


def wide_opposites(rng):
    left = rng.choice([-1, 1]) * rng.randint(20, 95)
    return left, rng.randint(-5, 5) - left


def close_opposites(rng):
    left = rng.uniform(-4, 4)
    return left, rng.uniform(-0.01, 0.01) - left


# Each pair has a liked snack and one that's about as disliked, and gaze does nothing.
for truth in [
    Truth(discount=1.0, drift=0.008, ratings=wide_opposites),
    Truth(discount=1.0, ratings=close_opposites),
]:
    write_study("opposite", 6, 200, truth)
    for options in ([], ["--fit-lean"]):
        report, listing, fits = run_with_gaps("opposite", *options)
        expect_mean(fits, "gain", 0.0, 0.03)
        expect_mean(fits, "noise", truth.noise, 0.05)
        expect_mean(fits, "delay_ms", truth.delay_ms, 50)
        expect_mean(fits, "sway_points", 0.0, 1.0)

# Gaze does nothing, but everyone spends their last 200 ms on the snack that they've already chosen.
write_study("lingering", 12, 200, Truth(discount=1.0))
assert "after the decision" not in run("lingering", "lingering-out")[0]
trials = {trial_id(row): row for row in read("lingering/trials.csv")}
glances = []
for row in read("lingering/glances.csv"):
    trial = trials[trial_id(row)]
    turn = int(trial["rt_ms"]) - 200
    if int(row["start_ms"]) < turn:
        glances.append({**row, "end_ms": min(int(row["end_ms"]), turn)})
    if row["end_ms"] == trial["rt_ms"]:
        glances.append({**row, "side": trial["choice"], "start_ms": turn})
write("lingering/glances.csv", glances)
report = run("lingering", "lingering-out")[0]
warning = "Warning: a delay of 100 ms can mean that looking after the decision was counted as sway.\n"
assert report.count(warning) == 1, report

# In README.md's demo study, a tenth of the ratings are missing, and have a code of 99.
write_study("coded", 4, 200, Truth(discount=0.3))
assert "Warning" not in run("coded", "coded-out")[0]
trials = read("coded/trials.csv")
for at, row in enumerate(trials[::5]):
    row["left_rating" if at % 2 else "right_rating"] = 99
write("coded/trials.csv", trials)
report = run("coded", "coded-out")[0]
for name in ("p01", "p02", "p03", "p04"):
    assert report.count(f"Warning: one of {name}'s ratings is far from the rest.") == 1, report
