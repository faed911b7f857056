"""Runs the built program, $PROGRAM, and reads its results."""
import csv
import os
import statistics
import subprocess


def read(path):
    with open(path) as file:
        return list(csv.DictReader(file))


def write(path, rows):
    os.makedirs(os.path.dirname(path), exist_ok=True)
    with open(path, "w") as file:
        writer = csv.DictWriter(file, rows[0].keys())
        writer.writeheader()
        writer.writerows(rows)


def trial_id(row):
    return row["participant"], row["trial"]


def run(study, out, *options, cores=None):
    """Returns the report, the listing and the fits."""
    command = [os.environ["PROGRAM"], f"{study}/trials.csv", f"{study}/glances.csv", "--out", out]
    pin = (lambda: os.sched_setaffinity(0, cores)) if cores else None
    report = subprocess.check_output(command + list(options), text=True, preexec_fn=pin)
    return report, read(f"{out}/listing.csv"), read(f"{out}/fits.csv")


def expect_mean(fits, column, expected, tolerance):
    found = statistics.mean(float(row[column]) for row in fits)
    assert abs(found - expected) <= tolerance, f"{column} is {found}, and should be {expected}"
