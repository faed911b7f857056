// Helpers for runs whose whole report can be written down in advance.
import csv
import /src/main { run_on }

// With this time limit, all settings fit equally well, so a report's numbers are known.
pub const flat = "--min-trials 2 --time-limit 100ms"

// Returns a row of the trials file for each pair of ratings. The left snack is chosen in odd
// trials, and the right one in even trials.
pub fn rows_of(participant: Str, pairs: [(Int, Int)]) -> Text {
  var rows = ""
  for at, (left, right) in pairs {
    side = if at % 2 == 0 { "left" } else { "right" }
    rows.add("{participant},{at + 1},{left},{right},{side},1000\n")
  }

  rows
}

// Returns the two files for these rows. The chosen snack is looked at throughout each trial, except
// in the unwatched ones, which have no glances.
pub fn files_for(rows: Str, unwatched: Str = "") -> (Text, Text) {
  var glance_file = "participant,trial,side,start_ms,end_ms\n"
  for row in csv.rows(rows, ',') { glance_file.add("{row[0]},{row[1]},{row[4]},0,1000\n") }
  ("participant,trial,left_rating,right_rating,choice,rt_ms\n{rows}\n{unwatched}", glance_file)
}

pub fn flat_report(rows: Str, options: Str = "", unwatched: Str = "") -> Text {
  (trial_file, glance_file) = files_for(rows, unwatched)
  result = run_on(trial_file, glance_file, "{flat} {options}")
  expect result.exit_code == 0
  result.stdout
}

// Returns the paragraphs on the sway and the gain, for a run with `flat` on one participant.
pub fn closing(simulated: Str, sway: Str = "0.0", gain: Str = "0.000") -> Text {
  """
    Sway: {sway}
      That's the percentage points added to a snack's chance of being chosen when it
      gets three quarters of the looking, and not half. Of {simulated} simulated
      decisions, {simulated} reached the time limit of 100ms and were undecided.

    Gain: {gain}
      That's the log likelihood that gaze adds for each held-out trial.
      On those trials, neither model clearly predicts better.
    """
}

// Returns the same for several participants, whose means have intervals.
pub fn group_closing(simulated: Str) -> Text {
  closing(simulated, "0.0 (95% interval 0.0 to 0.0)", "0.000 (95% interval 0.000 to 0.000)")
}
