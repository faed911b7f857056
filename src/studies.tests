// The Study that tests of later steps start from.
import ./sheets
import ./study { Design, HeldOutPercent, Study }

// Two usable trials are enough for a participant.
pub fn study_of_files(
  trial_file: Str,
  glance_file: Str,
  held_out_percent: HeldOutPercent,
) -> Study {
  design = Design { held_out_percent, min_looking: 25, min_trials: 2, seed: 1 }
  Study(sheets.read_trials(trial_file), sheets.read_glances(glance_file), design)
}
