// Reads the command line and the recordings, and writes the results. No other module uses a file.
import cli
import file_details
import io
import system
import ./analysis
import ./fitting { Extras }
import ./likelihood { Simulation, longest_time_limit }
import ./report
import ./screening { MinLooking }
import ./sheets { names_in, separator_of }
import ./simulator { lanes }
import ./study { Design, HeldOutPercent, MinTrials, Study }
import ./tables { Used }

// Estimates how much looking at a snack adds to its chance of being chosen.
data Options {
  trials: cli.File,  // CSV: participant, trial, left_rating, right_rating, choice, rt_ms
  glances: cli.File,  // CSV: participant, trial, side, start_ms, end_ms
  out: cli.File,  // the folder for listing.csv and fits.csv
  simulations: Simulations = 4096,  // decisions to simulate for each trial
  time_limit: Limit = 20s,  // when a decision counts as undecided
  hold_out: HeldOutPercent = 25,  // the share of each participant's trials to compare on
  min_looking: MinLooking = 25,  // the least share of a trial that's spent looking at the snacks
  min_trials: MinTrials = 20,  // the fewest usable trials that a participant needs
  seed: u64 = 1,  // chooses the held-out trials and the noise
  fit_bonus: Bool,  // fit a bonus for the snack being looked at, so the scale's zero doesn't matter
  fit_lean: Bool,  // fit where the evidence starts, to allow for a favorite side
  save_used: Bool,  // also write the used trials and glances to trials.csv and glances.csv in DIR
}

Options is cli.Cli {
  trials as "TRIALS",
  glances as "GLANCES",
  out as "-o --out DIR",
  hold_out as "--hold-out PERCENT",
  min_looking as "--min-looking PERCENT"
}

type Simulations = u32 where it > 0, "must be at least 1"
type Limit = Duration where 1 <= it.ms() <= longest_time_limit, "must be from 1ms to 5m"

const listing_name = "listing.csv"
const fits_name = "fits.csv"
const trials_name = "trials.csv"
const glances_name = "glances.csv"

// Each holds the message for the user.
type Failure = nobody_fitted(Text) | refused(Text) | write_failed(Text)

// This is all that the program does to files, and `run` has the rules for it.
claim never uses files except [run]

// Nothing is fitted or scored except under that function's rules.
claim never uses fitting.fit except [analysis.analyze_participant]
claim never uses fitting.Fits.score except [analysis.analyze_participant]

// It was found not to be either of the recordings, under any name.
spec fn is_no_input(path: Path, options: Options) -> Bool {
  io.is_same_file(path, options.trials.path()) returned false
    and io.is_same_file(path, options.glances.path()) returned false
}

fn run(options: Options) {
  // An input is never replaced, and nothing is removed or written in place.
  claim before io.save(path, _) { is_no_input(path, options) }
  claim before io.open_to_write(_, create, _) { not create }
  claim never uses files except [files.read, io.make_folders, io.lock, io.open_to_write, io.save]
  claim never uses io.save except [save]

  // The listing that's saved has each trial of the two files that were read, exactly once.
  claim before save(outputs, listing, _, _) {
    outputs.folder == options.out.path() and any io.read_text(one) returned trials {
      one == options.trials.path() and any io.read_text(other) returned glances {
        in_trials = names_in(trials, separator_of(trials))
        in_glances = names_in(glances, separator_of(glances))
        other == options.glances.path() and tables.lists_each_once(listing, in_trials + in_glances)
      }
    }
  }

  // Its statuses are the ones that the analysis went by.
  claim before save(_, listing, _, _) {
    last analysis.analyze(recorded, _, _) returned _ and tables.lists(listing, recorded.statuses)
  }

  // If they're asked for, the trials and glances that are saved are the ones that it used.
  claim before save(_, _, _, used) {
    last analysis.analyze(recorded, _, _) returned _ and match used {
      some(texts) => options.save_used and tables.has_just_used(texts, recorded)
      none => not options.save_used
    }
  }

  // What's analyzed is made from the rows of those files, with the options that were asked for.
  claim before analysis.analyze(recorded, simulation, extras) {
    (last sheets.read_trials returned trial_rows and identical(recorded.trial_rows, trial_rows))
      and (last sheets.read_glances returned glance_rows
        and identical(recorded.glance_rows, glance_rows))
      and recorded.min_looking == options.min_looking
      and simulation.time_limit == options.time_limit.ms()
      and simulation.blocks * lanes >= options.simulations
      and extras.bonus == options.fit_bonus
      and extras.lean == options.fit_lean
  }

  claim if succeeds or fails :nobody_fitted(_) { save returned _ }

  (trials_path, glances_path, folder) =
    (options.trials.path(), options.glances.path(), options.out.path())
  (trial_rows, trials_text) = read(trials_path, options.trials.text(), sheets.read_trials)
  (glance_rows, glances_text) = read(glances_path, options.glances.text(), sheets.read_glances)
  outputs = Outputs {
    folder,
    listing: "{folder}/{listing_name}",
    fits: "{folder}/{fits_name}",
    trials: "{folder}/{trials_name}",
    glances: "{folder}/{glances_name}",
  }

  prepare(outputs, trials_path, glances_path, options.save_used) catch io.Error(e) {
    fail Failure.write_failed("{e}")
  }

  design = Design {
    held_out_percent: options.hold_out,
    min_looking: options.min_looking,
    min_trials: options.min_trials,
    seed: options.seed,
  }

  simulation = Simulation {
    blocks: Int(options.simulations).ceil_div(lanes),
    time_limit: options.time_limit.ms(),
    seed: options.seed,
  }

  extras = Extras { bonus: options.fit_bonus, lean: options.fit_lean }
  spec rows = (trial_rows, glance_rows)
  recorded = Study(trial_rows, glance_rows, design)
  findings = analysis.analyze(recorded, simulation, extras)
  listing = tables.listing(recorded, findings)
  proof tables.each_is_listed_once(
    listing,
    recorded.statuses,
    rows.0,
    rows.1,
    names_in(trials_text, separator_of(trials_text)),
    names_in(glances_text, separator_of(glances_text)),
  )
  used = if options.save_used { tables.used(recorded) } else { none }
  save(outputs, listing, tables.fits(findings, extras), used) catch io.Error(e) {
    fail Failure.write_failed("{e}")
  }

  io.write_stdout(report.text(recorded, findings, options.time_limit, extras)) catch e {
    fail Failure.write_failed("the report is incomplete: {e}")
  }

  if findings.is_empty() {
    fail Failure.nobody_fitted(
      "no participant has {options.min_trials} usable trials. See {listing_name}"
    )
  }
}

fn read<Rows: Owned, E: Shown>(
  path: Path,
  name: Str,
  parse: fn(Str) -> Rows fails E,
) -> (Rows, ProofOnly<Text>) {
  text = io.read_text(path) catch e { fail Failure.refused("{e.unquoted()}") }
  rows = parse(text) catch e { fail Failure.refused("{name}: {e}") }
  (rows, proof_only(text))
}

data Outputs { folder: Path, listing: Path, fits: Path, trials: Path, glances: Path }

// Finds out before the long work whether its results can be saved.
fn prepare(outputs: Outputs, trials: Path, glances: Path, save_used: Bool) {
  io.make_folders(outputs.folder)
  protect(trials, outputs, save_used)
  protect(glances, outputs, save_used)

  // Without the lock, what another run is saving could look like a recording.
  _lock = io.lock("{outputs.folder}/")
  check_folder(outputs, save_used)
}

fn protect(input: Path, outputs: Outputs, save_used: Bool) {
  if io.is_same_file(outputs.listing, input) { fail would_overwrite(listing_name) }
  if io.is_same_file(outputs.fits, input) { fail would_overwrite(fits_name) }
  if save_used {
    if io.is_same_file(outputs.trials, input) { fail would_overwrite(trials_name) }
    if io.is_same_file(outputs.glances, input) { fail would_overwrite(glances_name) }
  }
}

fn would_overwrite(name: Str) -> Failure {
  :refused("{name} in the --out folder is an input, and would be overwritten")
}

// Fails unless every file that's to be written may be replaced.
fn check_folder(outputs: Outputs, save_used: Bool) {
  if save_used { protect_other_recordings(outputs) }
  check_writable(outputs.listing)
  check_writable(outputs.fits)
  if save_used {
    check_writable(outputs.trials)
    check_writable(outputs.glances)
  }
}

const owner_may_write = 0o200

fn check_writable(path: Path) {
  found = file_details.metadata(path, follow: false) else return
  match found.kind {
    :file => {}
    :folder => fail io.error(path, :is_folder)
    :link => fail io.error(path, :link)
    else => fail io.error(path, :not_file)
  }

  // The system lets root write any file, but only it can say whether someone else may.
  if (found.mode & owner_may_write) == 0 { fail io.error(path, :denied) }
  _ = io.open_to_write(path, create: false)
}

// These two names are likely ones for recordings, even if the run was given others.
fn protect_other_recordings(outputs: Outputs) {
  if has_contents(outputs.trials) {
    if not has_saved_header(outputs.trials) { fail may_be_recording(trials_name) }
  } else if has_contents(outputs.glances) {
    fail may_be_recording(glances_name)
  }
}

fn has_contents(path: Path) -> Bool {
  io.stat(path) is some(found) and found.kind is :file and found.size > 0
}

fn has_saved_header(path: Path) -> Bool {
  header = tables.trials_header.join(",")
  file = io.open(path)
  file.read_exact(0, min(file.size(), header.size + 1)) is some(start)
    and start.cut('\n').0 == header
}

fn may_be_recording(name: Str) -> Failure {
  :refused("{name} in the --out folder may be a recording, and would be overwritten")
}

// It was found to be missing, or to be a file that its owner may write.
spec fn is_unprotected(path: Path) -> Bool {
  any file_details.metadata(seen, _) returned found {
    seen == path and if found is some(file) { file.kind is :file and (file.mode & 0o200) != 0 }
  }
}

// The other old results are emptied first, so that a run that's stopped can't leave them beside the
// new listing. Removing them would lose their permissions.
fn save(outputs: Outputs, listing: Str, fits: Str, used: Used?) {
  claim before io.save(path, _) {
    path == outputs.listing
      or path == outputs.fits
      or used is not none and (path == outputs.trials or path == outputs.glances)
  }

  // Rule 7. The used trials and glances replace only empty files, or ones that were saved earlier.
  claim before io.save(_, _) {
    used is none
      or has_saved_header(outputs.trials) returned true
      or has_contents(outputs.trials) returned false
        and has_contents(outputs.glances) returned false
  }

  // Rule 7. No file is touched unless all of them may be replaced.
  claim before io.save(_, _) {
    is_unprotected(outputs.listing)
      and is_unprotected(outputs.fits)
      and (used is none or is_unprotected(outputs.trials) and is_unprotected(outputs.glances))
  }

  claim if succeeds {
    io.save(outputs.listing, listing) returned _ and io.save(outputs.fits, fits) returned _
  }

  // Each of these two ends up with its own text.
  claim if succeeds and used is some(texts) and outputs.trials != outputs.glances {
    (last io.save(outputs.trials, trials) returned _ and trials == texts.trials)
      and (last io.save(outputs.glances, glances) returned _ and glances == texts.glances)
  }

  // The folder is checked again, since it may have changed during the long work.
  _lock = io.lock("{outputs.folder}/")
  check_folder(outputs, used is not none)

  // The glances go first and come back last, since only the trials' header shows that they aren't
  // a recording.
  if used is not none {
    io.save(outputs.glances, "")
    io.save(outputs.trials, "")
  }

  io.save(outputs.fits, "")
  io.save(outputs.listing, listing)
  io.save(outputs.fits, fits)
  if used is some(texts) {
    io.save(outputs.trials, texts.trials)
    io.save(outputs.glances, texts.glances)
  }
}

fn main() -> u8 {
  options = cli.read<Options>("sway") catch e { return cli.report(e) }
  run(options) catch failure {
    (exit_code, message): (u8, Text) = match failure {
      :nobody_fitted(message) => (1, message)
      :refused(message) => (2, message)
      :write_failed(message) => (3, message)
    }

    return io.report(exit_code, "sway: {system.unquoted_line(message)}")
  }

  0
}
