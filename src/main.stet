// Reads the command line and the recordings, has out_folder save the results, and prints the
// report. No other module uses a file.
import cli
import io
import system
import ./analysis
import ./fitting
import ./likelihood { Simulation, longest_time_limit }
import ./model { Extras }
import ./out_folder { Output, Refusal, Results }
import ./report
import ./screening { MinLooking }
import ./sheets { names_in, separator_of }
import ./simulator { lanes }
import ./study { Design, HeldOutPercent, MinTrials, Study }
import ./tables

// Estimates how much looking at a snack adds to its chance of being chosen.
data Options {
  trials: cli.File,  // CSV: participant, trial, left_rating, right_rating, choice, rt_ms
  glances: cli.File,  // CSV: participant, trial, side, start_ms, end_ms
  out: cli.File,  // the folder for listing.csv and fits.csv
  simulations: Simulations = 4096,  // decisions to simulate for each trial
  time_limit: Limit = 20s,  // when a decision counts as undecided
  hold_out: HeldOutPercent = 25,  // the share of each participant's trials to compare on
  min_looking: MinLooking = 25,  // the least share of a trial that's spent looking at the snacks
  min_trials: MinTrials = 20,  // the fewest usable trials that a participant needs
  seed: u64 = 1,  // chooses the held-out trials and the noise
  fit_bonus: Bool,  // fit a bonus for the snack being looked at, so the scale's zero doesn't matter
  fit_lean: Bool,  // fit where the evidence starts, to allow for a favorite side
  save_used: Bool,  // also write the used trials and glances to trials.csv and glances.csv in DIR
}

Options is cli.Cli {
  trials as "TRIALS",
  glances as "GLANCES",
  out as "-o --out DIR",
  hold_out as "--hold-out PERCENT",
  min_looking as "--min-looking PERCENT"
}

type Simulations = u32 where it > 0, "must be at least 1"
type Limit = Duration where 1 <= it.ms() <= longest_time_limit, "must be from 1ms to 5m"

// Each holds the message for the user.
type Failure = nobody_fitted(Text) | refused(Text) | write_failed(Text)

// This is all that the program does to files, and `run` has the rules for it.
claim never uses files except [run]

// Nothing is fitted or scored except under that function's rules.
claim never uses fitting.fit except [analysis.analyze_participant]
claim never uses fitting.Fits.score except [analysis.analyze_participant]

// It was found not to be either of the recordings, under any name.
spec fn is_no_input(path: Path, options: Options) -> Bool {
  io.is_same_file(path, options.trials.path()) returned false
    and io.is_same_file(path, options.glances.path()) returned false
}

fn run(options: Options) {
  // An input is never replaced, and nothing is removed or written in place.
  claim before io.save(path, _) { is_no_input(path, options) }
  claim before io.open_to_write(_, create, _) { not create }
  claim never uses files except [files.read, io.make_folders, io.lock, io.open_to_write, io.save]
  claim never uses io.save except [out_folder.save]

  // The listing that's saved has each trial of the two files that were read, exactly once.
  claim before out_folder.save(folder, results) {
    folder == options.out.path() and any io.read_text(one) returned trials {
      one == options.trials.path() and any io.read_text(other) returned glances {
        in_trials = names_in(trials, separator_of(trials))
        in_glances = names_in(glances, separator_of(glances))
        other == options.glances.path()
          and tables.lists_each_once(results.listing, in_trials + in_glances)
      }
    }
  }

  // Its statuses are the ones that the analysis went by.
  claim before out_folder.save(_, results) {
    last analysis.analyze(recorded, _, _) returned _
      and tables.lists(results.listing, recorded.statuses)
  }

  // If they're asked for, the trials and glances that are saved are the ones that it used.
  claim before out_folder.save(_, results) {
    last analysis.analyze(recorded, _, _) returned _ and match results.used {
      some(texts) => options.save_used and tables.has_just_used(texts, recorded)
      none => not options.save_used
    }
  }

  // What's analyzed is made from the rows of those files, with the options that were asked for.
  claim before analysis.analyze(recorded, simulation, extras) {
    (last sheets.read_trials returned trial_rows and identical(recorded.trial_rows, trial_rows))
      and (last sheets.read_glances returned glance_rows
        and identical(recorded.glance_rows, glance_rows))
      and recorded.min_looking == options.min_looking
      and simulation.time_limit == options.time_limit.ms()
      and simulation.blocks * lanes >= options.simulations
      and extras.bonus == options.fit_bonus
      and extras.lean == options.fit_lean
  }

  claim if succeeds or fails :nobody_fitted(_) { out_folder.save returned _ }

  (trials_path, glances_path, folder) =
    (options.trials.path(), options.glances.path(), options.out.path())
  (trial_rows, trials_text) = read(trials_path, options.trials.text(), sheets.read_trials)
  (glance_rows, glances_text) = read(glances_path, options.glances.text(), sheets.read_glances)
  in_out_folder(() => out_folder.prepare(folder, trials_path, glances_path, options.save_used))

  design = Design {
    held_out_percent: options.hold_out,
    min_looking: options.min_looking,
    min_trials: options.min_trials,
    seed: options.seed,
  }

  simulation = Simulation {
    blocks: Int(options.simulations).ceil_div(lanes),
    time_limit: options.time_limit.ms(),
    seed: options.seed,
  }

  extras = Extras { bonus: options.fit_bonus, lean: options.fit_lean }
  spec rows = (trial_rows, glance_rows)
  recorded = Study(trial_rows, glance_rows, design)
  findings = analysis.analyze(recorded, simulation, extras)
  listing = tables.listing(recorded, findings)
  proof tables.each_is_listed_once(
    listing,
    recorded.statuses,
    rows.0,
    rows.1,
    names_in(trials_text, separator_of(trials_text)),
    names_in(glances_text, separator_of(glances_text)),
  )
  used = if options.save_used { tables.used(recorded) } else { none }
  results = Results { listing, fits: tables.fits(findings, extras), used }
  in_out_folder(() => out_folder.save(folder, results))
  io.write_stdout(report.text(recorded, findings, options.time_limit, extras)) catch e {
    fail Failure.write_failed("the report is incomplete: {e}")
  }

  if findings.is_empty() {
    fail Failure.nobody_fitted(
      "no participant has {options.min_trials} usable trials. See {Output.listing.file_name}"
    )
  }
}

fn read<Rows: Owned, E: Shown>(
  path: Path,
  name: Str,
  parse: fn(Str) -> Rows fails E,
) -> (Rows, ProofOnly<Text>) {
  text = io.read_text(path) catch e { fail Failure.refused("{e.unquoted()}") }
  rows = parse(text) catch e { fail Failure.refused("{name}: {e}") }
  (rows, proof_only(text))
}

// Runs the step, and turns whatever stops it into a message for the user.
fn in_out_folder(step: fn() fails Refusal | io.Error) {
  step() catch e {
    match e {
      Refusal(refusal) => fail Failure.refused(refusal.message())
      io.Error(error) => fail Failure.write_failed("{error}")
    }
  }
}

fn main() -> u8 {
  options = cli.read<Options>("sway") catch e { return cli.report(e) }
  run(options) catch failure {
    (exit_code, message): (u8, Text) = match failure {
      :nobody_fitted(message) => (1, message)
      :refused(message) => (2, message)
      :write_failed(message) => (3, message)
    }

    return io.report(exit_code, "sway: {system.unquoted_line(message)}")
  }

  0
}
