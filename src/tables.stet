// The CSV files that a run writes, for R, Python or a spreadsheet. A blank cell has no value.
part proofs/tables

import csv
import printf
import ./analysis { Finding }
import ./fitting { Fits, Score }
import ./model { Extras }
import ./screening { Status }
import ./sheets { GlanceRows, Name, TrialRow }
import ./study { Study }
import ./sway { Sway }
import ./trial { Glance, Rating, Trial, TrialId }

const listing_header: List<Text> = [
  "participant", "trial", "status", "reason", "file", "line", "gaze_log_likelihood",
  "no_gaze_log_likelihood",
]

// The rows that the csv library would read from a file, after its header.
pub spec fn rows_in(text: [u8]) -> List<List<List<u8>>> {
  rows = csv.table_of(text, ',')
  if rows.is_empty() { [] } else { rows[1..] }
}

// The text has a row for each trial in turn, with its status and any reason, and no other rows.
pub spec fn lists(text: [u8], statuses: Map<TrialId, Status>) -> Bool {
  rows_in(text).size == statuses.size and every at, entry in statuses.entry_list() {
    is_row_for(rows_in(text)[at], entry.key, entry.value)
  }
}

pub spec fn name_in(row: [List<u8>]) -> Name {
  Name { participant: row.get(0) else [], trial: row.get(1) else [] }
}

// Rule 1. Each of the recorded trials is listed exactly once, as fitted, as held out
// or as excluded with a reason. Nothing else is listed.
pub spec fn lists_each_once(text: [u8], recorded: [Name]) -> Bool {
  opaque

  (every name in recorded { rows_in(text).count(row => name_in(row) == name) == 1 })
    and every row in rows_in(text) { recorded.has(name_in(row)) and has_status(row) }
}

pub spec fn has_status(row: [List<u8>]) -> Bool {
  row.size == 8
    and (row[2] == "fitted" or row[2] == "held_out" or row[2] == "excluded" and row[3] != "")
}

pub fn listing(recorded: Study, findings: [Finding]) -> Text {
  claim lists(result, recorded.statuses)

  var writer = csv.Writer.for_programs(',', line_ending: :lf)
  add_row(edit writer, listing_header, proof_only([]))
  write_listing(edit writer, recorded, findings)
  writer.take_text()
}

// Each row is written as soon as it's made, since their cells take far more memory than their text.
fn write_listing(edit writer: csv.Writer, recorded: Study, findings: [Finding]) {
  proved require has_written(writer, [listing_header])
  claim lists(writer.pending_text(), recorded.statuses)

  var scores = Map<TrialId, Score>()
  for finding in findings {
    for score in finding.scores { scores[score.id] = score }
  }

  spec var written: List<List<Text>> = [listing_header]
  spec var done = 0
  for id, status in recorded.statuses {
    invariant written.size == done + 1

    // The text reads back as the header and the rows so far.
    invariant has_written(writer, written)

    row = listing_row(id, status, scores.get(id))
    add_row(edit writer, row, proof_only(written))
    spec written = written + [row]
    spec done += 1
  }

  proof written_rows_are_listed(writer, written, recorded.statuses)
}

fn add_row(edit writer: csv.Writer, row: [Text], written: ProofOnly<List<List<Text>>>) {
  proved require has_written(writer, written) and 1 <= row.size <= 8
  claim has_written(writer, written + [row])

  spec before = writer.pending_text()
  writer.write_row(row)
  proof csv.written_table_grows(
    writer.pending_text(),
    before,
    written + [row],
    written.size,
    writer,
  )
}

pub spec fn is_row_for(row: [List<u8>], id: TrialId, status: Status) -> Bool {
  row.size == 8 and row[0] == id.participant and row[1] == id.trial and match status {
    :fitted => row[2] == "fitted"
    :held_out => row[2] == "held_out"
    :excluded(why) => row[2] == "excluded" and row[3] == why.reason.name
  }
}

fn listing_row(id: TrialId, status: Status, score: Score?) -> List<Text> {
  claim is_row_for(result, id, status)

  (word, reason, file, line): (Text, Text, Text, Text) = match status {
    :fitted => ("fitted", "", "", "")
    :held_out => ("held_out", "", "", "")
    :excluded(why) => ("excluded", why.reason.name, why.reason.sheet.name, "{why.line}")
  }

  [id.participant, id.trial, word, reason, file, line, number(score?.gaze), number(score?.no_gaze)]
}

pub const trials_header: List<Text> = [
  "participant", "trial", "left_rating", "right_rating", "choice", "rt_ms", "status",
]

const glances_header: List<Text> = ["participant", "trial", "side", "start_ms", "end_ms"]

// The fitted and held-out trials, as two files that can be analyzed again.
pub data Used { trials: Text, glances: Text }

// Rule 10. The texts have each fitted and held-out trial once, with its own glances, and no more.
pub spec fn has_just_used(texts: Used, recorded: Study) -> Bool {
  opaque

  any trials: List<Trial> {
    recorded.are_all_used(trials)
      and has_trials(texts.trials, trials, recorded.statuses)
      and has_glances(texts.glances, trials)
  }
}

spec fn has_trials(text: [u8], trials: [Trial], statuses: Map<TrialId, Status>) -> Bool {
  rows_in(text).size == trials.size and every at, trial in trials {
    is_trial_row(rows_in(text)[at], trial, statuses.get(trial.id))
  }
}

spec fn is_trial_row(row: [List<u8>], trial: Trial, status: Status?) -> Bool {
  row.size == 7
    and row[0] == trial.id.participant
    and row[1] == trial.id.trial
    and row[2] == exact(trial.ratings.left)
    and row[3] == exact(trial.ratings.right)
    and (if trial.choice is some(side) { row[4] == side.name } else { row[4] == "none" })
    and row[5] == signed_decimal(trial.time)
    and (status is some(:fitted) and row[6] == "fitted"
      or status is some(:held_out) and row[6] == "held_out")
}

spec fn has_glances(text: [u8], trials: [Trial]) -> Bool {
  glances = glances_of(trials)
  rows_in(text).size == glances.size
    and every at, pair in glances { is_glance_row(rows_in(text)[at], pair.0, pair.1) }
}

spec fn glances_of(trials: [Trial]) -> List<(TrialId, Glance)> {
  trials.flat_map(trial => trial.glances.map(glance => (trial.id, glance)))
}

spec fn is_glance_row(row: [List<u8>], id: TrialId, glance: Glance) -> Bool {
  row.size == 5
    and row[0] == id.participant
    and row[1] == id.trial
    and row[2] == glance.side.name
    and row[3] == signed_decimal(glance.start)
    and row[4] == signed_decimal(glance.end)
}

pub fn used(recorded: Study) -> Used {
  claim has_just_used(result, recorded)

  trials = recorded.used
  Used { trials: trials_table(trials, recorded.statuses), glances: glances_table(trials) }
}

fn trials_table(trials: [Trial], statuses: Map<TrialId, Status>) -> Text {
  claim has_trials(result, trials, statuses)

  var writer = csv.Writer.for_programs(',', line_ending: :lf)
  add_row(edit writer, trials_header, proof_only([]))
  spec var written: List<List<Text>> = [trials_header]
  for done, trial in trials {
    invariant has_written(writer, written) and written.size == done + 1
    invariant every at in 0..done {
      is_trial_row(written[at + 1], trials[at], statuses.get(trials[at].id))
    }

    row = trial_row(trial, statuses[trial.id])
    add_row(edit writer, row, proof_only(written))
    spec written = written + [row]
  }

  proof csv.written_table_reads_back(writer.pending_text(), written, ',', false)
  writer.take_text()
}

fn trial_row(trial: Trial, status: Status) -> List<Text> {
  require status is :fitted | :held_out
  claim is_trial_row(result, trial, status)

  [
    trial.id.participant,
    trial.id.trial,
    exact(trial.ratings.left),
    exact(trial.ratings.right),
    trial.choice?.name else "none",
    "{trial.time}",
    if status is :fitted { "fitted" } else { "held_out" },
  ]
}

// A float prints with all the digits that it needs to read back, but a zero loses its sign.
fn exact(rating: Rating) -> Text {
  if rating.bits() == F64(-0.0).bits() { "-0" } else { "{rating}" }
}

fn glances_table(trials: [Trial]) -> Text {
  claim has_glances(result, trials)

  var writer = csv.Writer.for_programs(',', line_ending: :lf)
  add_row(edit writer, glances_header, proof_only([]))
  spec var written: List<List<Text>> = [glances_header]
  spec var seen = List<(TrialId, Glance)>()
  for done, trial in trials {
    invariant has_written(writer, written) and are_glance_rows(written, seen)
    invariant seen == glances_of(trials[..done])

    for at, glance in trial.glances {
      invariant has_written(writer, written) and are_glance_rows(written, seen)
      invariant seen == glances_of(trials[..done]) + trial.glances[..at].map(one => (trial.id, one))

      row = glance_row(trial.id, glance)
      add_row(edit writer, row, proof_only(written))
      spec written = written + [row]
      spec seen = seen + [(trial.id, glance)]
    }
  }

  proof csv.written_table_reads_back(writer.pending_text(), written, ',', false)
  writer.take_text()
}

fn glance_row(id: TrialId, glance: Glance) -> List<Text> {
  claim is_glance_row(result, id, glance)

  [id.participant, id.trial, glance.side.name, "{glance.start}", "{glance.end}"]
}

type FitColumn =
  | participant
  | fitted
  | held_out
  | drift
  | unlooked_drift
  | discount
  | noise
  | delay_ms
  | no_gaze_drift
  | no_gaze_noise
  | no_gaze_delay_ms
  | gain
  | gain_low
  | gain_high
  | better_model
  | sway_points
  | even_chosen
  | even_passed_over
  | even_undecided
  | favored_chosen
  | favored_passed_over
  | favored_undecided
  | warnings
  | bonus
  | lean
  | no_gaze_lean

pub fn fits(findings: [Finding], extras: Extras) -> Text {
  columns = FitColumn.all.filter(column => match column {
    :bonus => extras.bonus
    :lean | :no_gaze_lean => extras.lean
    else => true
  })

  header = columns.map(column => column.name).join(",")
  to_csv(header, findings.map(finding => columns.map(column => fit_cell(finding, column))))
}

fn fit_cell(finding: Finding, column: FitColumn) -> Text {
  Fits { gaze, no_gaze } = finding.fits
  Sway { even, favored } = finding.sway
  match column {
    :participant => finding.participant
    :fitted => "{finding.fitted}"
    :held_out => "{finding.scores.size}"
    :drift => number(gaze.settings.drift)
    :unlooked_drift => number(gaze.settings.unlooked_drift)
    :discount => number(gaze.discount())
    :noise => number(gaze.settings.noise)
    :delay_ms => "{gaze.delay}"
    :no_gaze_drift => number(no_gaze.settings.drift)
    :no_gaze_noise => number(no_gaze.settings.noise)
    :no_gaze_delay_ms => "{no_gaze.delay}"
    :gain => number(finding.gain().mean)
    :gain_low => number(finding.gain().interval?.low)
    :gain_high => number(finding.gain().interval?.high)
    :better_model => analysis.winner(finding.gain()).name
    :sway_points => number(finding.sway.points())
    :even_chosen => "{even.chosen}"
    :even_passed_over => "{even.passed_over}"
    :even_undecided => "{even.undecided}"
    :favored_chosen => "{favored.chosen}"
    :favored_passed_over => "{favored.passed_over}"
    :favored_undecided => "{favored.undecided}"
    :warnings => (
      gaze.warnings.map(warning => "{warning.name}")
        + no_gaze.warnings.map(warning => "no_gaze_{warning.name}")
    ).join(" ")
    :bonus => number(gaze.settings.bonus())
    :lean => number(gaze.settings.lean)
    :no_gaze_lean => number(no_gaze.settings.lean)
  }
}

// Six significant digits suit any scale of ratings, and are more than a simulation can vouch for.
fn number(value: F64?) -> Text {
  value.map(known => printf.format_double(known, 'g', 6)) else ""
}

fn to_csv(header: Str, rows: [List<Text>]) -> Text {
  var writer = csv.Writer.for_programs(',', line_ending: :lf)
  for row in rows { writer.write_row(row) }
  "{header}\n{writer.take_text()}"
}
