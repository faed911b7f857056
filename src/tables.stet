// The CSV files that a run writes, for R, Python or a spreadsheet. A blank cell has no value.
part proofs/tables

import csv
import printf
import ./analysis { Finding, Score }
import ./fitting { Extras, Fits }
import ./screening { Status }
import ./sheets { GlanceRows, Name, TrialRow }
import ./study { Study }
import ./sway { Sway }
import ./trial { Glance, Rating, Trial, TrialId }

const listing_header: List<Text> = [
  "participant", "trial", "status", "reason", "file", "line", "gaze_log_likelihood",
  "no_gaze_log_likelihood",
]

// The rows that the csv library would read from a listing, after its header.
pub spec fn rows_in(listing: [u8]) -> List<List<List<u8>>> {
  rows = csv.table_of(listing, ',')
  if rows.is_empty() { [] } else { rows[1..] }
}

// The text has a row for each trial in turn, with its status and any reason, and no other rows.
pub spec fn lists(text: [u8], statuses: Map<TrialId, Status>) -> Bool {
  rows_in(text).size == statuses.size and every at, entry in statuses.entry_list() {
    is_row_for(rows_in(text)[at], entry.key, entry.value)
  }
}

pub spec fn name_in(row: [List<u8>]) -> Name {
  Name { participant: row.get(0) else [], trial: row.get(1) else [] }
}

// Rule 1. Each of the recorded trials is listed exactly once, as fitted, as held out
// or as excluded with a reason. Nothing else is listed.
pub spec fn lists_each_once(text: [u8], recorded: [Name]) -> Bool {
  opaque

  (every name in recorded { rows_in(text).count(row => name_in(row) == name) == 1 })
    and every row in rows_in(text) { recorded.has(name_in(row)) and has_status(row) }
}

pub spec fn has_status(row: [List<u8>]) -> Bool {
  row.size == 8
    and (row[2] == "fitted" or row[2] == "held_out" or row[2] == "excluded" and row[3] != "")
}

pub fn listing(recorded: Study, findings: [Finding]) -> Text {
  claim lists(result, recorded.statuses)

  var writer = csv.Writer.for_programs(',', line_ending: :lf)
  add_row(edit writer, listing_header, proof_only([]))
  write_listing(edit writer, recorded, findings)
  writer.take_text()
}

// Each row is written as soon as it's made, since their cells take far more memory than their text.
fn write_listing(edit writer: csv.Writer, recorded: Study, findings: [Finding]) {
  proved require has_written(writer, [listing_header])
  claim lists(writer.pending_text(), recorded.statuses)

  var scores = Map<TrialId, (F64, F64)>()
  for finding in findings {
    for score in finding.scores { scores[score.id] = (score.gaze, score.no_gaze) }
  }

  spec var written: List<List<Text>> = [listing_header]
  spec var done = 0
  for id, status in recorded.statuses {
    invariant written.size == done + 1

    // The text reads back as the header and the rows so far.
    invariant has_written(writer, written)

    score = scores.get(id).map(((gaze, no_gaze)) => Score { id, gaze, no_gaze })
    row = listing_row(id, status, score)
    add_row(edit writer, row, proof_only(written))
    spec written = written + [row]
    spec done += 1
  }

  proof written_rows_are_listed(writer, written, recorded.statuses)
}

fn add_row(edit writer: csv.Writer, row: [Text], written: ProofOnly<List<List<Text>>>) {
  proved require has_written(writer, written) and row.size == 8
  claim has_written(writer, written + [row])

  spec before = writer.pending_text()
  writer.write_row(row)
  proof csv.written_table_grows(
    writer.pending_text(),
    before,
    written + [row],
    written.size,
    writer,
  )
}

pub spec fn is_row_for(row: [List<u8>], id: TrialId, status: Status) -> Bool {
  row.size == 8 and row[0] == id.participant and row[1] == id.trial and match status {
    :fitted => row[2] == "fitted"
    :held_out => row[2] == "held_out"
    :excluded(why) => row[2] == "excluded" and row[3] == why.reason.name
  }
}

fn listing_row(id: TrialId, status: Status, score: Score?) -> List<Text> {
  claim is_row_for(result, id, status)

  (word, reason, file, line): (Text, Text, Text, Text) = match status {
    :fitted => ("fitted", "", "", "")
    :held_out => ("held_out", "", "", "")
    :excluded(why) => ("excluded", why.reason.name, why.reason.sheet.name, "{why.line}")
  }

  [id.participant, id.trial, word, reason, file, line, number(score?.gaze), number(score?.no_gaze)]
}

const trials_header: List<Text> = [
  "participant", "trial", "left_rating", "right_rating", "choice", "rt_ms", "status",
]

const glances_header: List<Text> = ["participant", "trial", "side", "start_ms", "end_ms"]

// The fitted and held-out trials, as two files that can be analyzed again.
pub data Used { trials: Text, glances: Text }

pub fn used(recorded: Study) -> Used {
  trials = recorded.used()
  Used { trials: trials_table(trials, recorded.statuses), glances: glances_table(trials) }
}

fn trials_table(trials: [Trial], statuses: Map<TrialId, Status>) -> Text {
  var writer = csv.Writer.for_programs(',', line_ending: :lf)
  writer.write_row(trials_header)
  for trial in trials { writer.write_row(trial_row(trial, statuses[trial.id])) }
  writer.take_text()
}

fn trial_row(trial: Trial, status: Status) -> List<Text> {
  require status is :fitted | :held_out

  [
    trial.id.participant,
    trial.id.trial,
    exact(trial.ratings.left),
    exact(trial.ratings.right),
    trial.choice?.name else "none",
    "{trial.time}",
    if status is :fitted { "fitted" } else { "held_out" },
  ]
}

// A float prints with all the digits that it needs to read back, but a zero loses its sign.
fn exact(rating: Rating) -> Text {
  if rating.bits() == F64(-0.0).bits() { "-0" } else { "{rating}" }
}

fn glances_table(trials: [Trial]) -> Text {
  var writer = csv.Writer.for_programs(',', line_ending: :lf)
  writer.write_row(glances_header)
  for trial in trials {
    for glance in trial.glances { writer.write_row(glance_row(trial.id, glance)) }
  }

  writer.take_text()
}

fn glance_row(id: TrialId, glance: Glance) -> List<Text> {
  [id.participant, id.trial, glance.side.name, "{glance.start}", "{glance.end}"]
}

type FitColumn =
  | participant
  | fitted
  | held_out
  | drift
  | unlooked_drift
  | discount
  | noise
  | delay_ms
  | no_gaze_drift
  | no_gaze_noise
  | no_gaze_delay_ms
  | gain
  | gain_low
  | gain_high
  | better_model
  | sway_points
  | even_chosen
  | even_passed_over
  | even_undecided
  | favored_chosen
  | favored_passed_over
  | favored_undecided
  | warnings
  | bonus
  | lean
  | no_gaze_lean

pub fn fits(findings: [Finding], extras: Extras) -> Text {
  columns = FitColumn.all.filter(column => match column {
    :bonus => extras.bonus
    :lean | :no_gaze_lean => extras.lean
    else => true
  })

  header = columns.map(column => column.name).join(",")
  to_csv(header, findings.map(finding => columns.map(column => fit_cell(finding, column))))
}

fn fit_cell(finding: Finding, column: FitColumn) -> Text {
  Fits { gaze, no_gaze } = finding.fits
  Sway { even, favored } = finding.sway
  match column {
    :participant => finding.participant
    :fitted => "{finding.fitted}"
    :held_out => "{finding.scores.size}"
    :drift => number(gaze.settings.drift)
    :unlooked_drift => number(gaze.settings.unlooked_drift)
    :discount => number(gaze.discount())
    :noise => number(gaze.settings.noise)
    :delay_ms => "{gaze.delay}"
    :no_gaze_drift => number(no_gaze.settings.drift)
    :no_gaze_noise => number(no_gaze.settings.noise)
    :no_gaze_delay_ms => "{no_gaze.delay}"
    :gain => number(finding.gain().mean)
    :gain_low => number(finding.gain().interval?.low)
    :gain_high => number(finding.gain().interval?.high)
    :better_model => analysis.winner(finding.gain()).name
    :sway_points => number(finding.sway.points())
    :even_chosen => "{even.chosen}"
    :even_passed_over => "{even.passed_over}"
    :even_undecided => "{even.undecided}"
    :favored_chosen => "{favored.chosen}"
    :favored_passed_over => "{favored.passed_over}"
    :favored_undecided => "{favored.undecided}"
    :warnings => (
      gaze.warnings.map(warning => "{warning.name}")
        + no_gaze.warnings.map(warning => "no_gaze_{warning.name}")
    ).join(" ")
    :bonus => number(gaze.settings.bonus())
    :lean => number(gaze.settings.lean)
    :no_gaze_lean => number(no_gaze.settings.lean)
  }
}

// Six significant digits suit any scale of ratings, and are more than a simulation can vouch for.
fn number(value: F64?) -> Text {
  value.map(known => printf.format_double(known, 'g', 6)) else ""
}

fn to_csv(header: Str, rows: [List<Text>]) -> Text {
  var writer = csv.Writer.for_programs(',', line_ending: :lf)
  for row in rows { writer.write_row(row) }
  "{header}\n{writer.take_text()}"
}
