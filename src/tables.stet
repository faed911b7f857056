// The CSV files that a run writes, for R, Python or a spreadsheet. A blank cell has no value.
import csv
import printf
import ./analysis { Finding, Score }
import ./fitting { Fits }
import ./screening { Status }
import ./study { Study }
import ./sway { Sway }
import ./trial { TrialId }

pub fn listing(recorded: Study, findings: [Finding]) -> Text {
  var writer = csv.Writer.for_programs(',', line_ending: :lf)
  write_listing(edit writer, recorded, findings)
  header = "participant,trial,status,reason,file,line,gaze_log_likelihood,no_gaze_log_likelihood"
  "{header}\n{writer.take_text()}"
}

// Each row is written as soon as it's made, since their cells take far more memory than their text.
fn write_listing(edit writer: csv.Writer, recorded: Study, findings: [Finding]) {
  // A Map's keys are all different, so each trial has exactly one row.
  claim csv.Writer.write_row.calls.size == recorded.statuses.size
  claim before csv.Writer.write_row(_, cells) {
    id = recorded.statuses.keys()[csv.Writer.write_row.calls.size]
    is_row_for(cells, id, recorded.statuses[id])
  }

  var scores = Map<TrialId, (F64, F64)>()
  for finding in findings {
    for score in finding.scores { scores[score.id] = (score.gaze, score.no_gaze) }
  }

  for id, status in recorded.statuses {
    score = scores.get(id).map(((gaze, no_gaze)) => Score { id, gaze, no_gaze })
    writer.write_row(listing_row(id, status, score))
  }
}

spec fn is_row_for(row: [Text], id: TrialId, status: Status) -> Bool {
  row.size == 8 and row[0] == id.participant and row[1] == id.trial and match status {
    :fitted => row[2] == "fitted"
    :held_out => row[2] == "held_out"
    :excluded(why) => row[2] == "excluded" and row[3] == why.reason.name
  }
}

fn listing_row(id: TrialId, status: Status, score: Score?) -> List<Text> {
  claim is_row_for(result, id, status)

  (word, reason, file, line): (Text, Text, Text, Text) = match status {
    :fitted => ("fitted", "", "", "")
    :held_out => ("held_out", "", "", "")
    :excluded(why) => ("excluded", why.reason.name, why.reason.sheet.name, "{why.line}")
  }

  [id.participant, id.trial, word, reason, file, line, number(score?.gaze), number(score?.no_gaze)]
}

type FitColumn =
  | participant
  | fitted
  | held_out
  | drift
  | unlooked_drift
  | discount
  | noise
  | delay_ms
  | no_gaze_drift
  | no_gaze_noise
  | no_gaze_delay_ms
  | gain
  | gain_low
  | gain_high
  | better_model
  | sway_points
  | even_chosen
  | even_passed_over
  | even_undecided
  | favored_chosen
  | favored_passed_over
  | favored_undecided
  | warnings

pub fn fits(findings: [Finding]) -> Text {
  header = FitColumn.all.map(column => column.name).join(",")
  to_csv(header, findings.map(finding => FitColumn.all.map(column => fit_cell(finding, column))))
}

fn fit_cell(finding: Finding, column: FitColumn) -> Text {
  Fits { gaze, no_gaze } = finding.fits
  Sway { even, favored } = finding.sway
  match column {
    :participant => finding.participant
    :fitted => "{finding.fitted}"
    :held_out => "{finding.scores.size}"
    :drift => number(gaze.settings.drift)
    :unlooked_drift => number(gaze.settings.unlooked_drift)
    :discount => number(gaze.discount())
    :noise => number(gaze.settings.noise)
    :delay_ms => "{gaze.delay}"
    :no_gaze_drift => number(no_gaze.settings.drift)
    :no_gaze_noise => number(no_gaze.settings.noise)
    :no_gaze_delay_ms => "{no_gaze.delay}"
    :gain => number(finding.gain().mean)
    :gain_low => number(finding.gain().interval?.low)
    :gain_high => number(finding.gain().interval?.high)
    :better_model => analysis.winner(finding.gain()).name
    :sway_points => number(finding.sway.points())
    :even_chosen => "{even.chosen}"
    :even_passed_over => "{even.passed_over}"
    :even_undecided => "{even.undecided}"
    :favored_chosen => "{favored.chosen}"
    :favored_passed_over => "{favored.passed_over}"
    :favored_undecided => "{favored.undecided}"
    :warnings => (
      gaze.warnings.map(warning => "{warning.name}")
        + no_gaze.warnings.map(warning => "no_gaze_{warning.name}")
    ).join(" ")
  }
}

// Six significant digits suit any scale of ratings, and are more than a simulation can vouch for.
fn number(value: F64?) -> Text {
  value.map(known => printf.format_double(known, 'g', 6)) else ""
}

fn to_csv(header: Str, rows: [List<Text>]) -> Text {
  var writer = csv.Writer.for_programs(',', line_ending: :lf)
  for row in rows { writer.write_row(row) }
  "{header}\n{writer.take_text()}"
}
