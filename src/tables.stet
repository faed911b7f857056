// The CSV files that a run writes, for R, Python or a spreadsheet. A blank cell has no value.
import csv
import printf
import ./analysis { Finding, Score }
import ./study { Status, Study }
import ./trial { TrialId }

pub fn listing(recorded: Study, findings: [Finding]) -> Text {
  header = "participant,trial,status,reason,file,line,gaze_log_likelihood,no_gaze_log_likelihood"
  to_csv(header, listing_rows(recorded, findings))
}

fn listing_rows(recorded: Study, findings: [Finding]) -> List<List<Text>> {
  scores = Map.of(findings.flat_map(finding => finding.scores), score => (score.id, score))
  var rows = List<List<Text>>()
  for id, status in recorded.statuses { rows.push(listing_row(id, status, scores.get(id))) }
  rows
}

fn listing_row(id: TrialId, status: Status, score: Score?) -> List<Text> {
  (word, reason, file, line): (Text, Text, Text, Text) = match status {
    :fitted => ("fitted", "", "", "")
    :held_out => ("held_out", "", "", "")
    :excluded(why) => ("excluded", why.reason.name, why.reason.sheet.name, "{why.line}")
  }

  [id.participant, id.trial, word, reason, file, line, number(score?.gaze), number(score?.no_gaze)]
}

// Six significant digits suit any scale of ratings, and are more than a simulation can vouch for.
fn number(value: F64?) -> Text {
  value.map(known => printf.format_double(known, 'g', 6)) else ""
}

fn to_csv(header: Str, rows: [List<Text>]) -> Text {
  var writer = csv.Writer.for_programs(',', line_ending: :lf)
  for row in rows { writer.write_row(row) }
  "{header}\n{writer.take_text()}"
}
