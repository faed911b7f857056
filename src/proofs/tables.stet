// Why the listing's text has each recorded trial once, and the used trials' texts read back.
part of tables

proof fn written_rows_are_listed(
  writer: csv.Writer,
  written: [List<Text>],
  statuses: Map<TrialId, Status>,
) {
  require has_written(writer, written), written.size == statuses.size + 1
  require every at, entry in statuses.entry_list() {
    is_row_for(written[at + 1], entry.key, entry.value)
  }

  claim lists(writer.pending_text(), statuses)

  csv.written_table_reads_back(writer.pending_text(), written, ',', false)
}

spec fn has_written(writer: csv.Writer, rows: [List<Text>]) -> Bool {
  opaque

  not writer.escapes_formulas()
    and writer.separator_byte() == ','
    and (every row in rows { 1 <= row.size <= 8 })
    and csv.is_written_table(writer.pending_text(), rows, ',', false)
}

pub proof fn each_is_listed_once(
  text: [u8],
  statuses: Map<TrialId, Status>,
  trial_rows: [TrialRow],
  glance_rows: GlanceRows,
  in_trials: [Name],
  in_glances: [Name],
) {
  require lists(text, statuses)
  require trial_rows.map(row => sheets.name_of(row.id)) == in_trials,
    sheets.are_grouped(glance_rows, in_glances)
  require every id: TrialId {
    statuses.has(id) == screening.is_recorded(id, trial_rows, glance_rows)
  }

  claim lists_each_once(text, in_trials + in_glances)

  prove every at, name in in_trials { rows_in(text).count(row => name_in(row) == name) == 1 } by {
    status_has_one_row(text, statuses, trial_rows[at].id, name)
  }

  prove every name in in_glances { rows_in(text).count(row => name_in(row) == name) == 1 } by {
    if glance_rows.entry_list().first_where(entry => sheets.name_of(entry.key) == name)
        is some(entry) {
      status_has_one_row(text, statuses, entry.key, name)
    }
  }
}

proof fn status_has_one_row(text: [u8], statuses: Map<TrialId, Status>, id: TrialId, name: Name) {
  require lists(text, statuses), statuses.has(id), name == sheets.name_of(id)
  claim rows_in(text).count(row => name_in(row) == name) == 1

  spec entries = statuses.entry_list()
  if entries.find_where(entry => entry.key == id) is some(at) {
    only_row_counts_once(rows_in(text), name, at)
  }
}

proof fn only_row_counts_once(rows: [List<List<u8>>], name: Name, at: Int) {
  require 0 <= at < rows.size, every other, row in rows { (name_in(row) == name) == (other == at) }
  claim rows.count(row => name_in(row) == name) == 1
}

// After the header, there's a row for each of these glances in turn.
spec fn are_glance_rows(written: [List<Text>], glances: [(TrialId, Glance)]) -> Bool {
  written.size == glances.size + 1
    and every at, pair in glances { is_glance_row(written[at + 1], pair.0, pair.1) }
}
