// Joins each trial's rows, and decides whether the trial can be used.
import ./sheets { GlanceRow, GlanceRows, TrialRow }
import ./trial { Glance, Ratings, Trial, TrialId }

// Nobody can see two snacks and respond this quickly. It also catches times given in seconds.
const fastest_response_ms = 100

pub type Sheet = trials | glances

// Why a trial is excluded, and the file that shows it.
pub table Reason      | sheet: Sheet | message: Str {
  no_trial_row        | :glances     | "it has glances, but no row in the trials file"
  repeated            | :trials      | "it has more than one row in the trials file"
  bad_rating          | :trials      | "a rating is missing, or isn't a usable number"
  bad_choice          | :trials      | "the choice isn't left, right or none"
  bad_response_time   | :trials      | "the response time is missing, or isn't a usable number"
  too_fast            | :trials      | "the response time is under 100 ms"
  bad_glance          | :glances     | "a glance has an unknown side, or impossible times"
  overlapping_glances | :glances     | "two glances overlap"
  no_glances          | :trials      | "neither snack was looked at before the response"
  too_few_trials      | :trials      | "the participant has too few usable trials"
}

pub data Exclusion { reason: Reason, line: Int }

pub type Status = fitted | held_out | excluded(Exclusion)

pub data Screened {
  // A usable trial has `too_few_trials`, until its participant turns out to have enough.
  statuses: Map<TrialId, Status>,
  usable: List<Trial>,
}

pub spec fn is_recorded(id: TrialId, trial_rows: [TrialRow], glance_rows: GlanceRows) -> Bool {
  trial_rows.any(row => row.id == id) or glance_rows.has(id)
}

// Gives a status to each trial that either file mentions, in the order of first mention. The rows
// are taken, so that their memory can be used again.
pub fn screen(take trial_rows: List<TrialRow>, take glance_rows: GlanceRows) -> Screened {
  claim every id: TrialId {
    result.statuses.has(id) == is_recorded(id, trial_rows, glance_rows)
  }

  var statuses = Map<TrialId, Status>(), usable = List<Trial>()
  statuses.reserve(max(trial_rows.size, glance_rows.size))
  usable.reserve(trial_rows.size)
  for row in trial_rows {
    // Nothing says which of two rows is right, or which one the glances belong to.
    exclusion = if statuses.has(row.id) {
      Exclusion { reason: :repeated, line: row.line }
    } else {
      judge(row, take_rows(edit glance_rows, row.id), edit usable)
    }

    statuses[row.id] = :excluded(exclusion)
  }

  usable.retain(trial => statuses[trial.id] is not :excluded(Exclusion { reason: :repeated, .. }))
  for id, rows in glance_rows {
    if not statuses.has(id) {
      statuses[id] = :excluded(Exclusion { reason: :no_trial_row, line: rows[0].line })
    }
  }

  Screened { statuses, usable }
}

fn take_rows(edit glance_rows: GlanceRows, id: TrialId) -> List<GlanceRow> {
  claim every other: TrialId { glance_rows.has(other) == (old glance_rows).has(other) }

  edit rows = glance_rows.get(id) else return []
  replace(edit rows, [])
}

// Adds the trial to `usable` if it is, and returns why it's excluded for now.
fn judge(row: TrialRow, glance_rows: [GlanceRow], edit usable: List<Trial>) -> Exclusion {
  usable.push(assemble(row, glance_rows) catch exclusion { return exclusion })
  Exclusion { reason: :too_few_trials, line: row.line }
}

fn assemble(row: TrialRow, glance_rows: [GlanceRow]) -> Trial {
  line = row.line
  left = row.left_rating else fail Exclusion { reason: :bad_rating, line }
  right = row.right_rating else fail Exclusion { reason: :bad_rating, line }
  response = row.response else fail Exclusion { reason: :bad_choice, line }
  time = row.time else fail Exclusion { reason: :bad_response_time, line }
  if time < fastest_response_ms { fail Exclusion { reason: :too_fast, line } }

  glances = glances_before(time, glance_rows)
  if glances.is_empty() { fail Exclusion { reason: :no_glances, line } }

  choice = if response is :chose(side) { side } else { none }
  Trial { id: row.id, ratings: Ratings { left, right }, glances, choice, time }
}

// Returns the glances at snacks in order, cut to the time between their appearing and the response.
fn glances_before(response_time: Int, rows: [GlanceRow]) -> List<Glance> {
  var found = List<(Glance, Int)>()
  for row in rows {
    if row.look is :neither { continue }
    bad_glance = Exclusion { reason: :bad_glance, line: row.line }
    :snack(side, start, end) = row.look else fail bad_glance
    if end < start { fail bad_glance }

    (first, last) = (max(start, 0), min(end, response_time))
    if first < last {
      found.push((Glance { side, start: first, end: last }, row.line))
    }
  }

  found.sort_by(((glance, _)) => glance.start)
  for at in 1..found.size {
    (glance, line) = found[at]
    if glance.start < found[at - 1].0.end { fail Exclusion { reason: :overlapping_glances, line } }
  }

  found.map(((glance, _)) => glance)
}
