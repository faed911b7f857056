// Joins each trial's rows, and decides whether the trial can be used.
import ./sheets { GlanceRow, GlanceRows, Response, TrialRow }
import ./trial { Glance, Ratings, Trial, TrialId }

// Nobody can see two snacks and respond this quickly. It also catches times given in seconds.
const fastest_response_ms = 100

// The least percentage of a trial that the snacks have to be looked at for.
pub type MinLooking = Int where 0 <= it <= 100, "must be from 0 to 100"

pub type Sheet = trials | glances

// Why a trial is excluded, and the file that shows it.
pub table Reason      | sheet: Sheet | message: Str {
  no_trial_row        | :glances     | "it has glances, but no row in the trials file"
  repeated            | :trials      | "it has more than one row in the trials file"
  bad_rating          | :trials      | "a rating is missing, or isn't a usable number"
  bad_choice          | :trials      | "the choice isn't left, right or none"
  bad_response_time   | :trials      | "the response time is missing, or isn't a usable number"
  too_fast            | :trials      | "the response time is under 100 ms"
  bad_glance          | :glances     | "a glance has an unknown side, or impossible times"
  overlapping_glances | :glances     | "two glances overlap"
  no_glances          | :trials      | "neither snack was looked at before the response"
  too_little_looking  | :trials      | "the snacks were looked at for too little of the trial"
  too_few_trials      | :trials      | "the participant has too few usable trials"
}

pub data Exclusion { reason: Reason, line: Int }

pub type Status = fitted | held_out | excluded(Exclusion)

pub data Screened {
  // A usable trial has `too_few_trials`, until its participant turns out to have enough.
  statuses: Map<TrialId, Status>,
  usable: List<Trial>,
}

pub spec fn is_recorded(id: TrialId, trial_rows: [TrialRow], glance_rows: GlanceRows) -> Bool {
  trial_rows.any(row => row.id == id) or glance_rows.has(id)
}

// The trial has one row in the trials file, and is just what that row and its glances say.
pub spec fn is_as_recorded(trial: Trial, trial_rows: [TrialRow], glance_rows: GlanceRows) -> Bool {
  trial_rows.count(row => row.id == trial.id) == 1 and comes_from(trial, trial_rows, glance_rows)
}

spec fn comes_from(trial: Trial, trial_rows: [TrialRow], glance_rows: GlanceRows) -> Bool {
  any row in trial_rows { matches(trial, row, glance_rows.get(row.id) else []) }
}

spec fn matches(trial: Trial, row: TrialRow, glance_rows: [GlanceRow]) -> Bool {
  opaque

  claim if result { row.id == trial.id }

  response: Response = if trial.choice is some(side) { :chose(side) } else { :undecided }
  row.id == trial.id
    and row.left_rating == trial.ratings.left
    and row.right_rating == trial.ratings.right
    and row.response == response
    and row.time == trial.time
    and are_glances_of(trial.glances, glance_rows, trial.time)
}

// They're all the rows' glances at snacks, in order, and cut to the time before the response.
spec fn are_glances_of(glances: [Glance], rows: [GlanceRow], time: Int) -> Bool {
  (every at in 1..glances.size { glances[at - 1].end <= glances[at].start })
    and (every glance in glances {
      any row in rows { is_cut_from(glance, row, time) }
    })
    and every row in rows {
      if is_in_time(row, time) {
        any glance in glances { is_cut_from(glance, row, time) }
      }
    }
}

spec fn is_in_time(row: GlanceRow, time: Int) -> Bool {
  row.look is :snack(_, start, end) and max(start, 0) < min(end, time)
}

spec fn is_cut_from(glance: Glance, row: GlanceRow, time: Int) -> Bool {
  row.look is :snack(side, start, end)
    and glance.side == side
    and glance.start == max(start, 0)
    and glance.end == min(end, time)
}

// No trial with too little looking is used, or counts toward its participant's trials. No other
// trial is excluded for that reason, and one that is points to its row.
pub spec fn follow_looking(
  statuses: Map<TrialId, Status>,
  trial_rows: [TrialRow],
  glance_rows: GlanceRows,
  min_looking: MinLooking,
) -> Bool {
  every id: TrialId {
    if statuses.get(id) is some(status) {
      status is :excluded(Exclusion { reason: :no_trial_row, .. }) or any row in trial_rows {
        row.id == id and suits_looking(status, row, glance_rows.get(id) else [], min_looking)
      }
    }
  }
}

spec fn suits_looking(
  status: Status,
  row: TrialRow,
  glance_rows: [GlanceRow],
  min_looking: MinLooking,
) -> Bool {
  match status {
    :fitted | :held_out | :excluded(Exclusion { reason: :too_few_trials, .. }) =>
      row.time is some(time) and 100 * looking_in(glance_rows, time) >= min_looking * time
    :excluded(Exclusion { reason: :too_little_looking, line }) => row.time is some(time)
      and 100 * looking_in(glance_rows, time) < min_looking * time
      and line == row.line
    else => true
  }
}

// How long the rows say that the snacks were looked at, between their appearing and the response.
spec fn looking_in(rows: [GlanceRow], time: Int) -> Int {
  rows.sum(row => match row.look {
    :snack(_, start, end) => max(min(end, time) - max(start, 0), 0)
    else => 0
  })
}

// The trial is usable, and its participant's trials have yet to be counted.
pub spec fn is_waiting(status: Status?) -> Bool {
  status is some(:excluded(Exclusion { reason: :too_few_trials, .. }))
}

pub spec fn are_distinct(trials: [Trial]) -> Bool { trials.all_distinct(trial => trial.id) }

// Gives a status to each trial that either file mentions, in the order of first mention. The rows
// are taken, so that their memory can be used again.
pub fn screen(
  take trial_rows: List<TrialRow>,
  take glance_rows: GlanceRows,
  min_looking: MinLooking,
) -> Screened {
  claim every id: TrialId {
    result.statuses.has(id) == is_recorded(id, trial_rows, glance_rows)
  }

  claim every trial in result.usable { is_as_recorded(trial, trial_rows, glance_rows) }
  claim are_distinct(result.usable)
  claim every id: TrialId { result.statuses.get(id) is not some(:fitted | :held_out) }
  claim follow_looking(result.statuses, trial_rows, glance_rows, min_looking)
  claim every trial in result.usable { is_waiting(result.statuses.get(trial.id)) }

  spec recorded = glance_rows
  var statuses = Map<TrialId, Status>(), usable = List<Trial>()
  statuses.reserve(max(trial_rows.size, glance_rows.size))
  usable.reserve(trial_rows.size)
  for at, row in trial_rows {
    invariant every id: TrialId {
      rows = trial_rows[..at].count(other => other.id == id)
      match statuses.get(id) {
        none => rows == 0 and identical(glance_rows.get(id), recorded.get(id))
        some(:excluded(why)) => rows >= 1 and (rows == 1 or why.reason is :repeated)
        else => false
      }
    }

    invariant every id: TrialId { glance_rows.has(id) == recorded.has(id) }
    invariant follow_looking(statuses, trial_rows, recorded, min_looking)
    invariant every trial in usable {
      statuses.get(trial.id) is some(:excluded(why)) and why.reason is :too_few_trials | :repeated
    }

    invariant are_distinct(usable)
    invariant every trial in usable {
      statuses.has(trial.id) and comes_from(trial, trial_rows, recorded)
    }

    // Nothing says which of two rows is right, or which one the glances belong to.
    exclusion = if statuses.has(row.id) {
      Exclusion { reason: :repeated, line: row.line }
    } else {
      judge(row, take_rows(edit glance_rows, row.id), min_looking, edit usable)
    }

    statuses[row.id] = :excluded(exclusion)
  }

  usable.retain(trial => statuses[trial.id] is not :excluded(Exclusion { reason: :repeated, .. }))
  prove every trial in usable { is_as_recorded(trial, trial_rows, recorded) }
  prove are_distinct(usable)
  for id, rows in glance_rows {
    invariant follow_looking(statuses, trial_rows, recorded, min_looking)
    invariant every trial in usable { is_waiting(statuses.get(trial.id)) }

    if not statuses.has(id) {
      statuses[id] = :excluded(Exclusion { reason: :no_trial_row, line: rows[0].line })
    }
  }

  Screened { statuses, usable }
}

fn take_rows(edit glance_rows: GlanceRows, id: TrialId) -> List<GlanceRow> {
  claim every other: TrialId { glance_rows.has(other) == (old glance_rows).has(other) }
  claim every other: TrialId {
    other == id or identical(glance_rows.get(other), (old glance_rows).get(other))
  }

  claim result == ((old glance_rows).get(id) else [])

  edit rows = glance_rows.get(id) else return []
  replace(edit rows, [])
}

// Adds the trial to `usable` if it is, and returns why it's excluded for now.
fn judge(
  row: TrialRow,
  glance_rows: [GlanceRow],
  min_looking: MinLooking,
  edit usable: List<Trial>,
) -> Exclusion {
  claim identical(usable, old usable)
    or usable.last() is some(trial)
      and identical(usable, old usable + [trial])
      and matches(trial, row, glance_rows)
      and result.reason is :too_few_trials
  claim suits_looking(:excluded(result), row, glance_rows, min_looking)

  usable.push(assemble(row, glance_rows, min_looking) catch exclusion { return exclusion })
  Exclusion { reason: :too_few_trials, line: row.line }
}

fn assemble(row: TrialRow, glance_rows: [GlanceRow], min_looking: MinLooking) -> Trial {
  claim if succeeds { matches(result, row, glance_rows) }

  line = row.line
  left = row.left_rating else fail Exclusion { reason: :bad_rating, line }
  right = row.right_rating else fail Exclusion { reason: :bad_rating, line }
  response = row.response else fail Exclusion { reason: :bad_choice, line }
  time = row.time else fail Exclusion { reason: :bad_response_time, line }
  if time < fastest_response_ms { fail Exclusion { reason: :too_fast, line } }

  glances = glances_before(time, glance_rows)
  if glances.is_empty() { fail Exclusion { reason: :no_glances, line } }

  // This also catches glances that are given in seconds or in frames.
  looking = glances.sum(glance => glance.end - glance.start)
  if 100 * looking < min_looking * time { fail Exclusion { reason: :too_little_looking, line } }

  choice = if response is :chose(side) { side } else { none }
  Trial { id: row.id, ratings: Ratings { left, right }, glances, choice, time }
}

// Returns the glances at snacks in order, cut to the time between their appearing and the response.
fn glances_before(response_time: Int, rows: [GlanceRow]) -> List<Glance> {
  claim if succeeds { are_glances_of(result, rows, response_time) }
  claim if succeeds {
    result.sum(glance => glance.end - glance.start) == looking_in(rows, response_time)
  }

  var found = List<(Glance, Int)>()
  for done, row in rows {
    invariant every pair in found {
      any other in rows { is_cut_from(pair.0, other, response_time) }
    }

    invariant every other in rows[..done] {
      if is_in_time(other, response_time) {
        any pair in found { is_cut_from(pair.0, other, response_time) }
      }
    }

    if row.look is :neither { continue }
    bad_glance = Exclusion { reason: :bad_glance, line: row.line }
    :snack(side, start, end) = row.look else fail bad_glance
    if end < start { fail bad_glance }

    (first, last) = (max(start, 0), min(end, response_time))
    if first < last {
      found.push((Glance { side, start: first, end: last }, row.line))
    }
  }

  found.sort_by(((glance, _)) => glance.start)
  for at in 1..found.size {
    (glance, line) = found[at]
    if glance.start < found[at - 1].0.end { fail Exclusion { reason: :overlapping_glances, line } }
  }

  found.map(((glance, _)) => glance)
}
