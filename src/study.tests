import random
import ./screening { Exclusion }
import ./sheets { GlanceRow }

const design = Design { held_out_percent: 25, min_looking: 25, min_trials: 2, seed: 1 }

fn trial_row(id: TrialId) -> TrialRow {
  TrialRow { id, line: 2, left_rating: 1.0, right_rating: 2.0, response: :chose(:left), time: 900 }
}

fn glance_rows_of(ids: [TrialId]) -> GlanceRows {
  var rows = GlanceRows()
  for id in ids {
    rows.get_or_insert(id, []).push(GlanceRow { line: 2, look: :snack(:left, 0, 300) })
  }

  rows
}

fn numbered(participant: Str, count: Size) -> List<TrialId> {
  List.filled_by(count, index => TrialId { participant, trial: "{index}" })
}

fn study_of_ids(ids: [TrialId], plan: Design) -> Study {
  Study(ids.map(trial_row), glance_rows_of(ids), plan)
}

// There are few enough names that rows often repeat, and often lack a partner.
fn small_id(number: u8) -> TrialId {
  TrialId { participant: "p{number % 2}", trial: "{number / 2 % 6}" }
}

test "every trial has the status that its rows call for" (
  in_trials: List<u8>,
  in_glances: List<u8>,
) {
  (trials, glances) = (in_trials.map(small_id), in_glances.map(small_id))
  study = Study(trials.map(trial_row), glance_rows_of(glances), design)
  expect Set.of(study.statuses.keys()) == Set.of(trials + glances)

  // A second row in either file spoils a trial, since two equal glances overlap.
  sound = trials.filter(id => trials.count(x => x == id) == 1 and glances.count(x => x == id) == 1)
  for id, found in study.statuses {
    is_used = sound.has(id) and sound.count(x => x.participant == id.participant) >= 2
    expect (found is :excluded(_)) == not is_used
    for wanted in [Status.fitted, :held_out] {
      times = study.trials(id.participant, wanted).count(trial => trial.id == id)
      expect times == Int(found == wanted)
    }
  }
}

test "the share that's held out is rounded up" {
  (count, percent, held) = each((100, 25, 25), (21, 25, 6), (2, 1, 1), (3, 50, 2))
  study = study_of_ids(numbered("ann", count), Design { ..design, held_out_percent: percent })
  expect study.trials("ann", :held_out).size == held
  expect study.trials("ann", :fitted).size == count - held
}

test "a participant with too few trials is excluded" {
  study = study_of_ids(numbered("bo", 4) + numbered("ann", 5), Design { ..design, min_trials: 5 })
  expect study.participants == ["ann"]
  for id in numbered("bo", 4) {
    expect study.statuses[id] == :excluded(Exclusion { reason: :too_few_trials, line: 2 })
  }
}

test "the rows' order and other participants don't change the split" (seed: u64) {
  var ids = numbered("ann", 12) + numbered("bo", 5), rng = random.new(seed)
  rng.shuffle(edit ids)
  wanted = each(Status.fitted, :held_out)
  expect study_of_ids(ids, design).trials("ann", wanted)
    == study_of_ids(numbered("ann", 12), design).trials("ann", wanted)
}

test "each trial is held out for about its share of seeds" {
  ids = numbered("ann", 8)
  studies = List.filled_by(400, seed => study_of_ids(ids, Design { ..design, seed: u64(seed) }))
  for id in ids {
    expect 70 < studies.count(study => study.statuses[id] is :held_out) < 130
  }
}
