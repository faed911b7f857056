// Gives every recorded trial its one status: fitted, held out or excluded.
import xxh
import ./screening { Screened, Status }
import ./sheets { GlanceRows, TrialRow }
import ./trial { Trial, TrialId }

// These leave every participant at least one trial of each kind.
pub type HeldOutPercent = Int where 1 <= it <= 50, "must be from 1 to 50"
pub type MinTrials = Int where it >= 2, "must be at least 2"

pub data Design { held_out_percent: HeldOutPercent, min_trials: MinTrials, seed: u64 }

pub type Study {
  pub readonly statuses: Map<TrialId, Status>,  // in the order of first mention
  pub readonly participants: List<Text>,        // those with enough trials, by name
  usable: List<Trial>,
  positions: Map<Text, List<Int>>,  // of each participant's usable trials, by the trials' names
}

pub fn Study.new(
  take trial_rows: List<TrialRow>,
  take glance_rows: GlanceRows,
  design: Design,
) -> Study {
  // No trial is lost, and none is made up.
  claim every id: TrialId {
    result.statuses.has(id) == screening.is_recorded(id, trial_rows, glance_rows)
  }

  var screened = screening.screen(trial_rows, glance_rows), positions = Map<Text, List<Int>>()
  for at, trial in screened.usable { positions.get_or_insert(trial.id.participant, []).push(at) }

  // Everything after this sees the same order, however the rows were arranged.
  var participants = List<Text>()
  for participant, edit found in positions {
    found.sort_by(at => screened.usable[at].id.trial[..])
    if found.size < design.min_trials { continue }
    participants.push(participant)
    draw(edit screened.statuses, found.map(at => screened.usable[at].id), design)
  }

  participants.sort()
  Screened { statuses, usable } = take screened
  Study { statuses, participants, usable, positions }
}

pub spec fn Study.all_have(self, trials: [Trial], status: Status) -> Bool {
  every trial in trials { @statuses.get(trial.id) == status }
}

// Returns a participant's trials that have this status.
pub fn Study.trials(self, participant: Str, status: Status) -> List<Trial> {
  claim @all_have(result, status)

  (@positions.get(participant) else [])
    .map(at => @usable[at])
    .filter(trial => @statuses.get(trial.id) == status)
}

// Returns how many of the fitted and held-out trials have no choice within the time limit.
pub fn Study.count_undecided(self, time_limit: Int) -> Int {
  @usable.count(trial => {
    @statuses[trial.id] is not :excluded(_) and trial.choice_within(time_limit) is none
  })
}

// A participant's results don't depend on who else is in the study.
pub fn participant_seed(participant: Str, seed: u64) -> u64 { xxh.xxh64(participant, seed) }

// Marks one participant's trials as held out or fitted, by lot. The lots come from names and the
// seed, and never from what happened in a trial.
fn draw(edit statuses: Map<TrialId, Status>, ids: [TrialId], design: Design) {
  require ids.size >= 2
  claim every id: TrialId { statuses.has(id) == (old statuses).has(id) }

  seed = participant_seed(ids[0].participant, design.seed)
  held_out = held_out_count(ids.size, design.held_out_percent)
  for rank, id in ids.sorted_by(id => xxh.xxh64(id.trial, seed)) {
    edit status = statuses.get(id) else panic("every usable trial has a status")
    status = if rank < held_out { :held_out } else { :fitted }
  }
}

fn held_out_count(trials: Size, percent: HeldOutPercent) -> Int {
  require trials >= 2
  claim 1 <= result < trials

  (trials * percent).ceil_div(100)
}
