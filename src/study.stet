// Gives every recorded trial its one status: fitted, held out or excluded.
import xxh
import ./screening { Exclusion, Screened }
import ./sheets { GlanceRow, TrialRow }
import ./trial { Trial, TrialId }

pub type Status = fitted | held_out | excluded(Exclusion)

// These leave every participant at least one trial of each kind.
pub type HeldOutPercent = Int where 1 <= it <= 50, "must be from 1 to 50"
pub type MinTrials = Int where it >= 2, "must be at least 2"

pub data Design { held_out_percent: HeldOutPercent, min_trials: MinTrials, seed: u64 }

pub type Study {
  pub readonly statuses: Map<TrialId, Status>,  // in the order of first mention
  pub readonly participants: List<Text>,        // those with enough trials, by name
  usable: List<Trial>,
}

pub fn Study.new(trial_rows: [TrialRow], glance_rows: [GlanceRow], design: Design) -> Study {
  // No trial is lost, and none is made up.
  claim every id: TrialId {
    result.statuses.has(id) == screening.is_recorded(id, trial_rows, glance_rows)
  }

  verdicts = screening.screen(trial_rows, glance_rows)
  var usable = List<Trial>()
  for _, verdict in verdicts {
    if verdict is :usable(trial, _) { usable.push(trial) }
  }

  // Everything after this sees the same order, however the rows were arranged.
  usable.sort_by(trial => (trial.id.participant[..], trial.id.trial[..]))
  drawn = draw(usable, design)

  var statuses = Map<TrialId, Status>()
  for id, verdict in verdicts { statuses[id] = status(id, verdict, drawn) }
  Study { statuses, participants: drawn.participants.keys(), usable }
}

pub spec fn Study.all_have(self, trials: [Trial], status: Status) -> Bool {
  every trial in trials { @statuses.get(trial.id) == status }
}

// Returns a participant's trials that have this status.
pub fn Study.trials(self, participant: Str, status: Status) -> List<Trial> {
  claim @all_have(result, status)

  @usable.filter(trial => trial.id.participant == participant and @statuses.get(trial.id) == status)
}

// Returns how many of the fitted and held-out trials have no choice within the time limit.
pub fn Study.count_undecided(self, time_limit: Int) -> Int {
  @usable.count(trial => {
    @statuses[trial.id] is not :excluded(_) and trial.choice_within(time_limit) is none
  })
}

// A participant's results don't depend on who else is in the study.
pub fn participant_seed(participant: Str, seed: u64) -> u64 { xxh.xxh64(participant, seed) }

type Draw { participants: Set<Text>, held_out: Set<TrialId> }

// Chooses the held-out trials by lot. The lots come from names and the seed, and never from what
// happened in a trial.
fn draw(usable: [Trial], design: Design) -> Draw {
  var participants = Set<Text>(), held_out = Set<TrialId>()
  for participant, ids in usable.map(trial => trial.id).group_by(id => id.participant) {
    if ids.size < design.min_trials { continue }
    participants.add(participant)

    seed = participant_seed(participant, design.seed)
    by_lot = ids.sorted_by(id => xxh.xxh64(id.trial, seed))
    held_out.extend(by_lot[..held_out_count(ids.size, design.held_out_percent)])
  }

  Draw { participants, held_out }
}

fn held_out_count(trials: Size, percent: HeldOutPercent) -> Int {
  require trials >= 2
  claim 1 <= result < trials

  (trials * percent).ceil_div(100)
}

fn status(id: TrialId, verdict: Screened, drawn: Draw) -> Status {
  match verdict {
    :excluded(exclusion) => :excluded(exclusion)
    :usable(_, line) if not drawn.participants.has(id.participant) =>
      :excluded(Exclusion { reason: :too_few_trials, line })
    :usable(_, _) => if drawn.held_out.has(id) { :held_out } else { :fitted }
  }
}
