// Gives every recorded trial its one status: fitted, held out or excluded.
import xxh
import ./screening { MinLooking, Screened, Status }
import ./sheets { GlanceRows, TrialRow }
import ./trial { Trial, TrialId }

// These leave every participant at least one trial of each kind.
pub type HeldOutPercent = Int where 1 <= it <= 50, "must be from 1 to 50"
pub type MinTrials = Int where it >= 2, "must be at least 2"

pub data Design {
  held_out_percent: HeldOutPercent,
  min_looking: MinLooking,
  min_trials: MinTrials,
  seed: u64,
}

pub type Study {
  pub readonly statuses: Map<TrialId, Status>,  // in the order of first mention
  pub readonly used: List<Trial>,               // the fitted and held-out ones, in that order
  pub readonly participants: List<Text>,        // those with enough trials, by name
  positions: Positions,
  pub readonly trial_rows: ProofOnly<List<TrialRow>>,
  pub readonly glance_rows: ProofOnly<GlanceRows>,
  pub readonly min_looking: ProofOnly<MinLooking>,
}
  claim @are_all_used(@used) and are_positions(@positions, @used)
  claim screening.follow_looking(@statuses, @trial_rows, @glance_rows, @min_looking)
  claim are_all_kept(@statuses, @used, @participants)
  claim @participants.all_distinct(name => name)

// Where each participant's used trials are, in the order of the trials' names.
type Positions = Map<Text, List<Int>>

spec fn is_used(status: Status?) -> Bool { status is some(:fitted | :held_out) }

// Each trial that's fitted or held out is there to be used, and so is its participant.
spec fn are_all_kept(statuses: Map<TrialId, Status>, used: [Trial], participants: [Text]) -> Bool {
  every id: TrialId {
    if is_used(statuses.get(id)) {
      participants.has(id.participant) and any trial in used { trial.id == id }
    }
  }
}

spec fn are_positions(positions: Positions, used: [Trial]) -> Bool {
  every participant: Text {
    are_theirs(positions.get(participant) else [], participant, used, used.size)
  }
}

// They're the participant's positions before `until`, each once.
spec fn are_theirs(found: [Int], participant: Str, used: [Trial], until: Int) -> Bool {
  until <= used.size
    and found.all_distinct(at => at)
    and (every at in found { 0 <= at < until and used[at].id.participant == participant })
    and every at in 0..until { used[at].id.participant != participant or found.has(at) }
}

pub fn Study.new(
  take trial_rows: List<TrialRow>,
  take glance_rows: GlanceRows,
  design: Design,
) -> Study {
  // No trial is lost, and none is made up.
  claim every id: TrialId {
    result.statuses.has(id) == screening.is_recorded(id, trial_rows, glance_rows)
  }

  claim identical(result.trial_rows, trial_rows) and identical(result.glance_rows, glance_rows)
  claim result.min_looking == design.min_looking

  spec rows = (trial_rows, glance_rows)
  Screened { statuses: screened, usable } =
    take screening.screen(trial_rows, glance_rows, design.min_looking)
  spec undrawn = screened
  used = with_enough_trials(usable, design.min_trials)
  positions = positions_of(used)
  var statuses = screened, participants = List<Text>()
  for participant, found in positions {
    invariant are_all_kept(statuses, used, participants)
    invariant every id: TrialId {
      statuses.get(id) == undrawn.get(id)
        or is_used(statuses.get(id)) and screening.is_waiting(undrawn.get(id))
    }

    invariant every trial in used {
      _rest.has(trial.id.participant) or is_used(statuses.get(trial.id))
    }

    invariant participants.all_distinct(name => name)
      and every name in participants { not _rest.has(name) }

    prove are_theirs(found, participant, used, used.size)
    participants.push(participant)
    draw(edit statuses, found.map(at => used[at].id), design)
  }

  participants.sort()
  Study {
    statuses,
    used,
    participants,
    positions,
    trial_rows: proof_only(rows.0),
    glance_rows: proof_only(rows.1),
    min_looking: proof_only(design.min_looking),
  }
}

// Leaves out the trials of each participant who has too few.
fn with_enough_trials(take usable: List<Trial>, min_trials: MinTrials) -> List<Trial> {
  var counts = Map<Text, Int>()
  for trial in usable { counts.increment(trial.id.participant) }
  usable.retain(trial => counts[trial.id.participant] >= min_trials)
  usable
}

fn positions_of(used: [Trial]) -> Positions {
  claim are_positions(result, used)

  var positions = Positions()
  for at, trial in used {
    invariant every participant: Text {
      are_theirs(positions.get(participant) else [], participant, used, at)
    }

    positions.get_or_insert(trial.id.participant, []).push(at)
  }

  // Everything after this sees the same order, however the rows were arranged.
  for _, edit found in positions {
    invariant are_positions(positions, used)

    found.sort_by(at => used[at].id.trial[..])
  }

  positions
}

// They're all of the participant's trials that have this status, each once and as it was recorded.
pub spec fn Study.are_all(self, trials: [Trial], participant: Str, status: Status) -> Bool {
  screening.are_distinct(trials)
    and (every trial in trials {
      trial.id.participant == participant
        and @statuses.get(trial.id) == status
        and screening.is_as_recorded(trial, @trial_rows, @glance_rows)
    })
    and every id: TrialId {
      if id.participant == participant and @statuses.get(id) == status {
        any trial in trials { trial.id == id }
      }
    }
}

// Returns a participant's used trials, in the order of their names.
pub fn Study.used_by(self, participant: Str) -> List<Trial> {
  (@positions.get(participant) else []).map(at => @used[at])
}

// Returns those of them that have this status.
pub fn Study.trials(self, participant: Str, status: Status) -> List<Trial> {
  claim if status is :fitted | :held_out { @are_all(result, participant, status) }

  spec found = @positions.get(participant) else []
  prove are_theirs(found, participant, @used, @used.size)
  theirs = @used_by(participant)
  prove screening.are_distinct(theirs)
  prove every trial in @used {
    trial.id.participant != participant or any other in theirs { other.id == trial.id }
  }

  theirs.filter(trial => @statuses.get(trial.id) == status)
}

// They're all of the fitted and held-out trials, each once and as it was recorded.
pub spec fn Study.are_all_used(self, trials: [Trial]) -> Bool {
  screening.are_distinct(trials)
    and (every trial in trials {
      is_used(@statuses.get(trial.id))
        and screening.is_as_recorded(trial, @trial_rows, @glance_rows)
    })
    and every id: TrialId {
      if is_used(@statuses.get(id)) {
        any trial in trials { trial.id == id }
      }
    }
}

// Returns how many of the used trials have no choice within the time limit.
pub fn Study.count_undecided(self, time_limit: Int) -> Int {
  @used.count(trial => trial.choice_within(time_limit) is none)
}

// A participant's results don't depend on who else is in the study.
pub fn participant_seed(participant: Str, seed: u64) -> u64 { xxh.xxh64(participant, seed) }

// Marks one participant's trials as held out or fitted, by lot. The lots come from names and the
// seed, and never from what happened in a trial.
fn draw(edit statuses: Map<TrialId, Status>, ids: [TrialId], design: Design) {
  require ids.size >= 2
  claim every id in ids { is_used(statuses.get(id)) }
  claim every id: TrialId { statuses.has(id) == (old statuses).has(id) }
  claim every id: TrialId { ids.has(id) or statuses.get(id) == (old statuses).get(id) }
  claim every id: TrialId {
    is_used(statuses.get(id)) or statuses.get(id) == (old statuses).get(id)
  }

  seed = participant_seed(ids[0].participant, design.seed)
  held_out = held_out_count(ids.size, design.held_out_percent)
  for rank, id in ids.sorted_by(id => xxh.xxh64(id.trial, seed)) {
    edit status = statuses.get(id) else panic("every usable trial has a status")
    status = if rank < held_out { :held_out } else { :fitted }
  }
}

fn held_out_count(trials: Size, percent: HeldOutPercent) -> Int {
  require trials >= 2
  claim 1 <= result < trials

  (trials * percent).ceil_div(100)
}
