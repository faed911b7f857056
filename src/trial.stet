// What was recorded in a trial that can be used. Times are in milliseconds since the snacks
// appeared.
import ./simulator { Side }

pub data TrialId { participant: Text, trial: Text }

pub type Rating = F64 where -1e9 <= it <= 1e9  // Keeps every drift finite.

pub data Ratings { left: Rating, right: Rating }

pub data Glance { side: Side, start: Int, end: Int } where 0 <= start < end

pub data Trial {
  id: TrialId,
  ratings: Ratings,
  glances: List<Glance>,  // in order, and not overlapping. Between them, neither is looked at
  choice: Side?,          // none if the person was still undecided at `time`
  time: Int,
} where time > 0, glances.size > 0

// A person who reached the time limit counts as undecided then, as a simulated decision does.
pub fn Trial.choice_within(self, time_limit: Int) -> Side? {
  if @time < time_limit { @choice } else { none }
}
