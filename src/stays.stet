// How long a participant stays on one snack before moving to the other.
import random
import ./likelihood { TimeLimit }
import ./trial { Trial }

pub type Stays {
  pub readonly lengths: List<Int>,
  ends: List<Int>,  // when each would end, if they came one after another
} where lengths.size > 0, lengths.all(length => length > 0), ends.size == lengths.size

// No stay counts as longer than the time limit, as no trial does.
pub fn Stays.new(trials: [Trial], time_limit: TimeLimit) -> Stays {
  lengths = glance_lengths(trials).map(length => min(length, time_limit))
  var ends = List<Int>()
  for length in lengths { ends.push((ends.last() else 0) + length) }
  Stays { lengths, ends }
}

// Returns how much is left of the stay that's under way at a random moment.
pub fn Stays.draw_rest(self, edit rng: random.Rng) -> Int {
  moment = rng.below(@ends[@ends.size - 1])
  @ends[@ends.partition_point(end => end <= moment)] - moment
}

// Returns how long the participant stayed on one snack before moving to the other. A trial's last
// stay was cut short by the response, so it's used only if there are no others.
fn glance_lengths(trials: [Trial]) -> List<Int> {
  var whole = List<Int>(), cut_short = List<Int>()
  for trial in trials {
    var length = 0
    for index, glance in trial.glances {
      length += glance.end - glance.start
      if trial.glances.get(index + 1) is some(next) and next.side != glance.side {
        whole.push(length)
        length = 0
      }
    }

    cut_short.push(length)
  }

  if whole.is_empty() { cut_short } else { whole }
}
