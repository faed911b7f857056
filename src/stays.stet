// How long a participant stays on one snack before moving to the other.
import random
import ./likelihood { TimeLimit }
import ./trial { Trial }

pub type Stays {
  pub readonly lengths: List<Int>,
  ends: List<Int>,  // when each would end, if they came one after another
} where lengths.size > 0, lengths.all(length => length > 0), ends.size == lengths.size

// No stay counts as longer than the time limit, as no trial does.
pub fn Stays.new(trials: [Trial], time_limit: TimeLimit) -> Stays {
  lengths = glance_lengths(trials).map(length => min(length, time_limit))
  var ends = List<Int>()
  for length in lengths { ends.push((ends.last() else 0) + length) }
  Stays { lengths, ends }
}

// Returns how much is left of the stay that's under way at a random moment.
pub fn Stays.draw_rest(self, edit rng: random.Rng) -> Int {
  moment = rng.below(@ends[@ends.size - 1])
  @ends[@ends.partition_point(end => end <= moment)] - moment
}

// A trial's last stay is cut short by the response, and would have lasted longer.
data Stay { length: Int, is_cut_short: Bool }

fn recorded_stays(trials: [Trial]) -> List<Stay> {
  var found = List<Stay>()
  for trial in trials {
    var length = 0
    for index, glance in trial.glances {
      length += glance.end - glance.start
      if trial.glances.get(index + 1) is some(next) and next.side != glance.side {
        found.push(Stay { length, is_cut_short: false })
        length = 0
      }
    }

    found.push(Stay { length, is_cut_short: true })
  }

  found
}

// Returns a length for each stay, spread as they would be if none had been cut short. This is
// Kaplan and Meier's estimate, in which a stay that's cut short is shared among the longer ones.
fn glance_lengths(trials: [Trial]) -> List<Int> {
  stays = recorded_stays(trials).sorted_by(stay => (stay.length, stay.is_cut_short))
  var lengths = List<Int>(), lasting = F64(stays.size)  // how many would go on past this length
  for at, stay in stays {
    longer = stays.size - at - 1
    if stay.is_cut_short and longer > 0 { continue }
    lasting *= F64(longer) / F64(longer + 1)
    while F64(stays.size - lengths.size) > lasting + 0.5 { lengths.push(stay.length) }
  }

  lengths
}
