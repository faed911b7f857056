// Adds up a participant's trials' log likelihoods, and finds the delay with the highest total.
import parallel
import random
import ./likelihood { Delay, Simulation, longest_delay, shortest_delay }
import ./model { Settings, step_ms }
import ./sweep
import ./trial { Trial }

const delays: List<Delay> = List.filled_by(
  (longest_delay - shortest_delay) / step_ms + 1,
  index => shortest_delay + index * step_ms,
)

pub data Best { delay: Delay, log_likelihood: F64 }

// The scores of this many trials are held at a time. They're added up in the trials' order, so the
// number changes no result.
const trials_at_once = 16

// Returns the delay that suits each of the settings best, and the trials' log likelihood with it.
pub fn best_delays(all: [Settings], trials: [Trial], simulation: Simulation) -> List<Best> {
  var bests = List<Best>()
  for part in all.chunks(sweep.widest) { bests.extend(in_one_sweep(part, trials, simulation)) }
  bests
}

fn in_one_sweep(all: [Settings], trials: [Trial], simulation: Simulation) -> List<Best> {
  var totals = List.filled(delays.size * all.size, 0.0)
  for first in 0..trials.size by trials_at_once {
    scores = parallel.filled_by(min(trials_at_once, trials.size - first), at => {
      likelihood.log_likelihoods(trials[first + at], all, delays, for_trial(simulation, first + at))
    })

    for row in scores { add_to(edit totals, row) }
  }

  List.filled_by(all.size, column => {
    by_delay = List.filled_by(delays.size, at => totals[at * all.size + column])
    best = by_delay.find_max_by(total => total) else panic("there's always a delay to try")
    Best { delay: delays[best], log_likelihood: by_delay[best] }
  })
}

simd fn add_to(edit totals: [F64], terms: [F64]) {
  require totals.size == terms.size

  for at, term in terms { totals[at] += term }
}

// Each trial has noise of its own, and gets the same noise under all settings. So a difference
// between two scores is mostly due to the settings.
pub fn for_trial(simulation: Simulation, index: Int) -> Simulation {
  var rng = random.stream(simulation.seed, index)
  Simulation { ..simulation, seed: rng.next() }
}
