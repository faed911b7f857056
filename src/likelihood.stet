// How likely a recorded trial is under some settings, estimated by simulating it many times with
// its own glances.
import ./batch { Counts }
import ./few
import ./model { Settings, step_ms }
import ./simulator { Event, lanes, max_steps }
import ./sweep { widest }
import ./trial { Trial }

pub const longest_time_limit = max_steps * step_ms
pub type TimeLimit = Int where 1 <= it <= longest_time_limit  // in milliseconds

pub data Simulation {
  blocks: Size where it > 0,  // for each trial
  time_limit: TimeLimit,
  seed: u64,
}

// A response comes some time after its decision. That delay varies from trial to trial, by up to
// this many milliseconds either side of its mean, with a triangular distribution.
const delay_spread = 100

// The mean delay, in milliseconds. No response can come before its decision, so a trial's
// likelihood never depends on glances that weren't recorded.
pub const shortest_delay = delay_spread
pub const longest_delay = 1200
pub type Delay = Int where shortest_delay <= it <= longest_delay

// The share of trials that are lapses, so that one odd trial can't steer a fit. A lapse is equally
// likely to be left, right or no response, and its response comes at any time within the limit.
pub const lapse_rate = 0.02

// Returns the trial's log likelihood for each delay in turn, under each of the settings. A delay
// only shifts the simulated responses, so trying several takes no more simulation.
//
// For a choice, this is the log of its probability per second at its time. For a trial that was
// undecided, it's the log of the probability of no response by then.
pub fn log_likelihoods(
  trial: Trial,
  all: [Settings],
  delays: [Delay],
  simulation: Simulation,
) -> List<F64> {
  require all.size <= widest, delays.size > 0

  // Whichever loop does the work, it runs all the decisions, and stops by the time limit.
  claim before few.count<1>(batch, event, _, blocks, _) {
    simulation.allows(trial, event, batch.drifts.size, blocks)
  }

  claim before few.count<2>(batch, event, _, blocks, _) {
    simulation.allows(trial, event, batch.drifts.size, blocks)
  }

  claim before sweep.count(batch, event, _, blocks, _) {
    simulation.allows(trial, event, batch.drifts.size, blocks)
  }

  claim few.count.calls.size + sweep.count.calls.size == 1

  time = min(trial.time, simulation.time_limit)
  (some(shortest), some(longest)) = (delays.min(), delays.max()) else panic("there's a delay")

  // No decision that's still running at the response can explain it, so they stop there.
  (event, first, limit): (Event, Int, Int) = match trial.choice_within(simulation.time_limit) {
    some(side) => (
      :chose(side),
      first_near_step(time - longest),
      max((time - shortest + delay_spread).ceil_div(step_ms), 1),
    )
    none => (:running, max(first_near_step(time - longest) - 1, 0), time.ceil_div(step_ms))
  }

  Simulation { blocks, seed, .. } = simulation
  if all.size == 1 {
    batch = model.batch_of<1>(all, trial.ratings, trial.glances, limit)
    weigh(few.count(batch, event, first, blocks, seed), 1, event, time, delays, simulation)
  } else if all.size == 2 {
    batch = model.batch_of<2>(all, trial.ratings, trial.glances, limit)
    weigh(few.count(batch, event, first, blocks, seed), 2, event, time, delays, simulation)
  } else {
    batch = model.batch_of<widest>(all, trial.ratings, trial.glances, limit)
    weigh(sweep.count(batch, event, first, blocks, seed), all.size, event, time, delays, simulation)
  }
}

// The last step that's counted is `limit - 1`, and it ends before the time limit. A recorded choice
// that came too late is matched with the decisions that are still running, up to that last step.
spec fn Simulation.allows(self, trial: Trial, event: Event, limit: Int, blocks: Int) -> Bool {
  blocks == @blocks and (limit - 1) * step_ms < @time_limit and match event {
    :chose(side) => trial.choice == side and trial.time < @time_limit
    :running => (trial.choice is none or trial.time >= @time_limit)
      and limit * step_ms >= min(trial.time, @time_limit)
  }
}

// Returns the earliest step whose response can come as late as one mean delay after `time`.
fn first_near_step(time: Int) -> Int { max((time - delay_spread).ceil_div(step_ms), 0) }

simd fn weigh<n>(
  counts: Counts<n>,
  columns: Size,
  event: Event,
  time: Int,
  delays: [Delay],
  simulation: Simulation,
) -> List<F64> {
  require columns <= n

  // Each delay's row is written whole, and the next one overwrites its unused columns.
  var values = List.filled(delays.size * columns + n, 0.0)
  time_limit = F64(simulation.time_limit)
  lapses = if event is :running {
    for at, delay in delays {
      values[at * columns..][..n].copy_from(still_waiting(counts, time - delay))
    }

    1.0 - 2.0 / 3.0 * F64(time) / time_limit
  } else {
    ramps = Ramps.of(counts)
    for at, delay in delays {
      values[at * columns..][..n].copy_from(ramps.responses_per_second(time - delay))
    }

    1000.0 / 3.0 / time_limit
  }

  values.truncate(delays.size * columns)
  total = F64(simulation.blocks * lanes)
  for edit value in values {
    value = ((1.0 - lapse_rate) * value / total + lapse_rate * lapses).ln()
  }

  values
}

// The delay's triangle is made of three ramps, and the choices under a ramp follow from two running
// sums. These are whole numbers that a float holds exactly.
type Ramps<n> {
  first: Int,
  choices: List<[F64; n]>,  // how many came before each step, from `first` on
  times: List<[F64; n]>,    // the sum of their times
}

inline fn Ramps.of(counts: Counts<n>) -> Ramps<n> {
  var choices = List.filled(counts.rows.size + 1, [0.0; n])
  var times = List.filled(counts.rows.size + 1, [0.0; n])
  for at, row in counts.rows {
    time = F64((counts.first + at) * step_ms)
    for column in 0..n {
      choices[at + 1][column] = choices[at][column] + F64(row[column])
      times[at + 1][column] = times[at][column] + F64(row[column]) * time
    }
  }

  Ramps { first: counts.first, choices, times }
}

// Returns the sum of the times by which choices came before `time`.
inline fn Ramps.until(self, time: Int) -> [F64; n] {
  at = (time.ceil_div(step_ms) - @first).clamp(0, @choices.size - 1)
  var sums = [0.0; n]
  for column in 0..n {
    sums[column] = F64(time) * @choices[at][column] - @times[at][column]
  }

  sums
}

// Returns how many of the simulated responses per second come one mean delay after `time`.
inline fn Ramps.responses_per_second(self, time: Int) -> [F64; n] {
  (early, middle, late) = (@until(time - delay_spread), @until(time), @until(time + delay_spread))
  var rates = [0.0; n]
  for column in 0..n {
    weighted = late[column] - 2.0 * middle[column] + early[column]
    rates[column] = weighted * 1000.0 / F64(delay_spread * delay_spread)
  }

  rates
}

// Returns how many of the simulated decisions have had no response one mean delay after `time`.
inline fn still_waiting<n>(running: Counts<n>, time: Int) -> [F64; n] {
  var waiting = [0.0; n]
  for column in 0..n {
    waiting[column] = F64(running.after(running.limit() - 1, column))
  }

  for steps in max(first_near_step(time), 1)..running.limit() {
    lateness = min(F64(steps * step_ms - time) / F64(delay_spread), 1.0)
    tail = (1.0 - lateness.abs()).powi(2) / 2.0
    share = if lateness < 0.0 { tail } else { 1.0 - tail }
    for column in 0..n {
      decided = running.after(steps - 1, column) - running.after(steps, column)
      waiting[column] += F64(decided) * share
    }
  }

  waiting
}
