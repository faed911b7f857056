// How likely a recorded trial is under some settings, estimated by simulating it many times with
// its own glances.
import ./model { Settings, step_ms }
import ./simulator { Side, Tally, max_steps }
import ./trial { Trial }

pub const longest_time_limit = max_steps * step_ms
pub type TimeLimit = Int where 1 <= it <= longest_time_limit  // in milliseconds

pub data Simulation {
  blocks: Size where it > 0,  // for each trial
  time_limit: TimeLimit,
  seed: u64,
}

// A response comes some time after its decision. That delay varies from trial to trial, by up to
// this many milliseconds either side of its mean, with a triangular distribution.
const delay_spread = 100

// The mean delay, in milliseconds. No response can come before its decision, so a trial's
// likelihood never depends on glances that weren't recorded.
pub const shortest_delay = delay_spread
pub const longest_delay = 1200
pub type Delay = Int where shortest_delay <= it <= longest_delay

// The share of trials that are lapses, so that one odd trial can't steer a fit. A lapse is equally
// likely to be left, right or no response, and its response comes at any time within the limit.
const lapse_rate = 0.02

// A trial and the decisions that were simulated for it. One replay serves every delay.
pub type Replay { choice: Side?, time: TimeLimit, time_limit: TimeLimit, tally: Tally }

pub fn Replay.new(trial: Trial, settings: Settings, simulation: Simulation) -> Replay {
  time = min(trial.time, simulation.time_limit)
  choice = trial.choice_within(simulation.time_limit)

  // No decision that's still running at the response can explain it, so they stop there.
  steps = time.ceil_div(step_ms)
  tally = settings.simulate(trial.ratings, trial.glances, steps, simulation.blocks, simulation.seed)
  Replay { choice, time, time_limit: simulation.time_limit, tally }
}

// For a choice, this is the log of its probability per second at its time. For a trial that was
// undecided, it's the log of the probability of no response by then.
pub fn Replay.log_likelihood(self, delay: Delay) -> F64 {
  (decisions, lapses) = if @choice is some(side) {
    (@responses_per_second(side, delay), 1000.0 / 3.0 / F64(@time_limit))
  } else {
    (@still_waiting(delay), 1.0 - 2.0 / 3.0 * F64(@time) / F64(@time_limit))
  }

  ((1.0 - lapse_rate) * decisions / F64(@tally.total) + lapse_rate * lapses).ln()
}

// Returns how many of the simulated responses per second are for `side`, at the trial's time.
fn Replay.responses_per_second(self, side: Side, delay: Delay) -> F64 {
  var weighted = 0
  for steps in @first_near_step(delay)..@tally.limit {
    lateness = steps * step_ms + delay - @time
    if lateness >= delay_spread { break }
    weighted += @tally.chose_after(side, steps) * (delay_spread - lateness.abs())
  }

  F64(weighted) * 1000.0 / F64(delay_spread * delay_spread)
}

// Returns how many of the simulated decisions have had no response by the trial's time.
fn Replay.still_waiting(self, delay: Delay) -> F64 {
  var waiting = F64(@tally.undecided())
  for steps in @first_near_step(delay)..@tally.limit {
    lateness = min(F64(steps * step_ms + delay - @time) / F64(delay_spread), 1.0)
    tail = (1.0 - lateness.abs()).powi(2) / 2.0
    decided = @tally.chose_after(:left, steps) + @tally.chose_after(:right, steps)
    waiting += F64(decided) * if lateness < 0.0 { tail } else { 1.0 - tail }
  }

  waiting
}

// Returns the earliest step whose response can come as late as the trial's time.
fn Replay.first_near_step(self, delay: Delay) -> Int {
  max((@time - delay - delay_spread).ceil_div(step_ms), 0)
}
