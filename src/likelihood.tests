import math { pi }
import ./plain { Tally }
import ./simulator { Side }
import ./trial { Glance, Ratings, TrialId }

const settings = Settings { drift: 0.3, unlooked_drift: 0.1, noise: 1.0 }
const simulation = Simulation { blocks: 4, time_limit: 1500, seed: 1 }

fn staring_left(choice: Side?, time: Int) -> Trial {
  glances = [Glance { side: :left, start: 0, end: 100_000 }]
  id = TrialId { participant: "ann", trial: "1" }
  Trial { id, ratings: Ratings { left: 3.0, right: 4.0 }, glances, choice, time }
}

fn likelihood_of(trial: Trial, delay: Delay) -> F64 {
  log_likelihoods(trial, [settings], [delay], simulation)[0].exp()
}

// The exact density of first reaching 1 before -1, for a noise of 1 (Feller, 1968).
fn first_passage_density(drift: F64, seconds: F64) -> F64 {
  var series = 0.0
  for k in 1..200 {
    wave = F64(k) * pi / 2.0
    series += F64(k) * (-wave * wave * seconds / 2.0).exp() * wave.sin()
  }

  pi / 4.0 * (drift - drift * drift * seconds / 2.0).exp() * series
}

test "a choice's likelihood is the exact density of its time" {
  (side, drift) = each((Side.left, 0.5), (Side.right, -0.5))
  time = each(803, 1300)
  thorough = Simulation { ..simulation, blocks: 300 }
  found = log_likelihoods(staring_left(side, time), [settings], [300], thorough)[0]
  exact = 0.98 * first_passage_density(drift, F64(time - 300) / 1000.0) + 0.02 / 3.0 / 1.5
  expect (found.exp() / exact).is_near(1.0, 0.06)
}

test "the chances of left, right and undecided add up to 1" {
  delay = each(shortest_delay, 437, longest_delay)
  until = each(900, 1500)
  var total = likelihood_of(staring_left(none, until), delay)
  for time in 5..until by 10 {
    for side in Side.all {
      total += likelihood_of(staring_left(side, time), delay) * 0.01
    }
  }

  expect total.is_near(1.0, 0.001)
}

test "a choice that no simulation comes near is a lapse" {
  expect likelihood_of(staring_left(:left, 150), 600).is_near(0.02 / 3.0 / 1.5, 1e-12)
}

test "a choice at or after the time limit counts as undecided at the limit" {
  late = staring_left(each(Side.all), each(1500, 1501, 1 << 60))
  expect likelihood_of(late, 300) == likelihood_of(staring_left(none, 1500), 300)
}

test "glances after the response change nothing" {
  trial = staring_left(each(Side.left, none), 804)
  glances = [
    Glance { side: :left, start: 0, end: 804 },
    Glance { side: :right, start: 804, end: 2000 },
  ]
  expect likelihood_of(Trial { ..trial, glances }, 100) == likelihood_of(trial, 100)
}

test "every likelihood is finite" (choice: Side?, time: u16, limit: u16, delay: Delay) {
  brief = Simulation { blocks: 1, time_limit: 1 + Int(limit), seed: 1 }
  trial = staring_left(choice, 1 + Int(time))
  expect log_likelihoods(trial, [settings], [delay], brief)[0].is_finite()
}

test "a whole grid gets the likelihoods of one setting and one delay at a time" (
  choice: Side?,
  time: u16,
  left: i8,
  right: i8,
  looks: List<(Side, u8, u8)>,
  delay: Delay,
  seed: u64,
) {
  var glances: List<Glance> = [Glance { side: :left, start: 3, end: 4 }], now = 4
  for (side, gap, length) in looks {
    glances.push(Glance { side, start: now + gap % 30, end: now + gap % 30 + 1 + length })
    now += gap % 30 + 1 + length
  }

  ratings = Ratings { left: F64(left) / 8.0, right: F64(right) / 8.0 }
  trial = Trial { ..staring_left(choice, 1 + Int(time) % 1700), ratings, glances }
  all = [
    settings,
    Settings { drift: 0.2, unlooked_drift: 0.2, noise: 1.4, lean: 0.3 },
    Settings { drift: -0.1, unlooked_drift: 0.4, noise: 0.6, lean: -0.7 },
  ][..each(1, 2, 3)]

  delays: List<Delay> = [shortest_delay, 110, delay, longest_delay][each(0, 2)..each(3, 4)]
  brief = Simulation { ..simulation, blocks: 1, seed }
  replays = all.map(one => Replay(trial, one, brief))
  expect log_likelihoods(trial, all, delays, brief)
    == delays.flat_map(one => replays.map(replay => replay.log_likelihood(one)))
}

// The plain version: a trial, and the decisions that were simulated for it under one setting.
type Replay { choice: Side?, time: TimeLimit, time_limit: TimeLimit, tally: Tally }

fn Replay.new(trial: Trial, tried: Settings, plan: Simulation) -> Replay {
  time = min(trial.time, plan.time_limit)
  choice = trial.choice_within(plan.time_limit)

  // No decision that's still running at the response can explain it, so they stop there.
  steps = time.ceil_div(step_ms)
  tally = plain.simulate_trial(tried, trial.ratings, trial.glances, steps, plan.blocks, plan.seed)
  Replay { choice, time, time_limit: plan.time_limit, tally }
}

// For a choice, this is the log of its probability per second at its time. For a trial that was
// undecided, it's the log of the probability of no response by then.
fn Replay.log_likelihood(self, delay: Delay) -> F64 {
  (decisions, lapses) = if @choice is some(side) {
    (@responses_per_second(side, delay), 1000.0 / 3.0 / F64(@time_limit))
  } else {
    (@still_waiting(delay), 1.0 - 2.0 / 3.0 * F64(@time) / F64(@time_limit))
  }

  ((1.0 - lapse_rate) * decisions / F64(@tally.total) + lapse_rate * lapses).ln()
}

// Returns how many of the simulated responses per second are for `side`, at the trial's time.
fn Replay.responses_per_second(self, side: Side, delay: Delay) -> F64 {
  var weighted = 0
  for steps in @first_near_step(delay)..@tally.limit() {
    lateness = steps * step_ms + delay - @time
    if lateness >= delay_spread { break }
    weighted += @tally.chose_after(side, steps) * (delay_spread - lateness.abs())
  }

  F64(weighted) * 1000.0 / F64(delay_spread * delay_spread)
}

// Returns how many of the simulated decisions have had no response by the trial's time.
fn Replay.still_waiting(self, delay: Delay) -> F64 {
  var waiting = F64(@tally.undecided)
  for steps in @first_near_step(delay)..@tally.limit() {
    lateness = min(F64(steps * step_ms + delay - @time) / F64(delay_spread), 1.0)
    tail = (1.0 - lateness.abs()).powi(2) / 2.0
    decided = @tally.chose_after(:left, steps) + @tally.chose_after(:right, steps)
    waiting += F64(decided) * if lateness < 0.0 { tail } else { 1.0 - tail }
  }

  waiting
}

// Returns the earliest step whose response can come as late as the trial's time.
fn Replay.first_near_step(self, delay: Delay) -> Int {
  max((@time - delay - delay_spread).ceil_div(step_ms), 0)
}
