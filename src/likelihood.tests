import math { pi }
import ./trial { Glance, Ratings, TrialId }

const settings = Settings { drift: 0.3, unlooked_drift: 0.1, noise: 1.0 }
const simulation = Simulation { blocks: 4, time_limit: 1500, seed: 1 }

fn staring_left(choice: Side?, time: Int) -> Trial {
  glances = [Glance { side: :left, start: 0, end: 100_000 }]
  id = TrialId { participant: "ann", trial: "1" }
  Trial { id, ratings: Ratings { left: 3.0, right: 4.0 }, glances, choice, time }
}

fn likelihood_of(trial: Trial, delay: Delay) -> F64 {
  Replay(trial, settings, simulation).log_likelihood(delay).exp()
}

// The exact density of first reaching 1 before -1, for a noise of 1 (Feller, 1968).
fn first_passage_density(drift: F64, seconds: F64) -> F64 {
  var series = 0.0
  for k in 1..200 {
    wave = F64(k) * pi / 2.0
    series += F64(k) * (-wave * wave * seconds / 2.0).exp() * wave.sin()
  }

  pi / 4.0 * (drift - drift * drift * seconds / 2.0).exp() * series
}

test "a choice's likelihood is the exact density of its time" {
  (side, drift) = each((Side.left, 0.5), (Side.right, -0.5))
  time = each(803, 1300)
  replay = Replay(staring_left(side, time), settings, Simulation { ..simulation, blocks: 300 })
  exact = 0.98 * first_passage_density(drift, F64(time - 300) / 1000.0) + 0.02 / 3.0 / 1.5
  expect (replay.log_likelihood(300).exp() / exact).is_near(1.0, 0.06)
}

test "the chances of left, right and undecided add up to 1" {
  delay = each(shortest_delay, 437, longest_delay)
  until = each(900, 1500)
  var total = likelihood_of(staring_left(none, until), delay)
  for time in 5..until by 10 {
    for side in Side.all {
      total += likelihood_of(staring_left(side, time), delay) * 0.01
    }
  }

  expect total.is_near(1.0, 0.001)
}

test "a choice that no simulation comes near is a lapse" {
  expect likelihood_of(staring_left(:left, 150), 600).is_near(0.02 / 3.0 / 1.5, 1e-12)
}

test "a choice at or after the time limit counts as undecided at the limit" {
  late = staring_left(each(Side.all), each(1500, 1501, 1 << 60))
  expect likelihood_of(late, 300) == likelihood_of(staring_left(none, 1500), 300)
}

test "glances after the response change nothing" {
  trial = staring_left(each(Side.left, none), 804)
  glances = [
    Glance { side: :left, start: 0, end: 804 },
    Glance { side: :right, start: 804, end: 2000 },
  ]
  expect likelihood_of(Trial { ..trial, glances }, 100) == likelihood_of(trial, 100)
}

test "every likelihood is finite" (choice: Side?, time: u16, limit: u16, delay: Delay) {
  brief = Simulation { blocks: 1, time_limit: 1 + Int(limit), seed: 1 }
  replay = Replay(staring_left(choice, 1 + Int(time)), settings, brief)
  expect replay.log_likelihood(delay).is_finite()
}

test "a whole grid gets the likelihoods of one setting and one delay at a time" (
  choice: Side?,
  time: u16,
  left: i8,
  right: i8,
  looks: List<(Side, u8, u8)>,
  seed: u64,
) {
  var glances: List<Glance> = [Glance { side: :left, start: 3, end: 4 }], now = 4
  for (side, gap, length) in looks {
    glances.push(Glance { side, start: now + gap % 30, end: now + gap % 30 + 1 + length })
    now += gap % 30 + 1 + length
  }

  ratings = Ratings { left: F64(left) / 8.0, right: F64(right) / 8.0 }
  trial = Trial { ..staring_left(choice, 1 + Int(time) % 1700), ratings, glances }
  all = [
    settings,
    Settings { drift: 0.2, unlooked_drift: 0.2, noise: 1.4 },
    Settings { drift: -0.1, unlooked_drift: 0.4, noise: 0.6 },
  ]

  delays: List<Delay> = [shortest_delay, 110, 437, longest_delay]
  brief = Simulation { ..simulation, blocks: 1, seed }
  replays = all.map(one => Replay(trial, one, brief))
  expect log_likelihoods(trial, all, delays, brief)
    == delays.flat_map(delay => replays.map(replay => replay.log_likelihood(delay)))
}
