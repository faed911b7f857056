import ./people { Person }
import ./trial { Glance }

const simulation = Simulation { blocks: 8, time_limit: 4000, seed: 1 }
const trials = Person { discount: 0.3 }.trials(20, 1)

fn with_discount(discount: F64) -> Fit {
  Fit {
    settings: Settings { drift: 0.5, unlooked_drift: 0.5 * discount, noise: 1.0 },
    delay: 300,
    warnings: [],
  }
}

test "without a discount there is no sway at all" (seed: u64) {
  sway = estimate(with_discount(1.0), trials[..3], Simulation { ..simulation, seed })
  expect sway.favored == sway.even and sway.points() == 0.0
}

test "the sway grows with the discount, and turns around with it" {
  points =
    [0.0, 0.5, 1.5].map(discount => estimate(with_discount(discount), trials, simulation).points())
  expect points[0] > points[1] > 3.0 and points[2] < -3.0
}

// Two snacks that are rated 2, and glances of these lengths at each in turn. The response comes
// just after the last of them.
fn looking_for(lengths: [Int]) -> Trial {
  var glances = List<Glance>(), start = 0
  for at, length in lengths + [1] {
    glances.push(Glance { side: Side.all[at % 2], start, end: start + length })
    start += length
  }

  Trial { ..trials[0], ratings: Ratings { left: 2.0, right: 2.0 }, glances, time: start }
}

// Glances this brief blend into a steady drift, whose chance of each choice is known exactly.
test "matches the exact chances for rapid glances" {
  trial = looking_for([2])
  sway =
    estimate(with_discount(0.2), [trial], Simulation { blocks: 100, time_limit: 9000, seed: 1 })

  drift = 0.75 * 0.5 * (2.0 - 0.2 * 2.0) + 0.25 * 0.5 * (0.2 * 2.0 - 2.0)
  expect sway.even.chance().is_near(0.5, 0.012)
  expect sway.favored.chance().is_near(1.0 / (1.0 + (-2.0 * drift).exp()), 0.012)
}

test "a bonus alone has the exact chances for rapid glances" {
  (fit, bonus) = (with_discount(1.0), each(0.8, -0.5))
  drawn = Fit { ..fit, settings: Settings { ..fit.settings, centered_bonus: bonus } }
  sway = estimate(drawn, [looking_for([2])], Simulation { blocks: 100, time_limit: 9000, seed: 1 })

  drift = 0.75 * bonus - 0.25 * bonus
  expect sway.even.chance().is_near(0.5, 0.012)
  expect sway.favored.chance().is_near(1.0 / (1.0 + (-2.0 * drift).exp()), 0.012)
}

// Each decision has a steady drift, which three times in four is toward the target.
test "matches the exact chances for glances that outlast the decision" {
  patient = Simulation { blocks: 200, time_limit: 300_000, seed: 1 }
  sway = estimate(with_discount(0.2), [looking_for([200_000])], patient)

  chance = 1.0 / (1.0 + (-2.0 * 0.5 * (2.0 - 0.2 * 2.0)).exp())
  expect sway.even.chance().is_near(0.5, 0.012)
  expect sway.favored.chance().is_near(0.75 * chance + 0.25 * (1.0 - chance), 0.012)
}

// A faint pull adds to the chance in proportion to the share of the looking, however that's split
// into glances. Here the exact sway is 9.9 for the briefest glances, and 9.5 for the longest.
test "a faint pull has the sway of three quarters of the looking, at any pace" {
  set_time_limit(120s)
  trial = looking_for(
    each<List<Int>>([2], [50, 300], [450], [1500], [20, 20, 20, 3000], [8000], [1 << 50])
  )
  noise_level = each(1.2, 3.0)
  settings = Settings {
    drift: 0.2 * noise_level * noise_level,
    unlooked_drift: 0.0,
    noise: noise_level,
  }

  thorough = Simulation { blocks: 400, time_limit: 9000, seed: 1 }
  sway = estimate(Fit { settings, delay: 300, warnings: [] }, [trial], thorough)
  expect sway.points().is_near(9.7, 1.2)
}

test "decisions that run out of time are undecided, and don't add to the chance" {
  sway = estimate(with_discount(0.3), trials, Simulation { ..simulation, time_limit: 500 })
  for outcomes in [sway.even, sway.favored] {
    expect outcomes.total() == 20 * 8 * lanes
    expect outcomes.undecided > outcomes.total() / 2 and outcomes.chance() < 0.25
  }
}

test "a time limit that's no longer than the delay leaves every decision undecided" {
  sway = estimate(with_discount(0.3), trials, Simulation { ..simulation, time_limit: each(1, 300) })
  expect sway.favored == Outcomes { undecided: 20 * 8 * lanes } and sway.points() == 0.0
}

test "a lean alone has no sway, and helps the target as often as it hinders it" {
  fit = with_discount(1.0)
  leaning = Fit { ..fit, settings: Settings { ..fit.settings, lean: each(0.7, -0.25) } }
  sway = estimate(leaning, trials, simulation)
  expect sway.favored == sway.even and sway.even.chance().is_near(0.5, 0.012)
  expect sway.even != estimate(fit, trials, simulation).even
}
