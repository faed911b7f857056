import ./batches
import ./plain { Tally }
import ./simulator { Side, lanes }

fn Settings.drifts(self, ratings: Ratings, glances: [Glance], limit: Steps) -> List<Drift> {
  batch_of<1>([self], ratings, glances, limit).drifts.map(row => row[0])
}

fn Settings.simulate(
  self,
  ratings: Ratings,
  glances: [Glance],
  limit: Steps,
  blocks: Size,
  seed: u64,
) -> Tally {
  batches.simulate(:few_settings, @drifts(ratings, glances, limit), @threshold(), blocks, seed)
}

fn share(tally: Tally, side: Side) -> F64 { F64(tally.chose(side)) / F64(tally.total) }

fn mean_seconds(tally: Tally) -> F64 {
  var total = 0
  for steps in 0..tally.limit() {
    total += steps * (tally.chose_after(:left, steps) + tally.chose_after(:right, steps))
  }

  F64(total) * 0.01 / F64(tally.total)
}

// With a steady drift, the chance of each choice and the mean time are known exactly.
test "a steady gaze gives the textbook's choices and times" {
  (side, drift) =
    each((Side.left, 0.2 * (3.0 - 0.25 * 4.0)), (Side.right, 0.2 * (0.25 * 3.0 - 4.0)))
  spread = each(0.7, 1.5)
  settings = Settings { drift: 0.2, unlooked_drift: 0.05, noise: spread }
  stare = Glance { side, start: 0, end: 30_000 }
  tally = settings.simulate(Ratings { left: 3.0, right: 4.0 }, [stare], 3000, 100, 1)

  odds = drift / (spread * spread)
  expect tally.undecided == 0
  expect share(tally, :left).is_near(1.0 / (1.0 + (-2.0 * odds).exp()), 0.012)
  expect (mean_seconds(tally) / (odds.tanh() / drift)).is_near(1.0, 0.025)
}

test "a lean gives the textbook's choices and times" {
  (lean, spread) = (each(-0.7, 0.25), each(0.7, 1.5))
  settings = Settings { drift: 0.3, unlooked_drift: 0.3, noise: spread, lean }
  drifts = settings.drifts(Ratings { left: 2.0, right: 1.0 }, [], 3000)
  tally = plain.simulate(drifts, settings.threshold(), 100, 1, settings.start())

  rate = -2.0 * 0.3 / (spread * spread)
  chance = (1.0 - (rate * (1.0 + lean)).exp()) / (1.0 - (rate * 2.0).exp())
  expect share(tally, :left).is_near(chance, 0.012)
  expect (mean_seconds(tally) / ((2.0 * chance - 1.0 - lean) / 0.3)).is_near(1.0, 0.04)
}

test "the drift follows the gaze, to the millisecond" {
  // With this noise, a drift of 1 a second is 10 units a step.
  settings = Settings { drift: 2.0, unlooked_drift: 1.0, noise: 1.28 }
  glances = [
    Glance { side: :left, start: 10, end: 25 },
    Glance { side: :right, start: 25, end: 40 },
  ]
  drifts = settings.drifts(Ratings { left: 4.0, right: 2.0 }, glances, 5)
  expect drifts == [20, 60, 30, 0, 20]
}

test "the bonus goes to the snack that's looked at, on top of the ratings as they're given" {
  (center, centered_bonus) = each((0.0, -0.5), (3.0, 2.5), (-100.0, -100.5))
  settings = Settings { drift: 2.0, unlooked_drift: 1.0, noise: 1.28, centered_bonus, center }
  glances = [
    Glance { side: :left, start: 10, end: 20 },
    Glance { side: :right, start: 20, end: 30 },
  ]
  expect settings.bonus() == -0.5
  expect settings.drifts(Ratings { left: 4.0, right: 2.0 }, glances, 4) == [20, 60 - 5, 0 + 5, 20]
}

test "a drift of less than one unit a step still adds up" {
  settings = Settings { drift: 0.01, unlooked_drift: 0.01, noise: 1.28 }
  drifts = settings.drifts(Ratings { left: 1.0, right: 0.0 }, [], 1000)
  expect drifts.sum(drift => Int(drift)) == 100
}

test "a huge rating wins in the first step" {
  settings = Settings { drift: 1.0, unlooked_drift: 1.0, noise: each(0.13, 6.0) }
  tally = settings.simulate(Ratings { left: 0.0, right: 1e9 }, [], 5, 1, 1)
  expect tally.chose_after(:right, 1) == lanes
}

test "with equal drifts, no glances can change a decision" (
  looks: List<(Side, u8)>,
  left: i8,
  right: i8,
  seed: u64,
) {
  var glances = List<Glance>(), now = 0
  for (side, length) in looks {
    glances.push(Glance { side, start: now, end: now + 1 + length })
    now += 1 + length
  }

  settings = Settings { drift: 0.03, unlooked_drift: 0.03, noise: 1.0 }
  ratings = Ratings { left: F64(left), right: F64(right) }
  expect settings.simulate(ratings, glances, 100, 1, seed)
    == settings.simulate(ratings, [], 100, 1, seed)
}

test "a batch has the drifts of one setting at a time" (
  looks: List<(Side, u8, u8)>,
  left: i8,
  right: i8,
  magnitude: u8,
) {
  var glances = List<Glance>(), now = 0
  for (side, gap, length) in looks {
    glances.push(Glance { side, start: now + gap % 25, end: now + gap % 25 + 1 + length })
    now += gap % 25 + 1 + length
  }

  unit = F64(10).powi(Int(magnitude) % 10 - 3)
  ratings = Ratings { left: F64(left) * unit, right: F64(right) * unit }
  all = [
    Settings { drift: 0.3, unlooked_drift: 0.1, noise: 0.7 },
    Settings { drift: -0.02, unlooked_drift: 1e9, noise: 0.13 },
    Settings { drift: 0.05, unlooked_drift: 0.05, noise: 6.0 },
    Settings { drift: 0.3, unlooked_drift: 0.1, noise: 0.7, centered_bonus: -0.8, center: 4.5 },
  ]

  batch = batch_of<8>(all, ratings, glances, 100)
  for column, settings in all {
    expect batch.drifts.map(row => row[column]) == plain.drifts_of(settings, ratings, glances, 100)
  }
}
