import ./plain

// Returns a gaze's glances until the time `until`, all drawn at once. The first has the first
// length.
fn plain_glances(
  lengths: [Int],
  halves: [Int; 2],
  first: Side,
  until: Int,
  seed: u64,
) -> List<Glance> {
  var rng = random.new(seed), glances = List<Glance>(), side = first, start = 0
  while start < until {
    length = if start == 0 {
      lengths[0]
    } else {
      rng.choice(lengths) else panic("there's a length")
    }

    end = start + (length * halves[Int(side)]).ceil_div(2)
    glances.push(Glance { side, start, end })
    (side, start) = (side.other(), end)
  }

  glances
}

fn expect_plain(
  settings: Settings,
  ratings: Ratings,
  lengths: [Int],
  first: Side,
  limit: Steps,
  seed: u64,
) {
  patterns = [[2, 2], [3, 1]]
  gazes = [
    Gaze(lengths, patterns[0], first, lengths[0], seed),
    Gaze(lengths, patterns[1], first, lengths[0], seed),
  ]
  for which, found in run(settings, ratings, gazes, limit, ~seed) {
    glances = plain_glances(lengths, patterns[which], first, limit * step_ms, seed)
    tally = plain.simulate_trial(settings, ratings, glances, limit, 1, ~seed)
    expect found == Endings {
      left: tally.chose(:left),
      right: tally.chose(:right),
      undecided: tally.undecided,
    }
  }
}

const usual = Settings { drift: 0.2, unlooked_drift: 0.05, noise: 0.7 }

test "agrees with glances and drifts that are all made beforehand" (
  left: i8,
  right: i8,
  noise_level: u8,
  lean: i8,
  bonus: i8,
  lengths: [u8; 3],
  is_long: Bool,
  first: Side,
  limit: u8,
  seed: u64,
) {
  settings = Settings {
    ..usual,
    noise: 0.5 + F64(noise_level) / 128.0,
    lean: F64(lean) / 129.0,
    centered_bonus: F64(bonus) / 64.0,
    center: F64(bonus % 4),
  }

  ratings = Ratings { left: F64(left) / 8.0, right: F64(right) / 8.0 }
  drawn_from = lengths.map(length => 1 + Int(length) * if is_long { 10 } else { 1 })
  expect_plain(settings, ratings, drawn_from, first, Int(limit), seed)
}

test "agrees where glances and the time limit meet the ends of steps and stretches" {
  length = each(1, 10, stretch * step_ms - 1, stretch * step_ms, stretch * step_ms + 1, 1 << 53)
  limit = each(0, 1, 2, stretch, stretch + 1, stretch + 2, 2000)
  expect_plain(usual, Ratings { left: 9.0, right: 8.0 }, [length], :left, limit, 1)
}

test "agrees for huge ratings" {
  settings = Settings { ..usual, noise: each(0.13, 6.0), lean: each(0.0, 0.99, -0.99) }
  ratings = Ratings { left: each(1e9, -1e9, 500.0), right: each(1e9, 0.0) }
  expect_plain(settings, ratings, [7, 300], each(Side.all), 100, 2)
}
