// The noise that's added to the evidence in each step of a simulation.
//
// Drawing a normal number costs far more than the rest of a step. So the numbers are made once, in
// a pool that fits the first-level cache, and each step reads a run of them from a random place.
// Every lane then gets an independent draw from the whole pool in every step.
import random

// The standard deviation of one step's noise, in the simulator's units of evidence.
pub const deviation = 128.0

// No draw is larger than this.
pub const largest = 500

pub const pool_bits = 13
pub const pool_size = 1 << pool_bits

// The most numbers that one step can read.
pub const longest_run = 128

// The first numbers are repeated at the end, so that a run can start anywhere.
pub const pool: [i16; pool_size + longest_run] = make_pool()

// Takes evenly spaced quantiles in place of a random sample, so that the mean is exactly 0 and the
// noise favors neither side.
fn make_pool() -> [i16; pool_size + longest_run] {
  var draws = List<i16>()
  for size in 0..=largest {
    share_within = ((F64(size) + 0.5) / deviation / F64(2).sqrt()).erf()
    while F64(draws.size + 1) <= share_within * F64(pool_size) {
      draws.extend([i16(size), i16(-size)])
    }
  }

  var rng = random.new(0)
  rng.shuffle(edit draws)

  var numbers = [i16(0); pool_size + longest_run]
  for at in 0..numbers.size { numbers[at] = draws[at % pool_size] }
  numbers
}

// Returns the place in the pool where the next step's noise starts. This is Knuth's 64-bit linear
// congruential generator, whose top bits are its best.
pub inline fn next_start(edit state: u64) -> Int {
  state = state *% 6_364_136_223_846_793_005 +% 1_442_695_040_888_963_407
  Int(state >> (64 - pool_bits))
}

test "the pool is normal, with a mean of 0" {
  draws = pool[..pool_size].map(draw => F64(draw) / deviation)
  moment = draws.sum(z => z * z) / F64(pool_size)
  expect pool[..pool_size].sum(draw => Int(draw)) == 0
  expect moment.is_near(1.0, 0.001)
  expect (draws.sum(z => z.powi(4)) / F64(pool_size)).is_near(3.0, 0.02)
  expect pool.all(draw => draw.abs() <= largest)
}

test "the lanes of one step get unrelated noise" {
  for lag in 1..longest_run {
    var product = 0
    for at in 0..pool_size { product += Int(pool[at]) * Int(pool[at + lag]) }
    expect (F64(product) / F64(pool_size) / (deviation * deviation)).abs() < 0.04
  }
}
