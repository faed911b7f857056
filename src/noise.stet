// The noise that's added to the evidence in each step of a simulation.
//
// Drawing a normal number costs far more than the rest of a step. So the numbers are made once, in
// a pool that fits the first-level cache, and each step reads a run of them from a random place.
// Every lane then gets an independent draw from the whole pool in every step.
part proofs/noise

import random

// The standard deviation of one step's noise, in the simulator's units of evidence.
pub const deviation = 128.0

// No draw is larger than this.
pub const largest = 500

pub const pool_bits = 13
pub const pool_size = 1 << pool_bits

// The most numbers that one step can read.
pub const longest_run = 128

// The first numbers are repeated at the end, so that a run can start anywhere.
pub const pool: [i16; pool_size + longest_run] = make_pool()

// Takes evenly spaced quantiles in place of a random sample, so that the mean is exactly 0 and the
// noise favors neither side.
fn make_pool() -> [i16; pool_size + longest_run] {
  var draws = List<i16>()
  for size in 0..=largest {
    share_within = ((F64(size) + 0.5) / deviation / F64(2).sqrt()).erf()
    while F64(draws.size + 1) <= share_within * F64(pool_size) {
      draws.extend([i16(size), i16(-size)])
    }
  }

  var rng = random.new(0)
  rng.shuffle(edit draws)

  var numbers = [i16(0); pool_size + longest_run]
  for at in 0..numbers.size { numbers[at] = draws[at % pool_size] }
  numbers
}

// The same pool, sliced: plane p of a run has bit p of each of its draws, once `offset` has made
// them positive.
pub const planes = 10
pub const offset = 1 << (planes - 1)

// A run can start at any bit, but a load only at a byte, so there's a copy for each of 8 shifts. A
// copy is cut into overlapping pages that are two runs long, to keep a run's planes together.
const run_bytes = longest_run / 8
pub const plane_stride = 2 * run_bytes
const page_bytes = planes * plane_stride
const pages = pool_size / longest_run

// A proof knows a constant this large only by its type.
pub type Sliced { pub readonly bytes: [u8; 8 * pages * page_bytes] }
  claim every at in 0..@bytes.size { is_slice(@bytes[at], start_at(at), plane_at(at), 8) }

pub const sliced = slice_pool()

pub const last_place = (8 * pages - 1) * page_bytes + run_bytes - 1

// Returns where the first plane of the run at `start` is.
pub inline fn sliced_place(start: u64) -> u64 {
  require start < pool_size

  (start % 8 * pages + start / longest_run) * page_bytes + start / 8 % run_bytes
}

// One plane's bits for the first or the second 64 draws of the run at this place.
pub spec fn sliced_word(place: Int, plane: Int, half: Int) -> u64 {
  if 0 <= place <= last_place and 0 <= plane < planes and 0 <= half < 2 {
    sliced.bytes.load_le64(place + plane * plane_stride + 8 * half)
  } else {
    0
  }
}

// The sliced pool has the same runs.
pub proof fn sliced_has_draws(start: Int, plane: Int, half: Int, k: Int) {
  require 0 <= start < pool_size, 0 <= plane < 32, 0 <= half < 2, 0 <= k < 64
  claim has_bit(sliced_word(sliced_place(u64(start)), plane, half), k)
    == has_bit(u64(pool[start + 64 * half + k] + offset), plane)

  draw_fits(start + 64 * half + k, plane)
  if plane < planes {
    first = sliced_place(u64(start)) + plane * plane_stride + 8 * half
    word_has_bytes(sliced.bytes, first, k)
    place_is_right(start, plane, 8 * half + k / 8)
  }
}

fn slice_pool() -> Sliced {
  var bytes = [u8(0); 8 * pages * page_bytes]
  for plane in 0..planes {
    // This has the plane's bits of the 8 draws from `start` on.
    var byte: u8 = 0
    for start in reverse 0..pool_size + 2 * longest_run + 8 {
      invariant is_slice(byte, start, plane, min(pool_size + 2 * longest_run + 8 - start, 8))
      invariant is_sliced_from(bytes, plane, start)

      byte = (byte <<% 1) | u8(((Int(pool[start % pool_size]) + offset) >> plane) & 1)
      proof places_of(start, plane)
      if start >= pool_size + longest_run { continue }

      // It's in the first half of one page, and the second half of the page before.
      at = (start % 8 * pages + start / longest_run) * page_bytes
        + plane * plane_stride
        + start / 8 % run_bytes
      if start < pool_size { bytes[at] = byte }
      if start >= longest_run { bytes[at - page_bytes + run_bytes] = byte }
    }
  }

  Sliced { bytes }
}

// Returns the place in the pool where the next step's noise starts. This is Knuth's 64-bit linear
// congruential generator, whose top bits are its best.
pub inline fn next_start(edit state: u64) -> Int {
  state = state *% 6_364_136_223_846_793_005 +% 1_442_695_040_888_963_407
  Int(state >> (64 - pool_bits))
}

// The generator's state after a block has taken this many steps.
pub spec fn state_after(seed: u64, steps: Int) -> u64 {
  if steps <= 0 { return seed }
  var state = state_after(seed, steps - 1)
  _ = next_start(edit state)
  state
}

// Where in the pool a block's noise starts in the step with this index.
pub spec fn start_in(seed: u64, step: Int) -> Int {
  claim 0 <= result < pool_size

  var state = state_after(seed, step)
  next_start(edit state)
}

// The noise that one of a block's decisions gets in that step.
pub spec fn draw_in(seed: u64, lane: Int, step: Int) -> Int {
  claim -largest <= result <= largest

  if 0 <= lane < longest_run { pool[start_in(seed, step) + lane] } else { 0 }
}

// The sum of a decision's noise over this many steps.
pub spec fn walk(seed: u64, lane: Int, steps: Int) -> Int {
  if steps <= 0 { 0 } else { walk(seed, lane, steps - 1) + draw_in(seed, lane, steps - 1) }
}

// A generator, once it has given this many seeds.
pub spec fn rng_after(rng: random.Rng, seeds: Int) -> random.Rng {
  if seeds <= 0 { return rng }
  var later = rng_after(rng, seeds - 1)
  _ = later.next()
  later
}

// The seed with this index, of those that a generator gives.
pub spec fn seed_at(rng: random.Rng, index: Int) -> u64 {
  var later = rng_after(rng, index)
  later.next()
}

test "the pool is normal, with a mean of 0" {
  draws = pool[..pool_size].map(draw => F64(draw) / deviation)
  moment = draws.sum(z => z * z) / F64(pool_size)
  expect pool[..pool_size].sum(draw => Int(draw)) == 0
  expect moment.is_near(1.0, 0.001)
  expect (draws.sum(z => z.powi(4)) / F64(pool_size)).is_near(3.0, 0.02)
  expect pool.all(draw => draw.abs() <= largest)
}

test "the lanes of one step get unrelated noise" {
  for lag in 1..longest_run {
    var product = 0
    for at in 0..pool_size { product += Int(pool[at]) * Int(pool[at + lag]) }
    expect (F64(product) / F64(pool_size) / (deviation * deviation)).abs() < 0.04
  }
}

test "the sliced pool has the same runs" {
  for start in 0..pool_size {
    for lane in [0, 1 + start % 126, longest_run - 1] {
      var draw = -offset
      for plane in 0..planes {
        byte = sliced.bytes[Int(sliced_place(u64(start))) + plane * plane_stride + lane / 8]
        draw += Int((byte >> (lane % 8)) & 1) << plane
      }

      expect draw == Int(pool[start + lane])
    }
  }
}
