// Runs decisions side by side, one in each SIMD lane. Evidence starts at 0, and in each step gains
// the step's drift and some noise. It stops at the threshold for left, or at its negative for
// right.
//
// Evidence is a 16-bit integer, so a vector holds twice as many lanes as it would with floats, and
// every processor gives the same answers.
import random
import ./noise

pub const lanes = noise.longest_run

// These keep the evidence, and the count of steps, within 16 bits.
pub const max_threshold = 10_000
pub const max_drift = 2 * max_threshold + noise.largest  // This much ends a decision in one step.
pub const longest_step = max_drift + noise.largest
pub const max_steps = 30_000

pub type Threshold = i16 where 1 <= it <= max_threshold
pub type Drift = i16 where -max_drift <= it <= max_drift
pub type Steps = Int where 0 <= it <= max_steps

pub type Side = left | right

pub fn Side.other(self) -> Side {
  if self is :left { :right } else { :left }
}

// How a number of simulated decisions ended.
pub type Tally {
  pub readonly limit: Steps,  // the time limit
  pub readonly total: Int,
  counts: List<Int>,  // indexed by `slot`
} where counts.size == 2 * limit + 1
  claim @counts.sum() == @total

// Returns the place in a Tally for a decision that ran for `steps` and ended with `evidence`. Left
// has one for each step before the limit, then so does right, and the last is for the undecided.
inline fn slot(evidence: i16, steps: u16, limit: u16) -> u16 {
  require limit <= max_steps

  // A decision that reached the time limit is undecided, however its evidence leans. No other is.
  claim (result == 2 * limit) == (steps >= limit)
  claim if steps < limit {
    result == if evidence > 0 { Int(steps) } else { limit + steps }
  }

  if steps >= limit {
    2 * limit
  } else {
    steps +% if evidence > 0 { 0 } else { limit }
  }
}

// Returns how many decisions chose `side` after exactly this many steps.
pub fn Tally.chose_after(self, side: Side, steps: Int) -> Int {
  require 0 <= steps < @limit

  @counts[Int(side) * @limit + steps]
}

pub fn Tally.chose(self, side: Side) -> Int {
  if side is :left { @counts[..@limit].sum() } else { @counts[@limit..2 * @limit].sum() }
}

pub fn Tally.undecided(self) -> Int { @counts[2 * @limit] }

pub proof fn each_is_counted_once(tally: Tally) {
  claim tally.chose(:left) + tally.chose(:right) + tally.undecided() == tally.total
}

// Simulates `blocks * lanes` decisions. There's a drift for each step, up to the time limit.
pub fn simulate(drifts: [Drift], threshold: Threshold, blocks: Size, seed: u64) -> Tally {
  require drifts.size <= max_steps
  claim result.total == blocks * lanes and result.limit == drifts.size

  var counts = List.filled(2 * drifts.size + 1, 0), rng = random.new(seed)
  for block in 0..blocks {
    invariant counts.sum() == block * lanes

    for lane, place in run_block(drifts, threshold, rng.next()) {
      invariant counts.sum() == block * lanes + lane

      counts[Int(place)] += 1
    }
  }

  Tally { limit: drifts.size, total: blocks * lanes, counts }
}

// Asking whether any lane is still running costs about as much as two steps.
const steps_between_checks = 32

// Returns each lane's slot. A lane that has reached a threshold keeps its evidence and its count of
// steps while the others go on.
simd fn run_block(drifts: [Drift], threshold: Threshold, seed: u64) -> [u16; lanes] {
  require drifts.size <= max_steps

  var evidence = [i16(0); lanes], steps = [u16(0); lanes], state = seed
  for first in 0..drifts.size by steps_between_checks {
    for drift in drifts[first..min(first + steps_between_checks, drifts.size)] {
      start = noise.next_start(edit state)
      draws = noise.pool[start..start + lanes]
      for lane in 0..lanes {
        // Only a stopped lane's sum can wrap, and that one is thrown away.
        moved = evidence[lane] +% (draws[lane] +% drift)
        is_running = evidence[lane].abs() < u16(threshold)
        evidence[lane] = if is_running { moved } else { evidence[lane] }
        steps[lane] = if is_running { steps[lane] +% 1 } else { steps[lane] }
      }
    }

    var running: u16 = 0
    for lane in 0..lanes {
      running |= if evidence[lane].abs() < u16(threshold) { 1 } else { 0 }
    }

    if running == 0 { break }
  }

  var slots = [u16(0); lanes]
  for lane in 0..lanes {
    slots[lane] = slot(evidence[lane], steps[lane], u16(drifts.size))
  }

  slots
}
