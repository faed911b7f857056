// Simulates one decision by itself, in numbers that can't wrap. Returns its choice and how many
// steps that took, or none if it reached the time limit.
fn plain_decision(drifts: [Drift], threshold: Int, seed: u64, lane: Int) -> (Side, Int)? {
  var evidence = 0, state = seed
  for index, drift in drifts {
    evidence += Int(drift) + Int(noise.pool[noise.next_start(edit state) + lane])
    elapsed = index + 1
    if elapsed == drifts.size { break }
    if evidence >= threshold { return (:left, elapsed) }
    if evidence <= -threshold { return (:right, elapsed) }
  }

  none
}

fn expect_plain_results(drifts: [Drift], threshold: Threshold, blocks: Size, seed: u64) {
  var rng = random.new(seed), endings = List<(Side, Int)?>()
  for _ in 0..blocks {
    block_seed = rng.next()
    for lane in 0..lanes {
      endings.push(plain_decision(drifts, threshold, block_seed, lane))
    }
  }

  tally = simulate(drifts, threshold, blocks, seed)
  expect tally.undecided() == endings.count(ending => ending is none)
  expect tally.chose(:left) + tally.chose(:right) + tally.undecided() == blocks * lanes
  for side in Side.all {
    for steps in 0..drifts.size {
      expect tally.chose_after(side, steps) == endings.count(ending => ending == (side, steps))
    }
  }
}

type Drifts = List<Drift> where it.size <= 100

test "lanes agree with decisions made one at a time" (
  drifts: Drifts,
  threshold: Threshold,
  seed: u64,
) {
  expect_plain_results(drifts, threshold, 1, seed)
}

test "lanes agree when they stop at many different times" (size: u8, threshold: u8, seed: u64) {
  drifts = List.filled_by(Int(size), step => Drift(if step / 40 % 2 == 0 { 12 } else { -20 }))
  expect_plain_results(drifts, Threshold(300 + 8 * Int(threshold)), 2, seed)
}

test "the largest drifts don't wrap the evidence around" {
  sign = each(1, -1)
  drifts = [Drift(sign * 9800), Drift(sign * each(max_drift, -max_drift)), Drift(sign * max_drift)]
  expect_plain_results(drifts, max_threshold, 2, 1)
}

test "a decision that reaches the time limit is undecided, however far it leans" {
  tally = simulate([7000, 0, 0, 0], max_threshold, 2, 1)
  expect (tally.chose(:left), tally.chose(:right), tally.undecided()) == (0, 0, 2 * lanes)
}

test "reaching the threshold just at the time limit is too late" {
  expect simulate([0, max_drift], 5000, 1, 1).undecided() == lanes
  expect simulate([0, max_drift, 0], 5000, 1, 1).chose_after(:left, 2) == lanes
  expect simulate([], 1, 1, 1).undecided() == lanes
}

test "the longest time limit is counted in full" {
  var drifts = List.filled(max_steps, Drift(0))
  drifts[max_steps - 2] = -max_drift

  // Noise alone leaves about 3 lanes in 1,000 running for this long.
  tally = simulate(drifts, max_threshold, 8, 3)
  expect tally.chose_after(:right, max_steps - 1) > 0
  expect tally.chose(:left) + tally.chose(:right) == 8 * lanes
}
