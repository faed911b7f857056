// These try the rules of a simulation on both of the loops that count steps.
import ./batches { Loop, simulate }
import ./plain

type Drifts = List<Drift> where 1 <= it.size <= 100

fn expect_plain_results(drifts: [Drift], threshold: Threshold, blocks: Size, seed: u64) {
  for way in Loop.all {
    tally = simulate(way, drifts, threshold, blocks, seed)
    expect tally == plain.simulate(drifts, threshold, blocks, seed)
    expect tally.chose(:left) + tally.chose(:right) + tally.undecided == blocks * lanes
  }
}

test "lanes agree with decisions made one at a time" (
  drifts: Drifts,
  threshold: Threshold,
  seed: u64,
) {
  expect_plain_results(drifts, threshold, 1, seed)
}

test "lanes agree when they stop at many different times" (size: u8, threshold: u8, seed: u64) {
  drifts = List.filled_by(1 + Int(size), step => Drift(if step / 40 % 2 == 0 { 12 } else { -20 }))
  expect_plain_results(drifts, Threshold(300 + 8 * Int(threshold)), 2, seed)
}

test "the largest drifts don't wrap the evidence around" {
  sign = each(1, -1)
  drifts = [Drift(sign * 9800), Drift(sign * each(max_drift, -max_drift)), Drift(sign * max_drift)]
  expect_plain_results(drifts, max_threshold, 2, 1)
}

test "a decision that reaches the time limit is undecided, however far it leans" {
  tally = simulate(each(Loop.all), [7000, 0, 0, 0], max_threshold, 2, 1)
  expect (tally.chose(:left), tally.chose(:right), tally.undecided) == (0, 0, 2 * lanes)
}

test "reaching the threshold just at the time limit is too late" {
  way = each(Loop.all)
  expect simulate(way, [0, max_drift], 5000, 1, 1).undecided == lanes
  expect simulate(way, [0, max_drift, 0], 5000, 1, 1).chose_after(:left, 2) == lanes
  expect simulate(way, [max_drift], 1, 1, 1).undecided == lanes
}

test "the longest time limit is counted in full" {
  var drifts = List.filled(max_steps, Drift(0))
  drifts[max_steps - 2] = -max_drift

  // Noise alone leaves about 3 lanes in 1,000 running for this long.
  tally = simulate(each(Loop.all), drifts, max_threshold, 8, 3)
  expect tally.chose_after(:right, max_steps - 1) > 0
  expect tally.chose(:left) + tally.chose(:right) == 8 * lanes
}
