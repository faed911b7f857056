import ./batches { Scale, any_batch, events, expect_plain_counts, with_any_starts }
import ./simulator { Drift, max_drift, max_threshold }

fn expect_plain<n>(batch: Batch<n>, event: Event, first: Size, blocks: Size, seed: u64) {
  counts = count(batch, event, first, blocks, seed)
  expect counts.first == first
  expect_plain_counts(counts, batch, event, blocks, seed)
}

test "agrees with one setting at a time" (
  steps: u8,
  first: u8,
  blocks: u8,
  scale: Scale,
  event: Event,
  seed: u64,
) {
  limit = 1 + Int(steps)
  expect_plain(any_batch<1>(1, limit, scale, seed), event, first % limit, 1 + blocks % 3, seed)
  expect_plain(any_batch<2>(2, limit, scale, seed), event, first % limit, 1 + blocks % 3, seed)
}

test "agrees at every scale" {
  expect_plain(any_batch<2>(2, 100, each(Scale.all), 1), each(events), each(0, 70), 2, 2)
}

test "agrees from any start" (steps: u8, scale: Scale, event: Event, seed: u64) {
  batch = with_any_starts(any_batch<2>(2, 1 + Int(steps), scale, seed), ~seed)
  expect_plain(batch, event, 0, 1, seed)
}

test "the largest drifts don't wrap a decision onto the other side" {
  sign = each(1, -1)
  drifts = [sign * 9800, sign * each(max_drift, -max_drift), sign * max_drift, 0]
  batch = Batch<1> { size: 1, thresholds: [max_threshold], drifts: drifts.map(it => [Drift(it)]) }
  expect_plain(batch, each(events), 0, 2, 3)
}

test "counts more decisions than 16 bits can" {
  expect_plain(any_batch<1>(1, 3, :low, 4), :running, 0, 1025, 5)
}
