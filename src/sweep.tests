import ./batches { Scale, any_batch, events, expect_plain_counts, with_any_starts }
import ./simulator { Drift, Threshold }

fn expect_plain(batch: Batch<widest>, event: Event, first: Size, blocks: Size, seed: u64) {
  counts = count(batch, event, first, blocks, seed)
  expect counts.first == first
  expect_plain_counts(counts, batch, event, blocks, seed)
}

test "agrees with one setting at a time" (
  size: u8,
  steps: u8,
  first: u8,
  blocks: u8,
  scale: Scale,
  event: Event,
  seed: u64,
) {
  batch = any_batch<widest>(1 + size % 5, 1 + steps % 100, scale, seed)
  expect_plain(batch, event, Int(first) % batch.drifts.size, 1 + blocks % 22, seed)
}

test "agrees at every scale, with a slab that's partly used" {
  expect_plain(any_batch<widest>(6, 70, each(Scale.all), 1), each(events), 0, each(1, 6), 2)
}

test "agrees from any start" (steps: u8, is_wide: Bool, scale: Scale, event: Event, seed: u64) {
  batch = with_any_starts(any_batch<widest>(4, 1 + steps % 60, scale, seed), ~seed)
  expect_plain(batch, event, 0, if is_wide { 6 } else { 1 }, seed)
}

test "agrees for a whole grid" {
  expect_plain(any_batch<widest>(widest, 120, :usual, 3), each(events), 40, 17, 4)
}

test "a decision that leaps from just inside a threshold is on the right side" {
  (scale, sign) = (each(Scale.all), each(1, -1))
  near = Drift(sign * min(scale.drift, scale.threshold / 4))
  steps = if near == 0 { 1 } else { scale.threshold / near.abs() }
  batch = Batch<widest> {
    size: 1,
    thresholds: [Threshold(scale.threshold); widest],
    drifts: List.filled(steps, [near; widest])
      + List.filled(4, [Drift(sign * scale.drift); widest]),
  }

  expect_plain(batch, each(events), 0, 8, 5)
}

test "settings are simulated once only if they're the same in every step" {
  var batch = Batch<widest> {
    size: 5,
    thresholds: [Threshold(600); widest],
    drifts: List.filled(20, [Drift(5); widest]),
  }

  batch.thresholds[1] = 601
  batch.drifts[18][2] = 300
  batch.starts[4] = -200
  expect first_twins(batch) == [0, 1, 2, 0, 4]
  expect_plain(batch, each(events), 3, 2, 6)
}

test "a usual grid gets the narrowest walks" {
  expect bits_needed(any_batch<widest>(27, 100, each(Scale.usual, :high), 1)) == 13
}
