// Made-up batches, and the counts that simulating their settings one at a time gives.
import random
import ./batch { Batch, Counts }
import ./few
import ./plain { Tally }
import ./simulator { Event, lanes, Drift, Start, Threshold, max_drift, max_threshold }
import ./sweep

pub const events = [Event.chose(:left), :chose(:right), :running]

pub fn expect_plain_counts<n>(
  counts: Counts<n>,
  batch: Batch<n>,
  event: Event,
  blocks: Size,
  seed: u64,
) {
  expect counts.limit() == batch.drifts.size
  for column in 0..batch.size {
    drifts = batch.drifts.map(row => row[column])
    tally = plain.simulate(drifts, batch.thresholds[column], blocks, seed, batch.starts[column])
    var running = tally.total
    for steps in 0..tally.limit() {
      running -= tally.chose_after(:left, steps) + tally.chose_after(:right, steps)
      if steps >= counts.first {
        expect counts.after(steps, column) == match event {
          :chose(side) => tally.chose_after(side, steps)
          :running => running
        }
      }
    }

    expect running == tally.undecided
  }
}

// The largest threshold and drift in a batch. Several are just at the limit of a kind of vector
// loop.
pub table Scale | threshold: Int | drift: Int {
  tiny          | 3              | 0
  low           | 500            | 20
  usual         | 1700           | 30
  high          | 3072           | 524
  higher        | 3073           | 525
  highest       | 6144           | 1548
  over          | 6145           | 1549
  extreme       | max_threshold  | max_drift
}

// Half of the thresholds and drifts are the scale's largest, and a drift lasts for some steps.
pub fn any_batch<n>(size: Size, steps: Size, scale: Scale, seed: u64) -> Batch<n> {
  var rng = random.new(seed)
  var thresholds = [Threshold(1); n], row = [Drift(0); n]
  for column in 0..size {
    thresholds[column] = Threshold(min(rng.between(1, 2 * scale.threshold), scale.threshold))
  }

  drifts = List.filled_by(steps, step => {
    for column in 0..size {
      if step == 0 or rng.chance(0.2) {
        drift = rng.between(-2 * scale.drift, 2 * scale.drift)
        row[column] = Drift(drift.clamp(-scale.drift, scale.drift))
      }
    }

    row
  })

  Batch<n> { size, thresholds, drifts }
}

// Half of the starts are just inside a threshold.
pub fn with_any_starts<n>(batch: Batch<n>, seed: u64) -> Batch<n> {
  var rng = random.new(seed), starts = [Start(0); n]
  for column, threshold in batch.thresholds {
    farthest = Int(threshold) - 1
    starts[column] = Start(rng.between(-2 * farthest, 2 * farthest).clamp(-farthest, farthest))
  }

  Batch<n> { ..batch, starts }
}

pub type Loop = few_settings | many_settings

// Puts a Tally together from a vector loop's counts of each event.
pub fn simulate(
  way: Loop,
  drifts: [Drift],
  threshold: Threshold,
  blocks: Size,
  seed: u64,
) -> Tally {
  counts = events.map(event => match way {
    :few_settings =>
      few.count(repeated<1>(drifts, threshold), event, 0, blocks, seed).rows.map(row => row[0])
    :many_settings => sweep.count(
      repeated<sweep.widest>(drifts, threshold),
      event,
      0,
      blocks,
      seed,
    ).rows.map(row => row[0])
  })

  Tally {
    total: blocks * lanes,
    choices: List.filled_by(drifts.size, steps => [counts[0][steps], counts[1][steps]]),
    undecided: counts[2][drifts.size - 1],
  }
}

fn repeated<n>(drifts: [Drift], threshold: Threshold) -> Batch<n> {
  Batch<n> { size: 1, thresholds: [threshold; n], drifts: drifts.map(drift => [drift; n]) }
}
