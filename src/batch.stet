// Simulations of one trial under several settings. They all get the same noise, so it only has to
// be drawn once.
import ./decisions { Setup }
import ./simulator { Drift, Event, Start, Threshold, lanes, max_steps }

// Each setting has a column, and only the first `size` of the `n` columns are used.
pub data Batch<n> {
  size: Size,
  thresholds: [Threshold; n],
  starts: [Start; n] = [0; n],
  drifts: List<[Drift; n]>,  // for each step, up to the time limit
} where size <= n, drifts.size <= max_steps, are_between(starts, thresholds)

fn are_between<n>(starts: [Start; n], thresholds: [Threshold; n]) -> Bool {
  every column in 0..n { -thresholds[column] < starts[column] < thresholds[column] }
}

pub spec fn Batch.setup(self, column: Int) -> Setup {
  require 0 <= column < n
  claim result.threshold == @thresholds[column] and result.limit() == @drifts.size
  claim result.start == @starts[column]
  claim every step in 0..@drifts.size { result.drifts[step] == @drifts[step][column] }

  Setup {
    threshold: @thresholds[column],
    start: @starts[column],
    drifts: @drifts.map(row => row[column]),
  }
}

// Each setting's count of an event, after each number of steps from `first` until the time limit.
// There's none for the limit itself, since a choice that's made then is too late.
pub data Counts<n> { first: Size, rows: List<[Int; n]> }

pub fn Counts.limit(self) -> Int { @first + @rows.size }

pub inline fn Counts.after(self, steps: Int, column: Int) -> Int { @rows[steps - @first][column] }

// Each count is the plain simulator's, and they end at the time limit.
pub spec fn Counts.are_plain(self, batch: Batch<n>, event: Event, blocks: Int, seed: u64) -> Bool {
  @first + @rows.size == batch.drifts.size and every at in 0..@rows.size {
    every column in 0..batch.size {
      @rows[at][column] == batch.setup(column).count(event, blocks, seed, @first + at)
    }
  }
}

// Returns the counts as they are before the first step is taken.
pub fn Batch.initial_counts(self, event: Event, first: Size, blocks: Size) -> Counts<n> {
  require first < @drifts.size
  claim result.first == first and first + result.rows.size == @drifts.size
  claim every at in 0..result.rows.size {
    every column in 0..n {
      result.rows[at][column]
        == if first + at == 0 and event is :running { blocks * lanes } else { 0 }
    }
  }

  var rows = List.filled(@drifts.size - first, [0; n])
  if first == 0 and event is :running { rows[0] = [blocks * lanes; n] }
  Counts { first, rows }
}
