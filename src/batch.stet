// Simulations of one trial under several settings. They all get the same noise, so it only has to
// be drawn once.
import ./simulator { Drift, Event, Threshold, lanes, max_steps }

// Each setting has a column, and only the first `size` of the `n` columns are used.
pub data Batch<n> {
  size: Size,
  thresholds: [Threshold; n],
  drifts: List<[Drift; n]>,  // for each step, up to the time limit
} where size <= n, drifts.size <= max_steps

// Each setting's count of an event, after each number of steps from `first` until the time limit.
// There's none for the limit itself, since a choice that's made then is too late.
pub data Counts<n> { first: Size, rows: List<[Int; n]> }

pub fn Counts.limit(self) -> Int { @first + @rows.size }

pub inline fn Counts.after(self, steps: Int, column: Int) -> Int { @rows[steps - @first][column] }

// Returns the counts as they are before the first step is taken.
pub fn Batch.initial_counts(self, event: Event, first: Size, blocks: Size) -> Counts<n> {
  require first < @drifts.size

  var rows = List.filled(@drifts.size - first, [0; n])
  if first == 0 and event is :running { rows[0] = [blocks * lanes; n] }
  Counts { first, rows }
}
