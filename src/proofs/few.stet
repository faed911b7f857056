// What few.stet's lanes hold, in the plain simulator's terms, and why each step keeps that true.
part of few

spec fn lift_after(setup: Setup, steps: Int) -> u16 {
  u16.wrap(setup.threshold - 1 + setup.drifted(steps))
}

spec fn are_lifts<n>(batch: Batch<n>, lift: [u16; n], steps: Int) -> Bool {
  every column in 0..n { lift[column] == lift_after(batch.setup(column), steps) }
}

spec fn is_zone(threshold: Int, event: Event, gap: Int, start: Int, size: Int) -> Bool {
  gap == 2 * threshold - 1 and match event {
    :chose(:left) => start == gap and size == longest_step
    :chose(:right) => start == (1 << 16) - longest_step and size == longest_step
    :running => start == 0 and size == gap
  }
}

spec fn Plan.is_right(self) -> Bool {
  @lifts.size == @batch.drifts.size
    and (every steps in 0..@lifts.size { are_lifts(@batch, @lifts[steps], steps) })
    and every column in 0..n {
      is_zone(
        @batch.thresholds[column],
        @event,
        @gaps[column],
        @zone_starts[column],
        @zone_sizes[column],
      )
    }
}

// A block has taken this many steps.
spec fn Plan.has_run(
  self,
  walks: [u16; lanes],
  peaks: [[u16; lanes]; n],
  state: u64,
  seed: u64,
  steps: Int,
) -> Bool {
  state == noise.state_after(seed, steps)
    and (every lane in 0..lanes { walks[lane] == u16.wrap(noise.walk(seed, lane, steps)) })
    and every column in 0..n {
      every lane in 0..lanes {
        (peaks[column][lane] < @gaps[column]) == @batch.setup(column).is_running(seed, lane, steps)
      }
    }
}

// The first blocks have been added to every row but the one for no steps.
spec fn Plan.has_added(self, counts: Counts<n>, before: Counts<n>, blocks: Int, seed: u64) -> Bool {
  counts.first == before.first
    and counts.rows.size == before.rows.size
    and every at in 0..counts.rows.size {
      every column in 0..n {
        steps = counts.first + at
        counts.rows[at][column]
          == before.rows[at][column]
            + if steps > 0 { @batch.setup(column).count(@event, blocks, seed, steps) } else { 0 }
      }
    }
}

// One block has been added to those rows, for fewer steps than `until`.
spec fn Plan.has_added_block(
  self,
  counts: Counts<n>,
  before: Counts<n>,
  seed: u64,
  until: Int,
) -> Bool {
  counts.first == before.first
    and counts.rows.size == before.rows.size
    and every at in 0..counts.rows.size {
      every column in 0..n {
        steps = counts.first + at
        counts.rows[at][column]
          == before.rows[at][column]
            + if 0 < steps < until {
              @batch.setup(column).count_block(@event, seed, steps)
            } else {
              0
            }
      }
    }
}

spec fn has_added_noise(walks: [u16; lanes], state: u64, before: [u16; lanes], was: u64) -> Bool {
  var next = was
  start = noise.next_start(edit next)
  state == next and every lane in 0..lanes {
    walks[lane] == before[lane] +% u16.wrap(noise.pool[start + lane])
  }
}

spec fn are_raised<n>(
  peaks: [[u16; lanes]; n],
  before: [[u16; lanes]; n],
  walks: [u16; lanes],
  lift: [u16; n],
) -> Bool {
  every column in 0..n {
    every lane in 0..lanes {
      peaks[column][lane] == max(before[column][lane], walks[lane] +% lift[column])
    }
  }
}

spec fn Plan.is_counted(self, column: Int, peak: u16, height: u16) -> Bool {
  require 0 <= column < n

  peak < @gaps[column] and height -% @zone_starts[column] < @zone_sizes[column]
}

// How many of a setting's first lanes were running, and are now in its zone.
spec fn Plan.count_zone(
  self,
  column: Int,
  peaks: [[u16; lanes]; n],
  walks: [u16; lanes],
  lift: [u16; n],
  until: Int,
) -> Int {
  require 0 <= column < n, 0 <= until <= lanes

  range_list(0, until)
    .count(lane => @is_counted(column, peaks[column][lane], walks[lane] +% lift[column]))
}

// Sixteen bits are enough to tell where a decision that was running has got to.
proof fn height_tells(
  setup: Setup,
  event: Event,
  seed: u64,
  lane: Int,
  steps: Int,
  gap: u16,
  start: u16,
  size: u16,
  height: u16,
) {
  require 0 < setup.threshold <= simulator.max_threshold, 0 < steps < setup.limit()
  require is_zone(setup.threshold, event, gap, start, size)
  require height == u16.wrap(noise.walk(seed, lane, steps)) +% lift_after(setup, steps)

  spec was_running = setup.is_running(seed, lane, steps - 1)
  claim setup.is_running(seed, lane, steps) == (was_running and height < gap)
  claim setup.has_event(event, seed, lane, steps) == (was_running and height -% start < size)

  decisions.step_is_short(setup, seed, lane, steps)
}

proof fn step_keeps_run<n>(
  plan: Plan<n>,
  old_walks: [u16; lanes],
  old_peaks: [[u16; lanes]; n],
  old_state: u64,
  walks: [u16; lanes],
  peaks: [[u16; lanes]; n],
  state: u64,
  seed: u64,
  steps: Int,
) {
  require plan.is_right(), 0 <= steps < plan.lifts.size - 1
  require plan.has_run(old_walks, old_peaks, old_state, seed, steps)

  spec lift = plan.lifts[steps + 1]

  require has_added_noise(walks, state, old_walks, old_state),
    are_raised(peaks, old_peaks, walks, lift)

  claim plan.has_run(walks, peaks, state, seed, steps + 1)
  claim every column in 0..n {
    plan.count_zone(column, old_peaks, walks, lift, lanes)
      == plan.batch.setup(column).count_block(plan.event, seed, steps + 1)
  }

  prove every lane in 0..lanes { walks[lane] == u16.wrap(noise.walk(seed, lane, steps + 1)) }
  prove every column in 0..n {
    every lane in 0..lanes {
      setup = plan.batch.setup(column)
      (peaks[column][lane] < plan.gaps[column]) == setup.is_running(seed, lane, steps + 1)
        and plan.is_counted(column, old_peaks[column][lane], walks[lane] +% lift[column])
          == setup.has_event(plan.event, seed, lane, steps + 1)
    }
  } by {
    height_tells(
      plan.batch.setup(column),
      plan.event,
      seed,
      lane,
      steps + 1,
      plan.gaps[column],
      plan.zone_starts[column],
      plan.zone_sizes[column],
      walks[lane] +% lift[column],
    )
  }
}

proof fn nothing_to_add<n>(
  plan: Plan<n>,
  walks: [u16; lanes],
  peaks: [[u16; lanes]; n],
  state: u64,
  counts: Counts<n>,
  seed: u64,
  steps: Int,
) {
  require plan.is_right(), plan.has_run(walks, peaks, state, seed, steps), steps < counts.first
  require every column in 0..n {
    every lane in 0..lanes { peaks[column][lane] >= plan.gaps[column] }
  }

  claim plan.has_added_block(counts, counts, seed, plan.lifts.size)

  prove every column in 0..n {
    every later in steps + 1..plan.lifts.size {
      plan.batch.setup(column).count_block(plan.event, seed, later) == 0
    }
  } by {
    decisions.stopped_block_adds_nothing(plan.batch.setup(column), plan.event, seed, steps)
  }
}
