// Simulates a trial under one or two settings, with each decision in a 16-bit lane. That's quicker
// than a sweep, whose tables only pay if many settings share them.
//
// A decision's *height* is how far its evidence is above the lowest value that lets it run on, and
// wraps around below 0. So it's running for as long as its *peak*, the greatest height that it has
// had, is less than the *gap* between the thresholds.
part proofs/few

import random
import ./batch { Batch, Counts }
import ./decisions { Setup, block_seed }
import ./noise
import ./simulator { Event, lanes, longest_step }

pub fn count<n>(batch: Batch<n>, event: Event, first: Size, blocks: Size, seed: u64) -> Counts<n> {
  require first < batch.drifts.size
  claim result.first == first and result.are_plain(batch, event, blocks, seed)

  var counts = batch.initial_counts(event, first, blocks)
  run(Plan.of(batch, event), blocks, seed, edit counts)
  prove every column in 0..n {
    batch.setup(column).count(event, blocks, seed, 0)
      == if event is :running { blocks * lanes } else { 0 }
  } by {
    decisions.all_begin_running(batch.setup(column), blocks, seed)
  }

  counts
}

// What the vector loop needs to know about each setting.
type Plan<n> {
  gaps: [u16; n],
  lifts: List<[u16; n]>,  // after each number of steps, the height of a decision that had no noise
  zone_starts: [u16; n],  // the heights at which a decision that was running is counted
  zone_sizes: [u16; n],
  batch: ProofOnly<Batch<n>>,
  event: ProofOnly<Event>,
}

fn Plan.of(batch: Batch<n>, event: Event) -> Plan<n> {
  claim result.is_right() and result.batch == batch and result.event == event

  var gaps = [u16(0); n], lift = [u16(0); n], zone_starts = [u16(0); n], zone_sizes = [u16(0); n]
  for column, threshold in batch.thresholds {
    gaps[column] = 2 * u16(threshold) - 1
    lift[column] = u16(threshold - 1 + batch.starts[column])
    (zone_starts[column], zone_sizes[column]) = match event {
      :chose(:left) => (gaps[column], u16(longest_step))
      :chose(:right) => (u16.wrap(-longest_step), u16(longest_step))
      :running => (u16(0), gaps[column])
    }
  }

  var lifts = List<[u16; n]>()
  lifts.reserve(batch.drifts.size)
  for step, row in batch.drifts {
    invariant lifts.size == step and are_lifts(batch, lift, step)

    lifts.push(lift)
    for column in 0..n { lift[column] = lift[column] +% u16.wrap(row[column]) }
  }

  Plan { gaps, lifts, zone_starts, zone_sizes, batch: proof_only(batch), event: proof_only(event) }
}

// The two sides' zones don't meet.
expect 2 * simulator.max_threshold + 2 * longest_step <= 1 << 16

// Asking whether any lane is still running costs about as much as two steps.
const steps_between_checks = 64

simd fn run<n>(plan: Plan<n>, blocks: Size, seed: u64, edit counts: Counts<n>) {
  require counts.limit() == plan.lifts.size
  proved require plan.is_right()
  claim plan.has_added(counts, old counts, blocks, seed)

  var rng = random.new(seed)
  for block in 0..blocks {
    invariant rng == noise.rng_after(random.new(seed), block)
    invariant plan.has_added(counts, old counts, block, seed)

    run_block(plan, rng.next(), edit counts)
  }
}

inline fn run_block<n>(plan: Plan<n>, seed: u64, edit counts: Counts<n>) {
  proved require plan.is_right() and counts.first + counts.rows.size == plan.lifts.size
  claim plan.has_added_block(counts, old counts, seed, plan.lifts.size)

  first = max(counts.first, 1)
  (early, late) = (plan.lifts[1..first], plan.lifts[first..])
  var walks = [u16(0); lanes], peaks = [[u16(0); lanes]; n], state = seed
  spec var steps = 0
  for at in 0..early.size by steps_between_checks {
    invariant steps == min(at, early.size) and plan.has_run(walks, peaks, state, seed, steps)

    for lift in early[at..min(at + steps_between_checks, early.size)] {
      spec before = (walks, peaks, state)
      add_noise(edit walks, edit state)
      raise_peaks(edit peaks, walks, lift)
      proof step_keeps_run(plan, before.0, before.1, before.2, walks, peaks, state, seed, steps)
      spec steps += 1
    }

    if not any_is_running(peaks, plan.gaps) {
      proof nothing_to_add(plan, walks, peaks, state, counts, seed, steps)
      return
    }
  }

  for at, lift in late {
    // The walks are the plain simulator's, and a peak is below its gap just if its decision runs.
    invariant plan.has_run(walks, peaks, state, seed, first - 1 + at)
    invariant plan.has_added_block(counts, old counts, seed, first + at)

    spec before = (walks, peaks, state)
    add_noise(edit walks, edit state)
    count_zones(plan, edit peaks, walks, lift, edit counts.rows[first - counts.first + at])
    proof step_keeps_run(
      plan,
      before.0,
      before.1,
      before.2,
      walks,
      peaks,
      state,
      seed,
      first - 1 + at,
    )
  }
}

inline fn add_noise(edit walks: [u16; lanes], edit state: u64) {
  claim has_added_noise(walks, state, old walks, old state)

  start = noise.next_start(edit state)
  draws = noise.pool[start..start + lanes]
  for lane in 0..lanes { walks[lane] = walks[lane] +% u16.wrap(draws[lane]) }
}

inline fn raise_peaks<n>(edit peaks: [[u16; lanes]; n], walks: [u16; lanes], lift: [u16; n]) {
  claim are_raised(peaks, old peaks, walks, lift)

  for column in 0..n {
    for lane in 0..lanes {
      peaks[column][lane] = max(peaks[column][lane], walks[lane] +% lift[column])
    }
  }
}

// Raises the peaks too, in the same pass.
inline fn count_zones<n>(
  plan: Plan<n>,
  edit peaks: [[u16; lanes]; n],
  walks: [u16; lanes],
  lift: [u16; n],
  edit row: [Int; n],
) {
  claim are_raised(peaks, old peaks, walks, lift)
  claim every column in 0..n {
    row[column] == (old row)[column] + plan.count_zone(column, old peaks, walks, lift, lanes)
  }

  for column in 0..n {
    var found = 0
    for lane in 0..lanes {
      invariant found == plan.count_zone(column, old peaks, walks, lift, lane)
      invariant every other in 0..n {
        every at in 0..lanes {
          peaks[other][at]
            == if other < column or other == column and at < lane {
              max((old peaks)[other][at], walks[at] +% lift[other])
            } else {
              (old peaks)[other][at]
            }
        }
      }

      height = walks[lane] +% lift[column]
      was_running = peaks[column][lane] < plan.gaps[column]
      is_in_zone = height -% plan.zone_starts[column] < plan.zone_sizes[column]
      found += Int(was_running & is_in_zone)
      peaks[column][lane] = max(peaks[column][lane], height)
    }

    row[column] += found
  }
}

inline fn any_is_running<n>(peaks: [[u16; lanes]; n], gaps: [u16; n]) -> Bool {
  claim result or every column in 0..n {
    every lane in 0..lanes { peaks[column][lane] >= gaps[column] }
  }

  var running: u16 = 0
  for column in 0..n {
    for lane in 0..lanes {
      running |= if peaks[column][lane] < gaps[column] { 1 } else { 0 }
    }
  }

  running != 0
}
