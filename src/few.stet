// Simulates a trial under one or two settings, with each decision in a 16-bit lane. That's quicker
// than a sweep, whose tables only pay if many settings share them.
//
// A decision's *height* is how far its evidence is above the lowest value that lets it run on, and
// wraps around below 0. So it's running for as long as its *peak*, the greatest height that it has
// had, is less than the *gap* between the thresholds.
import random
import ./batch { Batch, Counts }
import ./noise
import ./simulator { Event, lanes, longest_step }

pub fn count<n>(batch: Batch<n>, event: Event, first: Size, blocks: Size, seed: u64) -> Counts<n> {
  require first < batch.drifts.size

  var counts = batch.initial_counts(event, first, blocks)
  run(Plan.of(batch, event), blocks, seed, edit counts)
  counts
}

// What the vector loop needs to know about each setting.
type Plan<n> {
  gaps: [u16; n],
  lifts: List<[u16; n]>,  // after each number of steps, the height of a decision that had no noise
  zone_starts: [u16; n],  // the heights at which a decision that was running is counted
  zone_sizes: [u16; n],
}

fn Plan.of(batch: Batch<n>, event: Event) -> Plan<n> {
  var gaps = [u16(0); n], lift = [u16(0); n], zone_starts = [u16(0); n], zone_sizes = [u16(0); n]
  for column, threshold in batch.thresholds {
    gaps[column] = 2 * u16(threshold) - 1
    lift[column] = u16(threshold) - 1
    (zone_starts[column], zone_sizes[column]) = match event {
      :chose(:left) => (gaps[column], u16(longest_step))
      :chose(:right) => (u16.wrap(-longest_step), u16(longest_step))
      :running => (u16(0), gaps[column])
    }
  }

  lifts = batch.drifts.map(row => {
    before = lift
    for column in 0..n { lift[column] = lift[column] +% u16.wrap(row[column]) }
    before
  })

  Plan { gaps, lifts, zone_starts, zone_sizes }
}

// The two sides' zones don't meet.
expect 2 * simulator.max_threshold + 2 * longest_step <= 1 << 16

// Asking whether any lane is still running costs about as much as two steps.
const steps_between_checks = 64

simd fn run<n>(plan: Plan<n>, blocks: Size, seed: u64, edit counts: Counts<n>) {
  require counts.limit() == plan.lifts.size

  first = max(counts.first, 1)
  (early, late) = (plan.lifts[1..first], plan.lifts[first..])
  var rng = random.new(seed)
  for _ in 0..blocks {
    var walks = [u16(0); lanes], peaks = [[u16(0); lanes]; n], state = rng.next(), is_over = false
    for at in 0..early.size by steps_between_checks {
      for lift in early[at..min(at + steps_between_checks, early.size)] {
        add_noise(edit walks, edit state)
        for column in 0..n {
          for lane in 0..lanes {
            peaks[column][lane] = max(peaks[column][lane], walks[lane] +% lift[column])
          }
        }
      }

      is_over = not any_is_running(peaks, plan.gaps)
      if is_over { break }
    }

    if is_over { continue }
    for at, lift in late {
      add_noise(edit walks, edit state)
      for column in 0..n {
        var found = 0
        for lane in 0..lanes {
          height = walks[lane] +% lift[column]
          was_running = peaks[column][lane] < plan.gaps[column]
          is_in_zone = height -% plan.zone_starts[column] < plan.zone_sizes[column]
          found += Int(was_running & is_in_zone)
          peaks[column][lane] = max(peaks[column][lane], height)
        }

        counts.rows[first - counts.first + at][column] += found
      }
    }
  }
}

inline fn add_noise(edit walks: [u16; lanes], edit state: u64) {
  start = noise.next_start(edit state)
  draws = noise.pool[start..start + lanes]
  for lane in 0..lanes { walks[lane] = walks[lane] +% u16.wrap(draws[lane]) }
}

inline fn any_is_running<n>(peaks: [[u16; lanes]; n], gaps: [u16; n]) -> Bool {
  var running: u16 = 0
  for column in 0..n {
    for lane in 0..lanes {
      running |= if peaks[column][lane] < gaps[column] { 1 } else { 0 }
    }
  }

  running != 0
}
