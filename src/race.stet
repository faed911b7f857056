// Runs a block of decisions to their ends, under two patterns of gaze that get the same noise. Only
// the choices are kept, and not their times.
//
// The time limit is usually far off, so the glances and the drifts are made a *stretch* of steps at
// a time, for as long as any decision is running.
import random
import ./model { Pulls, Settings, step_ms }
import ./noise
import ./simulator { Drift, Side, Steps, lanes, longest_step }
import ./trial { Glance, Ratings }

// Glances that go back and forth without end, with lengths that are drawn from `lengths`.
pub type Gaze {
  lengths: [Int],
  halves: [Int; 2],  // how long glances at each side last, in halves of the length that's drawn
  rng: random.Rng,
  glance: Glance,
}

pub fn Gaze.new(lengths: [Int], halves: [Int; 2], first: Side, seed: u64) -> Gaze {
  var rng = random.new(seed)
  glance = draw_glance(lengths, halves, first, 0, edit rng)
  Gaze { lengths, halves, rng, glance }
}

fn Gaze.move_on(edit self) {
  @glance = draw_glance(@lengths, @halves, @glance.side.other(), @glance.end, edit @rng)
}

fn draw_glance(
  lengths: [Int],
  halves: [Int; 2],
  side: Side,
  start: Int,
  edit rng: random.Rng,
) -> Glance {
  length = rng.choice(lengths) else panic("every trial has a glance")
  Glance { side, start, end: start + (length * halves[Int(side)]).ceil_div(2) }
}

// How a block's decisions ended.
pub data Endings { left: Int, right: Int, undecided: Int }

pub fn Endings.chose(self, side: Side) -> Int {
  if side is :left { @left } else { @right }
}

const stretch = 64

// The drifts' running total at the start of a stretch, and after each of its steps.
type Totals = [F64; stretch + 1]

// Returns the endings under each gaze. As in few.stet, a lane holds its evidence as a height, which
// wraps around below 0. One that has stopped keeps its height while the others go on.
pub fn run(
  settings: Settings,
  ratings: Ratings,
  take gazes: [Gaze; 2],
  limit: Steps,
  seed: u64,
) -> [Endings; 2] {
  claim every found in result { found.left + found.right + found.undecided == lanes }

  pulls = settings.pulls(ratings)
  threshold = u16(settings.threshold())
  gap = 2 * threshold - 1
  var heights = [[threshold - 1; lanes]; 2], totals: [Totals; 2] = [[0.0; stretch + 1]; 2]
  var rng = random.new(seed), state = rng.next()

  // A choice in the step that reaches the time limit would be too late, so that one isn't taken.
  steps = max(limit - 1, 0)
  for first in 0..steps by stretch {
    for which, edit gaze in gazes { gaze.add_up(pulls, first, edit totals[which]) }
    drifts = [drifts_between(totals[0]), drifts_between(totals[1])]
    if not advance(edit heights, edit state, drifts, min(stretch, steps - first), gap) { break }
  }

  [endings(heights[0], gap), endings(heights[1], gap)]
}

// Takes some steps, and returns whether any lane is still running.
simd fn advance(
  edit saved: [[u16; lanes]; 2],
  edit state: u64,
  drifts: [[Drift; stretch]; 2],
  steps: Size,
  gap: u16,
) -> Bool {
  require steps <= stretch

  // Copying lane by lane keeps these in registers, where a whole copy would be edited in place.
  var heights = [[u16(0); lanes]; 2]
  for which in 0..2 {
    for lane in 0..lanes { heights[which][lane] = saved[which][lane] }
  }

  for step in 0..steps {
    start = noise.next_start(edit state)
    draws = noise.pool[start..start + lanes]
    for which in 0..2 {
      for lane in 0..lanes {
        height = heights[which][lane]
        moved = height +% u16.wrap(draws[lane] +% drifts[which][step])
        heights[which][lane] = if height < gap { moved } else { height }
      }
    }
  }

  var running: u16 = 0
  for lane in 0..lanes {
    running |= if min(heights[0][lane], heights[1][lane]) < gap { 1 } else { 0 }
  }

  for which in 0..2 {
    for lane in 0..lanes { saved[which][lane] = heights[which][lane] }
  }

  running != 0
}

// Moves the drifts' running totals on to the stretch that starts at the step `first`.
fn Gaze.add_up(edit self, pulls: Pulls, first: Steps, edit totals: Totals) {
  var total = totals[stretch], done = 0
  totals[0] = total
  loop {
    // The glance has begun, and these steps are wholly within it.
    steady = pulls.without_gaze + pulls.gains_per_ms[Int(@glance.side)] * F64(step_ms)
    until = min(@glance.end / step_ms - first, stretch)
    for step in done..until {
      total += steady
      totals[step + 1] = total
    }

    if until == stretch { return }
    total += @drift_in(first + until, pulls)
    done = until + 1
    totals[done] = total
  }
}

// Returns the drift in a step in which the glance ends, and moves on to the last one in that step.
fn Gaze.drift_in(edit self, step: Int, pulls: Pulls) -> F64 {
  var drift = pulls.without_gaze
  loop {
    drift += pulls.gains_per_ms[Int(@glance.side)] * F64(model.overlap_ms(@glance, step))
    if @glance.end >= (step + 1) * step_ms { return drift }
    @move_on()
  }
}

simd fn drifts_between(totals: Totals) -> [Drift; stretch] {
  var due = [0.0; stretch + 1], drifts = [Drift(0); stretch]
  due[0] = model.whole_units(totals[0])
  for step in 0..stretch { due[step + 1] = model.whole_units(totals[step + 1]) }
  for step in 0..stretch { drifts[step] = model.drift_between(due[step], due[step + 1]) }
  drifts
}

simd fn endings(heights: [u16; lanes], gap: u16) -> Endings {
  // Each decision is counted once, and one that's still running is undecided, however it leans.
  claim result.left + result.right + result.undecided == lanes
  claim result.undecided == heights.count(height => height < gap)

  var left = 0, right = 0, undecided = 0
  for lane, height in heights {
    invariant left + right + undecided == lane

    undecided += Int(height < gap)
    left += Int(gap <= height < (1 << 16) - longest_step)
    right += Int(gap <= height and height >= (1 << 16) - longest_step)
  }

  Endings { left, right, undecided }
}
