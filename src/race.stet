// Runs a block of decisions to their ends, under two patterns of gaze that get the same noise. Only
// the choices are kept, and not their times.
//
// The time limit is usually far off, so the glances and the drifts are made a *stretch* of steps at
// a time, for as long as any decision is running.
part proofs/race

import random
import ./decisions { Setup, block_seed }
import ./model { Pulls, Settings, step_ms }
import ./noise
import ./simulator { Drift, Side, Steps, lanes, longest_step, max_steps }
import ./trial { Glance, Ratings }

// Glances that go back and forth without end, with lengths that are drawn from `lengths`.
pub type Gaze {
  lengths: [Int],
  halves: [Int; 2],  // how long glances at each side last, in halves of the length that's drawn
  rng: random.Rng,
  glance: Glance,
}

// The first glance is given, with its length before `halves` is applied.
pub fn Gaze.new(lengths: [Int], halves: [Int; 2], first: Side, length: Int, seed: u64) -> Gaze {
  from lengths

  Gaze { lengths, halves, rng: random.new(seed), glance: glance_at(first, 0, length, halves) }
}

fn Gaze.move_on(edit self) {
  length = @rng.choice(@lengths) else panic("every trial has a glance")
  @glance = glance_at(@glance.side.other(), @glance.end, length, @halves)
}

fn glance_at(side: Side, start: Int, length: Int, halves: [Int; 2]) -> Glance {
  Glance { side, start, end: start + (length * halves[Int(side)]).ceil_div(2) }
}

// How a block's decisions ended.
pub data Endings { left: Int, right: Int, undecided: Int }

pub fn Endings.chose(self, side: Side) -> Int {
  if side is :left { @left } else { @right }
}

const stretch = 64

// The drifts' running total at the start of a stretch, and after each of its steps.
type Totals = [F64; stretch + 1]

// A gaze and its drifts' totals, once this many stretches have been made.
spec fn Gaze.after(self, pulls: Pulls, stretches: Int) -> (Gaze, Totals) {
  require stretches * stretch < max_steps + stretch

  if stretches <= 0 { return (self, [0.0; stretch + 1]) }
  before = @after(pulls, stretches - 1)
  added_up(before.0, pulls, (stretches - 1) * stretch, before.1) else before
}

// A spec function can't call `add_up` itself, since that edits its arguments. To a proof, this
// is none if the call would panic.
fn added_up(take gaze: Gaze, pulls: Pulls, first: Steps, take totals: Totals) -> (Gaze, Totals)? {
  gaze.add_up(pulls, first, edit totals)
  (gaze, totals)
}

spec fn Gaze.drift_at(self, pulls: Pulls, step: Int) -> Drift {
  require 0 <= step < max_steps

  totals = @after(pulls, step / stretch + 1).1
  drifts_between(totals)[step % stretch]
}

spec fn Gaze.drifts(self, pulls: Pulls, limit: Steps) -> List<Drift> {
  range_list(0, limit).map(step => @drift_at(pulls, step))
}

// What's simulated under a gaze. That these drifts are the model's is only tested.
pub spec fn Gaze.setup(self, settings: Settings, ratings: Ratings, limit: Steps) -> Setup {
  Setup {
    threshold: settings.threshold(),
    start: settings.start(),
    drifts: @drifts(settings.pulls(ratings), limit),
  }
}

pub spec fn Endings.are_plain(self, setup: Setup, seed: u64) -> Bool {
  @left == setup.count_chosen(:left, seed)
    and @right == setup.count_chosen(:right, seed)
    and @undecided == setup.count_undecided(seed)
}

// Returns the endings under each gaze. As in few.stet, a lane holds its evidence as a height, which
// wraps around below 0. One that has stopped keeps its height while the others go on.
pub fn run(
  settings: Settings,
  ratings: Ratings,
  take gazes: [Gaze; 2],
  limit: Steps,
  seed: u64,
) -> [Endings; 2] {
  claim every found in result { found.left + found.right + found.undecided == lanes }
  claim every which in 0..2 {
    result[which].are_plain((old gazes)[which].setup(settings, ratings, limit), block_seed(seed, 0))
  }

  pulls = settings.pulls(ratings)
  threshold = u16(settings.threshold())
  gap = 2 * threshold - 1
  start = settings.start()
  var heights = [[u16(Int(threshold) - 1 + start); lanes]; 2]
  var totals: [Totals; 2] = [[0.0; stretch + 1]; 2]
  var rng = random.new(seed), state = rng.next()

  // A choice in the step that reaches the time limit would be too late, so that one isn't taken.
  steps = max(limit - 1, 0)
  spec begun = gazes
  spec race = Race {
    setups: [
      Setup { threshold, start, drifts: gazes[0].drifts(pulls, limit) },
      Setup { threshold, start, drifts: gazes[1].drifts(pulls, limit) },
    ],
    seed: state,
  }

  spec var done = 0
  for first in 0..steps by stretch {
    invariant first % stretch == 0 and done == min(first, steps)

    // Each height says whether its decision is running, has chosen left or has chosen right.
    invariant race.has_run(heights, done) and state == noise.state_after(race.seed, done)
    invariant every which in 0..2 {
      identical((gazes[which], totals[which]), begun[which].after(pulls, first / stretch))
    }

    for which, edit gaze in gazes { gaze.add_up(pulls, first, edit totals[which]) }
    prove identical((gazes[0], totals[0]), begun[0].after(pulls, first / stretch + 1))
    prove identical((gazes[1], totals[1]), begun[1].after(pulls, first / stretch + 1))
    drifts = [drifts_between(totals[0]), drifts_between(totals[1])]
    taken = min(stretch, steps - first)
    spec (before, was) = (heights, state)
    is_running = advance(edit heights, edit state, drifts, taken, gap)
    proof stretch_keeps_run(race, heights, before, was, drifts, gap, first, taken)
    spec done += taken
    if not is_running { break }
  }

  proof heights_are_final(race, heights, gap, 0, done)
  proof heights_are_final(race, heights, gap, 1, done)

  found = [endings(heights[0], gap), endings(heights[1], gap)]
  prove every which in 0..2 { found[which].are_plain(race.setups[which], race.seed) }
  found
}

// Takes some steps, and returns whether any lane is still running.
simd fn advance(
  edit saved: [[u16; lanes]; 2],
  edit state: u64,
  drifts: [[Drift; stretch]; 2],
  steps: Size,
  gap: u16,
) -> Bool {
  require steps <= stretch
  claim state == noise.state_after(old state, steps)
  claim have_moved(saved, old saved, old state, drifts, gap, steps)
  claim result or every which in 0..2 {
    every height in saved[which] { height >= gap }
  }

  var heights = [[u16(0); lanes]; 2]
  copy_lanes(edit heights, saved)
  for step in 0..steps {
    invariant state == noise.state_after(old state, step)
    invariant have_moved(heights, saved, old state, drifts, gap, step)

    start = noise.next_start(edit state)
    draws = noise.pool[start..start + lanes]
    prove every lane in 0..lanes { draws[lane] == noise.draw_in(old state, lane, step) }
    for which in 0..2 {
      move_lanes(edit heights[which], draws, drifts[which][step], gap)
    }
  }

  is_running = any_is_running(heights, gap)
  copy_lanes(edit saved, heights)
  is_running
}

// Copying lane by lane keeps the heights in registers, where a whole copy would be edited in place.
inline fn copy_lanes(edit to: [[u16; lanes]; 2], from: [[u16; lanes]; 2]) {
  claim every which in 0..2 {
    every lane in 0..lanes { to[which][lane] == from[which][lane] }
  }

  for which in 0..2 {
    for lane in 0..lanes { to[which][lane] = from[which][lane] }
  }
}

inline fn move_lanes(edit heights: [u16; lanes], draws: [i16], drift: Drift, gap: u16) {
  claim every lane, height in old heights {
    heights[lane] == if height < gap { u16.wrap(Int(height) + draws[lane] + drift) } else { height }
  }

  for lane in 0..lanes {
    height = heights[lane]
    moved = height +% u16.wrap(draws[lane] +% drift)
    heights[lane] = if height < gap { moved } else { height }
  }
}

inline fn any_is_running(heights: [[u16; lanes]; 2], gap: u16) -> Bool {
  claim result or every lane in 0..lanes { heights[0][lane] >= gap and heights[1][lane] >= gap }

  var running: u16 = 0
  for lane in 0..lanes {
    running |= if min(heights[0][lane], heights[1][lane]) < gap { 1 } else { 0 }
  }

  running != 0
}

// Moves the drifts' running totals on to the stretch that starts at the step `first`.
fn Gaze.add_up(edit self, pulls: Pulls, first: Steps, edit totals: Totals) {
  var total = totals[stretch], done = 0
  totals[0] = total
  loop {
    // The glance has begun, and these steps are wholly within it.
    steady = pulls.without_gaze + pulls.gains_per_ms[Int(@glance.side)] * F64(step_ms)
    until = min(@glance.end / step_ms - first, stretch)
    for step in done..until {
      total += steady
      totals[step + 1] = total
    }

    if until == stretch { return }
    total += @drift_in(first + until, pulls)
    done = until + 1
    totals[done] = total
  }
}

// Returns the drift in a step in which the glance ends, and moves on to the last one in that step.
fn Gaze.drift_in(edit self, step: Int, pulls: Pulls) -> F64 {
  var drift = pulls.without_gaze
  loop {
    drift += pulls.gains_per_ms[Int(@glance.side)] * F64(model.overlap_ms(@glance, step))
    if @glance.end >= (step + 1) * step_ms { return drift }
    @move_on()
  }
}

simd fn drifts_between(totals: Totals) -> [Drift; stretch] {
  var due = [0.0; stretch + 1], drifts = [Drift(0); stretch]
  due[0] = model.whole_units(totals[0])
  for step in 0..stretch { due[step + 1] = model.whole_units(totals[step + 1]) }
  for step in 0..stretch { drifts[step] = model.drift_between(due[step], due[step + 1]) }
  drifts
}

simd fn endings(heights: [u16; lanes], gap: u16) -> Endings {
  // Each decision is counted once, and one that's still running is undecided, however it leans.
  claim result.left + result.right + result.undecided == lanes
  claim result.undecided == heights.count(height => height < gap)
  claim result.left == count_left(heights, gap) and result.right == count_right(heights, gap)

  var left = 0, right = 0, undecided = 0
  for lane, height in heights {
    invariant left + right + undecided == lane

    undecided += Int(height < gap)
    left += Int(gap <= height < (1 << 16) - longest_step)
    right += Int(gap <= height and height >= (1 << 16) - longest_step)
  }

  Endings { left, right, undecided }
}
