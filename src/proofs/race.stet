// What race.stet's heights mean, in the plain simulator's terms, and why each step keeps that true.
part of race

// What's simulated under each gaze, and the seed of their noise.
spec data Race { setups: List<Setup>, seed: u64 } where setups.size == 2

spec fn is_left(height: Int, gap: Int) -> Bool { gap <= height < (1 << 16) - longest_step }

spec fn is_right(height: Int, gap: Int) -> Bool {
  gap <= height and height >= (1 << 16) - longest_step
}

spec fn count_left(heights: [u16], gap: Int) -> Int {
  heights.count(height => is_left(height, gap))
}

spec fn count_right(heights: [u16], gap: Int) -> Int {
  heights.count(height => is_right(height, gap))
}

spec fn is_height(height: Int, setup: Setup, seed: u64, lane: Int, steps: Int) -> Bool {
  gap = 2 * setup.threshold - 1
  (height < gap) == setup.is_running(seed, lane, steps)
    and is_left(height, gap) == setup.has_chosen(:left, seed, lane, steps)
    and is_right(height, gap) == setup.has_chosen(:right, seed, lane, steps)
    and (height >= gap or height == setup.evidence(seed, lane, steps) + setup.threshold - 1)
}

spec fn Race.has_run(self, heights: [[u16; lanes]; 2], steps: Int) -> Bool {
  every which in 0..2 {
    every lane in 0..lanes {
      is_height(heights[which][lane], @setups[which], @seed, lane, steps)
    }
  }
}

// These are the drifts from the step `first` on, and none of the steps reaches the time limit.
spec fn Race.has_steps(
  self,
  drifts: [[Drift; stretch]; 2],
  gap: u16,
  first: Int,
  steps: Int,
) -> Bool {
  first >= 0 and steps <= stretch and every which in 0..2 {
    setup = @setups[which]
    0 < setup.threshold <= simulator.max_threshold
      and gap == 2 * setup.threshold - 1
      and first + steps < setup.limit()
      and every step in 0..steps { drifts[which][step] == setup.drifts[first + step] }
  }
}

// Where `advance` takes a lane in this many steps, if the generator starts in this state.
spec fn moved_height(
  height: u16,
  state: u64,
  drifts: [Drift],
  gap: u16,
  lane: Int,
  steps: Int,
) -> u16 {
  require steps <= drifts.size

  if steps <= 0 { return height }
  before = moved_height(height, state, drifts, gap, lane, steps - 1)
  if before >= gap { return before }
  u16.wrap(before + noise.draw_in(state, lane, steps - 1) + drifts[steps - 1])
}

spec fn have_moved(
  heights: [[u16; lanes]; 2],
  before: [[u16; lanes]; 2],
  state: u64,
  drifts: [[Drift; stretch]; 2],
  gap: u16,
  steps: Int,
) -> Bool {
  steps <= stretch and every which in 0..2 {
    every lane in 0..lanes {
      heights[which][lane]
        == moved_height(before[which][lane], state, drifts[which], gap, lane, steps)
    }
  }
}

proof fn noise_goes_on(seed: u64, first: Int, steps: Int) {
  require first >= 0, steps >= 0
  claim noise.state_after(noise.state_after(seed, first), steps)
    == noise.state_after(seed, first + steps)

  if steps > 0 { noise_goes_on(seed, first, steps - 1) }
}

proof fn step_keeps_height(height: u16, setup: Setup, seed: u64, lane: Int, step: Int) {
  require 0 < setup.threshold <= simulator.max_threshold
  require 0 <= step < setup.limit() - 1, is_height(height, setup, seed, lane, step)

  spec moved = u16.wrap(height + noise.draw_in(seed, lane, step) + setup.drifts[step])
  claim is_height(
    if height < 2 * setup.threshold - 1 { moved } else { height },
    setup,
    seed,
    lane,
    step + 1,
  )
}

proof fn stretch_keeps_height(
  race: Race,
  which: Int,
  height: u16,
  drifts: [[Drift; stretch]; 2],
  gap: u16,
  lane: Int,
  first: Int,
  steps: Int,
) {
  require 0 <= which < 2, steps >= 0, race.has_steps(drifts, gap, first, steps)

  spec setup = race.setups[which]
  spec state = noise.state_after(race.seed, first)

  require is_height(height, setup, race.seed, lane, first)

  claim is_height(
    moved_height(height, state, drifts[which], gap, lane, steps),
    setup,
    race.seed,
    lane,
    first + steps,
  )

  if steps > 0 {
    stretch_keeps_height(race, which, height, drifts, gap, lane, first, steps - 1)
    noise_goes_on(race.seed, first, steps - 1)
    step_keeps_height(
      moved_height(height, state, drifts[which], gap, lane, steps - 1),
      setup,
      race.seed,
      lane,
      first + steps - 1,
    )
  }
}

proof fn stretch_keeps_run(
  race: Race,
  heights: [[u16; lanes]; 2],
  before: [[u16; lanes]; 2],
  state: u64,
  drifts: [[Drift; stretch]; 2],
  gap: u16,
  first: Int,
  steps: Int,
) {
  require steps >= 0, race.has_steps(drifts, gap, first, steps), race.has_run(before, first)
  require state == noise.state_after(race.seed, first),
    have_moved(heights, before, state, drifts, gap, steps)
  claim race.has_run(heights, first + steps)
  claim noise.state_after(state, steps) == noise.state_after(race.seed, first + steps)

  noise_goes_on(race.seed, first, steps)
  prove every which in 0..2 {
    every lane in 0..lanes {
      is_height(heights[which][lane], race.setups[which], race.seed, lane, first + steps)
    }
  } by {
    stretch_keeps_height(race, which, before[which][lane], drifts, gap, lane, first, steps)
  }
}

proof fn stopped_height_stays(
  height: u16,
  setup: Setup,
  seed: u64,
  lane: Int,
  steps: Int,
  later: Int,
) {
  require steps <= later,
    is_height(height, setup, seed, lane, steps),
    height >= 2 * setup.threshold - 1
  decreases later - steps
  claim is_height(height, setup, seed, lane, later)

  if steps < later {
    stopped_height_stays(height, setup, seed, lane, steps, later - 1)
  }
}

proof fn heights_are_final(
  race: Race,
  heights: [[u16; lanes]; 2],
  gap: u16,
  which: Int,
  steps: Int,
) {
  require 0 <= which < 2, race.has_run(heights, steps)

  spec setup = race.setups[which]

  require gap == 2 * setup.threshold - 1

  spec last = max(setup.limit() - 1, 0)

  require steps == last or steps < last and every height in heights[which] { height >= gap }

  claim heights[which].count(height => height < gap) == setup.count_undecided(race.seed)
  claim count_left(heights[which], gap) == setup.count_chosen(:left, race.seed)
  claim count_right(heights[which], gap) == setup.count_chosen(:right, race.seed)

  prove every lane in 0..lanes {
    is_height(heights[which][lane], setup, race.seed, lane, last)
  } by {
    if steps < last {
      stopped_height_stays(heights[which][lane], setup, race.seed, lane, steps, last)
    }
  }

  heights_are_counted(heights[which], setup, race.seed, lanes)
}

proof fn heights_are_counted(heights: [u16], setup: Setup, seed: u64, until: Int) {
  spec gap = 2 * setup.threshold - 1
  spec last = setup.limit() - 1

  require 0 <= until <= heights.size
  require every lane in 0..until { is_height(heights[lane], setup, seed, lane, max(last, 0)) }

  claim heights[..until].count(height => height < gap)
    == range_list(0, until).count(lane => setup.is_undecided(seed, lane))
  claim count_left(heights[..until], gap)
    == range_list(0, until).count(lane => setup.has_chosen(:left, seed, lane, last))
  claim count_right(heights[..until], gap)
    == range_list(0, until).count(lane => setup.has_chosen(:right, seed, lane, last))

  if until > 0 { heights_are_counted(heights, setup, seed, until - 1) }
}
