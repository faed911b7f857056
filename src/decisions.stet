// What a simulated decision does, for claims to use. It's the simulator of plain.tests: one setting
// and one decision at a time, in numbers that can't wrap. None of it is compiled.
import random
import ./noise
import ./simulator { Drift, Event, Side, lanes, longest_step }

// One setting's simulation of a trial. There's a drift for each step, up to the time limit.
pub spec data Setup { threshold: Int, start: Int, drifts: List<Drift> }
  where -threshold < start < threshold

pub spec fn Setup.limit(self) -> Int { @drifts.size }

// Where the drifts alone take the evidence in this many steps.
pub spec fn Setup.drifted(self, steps: Int) -> Int {
  if steps <= 0 { @start } else { @drifted(steps - 1) + (@drifts.get(steps - 1) else 0) }
}

// A decision is known by its block's seed and its lane.
pub spec fn Setup.evidence(self, seed: u64, lane: Int, steps: Int) -> Int {
  @drifted(steps) + noise.walk(seed, lane, steps)
}

// It hasn't reached either threshold in this many steps.
pub spec fn Setup.is_running(self, seed: u64, lane: Int, steps: Int) -> Bool {
  steps <= 0
    or @is_running(seed, lane, steps - 1)
      and -@threshold < @evidence(seed, lane, steps) < @threshold
}

// It first reaches a threshold after just this many steps, and that's before the time limit.
pub spec fn Setup.chooses(self, side: Side, seed: u64, lane: Int, steps: Int) -> Bool {
  0 < steps < @limit() and @is_running(seed, lane, steps - 1) and match side {
    :left => @evidence(seed, lane, steps) >= @threshold
    :right => @evidence(seed, lane, steps) <= -@threshold
  }
}

// It has made that choice at some time in this many steps.
pub spec fn Setup.has_chosen(self, side: Side, seed: u64, lane: Int, steps: Int) -> Bool {
  steps > 0 and (@has_chosen(side, seed, lane, steps - 1) or @chooses(side, seed, lane, steps))
}

// It goes on to the step that reaches the time limit.
pub spec fn Setup.is_undecided(self, seed: u64, lane: Int) -> Bool {
  @is_running(seed, lane, @limit() - 1)
}

pub spec fn Setup.has_event(self, event: Event, seed: u64, lane: Int, steps: Int) -> Bool {
  match event {
    :chose(side) => @chooses(side, seed, lane, steps)
    :running => @is_running(seed, lane, steps)
  }
}

// How many of one block's decisions have the event after just this many steps.
pub spec fn Setup.count_block(self, event: Event, seed: u64, steps: Int) -> Int {
  range_list(0, lanes).count(lane => @has_event(event, seed, lane, steps))
}

// How many of one block's decisions choose this side at any time.
pub spec fn Setup.count_chosen(self, side: Side, seed: u64) -> Int {
  range_list(0, lanes).count(lane => @has_chosen(side, seed, lane, @limit() - 1))
}

pub spec fn Setup.count_undecided(self, seed: u64) -> Int {
  range_list(0, lanes).count(lane => @is_undecided(seed, lane))
}

// Each block of a simulation has a seed of its own.
pub spec fn block_seed(seed: u64, block: Int) -> u64 { noise.seed_at(random.new(seed), block) }

// The same count for a whole simulation.
pub spec fn Setup.count(self, event: Event, blocks: Int, seed: u64, steps: Int) -> Int {
  if blocks <= 0 { return 0 }
  @count(event, blocks - 1, seed, steps) + @count_block(event, block_seed(seed, blocks - 1), steps)
}

// How many choices of either side are made in fewer than this many steps.
pub spec fn Setup.count_choices(self, blocks: Int, seed: u64, steps: Int) -> Int {
  if steps <= 0 { return 0 }
  @count_choices(blocks, seed, steps - 1)
    + @count(:chose(:left), blocks, seed, steps - 1)
    + @count(:chose(:right), blocks, seed, steps - 1)
}

// Rule 3. A decision that reaches the time limit has no choice at any time, however it leans.
pub proof fn undecided_has_no_choice(setup: Setup, side: Side, seed: u64, lane: Int, steps: Int) {
  require setup.is_undecided(seed, lane)
  claim not setup.chooses(side, seed, lane, steps)

  if 0 < steps < setup.limit() { stays_stopped(setup, seed, lane, steps, setup.limit() - 1) }
}

// Rule 4, for one decision. It has chosen left, has chosen right or is running, and only one.
pub proof fn has_one_fate(setup: Setup, seed: u64, lane: Int, steps: Int) {
  require setup.threshold > 0, steps < setup.limit()
  claim Int(setup.has_chosen(:left, seed, lane, steps))
      + Int(setup.has_chosen(:right, seed, lane, steps))
      + Int(setup.is_running(seed, lane, steps))
    == 1

  if steps > 0 { has_one_fate(setup, seed, lane, steps - 1) }
}

// Rule 4, for the counts. After any step, the choices so far and the decisions that are still
// running make up all that were begun. After the last step, those that are running are undecided.
pub proof fn each_is_counted_once(setup: Setup, blocks: Int, seed: u64, steps: Int) {
  require setup.threshold > 0, blocks >= 0, 0 <= steps < setup.limit()
  claim setup.count_choices(blocks, seed, steps + 1) + setup.count(:running, blocks, seed, steps)
    == blocks * lanes

  if steps == 0 {
    all_begin_running(setup, blocks, seed)
  } else {
    each_is_counted_once(setup, blocks, seed, steps - 1)
    step_loses_none(setup, blocks, seed, steps)
  }
}

pub proof fn all_begin_running(setup: Setup, blocks: Int, seed: u64) {
  require blocks >= 0
  claim setup.count(:running, blocks, seed, 0) == blocks * lanes
  claim every side: Side { setup.count(:chose(side), blocks, seed, 0) == 0 }

  if blocks > 0 { all_begin_running(setup, blocks - 1, seed) }
}

proof fn step_loses_none(setup: Setup, blocks: Int, seed: u64, steps: Int) {
  require setup.threshold > 0, 0 < steps < setup.limit()
  claim setup.count(:running, blocks, seed, steps - 1)
    == setup.count(:running, blocks, seed, steps)
      + setup.count(:chose(:left), blocks, seed, steps)
      + setup.count(:chose(:right), blocks, seed, steps)

  if blocks > 0 {
    step_loses_none(setup, blocks - 1, seed, steps)
    step_loses_no_lane(setup, block_seed(seed, blocks - 1), steps, lanes)
  }
}

proof fn step_loses_no_lane(setup: Setup, seed: u64, steps: Int, n: Int) {
  require setup.threshold > 0, 0 < steps < setup.limit(), n >= 0
  claim range_list(0, n).count(lane => setup.has_event(:running, seed, lane, steps - 1))
    == range_list(0, n).count(lane => setup.has_event(:running, seed, lane, steps))
      + range_list(0, n).count(lane => setup.has_event(:chose(:left), seed, lane, steps))
      + range_list(0, n).count(lane => setup.has_event(:chose(:right), seed, lane, steps))

  if n > 0 { step_loses_no_lane(setup, seed, steps, n - 1) }
}

pub proof fn stays_stopped(setup: Setup, seed: u64, lane: Int, steps: Int, later: Int) {
  require steps <= later
  decreases later - steps
  claim setup.is_running(seed, lane, steps) or not setup.is_running(seed, lane, later)

  if steps < later { stays_stopped(setup, seed, lane, steps, later - 1) }
}

// A decision that's running is between the thresholds, and its next step can only take it so far.
pub proof fn step_is_short(setup: Setup, seed: u64, lane: Int, steps: Int) {
  require setup.threshold > 0, steps > 0
  claim if setup.is_running(seed, lane, steps - 1) {
    setup.evidence(seed, lane, steps).abs() < setup.threshold + longest_step
  }
}

// Once all of a block's decisions have stopped, there's nothing more to count.
pub proof fn stopped_block_adds_nothing(setup: Setup, event: Event, seed: u64, steps: Int) {
  require every lane in 0..lanes { not setup.is_running(seed, lane, steps) }
  claim every later in steps + 1..setup.limit() { setup.count_block(event, seed, later) == 0 } by {
    prove every lane in 0..lanes { not setup.has_event(event, seed, lane, later) } by {
      stays_stopped(setup, seed, lane, steps, later - 1)
    }
  }
}
