// Estimates how much looking at a snack adds to its chance of being chosen, by an experiment on the
// fitted model. The participant's own pairs of snacks are offered again, once with even looking and
// once with three quarters of it going to one of them, the target.
import parallel
import random
import ./decisions { block_seed }
import ./fitting { Fit }
import ./likelihood { Simulation }
import ./model { Settings, step_ms }
import ./noise
import ./race { Endings, Gaze }
import ./simulator { Side, Steps, lanes }
import ./stays { Stays }
import ./trial { Ratings, Trial }

// What became of the target in a number of simulated decisions.
pub data Outcomes { chosen: Int = 0, passed_over: Int = 0, undecided: Int = 0 }

pub fn Outcomes.total(self) -> Int { @chosen + @passed_over + @undecided }

// An undecided simulation counts against the chance. It's neither left out nor shared.
pub fn Outcomes.chance(self) -> F64 { F64(@chosen) / F64(@total()) }

fn Outcomes.of(endings: Endings, target: Side) -> Outcomes {
  // The undecided are given to neither snack, and nothing is lost.
  claim result.undecided == endings.undecided
  claim result.chosen + result.passed_over + result.undecided
    == endings.left + endings.right + endings.undecided

  Outcomes {
    chosen: endings.chose(target),
    passed_over: endings.chose(target.other()),
    undecided: endings.undecided,
  }
}

fn Outcomes.add(edit self, more: Outcomes) {
  @chosen += more.chosen
  @passed_over += more.passed_over
  @undecided += more.undecided
}

pub data Sway { even: Outcomes = Outcomes {}, favored: Outcomes = Outcomes {} }

fn Sway.add(edit self, more: Sway) {
  claim every looking: Looking {
    every outcome: Outcome {
      @count(looking, outcome) == (old self).count(looking, outcome) + more.count(looking, outcome)
    }
  }

  @even.add(more.even)
  @favored.add(more.favored)
}

// Returns what the extra looking adds to the target's chance, in percentage points.
pub fn Sway.points(self) -> F64 { 100.0 * (@favored.chance() - @even.chance()) }

pub fn estimate(fit: Fit, trials: [Trial], simulation: Simulation) -> Sway {
  require trials.size > 0

  // Each count is the sum of `run_block`'s, over all the trials and blocks.
  claim every looking: Looking {
    every outcome: Outcome {
      result.count(looking, outcome) == Experiment.of(fit, trials, simulation)
        .count_trials(trials, trials.size, looking, outcome)
    }
  }

  // No decision is lost or counted twice.
  claim every looking: Looking {
    result.count_all(looking) == trials.size * simulation.blocks.round_up(blocks_per_round) * lanes
  }

  experiment = Experiment.of(fit, trials, simulation)
  parts = parallel.filled_by(trials.size, index => experiment.offer(trials[index].ratings, index))

  var sway = Sway {}
  for done, part in parts {
    invariant every looking: Looking {
      sway.count_all(looking) == done * experiment.blocks * lanes and every outcome: Outcome {
        sway.count(looking, outcome) == experiment.count_trials(trials, done, looking, outcome)
      }
    }

    sway.add(part)
  }

  sway
}

type Experiment { settings: Settings, stays: Stays, limit: Steps, blocks: Size, seed: u64 }

fn Experiment.of(fit: Fit, trials: [Trial], simulation: Simulation) -> Experiment {
  claim identical(result.settings, fit.settings)
    and result.blocks == simulation.blocks.round_up(blocks_per_round)

  // A decision can choose after just those steps whose response comes before the time limit.
  claim every steps: Size {
    (steps < result.limit) == (steps * step_ms + fit.delay < simulation.time_limit)
  }

  Experiment {
    settings: fit.settings,
    stays: Stays(trials, simulation.time_limit),
    limit: max(simulation.time_limit - fit.delay, 0).ceil_div(step_ms),
    blocks: simulation.blocks.round_up(blocks_per_round),
    seed: simulation.seed,
  }
}

// Offers the pair of snacks of the trial with this index.
fn Experiment.offer(self, ratings: Ratings, index: Int) -> Sway {
  claim @is_sum(result, ratings, index, @blocks)

  var rng = random.stream(@seed, index), sway = Sway {}
  for block in 0..@blocks {
    invariant rng == noise.rng_after(random.stream(@seed, index), 2 * block)

    // The sums have each of the blocks so far once.
    invariant @is_sum(sway, ratings, index, block)

    glance_seed = rng.next()
    noise_seed = rng.next()
    more = @run_block(ratings, block, glance_seed, noise_seed)
    prove glance_seed == noise.seed_at(random.stream(@seed, index), 2 * block)
    prove noise_seed == noise.seed_at(random.stream(@seed, index), 2 * block + 1)
    prove @known_block(ratings, block, glance_seed, noise_seed) == more
    sway.add(more)
  }

  sway
}

// Both kinds of looking get the same noise, so whatever differs between them is due to gaze.
fn Experiment.run_block(self, ratings: Ratings, block: Size, glance_seed: u64, seed: u64) -> Sway {
  // These are the plain simulator's counts, with the target's choices as `chosen`.
  claim every looking: Looking {
    setup = @gaze(looking, block, glance_seed).setup(@settings, ratings, @limit)
    (target, other): (Side, Side) = if target_in(block) is :left {
      (:left, :right)
    } else {
      (:right, :left)
    }

    result.count(looking, :chosen) == setup.count_chosen(target, block_seed(seed, 0))
      and result.count(looking, :passed_over) == setup.count_chosen(other, block_seed(seed, 0))
      and result.count(looking, :undecided) == setup.count_undecided(block_seed(seed, 0))
  }

  claim every looking: Looking { result.count_all(looking) == lanes }

  gazes = [@gaze(:even, block, glance_seed), @gaze(:favored, block, glance_seed)]
  [even, favored] = race.run(@settings, ratings, gazes, @limit, seed)
  target = target_in(block)
  Sway { even: Outcomes.of(even, target), favored: Outcomes.of(favored, target) }
}

// This many blocks make a balanced round: each snack is the target in four.
const blocks_per_round = 8

fn target_in(block: Size) -> Side { Side.all[block / 4 % 2] }

fn Looking.first_look_in(self, block: Size) -> Side {
  if block % 4 < @at_target { target_in(block) } else { target_in(block).other() }
}

// Each snack is the target equally often, and then has its share of the first looks.
pub proof fn rounds_are_balanced(round: u32, target: Side) {
  spec start = Int(round) * blocks_per_round
  claim [0, 1, 2, 3, 4, 5, 6, 7].count(at => target_in(start + at) == target) == 4
  claim every looking: Looking {
    [0, 1, 2, 3, 4, 5, 6, 7].count(
      at => target_in(start + at) == target and looking.first_look_in(start + at) == target
    ) == if looking is :even { 2 } else { 3 }
  }
}

// A decision begins at a random moment of the looking, so that the target has its share at every
// moment, however few glances the decision takes.
fn Experiment.gaze(self, looking: Looking, block: Size, seed: u64) -> Gaze {
  var rng = random.new(seed)
  rest = @stays.draw_rest(edit rng)
  halves = looking.halves(target_in(block))
  Gaze(@stays.lengths, halves, looking.first_look_in(block), rest, rng.next())
}

// The experiment's sums, for claims to use.

spec type Outcome = chosen | passed_over | undecided

spec fn Sway.count(self, looking: Looking, outcome: Outcome) -> Int {
  outcomes = if looking is :even { @even } else { @favored }
  match outcome {
    :chosen => outcomes.chosen
    :passed_over => outcomes.passed_over
    :undecided => outcomes.undecided
  }
}

spec fn Sway.count_all(self, looking: Looking) -> Int {
  @count(looking, :chosen) + @count(looking, :passed_over) + @count(looking, :undecided)
}

// To a proof, this is none if the call would panic.
fn Experiment.known_block(
  self,
  ratings: Ratings,
  block: Size,
  glance_seed: u64,
  seed: u64,
) -> Sway? {
  @run_block(ratings, block, glance_seed, seed)
}

spec fn Experiment.count_blocks(
  self,
  ratings: Ratings,
  index: Int,
  blocks: Size,
  looking: Looking,
  outcome: Outcome,
) -> Int {
  if blocks == 0 { return 0 }
  rng = random.stream(@seed, index)
  last = @known_block(
    ratings,
    blocks - 1,
    noise.seed_at(rng, 2 * blocks - 2),
    noise.seed_at(rng, 2 * blocks - 1),
  ) else Sway {}
  @count_blocks(ratings, index, blocks - 1, looking, outcome) + last.count(looking, outcome)
}

spec fn Experiment.count_trials(
  self,
  trials: [Trial],
  until: Size,
  looking: Looking,
  outcome: Outcome,
) -> Int {
  require until <= trials.size

  if until == 0 { return 0 }
  @count_trials(trials, until - 1, looking, outcome)
    + @count_blocks(trials[until - 1].ratings, until - 1, @blocks, looking, outcome)
}

spec fn Experiment.is_sum(self, sway: Sway, ratings: Ratings, index: Int, blocks: Size) -> Bool {
  every looking: Looking {
    sway.count_all(looking) == blocks * lanes and every outcome: Outcome {
      sway.count(looking, outcome) == @count_blocks(ratings, index, blocks, looking, outcome)
    }
  }
}

// How long glances last, in halves of the participant's own.
table Looking | at_target: Int | at_other: Int {
  even        | 2              | 2
  favored     | 3              | 1
}

// Returns those for the left snack and the right one.
fn Looking.halves(self, target: Side) -> [Int; 2] {
  // In the long run, the target's share of the looking is a half, or three quarters.
  claim 4 * result[Int(target)] == (result[0] + result[1]) * if self is :even { 2 } else { 3 }

  if target is :left { [@at_target, @at_other] } else { [@at_other, @at_target] }
}
