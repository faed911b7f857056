// Estimates how much looking at a snack adds to its chance of being chosen, by an experiment on the
// fitted model. The participant's own pairs of snacks are offered again, once with even looking and
// once with three quarters of it going to one of them, the target.
import parallel
import random
import ./fitting { Fit }
import ./likelihood { Simulation }
import ./model { step_ms }
import ./simulator { Side, Tally }
import ./trial { Glance, Trial }

// What became of the target in a number of simulated decisions.
pub data Outcomes { chosen: Int = 0, passed_over: Int = 0, undecided: Int = 0 }

pub fn Outcomes.total(self) -> Int { @chosen + @passed_over + @undecided }

// An undecided simulation counts against the chance. It's neither left out nor shared.
pub fn Outcomes.chance(self) -> F64 { F64(@chosen) / F64(@total()) }

fn Outcomes.of(tally: Tally, target: Side) -> Outcomes {
  // The undecided are given to neither snack, and nothing is lost.
  claim result.undecided == tally.undecided() and result.total() == tally.total

  Outcomes {
    chosen: tally.chose(target),
    passed_over: tally.chose(target.other()),
    undecided: tally.undecided(),
  }
}

fn sum(parts: [Outcomes]) -> Outcomes {
  Outcomes {
    chosen: parts.sum(part => part.chosen),
    passed_over: parts.sum(part => part.passed_over),
    undecided: parts.sum(part => part.undecided),
  }
}

pub data Sway { even: Outcomes, favored: Outcomes }

// Returns what the extra looking adds to the target's chance, in percentage points.
pub fn Sway.points(self) -> F64 { 100.0 * (@favored.chance() - @even.chance()) }

pub fn estimate(fit: Fit, trials: [Trial], simulation: Simulation) -> Sway {
  require trials.size > 0

  lengths = glance_lengths(trials)
  Sway {
    even: offer(fit, trials, lengths, :even, simulation),
    favored: offer(fit, trials, lengths, :favored, simulation),
  }
}

// How long glances last, in halves of the participant's own.
table Looking | at_target: Int | at_other: Int {
  even        | 2              | 2
  favored     | 3              | 1
}

// Both kinds of looking get the same noise, so whatever differs between them is due to gaze.
fn offer(
  fit: Fit,
  trials: [Trial],
  lengths: [Int],
  looking: Looking,
  simulation: Simulation,
) -> Outcomes {
  // The time limit is on the response, which comes a delay after the decision.
  limit = max(simulation.time_limit - fit.delay, 0).ceil_div(step_ms)
  sum(parallel.filled_by(trials.size, index => {
    var rng = random.stream(simulation.seed, index), parts = List<Outcomes>()
    for _ in 0..simulation.blocks.ceil_div(4) {
      // Each snack is the target, and is looked at first, equally often.
      for target in Side.all {
        for first in Side.all {
          glances = looking.draw(lengths, target, first, limit * step_ms, rng.next())
          tally = fit.settings.simulate(trials[index].ratings, glances, limit, 1, rng.next())
          parts.push(Outcomes.of(tally, target))
        }
      }
    }

    sum(parts)
  }))
}

// Returns glances that go back and forth until the time `until`.
fn Looking.draw(
  self,
  lengths: [Int],
  target: Side,
  first: Side,
  until: Int,
  seed: u64,
) -> List<Glance> {
  var rng = random.new(seed), glances = List<Glance>(), side = first, start = 0
  while start < until {
    length = rng.choice(lengths) else panic("every trial has a glance")
    end = start + (length * if side == target { @at_target } else { @at_other }).ceil_div(2)
    glances.push(Glance { side, start, end })
    (side, start) = (side.other(), end)
  }

  glances
}

// Returns how long the participant stayed on one snack before moving to the other. A trial's last
// stay was cut short by the response, so it's used only if there are no others.
fn glance_lengths(trials: [Trial]) -> List<Int> {
  var whole = List<Int>(), cut_short = List<Int>()
  for trial in trials {
    var length = 0
    for index, glance in trial.glances {
      length += glance.end - glance.start
      if trial.glances.get(index + 1) is some(next) and next.side != glance.side {
        whole.push(length)
        length = 0
      }
    }

    cut_short.push(length)
  }

  if whole.is_empty() { cut_short } else { whole }
}
