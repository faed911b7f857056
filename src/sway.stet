// Estimates how much looking at a snack adds to its chance of being chosen, by an experiment on the
// fitted model. The participant's own pairs of snacks are offered again, once with even looking and
// once with three quarters of it going to one of them, the target.
import parallel
import random
import ./fitting { Fit }
import ./likelihood { Simulation }
import ./model { step_ms }
import ./race { Endings, Gaze }
import ./simulator { Side }
import ./trial { Trial }

// What became of the target in a number of simulated decisions.
pub data Outcomes { chosen: Int = 0, passed_over: Int = 0, undecided: Int = 0 }

pub fn Outcomes.total(self) -> Int { @chosen + @passed_over + @undecided }

// An undecided simulation counts against the chance. It's neither left out nor shared.
pub fn Outcomes.chance(self) -> F64 { F64(@chosen) / F64(@total()) }

fn Outcomes.of(endings: Endings, target: Side) -> Outcomes {
  // The undecided are given to neither snack, and nothing is lost.
  claim result.undecided == endings.undecided
  claim result.total() == endings.left + endings.right + endings.undecided

  Outcomes {
    chosen: endings.chose(target),
    passed_over: endings.chose(target.other()),
    undecided: endings.undecided,
  }
}

fn Outcomes.add(edit self, more: Outcomes) {
  @chosen += more.chosen
  @passed_over += more.passed_over
  @undecided += more.undecided
}

pub data Sway { even: Outcomes = Outcomes {}, favored: Outcomes = Outcomes {} }

fn Sway.add(edit self, more: Sway) {
  @even.add(more.even)
  @favored.add(more.favored)
}

// Returns what the extra looking adds to the target's chance, in percentage points.
pub fn Sway.points(self) -> F64 { 100.0 * (@favored.chance() - @even.chance()) }

pub fn estimate(fit: Fit, trials: [Trial], simulation: Simulation) -> Sway {
  require trials.size > 0

  lengths = glance_lengths(trials)

  // The time limit is on the response, which comes a delay after the decision.
  limit = max(simulation.time_limit - fit.delay, 0).ceil_div(step_ms)
  parts = parallel.filled_by(trials.size, index => {
    var rng = random.stream(simulation.seed, index), sway = Sway {}
    for _ in 0..simulation.blocks.ceil_div(4) {
      // Each snack is the target, and is looked at first, equally often.
      for target in Side.all {
        for first in Side.all {
          // Both kinds of looking get the same noise, so whatever differs between them is due to
          // gaze.
          glance_seed = rng.next()
          gazes = [
            Gaze(lengths, Looking.even.halves(target), first, glance_seed),
            Gaze(lengths, Looking.favored.halves(target), first, glance_seed),
          ]
          [even, favored] = race.run(fit.settings, trials[index].ratings, gazes, limit, rng.next())
          sway.add(Sway { even: Outcomes.of(even, target), favored: Outcomes.of(favored, target) })
        }
      }
    }

    sway
  })

  var sway = Sway {}
  for part in parts { sway.add(part) }
  sway
}

// How long glances last, in halves of the participant's own.
table Looking | at_target: Int | at_other: Int {
  even        | 2              | 2
  favored     | 3              | 1
}

// Returns those for the left snack and the right one.
fn Looking.halves(self, target: Side) -> [Int; 2] {
  if target is :left { [@at_target, @at_other] } else { [@at_other, @at_target] }
}

// Returns how long the participant stayed on one snack before moving to the other. A trial's last
// stay was cut short by the response, so it's used only if there are no others.
fn glance_lengths(trials: [Trial]) -> List<Int> {
  var whole = List<Int>(), cut_short = List<Int>()
  for trial in trials {
    var length = 0
    for index, glance in trial.glances {
      length += glance.end - glance.start
      if trial.glances.get(index + 1) is some(next) and next.side != glance.side {
        whole.push(length)
        length = 0
      }
    }

    cut_short.push(length)
  }

  if whole.is_empty() { cut_short } else { whole }
}
