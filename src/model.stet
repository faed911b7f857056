// The attentional drift diffusion model (Krajbich, Armel and Rangel, 2010), in the simulator's
// terms.
//
// Evidence starts at the lean, and a choice is made when it reaches 1 for left or -1 for right. It
// drifts by the left snack's rating less the right one's, and a snack that isn't being looked at is
// weighed differently from one that is. Looking may also add a bonus, whatever the rating.
part proofs/model

import ./batch { Batch }
import ./noise
import ./simulator { Drift, Start, Steps, Threshold }
import ./trial { Glance, Rating, Ratings }

pub const step_ms = 10
const step_seconds = F64(step_ms) / 1000.0

// The noises whose thresholds the simulator can hold.
pub type Noise = F64 where 0.13 <= it <= 6.0

pub data Settings {
  drift: F64,           // evidence per second, for each rating point of the snack being looked at
  unlooked_drift: F64,  // the same for a snack that isn't
  noise: Noise,         // the standard deviation that the evidence gains in one second
  lean: F64 = 0.0,      // where the evidence starts

  // The bonus is held as it would be if the scale's zero were at `center`. Adding a number to the
  // ratings and to the center then changes nothing that's simulated, even by rounding.
  centered_bonus: F64 = 0.0,
  center: Rating = 0.0,
} where drift.is_finite(), unlooked_drift.is_finite(), lean.is_finite(), centered_bonus.is_finite()

// Both snacks have their full weight and no bonus, wherever the gaze is.
pub spec fn Settings.ignore_gaze(self) -> Bool {
  @unlooked_drift == @drift and @centered_bonus == 0.0
}

// Returns the evidence per second toward the snack that's being looked at, on top of what the
// ratings add as they're given.
pub fn Settings.bonus(self) -> F64 { @centered_bonus - (@drift - @unlooked_drift) * @center }

// The settings that are only fitted if they're asked for, and are otherwise 0.
pub data Extras { bonus: Bool = false, lean: Bool = false }

// A setting that wasn't asked for is 0, and a lean is within its range.
pub spec fn Extras.allow(self, settings: Settings) -> Bool {
  (@bonus or settings.centered_bonus == 0.0 and settings.center == 0.0)
    and (@lean or settings.lean == 0.0)
    and -0.7 <= settings.lean <= 0.7
}

// Returns each of the settings' threshold and start, and its drift in each step. The glances have
// to be in order.
pub simd fn batch_of<n>(
  all: [Settings],
  ratings: Ratings,
  glances: [Glance],
  limit: Steps,
) -> Batch<n> {
  require all.size <= n
  claim result.size == all.size and result.drifts.size == limit

  // In the model without gaze, no glance changes the drift in any step.
  claim every column, settings in all {
    if settings.ignore_gaze() {
      pull = settings.pulls(ratings).without_gaze
      every step in 0..limit { result.drifts[step][column] == steady_drift(pull, step) }
    }
  }

  var thresholds = [Threshold(1); n], starts = [Start(0); n]
  var without_gaze = [0.0; n], gains_per_ms = [[0.0; n]; 2]
  for column, settings in all {
    invariant every done in 0..column {
      identical(without_gaze[done], all[done].pulls(ratings).without_gaze)
        and (not all[done].ignore_gaze() or has_no_gains(gains_per_ms, done))
    }

    pulls = settings.pulls(ratings)
    thresholds[column] = settings.threshold()
    starts[column] = settings.start()
    without_gaze[column] = pulls.without_gaze
    for side in 0..2 { gains_per_ms[side][column] = pulls.gains_per_ms[side] }
  }

  var drifts = List.filled(limit, [Drift(0); n]), totals = [0.0; n], given = [0.0; n], next = 0
  for step in 0..limit {
    invariant drifts.size == limit and every column in 0..n {
      if has_no_gains(gains_per_ms, column) {
        is_steady(without_gaze[column], totals[column], given[column], step)
          and every done in 0..step {
            drifts[done][column] == steady_drift(without_gaze[column], done)
          }
      }
    }

    var exact = copy without_gaze
    while next < glances.size and glances[next].start < (step + 1) * step_ms {
      invariant are_unmoved(exact, without_gaze, gains_per_ms)

      glance = glances[next]
      spec before = exact
      add_gains(edit exact, gains_per_ms[Int(glance.side)], overlap_ms(glance, step))
      prove every column in 0..n {
        if has_no_gains(gains_per_ms, column) { is_same(exact[column], without_gaze[column]) }
      } by {
        same_as_same(exact[column], before[column], without_gaze[column])
      }

      if glance.end > (step + 1) * step_ms { break }
      next += 1
    }

    for column in 0..n {
      invariant drifts.size == limit and every other in 0..n {
        if has_no_gains(gains_per_ms, other) {
          steps = step + Int(other < column)
          is_steady(without_gaze[other], totals[other], given[other], steps)
            and every done in 0..steps {
              drifts[done][other] == steady_drift(without_gaze[other], done)
            }
        }
      }

      proof step_stays_steady(
        without_gaze[column],
        exact[column],
        totals[column],
        given[column],
        step,
      )
      totals[column] += exact[column]
      due = whole_units(totals[column])
      drifts[step][column] = drift_between(given[column], due)
      given[column] = due
    }
  }

  Batch<n> { size: all.size, thresholds, starts, drifts }
}

inline fn add_gains<n>(edit drifts: [F64; n], gains_per_ms: [F64; n], ms: Int) {
  proved require -simulator.max_steps * step_ms <= ms <= step_ms
  claim every column in 0..n {
    if gains_per_ms[column] == 0.0 { is_same(drifts[column], (old drifts)[column]) }
  }

  for column in 0..n { drifts[column] += gains_per_ms[column] * F64(ms) }
}

// The running total of a drift that's the same in every step.
pub spec fn steady_total(pull: F64, steps: Int) -> F64 {
  if steps <= 0 { 0.0 } else { steady_total(pull, steps - 1) + pull }
}

pub spec fn steady_drift(pull: F64, step: Int) -> Drift {
  drift_between(whole_units(steady_total(pull, step)), whole_units(steady_total(pull, step + 1)))
}

// What moves the evidence, in the simulator's units.
pub data Pulls {
  without_gaze: F64,       // in each step
  gains_per_ms: [F64; 2],  // what looking at each side adds to that
}

pub fn Settings.pulls(self, ratings: Ratings) -> Pulls {
  claim if @ignore_gaze() {
    every gain in result.gains_per_ms { gain == 0.0 }
  }

  per_ms = @scale() / 1000.0
  per_point = (@drift - @unlooked_drift) * per_ms
  at_center = @centered_bonus * per_ms
  Pulls {
    without_gaze: @unlooked_drift * (ratings.left - ratings.right) * per_ms * F64(step_ms),
    gains_per_ms: [
      per_point * (ratings.left - @center) + at_center,
      -(per_point * (ratings.right - @center) + at_center),
    ],
  }
}

pub inline fn overlap_ms(glance: Glance, step: Int) -> Int {
  min(glance.end, (step + 1) * step_ms) - max(glance.start, step * step_ms)
}

// It's the drifts' running total that's rounded, so that a faint drift still adds up, and no step's
// rounding has to wait for the one before.
pub inline fn whole_units(total: F64) -> F64 {
  total.round_half_even().clamp(-F64(1 << 60), F64(1 << 60))
}

// Clamping changes no result, since the largest drift already ends every decision at once.
pub inline fn drift_between(given: F64, due: F64) -> Drift {
  Drift((due - given).to_int_clamped(-simulator.max_drift, simulator.max_drift))
}

// How many of the simulator's units make one of the model's.
fn Settings.scale(self) -> F64 { noise.deviation / (@noise * step_seconds.sqrt()) }

// Evidence that moves in steps overshoots a threshold by this many deviations of a step, on average
// (Siegmund, 1979). Moving the threshold in by as much gives the results of continuous time.
const overshoot = 0.5826

pub fn Settings.threshold(self) -> Threshold {
  units =
    (@scale() - overshoot * noise.deviation).round().to_int() else panic("a Noise is positive")
  Threshold(units)
}

// If the lean is at or beyond a threshold, the evidence starts just inside it. No fit has such a
// lean, but a search's widest grid may try one.
pub fn Settings.start(self) -> Start {
  claim -@threshold() < result < @threshold()

  farthest = @threshold() - 1
  Start((@lean * @scale()).round().to_int_clamped(-farthest, farthest))
}
