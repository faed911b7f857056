// The attentional drift diffusion model (Krajbich, Armel and Rangel, 2010), in the simulator's
// terms.
//
// Evidence starts at 0, and a choice is made when it reaches 1 for left or -1 for right. It drifts
// by the left snack's rating less the right one's, and a snack that isn't being looked at is
// weighed differently from one that is.
import ./noise
import ./simulator { Drift, Steps, Tally, Threshold }
import ./trial { Glance, Ratings }

pub const step_ms = 10
const step_seconds = F64(step_ms) / 1000.0

// The noises whose thresholds the simulator can hold.
pub type Noise = F64 where 0.13 <= it <= 6.0

pub data Settings {
  drift: F64,           // evidence per second, for each rating point of the snack being looked at
  unlooked_drift: F64,  // the same for a snack that isn't. Gaze has no effect if the two are equal
  noise: Noise,         // the standard deviation that the evidence gains in one second
}

// Simulates `blocks` blocks of decisions between two snacks, with the gaze following `glances`.
pub fn Settings.simulate(
  self,
  ratings: Ratings,
  glances: [Glance],
  limit: Steps,
  blocks: Size,
  seed: u64,
) -> Tally {
  simulator.simulate(@drifts(ratings, glances, limit), @threshold(), blocks, seed)
}

// How many of the simulator's units make one of the model's.
fn Settings.scale(self) -> F64 { noise.deviation / (@noise * step_seconds.sqrt()) }

// Evidence that moves in steps overshoots a threshold by this many deviations of a step, on average
// (Siegmund, 1979). Moving the threshold in by as much gives the results of continuous time.
const overshoot = 0.5826

fn Settings.threshold(self) -> Threshold {
  units =
    (@scale() - overshoot * noise.deviation).round().to_int() else panic("a Noise is positive")
  Threshold(units)
}

// Returns the drift in each step. It's their running total that's rounded, so that a faint drift
// still adds up, and no step's rounding has to wait for the one before.
fn Settings.drifts(self, ratings: Ratings, glances: [Glance], limit: Steps) -> List<Drift> {
  per_ms = @scale() / 1000.0
  without_gaze = @unlooked_drift * (ratings.left - ratings.right) * per_ms * F64(step_ms)
  bonus = (@drift - @unlooked_drift) * per_ms

  var exact = List.filled(limit, without_gaze)
  for glance in glances {
    gain_per_ms = bonus * if glance.side is :left { ratings.left } else { -ratings.right }
    for step in glance.start / step_ms..min(glance.end.ceil_div(step_ms), limit) {
      overlap = min(glance.end, (step + 1) * step_ms) - max(glance.start, step * step_ms)
      exact[step] += gain_per_ms * F64(overlap)
    }
  }

  var total = 0.0, given = 0
  exact.map(drift => {
    // Clamping changes no result, since the largest drift already ends every decision at once.
    total += drift
    due = total.round_half_even().to_int_clamped(-(1 << 60), 1 << 60)
    Drift((due - replace(edit given, due)).clamp(-simulator.max_drift, simulator.max_drift))
  })
}
