// The plain version of the simulator, which takes one setting and one decision at a time, in
// numbers that can't wrap. It shares only the noise with the vector loops.
import random
import ./model { Settings, step_ms }
import ./noise
import ./simulator { Drift, Side, lanes, max_drift }
import ./trial { Glance, Ratings }

// How a number of simulated decisions ended.
pub data Tally {
  total: Int,
  choices: List<[Int; 2]>,  // for left and right, after each number of steps below the time limit
  undecided: Int,
}

pub fn Tally.limit(self) -> Int { @choices.size }

pub fn Tally.chose_after(self, side: Side, steps: Int) -> Int { @choices[steps][Int(side)] }

pub fn Tally.chose(self, side: Side) -> Int { @choices.sum(counts => counts[Int(side)]) }

// Returns a decision's choice and how many steps that took, or none if it reached the time limit.
fn decide(drifts: [Drift], threshold: Int, start: Int, seed: u64, lane: Int) -> (Side, Int)? {
  var evidence = start, state = seed
  for index, drift in drifts {
    evidence += Int(drift) + Int(noise.pool[noise.next_start(edit state) + lane])
    elapsed = index + 1
    if elapsed == drifts.size { break }
    if evidence >= threshold { return (:left, elapsed) }
    if evidence <= -threshold { return (:right, elapsed) }
  }

  none
}

// Simulates `blocks * lanes` decisions. There's a drift for each step, up to the time limit.
pub fn simulate(drifts: [Drift], threshold: Int, blocks: Size, seed: u64, start: Int = 0) -> Tally {
  var tally = Tally {
    total: blocks * lanes,
    choices: List.filled(drifts.size, [0; 2]),
    undecided: 0,
  }

  var rng = random.new(seed)
  for _ in 0..blocks {
    block_seed = rng.next()
    for lane in 0..lanes {
      match decide(drifts, threshold, start, block_seed, lane) {
        some((side, steps)) => tally.choices[steps][Int(side)] += 1
        none => tally.undecided += 1
      }
    }
  }

  tally
}

// Simulates decisions between two snacks, with the gaze following `glances`.
pub fn simulate_trial(
  settings: Settings,
  ratings: Ratings,
  glances: [Glance],
  limit: Size,
  blocks: Size,
  seed: u64,
) -> Tally {
  threshold =
    (scale(settings) - 0.5826 * noise.deviation).round().to_int() else panic("it's finite")
  start = (settings.lean * scale(settings)).round().to_int_clamped(1 - threshold, threshold - 1)
  simulate(drifts_of(settings, ratings, glances, limit), threshold, blocks, seed, start)
}

fn scale(settings: Settings) -> F64 {
  noise.deviation / (settings.noise * (F64(step_ms) / 1000.0).sqrt())
}

pub fn drifts_of(
  settings: Settings,
  ratings: Ratings,
  glances: [Glance],
  limit: Size,
) -> List<Drift> {
  per_ms = scale(settings) / 1000.0
  without_gaze = settings.unlooked_drift * (ratings.left - ratings.right) * per_ms * F64(step_ms)
  per_point = (settings.drift - settings.unlooked_drift) * per_ms

  var exact = List.filled(limit, without_gaze)
  for glance in glances {
    (rating, sign) = if glance.side is :left { (ratings.left, 1.0) } else { (ratings.right, -1.0) }
    gain_per_ms = sign * (per_point * (rating - settings.center) + settings.centered_bonus * per_ms)
    for step in glance.start / step_ms..min(glance.end.ceil_div(step_ms), limit) {
      overlap = min(glance.end, (step + 1) * step_ms) - max(glance.start, step * step_ms)
      exact[step] += gain_per_ms * F64(overlap)
    }
  }

  var total = 0.0, given = 0
  exact.map(drift => {
    total += drift
    due = total.round_half_even().to_int_clamped(-(1 << 60), 1 << 60)
    Drift((due - replace(edit given, due)).clamp(-max_drift, max_drift))
  })
}
