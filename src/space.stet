// Where the search for a participant's settings looks, and how large its steps are.
import ./likelihood { TimeLimit, lapse_rate }
import ./model { Extras, Settings }
import ./search { Axis, Point, fixed_at_zero }
import ./trial { Rating, Ratings, Trial }

// With the search's widest grid around them, these stay within a `model.Noise`.
pub const least_noise = 0.2
pub const most_noise = 4.0

pub const most_lean = 0.7

// About two standard errors of each coordinate in a study of usual size.
const rating_pull_unit = 0.125
const gaze_pull_unit = 0.2
const log_noise_unit = 0.08

// Sums of this are exact, so a search can end just at 0 or at a limit.
const lean_unit = 1.0 / 8.0

// The search doesn't move the settings themselves, which trade off against each other and depend on
// the ratings' scale. Its coordinates are nearly independent, and of much the same size in any
// study. A *pull* is the evidence that a drift adds in a trial of typical length.
pub data Coordinates<T> {
  rating_pull: T,  // of a typical difference between the two ratings
  gaze_pull: T,    // of gaze, which grows with their sum
  log_noise: T,
  bonus_pull: T,  // of the bonus, for a pair whose ratings are both at the center
  lean: T,        // as a share of the most that it can be
}

pub type Place = Coordinates<F64>
pub type Axes = Coordinates<Axis>

// The search knows the coordinates only by position, and these two functions alone give their
// order. The extras come last, where they cost nothing while they're fixed.
pub fn in_search_order(axes: Axes) -> [Axis; 5] {
  [axes.rating_pull, axes.gaze_pull, axes.log_noise, axes.bonus_pull, axes.lean]
}

pub fn place_of(point: Point) -> Place {
  [rating_pull, gaze_pull, log_noise, bonus_pull, lean] = point
  Coordinates { rating_pull, gaze_pull, log_noise, bonus_pull, lean }
}

pub spec fn has_no_gaze(place: Place) -> Bool { place.gaze_pull == 0.0 and place.bonus_pull == 0.0 }

// The typical sizes in a participant's trials, which turn coordinates into settings.
//
// Sums are of the ratings less the *center*. That's 0 unless a bonus is fitted, and then it moves
// with the ratings, so that nothing here depends on their scale's zero.
pub type Space {
  difference: F64,
  sum: F64,
  seconds: F64,
  pub readonly center: Rating,
  pub readonly extras: Extras,
} where seconds > 0.0

pub fn Space.of(trials: [Trial], time_limit: TimeLimit, extras: Extras) -> Space {
  median_ms = trials.map(trial => trial.time).sorted()[trials.size / 2]
  center = if extras.bonus { center_of(trials) } else { 0.0 }
  difference = typical_size(trials, difference_of)
  sum = typical_size(trials, ratings => sum_of(ratings, center))
  Space {
    difference,
    sum: if extras.bonus { widened(sum, difference, center, trials) } else { sum },
    seconds: F64(min(median_ms, time_limit)) / 1000.0,
    center,
    extras,
  }
}

// Returns half of the median sum. Unlike a mean, that's exact for whole ratings.
fn center_of(trials: [Trial]) -> Rating {
  sums = trials.map(trial => trial.ratings.left + trial.ratings.right)
  sums.sorted_by(sum => sum)[sums.size / 2] / 2.0
}

// The search's steps are too coarse for ratings that are more than this many times the typical
// size.
const reach = 6.0

// Once they're centered, ordinary sums are often beyond that reach, as when most snacks are liked
// and a few aren't. This returns a size that covers them, and so saves a whole finer search. That's
// still left for ratings that look like codes.
fn widened(sum: F64, difference: F64, center: Rating, trials: [Trial]) -> F64 {
  var size = sum
  for trial in trials {
    distance = sum_of(trial.ratings, center)
    is_ordinary = difference_of(trial.ratings) <= reach * difference
      and distance <= reach * reach * max(sum, difference)
    if is_ordinary { size = max(size, distance / (reach - 1.0)) }
  }

  size
}

pub fn Space.covers(self, ratings: Ratings) -> Bool {
  difference_of(ratings) <= reach * @difference and sum_of(ratings, @center) <= reach * @sum
}

// Returns whether the ratings can't tell the drift from the discount.
pub fn Space.has_ratings_too_alike(self) -> Bool { @difference == 0.0 or @sum == 0.0 }

pub fn Space.axes_without_gaze(self) -> Axes {
  Coordinates {
    rating_pull: Axis { start: 0.0, unit: if @difference > 0.0 { rating_pull_unit } else { 0.0 } },
    gaze_pull: fixed_at_zero,
    log_noise: Axis {
      // With no drift, the mean decision takes 1 / noise² seconds.
      start: (1.0 / @seconds.sqrt()).clamp(least_noise, most_noise).ln(),
      unit: log_noise_unit,
      low: least_noise.ln(),
      high: most_noise.ln(),
    },
    bonus_pull: fixed_at_zero,
    lean: Axis {
      start: 0.0,
      unit: if @extras.lean { lean_unit } else { 0.0 },
      low: -1.0,
      high: 1.0,
    },
  }
}

// Returns the gaze model's axes, which start where the other model's search ended.
pub fn Space.axes_with_gaze(self, no_gaze: Place, trials: [Trial]) -> Axes {
  shared = @axes_without_gaze()
  Coordinates {
    rating_pull: Axis { ..shared.rating_pull, start: no_gaze.rating_pull },
    gaze_pull: Axis { start: 0.0, unit: @gaze_unit(trials) },
    log_noise: Axis { ..shared.log_noise, start: no_gaze.log_noise },
    bonus_pull: Axis { start: 0.0, unit: if @extras.bonus { gaze_pull_unit } else { 0.0 } },
    lean: Axis { ..shared.lean, start: no_gaze.lean },
  }
}

// Returns the search's unit for the pull of gaze. That acts through a pair's sum while a snack is
// looked at, and through its difference while neither is. Sums may be far smaller than differences,
// as when the ratings are nearly opposite, so the unit shrinks if the gaps would feel more of it
// than a typical sum does. Centered sums may also be mostly 0, so with a bonus it goes by how much
// the trials feel of both, and may grow.
fn Space.gaze_unit(self, trials: [Trial]) -> F64 {
  if @sum == 0.0 { return 0.0 }

  squares = trials.filter(trial => @covers(trial.ratings)).sum(trial => {
    looking = trial.glances.sum(glance => F64(min(glance.end, trial.time) - glance.start))
    share = looking / F64(trial.time)
    in_gaps = (1.0 - share) * difference_of(trial.ratings).powi(2)
    if @extras.bonus { share * sum_of(trial.ratings, @center).powi(2) + in_gaps } else { in_gaps }
  })

  most = if @extras.bonus { reach } else { 1.0 }
  gaze_pull_unit * min(@sum / (squares / F64(trials.size)).sqrt(), most)
}

// Returns a space for the trials that this one doesn't cover, such as the easy ones among pairs
// that were mostly matched. There's none if they're few enough to be lapses.
pub fn Space.finer(self, trials: [Trial]) -> Space? {
  beyond = trials.filter(trial => not @covers(trial.ratings))
  if F64(beyond.size) <= max(lapse_rate * F64(trials.size), 1.0) { return none }
  Space {
    ..self,
    difference: max(@difference, typical_size(beyond, difference_of)),
    sum: max(@sum, typical_size(beyond, ratings => sum_of(ratings, @center))),
  }
}

fn difference_of(ratings: Ratings) -> F64 { size_of(ratings.left - ratings.right) }

fn sum_of(ratings: Ratings, center: Rating) -> F64 {
  size = size_of((ratings.left - center) + (ratings.right - center))

  // Far from 0, sums of decimals that are equal on paper may differ by this much.
  if size < 8.0 * F64.epsilon() * center.abs() { 0.0 } else { size }
}

// Ratings that are closer than this count as equal, which keeps every drift finite.
const rating_precision = 1e-9

fn size_of(value: F64) -> F64 {
  if value.abs() < rating_precision { 0.0 } else { value.abs() }
}

// Returns the median of the sizes that aren't 0, or 0 if they all are. A mean would let one stray
// rating, such as 999, shrink all of the search's steps.
fn typical_size(trials: [Trial], of: fn(Ratings) -> F64) -> F64 {
  sizes = trials.map(trial => of(trial.ratings)).filter(size => size > 0.0)
  if sizes.is_empty() { 0.0 } else { sizes.sorted_by(size => size)[sizes.size / 2] }
}

pub fn Space.settings(self, place: Place) -> Settings {
  claim if has_no_gaze(place) { result.ignore_gaze() }

  Coordinates { rating_pull, gaze_pull, log_noise, bonus_pull, lean } = place
  middle = if @difference > 0.0 { rating_pull / @seconds / @difference } else { 0.0 }
  half_gap = if @sum > 0.0 { gaze_pull / @seconds / @sum } else { 0.0 }
  Settings {
    drift: middle + half_gap,
    unlooked_drift: middle - half_gap,
    noise: log_noise.exp(),
    lean: lean * most_lean,
    centered_bonus: bonus_pull / @seconds,
    center: @center,
  }
}
