// Where the search for a participant's settings looks, and how large its steps are.
import ./likelihood { TimeLimit, lapse_rate }
import ./model { Extras, Settings }
import ./search { Axis, Point, fixed_at_zero }
import ./trial { Rating, Ratings, Trial }

// With the search's widest grid around them, these stay within a `model.Noise`.
pub const least_noise = 0.2
pub const most_noise = 4.0

pub const most_lean = 0.7

// About two standard errors of each coordinate in a study of usual size.
const rating_pull_unit = 0.125
const gaze_pull_unit = 0.2
const log_noise_unit = 0.08

// Sums of this are exact, so a search can end just at 0 or at a limit.
const lean_unit = 1.0 / 8.0

// The search doesn't move the settings themselves, which trade off against each other and depend on
// the ratings' scale. Its coordinates are nearly independent, and of much the same size in any
// study. A *pull* is the evidence that a drift adds in a trial of typical length.
pub data Coordinates<T> {
  rating_pull: T,  // of a typical difference between the two ratings
  gaze_pull: T,    // of gaze, which grows with their sum
  log_noise: T,
  bonus_pull: T,  // of the bonus, for a pair whose ratings are both at the center
  lean: T,        // as a share of the most that it can be
}

pub type Place = Coordinates<F64>
pub type Axes = Coordinates<Axis>

// The search knows the coordinates only by position, and these two functions alone give their
// order. The extras come last, where they cost nothing while they're fixed.
pub fn in_search_order(axes: Axes) -> [Axis; 5] {
  [axes.rating_pull, axes.gaze_pull, axes.log_noise, axes.bonus_pull, axes.lean]
}

pub fn place_of(point: Point) -> Place {
  [rating_pull, gaze_pull, log_noise, bonus_pull, lean] = point
  Coordinates { rating_pull, gaze_pull, log_noise, bonus_pull, lean }
}

pub spec fn has_no_gaze(place: Place) -> Bool { place.gaze_pull == 0.0 and place.bonus_pull == 0.0 }

// The typical sizes in a participant's trials, which turn coordinates into settings.
//
// Sums are of the ratings less the *center*. That's 0 unless a bonus is fitted, and then it moves
// with the ratings, so that nothing here depends on their scale's zero.
pub type Space {
  difference: F64,
  sum: F64,
  seconds: F64,
  pub readonly center: Rating,
  pub readonly extras: Extras,
} where seconds > 0.0

// The search's steps are too coarse for ratings that are more than this many times the typical
// size.
const reach = 6.0

pub fn Space.of(trials: [Trial], time_limit: TimeLimit, extras: Extras) -> Space {
  median_ms = trials.map(trial => trial.time).sorted()[trials.size / 2]
  seconds = F64(min(median_ms, time_limit)) / 1000.0
  difference = typical_size(trials, difference_of)
  Sums { center, size } = if extras.bonus {
    centered_sums(trials, difference)
  } else {
    plain_sums(trials)
  }

  Space { difference, sum: size, seconds, center, extras }
}

// What the pairs' sums are measured from, and the size of sum that the search is made for.
data Sums { center: Rating, size: F64 }

fn plain_sums(trials: [Trial]) -> Sums {
  Sums { center: 0.0, size: typical_size(trials, ratings => sum_of(ratings, 0.0)) }
}

// A centered sum that's over this many times the typical sum and difference looks like a code. Even
// a space that was sized for the very edge of the usual reach wouldn't cover it.
const furthest_ordinary_sum = reach * reach

// A space is widened until every ordinary sum is within this many times its size. That's short of
// its reach, so that rounding can't leave the furthest one out.
const well_within_reach = reach - 1.0

// Once they're centered, ordinary sums are often beyond the typical one's reach, as when most
// snacks are liked and a few aren't. So the size is widened to cover them, which saves a whole
// finer search. That's still left for ratings that look like codes.
fn centered_sums(trials: [Trial], difference: F64) -> Sums {
  center = center_of(trials)
  typical = typical_size(trials, ratings => sum_of(ratings, center))
  var size = typical
  for trial in trials {
    sum = sum_of(trial.ratings, center)
    is_ordinary = difference_of(trial.ratings) <= reach * difference
      and sum <= furthest_ordinary_sum * max(typical, difference)
    if is_ordinary { size = max(size, sum / well_within_reach) }
  }

  Sums { center, size }
}

// Returns half of the median sum. Unlike a mean, that's exact for whole ratings.
fn center_of(trials: [Trial]) -> Rating {
  sums = trials.map(trial => trial.ratings.left + trial.ratings.right)
  sums.sorted_by(sum => sum)[sums.size / 2] / 2.0
}

pub fn Space.covers(self, ratings: Ratings) -> Bool {
  difference_of(ratings) <= reach * @difference and sum_of(ratings, @center) <= reach * @sum
}

// Returns a space for the trials that this one doesn't cover, such as the easy ones among pairs
// that were mostly matched. There's none if they're few enough to be lapses.
pub fn Space.finer(self, trials: [Trial]) -> Space? {
  beyond = trials.filter(trial => not @covers(trial.ratings))
  if F64(beyond.size) <= max(lapse_rate * F64(trials.size), 1.0) { return none }
  Space {
    ..self,
    difference: max(@difference, typical_size(beyond, difference_of)),
    sum: max(@sum, typical_size(beyond, ratings => sum_of(ratings, @center))),
  }
}

// Returns whether the ratings can't tell the drift from the discount.
pub fn Space.has_ratings_too_alike(self) -> Bool { @difference == 0.0 or @sum == 0.0 }

pub fn Space.axes_without_gaze(self) -> Axes {
  Coordinates {
    rating_pull: Axis { start: 0.0, unit: if @difference > 0.0 { rating_pull_unit } else { 0.0 } },
    gaze_pull: fixed_at_zero,
    log_noise: Axis {
      // With no drift, the mean decision takes 1 / noise² seconds.
      start: (1.0 / @seconds.sqrt()).clamp(least_noise, most_noise).ln(),
      unit: log_noise_unit,
      low: least_noise.ln(),
      high: most_noise.ln(),
    },
    bonus_pull: fixed_at_zero,
    lean: Axis {
      start: 0.0,
      unit: if @extras.lean { lean_unit } else { 0.0 },
      low: -1.0,
      high: 1.0,
    },
  }
}

// Returns the gaze model's axes, which start where the other model's search ended.
pub fn Space.axes_with_gaze(self, no_gaze: Place, trials: [Trial]) -> Axes {
  shared = @axes_without_gaze()
  Coordinates {
    rating_pull: Axis { ..shared.rating_pull, start: no_gaze.rating_pull },
    gaze_pull: Axis { start: 0.0, unit: @gaze_unit(trials) },
    log_noise: Axis { ..shared.log_noise, start: no_gaze.log_noise },
    bonus_pull: Axis { start: 0.0, unit: if @extras.bonus { gaze_pull_unit } else { 0.0 } },
    lean: Axis { ..shared.lean, start: no_gaze.lean },
  }
}

// Returns the search's unit for the pull of gaze. That acts through a pair's sum while a snack is
// looked at, and through its difference while neither is.
fn Space.gaze_unit(self, trials: [Trial]) -> F64 {
  if @sum == 0.0 { return 0.0 }
  if @extras.bonus { @centered_gaze_unit(trials) } else { @plain_gaze_unit(trials) }
}

// Sums may be far smaller than differences, as when the ratings are nearly opposite. So the unit
// shrinks if the gaps would feel more of the pull than a typical sum does.
fn Space.plain_gaze_unit(self, trials: [Trial]) -> F64 {
  felt = @root_mean(trials, square_in_gaps)
  gaze_pull_unit * min(@sum / felt, 1.0)
}

// Centered sums may also be mostly 0. So the unit goes by how much of the pull the glances and the
// gaps feel together, and it may grow.
fn Space.centered_gaze_unit(self, trials: [Trial]) -> F64 {
  felt = @root_mean(trials, trial => square_in_glances(trial, @center) + square_in_gaps(trial))
  gaze_pull_unit * min(@sum / felt, reach)
}

// Returns the root of the squares' mean. A trial that the space doesn't cover counts as 0.
fn Space.root_mean(self, trials: [Trial], square: fn(Trial) -> F64) -> F64 {
  total = trials.filter(trial => @covers(trial.ratings)).sum(trial => square(trial))
  (total / F64(trials.size)).sqrt()
}

// Each of these is the square of what gaze acts through, times the share of the trial that it does.
fn square_in_glances(trial: Trial, center: Rating) -> F64 {
  looking_share(trial) * sum_of(trial.ratings, center).powi(2)
}

fn square_in_gaps(trial: Trial) -> F64 {
  (1.0 - looking_share(trial)) * difference_of(trial.ratings).powi(2)
}

fn looking_share(trial: Trial) -> F64 {
  trial.glances.sum(glance => F64(min(glance.end, trial.time) - glance.start)) / F64(trial.time)
}

fn difference_of(ratings: Ratings) -> F64 { size_of(ratings.left - ratings.right) }

fn sum_of(ratings: Ratings, center: Rating) -> F64 {
  size = size_of((ratings.left - center) + (ratings.right - center))

  // Far from 0, sums of decimals that are equal on paper may differ by this much.
  if size < 8.0 * F64.epsilon() * center.abs() { 0.0 } else { size }
}

// Ratings that are closer than this count as equal, which keeps every drift finite.
const rating_precision = 1e-9

fn size_of(value: F64) -> F64 {
  if value.abs() < rating_precision { 0.0 } else { value.abs() }
}

// Returns the median of the sizes that aren't 0, or 0 if they all are. A mean would let one stray
// rating, such as 999, shrink all of the search's steps.
fn typical_size(trials: [Trial], of: fn(Ratings) -> F64) -> F64 {
  sizes = trials.map(trial => of(trial.ratings)).filter(size => size > 0.0)
  if sizes.is_empty() { 0.0 } else { sizes.sorted_by(size => size)[sizes.size / 2] }
}

pub fn Space.settings(self, place: Place) -> Settings {
  claim if has_no_gaze(place) { result.ignore_gaze() }

  Coordinates { rating_pull, gaze_pull, log_noise, bonus_pull, lean } = place
  middle = if @difference > 0.0 { rating_pull / @seconds / @difference } else { 0.0 }
  half_gap = if @sum > 0.0 { gaze_pull / @seconds / @sum } else { 0.0 }
  Settings {
    drift: middle + half_gap,
    unlooked_drift: middle - half_gap,
    noise: log_noise.exp(),
    lean: lean * most_lean,
    centered_bonus: bonus_pull / @seconds,
    center: @center,
  }
}
