// Fits one participant's settings by maximum likelihood, with and without an effect of gaze.
import parallel
import ./likelihood { Delay, Simulation, TimeLimit, lapse_rate, longest_delay, shortest_delay }
import ./model { Settings }
import ./search { Axis, Point, fixed_at_zero }
import ./totals { Best, best_delays, for_trial }
import ./trial { Rating, Ratings, Trial, TrialId }

pub table Warning   | message: Str {
  unsettled         | "the search didn't settle"
  noise_at_limit    | "the noise is at the end of its range"
  delay_at_limit    | "the delay is at the end of its range"
  lean_at_limit     | "the lean is at the end of its range"
  ratings_too_alike | "the ratings can't tell the drift from the discount"
  stray_ratings     | "some very large ratings don't agree with the rest"
}

pub data Fit { settings: Settings, delay: Delay, warnings: List<Warning> }

pub data Fits { gaze: Fit, no_gaze: Fit }

// The settings that are only fitted if they're asked for, and are otherwise 0.
pub data Extras { bonus: Bool = false, lean: Bool = false }

pub spec fn Fits.are_as_asked(self, extras: Extras) -> Bool {
  extras.allow(@gaze.settings) and extras.allow(@no_gaze.settings)
}

// A setting that wasn't asked for is 0, and a lean is within its range.
spec fn Extras.allow(self, settings: Settings) -> Bool {
  (@bonus or settings.centered_bonus == 0.0 and settings.center == 0.0)
    and (@lean or settings.lean == 0.0)
    and -0.7 <= settings.lean <= 0.7
}

// With the search's widest grid around them, these stay within a `model.Noise`.
const least_noise = 0.2
const most_noise = 4.0

const most_lean = 0.7

// About two standard errors of each coordinate in a study of usual size.
const rating_pull_unit = 0.125
const gaze_pull_unit = 0.2
const log_noise_unit = 0.08

// Sums of this are exact, so a search can end just at 0 or at a limit.
const lean_unit = 1.0 / 8.0

pub fn fit(trials: [Trial], simulation: Simulation, extras: Extras = Extras {}) -> Fits {
  require trials.size > 0
  claim result.no_gaze.settings.ignore_gaze()
  claim result.are_as_asked(extras)

  var space = Space.of(trials, simulation.time_limit, extras)
  var best = fit_in(space, trials, simulation)
  while space.finer(trials) is some(finer) {
    invariant space.extras == extras and (extras.bonus or space.center == 0.0)
    invariant extras.allow(best.gaze.fit.settings) and extras.allow(best.no_gaze.fit.settings)

    found = fit_in(finer, trials, simulation)
    covered = trials.filter(trial => space.covers(trial.ratings))
    best.gaze.consider(found.gaze, covered, simulation)
    best.no_gaze.consider(found.no_gaze, covered, simulation)
    space = finer
  }

  // The gaze model includes the other, so a search that ends clearly below that one went astray,
  // unless a likelier fit was set aside on purpose.
  is_astray = best.no_gaze.log_likelihood - best.gaze.log_likelihood >= clearly_likelier
    and not best.gaze.fit.warnings.has(:stray_ratings)
  if is_astray {
    best.gaze.fit = copy best.no_gaze.fit
    best.gaze.fit.warnings.push_unique(:unsettled)
  }

  Fits { gaze: best.gaze.fit, no_gaze: best.no_gaze.fit }
}

data Candidate { fit: Fit, log_likelihood: F64 }

data Candidates { gaze: Candidate, no_gaze: Candidate }

// Chance alone seldom lets a fit beat the true settings by this much log likelihood.
const clearly_likelier = 8.0

// Changes to a finer space's fit if it's likelier, unless that's at the cost of the trials that
// were already covered. Then the larger ratings are probably codes, such as 999 for a missing one.
fn Candidate.consider(edit self, finer: Candidate, covered: [Trial], simulation: Simulation) {
  claim identical(@fit.settings, old @fit.settings) or identical(@fit.settings, finer.fit.settings)

  if finer.log_likelihood <= @log_likelihood { return }
  bests = best_delays([@fit.settings, finer.fit.settings], covered, simulation)
  if bests[0].log_likelihood - bests[1].log_likelihood < clearly_likelier {
    self = finer
  } else {
    @fit.warnings.push_unique(:stray_ratings)
  }
}

// Returns the best that a search of this space finds for each model.
fn fit_in(space: Space, trials: [Trial], simulation: Simulation) -> Candidates {
  claim result.no_gaze.fit.settings.ignore_gaze()
  claim if space.extras.bonus or space.center == 0.0 {
    space.extras.allow(result.gaze.fit.settings) and space.extras.allow(result.no_gaze.fit.settings)
  }

  rating_pull = Axis {
    start: 0.0,
    unit: if space.difference > 0.0 { rating_pull_unit } else { 0.0 },
  }

  log_noise = Axis {
    // With no drift, the mean decision takes 1 / noise² seconds.
    start: (1.0 / space.seconds.sqrt()).clamp(least_noise, most_noise).ln(),
    unit: log_noise_unit,
    low: least_noise.ln(),
    high: most_noise.ln(),
  }

  lean = Axis {
    start: 0.0,
    unit: if space.extras.lean { lean_unit } else { 0.0 },
    low: -1.0,
    high: 1.0,
  }

  var fitter = Fitter { space, trials, simulation }
  no_gaze = fitter.climb(Coordinates {
    rating_pull,
    gaze_pull: fixed_at_zero,
    log_noise,
    bonus_pull: fixed_at_zero,
    lean,
  })

  // The gaze model includes the other, so it starts from that one's best.
  gaze = fitter.climb(Coordinates {
    rating_pull: Axis { ..rating_pull, start: no_gaze.place.rating_pull },
    gaze_pull: Axis { start: 0.0, unit: space.gaze_unit(trials) },
    log_noise: Axis { ..log_noise, start: no_gaze.place.log_noise },
    bonus_pull: Axis { start: 0.0, unit: if space.extras.bonus { gaze_pull_unit } else { 0.0 } },
    lean: Axis { ..lean, start: no_gaze.place.lean },
  })

  Candidates { gaze: fitter.fit_at(gaze), no_gaze: fitter.fit_at(no_gaze) }
}

// A trial's log likelihood under each model.
pub data Score { id: TrialId, gaze: F64, no_gaze: F64 }

pub fn Fits.score(self, trials: [Trial], simulation: Simulation) -> List<Score> {
  claim result.size == trials.size and every at, score in result { score.id == trials[at].id }

  both = [@gaze.settings, @no_gaze.settings]
  both_delays = [@gaze.delay, @no_gaze.delay]
  parallel.filled_by(trials.size, index => {
    trial = trials[index]
    found = likelihood.log_likelihoods(trial, both, both_delays, for_trial(simulation, index))

    // The middle two have one model's settings with the other's delay.
    [gaze, _, _, no_gaze] = found else panic("each delay is tried with each of the settings")
    Score { id: trial.id, gaze, no_gaze }
  })
}

// Returns what share of its weight a snack keeps while it isn't looked at. That has no meaning if a
// rating didn't draw the choice to begin with.
pub fn Fit.discount(self) -> F64? {
  if @settings.drift <= 0.0 or @warnings.has(:ratings_too_alike) { return none }
  @settings.unlooked_drift / @settings.drift
}

// The search doesn't move the settings themselves, which trade off against each other and depend on
// the ratings' scale. Its coordinates are nearly independent, and of much the same size in any
// study. A *pull* is the evidence that a drift adds in a trial of typical length.
data Coordinates<T> {
  rating_pull: T,  // of a typical difference between the two ratings
  gaze_pull: T,    // of gaze, which grows with their sum
  log_noise: T,
  bonus_pull: T,  // of the bonus, for a pair whose ratings are both at the center
  lean: T,        // as a share of the most that it can be
}

type Place = Coordinates<F64>
type Axes = Coordinates<Axis>

// The search knows the coordinates only by position, and these two functions alone give their
// order. The extras come last, where they cost nothing while they're fixed.
fn in_search_order(axes: Axes) -> [Axis; 5] {
  [axes.rating_pull, axes.gaze_pull, axes.log_noise, axes.bonus_pull, axes.lean]
}

fn place_of(point: Point) -> Place {
  [rating_pull, gaze_pull, log_noise, bonus_pull, lean] = point
  Coordinates { rating_pull, gaze_pull, log_noise, bonus_pull, lean }
}

spec fn has_no_gaze(place: Place) -> Bool { place.gaze_pull == 0.0 and place.bonus_pull == 0.0 }

// The typical sizes in a participant's trials, which turn coordinates into settings.
//
// Sums are of the ratings less the *center*. That's 0 unless a bonus is fitted, and then it moves
// with the ratings, so that nothing here depends on their scale's zero.
type Space { difference: F64, sum: F64, seconds: F64, center: Rating, extras: Extras }
  where seconds > 0.0

fn Space.of(trials: [Trial], time_limit: TimeLimit, extras: Extras) -> Space {
  median_ms = trials.map(trial => trial.time).sorted()[trials.size / 2]
  center = if extras.bonus { center_of(trials) } else { 0.0 }
  difference = typical_size(trials, difference_of)
  sum = typical_size(trials, ratings => sum_of(ratings, center))
  Space {
    difference,
    sum: if extras.bonus { widened(sum, difference, center, trials) } else { sum },
    seconds: F64(min(median_ms, time_limit)) / 1000.0,
    center,
    extras,
  }
}

// Returns half of the median sum. Unlike a mean, that's exact for whole ratings.
fn center_of(trials: [Trial]) -> Rating {
  sums = trials.map(trial => trial.ratings.left + trial.ratings.right)
  sums.sorted_by(sum => sum)[sums.size / 2] / 2.0
}

// The search's steps are too coarse for ratings that are more than this many times the typical
// size.
const reach = 6.0

// Once they're centered, ordinary sums are often beyond that reach, as when most snacks are liked
// and a few aren't. This returns a size that covers them, and so saves a whole finer search. That's
// still left for ratings that look like codes.
fn widened(sum: F64, difference: F64, center: Rating, trials: [Trial]) -> F64 {
  var size = sum
  for trial in trials {
    distance = sum_of(trial.ratings, center)
    is_ordinary = difference_of(trial.ratings) <= reach * difference
      and distance <= reach * reach * max(sum, difference)
    if is_ordinary { size = max(size, distance / (reach - 1.0)) }
  }

  size
}

fn Space.covers(self, ratings: Ratings) -> Bool {
  difference_of(ratings) <= reach * @difference and sum_of(ratings, @center) <= reach * @sum
}

// Returns the search's unit for the pull of gaze. That acts through a pair's sum while a snack is
// looked at, and through its difference while neither is. Sums may be far smaller than differences,
// as when the ratings are nearly opposite, so the unit shrinks if the gaps would feel more of it
// than a typical sum does. Centered sums may also be mostly 0, so with a bonus it goes by how much
// the trials feel of both, and may grow.
fn Space.gaze_unit(self, trials: [Trial]) -> F64 {
  if @sum == 0.0 { return 0.0 }

  squares = trials.filter(trial => @covers(trial.ratings)).sum(trial => {
    looking = trial.glances.sum(glance => F64(min(glance.end, trial.time) - glance.start))
    share = looking / F64(trial.time)
    in_gaps = (1.0 - share) * difference_of(trial.ratings).powi(2)
    if @extras.bonus { share * sum_of(trial.ratings, @center).powi(2) + in_gaps } else { in_gaps }
  })

  most = if @extras.bonus { reach } else { 1.0 }
  gaze_pull_unit * min(@sum / (squares / F64(trials.size)).sqrt(), most)
}

// Returns a space for the trials that this one doesn't cover, such as the easy ones among pairs
// that were mostly matched. There's none if they're few enough to be lapses.
fn Space.finer(self, trials: [Trial]) -> Space? {
  beyond = trials.filter(trial => not @covers(trial.ratings))
  if F64(beyond.size) <= max(lapse_rate * F64(trials.size), 1.0) { return none }
  Space {
    ..self,
    difference: max(@difference, typical_size(beyond, difference_of)),
    sum: max(@sum, typical_size(beyond, ratings => sum_of(ratings, @center))),
  }
}

fn difference_of(ratings: Ratings) -> F64 { size_of(ratings.left - ratings.right) }

fn sum_of(ratings: Ratings, center: Rating) -> F64 {
  size = size_of((ratings.left - center) + (ratings.right - center))

  // Far from 0, sums of decimals that are equal on paper may differ by this much.
  if size < 8.0 * F64.epsilon() * center.abs() { 0.0 } else { size }
}

// Ratings that are closer than this count as equal, which keeps every drift finite.
const rating_precision = 1e-9

fn size_of(value: F64) -> F64 {
  if value.abs() < rating_precision { 0.0 } else { value.abs() }
}

// Returns the median of the sizes that aren't 0, or 0 if they all are. A mean would let one stray
// rating, such as 999, shrink all of the search's steps.
fn typical_size(trials: [Trial], of: fn(Ratings) -> F64) -> F64 {
  sizes = trials.map(trial => of(trial.ratings)).filter(size => size > 0.0)
  if sizes.is_empty() { 0.0 } else { sizes.sorted_by(size => size)[sizes.size / 2] }
}

fn Space.settings(self, place: Place) -> Settings {
  claim if has_no_gaze(place) { result.ignore_gaze() }

  Coordinates { rating_pull, gaze_pull, log_noise, bonus_pull, lean } = place
  middle = if @difference > 0.0 { rating_pull / @seconds / @difference } else { 0.0 }
  half_gap = if @sum > 0.0 { gaze_pull / @seconds / @sum } else { 0.0 }
  Settings {
    drift: middle + half_gap,
    unlooked_drift: middle - half_gap,
    noise: log_noise.exp(),
    lean: lean * most_lean,
    centered_bonus: bonus_pull / @seconds,
    center: @center,
  }
}

type Fitter {
  space: Space,
  trials: [Trial],
  simulation: Simulation,
  tried: List<(Place, Best)> = [],  // each place that's been scored
}

// Where a search ended.
data Top { place: Place, is_settled: Bool }

fn Fitter.climb(edit self, axes: Axes) -> Top {
  claim identical(@space, old @space)
  claim axes.rating_pull.allows(result.place.rating_pull)
    and axes.gaze_pull.allows(result.place.gaze_pull)
    and axes.log_noise.allows(result.place.log_noise)
    and axes.bonus_pull.allows(result.place.bonus_pull)
    and axes.lean.allows(result.place.lean)

  top = search.climb(in_search_order(axes), grid => {
    places = grid.map(place_of)
    bests = best_delays(places.map(place => @space.settings(place)), @trials, @simulation)
    for at, place in places { @tried.push((place, bests[at])) }
    bests.map(best => best.log_likelihood)
  })

  Top { place: place_of(top.point), is_settled: top.is_settled }
}

fn Fitter.fit_at(self, top: Top) -> Candidate {
  claim if has_no_gaze(top.place) { result.fit.settings.ignore_gaze() }

  var settings = @space.settings(top.place)
  var best = match @tried.first_where(((place, _)) => place == top.place) {
    some((_, known)) => known
    none => @best_for(settings)
  }

  // The search follows a smoothed surface, so it can move a setting that does no good.
  if @space.extras.lean {
    @prefer(Settings { ..settings, lean: 0.0 }, edit settings, edit best)
  }

  // The bonus is dropped along with the discount. Where it's 0 by itself depends on the scale's
  // zero.
  if @space.extras.bonus {
    no_gaze = Settings { ..settings, drift: settings.unlooked_drift, centered_bonus: 0.0 }
    @prefer(no_gaze, edit settings, edit best)
  }

  Best { delay, log_likelihood } = best
  var warnings = List<Warning>()
  if not top.is_settled { warnings.push(:unsettled) }
  if not (1.02 * least_noise < settings.noise < 0.98 * most_noise) {
    warnings.push(:noise_at_limit)
  }

  if delay == shortest_delay or delay == longest_delay { warnings.push(:delay_at_limit) }
  if settings.lean.abs() >= most_lean - 0.005 { warnings.push(:lean_at_limit) }
  if @space.difference == 0.0 or @space.sum == 0.0 { warnings.push(:ratings_too_alike) }
  Candidate { fit: Fit { settings, delay, warnings }, log_likelihood }
}

// Changes to the plainer settings, unless they're less likely.
fn Fitter.prefer(self, plainer: Settings, edit settings: Settings, edit best: Best) {
  found = @best_for(plainer)
  if found.log_likelihood >= best.log_likelihood { (settings, best) = (plainer, found) }
}

fn Fitter.best_for(self, settings: Settings) -> Best {
  best_delays([settings], @trials, @simulation)[0]
}
