// Fits one participant's settings by maximum likelihood, with and without an effect of gaze.
import parallel
import ./likelihood { Delay, Simulation, longest_delay, shortest_delay }
import ./model { Extras, Settings }
import ./search
import ./space { Axes, Place, Space, has_no_gaze, least_noise, most_lean, most_noise }
import ./totals { Best, best_delays, for_trial }
import ./trial { Trial, TrialId }

pub table Warning   | message: Str {
  unsettled         | "the search didn't settle"
  noise_at_limit    | "the noise is at the end of its range"
  delay_at_limit    | "the delay is at the end of its range"
  lean_at_limit     | "the lean is at the end of its range"
  ratings_too_alike | "the ratings can't tell the drift from the discount"
  stray_ratings     | "some very large ratings don't agree with the rest"
}

pub data Fit { settings: Settings, delay: Delay, warnings: List<Warning> }

pub data Fits { gaze: Fit, no_gaze: Fit }

pub spec fn Fits.are_as_asked(self, extras: Extras) -> Bool {
  extras.allow(@gaze.settings) and extras.allow(@no_gaze.settings)
}

pub fn fit(trials: [Trial], simulation: Simulation, extras: Extras = Extras {}) -> Fits {
  require trials.size > 0
  claim result.no_gaze.settings.ignore_gaze()
  claim result.are_as_asked(extras)

  var space = Space.of(trials, simulation.time_limit, extras)
  var best = fit_in(space, trials, simulation)
  while space.finer(trials) is some(finer) {
    invariant space.extras == extras and (extras.bonus or space.center == 0.0)
    invariant extras.allow(best.gaze.fit.settings) and extras.allow(best.no_gaze.fit.settings)

    found = fit_in(finer, trials, simulation)
    covered = trials.filter(trial => space.covers(trial.ratings))
    best.gaze.consider(found.gaze, covered, simulation)
    best.no_gaze.consider(found.no_gaze, covered, simulation)
    space = finer
  }

  // The gaze model includes the other, so a search that ends clearly below that one went astray,
  // unless a likelier fit was set aside on purpose.
  is_astray = best.no_gaze.log_likelihood - best.gaze.log_likelihood >= clearly_likelier
    and not best.gaze.fit.warnings.has(:stray_ratings)
  if is_astray {
    best.gaze.fit = copy best.no_gaze.fit
    best.gaze.fit.warnings.push_unique(:unsettled)
  }

  Fits { gaze: best.gaze.fit, no_gaze: best.no_gaze.fit }
}

data Candidate { fit: Fit, log_likelihood: F64 }

data Candidates { gaze: Candidate, no_gaze: Candidate }

// Chance alone seldom lets a fit beat the true settings by this much log likelihood.
const clearly_likelier = 8.0

// Changes to a finer space's fit if it's likelier, unless that's at the cost of the trials that
// were already covered. Then the larger ratings are probably codes, such as 999 for a missing one.
fn Candidate.consider(edit self, finer: Candidate, covered: [Trial], simulation: Simulation) {
  claim identical(@fit.settings, old @fit.settings) or identical(@fit.settings, finer.fit.settings)

  if finer.log_likelihood <= @log_likelihood { return }
  bests = best_delays([@fit.settings, finer.fit.settings], covered, simulation)
  if bests[0].log_likelihood - bests[1].log_likelihood < clearly_likelier {
    self = finer
  } else {
    @fit.warnings.push_unique(:stray_ratings)
  }
}

// Returns the best that a search of this space finds for each model.
fn fit_in(space: Space, trials: [Trial], simulation: Simulation) -> Candidates {
  claim result.no_gaze.fit.settings.ignore_gaze()
  claim if space.extras.bonus or space.center == 0.0 {
    space.extras.allow(result.gaze.fit.settings) and space.extras.allow(result.no_gaze.fit.settings)
  }

  // The gaze model includes the other, so it starts from that one's best.
  var fitter = Fitter { space, trials, simulation }
  no_gaze = fitter.climb(space.axes_without_gaze())
  gaze = fitter.climb(space.axes_with_gaze(no_gaze.place, trials))
  Candidates { gaze: fitter.fit_at(gaze), no_gaze: fitter.fit_at(no_gaze) }
}

// A trial's log likelihood under each model.
pub data Score { id: TrialId, gaze: F64, no_gaze: F64 }

pub fn Fits.score(self, trials: [Trial], simulation: Simulation) -> List<Score> {
  claim result.size == trials.size and every at, score in result { score.id == trials[at].id }

  both = [@gaze.settings, @no_gaze.settings]
  both_delays = [@gaze.delay, @no_gaze.delay]
  parallel.filled_by(trials.size, index => {
    trial = trials[index]
    found = likelihood.log_likelihoods(trial, both, both_delays, for_trial(simulation, index))

    // The middle two have one model's settings with the other's delay.
    [gaze, _, _, no_gaze] = found else panic("each delay is tried with each of the settings")
    Score { id: trial.id, gaze, no_gaze }
  })
}

// Returns what share of its weight a snack keeps while it isn't looked at. That has no meaning if a
// rating didn't draw the choice to begin with.
pub fn Fit.discount(self) -> F64? {
  if @settings.drift <= 0.0 or @warnings.has(:ratings_too_alike) { return none }
  @settings.unlooked_drift / @settings.drift
}

type Fitter {
  space: Space,
  trials: [Trial],
  simulation: Simulation,
  tried: List<(Place, Best)> = [],  // each place that's been scored
}

// Where a search ended.
data Top { place: Place, is_settled: Bool }

fn Fitter.climb(edit self, axes: Axes) -> Top {
  claim identical(@space, old @space)
  claim axes.rating_pull.allows(result.place.rating_pull)
    and axes.gaze_pull.allows(result.place.gaze_pull)
    and axes.log_noise.allows(result.place.log_noise)
    and axes.bonus_pull.allows(result.place.bonus_pull)
    and axes.lean.allows(result.place.lean)

  top = search.climb(space.in_search_order(axes), grid => {
    places = grid.map(space.place_of)
    bests = best_delays(places.map(place => @space.settings(place)), @trials, @simulation)
    for at, place in places { @tried.push((place, bests[at])) }
    bests.map(best => best.log_likelihood)
  })

  Top { place: space.place_of(top.point), is_settled: top.is_settled }
}

fn Fitter.fit_at(self, top: Top) -> Candidate {
  claim if has_no_gaze(top.place) { result.fit.settings.ignore_gaze() }

  var settings = @space.settings(top.place)
  var best = match @tried.first_where(((place, _)) => place == top.place) {
    some((_, known)) => known
    none => @best_for(settings)
  }

  // The search follows a smoothed surface, so it can move a setting that does no good.
  if @space.extras.lean {
    @prefer(Settings { ..settings, lean: 0.0 }, edit settings, edit best)
  }

  // The bonus is dropped along with the discount. Where it's 0 by itself depends on the scale's
  // zero.
  if @space.extras.bonus {
    no_gaze = Settings { ..settings, drift: settings.unlooked_drift, centered_bonus: 0.0 }
    @prefer(no_gaze, edit settings, edit best)
  }

  Best { delay, log_likelihood } = best
  var warnings = List<Warning>()
  if not top.is_settled { warnings.push(:unsettled) }
  if not (1.02 * least_noise < settings.noise < 0.98 * most_noise) {
    warnings.push(:noise_at_limit)
  }

  if delay == shortest_delay or delay == longest_delay { warnings.push(:delay_at_limit) }
  if settings.lean.abs() >= most_lean - 0.005 { warnings.push(:lean_at_limit) }
  if @space.has_ratings_too_alike() { warnings.push(:ratings_too_alike) }
  Candidate { fit: Fit { settings, delay, warnings }, log_likelihood }
}

// Changes to the plainer settings, unless they're less likely.
fn Fitter.prefer(self, plainer: Settings, edit settings: Settings, edit best: Best) {
  found = @best_for(plainer)
  if found.log_likelihood >= best.log_likelihood { (settings, best) = (plainer, found) }
}

fn Fitter.best_for(self, settings: Settings) -> Best {
  best_delays([settings], @trials, @simulation)[0]
}
